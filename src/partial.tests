// Answers and matters for part of an area, through the real main. Today is 2027-01-07.
import server/scenarios { read_file, run_command, write_file }
import ./main

fn command(arguments: Str) -> Text { "office.json --today 2027-01-07 {arguments}" }

// Runs a command that has to succeed, and returns what it prints.
fn consult(arguments: Str) -> Text {
  ran = run_command(command(arguments))
  expect ran.stderr == "" and ran.exit_code == 0
  ran.stdout
}

// The scene's first entry is number 3.
fn with_project(scene: fn()) {
  scenarios.run(main.main, autostart: false, () => {
    _ = consult("init --review 30 --information 14 --survey 60 --discovery 2")
    _ = consult("add P --agency Corps")
    scene()
  })
}

// Logs an entry that's dated in 2026.
fn on(month_and_day: Str, arguments: Str) { _ = consult("{arguments} --on 2026-{month_and_day}") }

// The deadline list's rows, with one space between words.
fn due() -> List<Text> {
  consult("deadlines").lines()[1..].map(line => line.words().list().join(" "))
}

// What the agency's summary says under an area's name.
fn told(area: Str = "Line") -> List<Text> {
  summary = consult("summary P")
  (_, some(rest)) = summary.cut_text("Area: {area}\n") else panic("the summary has every area")
  rest.cut_text("\n\n").0.lines().map(line => copy line.trim())
}

fn expect_exit_code(exit_code: u8, commands: [Str]) {
  before = read_file("office.json")
  for arguments in commands {
    expect run_command(command(arguments)).exit_code == exit_code
  }

  expect read_file("office.json") == before
}

test "each report names a matter's plots, and the deadline list counts more than three"
    with scenarios {
  with_project(() => {
    on("12-14", "submit P Line=A1,A2,A3,A4@1m")
    on("12-15", "agree P 3 --all --by THPO")
    expect consult("raise P discovery --plots a2")
      == "Logged entry 5. Unexpected discovery (plot A2)\n"
    on("12-16", "raise P information --plots 'A1, A2,A3,a1'")
    on("12-16", "raise P survey --plots A1,A2,A3,A4")
    expect due() == [
      "2026-12-30 OVERDUE 8 days agency P plots A1, A2, A3 6 send the information",
      "2027-01-09 in 2 days office P plot A2 5 respond to the discovery",
      "2027-02-14 in 38 days agency P 4 plots 7 send the survey report",
    ]
    expect told().has("- Open: Unexpected discovery of 2027-01-07 (plot A2)")
    for report in ["summary P", "status P"] {
      expect consult(report).contains("Survey request of 2026-12-16 (plots A1, A2, A3, A4)")
    }

    expect consult("status P").contains("Line: WORK STOPPED\n")
    expect consult("history P").contains("Request for information (plots A1, A2, A3)\n")
  })
}

// Entry 4 makes the line longer and deeper.
fn with_two_submissions(scene: fn()) {
  with_project(() => {
    on("12-14", "submit P Line=A1,A2@1m")
    on("12-15", "submit P Line=A1,A2,A3@2m")
    scene()
  })
}

test "a matter's plots have to be in the project's plans, and it depends on those" with scenarios {
  with_two_submissions(() => {
    expect_exit_code(1, ["raise P concern --plots A9", "raise P concern --plots A1,A9"])
    expect_exit_code(2, [
      "raise P concern",
      "raise P concern --plots A1 --area Line",
      "raise P concern --plots A1 --all",
      "raise P concern --plots A1 --plots A2",
      "raise P concern --plots A1,,A2",
      "raise P concern --plots ''",
      "raise P concern --area Line --except A1",
      "raise P concern --plots A1 --to 1m",
    ])

    on("12-16", "raise P concern --plots a3")
    expect_exit_code(1, ["void P 4", "void P 4 --release"])
    expect run_command(command("void P 4")).stderr.contains("entry 5 depends on that one")
  })
}

const under_review = "Under review. The tribe has not agreed to the area as now planned."

fn agree(month_and_day: Str, submission: Int, limit: Str = "") {
  on(month_and_day, "agree P {submission} --area Line {limit} --by THPO")
}

test "what an agreement leaves out stays under review, until the plans drop it" with scenarios {
  with_project(() => {
    on("12-14", "submit P Line=A1,A2,A3,A4@2m")
    agree("12-20", 3, "--except A3 --to 1m")
    expect told() == [
      under_review,
      "- A1, A2, A4 to 1 m (received 2026-12-14): agreed on 2026-12-20",
      "- A3 to 2 m; A1, A2, A4 below 1 m to 2 m (received 2026-12-14): no answer given",
    ]
    expect due()
      == ["2027-01-13 in 6 days office P Line 3 review A3 to 2 m; A1, A2, A4 below 1 m to 2 m"]

    on("12-28", "submit P Line=A1,A2,A4@1m")
    expect told()[0] == "Agreed." and due() == []
  })
}

test "agreements add up, and a void takes away only its own" with scenarios {
  with_project(() => {
    on("12-14", "submit P Line=A1,A2@2m")
    agree("12-15", 3, "--plots A1 --to 3ft")
    agree("12-15", 3, "--plots A2 --to 0.5m")
    expect due()
      == ["2027-01-13 in 6 days office P Line 3 review A2 below 0.5 m to 2 m; A1 below 3 ft to 2 m"]
    expect told()[1] == "- A2 to 0.5 m; A1 to 3 ft (received 2026-12-14): agreed on 2026-12-15"

    agree("12-18", 3, "--plots A1")
    agree("12-20", 3, "--plots A2")
    expect told() == [
      "Agreed.",
      "- A1 to 2 m (received 2026-12-14): agreed on 2026-12-18",
      "- A2 to 2 m (received 2026-12-14): agreed on 2026-12-20",
    ]

    _ = consult("void P 7")
    expect due() == ["2027-01-13 in 6 days office P Line 3 review A2 below 0.5 m to 2 m"]
  })
}

test "a smaller agreement narrows nothing, and gives its date to its own ground" with scenarios {
  with_project(() => {
    on("12-14", "submit P Line=A1,A2,A3@2m")
    agree("12-15", 3)
    agree("12-16", 3, "--plots A3 --to 0m")
    agree("12-16", 3, "--plots A3,A1 --to 1m")
    agree("12-16", 3, "--plots A2 --to 100cm")
    expect told() == [
      "Agreed.",
      "- A1, A2, A3 below 1 m to 2 m (received 2026-12-14): agreed on 2026-12-15",
      "- A1, A2, A3 to 1 m (received 2026-12-14): agreed on 2026-12-16",
    ]
  })
}

test "an agreement to part replaces that much of an objection, and no dropped ground"
    with scenarios {
  with_project(() => {
    on("11-02", "submit P Line=A1,A2@1m")
    on("11-10", "object P 3 --area Line --by THPO")
    agree("11-20", 3, "--plots A1")
    expect told() == [
      "The tribe objects.",
      "- A1 to 1 m (received 2026-11-02): agreed on 2026-11-20",
      "- A2 to 1 m (received 2026-11-02): objected to on 2026-11-10",
      "- Open: Objection of 2026-11-10",
    ]

    on("11-25", "close P 4")
    expect consult("status P").contains("Line: not agreed\n") and due() == []

    on("12-01", "submit P Line=A2@1m")
    on("12-14", "submit P Line=A1,A2@1m")
    agree("12-20", 3, "--plots A1")
    expect not told().any(line => line.contains("agreed on"))
    expect due() == [
      "2026-12-31 OVERDUE 7 days office P Line 7 review A2 to 1 m",
      "2027-01-13 in 6 days office P Line 8 review A1 to 1 m",
    ]
  })
}

test "an agreement's limit has to fit the plans that it answers, in one area" with scenarios {
  with_two_submissions(() => {
    expect_exit_code(1, [
      "agree P 3 --area Line --by THPO --plots A3",
      "agree P 3 --area Line --by THPO --except A3",
      "agree P 3 --area Line --by THPO --except A1,A2",
      "agree P 3 --area Line --by THPO --to 101cm",
    ])
    expect_exit_code(2, [
      "agree P 3 --area Line --by THPO --plots A1 --except A2",
      "agree P 3 --area Line --by THPO --to 1",
      "agree P 3 --all --by THPO --to 1m",
      "agree P 3 --all --by THPO --plots A1",
      "agree P 3 --by THPO --plots A1",
      "agree P 3 --area Line --area Pit --by THPO --except A1",
    ])

    agree("12-20", 3, "--plots A1 --to 100cm")
    expect_exit_code(1, ["agree P 3 --area Line --by THPO --plots A2 --on 2026-12-19"])
  })
}

test "an agreement's receipt and history show its limit" with scenarios {
  (limit, shown) = each(
    ("--plots a1,A2", "Line, plots A1, A2"),
    ("--except A3 --to 3ft", "Line, except plot A3, to 3 ft"),
    ("--to 0m", "Line, to 0 m"),
  )
  with_two_submissions(() => {
    described = "Agreement to submission 4 ({shown}), by THPO\n"
    expect consult("agree P 4 --area Line {limit} --by THPO") == "Logged entry 5. {described}"
    expect consult("history P").ends_with(described)
  })
}

fn object(month_and_day: Str, submission: Int, limit: Str = "") {
  on(month_and_day, "object P {submission} --area Line {limit} --by THPO")
}

test "an objection to one plot holds that plot alone, and only it is reviewed afresh"
    with scenarios {
  with_project(() => {
    on("11-02", "submit P Line=A1,A2,A3@1m")
    agree("11-10", 3, "--plots A1")
    object("11-10", 3, "--plots A2")
    expect told() == [
      "A2: The tribe objects.",
      "A3: Under review. The tribe has not agreed to this ground as now planned.",
      "A1: Agreed.",
      "- A1 to 1 m (received 2026-11-02): agreed on 2026-11-10",
      "- A2 to 1 m (received 2026-11-02): objected to on 2026-11-10",
      "- A3 to 1 m (received 2026-11-02): no answer given",
      "- Open: Objection of 2026-11-10 (plot A2)",
    ]

    on("12-14", "submit P Line=A1,A2,A3@1m")
    expect due() == [
      "2026-12-02 OVERDUE 36 days office P Line 3 review A3 to 1 m",
      "2027-01-13 in 6 days office P Line 6 review A2 to 1 m",
    ]

    on("12-20", "submit P Line=A1@1m")
    expect told() == ["Agreed.", "- A1 to 1 m (received 2026-11-02): agreed on 2026-11-10"]
    expect due() == []
    expect consult("summary P").ends_with("Open matters:\n  - Objection of 2026-11-10 (plot A2)\n")
  })
}

// A1 and A2 are agreed, and entry 5 adds A3.
fn with_longer_line(scene: fn()) {
  with_project(() => {
    on("10-01", "submit P Line=A1,A2@1m")
    agree("10-10", 3)
    on("12-14", "submit P Line=A1,A2,A3@1m")
    scene()
  })
}

test "an objection to agreed plots takes the agreement back on those alone" with scenarios {
  with_longer_line(() => {
    object("12-20", 5, "--plots A2")
    on("12-22", "close P 6")
    expect told() == [
      under_review,
      "- A1 to 1 m (received 2026-10-01): agreed on 2026-10-10",
      "- A2 to 1 m (received 2026-10-01): objected to on 2026-12-20",
      "- A3 to 1 m (received 2026-12-14): no answer given",
    ]
  })
}

test "an objection to plots that weren't all agreed takes nothing back" with scenarios {
  with_longer_line(() => {
    object("12-20", 5, "--plots A2,A3")
    on("12-22", "close P 6")
    expect told()[1..] == [
      "- A1, A2 to 1 m (received 2026-10-01): agreed on 2026-10-10",
      "- A3 to 1 m (received 2026-12-14): objected to on 2026-12-20",
    ]
    expect due() == []
  })
}

test "several agreements add up to the ground that an objection takes back" with scenarios {
  with_project(() => {
    for _ in 3..=5 { on("10-01", "submit P Line=A1,A2@1m") }
    agree("10-10", 3, "--plots A1")
    is_whole = each(true, false)
    agree("10-10", 4, if is_whole { "--except A1" } else { "--except A1 --to 99cm" })
    object("12-20", 5, each("", "--plots A1,A2"))
    expect told().any(line => line.contains("agreed on")) != is_whole
  })
}

test "an objection's plots have to be in the plans that it answers, and its receipt shows them"
    with scenarios {
  with_two_submissions(() => {
    expect_exit_code(1, ["object P 3 --area Line --by THPO --plots A3"])
    expect_exit_code(2, [
      "object P 3 --area Line --by THPO --to 1m",
      "object P 3 --area Line --by THPO --except A1",
      "object P 3 --all --by THPO --plots A1",
      "object P 3 --area Line --area Pit --by THPO --plots A1",
      "object P 3 --by THPO --plots A1",
    ])
    expect consult("object P 4 --area Line --by THPO --plots A3")
      == "Logged entry 5. Objection to submission 4 (Line, plot A3), by THPO\n"
  })
}

fn statements(area: Str = "Line") -> List<Text> {
  told(area).filter(line => not line.starts_with("- "))
}

test "a find stops its own plot, in whichever area that's later planned" with scenarios {
  stop = "A2: Work must stop. It may not resume until the office says so."
  with_project(() => {
    on("10-01", "submit P Line=A1,A2,A3@1m")
    agree("10-10", 3)
    _ = consult("raise P discovery --plots A2 --on 2027-01-06")
    expect consult("status P").contains("Line: WORK STOPPED\n")
    expect statements() == [stop, "A1, A3: Agreed."]
    expect due() == ["2027-01-08 in 1 day office P plot A2 5 respond to the discovery"]

    _ = consult("submit P Line=A1,A3@1m Pit=A2,A4@3m")
    expect statements() == ["Agreed."]
    expect statements("Pit")
      == [stop, "A4: Under review. The tribe has not agreed to this ground as now planned."]
  })
}

test "plots have their own statements only while they differ in standing" with scenarios {
  with_project(() => {
    on("12-14", "submit P Line=A1,A2,A3,A4,A5@1m")
    agree("12-15", 3)
    on("12-16", "raise P survey --plots A1,A2,A3,A4")
    on("12-16", "raise P concern --area Line")
    expect statements() == ["A concern is unresolved. The area is not cleared."]

    on("12-18", "close P 6")
    expect statements()
      == ["A1, A2, A3, A4: A survey request is open. This ground is not cleared.", "A5: Agreed."]
    expect due() == ["2027-02-14 in 38 days agency P 4 plots 5 send the survey report"]
  })
}

test "a plot that's agreed only near the surface isn't stated to be agreed" with scenarios {
  with_project(() => {
    on("12-14", "submit P Line=A1,A2,A3@2m")
    agree("12-15", 3, "--except A2")
    agree("12-15", 3, "--to 1.999m")
    expect statements() == [under_review]

    on("12-16", "raise P condition --plots A1,A2")
    expect statements() == [
      "A2: Under review. The tribe has not agreed to this ground as now planned.",
      "A1: Agreed, on the conditions listed.",
      "A3: Agreed.",
    ]
  })
}

// A-1 has a discovery on it, and was then sent again with a pasted hyphen.
fn expect_one_stopped_plot() {
  expect told("Pad") == [
    "A-1: Work must stop. It may not resume until the office says so.",
    "O'DELL: Agreed.",
    "- A-1, O'DELL to 1 m (received 2026-10-01): agreed on 2026-10-10",
    "- Open: Unexpected discovery of 2027-01-06 (plot A-1)",
  ]
  expect due() == ["2027-01-08 in 1 day office P plot A-1 5 respond to the discovery"]
}

test "a pasted hyphen or apostrophe doesn't get a plot out from under a stop" with scenarios {
  with_project(() => {
    on("10-01", "submit P \"Pad=A-1,O'Dell@1m\"")
    on("10-10", "agree P 3 --all --by THPO")
    _ = consult("raise P discovery --plots A-1 --on 2027-01-06")
    _ = consult("submit P Pad=A\u{2011}1,O\u{2019}Dell@1m")
    expect_one_stopped_plot()
  })
}

// The program saved those same entries when a pasted hyphen made another plot.
const saved_with_pasted_hyphen: Str = embed "pasted_hyphen.json"

test "a saved record that has a pasted hyphen gives the corrected answers" with scenarios {
  with_project(() => {
    write_file("office.json", saved_with_pasted_hyphen)
    expect_one_stopped_plot()
  })
}

test "a saved agreement that excepts one spelling of its only plot opens, and agrees to nothing"
    with scenarios {
  with_project(() => {
    on("12-14", "submit P Line=A-1,B@1m")
    agree("12-20", 3, "--except B")
    saved = read_file("office.json") else panic("the record was started")
    write_file("office.json", saved.replace(`"B"`, "\"A\u{2011}1\""))
    expect told() == [under_review, "- A-1 to 1 m (received 2026-12-14): no answer given"]
    expect run_command(command("agree P 3 --area Line --except A-1 --by THPO")).stderr
      == "consult: that leaves no plot\n"

    agree("12-21", 3)
    _ = consult("void P 5")
    expect due() == ["2027-01-13 in 6 days office P Line 3 review A-1 to 1 m"]
  })
}

test "an objection to one plot doesn't weaken a later one to all, in either order of logging"
    with scenarios {
  is_in_date_order = each(true, false)
  with_project(() => {
    on("10-01", "submit P Line=A1,A2@1m")
    agree("10-05", 3)
    on("10-08", "submit P Line=A1,A2@1m")
    if is_in_date_order { object("10-10", 3, "--plots A2") }
    object("10-20", 5)
    if not is_in_date_order { object("10-10", 3, "--plots A2") }
    for objection in [6, 7] { on("10-25", "close P {objection}") }
    on("11-01", "submit P Line=A1@1m")
    expect told() == [under_review, "- A1 to 1 m (received 2026-11-01): no answer given"]
    expect due() == ["2026-12-01 OVERDUE 37 days office P Line 10 review A1 to 1 m"]
  })
}

test "an objection that takes in a plot that was never agreed leaves the agreement" with scenarios {
  with_project(() => {
    on("10-01", "submit P Line=A1@1m")
    agree("10-05", 3)
    on("10-08", "submit P Line=A1,A2@1m")
    object("10-20", 5)
    on("10-25", "close P 6")
    on("11-01", "submit P Line=A1@1m")
    expect told() == ["Agreed.", "- A1 to 1 m (received 2026-10-01): agreed on 2026-10-05"]
    expect due() == []
  })
}

fn expect_too_early(arguments: Str, earliest: Str) {
  expect_exit_code(1, [arguments])
  expect run_command(command(arguments)).stderr.contains("can't be before {earliest}")
}

// The survey request in entry 4 was extended on 12-20.
fn with_extended_survey(scene: fn()) {
  with_project(() => {
    on("10-01", "submit P Line=A1@1m")
    on("10-02", "raise P survey --area Line")
    on("12-20", "reschedule P 4 2027-03-01")
    scene()
  })
}

test "an older extension doesn't replace a newer one, unless the turn has passed" with scenarios {
  with_extended_survey(() => {
    expect_too_early("reschedule P 4 2026-12-25 --on 2026-11-20", "2026-12-20")
    expect_too_early("reschedule P 3 2026-12-25 --on 2026-09-01", "2026-10-01")
    expect consult("summary P").contains("due from the agency by 2027-03-01")

    on("12-20", "reschedule P 4 2027-02-01")
    on("12-10", "receive P 4")
    expect due()[1] == "2027-01-09 in 2 days office P Line 4 review the survey report"
    on("12-15", "reschedule P 4 2027-01-20")
    expect due()[1] == "2027-01-20 in 13 days office P Line 4 review the survey report"
  })
}

test "a rescheduling that's too early in two ways is told the later date" with scenarios {
  with_extended_survey(() => {
    on("10-05", "reschedule P 3 2026-12-01")
    expect_too_early("reschedule P 3 2026-12-25 --on 2026-09-01", "2026-10-05")
    expect_too_early("reschedule P 4 2026-12-25 --on 2026-09-01", "2026-12-20")
  })
}

// What an agreement's receipt says after its first line.
fn warning_for(month_and_day: Str, submission: Int, limit: Str) -> List<Text> {
  arguments = "agree P {submission} --area Line {limit} --by THPO --on 2026-{month_and_day}"
  consult(arguments).lines()[1..].map(line => copy line)
}

fn still_agreed(ground: Str) -> List<Text> {
  ["Left out, but still agreed: {ground}", "If the earlier agreement was a mistake, void it."]
}

test "a narrower agreement's receipt says what stays agreed, until the wider one is voided"
    with scenarios {
  with_project(() => {
    on("10-01", "submit P Line=A1,A2@2m")
    agree("10-10", 3)
    expect warning_for("10-20", 3, "--except A2 --to 1m")
      == still_agreed("A2 to 2 m; A1 below 1 m to 2 m")
    expect told()[0] == "Agreed."

    _ = consult("void P 4")
    expect due()
      == ["2026-10-31 OVERDUE 68 days office P Line 3 review A2 to 2 m; A1 below 1 m to 2 m"]
  })
}

test "a receipt names left-out ground only if it's agreed, under whichever submission"
    with scenarios {
  with_project(() => {
    on("10-01", "submit P Line=A1,A2@1m")
    expect warning_for("10-10", 3, "--plots A2") == []
    on("10-12", "submit P Line=A1,A2,A3@1m")
    expect warning_for("10-20", 5, "--except A2") == still_agreed("A2 to 1 m")
  })
}

test "a receipt joins what several agreements cover, and keeps to the plans that it answers"
    with scenarios {
  with_project(() => {
    on("10-01", "submit P Line=A2@1m")
    agree("10-02", 3)
    on("10-03", "submit P Line=A3,A1,A2@7ft Pit=B1@1m")
    on("10-04", "submit P Line=A1,A2,A3,A4@3m")
    agree("10-05", 6)
    on("10-06", "agree P 5 --area Pit --by THPO")
    expect warning_for("10-07", 5, "--plots A1") == still_agreed("A3, A2 to 7 ft")
    expect warning_for("10-08", 5, each("", "--to 7ft", "--plots A1,A2,A3")) == []
  })
}
