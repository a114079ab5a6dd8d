// Answers and matters for part of an area, through the real main. Today is 2027-01-07.
import server/scenarios { read_file, run_command }
import ./main

fn command(arguments: Str) -> Text { "office.json --today 2027-01-07 {arguments}" }

// Runs a command that has to succeed, and returns what it prints.
fn consult(arguments: Str) -> Text {
  ran = run_command(command(arguments))
  expect ran.stderr == "" and ran.exit_code == 0
  ran.stdout
}

// The scene's first entry is number 3.
fn with_project(scene: fn()) {
  scenarios.run(main.main, autostart: false, () => {
    _ = consult("init --review 30 --information 14 --survey 60 --discovery 2")
    _ = consult("add P --agency Corps")
    scene()
  })
}

// Logs an entry that's dated in 2026.
fn on(month_and_day: Str, arguments: Str) { _ = consult("{arguments} --on 2026-{month_and_day}") }

// The deadline list's rows, with one space between words.
fn due() -> List<Text> {
  consult("deadlines").lines()[1..].map(line => line.words().list().join(" "))
}

// What the agency's summary says under an area's name.
fn told(area: Str = "Line") -> List<Text> {
  summary = consult("summary P")
  (_, some(rest)) = summary.cut_text("Area: {area}\n") else panic("the summary has every area")
  rest.cut_text("\n\n").0.lines().map(line => copy line.trim())
}

fn expect_exit_code(exit_code: u8, commands: [Str]) {
  before = read_file("office.json")
  for arguments in commands {
    expect run_command(command(arguments)).exit_code == exit_code
  }

  expect read_file("office.json") == before
}

test "each report names a matter's plots, and the deadline list counts more than three"
    with scenarios {
  with_project(() => {
    on("12-14", "submit P Line=A1,A2,A3,A4@1m")
    on("12-15", "agree P 3 --all --by THPO")
    expect consult("raise P discovery --plots a2")
      == "Logged entry 5. Unexpected discovery (plot A2)\n"
    on("12-16", "raise P information --plots 'A1, A2,A3,a1'")
    on("12-16", "raise P survey --plots A1,A2,A3,A4")
    expect due() == [
      "2026-12-30 OVERDUE 8 days agency P plots A1, A2, A3 6 send the information",
      "2027-01-09 in 2 days office P plot A2 5 respond to the discovery",
      "2027-02-14 in 38 days agency P 4 plots 7 send the survey report",
    ]
    expect told().has("- Open: Unexpected discovery of 2027-01-07 (plot A2)")
    for report in ["summary P", "status P"] {
      expect consult(report).contains("Survey request of 2026-12-16 (plots A1, A2, A3, A4)")
    }

    expect consult("status P").contains("Line: WORK STOPPED\n")
    expect consult("history P").contains("Request for information (plots A1, A2, A3)\n")
  })
}

// Entry 4 makes the line longer and deeper.
fn with_two_submissions(scene: fn()) {
  with_project(() => {
    on("12-14", "submit P Line=A1,A2@1m")
    on("12-15", "submit P Line=A1,A2,A3@2m")
    scene()
  })
}

test "a matter's plots have to be in the project's plans, and it depends on those" with scenarios {
  with_two_submissions(() => {
    expect_exit_code(1, ["raise P concern --plots A9", "raise P concern --plots A1,A9"])
    expect_exit_code(2, [
      "raise P concern",
      "raise P concern --plots A1 --area Line",
      "raise P concern --plots A1 --all",
      "raise P concern --plots A1 --plots A2",
      "raise P concern --plots A1,,A2",
      "raise P concern --plots ''",
      "raise P concern --area Line --except A1",
      "raise P concern --plots A1 --to 1m",
    ])

    on("12-16", "raise P concern --plots a3")
    expect_exit_code(1, ["void P 4", "void P 4 --release"])
    expect run_command(command("void P 4")).stderr.contains("entry 5 depends on that one")
  })
}
