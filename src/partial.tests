// Answers and matters for part of an area.
import server/scenarios
import ./scenes {
  agree_to_line, consult, due, expect_exit_code, expect_refusal, object_to_line, on, told,
  under_review, with_highway,
}

// Entry 4 makes the line longer and deeper.
fn with_two_submissions(scene: fn()) {
  with_highway(() => {
    on("12-14", "submit Highway Line=A1,A2@1m")
    on("12-15", "submit Highway Line=A1,A2,A3@2m")
    scene()
  })
}

test "a matter's plots have to be in the project's plans, and it depends on those" with scenarios {
  with_two_submissions(() => {
    expect_exit_code(1, ["raise Highway concern --plots A9", "raise Highway concern --plots A1,A9"])
    expect_exit_code(2, [
      "raise Highway concern",
      "raise Highway concern --plots A1 --area Line",
      "raise Highway concern --plots A1 --all",
      "raise Highway concern --plots A1 --plots A2",
      "raise Highway concern --plots A1,,A2",
      "raise Highway concern --plots ''",
      "raise Highway concern --area Line --except A1",
      "raise Highway concern --plots A1 --to 1m",
    ])

    on("12-16", "raise Highway concern --plots a3")
    for void in ["void Highway 4", "void Highway 4 --release"] {
      expect_refusal(void, "entry 5 depends on that one, and would have to be voided first")
    }
  })
}

test "what an agreement leaves out stays under review, until the plans drop it" with scenarios {
  with_highway(() => {
    on("12-14", "submit Highway Line=A1,A2,A3,A4@2m")
    agree_to_line("12-20", 3, "--except A3 --to 1m")
    expect told("Line") == [
      under_review,
      "- A1, A2, A4 to 1 m (received 2026-12-14): agreed on 2026-12-20",
      "- A3 to 2 m; A1, A2, A4 below 1 m to 2 m (received 2026-12-14): no answer given",
    ]
    expect due() == [
      "2027-01-13 in 6 days office Highway Line 3 review A3 to 2 m; A1, A2, A4 below 1 m to 2 m",
    ]

    on("12-28", "submit Highway Line=A1,A2,A4@1m")
    expect told("Line")[0] == "Agreed." and due() == []
  })
}

test "agreements add up, and a void takes away only its own" with scenarios {
  with_highway(() => {
    on("12-14", "submit Highway Line=A1,A2@2m")
    agree_to_line("12-15", 3, "--plots A1 --to 3ft")
    agree_to_line("12-15", 3, "--plots A2 --to 0.5m")
    expect due() == [
      "2027-01-13 in 6 days office Highway Line 3 review A2 below 0.5 m to 2 m; A1 below 3 ft to 2 m",
    ]
    expect told("Line")[1]
      == "- A2 to 0.5 m; A1 to 3 ft (received 2026-12-14): agreed on 2026-12-15"

    agree_to_line("12-18", 3, "--plots A1")
    agree_to_line("12-20", 3, "--plots A2")
    expect told("Line") == [
      "Agreed.",
      "- A1 to 2 m (received 2026-12-14): agreed on 2026-12-18",
      "- A2 to 2 m (received 2026-12-14): agreed on 2026-12-20",
    ]

    _ = consult("void Highway 7")
    expect due() == ["2027-01-13 in 6 days office Highway Line 3 review A2 below 0.5 m to 2 m"]
  })
}

test "a smaller agreement narrows nothing, and gives its date to its own ground" with scenarios {
  with_highway(() => {
    on("12-14", "submit Highway Line=A1,A2,A3@2m")
    agree_to_line("12-15", 3)
    agree_to_line("12-16", 3, "--plots A3 --to 0m")
    agree_to_line("12-16", 3, "--plots A3,A1 --to 1m")
    agree_to_line("12-16", 3, "--plots A2 --to 100cm")
    expect told("Line") == [
      "Agreed.",
      "- A1, A2, A3 below 1 m to 2 m (received 2026-12-14): agreed on 2026-12-15",
      "- A1, A2, A3 to 1 m (received 2026-12-14): agreed on 2026-12-16",
    ]
  })
}

test "an agreement to part replaces that much of an objection, and no dropped ground"
    with scenarios {
  with_highway(() => {
    on("11-02", "submit Highway Line=A1,A2@1m")
    on("11-10", "object Highway 3 --area Line --by THPO")
    agree_to_line("11-20", 3, "--plots A1")
    expect told("Line") == [
      "The tribe objects.",
      "- A1 to 1 m (received 2026-11-02): agreed on 2026-11-20",
      "- A2 to 1 m (received 2026-11-02): objected to on 2026-11-10",
      "- Open: Objection of 2026-11-10",
    ]

    on("11-25", "close Highway 4")
    expect consult("status Highway").contains("Line: not agreed\n") and due() == []

    on("12-01", "submit Highway Line=A2@1m")
    on("12-14", "submit Highway Line=A1,A2@1m")
    agree_to_line("12-20", 3, "--plots A1")
    expect not told("Line").any(line => line.contains("agreed on"))
    expect due() == [
      "2026-12-31 OVERDUE 7 days office Highway Line 7 review A2 to 1 m",
      "2027-01-13 in 6 days office Highway Line 8 review A1 to 1 m",
    ]
  })
}

test "an agreement's limit has to fit the plans that it answers, in one area" with scenarios {
  with_two_submissions(() => {
    expect_exit_code(1, [
      "agree Highway 3 --area Line --by THPO --plots A3",
      "agree Highway 3 --area Line --by THPO --except A3",
      "agree Highway 3 --area Line --by THPO --except A1,A2",
      "agree Highway 3 --area Line --by THPO --to 101cm",
    ])
    expect_exit_code(2, [
      "agree Highway 3 --area Line --by THPO --plots A1 --except A2",
      "agree Highway 3 --area Line --by THPO --to 1",
      "agree Highway 3 --all --by THPO --to 1m",
      "agree Highway 3 --all --by THPO --plots A1",
      "agree Highway 3 --by THPO --plots A1",
      "agree Highway 3 --area Line --area Pit --by THPO --except A1",
    ])

    agree_to_line("12-20", 3, "--plots A1 --to 100cm")
    expect_exit_code(1, ["agree Highway 3 --area Line --by THPO --plots A2 --on 2026-12-19"])
  })
}

test "an agreement's receipt and history show its limit" with scenarios {
  (limit, shown) = each(
    ("--plots a1,A2", "Line, plots A1, A2"),
    ("--except A3 --to 3ft", "Line, except plot A3, to 3 ft"),
    ("--to 0m", "Line, to 0 m"),
  )
  with_two_submissions(() => {
    described = "Agreement to submission 4 ({shown}), by THPO\n"
    expect consult("agree Highway 4 --area Line {limit} --by THPO") == "Logged entry 5. {described}"
    expect consult("history Highway").ends_with(described)
  })
}

test "an objection to one plot holds that plot alone, and only it is reviewed afresh"
    with scenarios {
  with_highway(() => {
    on("11-02", "submit Highway Line=A1,A2,A3@1m")
    agree_to_line("11-10", 3, "--plots A1")
    object_to_line("11-10", 3, "--plots A2")
    expect told("Line") == [
      "A2: The tribe objects.",
      "A3: Under review. The tribe has not agreed to this ground as now planned.",
      "A1: Agreed.",
      "- A1 to 1 m (received 2026-11-02): agreed on 2026-11-10",
      "- A2 to 1 m (received 2026-11-02): objected to on 2026-11-10",
      "- A3 to 1 m (received 2026-11-02): no answer given",
      "- Open: Objection of 2026-11-10 (plot A2)",
    ]

    on("12-14", "submit Highway Line=A1,A2,A3@1m")
    expect due() == [
      "2026-12-02 OVERDUE 36 days office Highway Line 3 review A3 to 1 m",
      "2027-01-13 in 6 days office Highway Line 6 review A2 to 1 m",
    ]

    on("12-20", "submit Highway Line=A1@1m")
    expect told("Line") == ["Agreed.", "- A1 to 1 m (received 2026-11-02): agreed on 2026-11-10"]
    expect due() == []
    expect consult("summary Highway")
      .ends_with("Open matters:\n  - Objection of 2026-11-10 (plot A2)\n")
  })
}

test "an objection's plots have to be in the plans that it answers, and its receipt shows them"
    with scenarios {
  with_two_submissions(() => {
    expect_exit_code(1, ["object Highway 3 --area Line --by THPO --plots A3"])
    expect_exit_code(2, [
      "object Highway 3 --area Line --by THPO --to 1m",
      "object Highway 3 --area Line --by THPO --except A1",
      "object Highway 3 --all --by THPO --plots A1",
      "object Highway 3 --area Line --area Pit --by THPO --plots A1",
      "object Highway 3 --by THPO --plots A1",
    ])
    expect consult("object Highway 4 --area Line --by THPO --plots A3")
      == "Logged entry 5. Objection to submission 4 (Line, plot A3), by THPO\n"
  })
}

fn statements(area: Str) -> List<Text> { told(area).filter(line => not line.starts_with("- ")) }

test "a find stops its own plot, in whichever area that's later planned" with scenarios {
  stop = "A2: Work must stop. It may not resume until the office says so."
  with_highway(() => {
    on("10-01", "submit Highway Line=A1,A2,A3@1m")
    agree_to_line("10-10", 3)
    _ = consult("raise Highway discovery --plots A2 --on 2027-01-06")
    expect consult("status Highway").contains("Line: WORK STOPPED\n")
    expect statements("Line") == [stop, "A1, A3: Agreed."]
    expect due() == ["2027-01-08 in 1 day office Highway plot A2 5 respond to the discovery"]

    _ = consult("submit Highway Line=A1,A3@1m Pit=A2,A4@3m")
    expect statements("Line") == ["Agreed."]
    expect statements("Pit")
      == [stop, "A4: Under review. The tribe has not agreed to this ground as now planned."]
  })
}

test "plots have their own statements only while they differ in standing" with scenarios {
  with_highway(() => {
    on("12-14", "submit Highway Line=A1,A2,A3,A4,A5@1m")
    agree_to_line("12-15", 3)
    on("12-16", "raise Highway survey --plots A1,A2,A3,A4")
    on("12-16", "raise Highway concern --area Line")
    expect statements("Line") == ["A concern is unresolved. The area is not cleared."]

    on("12-18", "close Highway 6")
    expect statements("Line")
      == ["A1, A2, A3, A4: A survey request is open. This ground is not cleared.", "A5: Agreed."]
    expect due() == ["2027-02-14 in 38 days agency Highway 4 plots 5 send the survey report"]
  })
}

test "a plot that's agreed only near the surface isn't stated to be agreed" with scenarios {
  with_highway(() => {
    on("12-14", "submit Highway Line=A1,A2,A3@2m")
    agree_to_line("12-15", 3, "--except A2")
    agree_to_line("12-15", 3, "--to 1.999m")
    expect statements("Line") == [under_review]

    on("12-16", "raise Highway condition --plots A1,A2")
    expect statements("Line") == [
      "A2: Under review. The tribe has not agreed to this ground as now planned.",
      "A1: Agreed, on the conditions listed.",
      "A3: Agreed.",
    ]
  })
}

test "each standing that plots have is stated of their own ground, most pressing first"
    with scenarios {
  with_highway(() => {
    on("10-01", "submit Highway Pad=A1,A2,A3,A4@1m")
    on("10-10", "agree Highway 3 --area Pad --except A3 --by THPO")
    on("10-10", "object Highway 3 --area Pad --plots A3 --by THPO")
    on("10-11", "close Highway 5")
    on("10-12", "raise Highway information --plots A1")
    on("10-12", "raise Highway concern --plots A2")
    expect statements("Pad") == [
      "A2: A concern is unresolved. This ground is not cleared.",
      "A1: A request for information is open. This ground is not cleared.",
      "A3: The tribe has not agreed to this ground as now planned.",
      "A4: Agreed.",
    ]
  })
}
