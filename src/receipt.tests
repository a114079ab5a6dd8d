import server/scenarios
import ./scenes { agree_to_line, consult, due, on, told, with_highway }

test "a revision's receipt shows what it reopened" with scenarios {
  with_highway(() => {
    _ = consult("submit Highway Pad=a,b@1m 'Road = C @ 18 in' --on 2027-01-04")
    _ = consult("agree Highway 3 --all --by THPO --on 2027-01-05")
    expect consult("submit Highway Pad=A,B@2m") == """
      Logged entry 5. Submission: Pad on A, B to 2 m
      Pad: under review
        A, B to 1 m (submission 3): agreed on 2027-01-05
        A, B below 1 m to 2 m (submission 5): review due 2027-02-06

      """
  })
}

// What an agreement's receipt says after its first line.
fn warning_for(month_and_day: Str, submission: Int, limit: Str) -> List<Text> {
  arguments = "agree Highway {submission} --area Line {limit} --by THPO --on 2026-{month_and_day}"
  consult(arguments).lines()[1..].map(line => copy line)
}

fn warning_of(ground: Str) -> List<Text> {
  ["Left out, but still agreed: {ground}", "If the earlier agreement was a mistake, void it."]
}

test "a narrower agreement's receipt says what stays agreed, until the wider one is voided"
    with scenarios {
  with_highway(() => {
    on("10-01", "submit Highway Line=A1,A2@2m")
    agree_to_line("10-10", 3)
    expect warning_for("10-20", 3, "--except A2 --to 1m")
      == warning_of("A2 to 2 m; A1 below 1 m to 2 m")
    expect told("Line")[0] == "Agreed."

    _ = consult("void Highway 4")
    expect due()
      == ["2026-10-31 OVERDUE 68 days office Highway Line 3 review A2 to 2 m; A1 below 1 m to 2 m"]
  })
}

test "a receipt names left-out ground only if it's agreed, under whichever submission"
    with scenarios {
  with_highway(() => {
    on("10-01", "submit Highway Line=A1,A2@1m")
    expect warning_for("10-10", 3, "--plots A2") == []
    on("10-12", "submit Highway Line=A1,A2,A3@1m")
    expect warning_for("10-20", 5, "--except A2") == warning_of("A2 to 1 m")
  })
}

test "a receipt joins what several agreements cover, and keeps to the plans that it answers"
    with scenarios {
  with_highway(() => {
    on("10-01", "submit Highway Line=A2@1m")
    agree_to_line("10-02", 3)
    on("10-03", "submit Highway Line=A3,A1,A2@7ft Pit=B1@1m")
    on("10-04", "submit Highway Line=A1,A2,A3,A4@3m")
    agree_to_line("10-05", 6)
    on("10-06", "agree Highway 5 --area Pit --by THPO")
    expect warning_for("10-07", 5, "--plots A1") == warning_of("A3, A2 to 7 ft")
    expect warning_for("10-08", 5, each("", "--to 7ft", "--plots A1,A2,A3")) == []
  })
}
