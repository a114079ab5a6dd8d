// The review that revised plans are owed when they follow an objection.
import server/scenarios
import ./scenes { consult, due, on, told, with_highway }

fn with_redesign(scene: fn()) {
  with_highway(() => {
    on("10-01", "submit Highway Pad=A1,A2@2m")
    on("10-10", "object Highway 3 --all --by THPO")
    on("11-02", "submit Highway Pad=A1@0.5m")
    scene()
  })
}

const redesign_due: List<Text> = [
  "2026-12-02 OVERDUE 36 days office Highway Pad 5 review A1 to 0.5 m",
]

test "smaller plans that follow an objection are owed a review" with scenarios {
  with_redesign(() => {
    expect due() == redesign_due
    expect told("Pad") == [
      "The tribe objects.",
      "- A1 to 0.5 m (received 2026-11-02): no answer given",
      "- Open: Objection of 2026-10-10",
    ]
    expect consult("status Highway")
      .contains("  A1 to 0.5 m (submission 5): review due 2026-12-02\n")
  })
}

test "a redesign keeps its own number and date as it's sent again, rescheduled and agreed"
    with scenarios {
  with_redesign(() => {
    on("11-20", "submit Highway Pad=A1@0.5m")
    expect due() == redesign_due

    on("11-21", "reschedule Highway 5 2027-02-01")
    on("11-22", "close Highway 4")
    expect due() == ["2027-02-01 in 25 days office Highway Pad 5 review A1 to 0.5 m"]
    expect told("Pad")[0].starts_with("Under review.")

    on("12-10", "agree Highway 6 --all --by THPO")
    expect due() == []
    expect told("Pad") == ["Agreed.", "- A1 to 0.5 m (received 2026-11-02): agreed on 2026-12-10"]
  })
}

test "the review of a redesign leaves out ground that's agreed" with scenarios {
  with_highway(() => {
    on("10-01", "submit Highway Pad=A1@1m")
    on("10-05", "agree Highway 3 --all --by THPO")
    on("10-10", "submit Highway Pad=A1,A2@2m")
    on("10-20", "object Highway 5 --all --by THPO")
    on("11-02", "submit Highway Pad=A1,A2@1.5m")
    expect told("Pad") == [
      "The tribe objects.",
      "- A1 to 1 m (received 2026-10-01): agreed on 2026-10-05",
      "- A2 to 1.5 m; A1 below 1 m to 1.5 m (received 2026-11-02): no answer given",
      "- Open: Objection of 2026-10-20",
    ]
    expect due() == [
      "2026-12-02 OVERDUE 36 days office Highway Pad 7 review A2 to 1.5 m; A1 below 1 m to 1.5 m",
    ]
  })
}

test "larger plans that follow an objection are one review, unless the objection is voided"
    with scenarios {
  with_highway(() => {
    on("10-01", "submit Highway Pad=A1@1m")
    on("10-10", "object Highway 3 --all --by THPO")
    on("11-02", "submit Highway Pad=A1,A2@1m")
    expect due() == ["2026-12-02 OVERDUE 36 days office Highway Pad 5 review A1, A2 to 1 m"]

    _ = consult("void Highway 4")
    expect due() == [
      "2026-10-31 OVERDUE 68 days office Highway Pad 3 review A1 to 1 m",
      "2026-12-02 OVERDUE 36 days office Highway Pad 5 review A2 to 1 m",
    ]
  })
}

test "an objection that's logged after the next plans still leaves them owed a review"
    with scenarios {
  with_highway(() => {
    on("10-01", "submit Highway Pad=A1@1m")
    on("11-02", "submit Highway Pad=A1@1m")
    on(each("10-10", "11-10"), "object Highway 3 --all --by THPO")
    expect due() == ["2026-12-02 OVERDUE 36 days office Highway Pad 4 review A1 to 1 m"]
  })
}
