// What staff and the agency are told as plans are revised.
import server/scenarios
import ./scenes { consult, due, expect_refusal, on, rows, told, with_highway }

fn with_redesign(scene: fn()) {
  with_highway(() => {
    on("10-01", "submit Highway Pad=A1,A2@2m")
    on("10-10", "object Highway 3 --all --by THPO")
    on("11-02", "submit Highway Pad=A1@0.5m")
    scene()
  })
}

const redesign_due: List<Text> = [
  "2026-12-02 OVERDUE 36 days office Highway Pad 5 review A1 to 0.5 m",
]

test "smaller plans that follow an objection are owed a review" with scenarios {
  with_redesign(() => {
    expect due() == redesign_due
    expect told("Pad") == [
      "The tribe objects.",
      "- A1 to 0.5 m (received 2026-11-02): no answer given",
      "- Open: Objection of 2026-10-10",
    ]
    expect consult("status Highway")
      .contains("  A1 to 0.5 m (submission 5): review due 2026-12-02\n")
  })
}

test "a redesign keeps its own number and date as it's sent again, rescheduled and agreed"
    with scenarios {
  with_redesign(() => {
    on("11-20", "submit Highway Pad=A1@0.5m")
    expect due() == redesign_due

    on("11-21", "reschedule Highway 5 2027-02-01")
    on("11-22", "close Highway 4")
    expect due() == ["2027-02-01 in 25 days office Highway Pad 5 review A1 to 0.5 m"]
    expect told("Pad")[0].starts_with("Under review.")

    on("12-10", "agree Highway 6 --all --by THPO")
    expect due() == []
    expect told("Pad") == ["Agreed.", "- A1 to 0.5 m (received 2026-11-02): agreed on 2026-12-10"]
  })
}

test "the review of a redesign leaves out ground that's agreed" with scenarios {
  with_highway(() => {
    on("10-01", "submit Highway Pad=A1@1m")
    on("10-05", "agree Highway 3 --all --by THPO")
    on("10-10", "submit Highway Pad=A1,A2@2m")
    on("10-20", "object Highway 5 --all --by THPO")
    on("11-02", "submit Highway Pad=A1,A2@1.5m")
    expect told("Pad") == [
      "The tribe objects.",
      "- A1 to 1 m (received 2026-10-01): agreed on 2026-10-05",
      "- A2 to 1.5 m; A1 below 1 m to 1.5 m (received 2026-11-02): no answer given",
      "- Open: Objection of 2026-10-20",
    ]
    expect due() == [
      "2026-12-02 OVERDUE 36 days office Highway Pad 7 review A2 to 1.5 m; A1 below 1 m to 1.5 m",
    ]
  })
}

test "larger plans that follow an objection are one review, unless the objection is voided"
    with scenarios {
  with_highway(() => {
    on("10-01", "submit Highway Pad=A1@1m")
    on("10-10", "object Highway 3 --all --by THPO")
    on("11-02", "submit Highway Pad=A1,A2@1m")
    expect due() == ["2026-12-02 OVERDUE 36 days office Highway Pad 5 review A1, A2 to 1 m"]

    _ = consult("void Highway 4")
    expect due() == [
      "2026-10-31 OVERDUE 68 days office Highway Pad 3 review A1 to 1 m",
      "2026-12-02 OVERDUE 36 days office Highway Pad 5 review A2 to 1 m",
    ]
  })
}

test "an objection that's logged after the next plans still leaves them owed a review"
    with scenarios {
  with_highway(() => {
    on("10-01", "submit Highway Pad=A1@1m")
    on("11-02", "submit Highway Pad=A1@1m")
    on(each("10-10", "11-10"), "object Highway 3 --all --by THPO")
    expect due() == ["2026-12-02 OVERDUE 36 days office Highway Pad 4 review A1 to 1 m"]
  })
}

fn stopped_areas() -> List<Text> {
  rows("status Highway")
    .filter_map(row => row.strip_suffix(": WORK STOPPED").map(area => copy area))
}

test "ground that an area gains stays under its condition when it's split off" with scenarios {
  with_highway(() => {
    on("10-01", "submit Highway Pad=A1@1m")
    on("10-05", "raise Highway condition --area Pad")
    on("10-10", "submit Highway Pad=A1,A2@1m")
    on("10-20", "submit Highway Pad=A1@1m East=A2@1m")
    on("11-01", "agree Highway 6 --all --by THPO")
    lines = told(each("Pad", "East"))
    expect lines[0] == "Agreed, on the conditions listed."
    expect lines[2..] == ["- Open: Condition of 2026-10-05"]
  })
}

test "a stopped area that's moved and then renamed is stopped until the order is lifted"
    with scenarios {
  with_highway(() => {
    on("10-01", "submit Highway Pad=A1@1m")
    on("10-05", "raise Highway stop-work --area Pad")
    on("10-10", "submit Highway Pad=B1@1m")
    on("10-20", "submit Highway Site=B1@1m --withdraw Pad")
    expect consult("status Highway").contains("""
      Site: WORK STOPPED
        B1 to 1 m (submission 6): review due 2026-11-19
        Open: Stop-work order (entry 4)
      """)

    on("10-21", "close Highway 4")
    expect consult("status Highway").contains("Site: under review\n")
  })
}

test "a stop reaches an area that its own area grows into, and no further" with scenarios {
  with_highway(() => {
    on("10-01", "submit Highway Pad=A1@1m Road=B1,B2@1m Pit=B2@1m")
    on("10-05", "raise Highway stop-work --area Pad")
    on("10-10", "submit Highway Pad=A1,B1@1m")
    expect stopped_areas() == ["Pad", "Road"]
    expect told("Pit")[0].starts_with("Under review.")

    expect_refusal(
      "void Highway 5",
      "that would release Road from the matter in entry 4. If you mean it, void with --release",
    )
    _ = consult("void Highway 5 --release")
    expect stopped_areas() == ["Pad"]
  })
}

test "a void's refusal names each area and matter, even an area that it would put back on the plot"
    with scenarios {
  with_highway(() => {
    on("10-01", "submit Highway Pad=A1@1m Road=B1@1m")
    on("10-02", "raise Highway condition --area Pad")
    on("10-03", "raise Highway stop-work --all")
    on("10-04", "raise Highway survey --area Pad")
    on("10-05", "raise Highway concern --area Pad")
    on("10-10", "submit Highway Pad=A1,A2,B1@1m Road=C1@1m")
    on("10-11", "submit Highway East=A2@1m")
    on("10-12", "close Highway 7")
    expect_refusal(
      "void Highway 8",
      "that would release Road, East from the matter in entry 4; "
        + "and Road, East from the matter in entry 6. If you mean it, void with --release",
    )
  })
}

test "plans can be voided if no area is left on the ground that only they had" with scenarios {
  with_highway(() => {
    on("10-01", "submit Highway Pad=A1@1m Road=B1@1m")
    on("10-05", "raise Highway stop-work --area Pad")
    on("10-10", "submit Highway Pad=A1,A22@1m Road=A1@1m")
    expect stopped_areas() == ["Pad", "Road"]

    _ = consult("void Highway 5")
    expect stopped_areas() == ["Pad"]
    expect told("Road")[0].starts_with("Under review.")
  })
}

test "plans that are logged late bring in the ground that the area still had on the stop's date"
    with scenarios {
  with_highway(() => {
    on("10-01", "submit Highway Pad=A1@1m")
    on("10-20", "raise Highway stop-work --area Pad")
    on("10-05", "submit Highway Pad=A1,A2@1m")
    split_on = each(19, 20, 21)
    on("10-{split_on}", "submit Highway Pad=A1@1m East=A2@1m")
    expect stopped_areas() == if split_on >= 20 { ["Pad", "East"] } else { ["Pad"] }
  })
}

test "plans that are logged late take no ground away from a stop" with scenarios {
  with_highway(() => {
    on("10-01", "submit Highway Pad=A1@1m")
    on("10-20", "raise Highway stop-work --area Pad")
    on("10-05", "submit Highway Pad=B1@1m Yard=A1@1m")
    on("10-10", "submit Highway Site=B1@1m --withdraw Pad")
    expect stopped_areas() == ["Pad", "Yard", "Site"]
  })
}

test "only the deadline list counts a matter's areas, and only if it names more than three"
    with scenarios {
  with_highway(() => {
    on("12-14", "submit Highway T1=A1@1m T2=A2@1m T3=A3@1m T4=A4@1m")
    on("12-15", "raise Highway survey --area T1 --area T2 --area T3 --area T4")
    on("12-15", "raise Highway information --area T1 --area T2 --area T3")
    expect due().filter(row => row.contains(" agency ")) == [
      "2026-12-29 OVERDUE 9 days agency Highway T1, T2, T3 5 send the information",
      "2027-02-13 in 37 days agency Highway 4 areas 4 send the survey report",
    ]
    for report in ["summary Highway", "status Highway"] {
      expect consult(report).contains("Survey request of 2026-12-15 (T1, T2, T3, T4)")
    }
  })
}
