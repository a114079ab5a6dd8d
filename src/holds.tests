// Which areas an open matter holds as the plans change.
import server/scenarios
import ./scenes { consult, expect_refusal, on, stopped_areas, told, with_highway }

test "ground that an area gains stays under its condition when it's split off" with scenarios {
  with_highway(() => {
    on("10-01", "submit Highway Pad=A1@1m")
    on("10-05", "raise Highway condition --area Pad")
    on("10-10", "submit Highway Pad=A1,A2@1m")
    on("10-20", "submit Highway Pad=A1@1m East=A2@1m")
    on("11-01", "agree Highway 6 --all --by THPO")
    lines = told(each("Pad", "East"))
    expect lines[0] == "Agreed, on the conditions listed."
    expect lines[2..] == ["- Open: Condition of 2026-10-05"]
  })
}

test "a stopped area that's moved and then renamed is stopped until the order is lifted"
    with scenarios {
  with_highway(() => {
    on("10-01", "submit Highway Pad=A1@1m")
    on("10-05", "raise Highway stop-work --area Pad")
    on("10-10", "submit Highway Pad=B1@1m")
    on("10-20", "submit Highway Site=B1@1m --withdraw Pad")
    expect consult("status Highway").contains("""
      Site: WORK STOPPED
        B1 to 1 m (submission 6): review due 2026-11-19
        Open: Stop-work order (entry 4)
      """)

    on("10-21", "close Highway 4")
    expect consult("status Highway").contains("Site: under review\n")
  })
}

test "a stop reaches an area that its own area grows into, and no further" with scenarios {
  with_highway(() => {
    on("10-01", "submit Highway Pad=A1@1m Road=B1,B2@1m Pit=B2@1m")
    on("10-05", "raise Highway stop-work --area Pad")
    on("10-10", "submit Highway Pad=A1,B1@1m")
    expect stopped_areas() == ["Pad", "Road"]
    expect told("Pit")[0].starts_with("Under review.")

    expect_refusal(
      "void Highway 5",
      "that would release Road from the matter in entry 4. If you mean it, void with --release",
    )
    _ = consult("void Highway 5 --release")
    expect stopped_areas() == ["Pad"]
  })
}

test "plans that are logged late bring in the ground that the area still had on the stop's date"
    with scenarios {
  with_highway(() => {
    on("10-01", "submit Highway Pad=A1@1m")
    on("10-20", "raise Highway stop-work --area Pad")
    on("10-05", "submit Highway Pad=A1,A2@1m")
    split_on = each(19, 20, 21)
    on("10-{split_on}", "submit Highway Pad=A1@1m East=A2@1m")
    expect stopped_areas() == if split_on >= 20 { ["Pad", "East"] } else { ["Pad"] }
  })
}

test "plans that are logged late take no ground away from a stop" with scenarios {
  with_highway(() => {
    on("10-01", "submit Highway Pad=A1@1m")
    on("10-20", "raise Highway stop-work --area Pad")
    on("10-05", "submit Highway Pad=B1@1m Yard=A1@1m")
    on("10-10", "submit Highway Site=B1@1m --withdraw Pad")
    expect stopped_areas() == ["Pad", "Yard", "Site"]
  })
}
