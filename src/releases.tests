// Voids of plans that would free an area from an open matter.
import server/scenarios { read_file, run_command, write_file }
import ./scenes { command, consult, expect_refusal, on, stopped_areas, told, with_highway }

// Pad grows onto A2 by entry 4, and is stopped by entry 5. A2 is then split off as East and agreed.
fn with_split_stop(scene: fn()) {
  with_highway(() => {
    on("10-01", "submit Highway Pad=A1@1m")
    on("10-05", "submit Highway Pad=A1,A2@11m")
    on("10-10", "raise Highway discovery --area Pad")
    on("10-12", "submit Highway Pad=A1@1m East=A2@1m")
    on("10-20", "agree Highway 6 --all --by THPO")
    scene()
  })
}

test "a void that would lift a stop is refused, and names the area and the matter" with scenarios {
  with_split_stop(() => {
    expect_refusal(
      "void Highway 4",
      "that would release East from the matter in entry 5. If you mean it, void with --release",
    )
  })
}

test "a void with --release lifts the stop, and its receipt says so" with scenarios {
  with_split_stop(() => {
    expect consult("void Highway 4 --release")
      == "Logged entry 8. Entry 4 voided\nReleased East from the matter in entry 5\n"
    expect consult("summary Highway").contains("Area: Pad\n  Work must stop.")
    expect consult("summary Highway").contains("Area: East\n  Agreed.\n")
  })
}

test "--release makes no difference to any other void" with scenarios {
  entry = each(1..=7)
  if entry == 4 { return }
  with_split_stop(() => {
    before = read_file("office.json") else panic("the record was started")
    plain = (run_command(command("void Highway {entry}")), read_file("office.json"))
    write_file("office.json", before)
    expect (run_command(command("void Highway {entry} --release")), read_file("office.json"))
      == plain
  })
}

test "a void's refusal names each area and matter, even an area that it would put back on the plot"
    with scenarios {
  with_highway(() => {
    on("10-01", "submit Highway Pad=A1@1m Road=B1@1m")
    on("10-02", "raise Highway condition --area Pad")
    on("10-03", "raise Highway stop-work --all")
    on("10-04", "raise Highway survey --area Pad")
    on("10-05", "raise Highway concern --area Pad")
    on("10-10", "submit Highway Pad=A1,A2,B1@1m Road=C1@1m")
    on("10-11", "submit Highway East=A2@1m")
    on("10-12", "close Highway 7")
    expect_refusal(
      "void Highway 8",
      "that would release Road, East from the matter in entry 4; "
        + "and Road, East from the matter in entry 6. If you mean it, void with --release",
    )
  })
}

test "plans can be voided if no area is left on the ground that only they had" with scenarios {
  with_highway(() => {
    on("10-01", "submit Highway Pad=A1@1m Road=B1@1m")
    on("10-05", "raise Highway stop-work --area Pad")
    on("10-10", "submit Highway Pad=A1,A22@1m Road=A1@1m")
    expect stopped_areas() == ["Pad", "Road"]

    _ = consult("void Highway 5")
    expect stopped_areas() == ["Pad"]
    expect told("Road")[0].starts_with("Under review.")
  })
}
