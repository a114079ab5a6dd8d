import ./helpers { day, name, on_highway, raise, record_after, reply, submit, void }

fn example() -> Record {
  var record = record_after([
    submit("Pad", "A", "1m"),
    :agree(reply(3, "all")),
    submit("Pad", "A", "2m"),
    submit("Road", "B", "0m"),
    raise(:concern, "Road"),
  ])
  _ = record.log(
    on_highway(8, raise(:discovery, "Pad", "Keep out.")),
    day(9),
    "A hearth.\nNorth end.",
  )
  _ = record.log(void(9, 7), day(9), "Wrong project.")
  record
}

test "the overview counts each project's areas by standing" {
  expect overview(example().office) == """
    Project    Agency     Open matters  Areas
    Highway 9  State DOT  1             1 WORK STOPPED, 1 under review

    """
}

test "a project's status has the numbers that later entries need, and confidential text" {
  expect status(example(), name("highway 9")) == warning + """

    Highway 9 (State DOT)

    Pad: WORK STOPPED
      A to 1 m (submission 3): agreed on 2027-01-04
      A below 1 m to 2 m (submission 5): review due 2027-02-04
      Open: Unexpected discovery (entry 8)

    Road: under review
      B to 0 m (submission 6): review due 2027-02-05

    Entry 8: Unexpected discovery of 2027-01-08 (Pad), due from the office by 2027-01-10
      Public: Keep out.
      CONFIDENTIAL: A hearth.
      CONFIDENTIAL: North end.

    """
}

test "the history has every entry, and marks one that was voided" {
  expect history(example(), name("Pipeline")) fails :no_such_project(_)
  expect history(example(), name("Highway 9")) == warning + """

    2. 2027-01-01 Project Highway 9 added, for State DOT
    3. 2027-01-03 Submission: Pad on A to 1 m
    4. 2027-01-04 Agreement to submission 3 (all areas), by R. Yazzie
    5. 2027-01-05 Submission: Pad on A to 2 m
    6. 2027-01-06 Submission: Road on B to 0 m
    7. 2027-01-07 [VOID] Concern (Road)
    8. 2027-01-08 (logged 2027-01-09) Unexpected discovery (Pad)
      Public: Keep out.
      CONFIDENTIAL: A hearth.
      CONFIDENTIAL: North end.
    9. 2027-01-09 Entry 7 voided
      CONFIDENTIAL: Wrong project.

    """
}
