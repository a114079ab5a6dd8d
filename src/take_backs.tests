// What staff and the agency are told after an objection to ground that was agreed.
import server/scenarios
import ./entry { Action }
import ./helpers { day, name, object, on_highway, record_after, reply, submit }
import ./record { Record }
import ./scenes {
  agree_to_line, consult, due, not_agreed, object_to_line, on, section_of, told, under_review,
  with_highway,
}

test "an objection to agreed plans that were sent again takes back the agreement" with scenarios {
  with_highway(() => {
    on("10-01", "submit Highway Pad=A1,A2@1m")
    on("10-10", "agree Highway 3 --all --by THPO")
    on("11-02", "submit Highway Pad=A1,A2@1m")
    on("11-10", "object Highway 5 --all --by THPO")
    on("11-15", "close Highway 6")
    expect due() == []
    expect told("Pad")
      == [not_agreed, "- A1, A2 to 1 m (received 2026-10-01): objected to on 2026-11-10"]

    on("12-14", "submit Highway Pad=A1@1m")
    expect told("Pad")[0].starts_with("Under review.")
    expect due() == ["2027-01-13 in 6 days office Highway Pad 8 review A1 to 1 m"]

    _ = consult("void Highway 7")
    _ = consult("void Highway 6")
    expect told("Pad") == ["Agreed.", "- A1 to 1 m (received 2026-10-01): agreed on 2026-10-10"]
    expect due() == []
  })
}

test "an agreement that's logged after an objection is taken back, unless it's dated after it"
    with scenarios {
  with_highway(() => {
    on("10-01", "submit Highway Pad=A1,A2@1m")
    on("11-02", "submit Highway Pad=A1@0.5m")
    on("11-10", "object Highway 4 --all --by THPO")
    on("11-15", "close Highway 5")
    on(each("10-10", "11-10"), "agree Highway 3 --all --by THPO")
    expect told("Pad")
      == [not_agreed, "- A1 to 0.5 m (received 2026-10-01): objected to on 2026-11-10"]

    on("12-01", "agree Highway 3 --all --by THPO")
    expect told("Pad") == ["Agreed.", "- A1 to 0.5 m (received 2026-10-01): agreed on 2026-12-01"]
  })
}

test "an objection to plans with other ground leaves an agreement, until it's objected to itself"
    with scenarios {
  with_highway(() => {
    on("10-01", "submit Highway Pad=A1@1m")
    on("10-10", "agree Highway 3 --all --by THPO")
    on("11-02", each("submit Highway Pad=A1,A2@1m", "submit Highway Pad=A1@2m"))
    on("11-05", "submit Highway Pad=A1@1m")
    on("11-10", "object Highway 5 --all --by THPO")
    on("11-15", "close Highway 7")
    expect told("Pad") == ["Agreed.", "- A1 to 1 m (received 2026-10-01): agreed on 2026-10-10"]
    expect due() == []

    on("11-20", "object Highway 3 --all --by THPO")
    on("11-25", "close Highway 9")
    expect told("Pad")[0].starts_with("Under review.")
  })
}

test "an agreement to the objected plans themselves doesn't make their ground already agreed"
    with scenarios {
  with_highway(() => {
    on("10-01", "submit Highway Pad=A1@1m")
    on("10-10", "agree Highway 3 --all --by THPO")
    on("11-02", "submit Highway Pad=A1@2m")
    on("11-05", "agree Highway 5 --all --by THPO")
    on("11-10", "object Highway 5 --all --by THPO")
    expect told("Pad")[1..3] == [
      "- A1 to 1 m (received 2026-10-01): agreed on 2026-10-10",
      "- A1 below 1 m to 2 m (received 2026-11-02): objected to on 2026-11-10",
    ]
  })
}

// A1 and A2 are agreed, and entry 5 adds A3.
fn with_longer_line(scene: fn()) {
  with_highway(() => {
    on("10-01", "submit Highway Line=A1,A2@1m")
    agree_to_line("10-10", 3)
    on("12-14", "submit Highway Line=A1,A2,A3@1m")
    scene()
  })
}

test "an objection to agreed plots takes the agreement back on those alone" with scenarios {
  with_longer_line(() => {
    object_to_line("12-20", 5, "--plots A2")
    on("12-22", "close Highway 6")
    expect told("Line") == [
      under_review,
      "- A1 to 1 m (received 2026-10-01): agreed on 2026-10-10",
      "- A2 to 1 m (received 2026-10-01): objected to on 2026-12-20",
      "- A3 to 1 m (received 2026-12-14): no answer given",
    ]
  })
}

test "an objection to plots that weren't all agreed takes nothing back" with scenarios {
  with_longer_line(() => {
    object_to_line("12-20", 5, "--plots A2,A3")
    on("12-22", "close Highway 6")
    expect told("Line")[1..] == [
      "- A1, A2 to 1 m (received 2026-10-01): agreed on 2026-10-10",
      "- A3 to 1 m (received 2026-12-14): objected to on 2026-12-20",
    ]
    expect due() == []
  })
}

test "several agreements add up to the ground that an objection takes back" with scenarios {
  with_highway(() => {
    for _ in 3..=5 { on("10-01", "submit Highway Line=A1,A2@1m") }
    agree_to_line("10-10", 3, "--plots A1")
    is_whole = each(true, false)
    agree_to_line("10-10", 4, if is_whole { "--except A1" } else { "--except A1 --to 99cm" })
    object_to_line("12-20", 5, each("", "--plots A1,A2"))
    expect told("Line").any(line => line.contains("agreed on")) != is_whole
  })
}

test "an objection to one plot doesn't weaken a later one to all, in either order of logging"
    with scenarios {
  is_in_date_order = each(true, false)
  with_highway(() => {
    on("10-01", "submit Highway Line=A1,A2@1m")
    agree_to_line("10-05", 3)
    on("10-08", "submit Highway Line=A1,A2@1m")
    if is_in_date_order { object_to_line("10-10", 3, "--plots A2") }
    object_to_line("10-20", 5)
    if not is_in_date_order { object_to_line("10-10", 3, "--plots A2") }
    for objection in [6, 7] { on("10-25", "close Highway {objection}") }
    on("11-01", "submit Highway Line=A1@1m")
    expect told("Line") == [under_review, "- A1 to 1 m (received 2026-11-01): no answer given"]
    expect due() == ["2026-12-01 OVERDUE 37 days office Highway Line 10 review A1 to 1 m"]
  })
}

test "an objection that takes in a plot that was never agreed leaves the agreement" with scenarios {
  with_highway(() => {
    on("10-01", "submit Highway Line=A1@1m")
    agree_to_line("10-05", 3)
    on("10-08", "submit Highway Line=A1,A2@1m")
    object_to_line("10-20", 5)
    on("10-25", "close Highway 6")
    on("11-01", "submit Highway Line=A1@1m")
    expect told("Line") == ["Agreed.", "- A1 to 1 m (received 2026-10-01): agreed on 2026-10-05"]
    expect due() == []
  })
}

fn Record.pad_section(self) -> List<Text> {
  section_of(@summary(name("Highway 9"), day(31)), "Pad")
}

// This says nothing of which agreements are taken back, and only reads what the agency is told. It
// has thousands of cases, so it calls the library and not the command.
test "after an objection to agreed ground, only a later agreement tells the agency it's agreed" {
  shapes = [submit("Pad", "A1", "1m"), submit("Pad", "A1", "2m"), submit("Pad", "A1 A2", "2m")]
  var record = record_after([
    shapes[each(0..3)],
    shapes[each(0..3)],
    shapes[each(0..3)],
    :agree(reply(3, "all")),
    :agree(reply(each(3, 4), "all")),
  ])
  if record.pad_section()[0] != "Agreed." { return }

  _ = record.log(on_highway(20, object(5, "all")), day(31))
  _ = record.log(on_highway(25, :close(8)), day(31))
  for _ in 0..2 {
    earlier = each(3, 4)
    next = each(Action.agree(reply(earlier, "all")), object(earlier, "all"), shapes[0])
    _ = record.log(on_highway(each(10, 20), next), day(31)) catch :dated_before(_) { continue }
    expect not record.pad_section().any(line => line.contains("agreed on"))
  }

  _ = record.log(on_highway(30, :agree(reply(5, "all"))), day(31))
  expect record.pad_section()[1].ends_with("agreed on 2027-01-30")
}
