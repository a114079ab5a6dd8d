// Records that earlier versions of the program saved, with labels or entries that can't be logged
// now.
import server/scenarios { read_file, write_file }
import ./deadlines
import ./entry { NewMatter }
import ./helpers { day, name, on_highway, raise, record_after, reply, reschedule, submit, void }
import ./names { Plot, Plots, expect_one_stopped_plot }
import ./record { Record, saved_with }
import ./scenes {
  agree_to_line, consult, due, expect_refusal, on, told, under_review, with_highway,
}

// The program saved this when a second space made another plot.
const saved_with_two_spellings: Str = embed "old_records/two_spellings.json"

test "a saved record that has one plot in two spellings opens, and gives the corrected answers"
    with scenarios {
  with_highway(() => {
    write_file("office.json", saved_with_two_spellings)
    expect due() == []
    expect told("Pad", "Highway 9")
      == ["Agreed.", "- LOT 1 to 1 m (received 2026-10-01): agreed on 2026-10-10"]

    expect consult("void 'Highway 9' 4") == "Logged entry 7. Entry 4 voided\n"
    expect due() == ["2026-10-31 OVERDUE 68 days office Highway 9 Pad 3 review LOT 1 to 1 m"]
  })
}

test "saved labels with nothing to see in them are one plot, which is still owed its review"
    with scenarios {
  saved = saved_with_two_spellings.replace(`"LOT  1"`, "\"\u{200b}\", \"\u{2060} \u{ad}\"")
  record = Record.from_json(saved)
  expect record.pad_plots().size == 2
  expect Record.from_json(record.to_json()) == record
  with_highway(() => {
    write_file("office.json", saved)
    expect due() == ["2027-02-01 in 25 days office Highway 9 Pad 5 review to 1 m"]
  })
}

fn Record.pad_plots(self) -> Set<Plot> {
  @office.project(name("Highway 9")).area(name("Pad")).extent.plots
}

test "a library's caller can list a saved plot that has no label, and the record still opens" {
  var record = Record.from_json(saved_with_two_spellings.replace(`"LOT  1"`, "\"\u{200b}\""))
  concern = NewMatter { kind: :concern, scope: :plots(Plots { listed: record.pad_plots() }) }
  _ = record.log(on_highway(7, :raise(concern)), day(7))
  expect Record.from_json(record.to_json()) == record
}

// The program saved this when a pasted hyphen made another plot.
const saved_with_pasted_hyphen: Str = embed "old_records/pasted_hyphen.json"

test "a saved record that has a pasted hyphen gives the corrected answers" with scenarios {
  with_highway(() => {
    write_file("office.json", saved_with_pasted_hyphen)
    expect_one_stopped_plot("P")
  })
}

test "a saved agreement that excepts one spelling of its only plot opens, and agrees to nothing"
    with scenarios {
  with_highway(() => {
    on("12-14", "submit Highway Line=A-1,B@1m")
    agree_to_line("12-20", 3, "--except B")
    saved = read_file("office.json") else panic("the record was started")
    write_file("office.json", saved.replace(`"B"`, "\"A\u{2011}1\""))
    expect told("Line") == [under_review, "- A-1 to 1 m (received 2026-12-14): no answer given"]
    expect_refusal("agree Highway 3 --area Line --except A-1 --by THPO", "that leaves no plot")

    agree_to_line("12-21", 3)
    _ = consult("void Highway 5")
    expect due() == ["2027-01-13 in 6 days office Highway Line 3 review A-1 to 1 m"]
  })
}

test "a saved record still opens if it has a new due date or a void that can't be logged" {
  logged = record_after([raise(:survey, "all"), :receive(3)])
  unchecked = [on_highway(1, reschedule(3, 99)), void(6, 4)]
  record = Record.from_json(saved_with(logged, unchecked))
  expect record.lines[..4] == logged.lines
  expect record.lines[4..].map(line => (line.number, line.logged_on, line.entry))
    == [(5, day(9), unchecked[0]), (6, day(9), unchecked[1])]
}

test "a saved record keeps a due date whose entry is older than the last one, or than its plans" {
  logged = record_after([submit("Pad", "A", "1m"), raise(:survey, "all")])
  var record = Record.from_json(saved_with(logged, [
    on_highway(9, reschedule(4, 99)),
    on_highway(6, reschedule(4, 50)),
    on_highway(1, reschedule(3, 40)),
  ]))
  _ = record.log(on_highway(9, raise(:concern, "all")), day(9))
  _ = record.log(void(6, 8), day(9))
  expect deadlines.list(record.office).map(item => item.due) == [day(40), day(50)]

  // A new one follows the one that it replaces, and the plans.
  for (entry, earliest) in [(3, 3), (4, 6)] {
    again = reschedule(entry, 70)
    expect record.log(on_highway(earliest - 1, again), day(9)) fails :dated_before(_)
    _ = record.log(on_highway(earliest, again), day(9))
  }
}

test "a saved new due date for a review that isn't running blocks no void but its submission's" {
  logged = record_after([submit("Pad", "A", "1m"), submit("Pad", "A", "1m")])
  moved = on_highway(5, reschedule(4, 99))
  var record = Record.from_json(saved_with(logged, [moved]))
  expect record.log(moved, day(5)) fails :no_deadline(4)
  expect record.log(void(6, 4), day(9)) fails :depended_on(5)

  _ = record.log(on_highway(6, :agree(reply(3, "all"))), day(6))
  expect record.log(void(6, 6), day(9)) == 7
}
