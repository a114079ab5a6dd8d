import ./helpers { day, name, on_highway, opening, periods, submit }

fn opened() -> Office {
  var office = Office.new()
  for at, entry in opening() { office.apply(at + 1, entry) }
  office
}

test "a submission needs the office's periods and a project" {
  var office = Office.new()
  first = on_highway(1, submit("Pad", "A", "1m"))
  expect office.apply(1, first) fails :no_periods
  office.apply(1, opening()[0])
  expect office.apply(2, first) fails :no_such_project(_)
  office.apply(2, opening()[1])
  expect office.apply(3, opening()[1]) fails :project_exists(_)
  office.apply(3, first)
}

test "new periods don't move a deadline that's already running" {
  var office = opened()
  office.apply(3, on_highway(1, submit("Pad", "A", "1m")))
  office.apply(4, Entry { on: day(2), event: :set_periods(Periods { ..periods, review: 45 }) })
  office.apply(5, on_highway(2, submit("Pad", "A", "2m")))
  pad = office.project(name("highway 9")).area(name("Pad"))
  expect pad.parts().map(part => part.due) == [day(31), day(47)]
}

test "a period that runs off the calendar is refused" {
  var office = opened()
  endless = Periods { ..periods, review: Int.max_value() }
  office.apply(3, Entry { on: day(1), event: :set_periods(endless) })
  expect office.apply(4, on_highway(1, submit("Pad", "A", "1m"))) fails :due_out_of_range
}
