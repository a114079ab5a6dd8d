// A short use of the library, with no test helpers.
import time { Date }
import ./deadlines
import ./entry { AreaPlan, Change, Entry, NewProject, Periods, Submission }
import ./extent { Depth, Extent }
import ./names { Name, Plot }
import ./record { Record }
import ./standing

test "a submission that nobody answers is overdue, and isn't agreed" {
  received = Date { year: 2026, month: 11, day: 2 }
  today = Date { year: 2027, month: 1, day: 7 }
  highway = Name.read("Highway 9") else panic("that's a name")
  agency = Name.read("State DOT") else panic("that's a name")
  pad = Name.read("Pad") else panic("that's a name")
  plot = Plot.read("A1") else panic("that's a plot")
  depth = Depth.read("1.5m") else panic("that's a depth")

  var record = Record.new()
  periods = Periods { review: 30, information: 14, survey: 60, discovery: 2 }
  _ = record.log(Entry { on: received, event: :set_periods(periods) }, today)
  added = NewProject { name: highway, agency }
  _ = record.log(Entry { on: received, event: :add_project(added) }, today)

  plan = AreaPlan { name: pad, extent: Extent { plots: Set.of([plot]), depth } }
  change = Change { project: highway, action: :submit(Submission { areas: [plan] }) }
  _ = record.log(Entry { on: received, event: :change(change) }, today, "Near the old spring.")

  project = record.office.project(highway)
  expect standing.standing_of(project, project.area(pad)) == :under_review
  expect deadlines.report(record.office, today).contains("OVERDUE 36 days")
  expect not record.summary(highway, today).contains("spring")
}
