// Short ways for tests to write values.
import time { Date }
import ./entry {
  Action, AreaPlan, Change, Entry, Kind, Mistake, NewDueDate, NewMatter, NewProject, Objection,
  Periods, Reply, Scope, Submission,
}
import ./extent { Depth, Extent }
import ./names { Name, Plot, Plots }
import ./record { Record }

pub fn name(text: Str) -> Name { Name.read(text) else panic("the test's name is valid") }

pub fn plot(text: Str) -> Plot { Plot.read(text) else panic("the test's plot is valid") }

pub fn depth(text: Str) -> Depth { Depth.read(text) else panic("the test's depth is valid") }

// `plots` has a space between labels.
pub fn listed(plots: Str) -> Plots {
  Plots { listed: Set.of(plots.words().map(label => plot(label))) }
}

pub fn dig(plots: Str, deepest: Str) -> Extent {
  Extent { plots: listed(plots).listed, depth: depth(deepest) }
}

// Day 1 is 2027-01-01.
pub fn day(number: Int) -> Date {
  Date { year: 2027, month: 1, day: 1 }.plus_days(number - 1) else panic("the test's day is valid")
}

pub const periods = Periods { review: 30, information: 14, survey: 60, discovery: 2 }

// The first two entries of most tests.
pub fn opening() -> List<Entry> {
  highway = NewProject { name: name("Highway 9"), agency: name("State DOT") }
  [
    Entry { on: day(1), event: :set_periods(periods) },
    Entry { on: day(1), event: :add_project(highway) },
  ]
}

pub fn on_highway(day_number: Int, action: Action) -> Entry {
  Entry { on: day(day_number), event: :change(Change { project: name("Highway 9"), action }) }
}

pub fn void(day_number: Int, entry: Int, project: Str = "Highway 9") -> Entry {
  Entry { on: day(day_number), event: :void(Mistake { project: name(project), entry }) }
}

pub fn plan(area: Str, plots: Str, deepest: Str) -> AreaPlan {
  AreaPlan { name: name(area), extent: dig(plots, deepest) }
}

pub fn submit(area: Str, plots: Str, deepest: Str) -> Action {
  :submit(Submission { areas: [plan(area, plots, deepest)] })
}

pub fn withdraw(area: Str) -> Action { :submit(Submission { withdrawn: [name(area)] }) }

// `areas` has a space between names, or is "all".
pub fn scope(areas: Str) -> Scope {
  if areas == "all" { :all } else { :areas(areas.words().map(area => name(area))) }
}

pub fn reply(submission: Int, areas: Str) -> Reply {
  Reply { submission, scope: scope(areas), by: name("R. Yazzie") }
}

pub fn object(submission: Int, areas: Str) -> Action {
  :object(Objection { reply: reply(submission, areas) })
}

pub fn raise(kind: Kind, areas: Str, public_text: Str = "") -> Action {
  :raise(NewMatter { kind, scope: scope(areas), public_text })
}

pub fn raise_on(kind: Kind, plots: Str) -> Action {
  :raise(NewMatter { kind, scope: :plots(listed(plots)) })
}

pub fn reschedule(entry: Int, due_day: Int) -> Action {
  :reschedule(NewDueDate { entry, due: day(due_day) })
}

// After the opening entries, entry n is on day n. So the first action is entry 3.
pub fn record_after(actions: List<Action>) -> Record {
  var record = Record.new()
  for entry in opening() { _ = record.log(entry, entry.on) }
  for at, action in actions { _ = record.log(on_highway(at + 3, action), day(at + 3)) }
  record
}
