#!/bin/sh
# Adds the library to a separate project, which then makes each call that README.md lists.
set -eu

library=$(cd "$(dirname "$0")/.." && pwd)
work=$(mktemp -d)
trap 'rm -rf "$work"' EXIT

stet new "$work/caller" tool empty
cd "$work/caller"
stet add "$library" office/consult

cat > src/main.stet <<'END'
import time { Date }
import office/consult {
  AreaPlan, Change, Depth, Entry, Event, Extent, Limit, Mistake, Name, NewMatter, NewProject,
  Objection, Periods, Plot, Plots, Record, Reply, Submission,
}

fn name(text: Str) -> Name { Name.read(text) else panic("that's a name") }

fn main() {
  today = Date { year: 2027, month: 1, day: 7 }
  highway = name("Highway 9")
  plot = Plot.read("A1") else panic("that's a plot")
  depth = Depth.read("1m") else panic("that's a depth")
  plan = AreaPlan { name: name("Pad"), extent: Extent { plots: Set.of([plot]), depth } }
  events: List<Event> = [
    :set_periods(Periods { review: 30, information: 14, survey: 60, discovery: 2 }),
    :add_project(NewProject { name: highway, agency: name("State DOT") }),
    :change(Change { project: highway, action: :submit(Submission { areas: [plan] }) }),
    :change(Change { project: highway, action: :raise(NewMatter { kind: :concern, scope: :all }) }),
  ]

  var first = Record.new()
  for event in events { _ = first.log(Entry { on: today, event }, today, "a secret") }
  record = Record.from_json(first.to_json())

  project = record.office.project(highway)
  pad = project.area(plan.name)
  Console.print("standing: {consult.standing_of(project, pad).label}")
  Console.print("part: {pad.parts()[0].ground()}")
  Console.print("held: {project.holds(project.matters[0], pad)}")
  Console.print("due: {consult.deadline_list(record.office)[0].due}")
  Console.print(consult.deadline_report(record.office, today))
  Console.print(record.summary(highway, today))
  _ = first.log(Entry { on: today, event: events[1] }, today) catch refusal {
    Console.print("refused: {refusal}")
  }

  // Pad is stopped, and moves onto a plot that East has too. Then those plans are voided.
  moved = Extent { plots: Set.of([Plot.read("A2") else panic("that's a plot")]), depth }
  for action in [
    consult.Action.raise(NewMatter { kind: :stop_work, scope: :areas([plan.name]) }),
    consult.Action.submit(Submission { areas: [AreaPlan { ..plan, extent: moved }] }),
    consult.Action.submit(Submission { areas: [AreaPlan { name: name("East"), extent: moved }] }),
  ] {
    _ = first.log(Entry { on: today, event: :change(Change { project: highway, action }) }, today)
  }

  void = Entry { on: today, event: :void(Mistake { project: highway, entry: 6 }) }
  _ = first.log(void, today) catch :would_release(releases) {
    Console.print("asked: {releases[0].areas[0]} {releases[0].matter}")
  }

  Console.print("released: {first.log(void, today, release: true)}")

  // The tribe agrees to shallow digging on all but A1, and objects to A1, where there's then a find.
  line = AreaPlan { name: name("Line"), extent: Extent { plots: moved.plots.union(plan.extent.plots), depth } }
  a1 = Plots { listed: Set.of([plot]) }
  reply = Reply { submission: 9, scope: :areas([line.name]), by: name("THPO") }
  for action in [
    consult.Action.submit(Submission { areas: [line] }),
    consult.Action.agree(Reply { ..reply, limit: Limit { plots: :except(a1), to: Depth.read("1ft") } }),
    consult.Action.object(Objection { reply: Reply { ..reply, limit: Limit { plots: :only(a1) } } }),
    consult.Action.raise(NewMatter { kind: :discovery, scope: :plots(a1) }),
    consult.Action.close(5),
  ] {
    _ = first.log(Entry { on: today, event: :change(Change { project: highway, action }) }, today)
  }

  now = first.office.project(highway)
  for label, standing in consult.plot_standings(now, now.area(line.name)) {
    Console.print("plot: {label} {standing.label}")
  }

  agreed = now.area(line.name).parts()[0]
  Console.print("agreed: {agreed.ground()}, in {agreed.bands.size} band")

  Console.print("archived at first: {first.office.archived_on(highway) is not none}")
  _ = first.log(Entry { on: today, event: :archive(highway) }, today)
  if first.office.archived_on(highway) is some(on) { Console.print("archived on: {on}") }
}
END

stet run src/main.stet > out
for text in 'standing: concern' 'part: A1 to 1 m' 'held: true' 'due: 2027-02-06' 'in 30 days' \
  'A concern is unresolved' "refused: there's already a project called Highway 9" \
  'asked: East 5' 'released: 8' 'plot: A1 WORK STOPPED' 'plot: A2 concern' \
  'agreed: A2 to 1 ft, in 1 band' 'archived at first: false' 'archived on: 2027-01-07'; do
  grep -qF -- "$text" out || { echo "expected '$text', but got: $(cat out)"; exit 1; }
done
if grep secret out; then exit 1; fi
