// What staff and the agency are told as plans are revised. Today is 2027-01-07.
import time { Date }
import ./deadlines
import ./entry { Action, AreaPlan, Entry, NewDueDate, NewMatter, Submission }
import ./helpers { day, name, object, on_highway, opening, plan, raise, reply, submit, void }
import ./names { Plots }
import ./record { Record }
import ./staff
import ./standing { standing_of }

const highway = name("Highway 9")
const today = day(7)
const nothing_due: List<Text> = ["No deadlines are running."]

fn in_2026(month: Int, day_of_month: Int) -> Date { Date { year: 2026, month, day: day_of_month } }

// The first action is entry 3.
fn opened() -> Record {
  var record = Record.new()
  for entry in opening() { _ = record.log(Entry { ..entry, on: in_2026(9, 1) }, today) }
  record
}

fn Record.on(edit self, month: Int, day_of_month: Int, action: Action) {
  _ = @log(Entry { ..on_highway(1, action), on: in_2026(month, day_of_month) }, today)
}

fn Record.void(edit self, entry: Int, release: Bool = false) {
  _ = @log(void(7, entry), today, release: release)
}

// The deadline list's rows, with one space between words.
fn Record.due(self) -> List<Text> {
  deadlines.report(@office, today)
    .lines()
    .filter(line => not line.starts_with("Due"))
    .map(line => line.words().list().join(" "))
}

// What the agency's summary says under an area's name.
fn Record.told(self, area: Str) -> List<Text> {
  summary = @summary(highway, today)
  (_, some(rest)) = summary.cut_text("Area: {area}\n") else panic("the summary has every area")
  rest.cut_text("\n\n").0.lines().map(line => copy line.trim())
}

fn redesigned() -> Record {
  var record = opened()
  record.on(10, 1, submit("Pad", "A1 A2", "2m"))
  record.on(10, 10, object(3, "all"))
  record.on(11, 2, submit("Pad", "A1", "0.5m"))
  record
}

const redesign_due: List<Text> = [
  "2026-12-02 OVERDUE 36 days office Highway 9 Pad 5 review A1 to 0.5 m",
]

test "smaller plans that follow an objection are owed a review" {
  record = redesigned()
  expect record.due() == redesign_due
  expect record.told("Pad") == [
    "The tribe objects.",
    "- A1 to 0.5 m (received 2026-11-02): no answer given",
    "- Open: Objection of 2026-10-10",
  ]
  expect staff.status(record, highway)
    .contains("  A1 to 0.5 m (submission 5): review due 2026-12-02\n")
}

test "a redesign keeps its own number and date as it's sent again, rescheduled and agreed" {
  var record = redesigned()
  record.on(11, 20, submit("Pad", "A1", "0.5m"))
  expect record.due() == redesign_due

  record.on(11, 21, :reschedule(NewDueDate { entry: 5, due: day(32) }))
  record.on(11, 22, :close(4))
  expect record.due() == ["2027-02-01 in 25 days office Highway 9 Pad 5 review A1 to 0.5 m"]
  expect record.told("Pad")[0].starts_with("Under review.")

  record.on(12, 10, :agree(reply(6, "all")))
  expect record.due() == nothing_due
  expect record.told("Pad")
    == ["Agreed.", "- A1 to 0.5 m (received 2026-11-02): agreed on 2026-12-10"]
}

test "the review of a redesign leaves out ground that's agreed" {
  var record = opened()
  record.on(10, 1, submit("Pad", "A1", "1m"))
  record.on(10, 5, :agree(reply(3, "all")))
  record.on(10, 10, submit("Pad", "A1 A2", "2m"))
  record.on(10, 20, object(5, "all"))
  record.on(11, 2, submit("Pad", "A1 A2", "1.5m"))
  expect record.told("Pad") == [
    "The tribe objects.",
    "- A1 to 1 m (received 2026-10-01): agreed on 2026-10-05",
    "- A2 to 1.5 m; A1 below 1 m to 1.5 m (received 2026-11-02): no answer given",
    "- Open: Objection of 2026-10-20",
  ]
  expect record.due() == [
    "2026-12-02 OVERDUE 36 days office Highway 9 Pad 7 review A2 to 1.5 m; A1 below 1 m to 1.5 m",
  ]
}

test "larger plans that follow an objection are one review, unless the objection is voided" {
  var record = opened()
  record.on(10, 1, submit("Pad", "A1", "1m"))
  record.on(10, 10, object(3, "all"))
  record.on(11, 2, submit("Pad", "A1 A2", "1m"))
  expect record.due() == ["2026-12-02 OVERDUE 36 days office Highway 9 Pad 5 review A1, A2 to 1 m"]

  record.void(4)
  expect record.due() == [
    "2026-10-31 OVERDUE 68 days office Highway 9 Pad 3 review A1 to 1 m",
    "2026-12-02 OVERDUE 36 days office Highway 9 Pad 5 review A2 to 1 m",
  ]
}

test "an objection that's logged after the next plans still leaves them owed a review" {
  var record = opened()
  record.on(10, 1, submit("Pad", "A1", "1m"))
  record.on(11, 2, submit("Pad", "A1", "1m"))
  record.on(each(10, 11), 10, object(3, "all"))
  expect record.due() == ["2026-12-02 OVERDUE 36 days office Highway 9 Pad 4 review A1 to 1 m"]
}

fn revise(areas: List<AreaPlan>, withdrawn: Str = "") -> Action {
  :submit(Submission { areas, withdrawn: withdrawn.words().map(area => name(area)) })
}

fn Record.stopped(self) -> List<Text> {
  project = @office.project(highway)
  project.areas.values()
    .filter(area => standing_of(project, area) is :stopped)
    .map(area => "{area.name}")
}

test "ground that an area gains stays under its condition when it's split off" {
  var record = opened()
  record.on(10, 1, submit("Pad", "A1", "1m"))
  record.on(10, 5, raise(:condition, "Pad"))
  record.on(10, 10, submit("Pad", "A1 A2", "1m"))
  record.on(10, 20, revise([plan("Pad", "A1", "1m"), plan("East", "A2", "1m")]))
  record.on(11, 1, :agree(reply(6, "all")))
  told = record.told(each("Pad", "East"))
  expect told[0] == "Agreed, on the conditions listed."
  expect told[2..] == ["- Open: Condition of 2026-10-05"]
}

test "a stopped area that's moved and then renamed is stopped until the order is lifted" {
  var record = opened()
  record.on(10, 1, submit("Pad", "A1", "1m"))
  record.on(10, 5, raise(:stop_work, "Pad"))
  record.on(10, 10, submit("Pad", "B1", "1m"))
  record.on(10, 20, revise([plan("Site", "B1", "1m")], withdrawn: "Pad"))
  expect staff.status(record, highway).contains("""
    Site: WORK STOPPED
      B1 to 1 m (submission 6): review due 2026-11-19
      Open: Stop-work order (entry 4)
    """)

  record.on(10, 21, :close(4))
  expect staff.status(record, highway).contains("Site: under review\n")
}

test "a stop reaches an area that its own area grows into, and no further" {
  var record = opened()
  areas = [plan("Pad", "A1", "1m"), plan("Road", "B1 B2", "1m"), plan("Pit", "B2", "1m")]
  record.on(10, 1, revise(areas))
  record.on(10, 5, raise(:stop_work, "Pad"))
  record.on(10, 10, submit("Pad", "A1 B1", "1m"))
  expect record.stopped() == ["Pad", "Road"]
  expect record.told("Pit")[0].starts_with("Under review.")

  expect record.void(5) fails :would_release(_)
  record.void(5, release: true)
  expect record.stopped() == ["Pad"]
}

test "a void's refusal names each area and matter, even an area that it would put back on the plot" {
  var record = opened()
  record.on(10, 1, revise([plan("Pad", "A1", "1m"), plan("Road", "B1", "1m")]))
  record.on(10, 2, raise(:condition, "Pad"))
  record.on(10, 3, raise(:stop_work, "all"))
  record.on(10, 4, raise(:survey, "Pad"))
  record.on(10, 5, raise(:concern, "Pad"))
  record.on(10, 10, revise([plan("Pad", "A1 A2 B1", "1m"), plan("Road", "C1", "1m")]))
  record.on(10, 11, submit("East", "A2", "1m"))
  record.on(10, 12, :close(7))
  var message = ""
  record.void(8) catch refusal { message = "{refusal}" }
  expect message
    == "that would release Road, East from the matter in entry 4; "
      + "and Road, East from the matter in entry 6"
}

test "plans can be voided if no area is left on the ground that only they had" {
  var record = opened()
  record.on(10, 1, revise([plan("Pad", "A1", "1m"), plan("Road", "B1", "1m")]))
  record.on(10, 5, raise(:stop_work, "Pad"))
  record.on(10, 10, revise([plan("Pad", "A1 A22", "1m"), plan("Road", "A1", "1m")]))
  expect record.stopped() == ["Pad", "Road"]

  record.void(5)
  expect record.stopped() == ["Pad"]
  expect record.told("Road")[0].starts_with("Under review.")
}

test "plans that are logged late bring in the ground that the area still had on the stop's date" {
  var record = opened()
  record.on(10, 1, submit("Pad", "A1", "1m"))
  record.on(10, 20, raise(:stop_work, "Pad"))
  record.on(10, 5, submit("Pad", "A1 A2", "1m"))
  split_on = each(19, 20, 21)
  record.on(10, split_on, revise([plan("Pad", "A1", "1m"), plan("East", "A2", "1m")]))
  expect record.stopped() == if split_on >= 20 { ["Pad", "East"] } else { ["Pad"] }
}

test "plans that are logged late take no ground away from a stop" {
  var record = opened()
  record.on(10, 1, submit("Pad", "A1", "1m"))
  record.on(10, 20, raise(:stop_work, "Pad"))
  record.on(10, 5, revise([plan("Pad", "B1", "1m"), plan("Yard", "A1", "1m")]))
  record.on(10, 10, revise([plan("Site", "B1", "1m")], withdrawn: "Pad"))
  expect record.stopped() == ["Pad", "Yard", "Site"]
}

const not_agreed = "The tribe has not agreed to the area as now planned."

test "an objection to agreed plans that were sent again takes back the agreement" {
  var record = opened()
  record.on(10, 1, submit("Pad", "A1 A2", "1m"))
  record.on(10, 10, :agree(reply(3, "all")))
  record.on(11, 2, submit("Pad", "A1 A2", "1m"))
  record.on(11, 10, object(5, "all"))
  record.on(11, 15, :close(6))
  expect record.due() == nothing_due
  expect record.told("Pad")
    == [not_agreed, "- A1, A2 to 1 m (received 2026-10-01): objected to on 2026-11-10"]

  record.on(12, 14, submit("Pad", "A1", "1m"))
  expect record.told("Pad")[0].starts_with("Under review.")
  expect record.due() == ["2027-01-13 in 6 days office Highway 9 Pad 8 review A1 to 1 m"]

  record.void(7)
  record.void(6)
  expect record.told("Pad")
    == ["Agreed.", "- A1 to 1 m (received 2026-10-01): agreed on 2026-10-10"]
  expect record.due() == nothing_due
}

test "an agreement that's logged after an objection is taken back, unless it's dated after it" {
  var record = opened()
  record.on(10, 1, submit("Pad", "A1 A2", "1m"))
  record.on(11, 2, submit("Pad", "A1", "0.5m"))
  record.on(11, 10, object(4, "all"))
  record.on(11, 15, :close(5))
  record.on(each(10, 11), 10, :agree(reply(3, "all")))
  expect record.told("Pad")
    == [not_agreed, "- A1 to 0.5 m (received 2026-10-01): objected to on 2026-11-10"]

  record.on(12, 1, :agree(reply(3, "all")))
  expect record.told("Pad")
    == ["Agreed.", "- A1 to 0.5 m (received 2026-10-01): agreed on 2026-12-01"]
}

test "an objection to plans with other ground leaves an agreement, until it's objected to itself" {
  var record = opened()
  record.on(10, 1, submit("Pad", "A1", "1m"))
  record.on(10, 10, :agree(reply(3, "all")))
  record.on(11, 2, each(submit("Pad", "A1 A2", "1m"), submit("Pad", "A1", "2m")))
  record.on(11, 5, submit("Pad", "A1", "1m"))
  record.on(11, 10, object(5, "all"))
  record.on(11, 15, :close(7))
  expect record.told("Pad")
    == ["Agreed.", "- A1 to 1 m (received 2026-10-01): agreed on 2026-10-10"]
  expect record.due() == nothing_due

  record.on(11, 20, object(3, "all"))
  record.on(11, 25, :close(9))
  expect record.told("Pad")[0].starts_with("Under review.")
}

test "an agreement to the objected plans themselves doesn't make their ground already agreed" {
  var record = opened()
  record.on(10, 1, submit("Pad", "A1", "1m"))
  record.on(10, 10, :agree(reply(3, "all")))
  record.on(11, 2, submit("Pad", "A1", "2m"))
  record.on(11, 5, :agree(reply(5, "all")))
  record.on(11, 10, object(5, "all"))
  expect record.told("Pad")[1..3] == [
    "- A1 to 1 m (received 2026-10-01): agreed on 2026-10-10",
    "- A1 below 1 m to 2 m (received 2026-11-02): objected to on 2026-11-10",
  ]
}

// This says nothing of which agreements are taken back, and only reads what the agency is told.
test "after an objection to agreed ground, only a later agreement tells the agency it's agreed" {
  shapes = [submit("Pad", "A1", "1m"), submit("Pad", "A1", "2m"), submit("Pad", "A1 A2", "2m")]
  var record = opened()
  for day_of_month in 1..=3 { record.on(10, day_of_month, shapes[each(0..3)]) }
  record.on(10, 10, :agree(reply(3, "all")))
  record.on(10, 10, :agree(reply(each(3, 4), "all")))
  if record.told("Pad")[0] != "Agreed." { return }

  record.on(11, 10, object(5, "all"))
  record.on(11, 15, :close(8))
  for _ in 0..2 {
    (month, day_of_month) = each((10, 20), (11, 10))
    earlier = each(3, 4)
    next = each(Action.agree(reply(earlier, "all")), object(earlier, "all"), shapes[0])
    record.on(month, day_of_month, next) catch :dated_before(_) { continue }
    expect not record.told("Pad").any(line => line.contains("agreed on"))
  }

  record.on(12, 1, :agree(reply(5, "all")))
  expect record.told("Pad")[1].ends_with("agreed on 2026-12-01")
}

// The program saved this when a second space made another plot.
const saved_with_two_spellings: Str = embed "two_spellings.json"

test "a saved record that has one plot in two spellings opens, and gives the corrected answers" {
  var record = Record.from_json(saved_with_two_spellings)
  expect record.due() == nothing_due
  expect record.told("Pad")
    == ["Agreed.", "- LOT 1 to 1 m (received 2026-10-01): agreed on 2026-10-10"]

  record.void(4)
  expect record.lines.size == 7
  expect record.due() == ["2026-10-31 OVERDUE 68 days office Highway 9 Pad 3 review LOT 1 to 1 m"]
}

test "saved labels with nothing to see in them are one plot, which is still owed its review" {
  saved = saved_with_two_spellings.replace(`"LOT  1"`, "\"\u{200b}\", \"\u{2060} \u{ad}\"")
  record = Record.from_json(saved)
  expect record.office.project(highway).area(name("Pad")).extent.plots.size == 2
  expect record.due() == ["2027-02-01 in 25 days office Highway 9 Pad 5 review to 1 m"]
  expect Record.from_json(record.to_json()) == record
}

test "a library's caller can list a saved plot that has no label, and the record still opens" {
  var record = Record.from_json(saved_with_two_spellings.replace(`"LOT  1"`, "\"\u{200b}\""))
  plots = Plots { listed: record.office.project(highway).area(name("Pad")).extent.plots }
  record.on(12, 1, :raise(NewMatter { kind: :concern, scope: :plots(plots) }))
  expect Record.from_json(record.to_json()) == record
}

test "only the deadline list counts a matter's areas, and only if it names more than three" {
  var record = opened()
  record.on(12, 14, revise([1, 2, 3, 4].map(tower => plan("T{tower}", "A{tower}", "1m"))))
  record.on(12, 15, raise(:survey, "T1 T2 T3 T4"))
  record.on(12, 15, raise(:information, "T1 T2 T3"))
  expect record.due().filter(row => row.contains(" agency ")) == [
    "2026-12-29 OVERDUE 9 days agency Highway 9 T1, T2, T3 5 send the information",
    "2027-02-13 in 37 days agency Highway 9 4 areas 4 send the survey report",
  ]
  for report in [record.summary(highway, today), staff.status(record, highway)] {
    expect report.contains("Survey request of 2026-12-15 (T1, T2, T3, T4)")
  }
}
