// What's refused when an entry is logged, but accepted when a saved record is loaded.
//
// Loading applies every entry again, and a saved record always has to open. So a rule belongs here,
// and not in `Office.apply`, if a record that was once valid could break it. Each check says how.
//
// An entry gets the first refusal that it meets, in this order:
//
// 1. Those of `check_first`, in the order written there.
// 2. Those that loading makes too: of `Office.apply`, or for a void, of `replay`.
// 3. For a void, those of `check_last`, in the order written there.
import time { Date }
import ./entry { Change, Entry, Mistake, NewDueDate, Reply }
import ./names { Name }
import ./office { Office }
import ./project { Project }
import ./record { Line, Record, voided_by }
import ./refusal { Refusal, check_not_before }
import ./releases { releases_between }
import ./rules { frees_no_ground }

internal fn check_first(record: Record, entry: Entry, today: Date) {
  check_not_in_the_future(entry, today)
  match entry.event {
    :change(Change { project, action: :agree(reply) }) =>
      check_excepts_only_some(record.office, project, reply)
    :change(Change { project: name, action: :reschedule(moved) }) => {
      project = record.office.project(name)
      check_review_is_running(project, moved)
      check_rescheduled_in_turn(record, project, moved, entry.on)
    }
    :void(mistake) => check_rescheduled_reviews_still_run(record, mistake)
    else => {}
  }
}

// `after` is the office as the void would leave it.
internal fn check_last(record: Record, mistake: Mistake, after: Office, release: Bool) {
  :change(change) = record.lines[mistake.entry - 1].entry.event else return
  match change.action {
    :receive(request) => check_not_rescheduled_since(record, request, mistake.entry)
    :submit(_) if not release => check_releases_nothing(record.office, mistake.project, after)
    else => {}
  }
}

// A slip in the year would otherwise put a deadline out of sight. A saved record has to open
// whatever the clock says.
fn check_not_in_the_future(entry: Entry, today: Date) {
  if entry.on > today { fail Refusal.in_the_future(entry.on) }
}

// An agreement can't except every plot of its plans. A saved one may have excepted one spelling of
// a plot and left another, which is now read as the same plot. It then agrees to nothing.
//
// An entry with an empty list of plots gets the same refusal, from `check_lists_a_plot`. No such
// entry was ever saved, so loading refuses that too.
fn check_excepts_only_some(office: Office, project: Name, reply: Reply) {
  if reply.limit?.plots is some(:except(excepted))
      and reply.scope is :areas([name])
      and office.projects.get(project.key()) is some(answered)
      and answered.areas.get(name.key()) is some(area)
      and area.version(reply.submission) is some(version)
      and version.submitted.plots == excepted.listed {
    fail Refusal.no_plots_left
  }
}

// Only a review that's running can be given a new due date. A saved entry may have moved the review
// of a plot that's now read as the same as an earlier one, and so has no review of its own.
fn check_review_is_running(project: Project, moved: NewDueDate) {
  if is_idle(project, moved) { fail Refusal.no_deadline(moved.entry) }
}

// Whether the new due date is for a submission that has no review running.
fn is_idle(project: Project, moved: NewDueDate) -> Bool {
  project.received_on(moved.entry) is not none and not project.areas.any((_, area) => {
    area.parts().any(part => part.submission == moved.entry and part.answer is :silence)
  })
}

// A new due date can't be dated before its deadline began, or before the one that it replaces. That
// keeps it with the side that it was meant for, since a request's deadline is the agency's until
// the material arrives, and then the office's. It also keeps an older letter from replacing a newer
// one. A saved record may be older than this rule.
fn check_rescheduled_in_turn(record: Record, project: Project, moved: NewDueDate, on: Date) {
  began = turn_began_on(project, moved.entry) else return
  check_not_before(on, max(began, rescheduled_on(record, moved.entry) else began))
}

// When this submission arrived, or when this matter took the step that started its deadline.
fn turn_began_on(project: Project, number: Int) -> Date? {
  matter = project.matters.first_where(matter => matter.number == number)
    else return project.received_on(number)
  if matter.deadline is none { none } else { matter.last_step_on() }
}

// The date of the rescheduling that set the due date of this submission or matter, if one did.
fn rescheduled_on(record: Record, number: Int) -> Date? {
  later = record.lines[number..]
  voided = voided_by(later)
  for _, line in reverse later {
    if voided.has(line.number) { continue }
    :change(change) = line.entry.event else continue
    if change.action is :receive(request) and request == number { break }
    if change.action is :reschedule(moved) and moved.entry == number { return line.entry.on }
  }

  none
}

// A void can't stop a review from running that a later entry gave a new due date. A saved record
// may already have a new due date with no review (see `check_review_is_running`), and that one
// stands in no void's way.
fn check_rescheduled_reviews_still_run(record: Record, mistake: Mistake) {
  voided = record.voided()
  idle = idle_reschedules(record.lines, voided.union(Set.of([mistake.entry])), mistake.project)
  if idle.is_empty() { return }

  already_idle = idle_reschedules(record.lines, voided, mistake.project)
  if idle.first_where(number => not already_idle.has(number)) is some(number) {
    fail Refusal.depended_on(number)
  }
}

// The numbers of the project's entries that reschedule a submission with no review running, as far
// as the first entry that's refused.
fn idle_reschedules(lines: [Line], voided: Set<Int>, project: Name) -> List<Int> {
  last = lines.find_last_where(line => {
    line.entry.event is :change(Change { action: :reschedule(_), .. })
      and line.entry.is_about(project)
  }) else return []

  var office = Office.new(), idle = List<Int>()
  for line in lines[..last + 1] {
    entry = line.entry
    if entry.event is :void(_) or voided.has(line.number) { continue }
    if entry.event is not :set_periods(_) and not entry.is_about(project) { continue }
    if entry.event is :change(Change { action: :reschedule(moved), .. })
        and office.projects.get(project.key()) is some(so_far)
        and is_idle(so_far, moved) {
      idle.push(line.number)
    }

    office.apply(line.number, entry) catch _ { break }
  }

  idle
}

// The arrival of a request's material can't be voided while a later new due date counts, since that
// date was the office's and would become the agency's. A saved record may be older than this rule.
fn check_not_rescheduled_since(record: Record, request: Int, arrival: Int) {
  later = record.lines[arrival..]
  voided = voided_by(later)
  for line in later {
    :change(Change { action: :reschedule(moved), .. }) = line.entry.event else continue
    if moved.entry == request and not voided.has(line.number) {
      fail Refusal.depended_on(line.number)
    }
  }
}

// A void of plans can't free an area from an open matter unless staff say so. The record doesn't
// keep whether they did, so a void that's been saved stands.
fn check_releases_nothing(before: Office, project: Name, after: Office) {
  claim if succeeds {
    before.projects.get(project.key()) is some(was)
      and after.projects.get(project.key()) is some(now)
      and frees_no_ground(was, now)
  }

  releases = releases_between(before.project(project), after.project(project))
  if not releases.is_empty() { fail Refusal.would_release(releases) }
}
