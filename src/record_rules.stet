// The harms that must never happen, stated of a whole record and in the words of its entries. They
// hold after any mix of logging, voiding and loading. Nothing here is compiled.
import time { Date }
import ./area { Area }
import ./entry { Action, Entry, Kind, NewMatter }
import ./extent { Spot }
import ./matter { Place }
import ./names { Name, Plot, has_key }
import ./office { Office }
import ./project { Project }
import ./record { Record, entries_of }
import ./replay { counts, office_after }
import ./rules {
  answer_given, answers_as_logged, keeps_every_rule, keeps_matters, opens_matters_as_logged,
  plans_as_logged,
}
import ./standing { bears_on, plot_standings, standing_of }
import ./version { Answer, Version, keeps_plans }

// What the entry with this number did to the project, unless it's been voided.
spec fn action_in(entries: [Entry], number: Int, project_key: Str) -> Action? {
  if not counts(entries, number) { return none }
  :change(change) = entries[number - 1].event else return none
  if change.project.key() == project_key { change.action } else { none }
}

// The tribe's last word on one spot in one area's plans in one submission, as far as entry `last`.
spec fn last_word(
  entries: [Entry],
  last: Int,
  project_key: Str,
  area_key: Str,
  submission: Int,
  spot: Spot,
) -> Answer {
  // Any word but silence was logged after the submission, with that date.
  claim result is :silence or any at, entry in entries {
    at >= submission
      and action_in(entries, at + 1, project_key) is some(action)
      and answer_given(entry.on, action, area_key, submission, spot) == result
  }

  if last <= max(submission, 0) { return :silence }
  if action_in(entries, last, project_key) is some(action)
      and answer_given(entries[last - 1].on, action, area_key, submission, spot) is some(answer) {
    return answer
  }

  last_word(entries, last - 1, project_key, area_key, submission, spot)
}

// The entry with this number submitted this ground in this area, and the tribe's last word on it in
// those plans is an agreement.
spec fn is_agreed_in(
  entries: [Entry],
  number: Int,
  project_key: Str,
  area_key: Str,
  spot: Spot,
) -> Bool {
  opaque

  action_in(entries, number, project_key) is some(:submit(submission))
    and (any plan in submission.areas { plan.name.key() == area_key and plan.extent.has(spot) })
    and last_word(entries, entries.size, project_key, area_key, number, spot) is :agreed(_)
}

// Silence is never agreement, and an agreement covers only what it answers.
pub proof fn agreed_ground_was_agreed_to(
  record: Record,
  project_key: Text,
  area_key: Text,
  spot: Spot,
) {
  require record.office.projects.get(project_key) is some(project)
    and project.is_agreed_at(area_key, spot)

  spec entries = entries_of(record.lines)

  claim any submission: Int {
    is_agreed_in(entries, submission, project_key, area_key, spot)
  }

  versions_are_logged(entries, entries.size, project_key, area_key, spot)
  versions = versions_in(record.office, project_key, area_key)
  if versions.first_where(
    version => version.answer_for(spot) is :agreed(_) and version.kept.has(spot)
  ) is some(agreed) {
    prove is_logged(agreed, entries, project_key, area_key)
    prove is_agreed_in(entries, agreed.submission, project_key, area_key, spot)
  }
}

// Each answer on record is the one that was last logged for that ground in those plans. So a review
// never drops off the deadline list for an objection that the tribe didn't make.
pub proof fn answers_were_given(record: Record, project_key: Text, area_key: Text, spot: Spot) {
  spec entries = entries_of(record.lines)

  claim every version in versions_in(record.office, project_key, area_key) {
    version.answer_for(spot)
      == last_word(entries, entries.size, project_key, area_key, version.submission, spot)
  }

  versions_are_logged(entries, entries.size, project_key, area_key, spot)
}

// A matter that was raised, or an objection, is open until an entry closes it, whatever else is
// logged.
pub proof fn matters_stay_open(record: Record, project_key: Text, number: Int) {
  spec entries = entries_of(record.lines)

  claim if is_left_open(entries, entries.size, project_key, number) {
    has_open_matter(record.office, entries, project_key, number)
  }

  matters_are_kept(entries, entries.size, project_key, number)
}

// An area that a matter was raised on is never plainly agreed until that matter is closed. A stop
// shows as a stop, and only a condition can stand beside an agreement.
pub proof fn open_matters_show(
  record: Record,
  project: Project,
  area: Area,
  project_key: Text,
  number: Int,
  raised: NewMatter,
) {
  spec entries = entries_of(record.lines)

  require identical(record.office.projects.get(project_key), project)
  require identical(action_in(entries, number, project_key), Action.raise(raised))
  require is_left_open(entries, entries.size, project_key, number),
    raised.scope.takes_in(area.name.key())

  claim standing_of(project, area) is not :agreed
  claim raised.kind is :condition or standing_of(project, area) is not :conditional
  claim if raised.kind is :stop_work | :discovery { standing_of(project, area) is :stopped }

  matters_stay_open(record, project_key, number)
}

// A matter on plots holds each of them until it's closed, in whatever area has it. That goes for an
// objection to some plots too.
pub proof fn plots_stay_held(
  record: Record,
  project: Project,
  area: Area,
  project_key: Text,
  number: Int,
  action: Action,
  plot: Plot,
) {
  spec entries = entries_of(record.lines)

  require identical(record.office.projects.get(project_key), project)
  require identical(action_in(entries, number, project_key), action)
  require is_left_open(entries, entries.size, project_key, number)
  require plots_listed(action) is some(plots) and plots.has(plot), area.extent.plots.has(plot)

  claim any matter in project.matters {
    matter.number == number
      and project.is_under(matter, area)
      and bears_on(project, matter, area, plot)
  }

  claim if plot_standings(project, area) returns standings {
    standings.get(plot) is some(standing) and standing is not :agreed and match action {
      :raise(NewMatter { kind: :condition, .. }) => true
      :raise(NewMatter { kind: :stop_work | :discovery, .. }) => standing is :stopped
      else => standing is not :conditional
    }
  }

  matters_stay_open(record, project_key, number)
}

spec fn plots_listed(action: Action) -> Set<Plot>? {
  match action {
    :raise(raised) if raised.scope is :plots(plots) => plots.listed
    :object(objection) if objection.reply.limit?.plots is some(:only(plots)) => plots.listed
    else => none
  }
}

// This entry raised a matter or objected, and none as far as entry `last` has closed it.
spec fn is_left_open(entries: [Entry], last: Int, project_key: Str, number: Int) -> Bool {
  number <= last
    and action_in(entries, number, project_key) is some(:raise(_) | :object(_))
    and every later in number + 1..last + 1 {
      not (action_in(entries, later, project_key) is some(:close(closed)) and closed == number)
    }
}

spec fn has_open_matter(office: Office, entries: [Entry], project_key: Str, number: Int) -> Bool {
  office.projects.get(project_key) is some(project)
    and action_in(entries, number, project_key) is some(action)
    and any matter in project.matters {
      matter.number == number and matter.is_open() and is_from(matter.kind, matter.place, action)
    }
}

spec fn is_from(kind: Kind, place: Place, action: Action) -> Bool {
  if plots_listed(action) is some(plots)
      and not (place is :plots(held) and identical(held, plots)) {
    return false
  }

  :raise(raised) = action else return kind is :objection
  kind == raised.kind and match place {
    :whole_project => raised.scope is :all
    :areas(named, _) => raised.scope is :areas(listed)
      and every key: Text { has_key(named, key) == has_key(listed, key) }
    :plots(_) => raised.scope is :plots(_)
  }
}

spec fn versions_in(office: Office, project_key: Str, area_key: Str) -> [Version] {
  if office.projects.get(project_key) is some(project) { project.versions(area_key) } else { [] }
}

spec fn is_logged(version: Version, entries: [Entry], project_key: Str, area_key: Str) -> Bool {
  action_in(entries, version.submission, project_key) is some(:submit(submission))
    and any plan in submission.areas {
      plan.name.key() == area_key
        and version.is_of(version.submission, entries[version.submission - 1].on, plan.extent)
    }
}

// Each of these versions is what a submission up to entry `last` had, with the last word on this
// spot.
spec fn are_logged(
  versions: [Version],
  entries: [Entry],
  last: Int,
  project_key: Str,
  area_key: Str,
  spot: Spot,
) -> Bool {
  every version in versions {
    version.submission <= last
      and is_logged(version, entries, project_key, area_key)
      and version.answer_for(spot)
        == last_word(entries, last, project_key, area_key, version.submission, spot)
  }
}

proof fn versions_are_logged(
  entries: [Entry],
  last: Int,
  project_key: Text,
  area_key: Text,
  spot: Spot,
) {
  claim if office_after(entries, last) is some(office) {
    are_logged(
      versions_in(office, project_key, area_key),
      entries,
      last,
      project_key,
      area_key,
      spot,
    )
  }

  if last > 0
      and office_after(entries, last) is some(after)
      and office_after(entries, last - 1) is some(before) {
    versions_are_logged(entries, last - 1, project_key, area_key, spot)
    one_entry(entries, last, project_key, before, after)
    if action_in(entries, last, project_key) is some(action)
        and before.projects.get(project_key) is some(was)
        and after.projects.get(project_key) is some(now) {
      versions_stay_logged(entries, last, project_key, area_key, spot, was, action, now)
    } else {
      prove identical(
        versions_in(after, project_key, area_key),
        versions_in(before, project_key, area_key),
      )
    }
  }
}

// What entry `last` does to one project.
proof fn one_entry(entries: [Entry], last: Int, project_key: Text, before: Office, after: Office) {
  require last > 0,
    identical(office_after(entries, last - 1), before),
    identical(office_after(entries, last), after)

  spec was = before.projects.get(project_key)
  spec now = after.projects.get(project_key)

  claim if action_in(entries, last, project_key) is some(action) {
    was is some(earlier)
      and now is some(later)
      and before.periods is some(periods)
      and keeps_every_rule(earlier, last, entries[last - 1].on, action, periods, later)
  } else {
    identical(was, now)
      or (was is none
        and now is some(added)
        and added.areas.is_empty()
        and added.matters.is_empty())
  }
}

proof fn versions_stay_logged(
  entries: [Entry],
  last: Int,
  project_key: Text,
  area_key: Text,
  spot: Spot,
  was: Project,
  action: Action,
  now: Project,
) {
  require 0 < last <= entries.size, identical(action_in(entries, last, project_key), action)
  require are_logged(was.versions(area_key), entries, last - 1, project_key, area_key, spot)
  require plans_as_logged(was, last, entries[last - 1].on, action, now)
  require answers_as_logged(was, entries[last - 1].on, action, now)

  claim are_logged(now.versions(area_key), entries, last, project_key, area_key, spot)

  spec earlier = was.versions(area_key)
  spec later = now.versions(area_key)
  prove keeps_plans(earlier, later)
  prove every at in 0..earlier.size { is_logged(later[at], entries, project_key, area_key) }
  prove every at in 0..earlier.size {
    later[at].answer_for(spot)
      == last_word(entries, last, project_key, area_key, later[at].submission, spot)
  }

  prove later.size <= earlier.size + 1
}

proof fn matters_are_kept(entries: [Entry], last: Int, project_key: Text, number: Int) {
  claim if office_after(entries, last) is some(office)
      and is_left_open(entries, last, project_key, number) {
    has_open_matter(office, entries, project_key, number)
  }

  if last > 0
      and office_after(entries, last) is some(after)
      and office_after(entries, last - 1) is some(before)
      and is_left_open(entries, last, project_key, number) {
    matters_are_kept(entries, last - 1, project_key, number)
    one_entry(entries, last, project_key, before, after)
    prove number == last or is_left_open(entries, last - 1, project_key, number)
    if action_in(entries, last, project_key) is some(action)
        and before.projects.get(project_key) is some(was)
        and after.projects.get(project_key) is some(now) {
      prove opens_matters_as_logged(was, last, entries[last - 1].on, action, now)
      prove keeps_matters(was, action, now)
      prove if number == last {
        is_from(now.matters[was.matters.size].kind, now.matters[was.matters.size].place, action)
      }
    }
  }
}

// The entry with this number, unless it's been voided, or it's a void or an archiving.
spec fn business_in(entries: [Entry], number: Int) -> Entry? {
  if counts(entries, number) and entries[number - 1].event is not :archive(_) {
    entries[number - 1]
  } else {
    none
  }
}

// Archiving never changes a summary. Two records that differ only in what's been archived or
// brought back, and when, tell the agency the same, whatever was logged afterward.
pub proof fn summary_ignores_archiving(a: Record, b: Record, project: Name, today: Date) {
  spec first = entries_of(a.lines)
  spec second = entries_of(b.lines)

  require every number: Int {
    identical(business_in(first, number), business_in(second, number))
  }

  require a.office.projects.has(project.key())

  claim if a.summary(project, today) returns text { b.summary(project, today) == text }

  projects_ignore_archiving(first, first.size, second, second.size)
}

// Neither record has any business between `last` and `other_last`.
proof fn projects_ignore_archiving(entries: [Entry], last: Int, others: [Entry], other_last: Int) {
  require last >= 0, other_last >= 0
  require every number: Int {
    identical(business_in(entries, number), business_in(others, number))
  }

  require every number in min(last, other_last) + 1..max(last, other_last) + 1 {
    business_in(entries, number) is none
  }

  claim if office_after(entries, last) is some(office)
      and office_after(others, other_last) is some(other) {
    office.periods == other.periods and identical(office.projects, other.projects)
  }

  decreases last + other_last

  if last > other_last {
    projects_ignore_archiving(entries, last - 1, others, other_last)
  } else if last < other_last {
    projects_ignore_archiving(entries, last, others, other_last - 1)
  } else if last > 0 {
    projects_ignore_archiving(entries, last - 1, others, last - 1)
  }
}
