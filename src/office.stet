// Where all of an office's projects stand, after some entries.
import time { Date }
import ./entry { Entry, Periods }
import ./names { Name }
import ./project { Project }
import ./refusal { Refusal }
import ./rules { keeps_every_rule }

pub type Office {
  pub readonly periods: Periods? = none,  // There's no default, since the office supplies its own.
  pub readonly projects: Map<Text, Project> = Map(),  // by the key of the project's name
  // When projects were archived, by the same keys. A Project doesn't know, so the agency's summary,
  // which is written from one, can't depend on it.
  pub readonly archived: Map<Text, Date> = Map(),
}
  claim every key, _ in @archived { @projects.has(key) }

internal fn Office.new() -> Office { Office {} }

pub fn Office.project(self, name: Name) -> read Project fails Refusal {
  @projects.get(name.key()) else fail Refusal.no_such_project(name)
}

// The date of the entry that archived the project, or none if it isn't archived.
pub fn Office.archived_on(self, project: Name) -> Date? { @archived.get(project.key()) }

// Only an entry that archives a project makes it archived, as of that entry's date. No other entry
// brings one back.
pub spec fn archives_as_logged(before: Office, entry: Entry, after: Office) -> Bool {
  every key: Text {
    is_named = entry.event is :archive(name) and name.key() == key
    after.archived.get(key) == if is_named { some(entry.on) } else { before.archived.get(key) }
  }
}

// An entry changes only the project that it names, and keeps that project's rules, with the periods
// that were last logged. A project that's new has no areas, so nothing in it is agreed.
pub spec fn follows_rules(before: Office, number: Int, entry: Entry, after: Office) -> Bool {
  after.periods
      == (if entry.event is :set_periods(periods) { some(periods) } else { before.periods })
    and every key: Text {
      (was, now) = (before.projects.get(key), after.projects.get(key))
      match entry.event {
        :add_project(added) if added.name.key() == key => was is none
          and now is some(project)
          and project.areas.is_empty()
          and project.matters.is_empty()
        :change(change) if change.project.key() == key => was is some(earlier)
          and now is some(project)
          and before.periods is some(periods)
          and keeps_every_rule(earlier, number, entry.on, change.action, periods, project)
        else => identical(was, now)
      }
    }
}

// Applies the entry that has this number, or fails with a Refusal.
internal fn Office.apply(edit self, number: Int, entry: Entry) {
  claim if succeeds { follows_rules(old self, number, entry, self) }
  claim if succeeds { archives_as_logged(old self, entry, self) }
  claim if fails { identical(self, old self) }
  claim if entry.event is :archive(name) {
    succeeds == ((old @projects).has(name.key()) and (old self).archived_on(name) is none)
      and identical(@projects, old @projects)
  }

  match entry.event {
    :set_periods(periods) => @periods = periods
    :add_project(added) => {
      if @projects.has(added.name.key()) { fail Refusal.project_exists(added.name) }
      @projects[added.name.key()] = Project.new(added.name, added.agency)
    }
    :change(change) => {
      periods = @periods else fail Refusal.no_periods
      edit project =
        @projects.get(change.project.key()) else fail Refusal.no_such_project(change.project)
      project.apply(number, entry.on, change.action, periods)
    }
    :archive(name) => {
      if not @projects.has(name.key()) { fail Refusal.no_such_project(name) }
      if @archived.has(name.key()) { fail Refusal.already_archived(name) }
      @archived[name.key()] = entry.on
    }
    :void(_) => panic("a void takes a replay of the other entries, so log it through a Record")
  }
}

// What `apply` would leave, or none if it would refuse. This is for claims, which can't edit.
internal fn Office.after(self, number: Int, entry: Entry) -> Office? {
  claim if result is some(next) { follows_rules(self, number, entry, next) }

  var next = copy self
  next.apply(number, entry) catch _ { return none }
  next
}
