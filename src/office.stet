// Where all of an office's projects stand, after some entries.
import ./entry { Entry, Periods }
import ./names { Name }
import ./project { Project }
import ./refusal { Refusal }
import ./rules {
  agrees_only_as_logged, answers_as_logged, keeps_matters, opens_matters_as_logged, plans_as_logged,
  remembers_ground,
}

pub type Office {
  pub readonly periods: Periods? = none,  // There's no default, since the office supplies its own.
  pub readonly projects: Map<Text, Project> = Map(),  // by the key of the project's name
}

pub fn Office.new() -> Office { Office {} }

pub fn Office.project(self, name: Name) -> read Project {
  @projects.get(name.key()) else fail Refusal.no_such_project(name)
}

// An entry changes only the project that it names, and keeps that project's rules. A project that's
// new has no areas, so nothing in it is agreed.
pub spec fn follows_rules(before: Office, number: Int, entry: Entry, after: Office) -> Bool {
  every key: Text {
    match (before.projects.get(key), after.projects.get(key)) {
      (some(was), some(now)) => if entry.event is :change(change) and change.project.key() == key {
        agrees_only_as_logged(was, change.action, now)
          and answers_as_logged(was, entry.on, change.action, now)
          and plans_as_logged(was, number, entry.on, change.action, now)
          and opens_matters_as_logged(was, number, entry.on, change.action, now)
          and keeps_matters(was, change.action, now)
          and remembers_ground(was, entry.on, now)
      } else {
        identical(was, now)
      }
      (none, some(now)) => now.areas.is_empty()
      (some(_), none) => false
      (none, none) => true
    }
  }
}

// Applies the entry that has this number, or fails with a Refusal.
pub fn Office.apply(edit self, number: Int, entry: Entry) {
  claim if succeeds { follows_rules(old self, number, entry, self) }
  claim if fails { identical(self, old self) }

  match entry.event {
    :set_periods(periods) => @periods = periods
    :add_project(added) => {
      if @projects.has(added.name.key()) { fail Refusal.project_exists(added.name) }
      @projects[added.name.key()] = Project.new(added.name, added.agency)
    }
    :change(change) => {
      periods = @periods else fail Refusal.no_periods
      edit project =
        @projects.get(change.project.key()) else fail Refusal.no_such_project(change.project)
      project.apply(number, entry.on, change.action, periods)
    }
    :void(_) => panic("a void takes a replay of the other entries, so log it through a Record")
  }
}
