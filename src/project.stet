// One project's areas and matters, and what each kind of entry does to them. `Project.apply`
// hands each entry to one of the parts.
part project/submissions, project/answers, project/matters, project/holds, project/rescheduling

import time { Date }
import ./area { Area }
import ./entry { Action, NewDueDate, NewMatter, Objection, Periods, Reply, Submission }
import ./extent { Extent, Limit, Spot }
import ./matter { Matter, Place }
import ./names { Name, Plot, has_key }
import ./refusal { Refusal, check_lists_a_plot, check_not_before, due_date }
import ./rules {
  adds_plan, agrees_to_no_more, answers_as_logged, is_ground_of, keeps_agreements, keeps_areas,
  keeps_every_rule, keeps_matters, opens_matters_as_logged, plans_as_logged, remembers_ground,
  times_matters, times_reviews, withdraws,
}
import ./version { Answer, Version, keeps_plans }

pub type Project {
  pub readonly name: Name,
  pub readonly agency: Name,
  pub readonly areas: Map<Text, Area> = Map(),  // by the key of the area's name
  pub readonly matters: List<Matter> = [],      // oldest first, including closed ones
}
  claim every key, area in @areas { area.name.key() == key }

internal fn Project.new(take name: Name, take agency: Name) -> Project { Project { name, agency } }

pub fn Project.area(self, name: Name) -> read Area fails Refusal {
  @areas.get(name.key()) else fail Refusal.no_such_area(name)
}

pub spec fn Project.versions(self, area_key: Str) -> [Version] {
  if @areas.get(area_key) is some(area) { area.versions } else { [] }
}

pub spec fn Project.is_agreed_at(self, area_key: Str, spot: Spot) -> Bool {
  @areas.get(area_key) is some(area) and area.is_agreed_at(spot)
}

pub spec fn Project.is_owed_review_at(self, area_key: Str, spot: Spot) -> Bool {
  @areas.get(area_key) is some(area) and area.is_owed_review_at(spot)
}

pub spec fn Project.was_submitted(self, area_key: Str, submission: Int, spot: Spot) -> Bool {
  @areas.get(area_key) is some(area) and area.was_submitted(submission, spot)
}

pub spec fn Project.is_answered_by(self, reply: Reply, area_key: Str) -> Bool {
  @areas.get(area_key) is some(area)
    and area.is_in(reply.submission)
    and reply.is_to(area_key, reply.submission)
}

pub spec fn Project.has_had(self, area_key: Str, plot: Plot, since: Date) -> Bool {
  @areas.get(area_key) is some(area) and area.has_had(plot, since)
}

// Applies the entry that has this number. Each action checks everything before it changes anything.
internal fn Project.apply(edit self, number: Int, on: Date, action: Action, periods: Periods) {
  claim if succeeds {
    keeps_every_rule(old self, number, on, action, periods, self)
  }

  claim if fails { identical(self, old self) }

  match action {
    :submit(submission) => @submit(number, on, due_date(on, periods.review), submission)
    :agree(reply) => @answer(@areas_answered(reply, on), reply, :agreed(on))
    :object(objection) => @object(number, on, objection, periods)
    :raise(raised) => @raise(number, on, raised, periods)
    :receive(matter) => @matters[@find_matter(matter)].receive(on, periods)
    :respond(matter) => @matters[@find_matter(matter)].respond(on)
    :close(matter) => @matters[@find_matter(matter)].close(on)
    :reschedule(moved) => @reschedule(moved)
  }
}

fn check_names(areas: [Name]) {
  claim if succeeds {
    every i in 0..areas.size, j in 0..i { areas[j].key() != areas[i].key() }
  }

  if areas.is_empty() { fail Refusal.no_areas }
  var seen = Set<Text>()
  for name in areas {
    if not seen.add(name.key()) { fail Refusal.named_twice(name) }
  }
}
