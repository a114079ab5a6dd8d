// What one entry may do to a project. Each rule compares the project before the entry with the
// project after it. Only claims use them, and `Project.apply` is proved to keep them all.
import time { Date }
import ./area { Area }
import ./entry { Action, AreaPlan, Periods, Reply, Scope }
import ./extent { Spot }
import ./matter { Matter, Place }
import ./names { Name, Plot, has_key }
import ./project { Project }
import ./version { Answer, keeps_plans }

// All that holds of an entry that's accepted.
pub spec fn keeps_every_rule(
  before: Project,
  number: Int,
  on: Date,
  action: Action,
  periods: Periods,
  after: Project,
) -> Bool {
  opaque

  agrees_only_as_logged(before, action, after)
    and leaves_the_rest_owed(before, action, after)
    and answers_as_logged(before, on, action, after)
    and plans_as_logged(before, number, on, action, after)
    and (action is not :submit(_) or keeps_agreements(before, after))
    and opens_matters_as_logged(before, number, on, action, after)
    and keeps_matters(before, action, after)
    and remembers_ground(before, on, after)
    and times_reviews(before, on, action, periods.review, after)
    and times_matters(before, on, action, periods, after)
}

// Ground only becomes agreed by an agreement for that area, to a submission that had that ground in
// that area, and only if the agreement doesn't leave it out.
pub spec fn agrees_only_as_logged(before: Project, action: Action, after: Project) -> Bool {
  every key: Text, spot: Spot {
    if after.is_agreed_at(key, spot) and not before.is_agreed_at(key, spot) {
      action is :agree(reply)
        and reply.is_to(key, reply.submission)
        and not reply.leaves_out(spot)
        and before.was_submitted(key, reply.submission, spot)
    }
  }
}

// Ground that an agreement leaves out is still owed its review, and so stays on the deadline list.
pub spec fn leaves_the_rest_owed(before: Project, action: Action, after: Project) -> Bool {
  :agree(reply) = action else return true
  every key: Text, spot: Spot {
    if before.is_owed_review_at(key, spot)
        and (reply.leaves_out(spot) or not reply.scope.takes_in(key)) {
      after.is_owed_review_at(key, spot)
    }
  }
}

// What this action says of one spot in one area's plans in one submission, if it answers for it.
pub spec fn answer_given(
  on: Date,
  action: Action,
  area_key: Str,
  submission: Int,
  spot: Spot,
) -> Answer? {
  match action {
    :agree(reply) if reply.is_for(area_key, submission, spot) => :agreed(on)
    :object(objection) if objection.reply.is_for(area_key, submission, spot) => :objected(on)
    else => none
  }
}

// An agreement or an objection marks all of the ground that it answers for, and no other. Nothing
// else changes an answer, and new plans have none.
pub spec fn answers_as_logged(before: Project, on: Date, action: Action, after: Project) -> Bool {
  every key: Text, spot: Spot {
    every at, version in after.versions(key) {
      earlier = before.versions(key).get(at)?.answer_for(spot) else Answer.silence
      version.answer_for(spot)
        == (answer_given(on, action, key, version.submission, spot) else earlier)
    }
  }
}

// A matter keeps what it was raised with, and stays open unless this action closes that very one.
pub spec fn keeps_matters(before: Project, action: Action, after: Project) -> Bool {
  after.matters.size >= before.matters.size and every at, matter in before.matters {
    later = after.matters[at]
    later.number == matter.number
      and later.kind == matter.kind
      and later.raised_on == matter.raised_on
      and identical(later.place, matter.place)
      and later.public_text == matter.public_text
      and (later.is_open() == matter.is_open() or action == :close(matter.number))
  }
}

// Each matter that's raised, and each objection, opens one matter. Nothing else opens any.
pub spec fn opens_matters_as_logged(
  before: Project,
  number: Int,
  on: Date,
  action: Action,
  after: Project,
) -> Bool {
  if action is not :raise(_) | :object(_) { return after.matters.size == before.matters.size }
  if after.matters.size != before.matters.size + 1 { return false }

  matter = after.matters[before.matters.size]
  matter.number == number and matter.raised_on == on and matter.is_open() and match action {
    :raise(raised) => matter.kind == raised.kind
      and matter.public_text == raised.public_text
      and is_where_raised(before, raised.scope, on, matter.place)
    :object(objection) => matter.kind is :objection
      and matter.public_text == objection.public_text
      and is_where_objected(before, objection.reply, on, matter.place)
    else => false
  }
}

// A matter is put on the areas that its entry names and on their plots, or on just those it lists.
pub spec fn is_where_raised(project: Project, scope: Scope, on: Date, place: Place) -> Bool {
  match (scope, place) {
    (:all, :whole_project) => true
    (:areas(listed), :areas(named, ground)) => (every key: Text {
      has_key(named, key) == has_key(listed, key)
    }) and is_ground_of(project, named, on, none, ground)
    (:plots(plots), :plots(held)) => identical(held, plots.listed)
    else => false
  }
}

// An objection is put on the areas that it answers for and on their plots, or on just those it
// lists.
pub spec fn is_where_objected(project: Project, reply: Reply, on: Date, place: Place) -> Bool {
  if reply.limit is some(limit) {
    return limit.plots is :only(plots) and place is :plots(held) and identical(held, plots.listed)
  }

  place is :areas(named, ground)
    and (every key: Text { has_key(named, key) == project.is_answered_by(reply, key) })
    and is_ground_of(project, named, on, reply.submission, ground)
}

pub spec fn is_ground_of(
  project: Project,
  named: [Name],
  on: Date,
  submission: Int?,
  ground: Set<Plot>,
) -> Bool {
  every plot: Plot {
    ground.has(plot) == any name in named {
      project.areas.get(name.key()) is some(area) and is_plot_of(area, on, submission, plot)
    }
  }
}

// The area has had the plot on this date or since, or had it in the submission that's answered.
spec fn is_plot_of(area: Area, on: Date, submission: Int?, plot: Plot) -> Bool {
  area.has_had(plot, on)
    or (submission is some(number)
      and area.version(number) is some(version)
      and version.submitted.plots.has(plot))
}

// Nothing that happens on a matter's date or later takes ground out from under it.
pub spec fn remembers_ground(before: Project, on: Date, after: Project) -> Bool {
  every key: Text, plot: Plot, since: Date {
    if since <= on and before.has_had(key, plot, since) { after.has_had(key, plot, since) }
  }
}

pub spec fn agrees_to_no_more(before: Project, after: Project) -> Bool {
  every key: Text, spot: Spot {
    if after.is_agreed_at(key, spot) { before.is_agreed_at(key, spot) }
  }
}

// Agreed ground stays agreed for as long as it's in its area.
pub spec fn keeps_agreements(before: Project, after: Project) -> Bool {
  every key: Text, spot: Spot {
    if before.is_agreed_at(key, spot) {
      after.areas.get(key) is some(area) and (area.is_agreed_at(spot) or not area.extent.has(spot))
    }
  }
}

// A submission adds one version to each area that it has plans for, and withdraws the areas that it
// says to. Nothing else changes an area's ground, and nothing rewrites the plans that it has had.
pub spec fn plans_as_logged(
  before: Project,
  number: Int,
  on: Date,
  action: Action,
  after: Project,
) -> Bool {
  :submit(submission) = action else return keeps_areas(before, after)
  (every key: Text { keeps_plans(before.versions(key), after.versions(key)) })
    and (every plan in submission.areas { adds_plan(before, number, on, plan, after) })
    and (every name in submission.withdrawn { withdraws(before, name.key(), after) })
    and every key: Text { submission.mentions(key) or keeps_ground(before, key, after) }
}

pub spec fn keeps_areas(before: Project, after: Project) -> Bool {
  every key: Text {
    keeps_plans(before.versions(key), after.versions(key)) and keeps_ground(before, key, after)
  }
}

// The area takes the plan's shape, in one new version that has the entry's number and date.
pub spec fn adds_plan(
  before: Project,
  number: Int,
  on: Date,
  plan: AreaPlan,
  after: Project,
) -> Bool {
  after.areas.get(plan.name.key()) is some(area)
    and identical(area.extent, plan.extent)
    and area.versions.size == before.versions(plan.name.key()).size + 1
    and area.versions[area.versions.size - 1].is_of(number, on, plan.extent)
}

pub spec fn withdraws(before: Project, area_key: Str, after: Project) -> Bool {
  after.areas.get(area_key) is some(area)
    and area.is_withdrawn()
    and area.versions.size == before.versions(area_key).size
}

// The area has the same shape, and an answer to any of its versions would cover what it did before.
pub spec fn keeps_ground(before: Project, area_key: Str, after: Project) -> Bool {
  match (before.areas.get(area_key), after.areas.get(area_key)) {
    (some(was), some(now)) => identical(now.extent, was.extent)
      and now.versions.size == was.versions.size
      and every at, version in was.versions { identical(now.versions[at].kept, version.kept) }
    (none, none) => true
    else => false
  }
}

// New plans are due a review period after they arrive. Only an entry that reschedules that very
// submission moves the date.
pub spec fn times_reviews(
  before: Project,
  on: Date,
  action: Action,
  period: Int,
  after: Project,
) -> Bool {
  every key: Text {
    every at, version in after.versions(key) {
      match before.versions(key).get(at) {
        none => time.days_between(on, version.due) == period
        some(was) => version.due == (new_due_date(before, action, was.submission) else was.due)
      }
    }
  }
}

spec fn new_due_date(project: Project, action: Action, submission: Int) -> Date? {
  :reschedule(moved) = action else return none
  is_of_matter = any matter in project.matters { matter.number == moved.entry }
  if moved.entry == submission and not is_of_matter { moved.due } else { none }
}

// A new matter is due its own kind's period after it's raised. After that, only an entry that has
// its number changes it.
pub spec fn times_matters(
  before: Project,
  on: Date,
  action: Action,
  periods: Periods,
  after: Project,
) -> Bool {
  every at, matter in after.matters {
    match before.matters.get(at) {
      none => matter.answered_on is none and match matter.kind {
        :discovery => is_due(matter, on, periods.discovery)
        :survey => is_due(matter, on, periods.survey)
        :information => is_due(matter, on, periods.information)
        else => true
      }
      some(was) => if position_of_subject(before, action) == at {
        takes_step(was, on, action, periods, matter)
      } else {
        identical(matter, was)
      }
    }
  }
}

spec fn is_due(matter: Matter, start: Date, period: Int) -> Bool {
  matter.deadline is some(deadline) and time.days_between(start, deadline.due) == period
}

spec fn position_of_subject(project: Project, action: Action) -> Int? {
  number = match action {
    :receive(entry) | :respond(entry) | :close(entry) => entry
    :reschedule(moved) => moved.entry
    else => return none
  }

  project.matters.find_where(matter => matter.number == number)
}

spec fn takes_step(was: Matter, on: Date, action: Action, periods: Periods, now: Matter) -> Bool {
  match action {
    :receive(_) =>
      was.waits_on() == :agency and now.answered_on == on and is_due(now, on, periods.review)
    :respond(_) => was.kind is :discovery and now.answered_on == on
    :close(_) => was.is_open() and now.closed_on == on
    :reschedule(moved) => now.answered_on == was.answered_on and now.deadline?.due == moved.due
    else => false
  }
}

// A void of plans has this rule in place of those above.
pub spec fn frees_no_ground(before: Project, after: Project) -> Bool {
  every matter in before.matters { keeps_hold(before, matter, after) }
}

pub spec fn keeps_hold(before: Project, matter: Matter, after: Project) -> Bool {
  every _, area in after.areas { stays_held(before, matter, after, area) }
}

// If the area is left with a plot that the matter held, it's still under that matter.
pub spec fn stays_held(before: Project, matter: Matter, after: Project, area: Area) -> Bool {
  (every plot in area.extent.plots { not before.holds_plot(matter, plot) })
    or any later in after.matters {
      later.number == matter.number and after.is_under(later, area)
    }
}
