// What one entry may do to a project. Each rule compares the project before the entry with the
// project after it. Only claims use them, and `Project.apply` is proved to keep them all.
import time { Date }
import ./area { Answer, Area, keeps_plans }
import ./entry { Action, AreaPlan, Reply, Scope }
import ./extent { Spot }
import ./matter { Place }
import ./names { Name, Plot, has_key }
import ./project { Project }

// Ground only becomes agreed by an agreement for that area, to a submission that had that ground in
// that area.
pub spec fn agrees_only_as_logged(before: Project, action: Action, after: Project) -> Bool {
  every key: Text, spot: Spot {
    if after.is_agreed_at(key, spot) and not before.is_agreed_at(key, spot) {
      action is :agree(reply)
        and reply.is_to(key, reply.submission)
        and before.was_submitted(key, reply.submission, spot)
    }
  }
}

// What this action says to one area's plans in one submission, if it answers them at all.
pub spec fn answer_given(on: Date, action: Action, area_key: Str, submission: Int) -> Answer? {
  match action {
    :agree(reply) if reply.is_to(area_key, submission) => :agreed(on)
    :object(objection) if objection.reply.is_to(area_key, submission) => :objected(on)
    else => none
  }
}

// An agreement or an objection marks all of the plans that it answers, and no others. Nothing else
// changes an answer, and new plans have none.
pub spec fn answers_as_logged(before: Project, on: Date, action: Action, after: Project) -> Bool {
  every key: Text {
    every at, version in after.versions(key) {
      earlier = if before.versions(key).get(at) is some(was) { was.answer } else { Answer.silence }
      version.answer == (answer_given(on, action, key, version.submission) else earlier)
    }
  }
}

// A matter keeps what it was raised with, and stays open unless this action closes that very one.
pub spec fn keeps_matters(before: Project, action: Action, after: Project) -> Bool {
  after.matters.size >= before.matters.size and every at, matter in before.matters {
    later = after.matters[at]
    later.number == matter.number
      and later.kind == matter.kind
      and later.raised_on == matter.raised_on
      and identical(later.place, matter.place)
      and later.public_text == matter.public_text
      and (later.is_open() == matter.is_open() or action == :close(matter.number))
  }
}

// Each matter that's raised, and each objection, opens one matter. Nothing else opens any.
pub spec fn opens_matters_as_logged(
  before: Project,
  number: Int,
  on: Date,
  action: Action,
  after: Project,
) -> Bool {
  if action is not :raise(_) | :object(_) { return after.matters.size == before.matters.size }
  if after.matters.size != before.matters.size + 1 { return false }

  matter = after.matters[before.matters.size]
  matter.number == number and matter.raised_on == on and matter.is_open() and match action {
    :raise(raised) => matter.kind == raised.kind
      and matter.public_text == raised.public_text
      and is_where_raised(before, raised.scope, on, matter.place)
    :object(objection) => matter.kind is :objection
      and matter.public_text == objection.public_text
      and is_where_objected(before, objection.reply, on, matter.place)
    else => false
  }
}

// A matter is put on the areas that its entry names, and on their plots.
pub spec fn is_where_raised(project: Project, scope: Scope, on: Date, place: Place) -> Bool {
  match (scope, place) {
    (:all, :whole_project) => true
    (:areas(listed), :areas(named, ground)) => (every key: Text {
      has_key(named, key) == has_key(listed, key)
    }) and is_ground_of(project, named, on, none, ground)
    else => false
  }
}

// An objection is put on the areas that it answers for, and on their plots.
pub spec fn is_where_objected(project: Project, reply: Reply, on: Date, place: Place) -> Bool {
  place is :areas(named, ground)
    and (every key: Text { has_key(named, key) == project.is_answered_by(reply, key) })
    and is_ground_of(project, named, on, reply.submission, ground)
}

pub spec fn is_ground_of(
  project: Project,
  named: [Name],
  on: Date,
  submission: Int?,
  ground: Set<Plot>,
) -> Bool {
  every plot: Plot {
    ground.has(plot) == any name in named {
      project.areas.get(name.key()) is some(area) and is_plot_of(area, on, submission, plot)
    }
  }
}

// The area has had the plot on this date or since, or had it in the submission that's answered.
spec fn is_plot_of(area: Area, on: Date, submission: Int?, plot: Plot) -> Bool {
  area.has_had(plot, on)
    or (submission is some(number)
      and area.version(number) is some(version)
      and version.submitted.plots.has(plot))
}

// Nothing that happens on a matter's date or later takes ground out from under it.
pub spec fn remembers_ground(before: Project, on: Date, after: Project) -> Bool {
  every key: Text, plot: Plot, since: Date {
    if since <= on and before.has_had(key, plot, since) { after.has_had(key, plot, since) }
  }
}

pub spec fn agrees_to_no_more(before: Project, after: Project) -> Bool {
  every key: Text, spot: Spot {
    if after.is_agreed_at(key, spot) { before.is_agreed_at(key, spot) }
  }
}

// Agreed ground stays agreed for as long as it's in its area.
pub spec fn keeps_agreements(before: Project, after: Project) -> Bool {
  every key: Text, spot: Spot {
    if before.is_agreed_at(key, spot) {
      after.areas.get(key) is some(area) and (area.is_agreed_at(spot) or not area.extent.has(spot))
    }
  }
}

// A submission adds one version to each area that it has plans for, and withdraws the areas that it
// says to. Nothing else changes an area's ground, and nothing rewrites the plans that it has had.
pub spec fn plans_as_logged(
  before: Project,
  number: Int,
  on: Date,
  action: Action,
  after: Project,
) -> Bool {
  (every key: Text { keeps_plans(before.versions(key), after.versions(key)) })
    and if action is :submit(submission) {
      (every plan in submission.areas { adds_plan(before, number, on, plan, after) })
        and (every name in submission.withdrawn { withdraws(before, name.key(), after) })
        and every key: Text { submission.mentions(key) or keeps_ground(before, key, after) }
    } else {
      every key: Text { keeps_ground(before, key, after) }
    }
}

// The area takes the plan's shape, in one new version that has the entry's number and date.
pub spec fn adds_plan(
  before: Project,
  number: Int,
  on: Date,
  plan: AreaPlan,
  after: Project,
) -> Bool {
  after.areas.get(plan.name.key()) is some(area)
    and identical(area.extent, plan.extent)
    and area.versions.size == before.versions(plan.name.key()).size + 1
    and area.versions[area.versions.size - 1].is_of(number, on, plan.extent)
}

pub spec fn withdraws(before: Project, area_key: Str, after: Project) -> Bool {
  after.areas.get(area_key) is some(area)
    and area.is_withdrawn()
    and area.versions.size == before.versions(area_key).size
}

// The area has the same shape, and an answer to any of its versions would cover what it did before.
pub spec fn keeps_ground(before: Project, area_key: Str, after: Project) -> Bool {
  match (before.areas.get(area_key), after.areas.get(area_key)) {
    (some(was), some(now)) => identical(now.extent, was.extent)
      and now.versions.size == was.versions.size
      and every at, version in was.versions { identical(now.versions[at].kept, version.kept) }
    (none, none) => true
    else => false
  }
}
