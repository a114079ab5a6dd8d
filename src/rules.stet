// What one entry may do to a project. Each rule compares the project before the entry with the
// project after it. Only claims use them, and `Project.apply` is proved to keep them all.
import time { Date }
import ./area { Answer, keeps_plans }
import ./entry { Action, AreaPlan }
import ./extent { Spot }
import ./names { Plot }
import ./project { Project }

// Ground only becomes agreed by an agreement for that area, to a submission that had that ground in
// that area.
pub spec fn agrees_only_as_logged(before: Project, action: Action, after: Project) -> Bool {
  every key: Text, spot: Spot {
    if after.is_agreed_at(key, spot) and not before.is_agreed_at(key, spot) {
      action is :agree(reply)
        and reply.is_to(key, reply.submission)
        and before.was_submitted(key, reply.submission, spot)
    }
  }
}

// What this action says to one area's plans in one submission, if it answers them at all.
pub spec fn answer_given(on: Date, action: Action, area_key: Str, submission: Int) -> Answer? {
  match action {
    :agree(reply) if reply.is_to(area_key, submission) => :agreed(on)
    :object(objection) if objection.reply.is_to(area_key, submission) => :objected(on)
    else => none
  }
}

// An agreement or an objection marks all of the plans that it answers, and no others. Nothing else
// changes an answer, and new plans have none.
pub spec fn answers_as_logged(before: Project, on: Date, action: Action, after: Project) -> Bool {
  every key: Text {
    every at, version in after.versions(key) {
      earlier = if before.versions(key).get(at) is some(was) { was.answer } else { Answer.silence }
      version.answer == (answer_given(on, action, key, version.submission) else earlier)
    }
  }
}

// A matter keeps its kind, date and place, and stays open unless this action closes that very one.
pub spec fn keeps_matters(before: Project, action: Action, after: Project) -> Bool {
  after.matters.size >= before.matters.size and every at, matter in before.matters {
    later = after.matters[at]
    later.number == matter.number
      and later.kind == matter.kind
      and later.raised_on == matter.raised_on
      and identical(later.place, matter.place)
      and (later.is_open() or not matter.is_open() or action == :close(matter.number))
  }
}

// Nothing that happens on a matter's date or later takes ground out from under it.
pub spec fn remembers_ground(before: Project, on: Date, after: Project) -> Bool {
  every key: Text, plot: Plot, since: Date {
    if since <= on and before.has_had(key, plot, since) { after.has_had(key, plot, since) }
  }
}

pub spec fn agrees_to_no_more(before: Project, after: Project) -> Bool {
  every key: Text, spot: Spot {
    if after.is_agreed_at(key, spot) { before.is_agreed_at(key, spot) }
  }
}

// Agreed ground stays agreed for as long as it's in its area.
pub spec fn keeps_agreements(before: Project, after: Project) -> Bool {
  every key: Text, spot: Spot {
    if before.is_agreed_at(key, spot) {
      after.areas.get(key) is some(area) and (area.is_agreed_at(spot) or not area.extent.has(spot))
    }
  }
}

// A submission adds one version to each area that it has plans for, and withdraws the areas that it
// says to. Nothing else changes an area's ground, and nothing rewrites the plans that it has had.
pub spec fn plans_as_logged(
  before: Project,
  number: Int,
  on: Date,
  action: Action,
  after: Project,
) -> Bool {
  (every key: Text { keeps_plans(before.versions(key), after.versions(key)) })
    and if action is :submit(submission) {
      (every plan in submission.areas { adds_plan(before, number, on, plan, after) })
        and (every name in submission.withdrawn { withdraws(before, name.key(), after) })
        and every key: Text { submission.mentions(key) or keeps_ground(before, key, after) }
    } else {
      every key: Text { keeps_ground(before, key, after) }
    }
}

// The area takes the plan's shape, in one new version that has the entry's number and date.
pub spec fn adds_plan(
  before: Project,
  number: Int,
  on: Date,
  plan: AreaPlan,
  after: Project,
) -> Bool {
  after.areas.get(plan.name.key()) is some(area)
    and identical(area.extent, plan.extent)
    and area.versions.size == before.versions(plan.name.key()).size + 1
    and area.versions[area.versions.size - 1].is_of(number, on, plan.extent)
}

pub spec fn withdraws(before: Project, area_key: Str, after: Project) -> Bool {
  after.areas.get(area_key) is some(area)
    and area.is_withdrawn()
    and area.versions.size == before.versions(area_key).size
}

// The area has the same shape, and an answer to any of its versions would cover what it did before.
pub spec fn keeps_ground(before: Project, area_key: Str, after: Project) -> Bool {
  match (before.areas.get(area_key), after.areas.get(area_key)) {
    (some(was), some(now)) => identical(now.extent, was.extent)
      and now.versions.size == was.versions.size
      and every at, version in was.versions { identical(now.versions[at].kept, version.kept) }
    (none, none) => true
    else => false
  }
}
