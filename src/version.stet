// An area's plans in one submission, and the tribe's answers to them.
import time { Date }
import ./extent { Extent, Limit, Spot }

// No passing of time changes an answer, so silence stays silence.
pub type Answer = silence | objected(on: Date) | agreed(on: Date)

pub fn Answer.date(self) -> Date? {
  match self {
    :silence => none
    :objected(on) | :agreed(on) => on
  }
}

// An answer as it was logged, with the ground that it was for.
pub data Given { answer: Answer, limit: Limit }

// The area as one submission described it.
pub type Version {
  pub readonly submission: Int,  // the number of the submission's entry
  pub readonly received: Date,
  pub readonly due: Date,
  pub readonly answers: List<Given> = [],  // every one that was logged, oldest first
  pub readonly submitted: Extent,
  // What has been part of the area ever since. An answer covers only this, so ground that's dropped
  // and later brought back has to be reviewed again. It lies within each later version's.
  pub readonly kept: Extent,
  pub readonly starts_afresh: Bool,  // The area was new, or had been withdrawn.
}
  claim every spot: Spot {
    if @kept.has(spot) { @submitted.has(spot) }
  }

internal fn Version.new(
  submission: Int,
  received: Date,
  due: Date,
  extent: Extent,
  starts_afresh: Bool,
) -> Version {
  Version { submission, received, due, submitted: extent, kept: extent, starts_afresh }
}

// Later plans have given the area this shape.
internal fn Version.keep_within(edit self, extent: Extent) { @kept.trim_to(extent) }

// The area has been withdrawn.
internal fn Version.keep_nothing(edit self) { @kept.plots.clear() }

internal fn Version.reschedule(edit self, due: Date) { @due = due }

// The last answer that was logged for this spot. An agreement may have been taken back since, so
// ask the area which one stands.
pub fn Version.answer_for(self, spot: Spot) -> Answer {
  @answers.last_where(given => given.limit.covers(spot))?.answer else :silence
}

fn Version.add_answer(edit self, given: Given) {
  claim @follows_from(old self, given)

  @answers.push(given)
}

// This is the other version, with one more answer.
pub spec fn Version.follows_from(self, was: Version, given: Given) -> Bool {
  @has_plans_of(was)
    and @answers.size == was.answers.size + 1
    and identical(@answers[was.answers.size], given)
    and (every at, earlier in was.answers { identical(@answers[at], earlier) })
    and every spot: Spot {
      @answer_for(spot)
        == if given.limit.covers(spot) { given.answer } else { was.answer_for(spot) }
    }
}

// The versions of this submission have one more answer, and nothing else has changed.
pub spec fn adds_answer(
  before: [Version],
  submission: Int,
  given: Given,
  after: [Version],
) -> Bool {
  after.size == before.size and every at, was in before {
    if was.submission == submission {
      after[at].follows_from(was, given)
    } else {
      identical(after[at], was)
    }
  }
}

internal fn add_answers(edit versions: List<Version>, submission: Int, given: Given) {
  claim adds_answer(old versions, submission, given, versions)

  for edit version in versions {
    if version.submission == submission { version.add_answer(given) }
  }
}

// An answer changes no plans, and so not which ground has stayed in the area.
pub proof fn plans_stay_put(before: [Version], submission: Int, given: Given, after: [Version]) {
  require adds_answer(before, submission, given, after)

  claim every at, was in before { after[at].has_plans_of(was) }
  claim every from: Int, to: Int, spot: Spot {
    has_stayed(after, from, to, spot) == has_stayed(before, from, to, spot)
  }
}

// This is the other version, with nothing changed but its answers.
pub spec fn Version.has_plans_of(self, other: Version) -> Bool {
  identical(self, Version { ..other, answers: @answers })
}

pub spec fn Version.with_due(self, due: Date) -> Version { Version { ..self, due } }

// The spot was in the area without a break, from the plans at one position to those at the other.
pub spec fn has_stayed(versions: [Version], from: Int, to: Int, spot: Spot) -> Bool {
  0 <= from <= to < versions.size and every at in from..to + 1 {
    versions[at].submitted.has(spot) and (at == from or not versions[at].starts_afresh)
  }
}

pub spec fn Version.is_of(self, submission: Int, received: Date, extent: Extent) -> Bool {
  @submission == submission and @received == received and identical(@submitted, extent)
}

// Each of the earlier versions is still there, with its own submission, date and plans.
pub spec fn keeps_plans(earlier: [Version], later: [Version]) -> Bool {
  later.size >= earlier.size
    and every at, was in earlier { later[at].is_of(was.submission, was.received, was.submitted) }
}
