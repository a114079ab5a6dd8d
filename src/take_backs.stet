// Which of an area's objections take back earlier agreements. One does if all the ground that it
// objects to was already agreed, even by an agreement that another objection has since ended. So no
// objection depends on another, or on the order in which they were logged.
import time { Date }
import ./extent { PlotChoice, Spot }
import ./names { Plot }
import ./version { Given, Version, add_answers, adds_answer, has_stayed, plans_stay_put }

// What an objection of this date, to these plots of the area's version at this position, would take
// back. It's only a candidate until it `is_warranted`.
pub data TakeBack { position: Int, on: Date, plots: PlotChoice }

// Whether this ends an agreement of that date, to the version at that position, on that plot.
pub fn TakeBack.ends(self, position: Int, agreed_on: Date, plot: Plot) -> Bool {
  position < @position and agreed_on <= @on and @plots.has(plot)
}

spec fn TakeBack.is_in(self, answers: [Given]) -> Bool {
  any given in answers {
    given.answer == :objected(@on) and given.limit.plots == @plots
  }
}

spec fn TakeBack.is_among(self, versions: [Version]) -> Bool {
  0 <= @position < versions.size and @is_in(versions[@position].answers)
}

spec fn TakeBack.is_to(self, versions: [Version], spot: Spot) -> Bool {
  0 <= @position < versions.size
    and versions[@position].submitted.has(spot)
    and @plots.has(spot.plot)
}

// The tribe made the objection, and by then had agreed to each spot of its ground.
pub spec fn TakeBack.is_warranted(self, versions: [Version]) -> Bool {
  opaque

  @is_among(versions) and every spot: Spot {
    if @is_to(versions, spot) { @follows_agreement(versions, spot) }
  }
}

// By its date the tribe had agreed to this spot in earlier plans, and it has been in the area
// since.
spec fn TakeBack.follows_agreement(self, versions: [Version], spot: Spot) -> Bool {
  any earlier, version in versions {
    earlier < @position
      and has_stayed(versions, earlier, @position, spot)
      and any given in version.answers {
        given.limit.covers(spot) and given.answer is :agreed(on) and on <= @on
      }
  }
}

// The list has every take-back that's warranted, and no other.
pub spec fn are_up_to_date(take_backs: [TakeBack], versions: [Version]) -> Bool {
  (every taken in take_backs { taken.is_warranted(versions) }) and every candidate: TakeBack {
    if candidate.is_warranted(versions) { take_backs.has(candidate) }
  }
}

// Adds an answer to the versions of one submission, and then any take-backs that it warrants.
internal fn add_answer(
  edit versions: List<Version>,
  edit take_backs: List<TakeBack>,
  submission: Int,
  given: Given,
) {
  proved require are_up_to_date(take_backs, versions)

  claim adds_answer(old versions, submission, given, versions)
  claim are_up_to_date(take_backs, versions)
  claim every taken in old take_backs { take_backs.has(taken) }

  first = versions.find_where(version => version.submission == submission) else return
  add_answers(edit versions, submission, given)

  // What's in the list still belongs there.
  prove every taken in take_backs { taken.is_warranted(versions) } by {
    // An answer takes away no earlier one, and changes no plans.
    stays_warranted(taken, old versions, submission, given, versions)
  }

  // And it can only be missing what `add_new` looks at.
  prove every candidate: TakeBack {
    if candidate.is_warranted(versions)
        and (candidate.position < first
          or given.answer.date() is not some(date)
          or candidate.on < date) {
      take_backs.has(candidate)
    }
  } by {
    was_already_warranted(candidate, old versions, submission, given, versions, first)
  }

  if given.answer.date() is some(date) { add_new(edit take_backs, versions, first, date) }
}

// Adds to the take-backs, after an answer of this date to the version at position `first`. That may
// be the objection itself, or an agreement that's logged late and shows that it had only agreed
// ground.
fn add_new(edit take_backs: List<TakeBack>, versions: [Version], first: Int, date: Date) {
  claim every taken in old take_backs { take_backs.has(taken) }
  claim every taken in take_backs {
    (any was in old take_backs { identical(was, taken) }) or taken.is_warranted(versions)
  }

  claim every candidate: TakeBack {
    if candidate.is_warranted(versions) and candidate.position >= first and candidate.on >= date {
      take_backs.has(candidate)
    }
  }

  candidates = candidates_since(versions, first, date)
  for at, candidate in candidates {
    invariant every done in candidates[..at] {
      if done.is_warranted(versions) { take_backs.has(done) }
    }

    if not take_backs.has(candidate) and had_only_agreed_ground(candidate, versions) {
      take_backs.push(candidate)
    }
  }

  // The list may have a candidate with its plots in another order.
  prove every candidate: TakeBack {
    if candidates.has(candidate) and candidate.is_warranted(versions) { take_backs.has(candidate) }
  } by {
    if candidates.first_where(listed => listed == candidate) is some(listed) {
      equals_are_warranted(candidate, listed, versions)
    }
  }
}

proof fn equals_are_warranted(a: TakeBack, b: TakeBack, versions: [Version]) {
  require a == b, a.is_warranted(versions)

  claim b.is_warranted(versions)

  // Equal choices have the same plots.
  prove every spot: Spot { a.is_to(versions, spot) == b.is_to(versions, spot) }
}

// One for each objection of this date or later, to the versions from position `first` on.
fn candidates_since(versions: [Version], first: Int, date: Date) -> List<TakeBack> {
  claim every candidate: TakeBack {
    result.has(candidate)
      == (candidate.is_among(versions) and candidate.position >= first and candidate.on >= date)
  }

  var candidates = List<TakeBack>()
  for position, version in versions {
    if position < first { continue }
    spec before = candidates
    for at, given in version.answers {
      invariant every candidate: TakeBack {
        candidates.has(candidate)
          == (before.has(candidate)
            or (candidate.position == position
              and candidate.on >= date
              and candidate.is_in(version.answers[..at])))
      }

      if given.answer is :objected(on) and on >= date {
        candidates.push(TakeBack { position, on, plots: given.limit.plots })
      }
    }
  }

  candidates
}

// An agreement starts at the surface, so it's enough to look at the bottom of each plot.
fn had_only_agreed_ground(candidate: TakeBack, versions: [Version]) -> Bool {
  proved require candidate.is_among(versions)

  claim result == candidate.is_warranted(versions)

  plans = versions[candidate.position].submitted
  plans.plots.all(plot => {
    not candidate.plots.has(plot)
      or was_agreed(Spot { plot, depth: plans.depth }, candidate, versions)
  })
}

fn was_agreed(spot: Spot, candidate: TakeBack, versions: [Version]) -> Bool {
  proved require candidate.is_to(versions, spot)

  claim result == candidate.follows_agreement(versions, spot)

  for earlier in reverse 0..candidate.position {
    if versions[earlier + 1].starts_afresh or not versions[earlier].submitted.has(spot) { break }

    if versions[earlier].answers.any(given => {
      given.answer is :agreed(on) and on <= candidate.on and given.limit.covers(spot)
    }) {
      return true
    }
  }

  false
}

// No later answer undoes a take-back.
proof fn stays_warranted(
  taken: TakeBack,
  before: [Version],
  submission: Int,
  given: Given,
  after: [Version],
) {
  require adds_answer(before, submission, given, after), taken.is_warranted(before)

  claim taken.is_warranted(after)

  plans_stay_put(before, submission, given, after)
  prove taken.is_among(after)
}

// An answer warrants no take-back by an objection of an earlier date, or to earlier plans.
proof fn was_already_warranted(
  candidate: TakeBack,
  before: [Version],
  submission: Int,
  given: Given,
  after: [Version],
  first: Int,
) {
  require adds_answer(before, submission, given, after), candidate.is_warranted(after)
  require every at, was in before {
    if at < first { was.submission != submission }
  }

  require candidate.position < first or given.answer.date() is not some(date) or candidate.on < date

  claim candidate.is_warranted(before)

  prove every spot: Spot {
    if candidate.is_to(before, spot) {
      candidate.follows_agreement(after, spot) and candidate.follows_agreement(before, spot)
    }
  }
}
