// Which of an area's objections take back earlier agreements. One does if all the ground that it
// objects to was already agreed.
import time { Date }
import ./area { Given, Version, adds_answer, has_stayed, plans_stay_put }
import ./extent { PlotChoice, Spot }
import ./names { Plot }

// An objection to these plots of the area's version at this position.
pub data Objected { position: Int, on: Date, plots: PlotChoice }

// Whether an agreement of that date, to the version at that position, came before this objection on
// that plot.
pub fn Objected.follows(self, position: Int, agreed_on: Date, plot: Plot) -> Bool {
  position < @position and agreed_on <= @on and @plots.has(plot)
}

spec fn Objected.is_in(self, answers: [Given]) -> Bool {
  any given in answers {
    given.answer == :objected(@on) and given.limit.plots == @plots
  }
}

pub spec fn Objected.is_among(self, versions: [Version]) -> Bool {
  0 <= @position < versions.size and @is_in(versions[@position].answers)
}

pub spec fn Objected.is_to(self, versions: [Version], spot: Spot) -> Bool {
  0 <= @position < versions.size
    and versions[@position].submitted.has(spot)
    and @plots.has(spot.plot)
}

// The tribe made this objection, and by then had agreed to each spot of its ground.
pub spec fn Objected.has_grounds(self, versions: [Version]) -> Bool {
  opaque

  @is_among(versions) and every spot: Spot {
    if @is_to(versions, spot) { @follows_agreement(versions, spot) }
  }
}

// By its date the tribe had agreed to this spot in earlier plans, and it has been in the area
// since.
spec fn Objected.follows_agreement(self, versions: [Version], spot: Spot) -> Bool {
  any earlier, version in versions {
    earlier < @position
      and has_stayed(versions, earlier, @position, spot)
      and any given in version.answers {
        given.limit.covers(spot) and given.answer is :agreed(on) and on <= @on
      }
  }
}

// Either this objection takes agreements back, or some of its ground has none against it.
pub spec fn Objected.is_heeded(self, versions: [Version], take_backs: [Objected]) -> Bool {
  opaque

  take_backs.has(self) or any spot: Spot {
    @is_to(versions, spot) and @is_unopposed(versions, take_backs, spot)
  }
}

// If the last answer for this spot in earlier plans is an agreement of this date or before, and the
// spot has been in the area since, then an objection of an earlier date took that back.
pub spec fn Objected.is_unopposed(
  self,
  versions: [Version],
  take_backs: [Objected],
  spot: Spot,
) -> Bool {
  every earlier, version in versions {
    if has_stayed(versions, earlier, @position, spot)
        and version.answer_for(spot) is :agreed(on)
        and @follows(earlier, on, spot.plot) {
      any taken in take_backs { taken.on < @on and taken.follows(earlier, on, spot.plot) }
    }
  }
}

// Adds to the take-backs, after an answer of this date to the version at position `first`. That may
// be the objection itself, or an agreement that's logged late and shows that it had only agreed
// ground. None is ever removed, so that logging an objection can't bring an agreement back.
internal fn add_new(edit take_backs: List<Objected>, versions: [Version], first: Int, date: Date) {
  claim every taken in old take_backs { take_backs.has(taken) }
  claim every taken in take_backs {
    (any was in old take_backs { identical(was, taken) })
      or (taken.on >= date and taken.has_grounds(versions))
  }

  claim every objection: Objected {
    if objection.is_among(versions) and objection.position >= first and objection.on >= date {
      objection.is_heeded(versions, take_backs)
    }
  }

  // These are in order of date, since what one takes back doesn't count toward the next.
  objections = objections_since(versions, first, date)
  for at, objection in objections {
    invariant every done in objections[..at] { done.is_heeded(versions, take_backs) }

    if not take_backs.has(objection) and had_only_agreed_ground(objection, versions, take_backs) {
      take_backs.push(objection)
    }
  }

  // The list may have an objection with its plots in another order.
  prove every objection: Objected {
    if objections.has(objection) { objection.is_heeded(versions, take_backs) }
  } by {
    if objections.first_where(listed => listed == objection) is some(listed) {
      equals_are_heeded(listed, objection, versions, take_backs)
    }
  }
}

proof fn equals_are_heeded(a: Objected, b: Objected, versions: [Version], take_backs: [Objected]) {
  require a == b, a.is_heeded(versions, take_backs)

  claim b.is_heeded(versions, take_backs)

  // Equal choices have the same plots.
  prove every spot: Spot {
    a.is_to(versions, spot) == b.is_to(versions, spot)
      and a.is_unopposed(versions, take_backs, spot) == b.is_unopposed(versions, take_backs, spot)
  }
}

fn objections_since(versions: [Version], first: Int, date: Date) -> List<Objected> {
  claim every objection: Objected {
    result.has(objection)
      == (objection.is_among(versions) and objection.position >= first and objection.on >= date)
  }

  var objections = List<Objected>()
  for position, version in versions {
    if position < first { continue }
    spec before = objections
    for at, given in version.answers {
      invariant every objection: Objected {
        objections.has(objection)
          == (before.has(objection)
            or (objection.position == position
              and objection.on >= date
              and objection.is_in(version.answers[..at])))
      }

      if given.answer is :objected(on) and on >= date {
        objections.push(Objected { position, on, plots: given.limit.plots })
      }
    }
  }

  objections.sort_by(objection => objection.on)
  objections
}

// An agreement starts at the surface, so it's enough to look at the bottom of each plot.
fn had_only_agreed_ground(
  objection: Objected,
  versions: [Version],
  take_backs: [Objected],
) -> Bool {
  proved require objection.is_among(versions)

  claim if result {
    objection.has_grounds(versions)
  } else {
    objection.is_heeded(versions, take_backs)
  }

  plans = versions[objection.position].submitted
  plans.plots.all(plot => {
    not objection.plots.has(plot)
      or was_agreed(Spot { plot, depth: plans.depth }, objection, versions, take_backs)
  })
}

fn was_agreed(
  spot: Spot,
  objection: Objected,
  versions: [Version],
  take_backs: [Objected],
) -> Bool {
  proved require objection.is_to(versions, spot)

  claim if result {
    objection.follows_agreement(versions, spot)
  } else {
    objection.is_unopposed(versions, take_backs, spot)
  }

  day = objection.on
  for earlier in reverse 0..objection.position {
    if versions[earlier + 1].starts_afresh or not versions[earlier].submitted.has(spot) { break }

    // An agreement counts if it stood at any time that day.
    answers = versions[earlier].answers
    if answers.any(given => given.answer == :agreed(day) and given.limit.covers(spot)) {
      return true
    }

    before = answers.last_where(given => {
      given.answer.date() is some(on) and on < day and given.limit.covers(spot)
    })

    if before?.answer is some(:agreed(on))
        and not take_backs.any(taken => taken.on < day and taken.follows(earlier, on, spot.plot)) {
      return true
    }
  }

  false
}

// A new answer takes nothing away from an objection's grounds.
pub proof fn grounds_remain(
  taken: Objected,
  before: [Version],
  submission: Int,
  given: Given,
  after: [Version],
) {
  require adds_answer(before, submission, given, after), taken.has_grounds(before)

  claim taken.has_grounds(after)

  plans_stay_put(before, submission, given, after)
  prove taken.is_among(after)
}

// An answer makes no difference to objections of an earlier date, or to earlier plans.
pub proof fn stays_heeded(
  objection: Objected,
  before: [Version],
  submission: Int,
  given: Given,
  after: [Version],
  take_backs: [Objected],
  first: Int,
) {
  require adds_answer(before, submission, given, after), objection.is_among(after)
  require every at, was in before {
    if at < first { was.submission != submission }
  }

  require objection.position < first or given.answer.date() is not some(date) or objection.on < date
  require if objection.is_among(before) { objection.is_heeded(before, take_backs) }

  claim objection.is_heeded(after, take_backs)

  plans_stay_put(before, submission, given, after)
  prove every spot: Spot {
    if objection.is_to(before, spot) and objection.is_unopposed(before, take_backs, spot) {
      objection.is_to(after, spot) and objection.is_unopposed(after, take_backs, spot)
    }
  }
}

pub proof fn more_keeps_heeded(
  objection: Objected,
  versions: [Version],
  fewer: [Objected],
  more: [Objected],
) {
  require objection.is_heeded(versions, fewer), every taken in fewer { more.has(taken) }

  claim objection.is_heeded(versions, more)

  prove every spot: Spot {
    if objection.is_unopposed(versions, fewer, spot) {
      objection.is_unopposed(versions, more, spot)
    }
  }
}
