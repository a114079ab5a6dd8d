// Which of an area's objections take back earlier agreements. One does if all the ground that it
// objects to was already agreed, even by an agreement that another objection has since ended. So no
// objection depends on another, or on the order in which they were logged.
import time { Date }
import ./extent { PlotChoice, Spot }
import ./names { Plot }
import ./version { Given, Version, adds_answer, has_stayed, plans_stay_put }

// An objection to these plots of the area's version at this position.
pub data Objected { position: Int, on: Date, plots: PlotChoice }

// Whether an agreement of that date, to the version at that position, came before this objection on
// that plot.
pub fn Objected.follows(self, position: Int, agreed_on: Date, plot: Plot) -> Bool {
  position < @position and agreed_on <= @on and @plots.has(plot)
}

spec fn Objected.is_in(self, answers: [Given]) -> Bool {
  any given in answers {
    given.answer == :objected(@on) and given.limit.plots == @plots
  }
}

spec fn Objected.is_among(self, versions: [Version]) -> Bool {
  0 <= @position < versions.size and @is_in(versions[@position].answers)
}

spec fn Objected.is_to(self, versions: [Version], spot: Spot) -> Bool {
  0 <= @position < versions.size
    and versions[@position].submitted.has(spot)
    and @plots.has(spot.plot)
}

// The tribe made this objection, and by then had agreed to each spot of its ground.
pub spec fn Objected.has_grounds(self, versions: [Version]) -> Bool {
  opaque

  @is_among(versions) and every spot: Spot {
    if @is_to(versions, spot) { @follows_agreement(versions, spot) }
  }
}

// By its date the tribe had agreed to this spot in earlier plans, and it has been in the area
// since.
spec fn Objected.follows_agreement(self, versions: [Version], spot: Spot) -> Bool {
  any earlier, version in versions {
    earlier < @position
      and has_stayed(versions, earlier, @position, spot)
      and any given in version.answers {
        given.limit.covers(spot) and given.answer is :agreed(on) and on <= @on
      }
  }
}

// Adds to the take-backs, after an answer of this date to the version at position `first`. That may
// be the objection itself, or an agreement that's logged late and shows that it had only agreed
// ground.
internal fn add_new(edit take_backs: List<Objected>, versions: [Version], first: Int, date: Date) {
  claim every taken in old take_backs { take_backs.has(taken) }
  claim every taken in take_backs {
    (any was in old take_backs { identical(was, taken) }) or taken.has_grounds(versions)
  }

  claim every objection: Objected {
    if objection.has_grounds(versions) and objection.position >= first and objection.on >= date {
      take_backs.has(objection)
    }
  }

  objections = objections_since(versions, first, date)
  for at, objection in objections {
    invariant every done in objections[..at] {
      if done.has_grounds(versions) { take_backs.has(done) }
    }

    if not take_backs.has(objection) and had_only_agreed_ground(objection, versions) {
      take_backs.push(objection)
    }
  }

  // The list may have an objection with its plots in another order.
  prove every objection: Objected {
    if objections.has(objection) and objection.has_grounds(versions) { take_backs.has(objection) }
  } by {
    if objections.first_where(listed => listed == objection) is some(listed) {
      equals_have_grounds(objection, listed, versions)
    }
  }
}

proof fn equals_have_grounds(a: Objected, b: Objected, versions: [Version]) {
  require a == b, a.has_grounds(versions)

  claim b.has_grounds(versions)

  // Equal choices have the same plots.
  prove every spot: Spot { a.is_to(versions, spot) == b.is_to(versions, spot) }
}

fn objections_since(versions: [Version], first: Int, date: Date) -> List<Objected> {
  claim every objection: Objected {
    result.has(objection)
      == (objection.is_among(versions) and objection.position >= first and objection.on >= date)
  }

  var objections = List<Objected>()
  for position, version in versions {
    if position < first { continue }
    spec before = objections
    for at, given in version.answers {
      invariant every objection: Objected {
        objections.has(objection)
          == (before.has(objection)
            or (objection.position == position
              and objection.on >= date
              and objection.is_in(version.answers[..at])))
      }

      if given.answer is :objected(on) and on >= date {
        objections.push(Objected { position, on, plots: given.limit.plots })
      }
    }
  }

  objections
}

// An agreement starts at the surface, so it's enough to look at the bottom of each plot.
fn had_only_agreed_ground(objection: Objected, versions: [Version]) -> Bool {
  proved require objection.is_among(versions)

  claim result == objection.has_grounds(versions)

  plans = versions[objection.position].submitted
  plans.plots.all(plot => {
    not objection.plots.has(plot)
      or was_agreed(Spot { plot, depth: plans.depth }, objection, versions)
  })
}

fn was_agreed(spot: Spot, objection: Objected, versions: [Version]) -> Bool {
  proved require objection.is_to(versions, spot)

  claim result == objection.follows_agreement(versions, spot)

  for earlier in reverse 0..objection.position {
    if versions[earlier + 1].starts_afresh or not versions[earlier].submitted.has(spot) { break }

    if versions[earlier].answers.any(given => {
      given.answer is :agreed(on) and on <= objection.on and given.limit.covers(spot)
    }) {
      return true
    }
  }

  false
}

// A new answer takes nothing away from an objection's grounds.
pub proof fn grounds_remain(
  taken: Objected,
  before: [Version],
  submission: Int,
  given: Given,
  after: [Version],
) {
  require adds_answer(before, submission, given, after), taken.has_grounds(before)

  claim taken.has_grounds(after)

  plans_stay_put(before, submission, given, after)
  prove taken.is_among(after)
}

// An answer gives no grounds to objections of an earlier date, or to earlier plans.
pub proof fn grounds_are_not_new(
  objection: Objected,
  before: [Version],
  submission: Int,
  given: Given,
  after: [Version],
  first: Int,
) {
  require adds_answer(before, submission, given, after), objection.has_grounds(after)
  require every at, was in before {
    if at < first { was.submission != submission }
  }

  require objection.position < first or given.answer.date() is not some(date) or objection.on < date

  claim objection.has_grounds(before)

  plans_stay_put(before, submission, given, after)
  prove every spot: Spot {
    if objection.is_to(before, spot) {
      objection.follows_agreement(after, spot) and objection.follows_agreement(before, spot)
    }
  }
}
