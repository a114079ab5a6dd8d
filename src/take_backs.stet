// Which of an area's objections take back earlier agreements. One does if its plans had only ground
// that was already agreed.
import time { Date }
import ./area { Version }

// An objection to the area's version at this position.
pub data Objected { position: Int, on: Date }

// Whether an agreement of that date, to the version at that position, came before this objection.
pub fn Objected.follows(self, position: Int, agreed_on: Date) -> Bool {
  position < @position and agreed_on <= @on
}

pub spec fn Objected.is_among(self, versions: [Version]) -> Bool {
  0 <= @position < versions.size and versions[@position].answers.has(:objected(@on))
}

// The tribe made this objection, and by then had agreed to plans that the objected ones repeat.
pub spec fn Objected.has_grounds(self, versions: [Version]) -> Bool {
  @is_among(versions) and any earlier, version in versions {
    versions[@position].repeats <= earlier < @position
      and any answer in version.answers { answer is :agreed(on) and on <= @on }
  }
}

// If the last answer to plans that the objected ones repeat is an agreement of that date or before,
// then this objection took it back, or one of an earlier date did.
pub spec fn Objected.is_heeded(self, versions: [Version], take_backs: [Objected]) -> Bool {
  take_backs.has(self) or every earlier, version in versions {
    if versions[@position].repeats <= earlier
        and version.answer is :agreed(on)
        and @follows(earlier, on) {
      any taken in take_backs { taken.on < @on and taken.follows(earlier, on) }
    }
  }
}

// Adds to the take-backs, after an answer of this date to the version at position `first`. That may
// be the objection itself, or an agreement that's logged late and shows that it had only agreed
// ground. None is ever removed, so that logging an objection can't bring an agreement back.
internal fn add_new(edit take_backs: List<Objected>, versions: [Version], first: Int, date: Date) {
  claim every taken in old take_backs { take_backs.has(taken) }
  claim every taken in take_backs {
    (old take_backs).has(taken) or (taken.on >= date and taken.has_grounds(versions))
  }

  claim every objection: Objected {
    if objection.is_among(versions) and objection.position >= first and objection.on >= date {
      objection.is_heeded(versions, take_backs)
    }
  }

  // These are in order of date, since what one takes back doesn't count toward the next.
  objections = objections_since(versions, first, date)
  for at, objection in objections {
    invariant every done in objections[..at] { done.is_heeded(versions, take_backs) }

    if not take_backs.has(objection) and had_only_agreed_ground(objection, versions, take_backs) {
      take_backs.push(objection)
    }
  }
}

fn objections_since(versions: [Version], first: Int, date: Date) -> List<Objected> {
  claim every objection: Objected {
    result.has(objection)
      == (objection.is_among(versions) and objection.position >= first and objection.on >= date)
  }

  var objections = List<Objected>()
  for position, version in versions {
    if position < first { continue }
    spec before = objections
    for at, answer in version.answers {
      invariant every objection: Objected {
        objections.has(objection)
          == (before.has(objection)
            or (objection.position == position
              and objection.on >= date
              and version.answers[..at].has(:objected(objection.on))))
      }

      if answer is :objected(on) and on >= date { objections.push(Objected { position, on }) }
    }
  }

  objections.sort_by(objection => objection.on)
  objections
}

// Each version has kept all the ground that earlier ones have, so one agreement has to cover it.
fn had_only_agreed_ground(
  objection: Objected,
  versions: [Version],
  take_backs: [Objected],
) -> Bool {
  proved require objection.is_among(versions)

  claim if result {
    objection.has_grounds(versions)
  } else {
    objection.is_heeded(versions, take_backs)
  }

  day = objection.on
  for earlier in reverse versions[objection.position].repeats..objection.position {
    // An agreement counts if it stood at any time that day.
    answers = versions[earlier].answers
    if answers.has(:agreed(day)) { return true }
    if answers.last_where(answer => answer.date() is some(on) and on < day) is some(:agreed(on))
        and not take_backs.any(taken => taken.on < day and taken.follows(earlier, on)) {
      return true
    }
  }

  false
}
