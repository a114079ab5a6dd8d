// One work area through all its revisions, and how much of it the tribe has answered for.
import time { Date }
import ./extent { Depth, Extent, Spot }
import ./names { Name, Plot }
import ./part { Part, parts_of }
import ./take_backs { Objected }

// No passing of time changes an answer, so silence stays silence.
pub type Answer = silence | objected(on: Date) | agreed(on: Date)

pub fn Answer.date(self) -> Date? {
  match self {
    :silence => none
    :objected(on) | :agreed(on) => on
  }
}

// The area as one submission described it.
pub type Version {
  pub readonly submission: Int,  // the number of the submission's entry
  pub readonly received: Date,
  pub readonly due: Date,
  // The last one that was logged. An agreement may have been taken back since, so ask the area
  // which one stands.
  pub readonly answer: Answer = :silence,
  pub readonly answers: List<Answer> = [],  // every one that was logged, oldest first
  pub readonly submitted: Extent,
  // What has been part of the area ever since. An answer covers only this, so ground that's dropped
  // and later brought back has to be reviewed again. It lies within each later version's.
  pub readonly kept: Extent,
  // The position of the first version that had kept all of this one's ground when it arrived. It's
  // this one's own if it brought in any ground.
  pub readonly repeats: Size,
}
  claim @answer == (@answers.last() else :silence)
  claim every spot: Spot {
    if @kept.has(spot) { @submitted.has(spot) }
  }

// This is the other version, with nothing changed but its answer.
pub spec fn Version.is_with(self, other: Version, answer: Answer) -> Bool {
  identical(self, Version { ..other, answer, answers: @answers })
}

pub spec fn Version.is_of(self, submission: Int, received: Date, extent: Extent) -> Bool {
  @submission == submission and @received == received and identical(@submitted, extent)
}

// Each of the earlier versions is still there, with its own submission, date and plans.
pub spec fn keeps_plans(earlier: [Version], later: [Version]) -> Bool {
  later.size >= earlier.size
    and every at, was in earlier { later[at].is_of(was.submission, was.received, was.submitted) }
}

pub type Area {
  pub readonly name: Name,
  pub readonly extent: Extent,  // This has no plots once the area is withdrawn.
  pub readonly changed_on: Date,
  pub readonly versions: List<Version>,       // oldest first
  pub readonly all_plots: Set<Plot> = Set(),  // every plot that any version had
  // The objections to plans that had only agreed ground. Each takes back the agreements that it
  // follows, even those that are logged after it.
  take_backs: List<Objected> = [],
}
  // The area is what its latest version has kept, and no earlier version has kept more.
  claim every spot: Spot {
    @extent.has(spot) == (@versions.last() is some(latest) and latest.kept.has(spot))
  }

  claim every plot in @extent.plots {
    @versions.last() is some(latest) and latest.submitted.plots.has(plot)
  }

  claim every version in @versions { @all_plots.has_all(version.submitted.plots) }

  claim every i in 0..@versions.size, j in 0..i {
    every spot: Spot {
      if @versions[j].kept.has(spot) { @versions[i].kept.has(spot) }
    }
  }

  // A version repeats just those that had all of its ground, and have kept it since.
  claim every at, version in @versions, earlier in 0..at {
    if earlier >= version.repeats {
      @versions[earlier].submitted.includes(version.submitted)
    } else {
      not @versions[earlier].kept.includes(version.submitted)
    }
  }

  // Only an objection to plans that repeat agreed ones takes anything back. And whichever was
  // logged first, no agreement stands against an objection of its date or later to plans that
  // repeat it.
  claim every taken in @take_backs { taken.has_grounds(@versions) }
  claim every objection: Objected {
    if objection.is_among(@versions) { objection.is_heeded(@versions, @take_backs) }
  }

  claim every method {
    every taken in old @take_backs { @take_backs.has(taken) }
  }

// An area that has no ground until it's first submitted.
internal fn Area.new(take name: Name, on: Date, depth: Depth) -> Area {
  claim result.versions.is_empty()

  Area { name, extent: Extent { plots: Set(), depth }, changed_on: on, versions: [] }
}

spec fn Area.is_taken_back(self, position: Int) -> Bool {
  @versions.get(position)?.answer is some(:agreed(on))
    and any taken in @take_backs { position < taken.position and on <= taken.on }
}

// An agreement to an earlier submission stands, with this date or an earlier one, and that
// submission had kept all of these plans' ground when they arrived.
spec fn Area.has_only_agreed_ground(self, plans: Version, position: Int, on: Date) -> Bool {
  any earlier, version in @versions {
    plans.repeats <= earlier < position
      and version.submission < plans.submission
      and @answer_at(earlier) is :agreed(agreed_on)
      and agreed_on <= on
  }
}

// The answer that stands for the version at this position. It's as if an agreement that was taken
// back had never been given.
pub fn Area.answer_at(self, position: Int) -> Answer {
  require 0 <= position < @versions.size

  claim if @is_taken_back(position) {
    result is not :agreed(_)
  } else {
    result == @versions[position].answer
  }

  version = @versions[position]
  if version.answer is :agreed(on) and @take_backs.any(taken => taken.follows(position, on)) {
    return version.answers.last_where(answer => answer is :objected(_)) else :silence
  }

  version.answer
}

pub spec fn Area.is_agreed_at(self, spot: Spot) -> Bool {
  any at, version in @versions { @answer_at(at) is :agreed(_) and version.kept.has(spot) }
}

pub spec fn Area.is_in(self, submission: Int) -> Bool {
  any version in @versions { version.submission == submission }
}

pub spec fn Area.was_submitted(self, submission: Int, spot: Spot) -> Bool {
  any version in @versions {
    version.submission == submission and version.submitted.has(spot)
  }
}

// The plot is in the area, or was in plans that no others had replaced before this date.
pub spec fn Area.has_had(self, plot: Plot, since: Date) -> Bool {
  @extent.plots.has(plot) or any at, version in @versions {
    version.submitted.plots.has(plot)
      and every later in at + 1..@versions.size { @versions[later].received >= since }
  }
}

pub fn Area.is_withdrawn(self) -> Bool { @extent.plots.is_empty() }

pub fn Area.version(self, submission: Int) -> read Version? {
  claim (result is not none) == @is_in(submission)
  claim if result is some(found) {
    found.submission == submission and any version in @versions { identical(version, found) }
  }

  @versions.last_where(version => version.submission == submission)
}

// Every plot that the area has had on this date or since. If it was withdrawn by then, these are
// the last ones that it had.
pub fn Area.plots_since(self, date: Date) -> Set<Plot> {
  claim every plot: Plot { result.has(plot) == @has_had(plot, date) }

  var plots = copy @extent.plots
  for _, version in reverse @versions {
    plots.add_all(version.submitted.plots)
    if version.received < date { break }
  }

  plots
}

// Whether any of these is among `plots_since(date)`. Reports ask this often, so it builds no set.
pub fn Area.has_had_any(self, plots: Set<Plot>, date: Date) -> Bool {
  claim result == any plot in plots { @has_had(plot, date) }

  // Most areas have never shared a plot, and this saves reading each version to find that out.
  if not @all_plots.has_any(plots) { return false }

  for _, version in reverse @versions {
    if version.submitted.plots.has_any(plots) { return true }
    if version.received < date { break }
  }

  false
}

// Gives the area a new shape. `due` applies to whatever review these plans are owed.
internal fn Area.submit(edit self, submission: Int, received: Date, due: Date, extent: Extent) {
  claim identical(@extent, extent)

  claim @versions.size == old @versions.size + 1 and keeps_plans(old @versions, @versions)
  claim @versions.last() is some(latest)
    and latest.is_of(submission, received, extent)
    and latest.answer is :silence
    and latest.due == due
  claim every at, was in old @versions {
    @versions[at].answer == was.answer and @versions[at].due == was.due
  }

  claim every at, was in old @versions {
    (at >= @versions[@versions.size - 1].repeats) == was.kept.includes(extent)
  }

  // What was agreed and is still in the area stays agreed, and nothing else is.
  claim every spot: Spot {
    @is_agreed_at(spot) == ((old self).is_agreed_at(spot) and extent.has(spot))
  }

  claim every plot: Plot, since: Date {
    if since <= received and (old self).has_had(plot, since) { @has_had(plot, since) }
  }

  repeats = @versions.find_where(version => version.kept.includes(extent)) else @versions.size
  for edit version in @versions { version.kept.trim_to(extent) }
  @extent = extent
  @changed_on = received
  @all_plots.add_all(extent.plots)
  @versions.push(Version { submission, received, due, submitted: extent, kept: extent, repeats })
}

internal fn Area.withdraw(edit self, on: Date) {
  claim every spot: Spot { not @is_agreed_at(spot) and not @extent.has(spot) }
  claim @is_withdrawn()
  claim @versions.size == old @versions.size and keeps_plans(old @versions, @versions)
  claim every plot: Plot, since: Date { @has_had(plot, since) == (old self).has_had(plot, since) }

  @extent.plots.clear()
  @changed_on = on
  for edit version in @versions { version.kept.plots.clear() }
}

// Records the tribe's answer to one submission, in place of any earlier answer to it.
internal fn Area.answer(edit self, submission: Int, answer: Answer) {
  // Ground only becomes agreed by an agreement, and only if that very submission had it.
  claim every spot: Spot {
    if @is_agreed_at(spot) and not (old self).is_agreed_at(spot) {
      answer is :agreed(_) and (old self).was_submitted(submission, spot)
    }
  }

  // An objection to plans that had only agreed ground takes back the agreements before it.
  claim every position, plans in old @versions {
    if plans.submission == submission
        and answer is :objected(on)
        and (old self).has_only_agreed_ground(plans, position, on) {
      @take_backs.has(Objected { position, on })
    }
  }

  claim @versions.size == old @versions.size and every at, was in old @versions {
    @versions[at].is_with(was, if was.submission == submission { answer } else { was.answer })
  }

  claim every plot: Plot, since: Date { @has_had(plot, since) == (old self).has_had(plot, since) }

  first = @versions.find_where(version => version.submission == submission) else return
  for edit version in @versions {
    if version.submission == submission {
      version.answer = answer
      version.answers.push(answer)
    }
  }

  take_backs.add_new(edit @take_backs, @versions, first, answer.date() else return)
}

internal fn Area.reschedule(edit self, submission: Int, due: Date) {
  claim @versions.size == old @versions.size and every at, was in old @versions {
    identical(@versions[at], Version {
      ..was,
      due: if was.submission == submission { due } else { was.due },
    })
  }

  claim every spot: Spot { @is_agreed_at(spot) == (old self).is_agreed_at(spot) }
  claim every plot: Plot, since: Date { @has_had(plot, since) == (old self).has_had(plot, since) }

  for edit version in @versions {
    if version.submission == submission { version.due = due }
  }
}

// Whether the tribe has agreed to all of the area as it now stands.
pub fn Area.is_agreed(self) -> Bool {
  claim if result {
    not @is_withdrawn() and every spot: Spot {
      if @extent.has(spot) { @is_agreed_at(spot) }
    }
  }

  claim result
    or @is_withdrawn()
    or any spot: Spot { @extent.has(spot) and not @is_agreed_at(spot) }

  prove every plot in @extent.plots { @extent.has(Spot { plot, depth: @extent.depth }) }

  if @is_withdrawn() { return false }

  // The last version that's agreed has all of the ground that any other does.
  for at, version in reverse @versions {
    if @answer_at(at) is :agreed(_) { return version.kept.includes(@extent) }
  }

  false
}

// A part has the number and dates of one version that has all of its ground, and the answer of one.
// It's shown as agreed exactly when its ground is.
pub spec fn Area.bears_out(self, part: Part) -> Bool {
  part.is_within(@extent)
    and (any version in @versions { part.is_under(version) and part.is_within(version.kept) })
    and (any at, version in @versions {
      part.answer == @answer_at(at) and part.is_within(version.kept)
    })
    and every spot: Spot {
      if part.has(spot) { (part.answer is :agreed(_)) == @is_agreed_at(spot) }
    }
}

// The office owes a review of all ground that isn't agreed, unless the tribe has objected to the
// area's latest plans.
pub spec fn Area.is_owed_review_at(self, spot: Spot) -> Bool {
  @extent.has(spot)
    and not @is_agreed_at(spot)
    and not (@versions.last() is some(latest) and latest.answer is :objected(_))
}

// Splits the area into a part for each review and each answer to it, oldest review first.
pub fn Area.parts(self) -> List<Part> {
  claim every spot: Spot {
    if @is_owed_review_at(spot) {
      any part in result { part.has(spot) and part.answer is :silence }
    }
  }

  claim every part in result { @bears_out(part) }

  // Each spot of the area is in exactly one part.
  claim every spot: Spot {
    if @extent.has(spot) {
      any part in result { part.has(spot) }
    }
  }

  claim every i in 0..result.size, j in 0..i {
    every spot: Spot { not (result[i].has(spot) and result[j].has(spot)) }
  }

  parts_of(self)
}
