// One work area through all its revisions, and how much of it the tribe has answered for.
import time { Date }
import ./extent { Depth, Extent, Limit, Spot }
import ./names { Name, Plot }
import ./part { Part, parts_of }
import ./reviews { Review, is_review_of, layers_of }
import ./take_backs { TakeBack }
import ./version { Answer, Given, Version, adds_answer, has_stayed, keeps_plans, plans_stay_put }

pub type Area {
  pub readonly name: Name,
  pub readonly extent: Extent,  // This has no plots once the area is withdrawn.
  pub readonly changed_on: Date,
  pub readonly versions: List<Version>,       // oldest first
  pub readonly all_plots: Set<Plot> = Set(),  // every plot that any version had
  // One for each objection to ground that was all agreed. It ends the agreements that came before
  // the objection, even those that are logged after it.
  take_backs: List<TakeBack> = [],
}
  // The area is what its latest version has kept, and no earlier version has kept more.
  claim every spot: Spot {
    @extent.has(spot) == (@versions.last() is some(latest) and latest.kept.has(spot))
  }

  claim every plot in @extent.plots {
    @versions.last() is some(latest) and latest.submitted.plots.has(plot)
  }

  claim every version in @versions { @all_plots.has_all(version.submitted.plots) }

  claim every i in 0..@versions.size, j in 0..i {
    every spot: Spot {
      if @versions[j].kept.has(spot) { @versions[i].kept.has(spot) }
    }
  }

  // A version keeps just the ground that has stayed in the area since it arrived.
  claim every at, version in @versions {
    every spot: Spot {
      version.kept.has(spot)
        == (not @extent.plots.is_empty() and has_stayed(@versions, at, @versions.size - 1, spot))
    }
  }

  // Only an objection to ground that had all been agreed takes anything back. And every such
  // objection does, whichever was logged first, and whatever any other objection has done.
  claim take_backs.are_up_to_date(@take_backs, @versions)

  claim every method {
    every taken in old @take_backs { @take_backs.has(taken) }
  }

// An area that has no ground until it's first submitted.
internal fn Area.new(take name: Name, on: Date, depth: Depth) -> Area {
  claim result.versions.is_empty()

  Area { name, extent: Extent { plots: Set(), depth }, changed_on: on, versions: [] }
}

spec fn Area.is_taken_back(self, position: Int, spot: Spot) -> Bool {
  @versions.get(position)?.answer_for(spot) is some(:agreed(on)) and any taken in @take_backs {
    position < taken.position and on <= taken.on and taken.plots.has(spot.plot)
  }
}

// The answer that stands at this spot, for the version at this position. It's as if an agreement
// that was taken back had never been given.
pub fn Area.answer_at(self, position: Int, spot: Spot) -> Answer {
  require 0 <= position < @versions.size

  claim if @is_taken_back(position, spot) {
    result is not :agreed(_)
  } else {
    result == @versions[position].answer_for(spot)
  }

  version = @versions[position]
  answer = version.answer_for(spot)
  if answer is :agreed(on) and @take_backs.any(taken => taken.ends(position, on, spot.plot)) {
    objection =
      version.answers.last_where(given => given.answer is :objected(_) and given.limit.covers(spot))
    return objection?.answer else :silence
  }

  answer
}

pub spec fn Area.is_agreed_at(self, spot: Spot) -> Bool {
  any at, version in @versions {
    @answer_at(at, spot) is :agreed(_) and version.kept.has(spot)
  }
}

pub spec fn Area.is_all_agreed_on(self, plot: Plot) -> Bool {
  every spot: Spot {
    if spot.plot == plot and @extent.has(spot) { @is_agreed_at(spot) }
  }
}

pub spec fn Area.is_in(self, submission: Int) -> Bool {
  any version in @versions { version.submission == submission }
}

pub spec fn Area.was_submitted(self, submission: Int, spot: Spot) -> Bool {
  any version in @versions {
    version.submission == submission and version.submitted.has(spot)
  }
}

// The plot is in the area, or was in plans that no others had replaced before this date.
pub spec fn Area.has_had(self, plot: Plot, since: Date) -> Bool {
  @extent.plots.has(plot) or any at, version in @versions {
    version.submitted.plots.has(plot)
      and every later in at + 1..@versions.size { @versions[later].received >= since }
  }
}

pub fn Area.is_withdrawn(self) -> Bool { @extent.plots.is_empty() }

pub fn Area.version(self, submission: Int) -> read Version? {
  claim (result is not none) == @is_in(submission)
  claim if result is some(found) {
    found.submission == submission and any version in @versions { identical(version, found) }
  }

  @versions.last_where(version => version.submission == submission)
}

// Every plot that the area has had on this date or since. If it was withdrawn by then, these are
// the last ones that it had.
pub fn Area.plots_since(self, date: Date) -> Set<Plot> {
  claim every plot: Plot { result.has(plot) == @has_had(plot, date) }

  var plots = copy @extent.plots
  for _, version in reverse @versions {
    plots.add_all(version.submitted.plots)
    if version.received < date { break }
  }

  plots
}

// Whether any of these is among `plots_since(date)`. Reports ask this often, so it builds no set.
pub fn Area.has_had_any(self, plots: Set<Plot>, date: Date) -> Bool {
  claim result == any plot in plots { @has_had(plot, date) }

  // Most areas have never shared a plot, and this saves reading each version to find that out.
  if not @all_plots.has_any(plots) { return false }

  for _, version in reverse @versions {
    if version.submitted.plots.has_any(plots) { return true }
    if version.received < date { break }
  }

  false
}

// Gives the area a new shape. `due` applies to whatever review these plans are owed.
internal fn Area.submit(edit self, submission: Int, received: Date, due: Date, extent: Extent) {
  claim identical(@extent, extent)

  claim @versions.size == old @versions.size + 1 and keeps_plans(old @versions, @versions)
  claim @versions.last() is some(latest)
    and latest.is_of(submission, received, extent)
    and latest.answers.is_empty()
    and latest.due == due
  claim every at, was in old @versions {
    identical(@versions[at].answers, was.answers) and @versions[at].due == was.due
  }

  // What was agreed and is still in the area stays agreed, and nothing else is.
  claim every spot: Spot {
    @is_agreed_at(spot) == ((old self).is_agreed_at(spot) and extent.has(spot))
  }

  claim every plot: Plot, since: Date {
    if since <= received and (old self).has_had(plot, since) { @has_had(plot, since) }
  }

  starts_afresh = @is_withdrawn()
  for edit version in @versions { version.keep_within(extent) }
  @extent = extent
  @changed_on = received
  @all_plots.add_all(extent.plots)
  @versions.push(Version.new(submission, received, due, extent, starts_afresh))
}

internal fn Area.withdraw(edit self, on: Date) {
  claim every spot: Spot { not @is_agreed_at(spot) and not @extent.has(spot) }
  claim @is_withdrawn()
  claim @versions.size == old @versions.size and keeps_plans(old @versions, @versions)
  claim every plot: Plot, since: Date { @has_had(plot, since) == (old self).has_had(plot, since) }

  @extent.plots.clear()
  @changed_on = on
  for edit version in @versions { version.keep_nothing() }

  // The area's claims about kept ground all follow from this, and are slow to prove without it.
  prove every version in @versions, spot: Spot { not version.kept.has(spot) }
}

// Records the tribe's answer to one submission. Within its limit, it takes the place of any earlier
// answer to it.
internal fn Area.answer(edit self, submission: Int, answer: Answer, limit: Limit = Limit {}) {
  // Ground only becomes agreed by an agreement that covers it, and only if that very submission had
  // it.
  claim every spot: Spot {
    if @is_agreed_at(spot) and not (old self).is_agreed_at(spot) {
      answer is :agreed(_) and limit.covers(spot) and (old self).was_submitted(submission, spot)
    }
  }

  claim every spot: Spot {
    if (old self).is_owed_review_at(spot) and not limit.covers(spot) { @is_owed_review_at(spot) }
  }

  // The answer is kept with all the earlier ones, and those decide what's taken back.
  claim adds_answer(old @versions, submission, Given { answer, limit }, @versions)

  claim every plot: Plot, since: Date { @has_had(plot, since) == (old self).has_had(plot, since) }

  given = Given { answer, limit }
  take_backs.add_answer(edit @versions, edit @take_backs, submission, given)
  proof plans_stay_put(old @versions, submission, given, @versions)
  prove every at, was in old @versions, spot: Spot {
    if (old self).is_taken_back(at, spot)
        and not (was.submission == submission and limit.covers(spot)) {
      @is_taken_back(at, spot)
    }
  }
}

// Which ground is agreed depends on each submission's own answers, and not on how the answers to
// different submissions took turns in the record.
pub proof fn logging_order_is_ignored(a: Area, b: Area, spot: Spot) {
  require identical(a.versions, b.versions)

  claim a.is_agreed_at(spot) == b.is_agreed_at(spot)

  prove every at in 0..a.versions.size { a.is_taken_back(at, spot) == b.is_taken_back(at, spot) }
}

internal fn Area.reschedule(edit self, submission: Int, due: Date) {
  claim @versions.size == old @versions.size and every at, was in old @versions {
    identical(@versions[at], was.with_due(if was.submission == submission { due } else { was.due }))
  }

  claim every spot: Spot { @is_agreed_at(spot) == (old self).is_agreed_at(spot) }
  claim every plot: Plot, since: Date { @has_had(plot, since) == (old self).has_had(plot, since) }

  for edit version in @versions {
    if version.submission == submission { version.reschedule(due) }
  }
}

// Whether the tribe has agreed to all of the area as it now stands.
pub fn Area.is_agreed(self) -> Bool {
  claim if result {
    not @is_withdrawn() and every spot: Spot {
      if @extent.has(spot) { @is_agreed_at(spot) }
    }
  }

  claim result
    or @is_withdrawn()
    or any spot: Spot { @extent.has(spot) and not @is_agreed_at(spot) }

  not @is_withdrawn() and @extent.plots.all(plot => @is_agreed_on(plot))
}

// Whether the tribe has agreed to the whole depth of one of the area's plots.
pub fn Area.is_agreed_on(self, plot: Plot) -> Bool {
  require @extent.plots.has(plot)

  claim result == @is_all_agreed_on(plot)

  layers = layers_of(self, plot)
  prove every found in layers, depth: Depth {
    if found.layer.has(depth) {
      @extent.has(Spot { plot, depth })
        and (found.review.answer is :agreed(_)) == @is_agreed_at(Spot { plot, depth })
    }
  }

  layers.all(found => found.review.answer is :agreed(_))
}

// Whether any depth of one of the area's plots has no answer.
pub fn Area.is_unanswered_on(self, plot: Plot) -> Bool {
  require @extent.plots.has(plot)

  layers_of(self, plot).any(found => found.review.answer is :silence)
}

// A part has the number and dates of the version that all of its ground is reviewed under, and the
// answer that all of it has. It's shown as agreed exactly when its ground is, and as unanswered
// exactly when that's owed a review.
pub spec fn Area.bears_out(self, part: Part) -> Bool {
  part.is_within(@extent)
    and (any position, version in @versions {
      part.is_under(version) and part.is_within(version.kept) and every spot: Spot {
        if part.has(spot) {
          is_review_of(self, spot, Review { position, answer: part.answer })
        }
      }
    })
    and every spot: Spot {
      if part.has(spot) {
        (part.answer is :agreed(_)) == @is_agreed_at(spot)
          and (part.answer is :silence) == @is_owed_review_at(spot)
      }
    }
}

// The office owes a review of all ground that isn't agreed, unless the tribe has objected to it in
// the area's latest plans.
pub spec fn Area.is_owed_review_at(self, spot: Spot) -> Bool {
  @extent.has(spot)
    and not @is_agreed_at(spot)
    and not (@versions.last() is some(latest) and latest.answer_for(spot) is :objected(_))
}

// Splits the area into a part for each review and each answer to it, oldest review first.
pub fn Area.parts(self) -> List<Part> {
  claim every spot: Spot {
    if @is_owed_review_at(spot) {
      any part in result { part.has(spot) and part.answer is :silence }
    }
  }

  claim every part in result { @bears_out(part) }

  // Each spot of the area is in exactly one part.
  claim every spot: Spot {
    if @extent.has(spot) {
      any part in result { part.has(spot) }
    }
  }

  claim every i in 0..result.size, j in 0..i {
    every spot: Spot { not (result[i].has(spot) and result[j].has(spot)) }
  }

  parts_of(self)
}
