// One project's areas and matters, and what each kind of entry does to them.
part project/holds

import time { Date }
import ./area { Answer, Area, Version, keeps_plans }
import ./entry { Action, NewDueDate, NewMatter, Objection, Periods, Reply, Submission }
import ./extent { Extent, Limit, Spot }
import ./matter { Matter, Place }
import ./names { Name, Plot, has_key }
import ./refusal { Refusal, check_lists_a_plot, check_not_before, due_date }
import ./rules {
  adds_plan, agrees_to_no_more, answers_as_logged, is_ground_of, keeps_agreements, keeps_areas,
  keeps_every_rule, keeps_matters, opens_matters_as_logged, plans_as_logged, remembers_ground,
  times_matters, times_reviews, withdraws,
}

pub type Project {
  pub readonly name: Name,
  pub readonly agency: Name,
  pub readonly areas: Map<Text, Area> = Map(),  // by the key of the area's name
  pub readonly matters: List<Matter> = [],      // oldest first, including closed ones
}
  claim every key, area in @areas { area.name.key() == key }

internal fn Project.new(take name: Name, take agency: Name) -> Project { Project { name, agency } }

pub fn Project.area(self, name: Name) -> read Area fails Refusal {
  @areas.get(name.key()) else fail Refusal.no_such_area(name)
}

pub spec fn Project.versions(self, area_key: Str) -> [Version] {
  if @areas.get(area_key) is some(area) { area.versions } else { [] }
}

pub spec fn Project.is_agreed_at(self, area_key: Str, spot: Spot) -> Bool {
  @areas.get(area_key) is some(area) and area.is_agreed_at(spot)
}

pub spec fn Project.is_owed_review_at(self, area_key: Str, spot: Spot) -> Bool {
  @areas.get(area_key) is some(area) and area.is_owed_review_at(spot)
}

pub spec fn Project.was_submitted(self, area_key: Str, submission: Int, spot: Spot) -> Bool {
  @areas.get(area_key) is some(area) and area.was_submitted(submission, spot)
}

pub spec fn Project.is_answered_by(self, reply: Reply, area_key: Str) -> Bool {
  @areas.get(area_key) is some(area)
    and area.is_in(reply.submission)
    and reply.is_to(area_key, reply.submission)
}

pub spec fn Project.has_had(self, area_key: Str, plot: Plot, since: Date) -> Bool {
  @areas.get(area_key) is some(area) and area.has_had(plot, since)
}

// Applies the entry that has this number. Each action checks everything before it changes anything.
internal fn Project.apply(edit self, number: Int, on: Date, action: Action, periods: Periods) {
  claim if succeeds {
    keeps_every_rule(old self, number, on, action, periods, self)
  }

  claim if fails { identical(self, old self) }

  match action {
    :submit(submission) => @submit(number, on, due_date(on, periods.review), submission)
    :agree(reply) => @answer(@areas_answered(reply, on), reply, :agreed(on))
    :object(objection) => @object(number, on, objection, periods)
    :raise(raised) => @raise(number, on, raised, periods)
    :receive(matter) => @matters[@find_matter(matter)].receive(on, periods)
    :respond(matter) => @matters[@find_matter(matter)].respond(on)
    :close(matter) => @matters[@find_matter(matter)].close(on)
    :reschedule(moved) => @reschedule(moved)
  }
}

fn Project.submit(edit self, number: Int, on: Date, due: Date, submission: Submission) {
  claim agrees_to_no_more(old self, self) and keeps_agreements(old self, self)
  claim remembers_ground(old self, on, self)
  claim answers_as_logged(old self, on, :submit(submission), self)
  claim times_reviews(old self, on, :submit(submission), time.days_between(on, due), self)
  claim if fails { identical(self, old self) }
  claim if succeeds {
    plans_as_logged(old self, number, on, :submit(submission), self)
  }

  @check_submission(submission, on)
  for at, plan in submission.areas {
    invariant agrees_to_no_more(old self, self) and keeps_agreements(old self, self)
    invariant remembers_ground(old self, on, self)
    invariant answers_as_logged(old self, on, :submit(submission), self)
    invariant times_reviews(old self, on, :submit(submission), time.days_between(on, due), self)
    invariant every i in at..submission.areas.size {
      key = submission.areas[i].name.key()
      identical(@areas.get(key), (old @areas).get(key))
    }

    invariant every key: Text { keeps_plans((old self).versions(key), @versions(key)) }
    invariant every i in 0..at { adds_plan(old self, number, on, submission.areas[i], self) }
    invariant every key: Text {
      identical(@areas.get(key), (old @areas).get(key))
        or any done in submission.areas[..at] { done.name.key() == key }
    }

    edit area = @areas.get_or_insert(plan.name.key(), Area.new(plan.name, on, plan.extent.depth))
    area.submit(number, on, due, plan.extent)
  }

  for at, name in submission.withdrawn {
    invariant agrees_to_no_more(old self, self) and keeps_agreements(old self, self)
    invariant remembers_ground(old self, on, self)
    invariant answers_as_logged(old self, on, :submit(submission), self)
    invariant times_reviews(old self, on, :submit(submission), time.days_between(on, due), self)
    invariant every key: Text { keeps_plans((old self).versions(key), @versions(key)) }
    invariant every plan in submission.areas { adds_plan(old self, number, on, plan, self) }
    invariant every i in 0..at { withdraws(old self, submission.withdrawn[i].key(), self) }
    invariant every other in submission.withdrawn {
      @versions(other.key()).size == (old self).versions(other.key()).size
    }

    invariant every key: Text {
      submission.mentions(key) or identical(@areas.get(key), (old @areas).get(key))
    }

    edit area = @areas.get(name.key()) else panic("the area was checked")
    area.withdraw(on)
  }
}

fn Project.check_submission(self, submission: Submission, on: Date) {
  claim if succeeds {
    every i in 0..submission.areas.size {
      key = submission.areas[i].name.key()
      (every j in 0..i { submission.areas[j].name.key() != key })
        and every name in submission.withdrawn { name.key() != key }
    }
  }

  named = submission.areas.map(plan => plan.name) + submission.withdrawn
  check_names(named)
  for plan in submission.areas {
    if plan.extent.plots.is_empty() { fail Refusal.no_plots(plan.name) }
  }

  for name in submission.withdrawn {
    if @area(name).is_withdrawn() { fail Refusal.already_withdrawn(name) }
  }

  // Old plans that are logged late mustn't take the place of newer ones.
  for name in named {
    if @areas.get(name.key()) is some(area) { check_not_before(on, area.changed_on) }
  }
}

fn check_names(areas: [Name]) {
  claim if succeeds {
    every i in 0..areas.size, j in 0..i { areas[j].key() != areas[i].key() }
  }

  if areas.is_empty() { fail Refusal.no_areas }
  var seen = Set<Text>()
  for name in areas {
    if not seen.add(name.key()) { fail Refusal.named_twice(name) }
  }
}

// Returns the areas that a reply is about, once it's sure that the reply could have been given.
fn Project.areas_answered(self, reply: Reply, on: Date) -> List<Name> {
  claim if succeeds {
    every key: Text { has_key(result, key) == @is_answered_by(reply, key) }
  }

  if reply.limit is not none and reply.scope is not :areas([_]) { fail Refusal.misplaced_limit }

  submitted = @areas_in(reply.submission)
  named = match reply.scope {
    :all => submitted
    :areas(listed) => listed
    :plots(_) => fail Refusal.no_areas
  }

  check_names(named)
  for at, name in named {
    invariant every done in named[..at] {
      @areas.get(done.key()) is some(area) and area.is_in(reply.submission)
    }

    version = @area(name).version(reply.submission)
      else fail Refusal.not_in_submission(name, reply.submission)
    check_not_before(on, version.answers.last()?.answer.date() else version.received)
    if reply.limit is some(limit) { check_limit(limit, version.submitted, reply.submission) }
  }

  named
}

fn check_limit(limit: Limit, plans: Extent, submission: Int) {
  if limit.plots is :only(plots) | :except(plots) {
    for plot in plots.listed {
      if not plans.plots.has(plot) { fail Refusal.plot_not_in_submission(plot, submission) }
    }
  }

  if limit.plots is :only(plots) { check_lists_a_plot(plots.listed) }
  if limit.to is some(to) and to.reach() > plans.depth.reach() {
    fail Refusal.deeper_than_submitted(plans.depth)
  }
}

fn Project.areas_in(self, submission: Int) -> List<Name> {
  claim if succeeds {
    every _, area in @areas {
      if area.is_in(submission) { result.has(area.name) }
    }
  }

  var found = List<Name>()
  for _, area in @areas {
    invariant every key, done in @areas {
      if not _rest.has(key) and done.is_in(submission) { found.has(done.name) }
    }

    if area.version(submission) is not none { found.push(area.name) }
  }

  if found.is_empty() { fail Refusal.no_such_submission(submission) }
  found
}

// The named areas have this answer wherever the reply doesn't leave it out, and nothing else about
// any area has changed.
spec fn marks_answers(
  before: Project,
  named: [Name],
  reply: Reply,
  answer: Answer,
  after: Project,
) -> Bool {
  every key: Text {
    match (before.areas.get(key), after.areas.get(key)) {
      (some(was), some(now)) => identical(now.extent, was.extent)
        and now.versions.size == was.versions.size
        and every at, version in was.versions {
          now.versions[at].has_plans_of(version) and every spot: Spot {
            is_answered = has_key(named, key)
              and version.submission == reply.submission
              and not reply.leaves_out(spot)
            now.versions[at].answer_for(spot)
              == if is_answered { answer } else { version.answer_for(spot) }
          }
        }
      (none, none) => true
      else => false
    }
  }
}

// Ground has only become agreed in the named areas, by an agreement to a submission that had it.
// What the reply leaves out is still owed any review that it was.
spec fn agrees_only_to(
  before: Project,
  named: [Name],
  reply: Reply,
  answer: Answer,
  after: Project,
) -> Bool {
  every key: Text, spot: Spot {
    is_answered = has_key(named, key) and not reply.leaves_out(spot)
    (if after.is_agreed_at(key, spot) and not before.is_agreed_at(key, spot) {
      answer is :agreed(_) and is_answered and before.was_submitted(key, reply.submission, spot)
    })
      and if before.is_owed_review_at(key, spot) and not is_answered {
        after.is_owed_review_at(key, spot)
      }
  }
}

fn Project.answer(edit self, named: [Name], reply: Reply, answer: Answer) {
  claim marks_answers(old self, named, reply, answer, self)
  claim agrees_only_to(old self, named, reply, answer, self)
  claim keeps_areas(old self, self)

  limit = reply.limit else Limit {}
  for at, name in named {
    invariant marks_answers(old self, named[..at], reply, answer, self)
    invariant agrees_only_to(old self, named[..at], reply, answer, self)

    edit area = @areas.get(name.key()) else panic("the area was checked")
    area.answer(reply.submission, answer, limit)
  }
}

fn Project.object(edit self, number: Int, on: Date, objection: Objection, periods: Periods) {
  claim if succeeds {
    keeps_every_rule(old self, number, on, :object(objection), periods, self)
  }

  claim if fails { identical(self, old self) }

  reply = objection.reply
  named = @areas_answered(reply, on)
  place: Place = match reply.limit {
    none => @place(named, on, reply.submission)
    some(Limit { plots: :only(plots), to: none }) => :plots(plots.listed)
    else => fail Refusal.misplaced_limit
  }

  @matters.push(Matter.new(number, on, :objection, place, objection.public_text, periods))
  @answer(named, reply, :objected(on))

  // These are the two rules that an objection has a part in.
  prove opens_matters_as_logged(old self, number, on, :object(objection), self)
  prove answers_as_logged(old self, on, :object(objection), self)
}

fn Project.raise(edit self, number: Int, on: Date, raised: NewMatter, periods: Periods) {
  claim if succeeds {
    keeps_every_rule(old self, number, on, :raise(raised), periods, self)
  }

  claim if fails { identical(self, old self) }

  place: Place = match raised.scope {
    :all => :whole_project
    :areas(named) => @place(named, on)
    :plots(plots) => @place_on(plots.listed)
  }

  @matters.push(Matter.new(number, on, raised.kind, place, raised.public_text, periods))
}

// Where a matter lies, if it arose in these areas on this date. They may have moved by the time
// it's logged. One that answers a submission also takes in the ground that was submitted.
fn Project.place(self, named: [Name], on: Date, submission: Int? = none) -> Place {
  claim if succeeds {
    result is :areas(spellings, ground)
      and (every key: Text { has_key(spellings, key) == has_key(named, key) })
      and is_ground_of(self, spellings, on, submission, ground)
  }

  check_names(named)
  var spellings = List<Name>(), ground = Set<Plot>()
  for at, name in named {
    invariant spellings.size == at and every i in 0..at { spellings[i].key() == named[i].key() }
    invariant is_ground_of(self, spellings, on, submission, ground)

    area = @area(name)
    spellings.push(area.name)
    ground.add_all(area.plots_since(on))
    if submission is some(number) and area.version(number) is some(version) {
      ground.add_all(version.submitted.plots)
    }
  }

  :areas(spellings, ground)
}

// Plans that were replaced or withdrawn count too, since the ground is still there.
fn Project.place_on(self, plots: Set<Plot>) -> Place {
  claim if succeeds { result is :plots(held) and identical(held, plots) }

  check_lists_a_plot(plots)
  for plot in plots {
    if not @areas.any((_, area) => area.all_plots.has(plot)) { fail Refusal.no_such_plot(plot) }
  }

  :plots(plots)
}

fn Project.reschedule(edit self, moved: NewDueDate) {
  claim keeps_areas(old self, self) and agrees_to_no_more(old self, self)
  claim keeps_matters(old self, :reschedule(moved), self) and @matters.size == old @matters.size
  claim every on: Date { remembers_ground(old self, on, self) }
  claim every on: Date { answers_as_logged(old self, on, :reschedule(moved), self) }
  claim if succeeds {
    every on: Date, period: Int {
      times_reviews(old self, on, :reschedule(moved), period, self)
    }
  }

  claim if succeeds {
    every on: Date, periods: Periods {
      times_matters(old self, on, :reschedule(moved), periods, self)
    }
  }

  claim if fails { identical(self, old self) }

  if edit @matters.first_where(matter => matter.number == moved.entry) is some(matter) {
    return matter.reschedule(moved.due)
  }

  check_not_before(moved.due, @received_on(moved.entry) else fail Refusal.no_deadline(moved.entry))
  for _, edit area in @areas { area.reschedule(moved.entry, moved.due) }
  prove every key, was in old @areas {
    @areas.get(key) is some(now)
      and now.versions.size == was.versions.size
      and every at, version in was.versions {
        now.versions[at].due
          == if version.submission == moved.entry { moved.due } else { version.due }
      }
  }
}

internal fn Project.received_on(self, submission: Int) -> Date? {
  for _, area in @areas {
    if area.version(submission) is some(version) { return version.received }
  }

  none
}

fn Project.find_matter(self, number: Int) -> Int {
  @matters.find_where(matter => matter.number == number) else fail Refusal.no_such_matter(number)
}
