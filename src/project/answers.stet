// The tribe's agreements and objections, and their limits.
part of project

// Returns the areas that a reply is about, once it's sure that the reply could have been given.
fn Project.areas_answered(self, reply: Reply, on: Date) -> List<Name> {
  claim if succeeds {
    every key: Text { has_key(result, key) == @is_answered_by(reply, key) }
  }

  if reply.limit is not none and reply.scope is not :areas([_]) { fail Refusal.misplaced_limit }

  submitted = @areas_in(reply.submission)
  named = match reply.scope {
    :all => submitted
    :areas(listed) => listed
    :plots(_) => fail Refusal.no_areas
  }

  check_names(named)
  for at, name in named {
    invariant every done in named[..at] {
      @areas.get(done.key()) is some(area) and area.is_in(reply.submission)
    }

    version = @area(name).version(reply.submission)
      else fail Refusal.not_in_submission(name, reply.submission)
    check_not_before(on, version.answers.last()?.answer.date() else version.received)
    if reply.limit is some(limit) { check_limit(limit, version.submitted, reply.submission) }
  }

  named
}

fn check_limit(limit: Limit, plans: Extent, submission: Int) {
  if limit.plots is :only(plots) | :except(plots) {
    for plot in plots.listed {
      if not plans.plots.has(plot) { fail Refusal.plot_not_in_submission(plot, submission) }
    }
  }

  if limit.plots is :only(plots) { check_lists_a_plot(plots.listed) }
  if limit.to is some(to) and to.reach() > plans.depth.reach() {
    fail Refusal.deeper_than_submitted(plans.depth)
  }
}

fn Project.areas_in(self, submission: Int) -> List<Name> {
  claim if succeeds {
    every _, area in @areas {
      if area.is_in(submission) { result.has(area.name) }
    }
  }

  var found = List<Name>()
  for _, area in @areas {
    invariant every key, done in @areas {
      if not _rest.has(key) and done.is_in(submission) { found.has(done.name) }
    }

    if area.version(submission) is not none { found.push(area.name) }
  }

  if found.is_empty() { fail Refusal.no_such_submission(submission) }
  found
}

// The named areas have this answer wherever the reply doesn't leave it out, and nothing else about
// any area has changed.
spec fn marks_answers(
  before: Project,
  named: [Name],
  reply: Reply,
  answer: Answer,
  after: Project,
) -> Bool {
  every key: Text {
    match (before.areas.get(key), after.areas.get(key)) {
      (some(was), some(now)) => identical(now.extent, was.extent)
        and now.versions.size == was.versions.size
        and every at, version in was.versions {
          now.versions[at].has_plans_of(version) and every spot: Spot {
            is_answered = has_key(named, key)
              and version.submission == reply.submission
              and not reply.leaves_out(spot)
            now.versions[at].answer_for(spot)
              == if is_answered { answer } else { version.answer_for(spot) }
          }
        }
      (none, none) => true
      else => false
    }
  }
}

// Ground has only become agreed in the named areas, by an agreement to a submission that had it.
// What the reply leaves out is still owed any review that it was.
spec fn agrees_only_to(
  before: Project,
  named: [Name],
  reply: Reply,
  answer: Answer,
  after: Project,
) -> Bool {
  every key: Text, spot: Spot {
    is_answered = has_key(named, key) and not reply.leaves_out(spot)
    (if after.is_agreed_at(key, spot) and not before.is_agreed_at(key, spot) {
      answer is :agreed(_) and is_answered and before.was_submitted(key, reply.submission, spot)
    })
      and if before.is_owed_review_at(key, spot) and not is_answered {
        after.is_owed_review_at(key, spot)
      }
  }
}

fn Project.answer(edit self, named: [Name], reply: Reply, answer: Answer) {
  claim marks_answers(old self, named, reply, answer, self)
  claim agrees_only_to(old self, named, reply, answer, self)
  claim keeps_areas(old self, self)

  limit = reply.limit else Limit {}
  for at, name in named {
    invariant marks_answers(old self, named[..at], reply, answer, self)
    invariant agrees_only_to(old self, named[..at], reply, answer, self)

    edit area = @areas.get(name.key()) else panic("the area was checked")
    area.answer(reply.submission, answer, limit)
  }
}

fn Project.object(edit self, number: Int, on: Date, objection: Objection, periods: Periods) {
  claim if succeeds {
    keeps_every_rule(old self, number, on, :object(objection), periods, self)
  }

  claim if fails { identical(self, old self) }

  reply = objection.reply
  named = @areas_answered(reply, on)
  place: Place = match reply.limit {
    none => @place_on_areas(named, on, reply.submission)
    some(Limit { plots: :only(plots), to: none }) => :plots(plots.listed)
    else => fail Refusal.misplaced_limit
  }

  @matters.push(Matter.new(number, on, :objection, place, objection.public_text, periods))
  @answer(named, reply, :objected(on))

  // These are the two rules that an objection has a part in.
  prove opens_matters_as_logged(old self, number, on, :object(objection), self)
  prove answers_as_logged(old self, on, :object(objection), self)
}
