// Plans that are submitted or withdrawn.
part of project

fn Project.submit(edit self, number: Int, on: Date, due: Date, submission: Submission) {
  claim agrees_to_no_more(old self, self) and keeps_agreements(old self, self)
  claim remembers_ground(old self, on, self)
  claim answers_as_logged(old self, on, :submit(submission), self)
  claim times_reviews(old self, on, :submit(submission), time.days_between(on, due), self)
  claim if fails { identical(self, old self) }
  claim if succeeds {
    plans_as_logged(old self, number, on, :submit(submission), self)
  }

  @check_submission(submission, on)
  for at, plan in submission.areas {
    invariant agrees_to_no_more(old self, self) and keeps_agreements(old self, self)
    invariant remembers_ground(old self, on, self)
    invariant answers_as_logged(old self, on, :submit(submission), self)
    invariant times_reviews(old self, on, :submit(submission), time.days_between(on, due), self)
    invariant every i in at..submission.areas.size {
      key = submission.areas[i].name.key()
      identical(@areas.get(key), (old @areas).get(key))
    }

    invariant every key: Text { keeps_plans((old self).versions(key), @versions(key)) }
    invariant every i in 0..at { adds_plan(old self, number, on, submission.areas[i], self) }
    invariant every key: Text {
      identical(@areas.get(key), (old @areas).get(key))
        or any done in submission.areas[..at] { done.name.key() == key }
    }

    edit area = @areas.get_or_insert(plan.name.key(), Area.new(plan.name, on, plan.extent.depth))
    area.submit(number, on, due, plan.extent)
  }

  for at, name in submission.withdrawn {
    invariant agrees_to_no_more(old self, self) and keeps_agreements(old self, self)
    invariant remembers_ground(old self, on, self)
    invariant answers_as_logged(old self, on, :submit(submission), self)
    invariant times_reviews(old self, on, :submit(submission), time.days_between(on, due), self)
    invariant every key: Text { keeps_plans((old self).versions(key), @versions(key)) }
    invariant every plan in submission.areas { adds_plan(old self, number, on, plan, self) }
    invariant every i in 0..at { withdraws(old self, submission.withdrawn[i].key(), self) }
    invariant every other in submission.withdrawn {
      @versions(other.key()).size == (old self).versions(other.key()).size
    }

    invariant every key: Text {
      submission.mentions(key) or identical(@areas.get(key), (old @areas).get(key))
    }

    edit area = @areas.get(name.key()) else panic("the area was checked")
    area.withdraw(on)
  }
}

fn Project.check_submission(self, submission: Submission, on: Date) {
  claim if succeeds {
    every i in 0..submission.areas.size {
      key = submission.areas[i].name.key()
      (every j in 0..i { submission.areas[j].name.key() != key })
        and every name in submission.withdrawn { name.key() != key }
    }
  }

  named = submission.areas.map(plan => plan.name) + submission.withdrawn
  check_names(named)
  for plan in submission.areas {
    if plan.extent.plots.is_empty() { fail Refusal.no_plots(plan.name) }
  }

  for name in submission.withdrawn {
    if @area(name).is_withdrawn() { fail Refusal.already_withdrawn(name) }
  }

  // Old plans that are logged late mustn't take the place of newer ones.
  for name in named {
    if @areas.get(name.key()) is some(area) { check_not_before(on, area.changed_on) }
  }
}
