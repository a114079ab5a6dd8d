// Giving a submission or a matter a new due date. src/logging_checks.stet has more checks on that.
part of project

fn Project.reschedule(edit self, moved: NewDueDate) {
  claim keeps_areas(old self, self) and agrees_to_no_more(old self, self)
  claim keeps_matters(old self, :reschedule(moved), self) and @matters.size == old @matters.size
  claim every on: Date { remembers_ground(old self, on, self) }
  claim every on: Date { answers_as_logged(old self, on, :reschedule(moved), self) }
  claim if succeeds {
    every on: Date, period: Int {
      times_reviews(old self, on, :reschedule(moved), period, self)
    }
  }

  claim if succeeds {
    every on: Date, periods: Periods {
      times_matters(old self, on, :reschedule(moved), periods, self)
    }
  }

  claim if fails { identical(self, old self) }

  if edit @matters.first_where(matter => matter.number == moved.entry) is some(matter) {
    return matter.reschedule(moved.due)
  }

  check_not_before(moved.due, @received_on(moved.entry) else fail Refusal.no_deadline(moved.entry))
  for _, edit area in @areas { area.reschedule(moved.entry, moved.due) }
  prove every key, was in old @areas {
    @areas.get(key) is some(now)
      and now.versions.size == was.versions.size
      and every at, version in was.versions {
        now.versions[at].due
          == if version.submission == moved.entry { moved.due } else { version.due }
      }
  }
}

internal fn Project.received_on(self, submission: Int) -> Date? {
  for _, area in @areas {
    if area.version(submission) is some(version) { return version.received }
  }

  none
}
