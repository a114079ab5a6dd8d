// One project's areas, and what each kind of entry does to them.
import time { Date }
import ./area { Answer, Area }
import ./entry { Action, Periods, Reply, Submission }
import ./names { Name }
import ./refusal { Refusal, check_not_before, due_date }

pub type Project {
  pub readonly name: Name,
  pub readonly agency: Name,
  pub readonly areas: Map<Text, Area> = Map(),  // by the key of the area's name
}

pub fn Project.new(take name: Name, take agency: Name) -> Project { Project { name, agency } }

pub fn Project.area(self, name: Name) -> read Area {
  @areas.get(name.key()) else fail Refusal.no_such_area(name)
}

// Applies the entry that has this number. Each action checks everything before it changes anything.
pub fn Project.apply(edit self, number: Int, on: Date, action: Action, periods: Periods) {
  match action {
    :submit(submission) => @submit(number, on, due_date(on, periods.review), submission)
    :agree(reply) => @answer(@areas_answered(reply, on), reply.submission, :agreed(on))
  }
}

fn Project.submit(edit self, number: Int, on: Date, due: Date, submission: Submission) {
  @check_submission(submission, on)
  for plan in submission.areas {
    edit area = @areas.get_or_insert(plan.name.key(), Area.new(plan.name, on, plan.extent.depth))
    area.submit(number, on, due, plan.extent)
  }

  for name in submission.withdrawn {
    edit area = @areas.get(name.key()) else panic("the area was checked")
    area.withdraw(on)
  }
}

fn Project.check_submission(self, submission: Submission, on: Date) {
  named = submission.areas.map(plan => plan.name) + submission.withdrawn
  check_names(named)
  for plan in submission.areas {
    if plan.extent.plots.is_empty() { fail Refusal.no_plots(plan.name) }
  }

  for name in submission.withdrawn {
    if @area(name).is_withdrawn() { fail Refusal.already_withdrawn(name) }
  }

  // Old plans that are logged late mustn't take the place of newer ones.
  for name in named {
    if @areas.get(name.key()) is some(area) { check_not_before(on, area.changed_on) }
  }
}

fn check_names(areas: [Name]) {
  if areas.is_empty() { fail Refusal.no_areas }
  var seen = Set<Text>()
  for name in areas {
    if not seen.add(name.key()) { fail Refusal.named_twice(name) }
  }
}

// Returns the areas that a reply is about, once it's sure that the reply could have been given.
fn Project.areas_answered(self, reply: Reply, on: Date) -> List<Name> {
  submitted = @areas_in(reply.submission)
  named = match reply.scope {
    :all => submitted
    :areas(listed) => listed
  }

  check_names(named)
  for name in named {
    version = @area(name).version(reply.submission)
      else fail Refusal.not_in_submission(name, reply.submission)
    check_not_before(on, version.answer.date() else version.received)
  }

  named
}

fn Project.areas_in(self, submission: Int) -> List<Name> {
  var found = List<Name>()
  for _, area in @areas {
    if area.version(submission) is not none { found.push(area.name) }
  }

  if found.is_empty() { fail Refusal.no_such_submission(submission) }
  found
}

fn Project.answer(edit self, named: [Name], submission: Int, answer: Answer) {
  for name in named {
    edit area = @areas.get(name.key()) else panic("the area was checked")
    area.answer(submission, answer)
  }
}
