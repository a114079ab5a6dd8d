import ./entry { Action }
import ./helpers { day, name, object, periods, raise, reply, submit, withdraw }

// Entry 1 submits Pad, and these follow it.
fn standing_after(actions: List<Action>) -> Standing {
  var project = Project.new(name("Highway 9"), name("State DOT"))
  for at, action in [submit("Pad", "A", "1m")] + actions {
    project.apply(at + 1, day(at + 1), action, periods)
  }

  standing_of(project, project.area(name("Pad")))
}

fn agree(submission: Int) -> Action { :agree(reply(submission, "Pad")) }

test "an area is under review until all of it is agreed" {
  expect standing_after([]) == :under_review
  expect standing_after([agree(1)]) == :agreed
  expect standing_after([agree(1), submit("Pad", "A", "2m")]) == :under_review
  expect standing_after([agree(1), withdraw("Pad")]) == :withdrawn
}

test "closing a matter isn't agreeing" {
  expect standing_after([raise(each(Kind.all), "Pad"), :close(2)]) == :under_review
  expect standing_after([object(1, "Pad"), :close(2)]) == :not_agreed
  expect standing_after([agree(1), object(1, "Pad"), :close(3)]) == :not_agreed
  expect standing_after([object(1, "Pad"), agree(1)]) == :objection
  expect standing_after([object(1, "Pad"), agree(1), :close(2)]) == :agreed
}

test "each open matter shows through an agreement" {
  expect Kind.all.map(kind => standing_after([raise(kind, "Pad"), agree(1)]))
    == [:stopped, :stopped, :objection, :concern, :survey, :information, :conditional]
}

test "a condition alone agrees to nothing" {
  expect standing_after([raise(:condition, "all")]) == :under_review
}

test "a stop outranks everything, even a withdrawal" {
  expect standing_after([raise(:stop_work, "Pad"), raise(:concern, "Pad"), withdraw("Pad")])
    == :stopped
}
