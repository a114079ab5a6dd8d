import ./helpers { day, name, periods, plan, reply, submit, withdraw }

// Entry n happens on day n.
fn Project.log(edit self, number: Int, action: Action) {
  @apply(number, day(number), action, periods)
}

// Pad and Road were submitted by entry 10.
fn highway() -> Project {
  var project = Project.new(name("Highway 9"), name("State DOT"))
  project.log(10, :submit(Submission {
    areas: [plan("Pad", "A B", "1m"), plan("Road", "C", "1m")],
  }))

  project
}

fn Project.agreed_areas(self) -> List<Text> {
  @areas.values().filter(area => area.is_agreed()).map(area => "{area.name}")
}

test "an agreement covers the areas that it names, and no others" {
  var project = highway()
  project.log(11, :agree(reply(10, "pad")))
  expect project.agreed_areas() == ["Pad"]
}

test "agreeing to all of a submission leaves out an area that came later" {
  var project = highway()
  project.log(11, submit("Yard", "A", "1m"))
  project.log(12, :agree(reply(10, "all")))
  expect project.agreed_areas() == ["Pad", "Road"]
}

test "a revision leaves alone the areas that it doesn't mention" {
  var project = highway()
  project.log(11, :agree(reply(10, "all")))
  project.log(12, submit("Pad", "A B", "2m"))
  expect project.agreed_areas() == ["Road"]
}

test "an answer has to follow a submission of that area" {
  var project = highway()
  project.log(11, submit("Yard", "D", "1m"))
  before = copy project
  expect project.log(12, :agree(reply(9, "Pad"))) fails :no_such_submission(9)
  expect project.log(12, :agree(reply(10, "Pad Pit"))) fails :no_such_area(_)
  expect project.log(12, :agree(reply(10, "Pad Yard"))) fails :not_in_submission(_, 10)
  expect project.log(12, :agree(reply(10, ""))) fails :no_areas
  expect project.log(9, :agree(reply(10, "Pad"))) fails :dated_before(_)
  expect project == before
}

test "a submission that's unclear, or older than the plans on record, is refused" {
  var project = highway()
  project.log(11, withdraw("Road"))
  before = copy project
  both = Submission { areas: [plan("Pad", "A", "1m")], withdrawn: [name("PAD")] }
  expect project.log(12, :submit(both)) fails :named_twice(_)
  expect project.log(12, :submit(Submission {})) fails :no_areas
  expect project.log(12, submit("Pad", "", "1m")) fails :no_plots(_)
  expect project.log(12, withdraw("Pit")) fails :no_such_area(_)
  expect project.log(12, withdraw("Road")) fails :already_withdrawn(_)
  expect project.log(9, submit("Pad", "A", "1m")) fails :dated_before(_)
  expect project == before
}
