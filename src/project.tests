import ./entry { Kind }
import ./matter { Deadline }
import ./helpers {
  day, depth, listed, name, object, periods, plan, raise, raise_on, reply, submit, withdraw,
}

// Entry n happens on day n.
fn Project.log(edit self, number: Int, action: Action) {
  @apply(number, day(number), action, periods)
}

// Pad and Road were submitted by entry 10.
fn highway() -> Project {
  var project = Project.new(name("Highway 9"), name("State DOT"))
  project.log(10, :submit(Submission {
    areas: [plan("Pad", "A B", "1m"), plan("Road", "C", "1m")],
  }))

  project
}

fn Project.agreed_areas(self) -> List<Text> {
  @areas.values().filter(area => area.is_agreed()).map(area => "{area.name}")
}

test "an agreement covers the areas that it names, and no others" {
  var project = highway()
  project.log(11, :agree(reply(10, "pad")))
  expect project.agreed_areas() == ["Pad"]
}

test "agreeing to all of a submission leaves out an area that came later" {
  var project = highway()
  project.log(11, submit("Yard", "A", "1m"))
  project.log(12, :agree(reply(10, "all")))
  expect project.agreed_areas() == ["Pad", "Road"]
}

test "a revision leaves alone the areas that it doesn't mention" {
  var project = highway()
  project.log(11, :agree(reply(10, "all")))
  project.log(12, submit("Pad", "A B", "2m"))
  expect project.agreed_areas() == ["Road"]
}

test "an answer has to follow a submission of that area" {
  var project = highway()
  project.log(11, submit("Yard", "D", "1m"))
  before = copy project
  expect project.log(12, :agree(reply(9, "Pad"))) fails :no_such_submission(9)
  expect project.log(12, :agree(reply(10, "Pad Pit"))) fails :no_such_area(_)
  expect project.log(12, :agree(reply(10, "Pad Yard"))) fails :not_in_submission(_, 10)
  expect project.log(12, :agree(reply(10, ""))) fails :no_areas
  expect project.log(9, :agree(reply(10, "Pad"))) fails :dated_before(_)
  expect project == before
}

test "a limit needs exactly one area and some ground, and an objection's can only list plots" {
  var project = highway()
  before = copy project
  only_a = Limit { plots: :only(listed("A")) }
  several = Reply { ..reply(10, each("all", "Pad Road", "")), limit: only_a }
  expect project.log(11, :agree(several)) fails :misplaced_limit
  expect project.log(11, :object(Objection { reply: several })) fails :misplaced_limit

  pad = reply(10, "Pad")
  no_plots = Reply { ..pad, limit: Limit { plots: :only(listed("")) } }
  expect project.log(11, :agree(no_plots)) fails :no_plots_left
  expect project.log(11, :object(Objection { reply: no_plots })) fails :no_plots_left

  for limit in [Limit { plots: :except(listed("A")) }, Limit { ..only_a, to: depth("1m") }] {
    objection = Objection { reply: Reply { ..pad, limit } }
    expect project.log(11, :object(objection)) fails :misplaced_limit
  }

  expect project == before
}

test "a submission that's unclear, or older than the plans on record, is refused" {
  var project = highway()
  project.log(11, withdraw("Road"))
  before = copy project
  both = Submission { areas: [plan("Pad", "A", "1m")], withdrawn: [name("PAD")] }
  expect project.log(12, :submit(both)) fails :named_twice(_)
  expect project.log(12, :submit(Submission {})) fails :no_areas
  expect project.log(12, submit("Pad", "", "1m")) fails :no_plots(_)
  expect project.log(12, withdraw("Pit")) fails :no_such_area(_)
  expect project.log(12, withdraw("Road")) fails :already_withdrawn(_)
  expect project.log(9, submit("Pad", "A", "1m")) fails :dated_before(_)
  expect project == before
}

fn Project.held_areas(self) -> List<Text> {
  @areas.values()
    .filter(area => @matters.any(matter => @holds(matter, area)))
    .map(area => "{area.name}")
}

test "a matter outlasts revisions, a withdrawal and an agreement, until it's closed" {
  var project = highway()
  project.log(11, raise(each(Kind.all), "Pad"))
  project.log(12, withdraw("Pad"))
  project.log(13, submit("Pad", "Z", "0m"))
  project.log(14, :agree(reply(13, "Pad")))
  expect project.held_areas() == ["Pad"]
  project.log(15, :close(11))
  expect project.held_areas() == []
}

test "renaming or splitting an area doesn't shake off a matter" {
  var project = highway()
  project.log(11, raise(:stop_work, "Pad"))
  pieces = [plan("West", "a", "1m"), plan("East", "B X", "1m"), plan("Yard", "Y", "1m")]
  project.log(12, :submit(Submission { areas: pieces, withdrawn: [name("Pad")] }))
  expect project.held_areas() == ["Pad", "West", "East"]
}

test "a discovery that's logged late holds the ground that the area had that day" {
  var project = highway()
  project.log(12, :submit(Submission { areas: [plan("Pad", "X", "1m"), plan("Yard", "A", "1m")] }))
  found_on = each(11, 12, 13)
  project.apply(13, day(found_on), raise(:discovery, "Pad"), periods)
  expect project.held_areas() == if found_on <= 12 { ["Pad", "Yard"] } else { ["Pad"] }
}

test "an objection holds the ground that it answers, even if the area has moved" {
  var project = highway()
  project.log(11, :submit(Submission { areas: [plan("Pad", "X", "1m"), plan("Yard", "A", "1m")] }))
  project.log(12, object(10, "Pad"))
  expect project.held_areas() == ["Pad", "Yard"]
}

test "a matter on the whole project holds areas that are added later" {
  var project = highway()
  project.log(11, raise(:condition, "all"))
  project.log(12, submit("Yard", "Y", "1m"))
  expect project.held_areas() == ["Pad", "Road", "Yard"]
}

test "a matter on plots follows them under any name, and doesn't grow with an area" {
  var project = highway()
  project.log(11, raise_on(each(Kind.all), "b"))
  project.log(12, submit("Pad", "A B C", "9m"))
  expect project.held_areas() == ["Pad"]
  project.log(13, submit("Pad", "A C", "1m"))
  expect project.held_areas() == []
  project.log(14, submit("Yard", "B X", "0m"))
  expect project.held_areas() == ["Yard"]
  project.log(15, :close(11))
  expect project.held_areas() == []
}

test "a matter can be on any plots that the project has had, and an answer needs an area" {
  var project = highway()
  project.log(11, withdraw("Road"))
  before = copy project
  expect project.log(12, raise_on(:concern, "A Z")) fails :no_such_plot(_)
  expect project.log(12, raise_on(:concern, "")) fails :no_plots_left
  no_area = Reply { ..reply(10, "all"), scope: :plots(listed("A")) }
  expect project.log(12, :agree(no_area)) fails :no_areas
  expect project == before
  project.log(12, raise_on(:concern, "A C"))
  expect project.held_areas() == ["Pad"]
}

test "a survey report passes the turn to the office, and leaves the request open" {
  var project = highway()
  project.log(11, raise(:survey, "Road"))
  expect project.matters[0].deadline == Deadline { owed_by: :agency, due: day(71) }
  expect project.log(12, :respond(11)) fails :not_a_discovery(11)
  project.log(20, :receive(11))
  expect project.matters[0].deadline == Deadline { owed_by: :office, due: day(50) }
  expect project.held_areas() == ["Road"]
  expect project.log(21, :receive(11)) fails :already_answered(11)
  expect project.log(19, :close(11)) fails :dated_before(_)
}

test "responding to a discovery meets its deadline, and doesn't let work resume" {
  var project = highway()
  project.log(11, raise(:discovery, "Pad"))
  expect project.matters[0].deadline == Deadline { owed_by: :office, due: day(13) }
  expect project.log(12, :receive(11)) fails :not_a_request(11)
  project.log(12, :respond(11))
  expect project.matters[0].deadline is none and project.held_areas() == ["Pad"]
  expect project.log(13, :close(12)) fails :no_such_matter(12)
  project.log(13, :close(11))
  expect project.log(14, :close(11)) fails :already_closed(11)
}
