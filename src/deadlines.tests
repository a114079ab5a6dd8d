import ./entry { Action, Kind }
import ./helpers {
  day, object, on_highway, raise, record_after, reply, reschedule, submit, void, withdraw,
}

// Pad is submitted by entry 3 on day 3, and each action follows a day later.
fn office_after(actions: List<Action>) -> Office {
  record_after([submit("Pad", "A", "1m")] + actions).office
}

fn due_after(actions: List<Action>) -> List<(Int, Date)> {
  list(office_after(actions)).map(item => (item.entry, item.due))
}

test "the list has each part's own deadline and each matter's, earliest first" {
  office = office_after([
    submit("Pad", "A B", "2m"),
    raise(:survey, "all"),
    raise(:information, "Pad"),
    raise(:discovery, "Pad"),
    :receive(6),
  ])
  expect report(office, day(33)) == """
    Due         When             Who     Project    Area           Entry  Task
    2027-01-09  OVERDUE 24 days  office  Highway 9  Pad            7      respond to the discovery
    2027-02-02  today            office  Highway 9  Pad            3      review A to 1 m
    2027-02-03  in 1 day         office  Highway 9  Pad            4      review B to 2 m; A below 1 m to 2 m
    2027-02-07  in 5 days        office  Highway 9  Pad            6      review the information
    2027-03-06  in 32 days       agency  Highway 9  whole project  5      send the survey report

    """
}

test "a review leaves the list when it's answered or withdrawn, and not when a matter is raised" {
  expect report(office_after([:agree(reply(3, "all"))]), day(9)) == "No deadlines are running.\n"
  expect due_after([each(object(3, "Pad"), withdraw("Pad"))]) == []
  expect due_after([raise(:concern, "Pad")]) == [(3, day(33))]
  expect due_after([raise(:information, "Pad"), :close(4)]) == [(3, day(33))]
}

test "a request stays on the list when its area is withdrawn" {
  expect due_after([raise(:survey, "Pad"), withdraw("Pad")]) == [(4, day(64))]
}

test "a new due date moves only the deadline that it names" {
  expect due_after([submit("Pad", "A", "2m"), reschedule(3, 50)]) == [(4, day(34)), (3, day(50))]
  expect due_after([raise(:survey, "Pad"), reschedule(4, 20)]) == [(4, day(20)), (3, day(33))]
}

test "only a deadline that's running can be moved, and not to before it began" {
  expect due_after([submit("Pad", "A", "1m"), reschedule(4, 50)]) fails :no_deadline(4)
  expect due_after([raise(:concern, "Pad"), reschedule(4, 50)]) fails :no_deadline(4)
  expect due_after([:agree(reply(3, "Pad")), reschedule(3, 50)]) fails :no_deadline(3)
  expect due_after([reschedule(3, 2)]) fails :dated_before(_)
  expect due_after([raise(:survey, "Pad"), reschedule(4, 3)]) fails :dated_before(_)
}

test "an extension for the agency that's logged late doesn't put off the office's own review" {
  var record = record_after([raise(:survey, "all")])
  _ = record.log(on_highway(10, :receive(3)), day(10))
  expect record.log(on_highway(9, reschedule(3, 99)), day(11)) fails :dated_before(_)
  expect list(record.office).map(item => item.due) == [day(40)]
}

test "a void doesn't make the office's own due date the agency's" {
  var record = record_after([raise(:survey, "all"), :receive(3), reschedule(3, 99)])
  expect record.log(void(6, 4), day(6)) fails :depended_on(5)
}

// This says nothing of which are refused, and only reads the list.
test "in any order of logging, each deadline is the one in its newest letter" (
  letters: List<(Bool, u8)>,
) {
  kind = each(Kind.survey, Kind.information, Kind.discovery)
  var record = record_after([submit("Pad", "A", "1m"), raise(kind, "Pad")])
  var newest = Map<Int, Int>()
  for (is_for_plans, sent) in letters {
    // Entry n is on day n, and each letter gives 100 days from its own date.
    (entry, on) = (if is_for_plans { 3 } else { 4 }, Int(sent) % 16)
    if on >= entry { newest[entry] = max(on, newest.get(entry) else on) }
    _ = record.log(on_highway(on, reschedule(entry, on + 100)), day(20)) catch :dated_before(_) {}
    for item in list(record.office) {
      if newest.get(item.entry) is some(latest) {
        expect item.due == day(latest + 100)
      } else {
        expect item.due < day(100)
      }
    }
  }
}
