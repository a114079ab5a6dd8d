import ./entry { Action }
import ./helpers { day, object, raise, record_after, reply, submit, withdraw }

// Pad is submitted by entry 3 on day 3, and each action follows a day later.
fn office_after(actions: List<Action>) -> Office {
  record_after([submit("Pad", "A", "1m")] + actions).office
}

pub fn due_after(actions: List<Action>) -> List<(Int, Date)> {
  list(office_after(actions)).map(item => (item.entry, item.due))
}

test "the list has each part's own deadline and each matter's, earliest first" {
  office = office_after([
    submit("Pad", "A B", "2m"),
    raise(:survey, "all"),
    raise(:information, "Pad"),
    raise(:discovery, "Pad"),
    :receive(6),
  ])
  expect report(office, day(33)) == """
    Due         When             Who     Project    Area           Entry  Task
    2027-01-09  OVERDUE 24 days  office  Highway 9  Pad            7      respond to the discovery
    2027-02-02  today            office  Highway 9  Pad            3      review A to 1 m
    2027-02-03  in 1 day         office  Highway 9  Pad            4      review B to 2 m; A below 1 m to 2 m
    2027-02-07  in 5 days        office  Highway 9  Pad            6      review the information
    2027-03-06  in 32 days       agency  Highway 9  whole project  5      send the survey report

    """
}

test "a review leaves the list when it's answered or withdrawn, and not when a matter is raised" {
  expect report(office_after([:agree(reply(3, "all"))]), day(9)) == "No deadlines are running.\n"
  expect due_after([each(object(3, "Pad"), withdraw("Pad"))]) == []
  expect due_after([raise(:concern, "Pad")]) == [(3, day(33))]
  expect due_after([raise(:information, "Pad"), :close(4)]) == [(3, day(33))]
}

test "a request stays on the list when its area is withdrawn" {
  expect due_after([raise(:survey, "Pad"), withdraw("Pad")]) == [(4, day(64))]
}
