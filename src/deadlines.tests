import server/scenarios
import ./entry { Action }
import ./helpers { day, object, raise, record_after, reply, submit, withdraw }
import ./scenes { consult, due, on, told, with_highway }

// Pad is submitted by entry 3 on day 3, and each action follows a day later.
fn office_after(actions: List<Action>) -> Office {
  record_after([submit("Pad", "A", "1m")] + actions).office
}

pub fn due_after(actions: List<Action>) -> List<(Int, Date)> {
  list(office_after(actions)).map(item => (item.entry, item.due))
}

test "the list has each part's own deadline and each matter's, earliest first" {
  office = office_after([
    submit("Pad", "A B", "2m"),
    raise(:survey, "all"),
    raise(:information, "Pad"),
    raise(:discovery, "Pad"),
    :receive(6),
  ])
  expect report(office, day(33)) == """
    Due         When             Who     Project    Area           Entry  Task
    2027-01-09  OVERDUE 24 days  office  Highway 9  Pad            7      respond to the discovery
    2027-02-02  today            office  Highway 9  Pad            3      review A to 1 m
    2027-02-03  in 1 day         office  Highway 9  Pad            4      review B to 2 m; A below 1 m to 2 m
    2027-02-07  in 5 days        office  Highway 9  Pad            6      review the information
    2027-03-06  in 32 days       agency  Highway 9  whole project  5      send the survey report

    """
}

test "a review leaves the list when it's answered or withdrawn, and not when a matter is raised" {
  expect report(office_after([:agree(reply(3, "all"))]), day(9)) == "No deadlines are running.\n"
  expect due_after([each(object(3, "Pad"), withdraw("Pad"))]) == []
  expect due_after([raise(:concern, "Pad")]) == [(3, day(33))]
  expect due_after([raise(:information, "Pad"), :close(4)]) == [(3, day(33))]
}

test "a request stays on the list when its area is withdrawn" {
  expect due_after([raise(:survey, "Pad"), withdraw("Pad")]) == [(4, day(64))]
}

test "only the deadline list counts a matter's areas, and only if it names more than three"
    with scenarios {
  with_highway(() => {
    on("12-14", "submit Highway T1=A1@1m T2=A2@1m T3=A3@1m T4=A4@1m")
    on("12-15", "raise Highway survey --area T1 --area T2 --area T3 --area T4")
    on("12-15", "raise Highway information --area T1 --area T2 --area T3")
    expect due().filter(row => row.contains(" agency ")) == [
      "2026-12-29 OVERDUE 9 days agency Highway T1, T2, T3 5 send the information",
      "2027-02-13 in 37 days agency Highway 4 areas 4 send the survey report",
    ]
    for report in ["summary Highway", "status Highway"] {
      expect consult(report).contains("Survey request of 2026-12-15 (T1, T2, T3, T4)")
    }
  })
}

test "each report names a matter's plots, and the deadline list counts more than three"
    with scenarios {
  with_highway(() => {
    on("12-14", "submit Highway Line=A1,A2,A3,A4@1m")
    on("12-15", "agree Highway 3 --all --by THPO")
    expect consult("raise Highway discovery --plots a2")
      == "Logged entry 5. Unexpected discovery (plot A2)\n"
    on("12-16", "raise Highway information --plots 'A1, A2,A3,a1'")
    on("12-16", "raise Highway survey --plots A1,A2,A3,A4")
    expect due() == [
      "2026-12-30 OVERDUE 8 days agency Highway plots A1, A2, A3 6 send the information",
      "2027-01-09 in 2 days office Highway plot A2 5 respond to the discovery",
      "2027-02-14 in 38 days agency Highway 4 plots 7 send the survey report",
    ]
    expect told("Line").has("- Open: Unexpected discovery of 2027-01-07 (plot A2)")
    for report in ["summary Highway", "status Highway"] {
      expect consult(report).contains("Survey request of 2026-12-16 (plots A1, A2, A3, A4)")
    }

    expect consult("status Highway").contains("Line: WORK STOPPED\n")
    expect consult("history Highway").contains("Request for information (plots A1, A2, A3)\n")
  })
}
