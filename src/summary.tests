import ./entry { Kind }
import ./helpers { day, name, object, on_highway, raise, record_after, reply, submit, withdraw }

const highway = name("Highway 9")

test "the summary shows each area's standing, its parts, and what's still open" {
  record = record_after([
    submit("Pad", "A B", "1m"),
    :agree(reply(3, "Pad")),
    submit("Pad", "A B", "2m"),
    submit("Road", "C", "0m"),
    raise(:survey, "Road", "Walk the route.\r\nArea: Road\u{1b}"),
    raise(:concern, "Pad", "This was settled."),
    :close(8),
    raise(:information, "Road"),
    :receive(10),
    object(6, "Road"),
    submit("Yard", "D", "1ft"),
    withdraw("Yard"),
  ])
  expect record.summary(highway, day(400)) == """
    Consultation status: Highway 9
    Agency: State DOT
    Prepared: 2028-02-04

    Silence is not agreement. An agreement covers only the plots and depths shown as agreed,
    and is subject to the open matters below. Wider or deeper work needs a new review.

    Area: Pad
      Under review. The tribe has not agreed to the area as now planned.
      - A, B to 1 m (received 2027-01-03): agreed on 2027-01-04
      - A, B below 1 m to 2 m (received 2027-01-05): no answer given

    Area: Road
      The tribe objects.
      - C to 0 m (received 2027-01-06): objected to on 2027-01-12
      - Open: Survey request of 2027-01-07
      - Open: Request for information of 2027-01-10
      - Open: Objection of 2027-01-12

    Area: Yard
      Withdrawn from the project. No work here is agreed.

    Open matters:
      - Survey request of 2027-01-07 (Road): due from the agency by 2027-03-08
        > Walk the route.
        > Area: Road\u{fffd}
      - Request for information of 2027-01-10 (Road): received on 2027-01-11, and under review
      - Objection of 2027-01-12 (Road)

    """
}

test "a stop is shown even before any area has been submitted" {
  text = record_after([raise(:discovery, "all")]).summary(highway, day(3))
  expect text.contains("No area has been submitted, and nothing is agreed.")
  expect text.contains("- Unexpected discovery of 2027-01-03 (whole project)\n")
}

test "confidential text leaves no trace, not even that there is any" (secret: Text, kind: Kind) {
  var plain = record_after([submit("Pad", "A", "1m")])
  var annotated = copy plain
  _ = plain.log(on_highway(4, raise(kind, "Pad", "Call us.")), day(4))
  _ = annotated.log(on_highway(4, raise(kind, "Pad", "Call us.")), day(4), secret)
  expect annotated.summary(highway, day(5)) == plain.summary(highway, day(5))
}
