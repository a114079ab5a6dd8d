// New due dates. Those that only an older program could have saved are in old_records.tests.
import server/scenarios
import ./deadlines { due_after }
import ./entry { Kind }
import ./helpers { day, object, on_highway, raise, record_after, reply, reschedule, submit, void }
import ./scenes { consult, due, expect_refusal, on, with_highway }

test "a new due date moves only the deadline that it names" {
  expect due_after([submit("Pad", "A", "2m"), reschedule(3, 50)]) == [(4, day(34)), (3, day(50))]
  expect due_after([raise(:survey, "Pad"), reschedule(4, 20)]) == [(4, day(20)), (3, day(33))]
}

test "only a deadline that's running can be moved, and not to before it began" {
  expect due_after([submit("Pad", "A", "1m"), reschedule(4, 50)]) fails :no_deadline(4)
  expect due_after([raise(:concern, "Pad"), reschedule(4, 50)]) fails :no_deadline(4)
  expect due_after([:agree(reply(3, "Pad")), reschedule(3, 50)]) fails :no_deadline(3)
  expect due_after([reschedule(3, 2)]) fails :dated_before(_)
  expect due_after([raise(:survey, "Pad"), reschedule(4, 3)]) fails :dated_before(_)
}

test "an extension for the agency that's logged late doesn't put off the office's own review" {
  var record = record_after([raise(:survey, "all")])
  _ = record.log(on_highway(10, :receive(3)), day(10))
  expect record.log(on_highway(9, reschedule(3, 99)), day(11)) fails :dated_before(_)
  expect deadlines.list(record.office).map(item => item.due) == [day(40)]
}

test "a void doesn't make the office's own due date the agency's" {
  var record = record_after([raise(:survey, "all"), :receive(3), reschedule(3, 99)])
  expect record.log(void(6, 4), day(6)) fails :depended_on(5)
}

test "a void can't take away a review that was rescheduled, and names the first entry in its way" {
  var record = record_after([
    submit("Pad", "A", "1m"),
    object(3, "all"),
    submit("Pad", "A", "1m"),
    reschedule(5, 99),
    :close(4),
  ])
  expect record.log(void(6, 4), day(9)) fails :depended_on(6)
  _ = record.log(void(6, 6), day(9))
  expect record.log(void(6, 4), day(9)) fails :depended_on(7)
}

fn expect_too_early(arguments: Str, earliest: Str) {
  expect_refusal(arguments, "the date can't be before {earliest}, when what it follows happened")
}

// The survey request in entry 4 was extended on 12-20.
fn with_extended_survey(scene: fn()) {
  with_highway(() => {
    on("10-01", "submit Highway Line=A1@1m")
    on("10-02", "raise Highway survey --area Line")
    on("12-20", "reschedule Highway 4 2027-03-01")
    scene()
  })
}

test "an older extension doesn't replace a newer one, unless the turn has passed" with scenarios {
  with_extended_survey(() => {
    expect_too_early("reschedule Highway 4 2026-12-25 --on 2026-11-20", "2026-12-20")
    expect_too_early("reschedule Highway 3 2026-12-25 --on 2026-09-01", "2026-10-01")
    expect consult("summary Highway").contains("due from the agency by 2027-03-01")

    on("12-20", "reschedule Highway 4 2027-02-01")
    on("12-10", "receive Highway 4")
    expect due()[1] == "2027-01-09 in 2 days office Highway Line 4 review the survey report"
    on("12-15", "reschedule Highway 4 2027-01-20")
    expect due()[1] == "2027-01-20 in 13 days office Highway Line 4 review the survey report"
  })
}

test "a rescheduling that's too early in two ways is told the later date" with scenarios {
  with_extended_survey(() => {
    on("10-05", "reschedule Highway 3 2026-12-01")
    expect_too_early("reschedule Highway 3 2026-12-25 --on 2026-09-01", "2026-10-05")
    expect_too_early("reschedule Highway 4 2026-12-25 --on 2026-09-01", "2026-12-20")
  })
}

// This says nothing of which are refused, and only reads the list.
test "in any order of logging, each deadline is the one in its newest letter" (
  letters: List<(Bool, u8)>,
) {
  kind = each(Kind.survey, Kind.information, Kind.discovery)
  var record = record_after([submit("Pad", "A", "1m"), raise(kind, "Pad")])
  var newest = Map<Int, Int>()
  for (is_for_plans, sent) in letters {
    // Entry n is on day n, and each letter gives 100 days from its own date.
    (entry, on) = (if is_for_plans { 3 } else { 4 }, Int(sent) % 16)
    if on >= entry { newest[entry] = max(on, newest.get(entry) else on) }
    _ = record.log(on_highway(on, reschedule(entry, on + 100)), day(20)) catch :dated_before(_) {}
    for item in deadlines.list(record.office) {
      if newest.get(item.entry) is some(latest) {
        expect item.due == day(latest + 100)
      } else {
        expect item.due < day(100)
      }
    }
  }
}
