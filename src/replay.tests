// Voiding an entry. See releases.tests for the voids that would free an area from a matter.
import ./entry { NewProject }
import ./helpers { day, name, on_highway, raise, record_after, reply, submit, void }
import ./record { Record }
import ./standing { Standing, standing_of }

fn Record.pad(self) -> Standing {
  highway = @office.project(name("Highway 9"))
  standing_of(highway, highway.area(name("Pad")))
}

test "an agreement that was logged in error can be taken back, and stays in the record" {
  var record = record_after([submit("Pad", "A", "1m"), :agree(reply(3, "Pad"))])
  _ = record.log(void(20, 4), day(20))
  expect record.pad() == :under_review and record.lines.size == 5
  expect Record.from_json(record.to_json()) == record
}

test "voiding a close puts the stop back" {
  var record = record_after([submit("Pad", "A", "1m"), raise(:stop_work, "Pad"), :close(4)])
  _ = record.log(void(20, 5), day(20))
  expect record.pad() == :stopped
}

test "an agreement never slides from a voided submission to another" {
  var record =
    record_after([submit("Pad", "A", "1m"), submit("Pad", "A", "9m"), :agree(reply(3, "Pad"))])
  before = copy record
  expect record.log(void(20, 3), day(20)) fails :depended_on(5)
  expect record == before
  _ = record.log(void(20, 5), day(20))
  _ = record.log(void(20, 3), day(20))
  expect record.log(on_highway(20, :agree(reply(3, "Pad"))), day(20)) fails :no_such_submission(3)
}

test "only an earlier entry of that project can be voided, and only once" {
  var record = record_after([submit("Pad", "A", "1m")])
  expect record.log(void(20, each(Int.min_value(), 0, 1, 4, 5)), day(20)) fails :not_voidable(_)
  expect record.log(void(20, 3, "Pipeline"), day(20)) fails :not_voidable(3)
  _ = record.log(void(20, 3), day(20))
  expect record.log(void(20, 3), day(20)) fails :already_voided(3)
  expect record.log(void(20, 4), day(20)) fails :not_voidable(4)
}

test "a project that was added in error can be added again" {
  var record = record_after([])
  _ = record.log(void(20, 2), day(20))
  again = NewProject { name: name("Highway 9"), agency: name("County Roads") }
  _ = record.log(Entry { on: day(20), event: :add_project(again) }, day(20))
  expect record.office.project(name("Highway 9")).agency == name("County Roads")
}
