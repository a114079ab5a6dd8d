import ./entry { Mistake, NewProject }
import ./helpers { day, name, on_highway, raise, record_after, reply, submit }
import ./record { Record }
import ./standing { Standing, standing_of }

fn Record.void(edit self, number: Int, project: Str = "Highway 9") {
  mistake = Mistake { project: name(project), entry: number }
  _ = @log(Entry { on: day(20), event: :void(mistake) }, day(20))
}

fn Record.pad(self) -> Standing {
  highway = @office.project(name("Highway 9"))
  standing_of(highway, highway.area(name("Pad")))
}

test "an agreement that was logged in error can be taken back, and stays in the record" {
  var record = record_after([submit("Pad", "A", "1m"), :agree(reply(3, "Pad"))])
  record.void(4)
  expect record.pad() == :under_review and record.lines.size == 5
  expect Record.from_json(record.to_json()) == record
}

test "voiding a close puts the stop back" {
  var record = record_after([submit("Pad", "A", "1m"), raise(:stop_work, "Pad"), :close(4)])
  record.void(5)
  expect record.pad() == :stopped
}

test "an agreement never slides from a voided submission to another" {
  var record =
    record_after([submit("Pad", "A", "1m"), submit("Pad", "A", "9m"), :agree(reply(3, "Pad"))])
  before = copy record
  expect record.void(3) fails :depended_on(5)
  expect record == before
  record.void(5)
  record.void(3)
  expect record.log(on_highway(20, :agree(reply(3, "Pad"))), day(20)) fails :no_such_submission(3)
}

test "only an earlier entry of that project can be voided, and only once" {
  var record = record_after([submit("Pad", "A", "1m")])
  expect record.void(each(Int.min_value(), 0, 1, 4, 5)) fails :not_voidable(_)
  expect record.void(3, "Pipeline") fails :not_voidable(3)
  record.void(3)
  expect record.void(3) fails :already_voided(3)
  expect record.void(4) fails :not_voidable(4)
}

test "a project that was added in error can be added again" {
  var record = record_after([])
  record.void(2)
  again = NewProject { name: name("Highway 9"), agency: name("County Roads") }
  _ = record.log(Entry { on: day(20), event: :add_project(again) }, day(20))
  expect record.office.project(name("Highway 9")).agency == name("County Roads")
}
