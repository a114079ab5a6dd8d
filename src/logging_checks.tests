// Which refusal is given, when an entry could be refused in more than one way.
import server/scenarios
import ./extent { Limit }
import ./helpers { day, listed, on_highway, raise, record_after, reply, reschedule, submit, void }
import ./record { Damaged, saved_with }
import ./scenes { consult, expect_refusal, on, with_highway }

test "an entry can't be dated after the day that it's logged" {
  var record = record_after([])
  expect record.log(on_highway(6, submit("Pad", "A", "1m")), day(5)) fails :in_the_future(_)
  expect record.log(on_highway(5, submit("Pad", "A", "1m")), day(5)) == 3
}

test "a date in the future is refused first, and a date that's too early last" with scenarios {
  with_highway(() => {
    on("10-01", "submit Highway Pad=A1@1m")
    agreement = "agree Highway 3 --area Pad --except A1 --by THPO"
    expect_refusal("{agreement} --on 2026-09-01", "that leaves no plot")
    expect_refusal("{agreement} --on 2027-02-01", "2027-02-01 is in the future")

    on("10-10", "agree Highway 3 --all --by THPO")
    expect_refusal(
      "reschedule Highway 3 2026-12-01 --on 2026-09-01",
      "entry 3 has no deadline running in this project",
    )
  })
}

test "an empty list of plots is refused after a date that's too early, and on loading too" {
  var record = record_after([submit("Pad", "A", "1m")])
  to_nothing = Reply { ..reply(3, "Pad"), limit: Limit { plots: :only(listed("")) } }
  expect record.log(on_highway(2, :agree(to_nothing)), day(4)) fails :dated_before(_)

  entry = on_highway(4, :agree(to_nothing))
  expect record.log(entry, day(4)) fails :no_plots_left
  expect Record.from_json(saved_with(record, [entry])) fails Damaged {
    reason: "entry 4: that leaves no plot",
  }
}

test "a rescheduling's project is looked for before the office's periods" {
  var record = Record.new()
  expect record.log(on_highway(1, reschedule(3, 9)), day(1)) fails :no_such_project(_)
}

test "a void is told of an entry that depends on it before what it would release" with scenarios {
  with_highway(() => {
    on("10-01", "submit Highway Pad=A1@1m")
    on("10-05", "submit Highway Pad=A1,A2@1m")
    on("10-10", "raise Highway discovery --area Pad")
    on("10-12", "submit Highway Pad=A1@1m East=A2@1m")
    on("10-20", "agree Highway 4 --all --by THPO")
    for arguments in ["void Highway 4", "void Highway 4 --release"] {
      expect_refusal(arguments, "entry 7 depends on that one, and would have to be voided first")
    }

    _ = consult("void Highway 7")
    expect_refusal(
      "void Highway 4",
      "that would release East from the matter in entry 5. If you mean it, void with --release",
    )
  })
}

test "a void of an arrival is told of its later due date, unless that has been voided" {
  var record =
    record_after([raise(:survey, "all"), :receive(3), reschedule(3, 99), reschedule(3, 98)])
  expect record.log(void(9, 4), day(9)) fails :depended_on(5)
  _ = record.log(void(9, 5), day(9))
  expect record.log(void(9, 4), day(9)) fails :depended_on(6)
  _ = record.log(void(9, 6), day(9))
  expect record.log(void(9, 4), day(9)) == 9
  expect record.log(void(9, 4), day(9)) fails :already_voided(4)
}
