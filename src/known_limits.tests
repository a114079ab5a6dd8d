// Some of the known limits that README.md lists. They stay until the owner decides otherwise.
import server/scenarios
import ./scenes {
  consult, due, expect_refusal, not_agreed, on, rows, told, usual_periods, with_highway,
}

test "an objection takes back no agreement to the same ground under another name" with scenarios {
  with_highway(() => {
    on("10-01", "submit Highway Pad=A1@1m")
    on("10-10", "agree Highway 3 --all --by THPO")
    on("10-15", "submit Highway Road=A1@1m")
    on("10-20", "object Highway 5 --all --by THPO")
    expect rows("status")[1..] == ["Highway DOT 1 2 objection"]

    on("10-25", "close Highway 6")
    expect told("Pad")[0] == "Agreed." and told("Road")[0] == not_agreed
    expect consult("deadlines") == "No deadlines are running.\n"
  })
}

test "new periods apply to older paperwork, until it's rescheduled" with scenarios {
  with_highway(() => {
    _ = consult("periods {usual_periods.replace("30", "45")} --on 2027-01-05")
    on("12-01", "submit Highway Pad=A1@1m")
    expect due() == ["2027-01-15 in 8 days office Highway Pad 4 review A1 to 1 m"]

    _ = consult("reschedule Highway 4 2026-12-31")
    expect due() == ["2026-12-31 OVERDUE 7 days office Highway Pad 4 review A1 to 1 m"]
  })
}

test "older plans that are voided lose their deadline, and can't be logged again" with scenarios {
  with_highway(() => {
    on("10-01", "submit Highway Pad=A1@10m")
    on("11-01", "submit Highway Pad=A1@2m")
    expect due() == ["2026-10-31 OVERDUE 68 days office Highway Pad 3 review A1 to 2 m"]

    _ = consult("void Highway 3")
    expect due() == ["2026-12-01 OVERDUE 37 days office Highway Pad 4 review A1 to 2 m"]
    expect_refusal(
      "submit Highway Pad=A1@1m --on 2026-10-01",
      "the date can't be before 2026-11-01, when what it follows happened",
    )
  })
}

test "a withdrawn area isn't called withdrawn while a request holds it" with scenarios {
  with_highway(() => {
    on("10-01", "submit Highway Pad=A1@1m")
    on("10-05", "submit Highway --withdraw Pad")
    on("10-10", "raise Highway information --all")
    expect rows("status")[1..] == ["Highway DOT 1 1 information needed"]
    expect told("Pad") == [
      "A request for information is open. The area is not cleared.",
      "- Open: Request for information of 2026-10-10",
    ]

    on("10-12", "close Highway 5")
    expect told("Pad") == ["Withdrawn from the project. No work here is agreed."]
  })
}
