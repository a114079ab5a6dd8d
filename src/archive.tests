// Archiving a project, and bringing it back.
import server/scenarios
import ./scenes { consult, due, expect_exit_code, expect_refusal, on, rows, with_highway }

// Pad is submitted by entry 3 and agreed by entry 4, and entry 5 archives Highway.
fn with_archived_highway(scene: fn()) {
  with_highway(() => {
    on("10-01", "submit Highway Pad=A1@1m")
    on("10-10", "agree Highway 3 --all --by THPO")
    summary = consult("summary Highway")
    expect consult("archive Highway --on 2026-12-01") == "Logged entry 5. Project archived\n"
    expect consult("summary Highway") == summary
    scene()
  })
}

const columns = "Project Agency Open matters Areas"

fn heading() -> Text { consult("status Highway").lines()[2] }

test "staff still see all of an archived project, and the agency sees no trace of the archiving"
    with scenarios {
  with_highway(() => {
    on("10-01", "submit Highway Pad=A1@1m")
    on("10-20", "submit Highway --withdraw Pad")
    on("11-01", "archive Highway --confidential 'Funding fell through'")
    expect consult("status Highway").lines()[2..]
      == ["Highway (DOT), archived on 2026-11-01", "", "Pad: withdrawn"]
    expect consult("history Highway").ends_with("""
      5. 2026-11-01 (logged 2027-01-07) Project archived
        CONFIDENTIAL: Funding fell through

      """)
    summary = consult("summary Highway").lower_ascii()
    expect not summary.contains("funding") and not summary.contains("archived")
  })
}

test "a void brings a project back, and it can be archived again" with scenarios {
  with_archived_highway(() => {
    summary = consult("summary Highway")
    expect consult("void Highway 5") == "Logged entry 6. Entry 5 voided\n"
    expect heading() == "Highway (DOT)" and consult("summary Highway") == summary
    expect rows("status") == [columns, "Highway DOT 0 1 agreed"]
    expect rows("status --archived") == [columns]

    on("12-20", "archive Highway")
    expect heading() == "Highway (DOT), archived on 2026-12-20"
  })
}

test "an archived project keeps its name and its entries, and isn't archived twice" with scenarios {
  with_highway(() => {
    on("12-01", "archive Highway")
    for (arguments, reason) in [
      ("archive highway", "highway has already been archived"),
      ("archive Nowhere", "there's no project called Nowhere"),
      ("add HIGHWAY --agency DOT", "there's already a project called HIGHWAY"),
      ("void Highway 2", "entry 3 depends on that one, and would have to be voided first"),
      ("void Nowhere 3", "this project has no entry 3 that can be voided"),
    ] {
      expect_refusal(arguments, reason)
    }

    expect_exit_code(2, ["status Highway --archived"])
  })
}

test "late paperwork is logged with no extra step, and the project stays archived" with scenarios {
  with_archived_highway(() => {
    expect consult("agree Highway 3 --all --by THPO --on 2026-10-15").starts_with("Logged entry 6.")
    expect consult("summary Highway")
      .contains("A1 to 1 m (received 2026-10-01): agreed on 2026-10-15\n")
    expect heading() == "Highway (DOT), archived on 2026-12-01"
  })
}

test "the everyday status counts an archived project, and --archived lists it alone"
    with scenarios {
  with_archived_highway(() => {
    highway = """
      Project  Agency  Open matters  Areas
      Highway  DOT     0             1 agreed

      """
    expect consult("status") == "Project  Agency  Open matters  Areas\nArchived, and not shown: 1\n"
    expect consult("status --archived") == highway

    _ = consult("add Pipe --agency Corps")
    on("12-14", "submit Pipe Line=B1@2m")
    expect rows("status") == [columns, "Pipe Corps 0 1 under review", "Archived, and not shown: 1"]
    expect consult("status --archived") == highway
    expect due() == ["2027-01-13 in 6 days office Pipe Line 7 review B1 to 2 m"]
  })
}

test "archived projects are listed in the order that they were added" with scenarios {
  with_highway(() => {
    for project in ["Pipe", "Dam"] { _ = consult("add {project} --agency Corps") }
    on("11-01", "archive DAM")
    on("12-01", "archive Highway")
    expect rows("status") == [columns, "Pipe Corps 0 none", "Archived, and not shown: 2"]
    expect rows("status --archived") == [columns, "Highway DOT 0 none", "Dam Corps 0 none"]
  })
}

const no_deadlines = "No deadlines are running.\n"

test "an archived project's requests to the agency leave the deadline list, until a void"
    with scenarios {
  kind = each("survey", "information")
  with_highway(() => {
    _ = consult("add Pipe --agency Corps")
    on("11-01", "raise Pipe {kind} --all")
    pipe_alone = consult("deadlines")
    on("11-02", "raise Highway {kind} --all")
    both = consult("deadlines")
    expect pipe_alone.contains("Pipe") and both.contains("Highway")

    on("12-01", "archive Highway")
    expect consult("deadlines") == pipe_alone
    expect consult("status Highway").contains(", due from the ")
    _ = consult("void Highway 6")
    expect consult("deadlines") == both
  })
}

test "archiving doesn't hide a review that the office owes, until the plans are withdrawn"
    with scenarios {
  with_highway(() => {
    on("10-01", "submit Highway Pad=A1@1m")
    on("12-01", "archive Highway")
    expect due() == ["2026-10-31 OVERDUE 68 days office Highway Pad 3 review A1 to 1 m"]
    expect rows("status") == [columns, "Archived, and not shown: 1"]
    on("12-02", "submit Highway --withdraw Pad")
    expect consult("deadlines") == no_deadlines
  })
}

test "a review that's owed only after the archiving is listed too" with scenarios {
  (arguments, row) = each(
    ("submit Highway Road=B1@1m", "2027-02-06 in 30 days office Highway Road 7 review B1 to 1 m"),
    ("void Highway 4", "2026-10-31 OVERDUE 68 days office Highway Pad 3 review A1 to 1 m"),
    ("receive Highway 6", "2027-02-06 in 30 days office Highway Pad 6 review the survey report"),
  )
  with_archived_highway(() => {
    on("11-01", "raise Highway survey --area Pad")
    expect consult("deadlines") == no_deadlines
    _ = consult(arguments)
    expect due() == [row]
  })
}

// Entry 6 is a discovery, and entry 7 a survey request.
fn with_late_discovery(scene: fn()) {
  with_archived_highway(() => {
    _ = consult("raise Highway discovery --area Pad --on 2027-01-02")
    _ = consult("raise Highway survey --area Pad --on 2027-01-03")
    scene()
  })
}

const stopped_row = "Highway DOT 2 1 WORK STOPPED"

test "a discovery in an archived project is on both everyday lists" with scenarios {
  with_late_discovery(() => {
    expect due() == ["2027-01-04 OVERDUE 3 days office Highway Pad 6 respond to the discovery"]
    expect rows("status") == [columns, stopped_row]
    expect rows("status --archived") == [columns, stopped_row]
  })
}

test "an archived project stays in the everyday status until its discovery is closed"
    with scenarios {
  with_late_discovery(() => {
    _ = consult("respond Highway 6")
    expect consult("deadlines") == no_deadlines
    expect rows("status") == [columns, stopped_row]

    _ = consult("close Highway 6")
    expect rows("status") == [columns, "Archived, and not shown: 1"]
    _ = consult("void Highway 9")
    expect rows("status") == [columns, stopped_row]
  })
}

test "a stopped project that's archived has its usual place, and isn't counted" with scenarios {
  with_highway(() => {
    for project in ["Pipe", "Dam"] { _ = consult("add {project} --agency Corps") }
    on("11-01", "raise Highway stop-work --all")
    for project in ["Highway", "Dam"] { on("12-01", "archive {project}") }
    expect rows("status")
      == [columns, "Highway DOT 1 none", "Pipe Corps 0 none", "Archived, and not shown: 1"]
    expect rows("status --archived") == [columns, "Highway DOT 1 none", "Dam Corps 0 none"]
  })
}
