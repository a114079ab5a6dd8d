// The command itself: its arguments, its exit codes and its file.
import server/scenarios {
  CommandResult, check_all_or_nothing, check_concurrent, read_file, run_command, write_file,
}
import ./scenes {
  command, consult, due, expect_exit_code, expect_refusal, usual_periods, with_highway,
}

// Entry 3 submits Pad and Road.
fn with_pad_and_road(scene: fn()) {
  with_highway(() => {
    _ = consult("submit Highway Pad=a,b@1m 'Road = C @ 18 in' --on 2027-01-04")
    scene()
  })
}

test "each command logs its own kind of entry" with scenarios {
  with_pad_and_road(() => {
    for arguments in [
      "periods --review 1 --information 2 --survey 3 --discovery 4",
      "reschedule Highway 3 2027-04-01",
      "object Highway 3 --area road --by Council --public 'Move it.'",
      "raise Highway survey --area Pad --area Road",
      "receive Highway 7",
      "raise Highway discovery --all",
      "respond Highway 9",
      "close Highway 9",
      "void Highway 11",
      "submit Highway --withdraw Road",
    ] {
      _ = consult(arguments)
    }

    expect consult("history Highway").lines()[3..] == [
      "3. 2027-01-04 (logged 2027-01-07) Submission: Pad on A, B to 1 m; Road on C to 18 in",
      "5. 2027-01-07 Entry 3 is now due 2027-04-01",
      "6. 2027-01-07 Objection to submission 3 (road), by Council",
      "  Public: Move it.",
      "7. 2027-01-07 Survey request (Pad, Road)",
      "8. 2027-01-07 Material received for entry 7",
      "9. 2027-01-07 Unexpected discovery (all areas)",
      "10. 2027-01-07 Responded to entry 9",
      "11. 2027-01-07 [VOID] Entry 9 closed",
      "12. 2027-01-07 Entry 11 voided",
      "13. 2027-01-07 Submission: Road withdrawn",
    ]
    expect due().map(row => row[..10]) == ["2027-01-08", "2027-04-01"]
    expect consult("status").contains("2 WORK STOPPED")
  })
}

test "confidential text on any entry reaches staff, and never the summary" with scenarios {
  with_pad_and_road(() => {
    for at, arguments in [
      "add Pipeline --agency Corps",
      "submit Highway Pad=A@2m",
      "agree Highway 3 --all --by THPO",
      "object Highway 5 --all --by THPO --public 'Too deep.'",
      "raise Highway stop-work --area Pad",
      "raise Highway information --all",
      "receive Highway 9",
    ] {
      expect not consult("{arguments} --confidential secret{at}").contains("secret")
    }

    _ = consult("raise Highway concern --area Pad --confidential -", input: "a secret spring\n")
    expect consult("status Highway").contains("CONFIDENTIAL: a secret spring\n")
    expect consult("history Highway").count("CONFIDENTIAL: secret") == 6
    expect consult("summary Highway").contains("> Too deep.")
    expect not consult("summary Highway").contains("secret")
  })
}

test "the history with no project has the periods alone, and their confidential text"
    with scenarios {
  with_pad_and_road(() => {
    _ = consult("raise Highway survey --all --confidential 'A camp.'")
    longer = usual_periods.replace("30", "45")
    _ = consult("periods {longer} --on 2026-12-20 --confidential 'Council resolution 12'")
    expect consult("history") == """
      STAFF ONLY. This may hold confidential text. Don't send it to the agency.

      1. 2027-01-07 Periods in days: review 30, information 14, survey 60, discovery 2
      5. 2026-12-20 (logged 2027-01-07) Periods in days: review 45, information 14, survey 60, discovery 2
        CONFIDENTIAL: Council resolution 12

      """
    expect not (consult("history Highway") + consult("summary Highway")).contains("resolution")
  })
}

test "a refusal exits with 1, a mistyped command with 2, and neither touches the record"
    with scenarios {
  with_pad_and_road(() => {
    expect_refusal("agree Highway 3 --area Pit --by THPO", "the project has no area called Pit")
    expect_exit_code(1, ["summary H8", "submit Highway", "submit Highway Pad=A@1m --on 2072-03-01"])
    expect_exit_code(2, [
      "init {usual_periods}",
      "agree Highway 3 --by THPO",
      "agree Highway 3 --all",
      "agree Highway 3 --all --area Pad --by THPO",
      "submit Highway Pad=A@1",
      "submit Highway Pad=A,,B@1m",
      "summary Highway --on 2027-01-01",
    ])
  })
}

test "plans that run together aren't logged as one area at one depth" with scenarios {
  plans = each("Pad=A@3m,B@1m", "Pad=A,B@3m,Pit=D@1m", "'Pad=A@3m Pit=D@1m'", "Pad=A,D,Pit=E@1m")
  with_pad_and_road(() => expect_exit_code(2, ["submit Highway {plans}"]))
}

test "an option that's given twice is refused, so that neither value is lost" with scenarios {
  arguments = each(
    "raise Highway concern --all --confidential one --confidential two",
    "--confidential one raise Highway concern --all --confidential two",
    "raise Highway condition --all --public one --public two",
    "agree Highway 3 --all --by One --by Two",
  )
  with_pad_and_road(() => expect_exit_code(2, [arguments]))
}

test "a missing or damaged record is reported, and never replaced by an empty one" with scenarios {
  scenarios.run(main, autostart: false, () => {
    add = command("add Highway --agency DOT")
    expect run_command(add) == CommandResult {
      exit_code: 2,
      stderr: "consult: \"office.json\": no such file or folder\n",
    }

    expect read_file("office.json") is none
    write_file("office.json", "\{\"entries\": [")
    expect run_command(add).exit_code == 2
    expect read_file("office.json") == "\{\"entries\": ["
  })
}

table Concurrent | arguments: Str {
  stop           | "raise Highway stop-work --area Pad"
  agree          | "agree Highway 3 --all --by THPO"
  void           | "void Highway 3"
  archive        | "archive Highway"
  summary        | "summary Highway"
}

test "two commands at once act as if one ran after the other" with scenarios {
  set_time_limit(120s)
  first = each(Concurrent.all)
  second = each(Concurrent.all)
  with_pad_and_road(() => check_concurrent(command(first.arguments), command(second.arguments)))
}

test "whatever fails, an entry is logged whole or not at all" with scenarios {
  with_pad_and_road(() => {
    check_all_or_nothing(command("raise Highway stop-work --area Pad"), reads: [
      command("history Highway"),
    ])
  })
}
