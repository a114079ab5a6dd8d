// These tests run the real main on a simulated machine.
import server/scenarios {
  CommandResult, check_all_or_nothing, check_concurrent, read_file, run_command, write_file,
}

fn command(arguments: Str) -> Text { "office.json --today 2027-03-01 {arguments}" }

// Runs a command that has to succeed, and returns what it prints.
fn consult(arguments: Str, input: Str = "") -> Text {
  ran = run_command(command(arguments), input: input)
  expect ran.stderr == "" and ran.exit_code == 0
  ran.stdout
}

const periods = "--review 30 --information 14 --survey 60 --discovery 2"

// Entry 3 submits Pad and Road.
fn with_highway(scene: fn()) {
  scenarios.run(main, autostart: false, () => {
    _ = consult("init {periods}")
    _ = consult("add H9 --agency 'State DOT'")
    _ = consult("submit H9 Pad=a,b@1m 'Road = C @ 18 in' --on 2027-01-04")
    scene()
  })
}

test "a revision's receipt shows what it reopened" with scenarios {
  with_highway(() => {
    _ = consult("agree H9 3 --all --by THPO --on 2027-01-20")
    expect consult("submit H9 Pad=A,B@2m") == """
      Logged entry 5. Submission: Pad on A, B to 2 m
      Pad: under review
        A, B to 1 m (submission 3): agreed on 2027-01-20
        A, B below 1 m to 2 m (submission 5): review due 2027-03-31

      """
  })
}

test "each command logs its own kind of entry" with scenarios {
  with_highway(() => {
    for arguments in [
      "periods --review 1 --information 2 --survey 3 --discovery 4",
      "reschedule H9 3 2027-04-01",
      "object H9 3 --area road --by Council --public 'Move it.'",
      "raise H9 survey --area Pad --area Road",
      "receive H9 7",
      "raise H9 discovery --all",
      "respond H9 9",
      "close H9 9",
      "void H9 11",
      "submit H9 --withdraw Road",
    ] {
      _ = consult(arguments)
    }

    expect consult("history H9").lines()[3..] == [
      "3. 2027-01-04 (logged 2027-03-01) Submission: Pad on A, B to 1 m; Road on C to 18 in",
      "5. 2027-03-01 Entry 3 is now due 2027-04-01",
      "6. 2027-03-01 Objection to submission 3 (road), by Council",
      "  Public: Move it.",
      "7. 2027-03-01 Survey request (Pad, Road)",
      "8. 2027-03-01 Material received for entry 7",
      "9. 2027-03-01 Unexpected discovery (all areas)",
      "10. 2027-03-01 Responded to entry 9",
      "11. 2027-03-01 [VOID] Entry 9 closed",
      "12. 2027-03-01 Entry 11 voided",
      "13. 2027-03-01 Submission: Road withdrawn",
    ]
    expect consult("deadlines").lines()[1..].map(line => line[..10]) == ["2027-03-02", "2027-04-01"]
    expect consult("status").contains("2 WORK STOPPED")
  })
}

test "confidential text on any entry reaches staff, and never the summary" with scenarios {
  with_highway(() => {
    for at, arguments in [
      "add Pipeline --agency Corps",
      "submit H9 Pad=A@2m",
      "agree H9 3 --all --by THPO",
      "object H9 5 --all --by THPO --public 'Too deep.'",
      "raise H9 stop-work --area Pad",
      "raise H9 information --all",
      "receive H9 9",
    ] {
      expect not consult("{arguments} --confidential secret{at}").contains("secret")
    }

    _ = consult("raise H9 concern --area Pad --confidential -", input: "a secret spring\n")
    expect consult("status H9").contains("CONFIDENTIAL: a secret spring\n")
    expect consult("history H9").count("CONFIDENTIAL: secret") == 6
    expect consult("summary H9").contains("> Too deep.")
    expect not consult("summary H9").contains("secret")
  })
}

test "the history with no project has the periods alone, and their confidential text"
    with scenarios {
  with_highway(() => {
    _ = consult("raise H9 survey --all --confidential 'A camp.'")
    longer = periods.replace("30", "45")
    _ = consult("periods {longer} --on 2026-12-20 --confidential 'Council resolution 12'")
    expect consult("history") == """
      STAFF ONLY. This may hold confidential text. Don't send it to the agency.

      1. 2027-03-01 Periods in days: review 30, information 14, survey 60, discovery 2
      5. 2026-12-20 (logged 2027-03-01) Periods in days: review 45, information 14, survey 60, discovery 2
        CONFIDENTIAL: Council resolution 12

      """
    expect not (consult("history H9") + consult("summary H9")).contains("resolution")
  })
}

test "a refusal exits with 1, a mistyped command with 2, and neither touches the record"
    with scenarios {
  with_highway(() => {
    before = read_file("office.json")
    expect run_command(command("agree H9 3 --area Pit --by THPO"))
      == CommandResult { exit_code: 1, stderr: "consult: the project has no area called Pit\n" }
    for arguments in ["summary H8", "submit H9", "submit H9 Pad=A@1m --on 2072-03-01"] {
      expect run_command(command(arguments)).exit_code == 1
    }

    for arguments in [
      "init {periods}",
      "agree H9 3 --by THPO",
      "agree H9 3 --all",
      "agree H9 3 --all --area Pad --by THPO",
      "submit H9 Pad=A@1",
      "submit H9 Pad=A,,B@1m",
      "summary H9 --on 2027-01-01",
    ] {
      expect run_command(command(arguments)).exit_code == 2
    }

    expect read_file("office.json") == before
  })
}

test "plans that run together aren't logged as one area at one depth" with scenarios {
  plans = each("Pad=A@3m,B@1m", "Pad=A,B@3m,Pit=D@1m", "'Pad=A@3m Pit=D@1m'", "Pad=A,D,Pit=E@1m")
  with_highway(() => {
    before = read_file("office.json")
    expect run_command(command("submit H9 {plans}")).exit_code == 2
    expect read_file("office.json") == before
  })
}

test "an option that's given twice is refused, so that neither value is lost" with scenarios {
  arguments = each(
    "raise H9 concern --all --confidential one --confidential two",
    "--confidential one raise H9 concern --all --confidential two",
    "raise H9 condition --all --public one --public two",
    "agree H9 3 --all --by One --by Two",
  )
  with_highway(() => {
    before = read_file("office.json")
    expect run_command(command(arguments)).exit_code == 2
    expect read_file("office.json") == before
  })
}

test "a missing or damaged record is reported, and never replaced by an empty one" with scenarios {
  scenarios.run(main, autostart: false, () => {
    add = command("add H9 --agency DOT")
    expect run_command(add) == CommandResult {
      exit_code: 2,
      stderr: "consult: \"office.json\": no such file or folder\n",
    }

    expect read_file("office.json") is none
    write_file("office.json", "\{\"entries\": [")
    expect run_command(add).exit_code == 2
    expect read_file("office.json") == "\{\"entries\": ["
  })
}

// This has a dotless i with a hook under it, as Dene languages are often written.
const dene_label = "T\u{142}\u{131}\u{328}ch\u{1eb}"

test "a plot with a dotless i is the same plot once it's been saved" with scenarios {
  with_highway(() => {
    _ = consult("submit H9 Pit={dene_label}@1m")
    _ = consult("raise H9 stop-work --area Pit")
    expect consult("submit H9 Site={dene_label}@1m").contains("Site: WORK STOPPED")
  })
}

test "a plot that's listed in small letters and in capitals leaves the record readable"
    with scenarios {
  with_highway(() => {
    capitals = "T\u{141}\u{12e}CH\u{1ea}"
    _ = consult("submit H9 Pit={dene_label},{capitals}@1m")
    expect consult("deadlines").contains("review {capitals} to 1 m")
  })
}

test "a pasted label doesn't escape a stop" with scenarios {
  with_highway(() => {
    _ = consult("submit H9 'Pit=Lot 1@1m' --on 2026-11-02")
    _ = consult("raise H9 discovery --area Pit --on 2026-11-03")
    pasted = "'East=Lot  1@1m' 'West=Lot\u{a0}1@1m' 'North=Lot 1\u{200b}@1m' South=Lot1@1m"
    _ = consult("submit H9 {pasted} --on 2026-11-04")
    summary = consult("summary H9")
    for area in ["East", "West", "North"] {
      expect summary.contains("""
        Area: {area}
          Work must stop. It may not resume until the office says so.
          - LOT 1 to 1 m (
        """)
    }

    expect summary.contains("Area: South\n  Under review.")
    expect run_command(command("submit H9 'Yard=\u{200b}@1m'")).exit_code == 2
  })
}

// Pad grows onto A2 by entry 4, and is stopped by entry 5. A2 is then split off as East and agreed.
fn with_split_stop(scene: fn()) {
  scenarios.run(main, autostart: false, () => {
    for arguments in [
      "init {periods}",
      "add H9 --agency DOT",
      "submit H9 Pad=A1@1m --on 2026-10-01",
      "submit H9 Pad=A1,A2@11m --on 2026-10-05",
      "raise H9 discovery --area Pad --on 2026-10-10",
      "submit H9 Pad=A1@1m East=A2@1m --on 2026-10-12",
      "agree H9 6 --all --by THPO --on 2026-10-20",
    ] {
      _ = consult(arguments)
    }

    scene()
  })
}

test "a void that would lift a stop is refused, and names the area and the matter" with scenarios {
  with_split_stop(() => {
    before = read_file("office.json")
    expect run_command(command("void H9 4")) == CommandResult {
      exit_code: 1,
      stderr: "consult: that would release East from the matter in entry 5. If you mean it, void "
        + "with --release\n",
    }

    expect read_file("office.json") == before
  })
}

test "a void with --release lifts the stop, and its receipt says so" with scenarios {
  with_split_stop(() => {
    expect consult("void H9 4 --release")
      == "Logged entry 8. Entry 4 voided\nReleased East from the matter in entry 5\n"
    expect consult("summary H9").contains("Area: Pad\n  Work must stop.")
    expect consult("summary H9").contains("Area: East\n  Agreed.\n")
  })
}

test "--release makes no difference to any other void" with scenarios {
  entry = each(1..=7)
  if entry == 4 { return }
  with_split_stop(() => {
    before = read_file("office.json") else panic("the record was started")
    plain = (run_command(command("void H9 {entry}")), read_file("office.json"))
    write_file("office.json", before)
    expect (run_command(command("void H9 {entry} --release")), read_file("office.json")) == plain
  })
}

table Concurrent | arguments: Str {
  stop           | "raise H9 stop-work --area Pad"
  agree          | "agree H9 3 --all --by THPO"
  void           | "void H9 3"
  archive        | "archive H9"
  summary        | "summary H9"
}

test "two commands at once act as if one ran after the other" with scenarios {
  set_time_limit(120s)
  first = each(Concurrent.all)
  second = each(Concurrent.all)
  with_highway(() => check_concurrent(command(first.arguments), command(second.arguments)))
}

test "whatever fails, an entry is logged whole or not at all" with scenarios {
  with_highway(() => {
    check_all_or_nothing(command("raise H9 stop-work --area Pad"), reads: [command("history H9")])
  })
}
