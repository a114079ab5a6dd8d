// Short ways for tests to run the real main on a simulated machine. Today is 2027-01-07.
import server/scenarios { CommandResult, read_file, run_command }
import ./main

pub fn command(arguments: Str) -> Text { "office.json --today 2027-01-07 {arguments}" }

// Runs a command that has to succeed, and returns what it prints.
pub fn consult(arguments: Str, input: Str = "") -> Text {
  ran = run_command(command(arguments), input: input)
  expect ran.stderr == "" and ran.exit_code == 0
  ran.stdout
}

// Logs an entry that's dated in 2026.
pub fn on(month_and_day: Str, arguments: Str) {
  _ = consult("{arguments} --on 2026-{month_and_day}")
}

pub const usual_periods = "--review 30 --information 14 --survey 60 --discovery 2"

// Entry 1 sets the periods and entry 2 adds Highway, so the scene's first entry is number 3.
pub fn with_highway(scene: fn()) {
  scenarios.run(main.main, autostart: false, () => {
    _ = consult("init {usual_periods}")
    _ = consult("add Highway --agency DOT")
    scene()
  })
}

// Each command ends with this code, and leaves the record as it was.
pub fn expect_exit_code(exit_code: u8, commands: [Str]) {
  before = read_file("office.json")
  for arguments in commands {
    expect run_command(command(arguments)).exit_code == exit_code
  }

  expect read_file("office.json") == before
}

// The command is refused in just these words, and leaves the record as it was.
pub fn expect_refusal(arguments: Str, reason: Str) {
  before = read_file("office.json")
  expect run_command(command(arguments))
    == CommandResult { exit_code: 1, stderr: "consult: {reason}\n" }
  expect read_file("office.json") == before
}

// A report's lines, with one space between words.
pub fn rows(report: Str) -> List<Text> {
  consult(report).lines().map(line => line.words().list().join(" "))
}

// The deadline list's rows.
pub fn due() -> List<Text> {
  lines = rows("deadlines")
  expect (lines.size == 1) == (lines[0] == "No deadlines are running.")
  copy lines[1..]
}

pub fn stopped_areas() -> List<Text> {
  rows("status Highway")
    .filter_map(row => row.strip_suffix(": WORK STOPPED").map(area => copy area))
}

// What the agency's summary says under an area's name.
pub fn told(area: Str, project: Str = "Highway") -> List<Text> {
  section_of(consult("summary '{project}'"), area)
}

pub fn section_of(summary: Str, area: Str) -> List<Text> {
  (_, some(rest)) = summary.cut_text("Area: {area}\n") else panic("the summary has every area")
  rest.cut_text("\n\n").0.lines().map(line => copy line.trim())
}

pub const under_review = "Under review. The tribe has not agreed to the area as now planned."
pub const not_agreed = "The tribe has not agreed to the area as now planned."

// Logs the tribe's answer for the area called Line. `limit` is options such as "--plots A1".
pub fn agree_to_line(month_and_day: Str, submission: Int, limit: Str = "") {
  on(month_and_day, "agree Highway {submission} --area Line {limit} --by THPO")
}

pub fn object_to_line(month_and_day: Str, submission: Int, limit: Str = "") {
  on(month_and_day, "object Highway {submission} --area Line {limit} --by THPO")
}
