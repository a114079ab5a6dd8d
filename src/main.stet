// consult RECORD COMMAND
//
// Drives the library from the command line. Only this module touches files or the clock.
import cli
import error
import io
import system
import time { Date }
import zone
import ./deadlines
import ./entry { Entry }
import ./options { Options, Report }
import ./receipt
import ./record { Record }
import ./refusal { Refusal, Release }
import ./staff

fn main() -> u8 {
  // A new record holds confidential text, so only its owner may read it until they say otherwise.
  system.private_file_modes()

  options = cli.read<Options>("consult", reject_repeats: true) catch e { return cli.report(e) }
  output = run(options) catch e {
    return match e {
      Refusal(:would_release(_)) => report_error(1, "{e}. If you mean it, void with --release")
      Refusal(refusal) => report_error(1, "{refusal}")
      else => report_error(2, "{e}")
    }
  }

  io.write_stdout(output) catch e {
    return report_error(3, "the command was carried out, but its output was lost: {e}")
  }

  0
}

fn report_error(exit_code: u8, message: Str) -> u8 {
  io.report(exit_code, "consult: {system.unquoted_line(message)}")
}

fn run(options: Options) -> Text {
  path = options.record.path()
  today = options.today else zone.local(system.time_zone()).to_local(Clock.now()).date
  on = options.on else today
  match options.command.request() {
    :start(periods) =>
      start(path, Entry { on, event: :set_periods(periods) }, today, confidential_text(options))
    :log(event) => {
      release = options.command is :void(_, _, given) and given.release
      log(path, Entry { on, event }, today, confidential_text(options), release)
    }
    :show(report) => {
      if options.on is not none or options.confidential is not none {
        fail error.other("--on and --confidential are for entries, and not for reports")
      }

      show(Record.from_json(io.read(path)), report, today)
    }
  }
}

// Standard input keeps the text out of the shell's history.
fn confidential_text(options: Options) -> Text {
  given = options.confidential else return ""
  if given != "-" { return given }
  io.read_stdin().into_text() else fail error.other("standard input isn't UTF-8")
}

fn start(path: Path, first: Entry, today: Date, confidential: Str) -> Text {
  var record = Record.new()
  number = record.log(first, today, confidential)
  io.save_new(path, record.to_json())
  receipt.write(record, number)
}

// Runs that log at the same time take turns, so that each sees the other's entry.
fn log(path: Path, entry: Entry, today: Date, confidential: Str, release: Bool) -> Text {
  var output = ""
  io.update(path, saved => {
    var record = Record.from_json(saved else fail io.error(path, :missing))
    var releases = List<Release>()
    number = record.log(entry, today, confidential) catch :would_release(named) {
      if not release { fail Refusal.would_release(named) }

      // The receipt names just what the refusal would have.
      releases = named
      record.log(entry, today, confidential, release: true)
    }

    output = receipt.write(record, number, releases)
    record.to_json().into_bytes()
  })

  output
}

fn show(record: Record, report: Report, today: Date) -> Text {
  match report {
    :deadlines => deadlines.report(record.office, today)
    :overview => staff.overview(record.office)
    :archived => staff.archived_overview(record.office)
    :status(project) => staff.status(record, project)
    :periods => staff.periods_history(record)
    :history(project) => staff.history(record, project)
    :summary(project) => record.summary(project, today)
  }
}
