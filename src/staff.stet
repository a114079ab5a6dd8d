// Reports that stay in the office. A project's status and each history include confidential text.
import unicode
import ./area { Area }
import ./entry { Action, Change, Entry, Reply, Scope, Submission }
import ./extent { Limit }
import ./names { Name, name_list, plot_list, plot_phrase }
import ./office { Office }
import ./part { Part }
import ./project { Project }
import ./record { Line, Record }
import ./refusal { Refusal }
import ./standing { Standing, standing_of, stops_work }
import ./summary { quoted }

const warning = "STAFF ONLY. This may hold confidential text. Don't send it to the agency.\n"

// Whether the everyday overview leaves out the project that has this key.
fn is_hidden(office: Office, key: Str, project: Project) -> Bool {
  // Archiving never hides stopped work.
  claim every _, area in project.areas {
    if standing_of(project, area) is :stopped { not result }
  }

  office.archived.has(key)
    and not project.matters.any(matter => matter.is_open() and stops_work(matter.kind))
}

// A row for each project that isn't hidden, and a count of those that are.
pub fn overview(office: Office) -> Text {
  rows = office.projects.filter_map((key, project) => {
    if is_hidden(office, key, project) { none } else { some(project_row(project)) }
  })

  hidden = office.projects.size - rows.size
  text = project_table(rows)
  if hidden == 0 { text } else { "{text}Archived, and not shown: {hidden}\n" }
}

// A row for each archived project, whether or not `overview` hides it.
pub fn archived_overview(office: Office) -> Text {
  project_table(office.projects.filter_map((key, project) => {
    if office.archived.has(key) { some(project_row(project)) } else { none }
  }))
}

fn project_table(take rows: List<List<Text>>) -> Text {
  rows.insert(0, ["Project", "Agency", "Open matters", "Areas"])
  unicode.format_table(rows, [])
}

// This counts the project's areas by standing.
fn project_row(project: Project) -> List<Text> {
  standings = project.areas.map((_, area) => standing_of(project, area))
  counts = Standing.all
    .filter(standing => standings.has(standing))
    .map(standing => "{standings.count(other => other == standing)} {standing.label}")
  [
    "{project.name}",
    "{project.agency}",
    "{project.matters.count(matter => matter.is_open())}",
    if counts.is_empty() { "none" } else { counts.join(", ") },
  ]
}

pub fn status(record: Record, name: Name) -> Text {
  project = record.office.project(name)
  var text = "{warning}\n{project.name} ({project.agency})"
  if record.office.archived_on(name) is some(on) { text.add(", archived on {on}") }
  text.add("\n")
  for _, area in project.areas { text.add("\n{area_status(project, area)}") }
  for matter in project.matters {
    if not matter.is_open() { continue }
    text.add("\nEntry {matter.number}: {matter.kind.title} of {matter.raised_on} ({matter.place})")
    if matter.deadline is some(deadline) {
      text.add(", due from the {deadline.owed_by.name} by {deadline.due}")
    }

    text.add("\n{free_text(record.lines[matter.number - 1])}")
  }

  text
}

internal fn area_status(project: Project, area: Area) -> Text {
  var text = "{area.name}: {standing_of(project, area).label}\n"
  for part in area.parts() {
    text.add("  {part.ground()} (submission {part.submission}): {part_state(part)}\n")
  }

  for matter in project.matters {
    if project.holds(matter, area) {
      text.add("  Open: {matter.kind.title} (entry {matter.number})\n")
    }
  }

  text
}

fn part_state(part: Part) -> Text {
  match part.answer {
    :silence => "review due {part.due}"
    :objected(on) => "objected to on {on}"
    :agreed(on) => "agreed on {on}"
  }
}

// Every entry about a project, including those that were voided.
pub fn history(record: Record, project: Name) -> Text {
  lines = record.lines.filter(line => line.entry.is_about(project))
  if lines.is_empty() { fail Refusal.no_such_project(project) }
  list_entries(record, lines)
}

// Every entry that set the office's periods.
pub fn periods_history(record: Record) -> Text {
  list_entries(record, record.lines.filter(line => line.entry.event is :set_periods(_)))
}

fn list_entries(record: Record, lines: [Line]) -> Text {
  voided = record.voided()
  var text = "{warning}\n"
  for line in lines {
    text.add("{line.number}. {line.entry.on}")
    if line.logged_on != line.entry.on { text.add(" (logged {line.logged_on})") }
    if voided.has(line.number) { text.add(" [VOID]") }
    text.add(" {describe(line.entry)}\n{free_text(line)}")
  }

  text
}

fn free_text(line: Line) -> Text {
  public_text: Str = match line.entry.event {
    :change(Change { action: :raise(raised), .. }) => raised.public_text
    :change(Change { action: :object(objection), .. }) => objection.public_text
    else => ""
  }

  quoted(public_text, "  Public: ") + quoted(line.confidential_text(), "  CONFIDENTIAL: ")
}

// Says in a line what an entry records, without its free text.
internal fn describe(entry: Entry) -> Text {
  match entry.event {
    :set_periods(days) => "Periods in days: review {days.review}, information {days.information}, "
      + "survey {days.survey}, discovery {days.discovery}"
    :add_project(added) => "Project {added.name} added, for {added.agency}"
    :change(change) => describe_action(change.action)
    :void(mistake) => "Entry {mistake.entry} voided"
    :archive(_) => "Project archived"
  }
}

fn describe_action(action: Action) -> Text {
  match action {
    :submit(submission) => "Submission: {describe_plans(submission)}"
    :agree(reply) => "Agreement {describe_reply(reply)}"
    :object(objection) => "Objection {describe_reply(objection.reply)}"
    :raise(raised) => "{raised.kind.title} ({describe_scope(raised.scope)})"
    :receive(number) => "Material received for entry {number}"
    :respond(number) => "Responded to entry {number}"
    :close(number) => "Entry {number} closed"
    :reschedule(moved) => "Entry {moved.entry} is now due {moved.due}"
  }
}

fn describe_plans(submission: Submission) -> Text {
  planned = submission.areas.map(plan => {
    "{plan.name} on {plot_list(plan.extent.plots)} to {plan.extent.depth}"
  })

  (planned + submission.withdrawn.map(name => "{name} withdrawn")).join("; ")
}

fn describe_reply(reply: Reply) -> Text {
  ground = describe_scope(reply.scope) + describe_limit(reply.limit else Limit {})
  "to submission {reply.submission} ({ground}), by {reply.by}"
}

fn describe_limit(limit: Limit) -> Text {
  plots = match limit.plots {
    :all => ""
    :only(plots) => ", {plot_phrase(plots.listed)}"
    :except(plots) => ", except {plot_phrase(plots.listed)}"
  }

  if limit.to is some(to) { "{plots}, to {to}" } else { plots }
}

fn describe_scope(scope: Scope) -> Text {
  match scope {
    :all => "all areas"
    :areas(named) => name_list(named)
    :plots(plots) => plot_phrase(plots.listed)
  }
}
