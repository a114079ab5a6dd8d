// The status summary for the agency. It's written from a Project, which holds no confidential text.
import printf
import time { Date }
import unicode
import ./area { Area }
import ./matter { Matter }
import ./names { plot_list }
import ./project { Project }
import ./standing { Standing, plot_standings, standing_of }
import ./version { Answer }

pub fn write(project: Project, today: Date) -> Text {
  var text = """
    Consultation status: {project.name}
    Agency: {project.agency}
    Prepared: {today}

    Silence is not agreement. An agreement covers only the plots and depths shown as agreed,
    and is subject to the open matters below. Wider or deeper work needs a new review.

    """
  if project.areas.is_empty() {
    text.add("\nNo area has been submitted, and nothing is agreed.\n")
  }

  for _, area in project.areas { text.add(area_section(project, area)) }

  open_matters = project.matters.filter(matter => matter.is_open())
  text.add(if open_matters.is_empty() { "\nOpen matters: none\n" } else { "\nOpen matters:\n" })
  for matter in open_matters { text.add(matter_section(matter)) }

  text
}

fn area_section(project: Project, area: Area) -> Text {
  var text = "\nArea: {area.name}\n"
  for statement in statements(project, area) { text.add("  {statement}\n") }
  for part in area.parts() {
    text.add("  - {part.ground()} (received {part.received}): {answer_text(part.answer)}\n")
  }

  for matter in project.matters {
    if project.holds(matter, area) {
      plots = if matter.place is :plots(_) { " ({matter.place})" } else { "" }
      text.add("  - Open: {matter.kind.title} of {matter.raised_on}{plots}\n")
    }
  }

  text
}

// An area has one statement, unless a matter on plots holds it and its plots differ in standing.
fn statements(project: Project, area: Area) -> List<Text> {
  if project.matters.any(matter => matter.place is :plots(_) and project.holds(matter, area)) {
    standings = plot_standings(project, area)
    lines = Standing.all.filter_map(standing => {
      plots = area.extent.plots.filter(plot => standings[plot] == standing)
      if plots.is_empty() { none } else { some("{plot_list(plots)}: {standing.plot_statement()}") }
    })

    if lines.size > 1 { return lines }
  }

  [standing_of(project, area).statement]
}

fn answer_text(answer: Answer) -> Text {
  match answer {
    :silence => "no answer given"
    :objected(on) => "objected to on {on}"
    :agreed(on) => "agreed on {on}"
  }
}

fn matter_section(matter: Matter) -> Text {
  var text = "  - {matter.kind.title} of {matter.raised_on} ({matter.place})"
  if matter.deadline is some(deadline) and deadline.owed_by is :agency {
    text.add(": due from the agency by {deadline.due}")
  } else if matter.kind is :survey | :information and matter.answered_on is some(on) {
    text.add(": received on {on}, and under review")
  }

  text + "\n" + quoted(matter.public_text, "    > ")
}

// Marks each line of free text, so that it can't pass for a line of the report.
pub fn quoted(free_text: Str, mark: Str) -> Text {
  var text = ""
  for line in unicode.trim(free_text).lines() {
    text.add("{mark}{printf.replace_control_chars(line.replace("\t", " "))}".trim_end())
    text.add("\n")
  }

  text
}
