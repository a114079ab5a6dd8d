// The deadline list for staff.
import time { Date }
import unicode
import ./area { Area }
import ./extent { Spot }
import ./matter { Matter, Party, Place }
import ./names { Name }
import ./office { Office }
import ./part { Part }
import ./project { Project }

pub data Item {
  due: Date,
  owed_by: Party,
  project: Name,
  entry: Int,   // the submission or the matter
  areas: Text,  // their names or a matter's plots, or a count if it has more than three
  task: Text,
}

spec fn Item.is_for_part(self, project: Project, area: Area, part: Part) -> Bool {
  @project == project.name
    and @areas == area.name.text()
    and @entry == part.submission
    and @due == part.due
    and @owed_by is :office
}

spec fn Item.is_for_matter(self, project: Project, matter: Matter) -> Bool {
  @project == project.name
    and @entry == matter.number
    and matter.deadline?.due == @due
    and matter.waits_on() == @owed_by
}

spec fn lists_part(items: [Item], project: Project, area: Area, part: Part) -> Bool {
  any item in items { item.is_for_part(project, area, part) }
}

// Whatever the office itself owes has a row. So does what the agency owes, unless the project is
// archived.
spec fn has_row(matter: Matter, is_archived: Bool) -> Bool {
  matter.waits_on() == :office or (matter.waits_on() == :agency and not is_archived)
}

spec fn lists_matters(items: [Item], project: Project, is_archived: Bool) -> Bool {
  every matter in project.matters {
    if has_row(matter, is_archived) {
      any item in items { item.is_for_matter(project, matter) }
    }
  }
}

// The row is for a part that has no answer, or for a matter that's meant to have one.
spec fn Item.is_owed_in(self, project: Project, is_archived: Bool) -> Bool {
  (any matter in project.matters {
    has_row(matter, is_archived) and @is_for_matter(project, matter)
  }) or @is_for_review_in(project)
}

spec fn Item.is_for_review_in(self, project: Project) -> Bool {
  any _, area in project.areas {
    any part in area.parts() {
      part.answer is :silence and @is_for_part(project, area, part)
    }
  }
}

// All ground that's owed a review is in a part that has a row among these items.
spec fn lists_reviews(items: [Item], project: Project, area: Area) -> Bool {
  every spot: Spot {
    if area.is_owed_review_at(spot) {
      any part in area.parts() { part.has(spot) and lists_part(items, project, area, part) }
    }
  }
}

// Every deadline that's running, earliest first. One that has passed stays until it's dealt with.
// An archived project has only the office's own.
pub fn list(office: Office) -> List<Item> {
  claim every _, project in office.projects {
    every _, area in project.areas { lists_reviews(result, project, area) }
  }

  claim every key, project in office.projects {
    lists_matters(result, project, office.archived.has(key))
  }

  claim every item in result {
    any key, project in office.projects { item.is_owed_in(project, office.archived.has(key)) }
  }

  claim every i in 1..result.size { result[i - 1].due <= result[i].due }

  var items = List<Item>()
  for key, project in office.projects {
    items.append(review_items(project))
    items.append(matter_items(project, office.archived.has(key)))
  }

  items.sort_by(item => (item.due, item.entry))
  items
}

fn review_items(project: Project) -> List<Item> {
  claim every _, area in project.areas { lists_reviews(result, project, area) }
  claim every item in result { item.is_for_review_in(project) }

  var items = List<Item>()
  for _, area in project.areas {
    invariant every key, done in project.areas {
      _rest.has(key) or lists_reviews(items, project, done)
    }

    spec before = items
    parts = area.parts()
    for at, part in parts {
      invariant every item in before { items.has(item) }
      invariant every done in parts[..at] {
        if done.answer is :silence { lists_part(items, project, area, done) }
      }

      if part.answer is not :silence { continue }
      items.push(Item {
        due: part.due,
        owed_by: :office,
        project: project.name,
        entry: part.submission,
        areas: "{area.name}",
        task: "review {part.ground()}",
      })
    }
  }

  items
}

fn matter_items(project: Project, is_archived: Bool) -> List<Item> {
  claim lists_matters(result, project, is_archived)
  claim every item in result { item.is_owed_in(project, is_archived) }

  project.matters.filter_map(matter => matter_item(project, matter, is_archived))
}

fn matter_item(project: Project, matter: Matter, is_archived: Bool) -> Item? {
  claim (result is not none) == has_row(matter, is_archived)
  claim if result is some(item) { item.is_for_matter(project, matter) }

  deadline = try matter.deadline
  if is_archived and deadline.owed_by is :agency { return none }
  Item {
    due: deadline.due,
    owed_by: deadline.owed_by,
    project: project.name,
    entry: matter.number,
    areas: in_brief(matter.place),
    task: match (matter.kind, deadline.owed_by) {
      (:discovery, _) => "respond to the discovery"
      (:survey, :agency) => "send the survey report"
      (:survey, :office) => "review the survey report"
      (:information, :agency) => "send the information"
      (:information, :office) => "review the information"
      (:stop_work | :objection | :concern | :condition, _) => panic("this kind has no deadline")
    },
  }
}

// A long list of names would widen every row.
fn in_brief(place: Place) -> Text {
  match place {
    :areas(named, _) if named.size > 3 => "{named.size} areas"
    :plots(plots) if plots.size > 3 => "{plots.size} plots"
    else => "{place}"
  }
}

pub fn report(office: Office, today: Date) -> Text {
  items = list(office)
  if items.is_empty() { return "No deadlines are running.\n" }

  var rows: List<List<Text>> = [["Due", "When", "Who", "Project", "Area", "Entry", "Task"]]
  for item in items {
    rows.push([
      "{item.due}",
      time_left(item.due, today),
      item.owed_by.name,
      "{item.project}",
      item.areas,
      "{item.entry}",
      item.task,
    ])
  }

  unicode.format_table(rows, [])
}

fn time_left(due: Date, today: Date) -> Text {
  days = time.days_between(today, due)
  count = days.abs().with_noun("day", "days")
  if days < 0 { "OVERDUE {count}" } else if days == 0 { "today" } else { "in {count}" }
}
