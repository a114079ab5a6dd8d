// The deadline list for staff.
import time { Date }
import unicode
import ./area { Area, Part }
import ./extent { Spot }
import ./matter { Matter, Party }
import ./names { Name }
import ./office { Office }
import ./project { Project }

pub data Item {
  due: Date,
  owed_by: Party,
  project: Name,
  entry: Int,  // the submission or the matter
  areas: Text,
  task: Text,
}

spec fn lists_part(items: [Item], project: Project, area: Area, part: Part) -> Bool {
  any item in items {
    item.project == project.name
      and item.areas == area.name.text()
      and item.entry == part.submission
      and item.due == part.due
      and item.owed_by is :office
  }
}

// All ground that's owed a review is in a part that has a row among these items.
spec fn lists_reviews(items: [Item], project: Project, area: Area) -> Bool {
  every spot: Spot {
    if area.is_owed_review_at(spot) {
      any part in area.parts() { part.has(spot) and lists_part(items, project, area, part) }
    }
  }
}

// Every deadline that's running, earliest first. One that has passed stays until it's dealt with.
pub fn list(office: Office) -> List<Item> {
  claim every _, project in office.projects {
    every _, area in project.areas { lists_reviews(result, project, area) }
  }

  var items = List<Item>()
  for _, project in office.projects {
    items.append(review_items(project))
    items.append(project.matters.filter_map(matter => matter_item(project, matter)))
  }

  items.sort_by(item => (item.due, item.entry))
  items
}

fn review_items(project: Project) -> List<Item> {
  claim every _, area in project.areas { lists_reviews(result, project, area) }

  var items = List<Item>()
  for _, area in project.areas {
    invariant every key, done in project.areas {
      _rest.has(key) or lists_reviews(items, project, done)
    }

    spec before = items
    parts = area.parts()
    for at, part in parts {
      invariant every item in before { items.has(item) }
      invariant every done in parts[..at] {
        if done.answer is :silence { lists_part(items, project, area, done) }
      }

      if part.answer is not :silence { continue }
      items.push(Item {
        due: part.due,
        owed_by: :office,
        project: project.name,
        entry: part.submission,
        areas: "{area.name}",
        task: "review {part.ground()}",
      })
    }
  }

  items
}

fn matter_item(project: Project, matter: Matter) -> Item? {
  deadline = try matter.deadline
  Item {
    due: deadline.due,
    owed_by: deadline.owed_by,
    project: project.name,
    entry: matter.number,
    areas: "{matter.place}",
    task: match (matter.kind, deadline.owed_by) {
      (:discovery, _) => "respond to the discovery"
      (:survey, :agency) => "send the survey report"
      (:survey, :office) => "review the survey report"
      (:information, :agency) => "send the information"
      (:information, :office) => "review the information"
      (:stop_work | :objection | :concern | :condition, _) => panic("this kind has no deadline")
    },
  }
}

pub fn report(office: Office, today: Date) -> Text {
  items = list(office)
  if items.is_empty() { return "No deadlines are running.\n" }

  var rows: List<List<Text>> = [["Due", "When", "Who", "Project", "Area", "Entry", "Task"]]
  for item in items {
    rows.push([
      "{item.due}",
      time_left(item.due, today),
      item.owed_by.name,
      "{item.project}",
      item.areas,
      "{item.entry}",
      item.task,
    ])
  }

  unicode.format_table(rows, [])
}

fn time_left(due: Date, today: Date) -> Text {
  days = time.days_between(today, due)
  count = days.abs().with_noun("day", "days")
  if days < 0 { "OVERDUE {count}" } else if days == 0 { "today" } else { "in {count}" }
}
