// Where an area stands. The date isn't an input, so a standing can't change by the passing of time.
import ./area { Area }
import ./entry { Kind }
import ./extent { Spot }
import ./project { Project }

// The most pressing comes first. `label` is for staff, and `statement` is for the agency.
pub table Standing | label: Str               | statement: Str {
  stopped          | "WORK STOPPED"           | "Work must stop. It may not resume until the office says so."
  objection        | "objection"              | "The tribe objects."
  concern          | "concern"                | "A concern is unresolved. The area is not cleared."
  survey           | "survey needed"          | "A survey request is open. The area is not cleared."
  information      | "information needed"     | "A request for information is open. The area is not cleared."
  withdrawn        | "withdrawn"              | "Withdrawn from the project. No work here is agreed."
  under_review     | "under review"           | "Under review. The tribe has not agreed to the area as now planned."
  not_agreed       | "not agreed"             | "The tribe has not agreed to the area as now planned."
  conditional      | "agreed with conditions" | "Agreed, on the conditions listed."
  agreed           | "agreed"                 | "Agreed."
}

// The best standing that an area can have while a matter of this kind holds it.
table ceiling(kind: Kind) -> Standing {
  :discovery or :stop_work => :stopped
  :objection               => :objection
  :concern                 => :concern
  :survey                  => :survey
  :information             => :information
  :condition               => :conditional
}

pub fn standing_of(project: Project, area: Area) -> Standing {
  // An area is shown as agreed only if every spot in it is.
  claim if result is :agreed | :conditional {
    every spot: Spot {
      if area.extent.has(spot) { area.is_agreed_at(spot) }
    }
  }

  // Nothing that's open is hidden behind an agreement, and nothing at all hides a stop.
  claim (result is :agreed)
    == (area.is_agreed() and every matter in project.matters { not project.is_under(matter, area) })
  claim every matter in project.matters {
    if project.is_under(matter, area) and matter.kind is not :condition {
      result is not :conditional
    }
  }

  claim (result is :stopped) == any matter in project.matters {
    project.is_under(matter, area) and matter.kind is :discovery | :stop_work
  }

  var standing = review_standing(area)
  for matter in project.matters {
    if project.holds(matter, area) and Int(ceiling(matter.kind)) < Int(standing) {
      standing = ceiling(matter.kind)
    }
  }

  standing
}

fn review_standing(area: Area) -> Standing {
  if area.is_withdrawn() { return :withdrawn }
  if area.is_agreed() { return :agreed }
  if area.extent.plots.any(plot => area.is_unanswered_on(plot)) {
    :under_review
  } else {
    :not_agreed
  }
}
