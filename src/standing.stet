// Where an area or one of its plots stands. The date isn't an input, so a standing can't change by
// the passing of time.
import ./area { Area }
import ./entry { Kind }
import ./extent { Spot }
import ./matter { Matter }
import ./names { Plot }
import ./project { Project }

// The most pressing comes first. `label` is for staff, and `statement` is for the agency.
pub table Standing | label: Str               | statement: Str {
  stopped          | "WORK STOPPED"           | "Work must stop. It may not resume until the office says so."
  objection        | "objection"              | "The tribe objects."
  concern          | "concern"                | "A concern is unresolved. The area is not cleared."
  survey           | "survey needed"          | "A survey request is open. The area is not cleared."
  information      | "information needed"     | "A request for information is open. The area is not cleared."
  withdrawn        | "withdrawn"              | "Withdrawn from the project. No work here is agreed."
  under_review     | "under review"           | "Under review. The tribe has not agreed to the area as now planned."
  not_agreed       | "not agreed"             | "The tribe has not agreed to the area as now planned."
  conditional      | "agreed with conditions" | "Agreed, on the conditions listed."
  agreed           | "agreed"                 | "Agreed."
}

// The statement, for some of an area's plots.
pub fn Standing.plot_statement(self) -> Text {
  @statement.replace("the area", "this ground").replace("The area", "This ground")
}

// The best standing that an area can have while a matter of this kind holds it.
table ceiling(kind: Kind) -> Standing {
  :discovery or :stop_work => :stopped
  :objection               => :objection
  :concern                 => :concern
  :survey                  => :survey
  :information             => :information
  :condition               => :conditional
}

pub fn standing_of(project: Project, area: Area) -> Standing {
  // An area is shown as agreed only if every spot in it is.
  claim if result is :agreed | :conditional {
    every spot: Spot {
      if area.extent.has(spot) { area.is_agreed_at(spot) }
    }
  }

  // Nothing that's open is hidden behind an agreement, and nothing at all hides a stop.
  claim (result is :agreed)
    == (area.is_agreed() and every matter in project.matters { not project.is_under(matter, area) })
  claim every matter in project.matters {
    if project.is_under(matter, area) and matter.kind is not :condition {
      result is not :conditional
    }
  }

  claim (result is :stopped) == any matter in project.matters {
    project.is_under(matter, area) and matter.kind is :discovery | :stop_work
  }

  var standing = review_standing(area)
  for matter in project.matters {
    if project.holds(matter, area) and Int(ceiling(matter.kind)) < Int(standing) {
      standing = ceiling(matter.kind)
    }
  }

  standing
}

fn review_standing(area: Area) -> Standing {
  if area.is_withdrawn() { return :withdrawn }
  if area.is_agreed() { return :agreed }
  if area.extent.plots.any(plot => area.is_unanswered_on(plot)) {
    :under_review
  } else {
    :not_agreed
  }
}

// A matter on plots bears on just those. Any other bears on every plot of an area that it holds.
pub spec fn bears_on(project: Project, matter: Matter, area: Area, plot: Plot) -> Bool {
  if matter.place is :plots(held) {
    matter.is_open() and held.has(plot)
  } else {
    project.is_under(matter, area)
  }
}

// A plot is shown as agreed exactly when its whole depth is, and nothing but a condition holds it.
// Nothing at all hides a stop.
pub spec fn is_true_of(standing: Standing, project: Project, area: Area, plot: Plot) -> Bool {
  is_agreed = every spot: Spot {
    if spot.plot == plot and area.extent.has(spot) { area.is_agreed_at(spot) }
  }

  (standing is :agreed | :conditional)
      == (is_agreed and every matter in project.matters {
        if bears_on(project, matter, area, plot) { matter.kind is :condition }
      })
    and (standing is :agreed)
      == (is_agreed
        and every matter in project.matters { not bears_on(project, matter, area, plot) })
    and (standing is :stopped) == any matter in project.matters {
      bears_on(project, matter, area, plot) and matter.kind is :discovery | :stop_work
    }
}

// The standing of each of the area's plots, in the area's own order.
pub fn plot_standings(project: Project, area: Area) -> Map<Plot, Standing> {
  claim every plot: Plot { result.has(plot) == area.extent.plots.has(plot) }
  claim every plot, standing in result { is_true_of(standing, project, area, plot) }

  holding = project.matters.filter(matter => project.holds(matter, area))
  var standings = Map<Plot, Standing>()
  for plot in area.extent.plots { standings[plot] = plot_standing(area, plot, holding) }
  standings
}

fn plot_standing(area: Area, plot: Plot, holding: [Matter]) -> Standing {
  require area.extent.plots.has(plot)

  var standing: Standing = if area.is_agreed_on(plot) {
    :agreed
  } else if area.is_unanswered_on(plot) {
    :under_review
  } else {
    :not_agreed
  }

  for matter in holding {
    if matter.place is :plots(held) and not held.has(plot) { continue }
    if Int(ceiling(matter.kind)) < Int(standing) { standing = ceiling(matter.kind) }
  }

  standing
}
