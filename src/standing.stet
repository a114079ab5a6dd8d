// Where an area or one of its plots stands. The date isn't an input, so a standing can't change by
// the passing of time.
import ./area { Area }
import ./entry { Kind }
import ./extent { Spot }
import ./names { Plot }
import ./project { Project }
import ./matter { Matter }

// The most pressing comes first. `label` is for staff, and `statement` is for the agency.
pub table Standing | label: Str               | statement: Str {
  stopped          | "WORK STOPPED"           | "Work must stop. It may not resume until the office says so."
  objection        | "objection"              | "The tribe objects."
  concern          | "concern"                | "A concern is unresolved. The area is not cleared."
  survey           | "survey needed"          | "A survey request is open. The area is not cleared."
  information      | "information needed"     | "A request for information is open. The area is not cleared."
  withdrawn        | "withdrawn"              | "Withdrawn from the project. No work here is agreed."
  under_review     | "under review"           | "Under review. The tribe has not agreed to the area as now planned."
  not_agreed       | "not agreed"             | "The tribe has not agreed to the area as now planned."
  conditional      | "agreed with conditions" | "Agreed, on the conditions listed."
  agreed           | "agreed"                 | "Agreed."
}

// What the agency is told in place of `statement`, of just some of an area's plots.
pub fn Standing.plot_statement(self) -> Text {
  match self {
    :concern => "A concern is unresolved. This ground is not cleared."
    :survey => "A survey request is open. This ground is not cleared."
    :information => "A request for information is open. This ground is not cleared."
    :under_review => "Under review. The tribe has not agreed to this ground as now planned."
    :not_agreed => "The tribe has not agreed to this ground as now planned."
    // These don't speak of the area.
    :stopped | :objection | :withdrawn | :conditional | :agreed => @statement
  }
}

// The best standing that an area can have while a matter of this kind holds it.
table ceiling(kind: Kind) -> Standing {
  :discovery or :stop_work => :stopped
  :objection               => :objection
  :concern                 => :concern
  :survey                  => :survey
  :information             => :information
  :condition               => :conditional
}

pub fn stops_work(kind: Kind) -> Bool { ceiling(kind) is :stopped }

pub fn standing_of(project: Project, area: Area) -> Standing {
  // An area is shown as agreed only if every spot in it is.
  claim if result is :agreed | :conditional {
    every spot: Spot {
      if area.extent.has(spot) { area.is_agreed_at(spot) }
    }
  }

  // Nothing that's open is hidden behind an agreement, and nothing at all hides a stop.
  claim (result is :agreed)
    == (area.is_agreed() and every matter in project.matters { not project.is_under(matter, area) })
  claim every matter in project.matters {
    if project.is_under(matter, area) and matter.kind is not :condition {
      result is not :conditional
    }
  }

  claim (result is :stopped) == any matter in project.matters {
    project.is_under(matter, area) and matter.kind is :discovery | :stop_work
  }

  var standing = review_standing(area)
  for matter in project.matters {
    if project.holds(matter, area) and Int(ceiling(matter.kind)) < Int(standing) {
      standing = ceiling(matter.kind)
    }
  }

  standing
}

fn review_standing(area: Area) -> Standing {
  if area.is_withdrawn() { return :withdrawn }
  if area.is_agreed() { return :agreed }
  if area.extent.plots.any(plot => area.is_unanswered_on(plot)) {
    :under_review
  } else {
    :not_agreed
  }
}

// A matter on plots bears on just those. Any other bears on every plot of an area that it holds.
pub spec fn bears_on(project: Project, matter: Matter, area: Area, plot: Plot) -> Bool {
  if matter.place is :plots(held) {
    matter.is_open() and held.has(plot)
  } else {
    project.is_under(matter, area)
  }
}

// A plot is shown as agreed exactly when its whole depth is, and nothing but a condition holds it.
// Nothing at all hides a stop.
pub spec fn is_true_of(standing: Standing, project: Project, area: Area, plot: Plot) -> Bool {
  is_agreed = area.is_all_agreed_on(plot)
  is_free = every matter in project.matters { not bears_on(project, matter, area, plot) }
  has_only_conditions = every matter in project.matters {
    if bears_on(project, matter, area, plot) { matter.kind is :condition }
  }

  is_stopped = any matter in project.matters {
    bears_on(project, matter, area, plot) and matter.kind is :discovery | :stop_work
  }

  (standing is :agreed | :conditional) == (is_agreed and has_only_conditions)
    and (standing is :agreed) == (is_agreed and is_free)
    and (standing is :stopped) == is_stopped
}

// The standing of each of the area's plots, in the area's own order.
pub fn plot_standings(project: Project, area: Area) -> Map<Plot, Standing> {
  claim every plot: Plot { result.has(plot) == area.extent.plots.has(plot) }
  claim every plot, standing in result { is_true_of(standing, project, area, plot) }

  // Finding these can take a look at every plot, so it's done once.
  is_held = project.matters.map(matter => project.holds(matter, area))
  var standings = Map<Plot, Standing>()
  for plot in area.extent.plots {
    invariant every done, standing in standings { is_true_of(standing, project, area, done) }
    invariant every done: Plot {
      standings.has(done) == (area.extent.plots.has(done) and not _rest.has(done))
    }

    standings[plot] = plot_standing(project, area, plot, is_held)
  }

  standings
}

// `is_held` says whether each of the project's matters holds the area.
fn plot_standing(project: Project, area: Area, plot: Plot, is_held: [Bool]) -> Standing {
  proved require area.extent.plots.has(plot) and is_held.size == project.matters.size
  proved require every at, matter in project.matters {
    is_held[at] == project.is_under(matter, area)
  }

  claim is_true_of(result, project, area, plot)

  var standing: Standing = if area.is_agreed_on(plot) {
    :agreed
  } else if area.is_unanswered_on(plot) {
    :under_review
  } else {
    :not_agreed
  }

  spec is_agreed = area.is_all_agreed_on(plot)
  for at, matter in project.matters {
    invariant (standing is :agreed | :conditional)
      == (is_agreed and every done in project.matters[..at] {
        if bears_on(project, done, area, plot) { done.kind is :condition }
      })

    invariant (standing is :agreed)
      == (is_agreed
        and every done in project.matters[..at] { not bears_on(project, done, area, plot) })
    invariant (standing is :stopped) == any done in project.matters[..at] {
      bears_on(project, done, area, plot) and done.kind is :discovery | :stop_work
    }

    if not is_held[at] or (matter.place is :plots(held) and not held.has(plot)) { continue }
    if Int(ceiling(matter.kind)) < Int(standing) { standing = ceiling(matter.kind) }
  }

  standing
}
