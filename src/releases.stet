// Which areas a void of plans would free from the matters that hold them.
import ./matter { Matter }
import ./names { Name, Plot }
import ./project { Project }
import ./refusal { Release }
import ./rules { frees_no_ground, keeps_hold, stays_held }

// What would be freed if voiding some plans took the project from `before` to `after`. The areas
// are taken as they'd be then, since a void can also put one back on held ground.
internal fn releases_between(before: Project, after: Project) -> List<Release> {
  claim result.is_empty() == frees_no_ground(before, after)

  var releases = List<Release>()
  for at, matter in before.matters {
    invariant releases.is_empty()
      == every done in before.matters[..at] { keeps_hold(before, done, after) }

    areas = areas_freed(before, matter, after)
    if not areas.is_empty() { releases.push(Release { matter: matter.number, areas }) }
  }

  releases
}

fn areas_freed(before: Project, matter: Matter, after: Project) -> List<Name> {
  claim result.is_empty() == keeps_hold(before, matter, after)

  held = plots_held(before, matter)
  if held.is_empty() { return [] }
  var freed = List<Name>()
  for _, area in after.areas {
    invariant freed.is_empty() == every key, done in after.areas {
      _rest.has(key) or stays_held(before, matter, after, done)
    }

    if not area.extent.plots.has_any(held) { continue }
    if not after.matters.any(later => later.number == matter.number and after.holds(later, area)) {
      freed.push(area.name)
    }
  }

  freed
}

fn plots_held(project: Project, matter: Matter) -> Set<Plot> {
  claim every plot: Plot { result.has(plot) == project.holds_plot(matter, plot) }

  if not matter.is_open() { return Set() }
  if matter.place is :plots(held) { return held }
  :areas(named, ground) = matter.place else return Set()
  var plots = copy ground
  for at, name in named {
    invariant every plot: Plot {
      plots.has(plot)
        == (ground.has(plot)
          or any done in named[..at] { project.has_had(done.key(), plot, matter.raised_on) })
    }

    if project.areas.get(name.key()) is some(area) {
      plots.add_all(area.plots_since(matter.raised_on))
    }
  }

  plots
}
