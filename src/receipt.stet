// What staff are told when an entry has been logged.
import ./area { Area }
import ./entry { Reply }
import ./extent { Depth, Extent, Layer, Limit }
import ./names { Plot }
import ./part { Band, add_plot, band_list }
import ./project { Project }
import ./record { Record }
import ./refusal { Release }
import ./staff { area_status, describe }

// Confirms an entry that was just logged. It shows what a void released, where any area that was
// submitted now stands, and any agreed ground that an agreement left out.
pub fn write(record: Record, number: Int, releases: [Release] = []) -> Text {
  entry = record.lines[number - 1].entry
  var text = "Logged entry {number}. {describe(entry)}\n"
  for release in releases { text.add("Released {release}\n") }
  if entry.event is :change(change) and change.action is :submit(submission) {
    project = record.office.project(change.project)
    for plan in submission.areas { text.add(area_status(project, project.area(plan.name))) }
  }

  if entry.event is :change(change) and change.action is :agree(reply) {
    text.add(still_agreed(record.office.project(change.project), reply))
  }

  text
}

// Agreements add up, so staff who log a narrower one as a correction have to be told.
fn still_agreed(project: Project, reply: Reply) -> Text {
  (some(limit), :areas([name])) = (reply.limit, reply.scope) else return ""
  area = project.area(name)
  plans = area.version(reply.submission) else panic("the agreement was accepted")
  bands = agreed_outside(area, plans.submitted, limit)
  if bands.is_empty() { return "" }
  "Left out, but still agreed: {band_list(bands)}\n"
    + "If the earlier agreement was a mistake, void it.\n"
}

// The ground in these plans that the limit leaves out, and that's agreed in the area all the same.
fn agreed_outside(area: Area, plans: Extent, limit: Limit) -> List<Band> {
  depths = agreed_depths(area)
  var bands = List<Band>()
  for plot in plans.plots {
    agreed = depths.get(plot) else continue
    layer = Layer {
      below: if limit.plots.has(plot) { limit.to else plans.depth } else { none },
      to: if agreed.reach() <= plans.depth.reach() { agreed } else { plans.depth },
    }

    if layer.has(layer.to) { add_plot(edit bands, plot, layer) }
  }

  bands.sort_by(band => band.layer.span())
  bands
}

// How deep each plot is agreed. An agreement starts at the surface, so there's no gap above that.
fn agreed_depths(area: Area) -> Map<Plot, Depth> {
  var depths = Map<Plot, Depth>()
  for part in area.parts() {
    if part.answer is not :agreed(_) { continue }
    for band in part.bands {
      for plot in band.plots {
        edit deepest = depths.get_or_insert(plot, band.layer.to)
        if deepest.reach() < band.layer.to.reach() { deepest = band.layer.to }
      }
    }
  }

  depths
}
