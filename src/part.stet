// An area's ground as the reports show it, with one part for each review and answer.
import time { Date }
import ./area { Answer, Area, Version }
import ./extent { Extent, Layer, Spot }
import ./names { Plot, plot_list }
import ./reviews { Review, layers_of }

// The ground that's reviewed under one submission and has one answer, as far as it's still in the
// area. A review is of what its submission added, and of what was objected to just before it.
pub data Part {
  submission: Int,
  received: Date,
  due: Date,
  answer: Answer,
  bands: List<Band>,  // by shallowest start, and then shallowest end
}

// Plots that have the same depths in a part.
pub data Band { plots: Set<Plot>, layer: Layer }

spec fn Band.has(self, spot: Spot) -> Bool { @plots.has(spot.plot) and @layer.has(spot.depth) }

pub spec fn Part.has(self, spot: Spot) -> Bool {
  any band in @bands { band.has(spot) }
}

pub spec fn Part.is_under(self, version: Version) -> Bool {
  @submission == version.submission and @received == version.received and @due == version.due
}

pub spec fn Part.is_within(self, extent: Extent) -> Bool {
  every spot: Spot {
    if @has(spot) { extent.has(spot) }
  }
}

// Says which ground this is, as in "A3 to 2 m; A1, A2 below 1 m to 2 m".
pub fn Part.ground(self) -> Text {
  @bands.map(band => "{plot_list(band.plots)} {band.layer}").join("; ")
}

internal fn parts_of(area: Area) -> List<Part> {
  var ground = Map<Review, List<Band>>()
  for plot in area.extent.plots {
    for found in layers_of(area, plot) {
      add_plot(edit ground.get_or_insert(found.review, []), plot, found.layer)
    }
  }

  // In one review, agreements come first, then objections, and then ground with no answer.
  in_order = ground.keys().sorted_by(review => {
    answer = review.answer
    date = answer.date() else area.versions[review.position].received
    (review.position, answer is :silence, answer is :objected(_), date)
  })

  in_order.map(review => part_for(area, review, ground[review]))
}

fn add_plot(edit bands: List<Band>, plot: Plot, layer: Layer) {
  if edit bands.first_where(band => band.layer.span() == layer.span()) is some(band) {
    band.plots.add(plot)
  } else {
    bands.push(Band { plots: Set.of([plot]), layer })
  }
}

fn part_for(area: Area, review: Review, bands: [Band]) -> Part {
  version = area.versions[review.position]
  var worded = bands.map(band => as_submitted(area, review.position, band))
  worded.sort_by(band => band.layer.span())
  Part {
    submission: version.submission,
    received: version.received,
    due: version.due,
    answer: review.answer,
    bands: worded,
  }
}

// The same ground, with the units and the order of plots that the agency used. If it only deepens
// earlier plans, those give its plots and its start.
fn as_submitted(area: Area, position: Int, band: Band) -> Band {
  own = area.versions[position].kept
  var layer = band.layer
  if own.depth.reach() == layer.to.reach() { layer.to = own.depth }
  if layer.below is some(below)
      and plans_before(area, position, Spot { plot: band.plots.key_at(0), depth: below })
        is some(before)
      and before.depth.reach() == below.reach()
      and before.plots.has_all(band.plots) {
    layer.below = before.depth
    return Band { plots: before.plots.filter(plot => band.plots.has(plot)), layer }
  }

  Band { plots: own.plots.filter(plot => band.plots.has(plot)), layer }
}

// The last plans before these whose review of this spot wasn't taken over after an objection.
fn plans_before(area: Area, position: Int, spot: Spot) -> read Extent? {
  for earlier in reverse 0..position {
    answer = area.answer_at(earlier, spot)
    if answer is :agreed(_) or (answer is :silence and earlier == position - 1) {
      return area.versions[earlier].kept
    }
  }

  none
}
