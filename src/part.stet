// An area's ground as the reports show it, with one part for each review and answer.
import time { Date }
import ./area { Area }
import ./extent { Extent, Layer, Spot }
import ./names { Plot, plot_list }
import ./reviews { Review, a_spot_has_one_review, is_review_of, layers_of, reviews_are_truthful }
import ./version { Answer, Version }

// The ground that's reviewed under one submission and has one answer, as far as it's still in the
// area. A review is of what its submission added, and of what was objected to just before it.
pub data Part {
  submission: Int,
  received: Date,
  due: Date,
  answer: Answer,
  bands: List<Band>,  // by shallowest start, and then shallowest end
}

// Plots that have the same depths in a part.
pub data Band { plots: Set<Plot>, layer: Layer }

spec fn Band.has(self, spot: Spot) -> Bool { @plots.has(spot.plot) and @layer.has(spot.depth) }

spec fn has_spot(bands: [Band], spot: Spot) -> Bool {
  any band in bands { band.has(spot) }
}

pub spec fn Part.has(self, spot: Spot) -> Bool { has_spot(@bands, spot) }

pub spec fn Part.is_under(self, version: Version) -> Bool {
  @submission == version.submission and @received == version.received and @due == version.due
}

pub spec fn Part.is_within(self, extent: Extent) -> Bool {
  every spot: Spot {
    if @has(spot) { extent.has(spot) }
  }
}

pub fn Part.ground(self) -> Text { band_list(@bands) }

// Says which ground this is, as in "A3 to 2 m; A1, A2 below 1 m to 2 m".
pub fn band_list(bands: [Band]) -> Text {
  bands.map(band => "{plot_list(band.plots)} {band.layer}").join("; ")
}

internal fn parts_of(area: Area) -> List<Part> {
  claim every part in result { area.bears_out(part) }
  claim every spot: Spot {
    if area.extent.has(spot) {
      any part in result { part.has(spot) }
    }
  }

  claim every i in 0..result.size, j in 0..i {
    every spot: Spot { not (result[i].has(spot) and result[j].has(spot)) }
  }

  ground = ground_by_review(area)

  // In one review, agreements come first, then objections, and then ground with no answer.
  in_order = ground.keys().sorted_by(review => {
    answer = review.answer
    date = answer.date() else area.versions[review.position].received
    (review.position, answer is :silence, answer is :objected(_), date)
  })

  prove every i in 0..in_order.size, j in 0..i { in_order[i] != in_order[j] }
  parts = in_order.map(review => part_for(area, review, ground[review]))
  prove every i in 0..parts.size, spot: Spot {
    parts[i].has(spot) == has_spot(ground[in_order[i]], spot)
  }

  prove every i in 0..parts.size, j in 0..i, spot: Spot {
    if parts[i].has(spot) and parts[j].has(spot) { in_order[i] == in_order[j] }
  } by {
    a_spot_has_one_review(area, spot, in_order[i], in_order[j])
  }

  parts
}

spec fn has_review(area: Area, bands: [Band], review: Review) -> Bool {
  0 <= review.position < area.versions.size and every spot: Spot {
    if has_spot(bands, spot) { is_review_of(area, spot, review) }
  }
}

spec fn is_among(ground: Map<Review, List<Band>>, spot: Spot) -> Bool {
  any _, bands in ground { has_spot(bands, spot) }
}

fn ground_by_review(area: Area) -> Map<Review, List<Band>> {
  claim every review, bands in result { has_review(area, bands, review) }
  claim every spot: Spot {
    if area.extent.has(spot) { is_among(result, spot) }
  }

  var ground = Map<Review, List<Band>>()
  for plot in area.extent.plots {
    invariant every review, bands in ground { has_review(area, bands, review) }
    invariant every spot: Spot {
      if area.extent.has(spot) and not _rest.has(spot.plot) { is_among(ground, spot) }
    }

    spec before = ground
    layers = layers_of(area, plot)
    for at, found in layers {
      invariant every review, bands in ground { has_review(area, bands, review) }
      invariant every spot: Spot {
        if is_among(before, spot)
            or (spot.plot == plot and any done in layers[..at] { done.layer.has(spot.depth) }) {
          is_among(ground, spot)
        }
      }

      add_plot(edit ground.get_or_insert(found.review, []), plot, found.layer)
    }
  }

  ground
}

internal fn add_plot(edit bands: List<Band>, plot: Plot, layer: Layer) {
  claim every spot: Spot {
    has_spot(bands, spot)
      == (has_spot(old bands, spot) or (spot.plot == plot and layer.has(spot.depth)))
  }

  if edit bands.first_where(band => band.layer.span() == layer.span()) is some(band) {
    band.plots.add(plot)
  } else {
    bands.push(Band { plots: Set.of([plot]), layer })
  }
}

fn part_for(area: Area, review: Review, bands: [Band]) -> Part {
  proved require has_review(area, bands, review)

  claim area.bears_out(result)
  claim every spot: Spot { result.has(spot) == has_spot(bands, spot) }

  version = area.versions[review.position]
  var worded = bands.map(band => as_submitted(area, review.position, band))

  // Neither rewording the bands nor sorting them changes their ground.
  prove every spot: Spot { has_spot(worded, spot) == has_spot(bands, spot) }
  worded.sort_by(band => band.layer.span())
  prove every spot: Spot { has_spot(worded, spot) == has_spot(bands, spot) }
  prove every spot: Spot {
    if has_spot(bands, spot) {
      area.extent.has(spot)
        and (review.answer is :agreed(_)) == area.is_agreed_at(spot)
        and (review.answer is :silence) == area.is_owed_review_at(spot)
    }
  } by {
    reviews_are_truthful(area, spot, review)
  }

  Part {
    submission: version.submission,
    received: version.received,
    due: version.due,
    answer: review.answer,
    bands: worded,
  }
}

// The same ground, with the units and the order of plots that the agency used. If it only deepens
// earlier plans, those give its plots and its start.
fn as_submitted(area: Area, position: Int, band: Band) -> Band {
  require 0 <= position < area.versions.size

  claim every spot: Spot {
    if result.has(spot) { band.has(spot) }
  }

  claim every spot: Spot {
    if band.has(spot) and area.versions[position].kept.has(spot) { result.has(spot) }
  }

  own = area.versions[position].kept
  var layer = band.layer
  if own.depth.reach() == layer.to.reach() { layer.to = own.depth }
  if layer.below is some(below)
      and plans_before(area, position, Spot { plot: band.plots.key_at(0), depth: below })
        is some(before)
      and before.depth.reach() == below.reach()
      and before.plots.has_all(band.plots) {
    layer.below = before.depth
    return Band { plots: before.plots.filter(plot => band.plots.has(plot)), layer }
  }

  Band { plots: own.plots.filter(plot => band.plots.has(plot)), layer }
}

// The last plans before these whose review of this spot wasn't taken over after an objection.
//
// Plans that are agreed always keep their review. Unanswered ones only do if they come right before
// these. The search gets further back only by passing an objection, and the plans that follow an
// objection take over every earlier review that has no agreement.
fn plans_before(area: Area, position: Int, spot: Spot) -> read Extent? {
  for earlier in reverse 0..position {
    answer = area.answer_at(earlier, spot)
    if answer is :agreed(_) or (answer is :silence and earlier == position - 1) {
      return area.versions[earlier].kept
    }
  }

  none
}
