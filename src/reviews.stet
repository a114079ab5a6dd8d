// Which submission each spot of an area is reviewed under, and what the tribe has said of it.
import ./area { Answer, Area, Version }
import ./extent { Depth, Layer, Spot }
import ./names { Plot }

// `position` is that of the area's version.
pub data Review { position: Int, answer: Answer }

// A spot is reviewed under the plans that brought it in, until other plans follow an objection to
// it while it isn't agreed. A later submission had it too, so the answer to that also counts.
pub spec fn is_review_of(area: Area, spot: Spot, review: Review) -> Bool {
  starts_review(area, spot, review.position) and any last in review.position..area.versions.size {
    area.answer_at(last, spot) == review.answer
      and (review.answer is :agreed(_) or last == area.versions.size - 1)
      and every at in review.position..last { area.answer_at(at, spot) is :silence }
  }
}

spec fn starts_review(area: Area, spot: Spot, position: Int) -> Bool {
  0 <= position < area.versions.size
    and area.versions[position].kept.has(spot)
    and every at in 0..position {
      if area.versions[at].kept.has(spot) {
        area.answer_at(at, spot) is not :agreed(_)
          and area.answer_at(position - 1, spot) is :objected(_)
      }
    }
}

// `first` is the position of the first version that has kept the spot.
fn review_at(area: Area, spot: Spot, first: Int) -> Review {
  proved require 0 <= first < area.versions.size
    and area.versions[first].kept.has(spot)
    and every at in 0..first { not area.versions[at].kept.has(spot) }

  claim is_review_of(area, spot, result)

  var position = first
  for at in first..area.versions.size {
    answer = area.answer_at(at, spot)
    if answer is :agreed(_) or at == area.versions.size - 1 { return Review { position, answer } }
    if answer is :objected(_) { position = at + 1 }
  }

  panic("the latest plans end the search")
}

pub data ReviewedLayer { layer: Layer, review: Review }

// Splits one plot of the area wherever its review or its answer changes, from the surface down.
pub fn layers_of(area: Area, plot: Plot) -> List<ReviewedLayer> {
  proved require area.extent.plots.has(plot)

  claim every depth: Depth {
    area.extent.has(Spot { plot, depth }) == any found in result { found.layer.has(depth) }
  }

  claim every found in result {
    found.layer.has(found.layer.to) and every depth: Depth {
      if found.layer.has(depth) { is_review_of(area, Spot { plot, depth }, found.review) }
    }
  }

  var layers = List<ReviewedLayer>(), below: Depth? = none
  for first, version in area.versions {
    // This goes through the depths that no earlier version has kept.
    while version.kept.goes_below(plot, below) {
      to = next_boundary(area.versions[first..], plot, Layer { below, to: version.kept.depth })
      review = review_at(area, Spot { plot, depth: to }, first)
      if edit layers.last() is some(above) and above.review == review {
        above.layer.to = to
      } else {
        layers.push(ReviewedLayer { layer: Layer { below, to }, review })
      }

      below = to
    }
  }

  layers
}

// The first depth in the layer at which an answer for this plot stops, or else the layer's end.
fn next_boundary(versions: [Version], plot: Plot, whole: Layer) -> Depth {
  var layer = whole
  for version in versions {
    for given in version.answers {
      if given.limit.to is some(to) and layer.has(to) and given.limit.plots.has(plot) {
        layer.to = to
      }
    }
  }

  layer.to
}
