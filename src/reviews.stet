// Which submission each spot of an area is reviewed under, and what the tribe has said of it.
import ./area { Answer, Area }
import ./extent { Depth, Layer, Spot }
import ./names { Plot }

// `position` is that of the area's version.
pub data Review { position: Int, answer: Answer }

// A spot is reviewed under the plans that brought it in, until other plans follow an objection to
// it while it isn't agreed. A later submission had it too, so the answer to that also counts.
pub spec fn is_review_of(area: Area, spot: Spot, review: Review) -> Bool {
  starts_review(area, spot, review.position) and any last in review.position..area.versions.size {
    area.answer_at(last, spot) == review.answer
      and (review.answer is :agreed(_) or last == area.versions.size - 1)
      and every at in review.position..last { area.answer_at(at, spot) is :silence }
  }
}

spec fn starts_review(area: Area, spot: Spot, position: Int) -> Bool {
  0 <= position < area.versions.size
    and area.versions[position].kept.has(spot)
    and every at in 0..position {
      if area.versions[at].kept.has(spot) {
        area.answer_at(at, spot) is not :agreed(_)
          and area.answer_at(position - 1, spot) is :objected(_)
      }
    }
}

fn review_at(area: Area, spot: Spot) -> Review {
  proved require area.extent.has(spot)

  claim is_review_of(area, spot, result)

  first = area.versions.find_where(version => version.kept.has(spot))
    else panic("the latest plans have all of the area")
  var position = first
  for at in first..area.versions.size {
    answer = area.answer_at(at, spot)
    if answer is :agreed(_) or at == area.versions.size - 1 { return Review { position, answer } }
    if answer is :objected(_) { position = at + 1 }
  }

  panic("the latest plans end the search")
}

pub data ReviewedLayer { layer: Layer, review: Review }

// Splits one plot of the area wherever its review or its answer changes, from the surface down.
pub fn layers_of(area: Area, plot: Plot) -> List<ReviewedLayer> {
  proved require area.extent.plots.has(plot)

  claim every depth: Depth {
    area.extent.has(Spot { plot, depth }) == any found in result { found.layer.has(depth) }
  }

  claim every found in result {
    found.layer.has(found.layer.to) and every depth: Depth {
      if found.layer.has(depth) { is_review_of(area, Spot { plot, depth }, found.review) }
    }
  }

  var layers = List<ReviewedLayer>(), below: Depth? = none
  loop {
    to = next_boundary(area, plot, below)
    review = review_at(area, Spot { plot, depth: to })
    if edit layers.last() is some(above) and above.review == review {
      above.layer.to = to
    } else {
      layers.push(ReviewedLayer { layer: Layer { below, to }, review })
    }

    if to.reach() == area.extent.depth.reach() { return layers }
    below = to
  }
}

// The next depth down at which any plans end, or any answer for this plot. Nothing changes on the
// way there.
fn next_boundary(area: Area, plot: Plot, below: Depth?) -> Depth {
  var layer = Layer { below, to: area.extent.depth }
  for version in area.versions {
    if layer.has(version.kept.depth) { layer.to = version.kept.depth }
    for given in version.answers {
      if given.limit.to is some(to) and layer.has(to) and given.limit.plots.has(plot) {
        layer.to = to
      }
    }
  }

  layer.to
}
