// Which submission each spot of an area is reviewed under, and what the tribe has said of it.
import ./area { Area }
import ./extent { Depth, Layer, Spot }
import ./names { Plot }
import ./version { Answer, Version }

// `position` is that of the area's version.
pub data Review { position: Int, answer: Answer }

// A spot is reviewed under the plans that brought it in, until other plans follow an objection to
// it while it isn't agreed. A later submission had it too, so the answer to that also counts.
pub spec fn is_review_of(area: Area, spot: Spot, review: Review) -> Bool {
  starts_review(area, spot, review.position) and any last in review.position..area.versions.size {
    area.answer_at(last, spot) == review.answer
      and (review.answer is :agreed(_) or last == area.versions.size - 1)
      and every at in review.position..last { area.answer_at(at, spot) is :silence }
  }
}

spec fn starts_review(area: Area, spot: Spot, position: Int) -> Bool {
  0 <= position < area.versions.size
    and area.versions[position].kept.has(spot)
    and every at in 0..position {
      if area.versions[at].kept.has(spot) {
        area.answer_at(at, spot) is not :agreed(_)
          and area.answer_at(position - 1, spot) is :objected(_)
      }
    }
}

pub proof fn a_spot_has_one_review(area: Area, spot: Spot, a: Review, b: Review) {
  require is_review_of(area, spot, a), is_review_of(area, spot, b)

  claim a == b
}

pub proof fn reviews_are_truthful(area: Area, spot: Spot, review: Review) {
  require is_review_of(area, spot, review)

  claim area.extent.has(spot)
  claim (review.answer is :agreed(_)) == area.is_agreed_at(spot)
  claim (review.answer is :silence) == area.is_owed_review_at(spot)
}

// No answer to these versions stops partway through the layer, on this plot.
spec fn is_answered_alike(versions: [Version], plot: Plot, layer: Layer) -> Bool {
  every version in versions {
    every given in version.answers {
      if given.limit.to is some(to) and layer.has(to) and given.limit.plots.has(plot) {
        to.reach() == layer.to.reach()
      }
    }
  }
}

proof fn alike_spots_share_a_review(area: Area, first: Int, a: Spot, b: Spot, review: Review) {
  require 0 <= first < area.versions.size, a.plot == b.plot, is_review_of(area, a, review)
  require area.versions[first].kept.has(a), area.versions[first].kept.has(b)
  require every at in 0..first {
    not area.versions[at].kept.has(a) and not area.versions[at].kept.has(b)
  }

  require every at in first..area.versions.size {
    every given in area.versions[at].answers { given.limit.covers(a) == given.limit.covers(b) }
  }

  claim is_review_of(area, b, review)

  prove every at in first..area.versions.size {
    area.versions[at].answer_for(a) == area.versions[at].answer_for(b)
  }

  prove every at in first..area.versions.size { area.answer_at(at, a) == area.answer_at(at, b) }
  prove every at in 0..area.versions.size {
    area.versions[at].kept.has(a) == area.versions[at].kept.has(b)
  }

  prove starts_review(area, b, review.position)
}

// `first` is the position of the first version that has kept the spot.
fn review_at(area: Area, spot: Spot, first: Int) -> Review {
  proved require 0 <= first < area.versions.size
    and area.versions[first].kept.has(spot)
    and every at in 0..first { not area.versions[at].kept.has(spot) }

  claim is_review_of(area, spot, result)

  var position = first
  for at in first..area.versions.size {
    invariant every passed in position..at { area.answer_at(passed, spot) is :silence }

    answer = area.answer_at(at, spot)
    if answer is :agreed(_) or at == area.versions.size - 1 { return Review { position, answer } }
    if answer is :objected(_) { position = at + 1 }
  }

  panic("the latest plans end the search")
}

pub data ReviewedLayer { layer: Layer, review: Review }

// The layers have just the plot's ground down to this depth, each with its review.
spec fn covers_down_to(area: Area, plot: Plot, layers: [ReviewedLayer], bottom: Depth?) -> Bool {
  layers.last()?.layer.to == bottom
    and (every depth: Depth {
      if bottom is some(end) and depth.reach() <= end.reach() {
        any found in layers { found.layer.has(depth) }
      }
    })
    and every found in layers { found.is_true_of(area, plot) }
}

pub spec fn ReviewedLayer.is_true_of(self, area: Area, plot: Plot) -> Bool {
  @layer.has(@layer.to) and every depth: Depth {
    if @layer.has(depth) { is_review_of(area, Spot { plot, depth }, @review) }
  }
}

// Splits one plot of the area wherever its review or its answer changes, from the surface down.
pub fn layers_of(area: Area, plot: Plot) -> List<ReviewedLayer> {
  proved require area.extent.plots.has(plot)

  claim every depth: Depth {
    if area.extent.has(Spot { plot, depth }) {
      any found in result { found.layer.has(depth) }
    }
  }

  claim every found in result { found.is_true_of(area, plot) }

  var layers = List<ReviewedLayer>(), below: Depth? = none
  for first, version in area.versions {
    invariant covers_down_to(area, plot, layers, below)
    invariant every at in 0..first { not area.versions[at].kept.goes_below(plot, below) }

    // This goes through the depths that no earlier version has kept.
    while version.kept.goes_below(plot, below) {
      invariant covers_down_to(area, plot, layers, below)
      invariant every at in 0..first { not area.versions[at].kept.goes_below(plot, below) }

      to = next_boundary(area.versions[first..], plot, Layer { below, to: version.kept.depth })
      review = review_at(area, Spot { plot, depth: to }, first)
      prove every depth: Depth {
        if (Layer { below, to }).has(depth) { is_review_of(area, Spot { plot, depth }, review) }
      } by {
        alike_spots_share_a_review(
          area,
          first,
          Spot { plot, depth: to },
          Spot { plot, depth },
          review,
        )
      }

      if edit layers.last() is some(above) and above.review == review {
        above.layer.to = to
      } else {
        layers.push(ReviewedLayer { layer: Layer { below, to }, review })
      }

      below = to
    }
  }

  layers
}

// The first depth in the layer at which an answer for this plot stops, or else the layer's end.
fn next_boundary(versions: [Version], plot: Plot, whole: Layer) -> Depth {
  proved require whole.has(whole.to)

  claim whole.has(result) and is_answered_alike(versions, plot, Layer { ..whole, to: result })

  var layer = whole
  for version in versions {
    for index, given in version.answers {
      invariant every done in version.answers[..index] {
        if done.limit.to is some(to) and layer.has(to) and done.limit.plots.has(plot) {
          to.reach() == layer.to.reach()
        }
      }

      if given.limit.to is some(to) and layer.has(to) and given.limit.plots.has(plot) {
        layer.to = to
      }
    }
  }

  layer.to
}
