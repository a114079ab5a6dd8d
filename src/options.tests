import ./helpers { depth, name, plot }

fn planned(area: Str, labels: List<Text>, deepest: Str) -> Plan {
  extent = Extent { plots: Set.of(labels.map(label => plot(label))), depth: depth(deepest) }
  Plan { area: AreaPlan { name: name(area), extent } }
}

test "an area's name can have spaces, commas and an @, and a plot's label can have spaces" {
  expect Plan.read("Bridge @ MP 12, north = Lot 1, Lot 2 @ 2 ft")
    == planned("Bridge @ MP 12, north", ["Lot 1", "Lot 2"], "2ft")
}

// What can follow the start of a plan.
type Piece = plot | word | depth | other_area

test "a plan is read only if it has one area and one depth, and then has all that was typed" {
  var text = "Pad=A", labels: List<Text> = ["A"], depths = List<Text>(), areas = 1
  for number in 1..=each(1..=5) {
    match each(Piece.all) {
      :plot => {
        text.add(",B{number}")
        labels.push("B{number}")
      }
      :word => {
        text.add(" {number}")
        labels[labels.size - 1].add(" {number}")
      }
      :depth => {
        text.add("@{number}m")
        depths.push("{number}m")
      }
      :other_area => {
        text.add("=C{number}")
        areas += 1
      }
    }
  }

  if areas == 1 and depths.size == 1 and text.ends_with(depths[0]) {
    expect Plan.read(text) == planned("Pad", labels, depths[0])
  } else {
    expect Plan.read(text) is none
  }
}
