// Short ways for tests to write values.
import ./extent { Depth, Extent }
import ./names { Name, Plot }

pub fn name(text: Str) -> Name { Name.read(text) else panic("the test's name is valid") }

pub fn plot(text: Str) -> Plot { Plot.read(text) else panic("the test's plot is valid") }

pub fn depth(text: Str) -> Depth { Depth.read(text) else panic("the test's depth is valid") }

// `plots` has a space between labels.
pub fn dig(plots: Str, deepest: Str) -> Extent {
  Extent { plots: Set.of(plots.words().map(label => plot(label))), depth: depth(deepest) }
}
