// Short ways for tests to write values.
import time { Date }
import ./extent { Depth, Extent }
import ./names { Name, Plot }

pub fn name(text: Str) -> Name { Name.read(text) else panic("the test's name is valid") }

pub fn plot(text: Str) -> Plot { Plot.read(text) else panic("the test's plot is valid") }

pub fn depth(text: Str) -> Depth { Depth.read(text) else panic("the test's depth is valid") }

// `plots` has a space between labels.
pub fn dig(plots: Str, deepest: Str) -> Extent {
  Extent { plots: Set.of(plots.words().map(label => plot(label))), depth: depth(deepest) }
}

// Day 1 is 2027-01-01.
pub fn day(number: Int) -> Date {
  Date { year: 2027, month: 1, day: 1 }.plus_days(number - 1) else panic("the test's day is valid")
}
