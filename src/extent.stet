// How much ground a piece of work disturbs: which plots, and how deep.
import ./names { Plot, Plots, SavedPlot }

table Unit | tenths_of_mm: u16 {
  cm       | 100
  m        | 10_000
  inches   | 254
  ft       | 3048
}

fn Unit.symbol(self) -> Str {
  if self is :inches { "in" } else { @name }
}

type Amount = Decimal(3)

// A digging depth, kept in the unit that the agency used. Zero is work on the surface alone.
pub type Depth { amount: Amount, unit: Unit } where amount >= 0

pub Depth is Shown, FromText {
  misfit = "must be a depth such as 1.5m, 30cm, 4ft or 18in"

  fn text(self) -> Text { "{@amount.text().without_trailing_zeros()} {@unit.symbol()}" }

  fn read(text: Str) -> Depth? {
    unit = try Unit.all.first_where(unit => text.ends_with(unit.symbol()))
    amount = try Amount.read(text.trim_suffix(unit.symbol()).trim())
    if amount < 0 { return none }
    Depth { amount, unit }
  }
}

// The depth in a unit so fine that nothing is rounded. Compare depths by this.
pub fn Depth.reach(self) -> i128 { i128(@amount.units) * i128(@unit.tenths_of_mm) }

// The depths from just under `below`, or else from the surface, down to `to`.
pub data Layer { below: Depth?, to: Depth }

pub Layer is Shown {
  fn text(self) -> Text {
    if @below is some(below) { "below {below} to {@to}" } else { "to {@to}" }
  }
}

pub fn Layer.has(self, depth: Depth) -> Bool {
  depth.reach() <= @to.reach() and (@below is not some(below) or below.reach() < depth.reach())
}

// Compare and sort layers by this. One that starts at the surface comes before one below 0 m.
pub fn Layer.span(self) -> (i128, i128) { (@below?.reach() else -1, @to.reach()) }

// Each of the plots, from the surface down to the depth.
pub data Extent { plots: Set<Plot>, depth: Depth }

// A saved list may have one plot in two spellings, which a Set would refuse to read.
pub data SavedExtent { plots: List<SavedPlot>, depth: Depth }

pub Extent is StandIn {
  fn stand_in(self) -> SavedExtent {
    SavedExtent { plots: @plots.map(plot => SavedPlot { plot }), depth: @depth }
  }

  fn from_stand_in(take saved: SavedExtent) -> Extent? {
    Extent { plots: Set.of(saved.plots.map(listed => listed.plot)), depth: saved.depth }
  }
}

// A point in the ground. The rules are claimed for every spot.
pub data Spot { plot: Plot, depth: Depth }

pub fn Extent.has(self, spot: Spot) -> Bool {
  @plots.has(spot.plot) and spot.depth.reach() <= @depth.reach()
}

// Whether this has any of the plot's ground under that depth, or any at all if there's no depth.
pub fn Extent.goes_below(self, plot: Plot, below: Depth?) -> Bool {
  Layer { below, to: @depth }.has(@depth) and @plots.has(plot)
}

// Leaves only the ground that's also in `other`.
pub fn Extent.trim_to(edit self, other: Extent) {
  claim every spot: Spot { @has(spot) == ((old self).has(spot) and other.has(spot)) }

  @plots.retain_all(other.plots)
  if other.depth.reach() < @depth.reach() { @depth = other.depth }
}

pub type PlotChoice = all | only(Plots) | except(Plots)

pub fn PlotChoice.has(self, plot: Plot) -> Bool {
  match self {
    :all => true
    :only(plots) => plots.listed.has(plot)
    :except(plots) => not plots.listed.has(plot)
  }
}

// How much of some plans an answer is for: these of their plots, from the surface down to `to`. By
// default it's for all of them.
pub data Limit { plots: PlotChoice = :all, to: Depth? = none }

pub fn Limit.covers(self, spot: Spot) -> Bool {
  (@to is not some(to) or spot.depth.reach() <= to.reach()) and @plots.has(spot.plot)
}
