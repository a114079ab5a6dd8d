// Which areas and plots an open matter holds.
part of project

// An open matter holds the areas that it names, and those that have a plot which it was put on or
// which a named area has had since its date. It holds no others. One on plots names no area.
pub spec fn Project.is_under(self, matter: Matter, area: Area) -> Bool {
  matter.is_open() and match matter.place {
    :whole_project => true
    :areas(named, ground) => (any name in named { name.key() == area.name.key() })
      or any plot in area.extent.plots {
        ground.has(plot) or any name in named { @has_had(name.key(), plot, matter.raised_on) }
      }
    :plots(held) => any plot in area.extent.plots { held.has(plot) }
  }
}

// The plots that an open matter on named areas or on plots holds, under any name.
pub spec fn Project.holds_plot(self, matter: Matter, plot: Plot) -> Bool {
  matter.is_open() and match matter.place {
    :whole_project => false
    :areas(named, ground) => ground.has(plot)
      or any name in named { @has_had(name.key(), plot, matter.raised_on) }
    :plots(held) => held.has(plot)
  }
}

// Neither a new name nor a new shape gets an area out from under an open matter. The named areas'
// later plots are read from their histories and not stored, since plans that are logged late can
// change what an area had on the matter's date.
pub fn Project.holds(self, matter: Matter, area: Area) -> Bool {
  claim result == @is_under(matter, area)

  if not matter.is_open() { return false }
  plots = area.extent.plots
  if matter.place is :plots(held) { return held.has_any(plots) }
  :areas(named, ground) = matter.place else return true
  key = area.name.key()
  ground.has_any(plots) or named.any(name => name.key() == key) or named.any(name => {
    @areas.get(name.key()) is some(named_area) and named_area.has_had_any(plots, matter.raised_on)
  })
}
