// Raising a matter, and putting it on areas or on plots.
part of project

fn Project.raise(edit self, number: Int, on: Date, raised: NewMatter, periods: Periods) {
  claim if succeeds {
    keeps_every_rule(old self, number, on, :raise(raised), periods, self)
  }

  claim if fails { identical(self, old self) }

  place: Place = match raised.scope {
    :all => :whole_project
    :areas(named) => @place_on_areas(named, on)
    :plots(plots) => @place_on_plots(plots.listed)
  }

  @matters.push(Matter.new(number, on, raised.kind, place, raised.public_text, periods))
}

// The place of a matter that arose in these areas on this date. It has their names, so it follows
// them, and the plots that they've had since, as they may have moved by the time it's logged. One
// that answers a submission also takes in the ground that was submitted.
fn Project.place_on_areas(self, named: [Name], on: Date, submission: Int? = none) -> Place {
  claim if succeeds {
    result is :areas(spellings, ground)
      and (every key: Text { has_key(spellings, key) == has_key(named, key) })
      and is_ground_of(self, spellings, on, submission, ground)
  }

  check_names(named)
  var spellings = List<Name>(), ground = Set<Plot>()
  for at, name in named {
    invariant spellings.size == at and every i in 0..at { spellings[i].key() == named[i].key() }
    invariant is_ground_of(self, spellings, on, submission, ground)

    area = @area(name)
    spellings.push(area.name)
    ground.add_all(area.plots_since(on))
    if submission is some(number) and area.version(number) is some(version) {
      ground.add_all(version.submitted.plots)
    }
  }

  :areas(spellings, ground)
}

// The place of a matter that's on just these plots, and follows no area. Each has to have been in
// some plans. Those that were replaced or withdrawn count too, since the ground is still there.
fn Project.place_on_plots(self, plots: Set<Plot>) -> Place {
  claim if succeeds { result is :plots(held) and identical(held, plots) }

  check_lists_a_plot(plots)
  for plot in plots {
    if not @areas.any((_, area) => area.all_plots.has(plot)) { fail Refusal.no_such_plot(plot) }
  }

  :plots(plots)
}

fn Project.find_matter(self, number: Int) -> Int {
  @matters.find_where(matter => matter.number == number) else fail Refusal.no_such_matter(number)
}
