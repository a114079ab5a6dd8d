// Why an entry can't be logged. An entry that's refused changes nothing.
import time { Date }
import ./extent { Depth }
import ./names { Name, Plot, name_list }

// The areas that a void of plans frees from one open matter, though they have plots that it held.
pub data Release { matter: Int, areas: List<Name> }

pub Release is Shown {
  fn text(self) -> Text { "{name_list(@areas)} from the matter in entry {@matter}" }
}

pub type Refusal =
  | no_periods
  | project_exists(Name)
  | no_such_project(Name)
  | already_archived(Name)
  | no_such_area(Name)
  | no_such_plot(Plot)
  | no_areas
  | no_plots_left
  | no_plots(area: Name)
  | named_twice(area: Name)
  | already_withdrawn(area: Name)
  | no_such_submission(Int)
  | not_in_submission(area: Name, submission: Int)
  | misplaced_limit
  | plot_not_in_submission(plot: Plot, submission: Int)
  | deeper_than_submitted(Depth)
  | no_such_matter(Int)
  | not_a_request(Int)
  | not_a_discovery(Int)
  | already_answered(Int)
  | already_closed(Int)
  | no_deadline(Int)
  | not_voidable(Int)
  | already_voided(Int)
  | depended_on(by: Int)
  | would_release(List<Release>)
  | dated_before(Date)
  | in_the_future(Date)
  | due_out_of_range

pub Refusal is Shown {
  fn text(self) -> Text {
    match self {
      :no_periods => "the office's periods haven't been set"
      :project_exists(name) => "there's already a project called {name}"
      :no_such_project(name) => "there's no project called {name}"
      :already_archived(name) => "{name} has already been archived"
      :no_such_area(name) => "the project has no area called {name}"
      :no_such_plot(plot) => "none of the project's plans have had plot {plot}"
      :no_areas => "no area is named"
      :no_plots_left => "that leaves no plot"
      :no_plots(area) => "{area} has no plots"
      :named_twice(area) => "{area} is named twice"
      :already_withdrawn(area) => "{area} has already been withdrawn"
      :no_such_submission(number) => "entry {number} didn't submit any area of this project"
      :not_in_submission(area, submission) => "{area} wasn't in submission {submission}"
      :misplaced_limit => "a limit needs exactly one area, and an objection's can only list plots"
      :plot_not_in_submission(plot, submission) =>
        "plot {plot} wasn't in that area in submission {submission}"
      :deeper_than_submitted(depth) => "those plans only go down to {depth}"
      :no_such_matter(number) => "entry {number} didn't raise a matter in this project"
      :not_a_request(number) => "entry {number} isn't a request for information or a survey"
      :not_a_discovery(number) => "entry {number} isn't a discovery"
      :already_answered(number) => "entry {number} has already been answered"
      :already_closed(number) => "entry {number} has already been closed"
      :no_deadline(number) => "entry {number} has no deadline running in this project"
      :not_voidable(number) => "this project has no entry {number} that can be voided"
      :already_voided(number) => "entry {number} has already been voided"
      :depended_on(number) =>
        "entry {number} depends on that one, and would have to be voided first"
      :would_release(releases) =>
        "that would release {releases.map(release => "{release}").join("; and ")}"
      :dated_before(date) => "the date can't be before {date}, when what it follows happened"
      :in_the_future(date) => "{date} is in the future"
      :due_out_of_range => "the deadline would be after the year 9999"
    }
  }
}

pub fn check_not_before(date: Date, earliest: Date) {
  if date < earliest { fail Refusal.dated_before(earliest) }
}

pub fn check_lists_a_plot(listed: Set<Plot>) {
  if listed.is_empty() { fail Refusal.no_plots_left }
}

pub fn due_date(start: Date, days: Int) -> Date {
  claim if succeeds { time.days_between(start, result) == days }

  start.plus_days(days) else fail Refusal.due_out_of_range
}
