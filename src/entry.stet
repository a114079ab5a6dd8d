// What staff can log. Entries are numbered from 1, and a later one refers to an earlier one by its
// number.
import time { Date }
import ./extent { Extent, Limit, Spot }
import ./names { Name, Plots, has_key }

// `on` is the day that it happened, which may be before the day that it's logged.
pub data Entry { on: Date, event: Event }

pub type Event =
  | set_periods(Periods)
  | add_project(NewProject)
  | change(Change)
  | void(Mistake)
  | archive(Name)  // puts away the project with this name

pub fn Entry.is_about(self, project: Name) -> Bool {
  match @event {
    :set_periods(_) => false
    :add_project(added) => added.name.key() == project.key()
    :change(change) => change.project.key() == project.key()
    :void(mistake) => mistake.project.key() == project.key()
    :archive(name) => name.key() == project.key()
  }
}

pub type Days = Int where it >= 1

// The office's own periods, in calendar days.
pub data Periods {
  review: Days,       // for the office to review a submission, or material that it asked for
  information: Days,  // for an agency to send information
  survey: Days,       // for an agency to send a survey report
  discovery: Days,    // for the office to respond to a discovery
}

pub data NewProject { name: Name, agency: Name }

// An entry that was logged in error. It stays in the record, and no longer counts.
pub data Mistake { project: Name, entry: Int }

pub data Change { project: Name, action: Action }

// `receive`, `respond` and `close` hold the number of the entry that raised the matter.
pub type Action =
  | submit(Submission)
  | agree(Reply)
  | object(Objection)
  | raise(NewMatter)
  | receive(Int)
  | respond(Int)
  | close(Int)
  | reschedule(NewDueDate)

// Areas that a submission doesn't mention stay as they were.
pub data Submission { areas: List<AreaPlan> = [], withdrawn: List<Name> = [] }

pub spec fn Submission.mentions(self, area_key: Str) -> Bool {
  has_key(@withdrawn, area_key) or any plan in @areas { plan.name.key() == area_key }
}

// The whole of an area as it's now planned, and not just what has changed.
pub data AreaPlan { name: Name, extent: Extent }

// The tribe's answer to a submission. `by` is who gave it, and `:all` means that submission's
// areas. One that names exactly one area can have a limit.
pub data Reply { submission: Int, scope: Scope, by: Name, limit: Limit? = none }

// The spot isn't on the plots that the reply lists, or is on one that it excepts, or is too deep.
pub spec fn Reply.leaves_out(self, spot: Spot) -> Bool {
  @limit is some(limit)
    and ((limit.plots is :only(plots) and not plots.listed.has(spot.plot))
      or (limit.plots is :except(plots) and plots.listed.has(spot.plot))
      or (limit.to is some(to) and spot.depth.reach() > to.reach()))
}

// Only a matter can be on `:plots`, since an answer is always for some area.
pub type Scope = all | areas(List<Name>) | plots(Plots)

pub spec fn Scope.takes_in(self, area_key: Str) -> Bool {
  match self {
    :all => true
    :areas(named) => has_key(named, area_key)
    :plots(_) => false
  }
}

pub spec fn Reply.is_to(self, area_key: Str, submission: Int) -> Bool {
  @submission == submission and @scope.takes_in(area_key)
}

pub spec fn Reply.is_for(self, area_key: Str, submission: Int, spot: Spot) -> Bool {
  @is_to(area_key, submission) and not @leaves_out(spot)
}

// An objection answers the submission, and also opens a matter. Its limit can only list plots, and
// then the matter is on those alone.
pub data Objection { reply: Reply, public_text: Text = "" }

// `:all` means the whole project, including areas that are added later. `public_text` is written
// for the agency to read.
pub data NewMatter { kind: Kind, scope: Scope, public_text: Text = "" }

// Moves the deadline of a submission or a matter.
pub data NewDueDate { entry: Int, due: Date }

pub table Kind | title: Str {
  discovery    | "Unexpected discovery"
  stop_work    | "Stop-work order"
  objection    | "Objection"
  concern      | "Concern"
  survey       | "Survey request"
  information  | "Request for information"
  condition    | "Condition"
}
