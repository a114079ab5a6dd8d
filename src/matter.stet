// Something that the office has raised about a project, and that stays open until staff close it.
import time { Date }
import ./entry { Kind, Periods }
import ./names { Name, Plot, name_list, plot_phrase }
import ./refusal { Refusal, check_not_before, due_date }

// What a matter is on. `:areas` has the areas that it was raised on, and the plots that it was put
// on when it was logged. That reaches further as those areas change, while `:plots` never does. Ask
// `Project.holds` which areas are under it.
pub type Place = whole_project | areas(names: List<Name>, ground: Set<Plot>) | plots(Set<Plot>)

pub Place is Shown {
  fn text(self) -> Text {
    match self {
      :whole_project => "whole project"
      :areas(named, _) => name_list(named)
      :plots(plots) => plot_phrase(plots)
    }
  }
}

pub type Party = office | agency

pub data Deadline { owed_by: Party, due: Date }

pub type Matter {
  pub readonly number: Int,  // the number of the entry that raised it
  pub readonly kind: Kind,
  pub readonly place: Place,
  pub readonly public_text: Text,
  pub readonly raised_on: Date,
  pub readonly deadline: Deadline?,
  // When what was asked for arrived, or when the office responded to a discovery.
  pub readonly answered_on: Date? = none,
  pub readonly closed_on: Date? = none,
}
  claim @deadline?.owed_by == @waits_on()

// Whose turn it is. An open request is always someone's, and so is a discovery with no response.
pub spec fn Matter.waits_on(self) -> Party? {
  if @closed_on is not none { return none }
  match (@kind, @answered_on) {
    (:survey | :information, none) => :agency
    (:survey | :information, some(_)) | (:discovery, none) => :office
    else => none
  }
}

internal fn Matter.new(
  number: Int,
  on: Date,
  kind: Kind,
  take place: Place,
  public_text: Str,
  periods: Periods,
) -> Matter {
  deadline: Deadline? = match kind {
    :discovery => Deadline { owed_by: :office, due: due_date(on, periods.discovery) }
    :survey => Deadline { owed_by: :agency, due: due_date(on, periods.survey) }
    :information => Deadline { owed_by: :agency, due: due_date(on, periods.information) }
    :stop_work | :objection | :concern | :condition => none
  }

  Matter { number, kind, place, public_text, raised_on: on, deadline }
}

pub fn Matter.is_open(self) -> Bool { @closed_on is none }

pub fn Matter.last_step_on(self) -> Date { @answered_on else @raised_on }

// What the office asked for has arrived. The request stays open, and it's the office's turn.
internal fn Matter.receive(edit self, on: Date, periods: Periods) {
  @check_open(on)
  if @kind is not :survey | :information { fail Refusal.not_a_request(@number) }
  if @answered_on is not none { fail Refusal.already_answered(@number) }
  @deadline = Deadline { owed_by: :office, due: due_date(on, periods.review) }
  @answered_on = on
}

// The office has responded to a discovery. Work stays stopped.
internal fn Matter.respond(edit self, on: Date) {
  @check_open(on)
  if @kind is not :discovery { fail Refusal.not_a_discovery(@number) }
  if @answered_on is not none { fail Refusal.already_answered(@number) }
  @deadline = none
  @answered_on = on
}

internal fn Matter.reschedule(edit self, due: Date) {
  earliest = @last_step_on()
  edit deadline = @deadline else fail Refusal.no_deadline(@number)
  check_not_before(due, earliest)
  deadline.due = due
}

internal fn Matter.close(edit self, on: Date) {
  @check_open(on)
  @deadline = none
  @closed_on = on
}

fn Matter.check_open(self, on: Date) {
  if not @is_open() { fail Refusal.already_closed(@number) }
  check_not_before(on, @last_step_on())
}
