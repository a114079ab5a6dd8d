// The command line, and the entry that each logging command stands for.
import cli
import time { Date }
import ./entry {
  Action, AreaPlan, Change, Days, Event, Kind, Mistake, NewDueDate, NewMatter, NewProject,
  Objection, Periods, Reply, Scope, Submission,
}
import ./extent { Depth, Extent, Limit, PlotChoice }
import ./names { Name, Plot, Plots, plot_list }

// Keeps a tribal preservation office's record of project consultations.
pub data Options {
  record: cli.File,     // the file that holds the office's record
  today: Date?,         // use this in place of the clock's date
  on: Date?,            // the day that an entry happened, if it wasn't today
  confidential: Text?,  // an entry's text for staff alone, or - to read it from standard input
  command: Command,
}

pub Options is cli.Cli {
  record as "RECORD",
  today as "--today DATE",
  on as "--on DATE",
  confidential as "--confidential TEXT",
  command as "COMMAND"
}

pub type Command =
  | init(PeriodOptions)               // start a record, with the office's periods
  | periods(PeriodOptions)            // change the periods, for deadlines that start from now on
  | add(project: Name, AgencyOption)  // add a project
  // log plans, each as AREA=PLOT,PLOT@DEPTH
  | submit(project: Name, areas: List<Plan>, WithdrawOption)
  | agree(project: Name, submission: Int, AgreeOptions)    // log the tribe's agreement
  | object(project: Name, submission: Int, ObjectOptions)  // log the tribe's objection
  // open a discovery, stop-work, concern, survey, information or condition
  | raise(project: Name, kind: Kind, RaiseOptions)
  | receive(project: Name, entry: Int)  // log that requested information or a survey arrived
  | respond(project: Name, entry: Int)  // log the office's response to a discovery
  | close(project: Name, entry: Int)  // close a matter, or lift a stop
  | reschedule(project: Name, entry: Int, due: Date)  // move a deadline
  | archive(project: Name)  // put away a project that's over
  | void(project: Name, entry: Int, ReleaseOption)  // take back an entry that was logged in error
  | deadlines  // for staff: list every deadline that's running
  | status(StatusOptions)  // for staff: show where all projects stand, or one in full
  | history(project: Name?)  // for staff: list a project's entries, or those that set the periods
  | summary(project: Name)  // for the agency: show where a project stands

pub data PeriodOptions {
  review: Days,       // for the office to review a submission, or material that it asked for
  information: Days,  // for an agency to send information
  survey: Days,       // for an agency to send a survey report
  discovery: Days,    // for the office to respond to a discovery
}

PeriodOptions is cli.Cli {
  review as "--review DAYS",
  information as "--information DAYS",
  survey as "--survey DAYS",
  discovery as "--discovery DAYS"
}

pub data AgencyOption {
  agency: Name,  // the agency that the summary goes to
}

pub data WithdrawOption {
  withdraw: List<Name>,  // an area that's no longer part of the project
}

pub data ReleaseOption {
  release: Bool,  // void plans even if that frees an area's ground from an open matter
}

pub data StatusOptions {
  project: Name?,
  archived: Bool,  // list only the archived projects
} where project is none or not archived, "give a project or --archived, and not both"

StatusOptions is cli.Cli { project as "PROJECT" }

// There's no default scope, so that forgetting an option can't agree to every area.
pub data AgreeOptions {
  area: List<Name>,   // an area that's agreed
  all: Bool,          // every area in that submission
  plots: PlotList?,   // only these plots of one area, as in A1,A2
  except: PlotList?,  // all of one area's plots but these
  to: Depth?,         // only down to this depth, in one area
  by: Name,           // who answered for the tribe
}
  where all == area.is_empty(), "give either --area or --all",
    plots is none or except is none, "give --plots or --except, and not both",
    area.size == 1 or (plots is none and except is none and to is none),
    "--plots, --except and --to need exactly one --area"

pub data ObjectOptions {
  area: List<Name>,   // an area that's objected to
  all: Bool,          // every area in that submission
  plots: PlotList?,   // only these plots of one area, as in A1,A2, which the agency will see
  by: Name,           // who answered for the tribe
  public: Text = "",  // text that the agency will see
}
  where all == area.is_empty(), "give either --area or --all",
    area.size == 1 or plots is none, "--plots needs exactly one --area"

pub data RaiseOptions {
  area: List<Name>,   // an area that it's about
  all: Bool,          // the whole project, including areas that are added later
  plots: PlotList?,   // just these plots, as in A1,A2, which the agency will see
  public: Text = "",  // text that the agency will see
}
  where [not area.is_empty(), all, plots is not none].count(is_given => is_given) == 1,
    "give one of --area, --all and --plots"

pub type PlotList { plots: Plots }

pub PlotList is Shown, FromText {
  misfit = "must be plots' labels with commas between them, like A1,A2"

  fn text(self) -> Text { plot_list(@plots.listed) }

  fn read(text: Str) -> PlotList? { PlotList { plots: Plots { listed: try read_plots(text) } } }
}

fn read_plots(labels: Str) -> Set<Plot>? {
  var plots = Set<Plot>()
  for label in labels.split(',') { plots.add(try Plot.read(label)) }
  plots
}

pub type Plan { area: AreaPlan }

pub Plan is Shown, FromText {
  misfit = "must each be like Pad=A1,A2@1.5m, with one area and one depth in m, cm, ft or in"

  fn text(self) -> Text {
    "{@area.name}={plot_list(@area.extent.plots)}@{@area.extent.depth}"
  }

  fn read(text: Str) -> Plan? {
    // A second area or a second depth mustn't pass for part of a name or a label.
    (name, some(ground)) = text.cut('=') else return none
    if ground.has('=') { return none }
    (labels, some(depth)) = ground.cut('@') else return none
    extent = Extent { plots: try read_plots(labels), depth: try Depth.read(depth.trim()) }
    Plan { area: AreaPlan { name: try Name.read(name), extent } }
  }
}

pub type Request = start(Periods) | log(Event) | show(Report)

pub type Report =
  | deadlines
  | overview
  | archived
  | status(Name)
  | periods
  | history(Name)
  | summary(Name)

pub fn Command.request(self) -> Request {
  match self {
    :init(days) => :start(days.periods())
    :periods(days) => :log(:set_periods(days.periods()))
    :add(name, given) => :log(:add_project(NewProject { name, agency: given.agency }))
    :submit(project, plans, given) => change(project, :submit(Submission {
      areas: plans.map(plan => plan.area),
      withdrawn: given.withdraw,
    }))
    :agree(project, submission, given) => change(project, :agree(Reply {
      submission,
      scope: scope(given.all, given.area),
      by: given.by,
      limit: limit(given.plots, given.except, given.to),
    }))
    :object(project, submission, given) => {
      reply = Reply {
        submission,
        scope: scope(given.all, given.area),
        by: given.by,
        limit: limit(given.plots),
      }

      change(project, :object(Objection { reply, public_text: given.public }))
    }
    :raise(project, kind, given) => {
      subject = given.plots.map(list => Scope.plots(list.plots)) else scope(given.all, given.area)
      change(project, :raise(NewMatter { kind, scope: subject, public_text: given.public }))
    }
    :receive(project, entry) => change(project, :receive(entry))
    :respond(project, entry) => change(project, :respond(entry))
    :close(project, entry) => change(project, :close(entry))
    :reschedule(project, entry, due) => change(project, :reschedule(NewDueDate { entry, due }))
    :archive(project) => :log(:archive(project))
    :void(project, entry, _) => :log(:void(Mistake { project, entry }))
    :deadlines => :show(:deadlines)
    :status(StatusOptions { project: none, archived: false }) => :show(:overview)
    :status(StatusOptions { project: none, archived: true }) => :show(:archived)
    :status(StatusOptions { project: some(project), .. }) => :show(:status(project))
    :history(none) => :show(:periods)
    :history(some(project)) => :show(:history(project))
    :summary(project) => :show(:summary(project))
  }
}

fn PeriodOptions.periods(self) -> Periods {
  Periods { review: @review, information: @information, survey: @survey, discovery: @discovery }
}

fn change(project: Name, action: Action) -> Request { :log(:change(Change { project, action })) }

fn scope(all: Bool, areas: List<Name>) -> Scope {
  if all { :all } else { :areas(areas) }
}

fn limit(only: PlotList?, except: PlotList? = none, to: Depth? = none) -> Limit? {
  plots: PlotChoice = match (only, except) {
    (some(list), _) => :only(list.plots)
    (none, some(list)) => :except(list.plots)
    (none, none) => :all
  }

  if plots is :all and to is none { none } else { Limit { plots, to } }
}
