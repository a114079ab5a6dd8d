// The library as other projects see it. Start from `Record`.

pub module

import time { Date }
import ./src/area as areas
import ./src/deadlines
import ./src/entry
import ./src/extent
import ./src/matter
import ./src/names
import ./src/office as offices
import ./src/part
import ./src/project as projects
import ./src/record
import ./src/refusal
import ./src/standing
import ./src/version

// The record, and how logging or loading can fail.
pub type Record = record.Record
pub type Line = record.Line
pub type Refusal = refusal.Refusal
pub type Release = refusal.Release
pub type Damaged = record.Damaged

// Names and ground. Make a Name, a Plot or a Depth with its `read`.
pub type Name = names.Name
pub type Plot = names.Plot
pub type Plots = names.Plots
pub type Depth = extent.Depth
pub type Layer = extent.Layer
pub type Extent = extent.Extent
pub type Spot = extent.Spot
pub type Limit = extent.Limit
pub type PlotChoice = extent.PlotChoice

// What can be logged.
pub type Entry = entry.Entry
pub type Event = entry.Event
pub type Days = entry.Days
pub type Periods = entry.Periods
pub type NewProject = entry.NewProject
pub type Mistake = entry.Mistake
pub type Change = entry.Change
pub type Action = entry.Action
pub type Submission = entry.Submission
pub type AreaPlan = entry.AreaPlan
pub type Reply = entry.Reply
pub type Scope = entry.Scope
pub type Objection = entry.Objection
pub type NewMatter = entry.NewMatter
pub type Kind = entry.Kind
pub type NewDueDate = entry.NewDueDate

// Where things stand. Only logging an entry changes these.
pub type Office = offices.Office
pub type Project = projects.Project
pub type Area = areas.Area
pub type Version = version.Version
pub type Answer = version.Answer
pub type Given = version.Given
pub type Part = part.Part
pub type Band = part.Band
pub type Matter = matter.Matter
pub type Place = matter.Place
pub type Deadline = matter.Deadline
pub type Party = matter.Party
pub type Standing = standing.Standing
pub type DeadlineItem = deadlines.Item

pub fn standing_of(project: Project, area: Area) -> Standing { standing.standing_of(project, area) }

// The standing of each of the area's plots.
pub fn plot_standings(project: Project, area: Area) -> Map<Plot, Standing> {
  standing.plot_standings(project, area)
}

// Every deadline that's running, earliest first.
pub fn deadline_list(office: Office) -> List<DeadlineItem> { deadlines.list(office) }

// The same list, as a table for staff.
pub fn deadline_report(office: Office, today: Date) -> Text { deadlines.report(office, today) }
