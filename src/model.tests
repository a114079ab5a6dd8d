// Compares the library with a slow model of the rules, which looks at one spot of ground at a time
// and reads the whole history for each. The model uses none of the library's logic.
import time { Date }
import ./deadlines
import ./entry {
  Action, Change, Entry, Kind, Mistake, NewDueDate, NewProject, Objection, Periods, Reply,
  Submission,
}
import ./extent { Limit }
import ./helpers { day, depth, listed, name, plan, plot, raise, raise_on, record_after, reply }
import ./receipt
import ./record { Record }
import ./staff
import ./standing { Standing, plot_standings, standing_of }

// Both projects use the same names for their areas and plots.
table Job  | title: Str {
  highway  | "Highway 9"
  pipeline | "Pipeline"
}

type Site = pad | road | pit

// "twice" names one area in two ways, which has to be refused.
table Sites | names: Str {
  pad       | "pad"
  road      | "road"
  pit       | "pit"
  pad_road  | "pad ROAD"
  pit_road  | "pit road"
  twice     | "pad Pad"
  all       | "all"
}

fn Sites.listed(self) -> List<Site> {
  @names.words().filter_map(word => Site.from_name(word.lower_ascii()))
}

// The levels put the depths in order, so that the model converts no units.
table Dig    | text: Str | level: Int {
  surface    | "0in"     | 0
  just_under | "39.37in" | 1
  one        | "1m"      | 2
  hundred_cm | "100cm"   | 2
  just_over  | "3.281ft" | 3
  two        | "2m"      | 4
}

table Ground | labels: Str {
  a          | "A"
  b          | "B"
  c          | "C"
  ab         | "A B"
  bc         | "B C"
  abc        | "A B C"
}

fn Ground.phrase(self) -> Text {
  if @labels.size == 1 { "plot {@labels}" } else { "plots {@labels.replace(" ", ", ")}" }
}

// A record starts with the usual periods.
table Pace | review: Int | information: Int | survey: Int | discovery: Int {
  usual    | 30          | 14               | 60          | 2
  quick    | 10          | 5                | 20          | 1
}

data Plan { site: Site, ground: Ground, dig: Dig }

type Picked = all | only(Ground) | except(Ground)

// A step that holds an Int refers to the entry with that number. `aim` chooses one that exists.
type Step =
  | submit(Site, Ground, Dig)
  | submit_two(Plan, Plan)
  | replace(Site, Plan)
  | withdraw(Site)
  | agree(Sites, Int)
  | object(Sites, Int)
  | agree_part(Sites, Int, Picked, Dig?)
  | object_part(Sites, Int, Ground)
  | raise(Kind, Sites)
  | raise_on(Kind, Ground)
  | receive(Int)
  | respond(Int)
  | close(Int)
  | reschedule(Int)
  | void(Int)
  | set_periods(Pace)
  | archive

fn Step.plans(self) -> List<Plan> {
  match self {
    :submit(site, ground, dig) => [Plan { site, ground, dig }]
    :submit_two(first, second) => [first, second]
    :replace(_, planned) => [planned]
    else => []
  }
}

fn Step.plan_for(self, site: Site) -> Plan? {
  @plans().first_where(planned => planned.site == site)
}

fn Step.withdrawn(self) -> List<Site> {
  if self is :replace(site, _) | :withdraw(site) { [site] } else { [] }
}

fn Step.raised(self) -> Kind? {
  match self {
    :raise(kind, _) | :raise_on(kind, _) => kind
    :object(_, _) | :object_part(_, _, _) => Kind.objection
    else => none
  }
}

fn Step.changed(self) -> List<Site> { @plans().map(planned => planned.site) + @withdrawn() }

// What an agreement or an objection says.
data Word {
  is_agreement: Bool,
  sites: Sites,
  submission: Int,
  picked: Picked = :all,
  to: Dig? = none,
}

fn Step.word(self) -> Word? {
  match self {
    :agree(sites, submission) => Word { is_agreement: true, sites, submission }
    :object(sites, submission) => Word { is_agreement: false, sites, submission }
    :agree_part(sites, submission, picked, to) => Word {
      is_agreement: true,
      sites,
      submission,
      picked,
      to,
    }
    :object_part(sites, submission, ground) => Word {
      is_agreement: false,
      sites,
      submission,
      picked: :only(ground),
    }
    else => none
  }
}

fn Word.is_limited(self) -> Bool { @picked is not :all or @to is not none }

fn Picked.has(self, label: Str) -> Bool {
  match self {
    :all => true
    :only(ground) => ground.labels.contains(label)
    :except(ground) => not ground.labels.contains(label)
  }
}

fn Word.covers(self, spot: Spot) -> Bool {
  @picked.has(spot.label) and spot.dig.level <= (@to?.level else spot.dig.level)
}

// Whether the limit lists only plots that these plans have, leaves one, and goes no deeper.
fn Word.fits(self, planned: Plan) -> Bool {
  labels = planned.ground.labels
  if @picked is :only(ground) | :except(ground)
      and ground.labels.words().any(label => not labels.contains(label)) {
    return false
  }

  labels.words().any(label => @picked.has(label)) and (@to?.level else 0) <= planned.dig.level
}

type Lateness = Int where 0 <= it <= 5

// Entry n is logged on day n, which may be some days after it happened.
data Draw { step: Step, days_late: Lateness = 0, job: Job = :highway }

data Fact { number: Int, on: Int, step: Step }

// `reschedule` gives this many days from its own date.
const notice = 3

// The entries that count for one project, with those that set the periods.
type Model { facts: List<Fact> = [] }

data Spot { label: Text, dig: Dig }

const all_labels: List<Text> = ["A", "B", "C"]

fn all_spots() -> List<Spot> {
  digs = Dig.all.filter(dig => dig is not :hundred_cm)
  all_labels.flat_map(label => digs.map(dig => Spot { label, dig }))
}

fn is_each_once(sites: [Site]) -> Bool {
  sites.all(site => sites.count(other => other == site) == 1)
}

// The submission since which this spot has been in the area without a break.
fn Model.in_area_since(self, site: Site, spot: Spot) -> Int? {
  var since: Int? = none
  for fact in @facts {
    if fact.step.withdrawn().has(site) { since = none }
    if fact.step.plan_for(site) is some(planned) {
      is_inside = planned.ground.labels.contains(spot.label) and spot.dig.level <= planned.dig.level
      since = if is_inside { since else fact.number } else { none }
    }
  }

  since
}

// The areas that an answer to this submission is for.
fn Model.answered(self, sites: Sites, submission: Int) -> List<Site> {
  if sites is not :all { return sites.listed() }
  Site.all.filter(site => @submissions(site).has(submission))
}

// What this fact says of the spot in the area, if it answers for it.
fn Model.word_on(self, fact: Fact, site: Site, spot: Spot) -> Word? {
  word = try fact.step.word()
  if word.covers(spot) and @answered(word.sites, word.submission).has(site) { word } else { none }
}

// Whether the fact is an agreement that an objection to later plans took back at this spot.
fn Model.is_taken_back(self, fact: Fact, site: Site, spot: Spot) -> Bool {
  fact.step.word() is some(agreed) and agreed.is_agreement and @facts.any(other => {
    word = other.step.word() else return false
    not word.is_agreement
      and word.submission > agreed.submission
      and fact.on <= other.on
      and @word_on(other, site, spot) is not none
      and @had_only_agreed_ground(site, word, other.on)
  })
}

// Whether each spot that's objected to had been agreed to under an earlier submission by that day,
// whatever became of the agreement.
fn Model.had_only_agreed_ground(self, site: Site, objection: Word, on: Int) -> Bool {
  as_sent = @up_to(objection.submission)
  all_spots().filter(spot => objection.covers(spot)).all(spot => {
    since = as_sent.in_area_since(site, spot) else return true
    @facts.any(fact => {
      agreed = @word_on(fact, site, spot) else return false
      agreed.is_agreement and since <= agreed.submission < objection.submission and fact.on <= on
    })
  })
}

// The model as if that entry had never been logged.
fn Model.without(self, mistake: Int) -> Model {
  Model { facts: @facts.filter(fact => fact.number != mistake) }
}

fn Model.was_objected_to(self, site: Site, submission: Int, spot: Spot) -> Bool {
  @facts.any(fact => {
    @word_on(fact, site, spot) is some(word)
      and word.submission == submission
      and not word.is_agreement
  })
}

// The tribe's last word on this spot in each submission, from `since` on. True is agreement, and
// one that was taken back is left out.
fn Model.answers_since(self, site: Site, since: Int, spot: Spot) -> Map<Int, Bool> {
  var answers = Map<Int, Bool>()
  for fact in @facts {
    word = @word_on(fact, site, spot) else continue
    if word.submission >= since and not @is_taken_back(fact, site, spot) {
      answers[word.submission] = word.is_agreement
    }
  }

  answers
}

fn Model.is_agreed(self, site: Site, spot: Spot) -> Bool {
  @in_area_since(site, spot) is some(since) and @answers_since(site, since, spot).values().has(true)
}

fn Model.submissions(self, site: Site) -> List<Int> {
  @facts.filter(fact => fact.step.plan_for(site) is not none).map(fact => fact.number)
}

// The submission under which this spot is reviewed. It's the one that brought the spot in, until
// another follows an objection while the spot isn't agreed.
fn Model.reviewed_under(self, site: Site, spot: Spot) -> Int? {
  since = try @in_area_since(site, spot)
  answers = @answers_since(site, since, spot)
  submissions = @submissions(site).filter(number => number >= since)
  var review = since
  for at in 1..submissions.size {
    was_agreed = answers.any((number, is_agreement) => is_agreement and number < submissions[at])
    if @was_objected_to(site, submissions[at - 1], spot) and not was_agreed {
      review = submissions[at]
    }
  }

  review
}

// What the agency should read beside this spot. The first agreement that covers it counts, and
// otherwise an objection to the area's latest plans.
fn Model.told_of(self, site: Site, spot: Spot) -> Text? {
  review = try @reviewed_under(site, spot)
  answers = @answers_since(site, review, spot)
  agreed = answers.keys().filter(submission => answers[submission]).min()
  answered = agreed else try @submissions(site).last()
  last_word = @facts.last_where(fact => @word_on(fact, site, spot)?.submission == answered)
  answer = match last_word {
    none => "no answer given"
    some(fact) => "{if agreed is none { "objected to" } else { "agreed" }} on {day(fact.on)}"
  }

  "{day((try @fact(review)).on)}): {answer}"
}

// The submission that this spot is reviewed under, if it has no answer.
fn Model.unanswered_at(self, site: Site, spot: Spot) -> Int? {
  review = try @reviewed_under(site, spot)
  if @answers_since(site, review, spot).is_empty() { review } else { none }
}

fn Model.unanswered(self, site: Site) -> List<Int> {
  all_spots().filter_map(spot => @unanswered_at(site, spot))
}

fn Model.has(self, step: Step) -> Bool { @facts.any(fact => fact.step == step) }

fn Model.up_to(self, number: Int) -> Model {
  Model { facts: @facts.filter(fact => fact.number <= number) }
}

// The plots in an area's plans of this day or later, and in the last plans that it had before that.
fn Model.labels_since(self, site: Site, on: Int) -> Text {
  var labels = ""
  for fact in @facts {
    planned = fact.step.plan_for(site) else continue
    if fact.on < on { labels.clear() }
    labels.add(" {planned.ground.labels}")
  }

  labels
}

fn Model.has_plot(self, site: Site, label: Str) -> Bool {
  @in_area_since(site, Spot { label, dig: :surface }) is not none
}

// An open matter, with the areas that it names and the plots that it holds. One on plots names
// none.
data Hold { number: Int, kind: Kind, places: List<Site>, labels: Text }

fn Model.holds(self) -> List<Hold> {
  var holds = List<Hold>()
  for fact in @facts {
    if @has(:close(fact.number)) { continue }
    if fact.step is :raise_on(_, ground) | :object_part(_, _, ground)
        and fact.step.raised() is some(kind) {
      holds.push(Hold { number: fact.number, kind, places: [], labels: ground.labels })
    }

    (kind, places, answered) = match fact.step {
      :raise(kind, :all) => (kind, copy Site.all[..], fact.number)
      :raise(kind, sites) => (kind, sites.listed(), fact.number)
      :object(sites, submission) => (Kind.objection, @answered(sites, submission), submission)
      else => continue
    }

    var labels = ""
    for place in places {
      labels.add(@labels_since(place, fact.on) + @up_to(fact.number).labels_since(place, fact.on))
      if @fact(answered)?.step.plan_for(place) is some(planned) {
        labels.add(" {planned.ground.labels}")
      }
    }

    holds.push(Hold { number: fact.number, kind, places, labels })
  }

  holds
}

fn Model.is_on(self, site: Site, hold: Hold) -> Bool {
  hold.labels.words().any(label => @has_plot(site, label))
}

fn Model.holds_on(self, site: Site) -> List<Hold> {
  @holds().filter(hold => hold.places.has(site) or @is_on(site, hold))
}

fn Model.open_kinds(self, site: Site) -> List<Kind> { @holds_on(site).map(hold => hold.kind) }

// Each area that this step, if it voids plans, would leave free of a matter while it has a plot
// that the matter holds now. The number is the matter's.
fn Model.released_by(self, step: Step) -> List<(Text, Int)> {
  :void(mistake) = step else return []
  if @fact(mistake) is not some(target) or target.step.changed().is_empty() { return [] }

  after = @without(mistake)
  @holds().flat_map(hold => {
    Site.all
      .filter(site => after.is_on(site, hold))
      .filter(site => not after.holds_on(site).any(still => still.number == hold.number))
      .map(site => (copy site.name, hold.number))
  })
}

fn Model.standing(self, site: Site) -> Standing {
  @standing_among(site, all_spots(), @open_kinds(site))
}

// A plot is judged by its own ground, the matters on it, and those that hold its area in other
// ways.
fn Model.plot_standing(self, site: Site, label: Str) -> Standing {
  holds = @holds_on(site).filter(hold => not hold.places.is_empty() or hold.labels.contains(label))
  @standing_among(
    site,
    all_spots().filter(spot => spot.label == label),
    holds.map(hold => hold.kind),
  )
}

fn Model.labels(self, site: Site) -> List<Text> {
  all_labels.filter(label => @has_plot(site, label))
}

fn Model.statements(self, site: Site) -> List<Text> {
  standings = @labels(site).map(label => (label, @plot_standing(site, label)))
  is_split = @holds_on(site).any(hold => hold.places.is_empty())
    and standings.any(((_, standing)) => standing != standings[0].1)
  if not is_split { return [@standing(site).statement] }

  var lines = List<Text>()
  for standing in Standing.all {
    labels = standings.filter(pair => pair.1 == standing).map(pair => pair.0).join(", ")
    words = standing.statement.replace("he area", "his ground")
    if labels != "" { lines.push("{labels}: {words}") }
  }

  lines
}

fn Model.standing_among(self, site: Site, among: [Spot], kinds: [Kind]) -> Standing {
  spots = among.filter(spot => @in_area_since(site, spot) is not none)
  if kinds.has(:discovery) or kinds.has(:stop_work) { return :stopped }
  if kinds.has(:objection) { return :objection }
  if kinds.has(:concern) { return :concern }
  if kinds.has(:survey) { return :survey }
  if kinds.has(:information) { return :information }
  if spots.is_empty() { return :withdrawn }
  if spots.any(spot => @unanswered_at(site, spot) is not none) { return :under_review }
  if not spots.all(spot => @is_agreed(site, spot)) { return :not_agreed }
  if kinds.has(:condition) { :conditional } else { :agreed }
}

// The periods that were last logged before this entry.
fn Model.pace_at(self, number: Int) -> Pace {
  var pace = Pace.usual
  for fact in @up_to(number).facts {
    if fact.step is :set_periods(logged) { pace = logged }
  }

  pace
}

data Row { due: Date, entry: Int, areas: Text, is_ours: Bool }

fn Model.deadlines(self) -> List<Row> {
  var running = List<Row>()
  for fact in @facts {
    number = fact.number
    reviews = fact.step.changed().filter(site => @unanswered(site).has(number))
    pace = @pace_at(number)
    var due = fact.on + match fact.step.raised() {
      _ if not reviews.is_empty() => pace.review
      some(:information) => pace.information
      some(:survey) => pace.survey
      some(:discovery) => pace.discovery
      else => continue
    }

    for later in @facts {
      if later.step == :receive(number) { due = later.on + @pace_at(later.number).review }
      if later.step == :reschedule(number) { due = later.on + notice }
    }

    for site in reviews {
      running.push(Row { due: day(due), entry: number, areas: site.name, is_ours: true })
    }

    kind = fact.step.raised() else continue
    if @has(:close(number)) or @has(:respond(number)) { continue }
    running.push(Row {
      due: day(due),
      entry: number,
      areas: match fact.step {
        :raise(_, :all) => "whole project"
        :raise(_, sites) => sites.listed().map(site => site.name).join(", ")
        :raise_on(_, ground) => ground.phrase()
        else => panic("no other matter has a deadline")
      },
      is_ours: kind is :discovery or @has(:receive(number)),
    })
  }

  running
}

fn Model.archived_on(self) -> Date? {
  @facts.first_where(fact => fact.step is :archive).map(fact => day(fact.on))
}

// An archived project's deadlines still run, but only the office's own are listed.
fn Model.listed_deadlines(self) -> List<Row> {
  @deadlines().filter(row => row.is_ours or not @has(:archive))
}

// Whether the everyday status leaves the project out.
fn Model.is_out_of_sight(self) -> Bool {
  @has(:archive) and not @holds().any(hold => hold.kind is :discovery | :stop_work)
}

fn Model.fact(self, number: Int) -> Fact? { @facts.first_where(fact => fact.number == number) }

// The kind of the matter that this entry raised, if it's still open.
fn Model.open_kind(self, number: Int) -> Kind? {
  if @has(:close(number)) { return none }
  (try @fact(number)).step.raised()
}

// Whether this step can't be dated before that earlier fact.
fn Model.follows(self, step: Step, earlier: Fact) -> Bool {
  if step.word() is some(word) {
    number = word.submission
    return earlier.number == number
      or (earlier.step.word() is some(other)
        and other.submission == number
        and @answered(other.sites, number).any(site => @answered(word.sites, number).has(site)))
  }

  // A rescheduling follows the others for that deadline, but not those from the agency's turn.
  if step is :reschedule(entry) and earlier.step == step {
    return not @facts.any(later => later.number > earlier.number and later.step == :receive(entry))
  }

  match step {
    :receive(entry) | :respond(entry) | :close(entry) | :reschedule(entry) =>
      earlier.number == entry or earlier.step == :receive(entry) or earlier.step == :respond(entry)
    else => step.changed().any(site => earlier.step.changed().has(site))
  }
}

// Whether the deadline that this step would move is the office's. It's none for any other step.
fn Model.moves_ours(self, step: Step) -> Bool? {
  :reschedule(entry) = step else return none
  @deadlines().first_where(row => row.entry == entry)?.is_ours
}

// Whether the rules let this step be logged next, with this date.
fn Model.accepts(self, step: Step, on: Int) -> Bool {
  if @facts.any(earlier => on < earlier.on and @follows(step, earlier)) { return false }

  match step {
    :set_periods(_) => true
    :archive => not @has(step)
    :submit(_, _, _) | :submit_two(_, _) | :replace(_, _) | :withdraw(_) => is_each_once(
      step.changed()
    ) and step.withdrawn().all(site => all_spots().any(spot => @has_plot(site, spot.label)))
    :agree(_, _) | :object(_, _) | :agree_part(_, _, _, _) | :object_part(_, _, _) => {
      word = step.word() else panic("that's an answer")
      answered = @answered(word.sites, word.submission)
      not answered.is_empty()
        and is_each_once(answered)
        and (word.sites.listed().size == 1 or not word.is_limited())
        and answered.all(site => {
          @fact(word.submission)?.step.plan_for(site) is some(planned) and word.fits(planned)
        })
    }
    :raise(_, sites) =>
      is_each_once(sites.listed()) and sites.listed().all(site => not @submissions(site).is_empty())
    :raise_on(_, ground) => ground.labels.words().all(label => {
      @facts.any(fact => fact.step.plans().any(planned => planned.ground.labels.contains(label)))
    })
    :receive(matter) => @open_kind(matter) is some(:survey | :information) and not @has(step)
    :respond(matter) => @open_kind(matter) is some(:discovery) and not @has(step)
    :close(matter) => @open_kind(matter) is not none
    :reschedule(entry) => @deadlines().any(row => row.entry == entry)
    :void(mistake) => {
      // Each of the other entries has to stand without it, and to mean what it did.
      others = @without(mistake)
      @fact(mistake) is some(target)
        and target.step is not :set_periods(_)
        and every fact in others.facts {
          without = others.up_to(fact.number - 1)
          without.accepts(fact.step, fact.on)
            and without.moves_ours(fact.step) == @up_to(fact.number - 1).moves_ours(fact.step)
        }
    }
  }
}

// Points entry `number` at one of the entries that it could be about, so that most are accepted.
fn Model.aim(self, step: Step, number: Int) -> Step? {
  submissions = @facts.filter(fact => not fact.step.plans().is_empty())
  matters = @facts.filter(fact => fact.step.raised() is not none)
  match step {
    :agree(sites, choice) => :agree(sites, try pick(submissions, choice, number))
    :object(sites, choice) => :object(sites, try pick(submissions, choice, number))
    :agree_part(sites, choice, picked, to) =>
      :agree_part(sites, try pick(submissions, choice, number), picked, to)
    :object_part(sites, choice, ground) =>
      :object_part(sites, try pick(submissions, choice, number), ground)
    :receive(choice) => :receive(try pick(matters, choice, number))
    :respond(choice) => :respond(try pick(matters, choice, number))
    :close(choice) => :close(try pick(matters, choice, number))
    :reschedule(choice) => :reschedule(try pick(submissions + matters, choice, number))
    :void(choice) => :void(try pick(@facts.reversed(), choice, number))
    else => step
  }
}

// Entries 1 to 3 set the periods and add the projects.
const first_step = 4

// One choice in eight is of any entry since those, even a void or one of the other project's.
fn pick(likely: [Fact], choice: Int, number: Int) -> Int? {
  if choice.floor_mod(8) == 7 {
    return first_step + choice.floor_div(8).floor_mod(number - first_step + 1)
  }

  if likely.is_empty() { none } else { likely[choice.floor_mod(likely.size)].number }
}

fn action_for(word: Word) -> Action {
  limit = Limit {
    plots: match word.picked {
      :all => :all
      :only(ground) => :only(listed(ground.labels))
      :except(ground) => :except(listed(ground.labels))
    },
    to: word.to.map(dig => depth(dig.text)),
  }

  given = Reply {
    ..reply(word.submission, word.sites.names),
    limit: if word.is_limited() { limit } else { none },
  }

  if word.is_agreement { :agree(given) } else { :object(Objection { reply: given }) }
}

fn entry_for(job: Job, step: Step, on: Int) -> Entry {
  action: Action = match step {
    :submit(_, _, _) | :submit_two(_, _) | :replace(_, _) | :withdraw(_) => :submit(Submission {
      areas: step.plans()
        .map(planned => plan(planned.site.name, planned.ground.labels, planned.dig.text)),
      withdrawn: step.withdrawn().map(site => name(site.name)),
    })
    :agree(_, _) | :object(_, _) | :agree_part(_, _, _, _) | :object_part(_, _, _) =>
      action_for(step.word() else panic("that's an answer"))
    :raise(kind, sites) => raise(kind, sites.names)
    :raise_on(kind, ground) => raise_on(kind, ground.labels)
    :receive(matter) => :receive(matter)
    :respond(matter) => :respond(matter)
    :close(matter) => :close(matter)
    :reschedule(entry) => :reschedule(NewDueDate { entry, due: day(on + notice) })
    :void(entry) => return Entry {
      on: day(on),
      event: :void(Mistake { project: name(job.title), entry }),
    }
    :archive => return Entry { on: day(on), event: :archive(name(job.title)) }
    :set_periods(pace) => return Entry {
      on: day(on),
      event: :set_periods(Periods {
        review: pace.review,
        information: pace.information,
        survey: pace.survey,
        discovery: pace.discovery,
      }),
    }
  }

  Entry { on: day(on), event: :change(Change { project: name(job.title), action }) }
}

fn expect_same_deadlines(record: Record, models: [Model]) {
  items = deadlines.list(record.office)
  expect items.map(item => (item.due, item.entry))
    == models.flat_map(model => model.listed_deadlines()).map(row => (row.due, row.entry)).sorted()
  for job in Job.all {
    rows = items.filter(item => item.project == name(job.title)).map(item => {
      Row { due: item.due, entry: item.entry, areas: item.areas, is_ours: item.owed_by is :office }
    })

    expect Set.of(rows) == Set.of(models[Int(job)].listed_deadlines())
  }

  // A review's row lists just the ground that has no answer.
  for item in items {
    site = Site.from_name(item.areas) else continue
    if item.task.starts_with("review the") or not item.task.starts_with("review") { continue }
    model = models[if item.project == name(Job.highway.title) { 0 } else { 1 }]
    for spot in all_spots() {
      expect takes_in(item.task, spot) == (model.unanswered_at(site, spot) == item.entry)
    }
  }
}

fn expect_same_archive(record: Record, models: [Model]) {
  (everyday, archived) = (staff.overview(record.office), staff.archived_overview(record.office))
  for job in Job.all {
    model = models[Int(job)]
    on = model.archived_on()
    expect record.office.archived_on(name(job.title)) == on
    expect everyday.contains(job.title) != model.is_out_of_sight()
    expect archived.contains(job.title) == (on is not none)
  }

  count = models.count(model => model.is_out_of_sight())
  expect everyday.lines()
      .filter_map(line => line.strip_prefix("Archived, and not shown: ")?.to_int())
    == if count == 0 { [] } else { [count] }
}

fn expect_same_areas(record: Record, job: Job, model: Model) {
  project = record.office.project(name(job.title))
  for site in Site.all {
    expect project.areas.has(site.name) != model.submissions(site).is_empty()
    area = project.areas.get(site.name) else continue
    expect standing_of(project, area) == model.standing(site)
    expect plot_standings(project, area)
      == Map.of(model.labels(site), label => (plot(label), model.plot_standing(site, label)))

    all_parts = area.parts()
    expect Set.of(all_parts.map(part => (part.submission, part.answer))).size == all_parts.size
    for part in all_parts { expect_tidy(part.ground()) }

    // Each spot of the area is in exactly one of the parts that the reports print.
    for spot in all_spots() {
      (label, reach) = (plot(spot.label), depth(spot.dig.text).reach())
      parts = all_parts.filter(part => {
        part.bands.any(band => {
          band.plots.has(label)
            and reach <= band.layer.to.reach()
            and (band.layer.below is not some(below) or reach > below.reach())
        })
      })

      expect parts.map(part => part.submission)
        == if model.reviewed_under(site, spot) is some(review) { [review] } else { [] }
      expect parts.any(part => part.answer is :agreed(_)) == model.is_agreed(site, spot)
    }
  }
}

fn level_of(printed: Str) -> Int {
  Dig.all.first_where(dig => dig.text == printed.replace(" ", ""))?.level
    else panic("it was submitted")
}

// `top` is the level that it's below, which is -1 from the surface.
data Piece { labels: Text, top: Int, bottom: Int }

// Reads ground such as "C to 2 m; A, B below 1 m to 2 m" as the agency would.
fn pieces_of(ground: Str) -> List<Piece> {
  ground.split_text("; ").map(piece => {
    (start, some(bottom)) = piece.cut_text(" to ") else panic("each piece has a depth")
    (labels, top) = start.cut_text(" below ")
    Piece { labels, top: top.map(printed => level_of(printed)) else -1, bottom: level_of(bottom) }
  })
}

fn takes_in(ground: Str, spot: Spot) -> Bool {
  pieces_of(ground).any(piece => {
    piece.labels.contains(spot.label) and piece.top < spot.dig.level <= piece.bottom
  })
}

// Plots with the same depths go together, in order of those, and no plot is cut where it needn't
// be.
fn expect_tidy(ground: Str) {
  pieces = pieces_of(ground)
  for at, piece in pieces {
    expect piece.top < piece.bottom and piece.labels.words().list().is_sorted()
    for earlier in pieces[..at] {
      expect (earlier.top, earlier.bottom) < (piece.top, piece.bottom)
      expect earlier.bottom < piece.top
        or not all_labels.any(
          label => earlier.labels.contains(label) and piece.labels.contains(label)
        )
    }
  }
}

// The claims stop at the parts and the standing, so this reads the summary's own words.
fn expect_same_summary(record: Record, job: Job, model: Model) {
  for section in record.summary(name(job.title), day(1)).split_text("\n\n") {
    lines = section.lines()
    heading = lines[0].strip_prefix("Area: ") else continue
    site = Site.from_name(heading) else panic("the area was submitted")
    expect lines[1..].filter(line => not line.starts_with("  - ")).map(line => copy line.trim())
      == model.statements(site)
    expect lines
        .filter_map(line => line.strip_prefix("  - Open: "))
        .map(line => line.cut_text(" of ").0)
      == model.open_kinds(site).map(kind => kind.title)
    for spot in all_spots() {
      told = lines.filter_map(line => {
        (ground, rest) = line.trim_prefix("  - ").cut_text(" (received ")
        if rest is some(words) and takes_in(ground, spot) { some(copy words) } else { none }
      })

      expect told == if model.told_of(site, spot) is some(words) { [words] } else { [] }
    }
  }
}

// Whether this step is an agreement that leaves out a spot of its plans, which is agreed anyway.
fn Model.leaves_agreed(self, step: Step, spot: Spot) -> Bool {
  word = step.word() else return false
  word.is_agreement
    and not word.covers(spot)
    and @answered(word.sites, word.submission).any(site => {
      @up_to(word.submission).in_area_since(site, spot) is not none and @is_agreed(site, spot)
    })
}

fn expect_honest_receipt(text: Str, step: Step, model: Model) {
  left_out = all_spots().filter(spot => model.leaves_agreed(step, spot))
  named = text.lines().filter_map(line => line.strip_prefix("Left out, but still agreed: "))
  expect named.size == if left_out.is_empty() { 0 } else { 1 }
  for ground in named {
    expect_tidy(ground)
    expect all_spots().filter(spot => takes_in(ground, spot)) == left_out
  }

  if step.word() is not none { expect text.lines().size == 1 + 2 * named.size }
}

fn run(steps: [Step]) { run_drawn(steps.map(step => Draw { step })) }

fn run_drawn(draws: [Draw]) {
  var record = record_after([]), models = Job.all.map(_ => Model {})
  pipeline = NewProject { name: name(Job.pipeline.title), agency: name("Army Corps") }
  _ = record.log(Entry { on: day(1), event: :add_project(pipeline) }, day(1))
  for drawn in draws {
    job = drawn.job
    number = record.lines.size + 1
    on = number - drawn.days_late
    step = models[Int(job)].aim(drawn.step, number) else continue
    is_fair = models[Int(job)].accepts(step, on)
    entry = entry_for(job, step, on)
    before = copy record
    var released = Set<(Text, Int)>()
    _ = record.log(entry, day(number)) catch refusal {
      expect record == before
      :would_release(releases) = refusal else {
        expect not is_fair and record.log(entry, day(number), release: true) fails _
        continue
      }

      for release in releases {
        released.extend(release.areas.map(area => ("{area}", release.matter)))
      }

      record.log(entry, day(number), release: true)
    }

    expect is_fair and released == Set.of(models[Int(job)].released_by(step))
    match step {
      :void(mistake) => models[Int(job)] = models[Int(job)].without(mistake)
      :set_periods(_) => for edit model in models { model.facts.push(Fact { number, on, step }) }
      else => models[Int(job)].facts.push(Fact { number, on, step })
    }

    expect_honest_receipt(receipt.write(record, number), step, models[Int(job)])
    expect_same_deadlines(record, models)
    expect_same_archive(record, models)
    for checked in Job.all { expect_same_areas(record, checked, models[Int(checked)]) }
    expect_same_summary(record, job, models[Int(job)])
  }

  saved = record.to_json()
  expect Record.from_json(saved) == record

  // It still opens if its plots turn out to be one, in spellings that used to be told apart.
  merged =
    saved.replace(`"A"`, `"A-1"`).replace(`"B"`, "\"A\u{2011}1\"").replace(`"C"`, "\"A\u{2013}1\"")
  expect Record.from_json(merged).lines.size == record.lines.size
}

test "standings, parts and deadlines match the model" (draws: List<Draw>) {
  set_time_limit(120s)
  run_drawn(draws)
}

// Open matters hide the standing that answers alone would give, so this test has none.
test "every three revisions of an area, with an agreement to any of them, match the model" {
  set_time_limit(120s)
  grounds = [Ground.a, Ground.ab, Ground.bc]
  var steps = List<Step>()
  for _ in 0..3 {
    steps.push(:submit(:pad, each(grounds), each(Dig.one, Dig.two)))
  }

  steps.insert(each(1..=3), :agree(:pad, each(0..3)))
  run(steps)
}

test "every three answers to two submissions match the model" {
  var steps: List<Step> = [:submit(:pad, :a, :one), :submit(:pad, each(Ground.a, Ground.ab), :one)]
  for _ in 0..3 {
    submission = each(0, 1)
    steps.push(each(Step.agree(:pad, submission), Step.object(:pad, submission)))
  }

  run(steps + [:close(0), :close(1), :close(2)])
}

test "every three revisions of an area, with any answer or none to each, match the model" {
  set_time_limit(120s)
  var steps = List<Step>(), answers = List<Step>()
  for submission in 0..3 {
    (ground, dig) = each((Ground.a, Dig.one), (Ground.a, Dig.two), (Ground.ab, Dig.one))
    steps.push(:submit(:pad, ground, dig))
    answer: Step? = each(none, Step.agree(:pad, submission), Step.object(:pad, submission))
    if answer is some(given) { answers.push(given) }
  }

  run(steps + answers)
}

// Pad is enlarged, and then sent again.
const sent_again: List<Step> = [
  :submit(:pad, :a, :one),
  :submit(:pad, :ab, :one),
  :submit(:pad, :ab, :hundred_cm),
]

test "every four answers to plans that were enlarged and sent again match the model" {
  set_time_limit(120s)
  var steps = copy sent_again
  for _ in 0..4 {
    submission = each(0..3)
    steps.push(each(Step.agree(:pad, submission), Step.object(:pad, submission)))
  }

  run(steps)
}

test "an objection and two agreements, in any order of logging and of dates, match the model" {
  set_time_limit(120s)
  var draws = [Step.agree(:pad, each(0, 1)), Step.agree(:pad, 1)].map(step => Draw {
    step,
    days_late: each(0..=3),
  })

  draws.insert(each(0..=2), Draw { step: :object(:pad, 2), days_late: each(0..=3) })
  run_drawn(sent_again.map(step => Draw { step, days_late: 5 }) + draws)
}

// With one area and few shapes, plans often have only ground that's agreed.
type Exchange = send(is_wide: Bool, is_deep: Bool) | withdraw | agree(u8) | object(u8) | void(u8)

type Exchanges = List<(Exchange, Lateness)> where it.size <= 24

test "any plans, answers and voids for one area match the model" (exchanges: Exchanges) {
  set_time_limit(120s)
  run_drawn(
    sent_again.map(step => Draw { step, days_late: 5 }) + exchanges.map(((sent, late)) => {
      step: Step = match sent {
        :send(is_wide, is_deep) =>
          :submit(:pad, if is_wide { :ab } else { :a }, if is_deep { :one } else { :surface })
        :withdraw => :withdraw(:pad)
        :agree(choice) => :agree(:all, choice)
        :object(choice) => :object(:all, choice)
        :void(choice) => :void(choice)
      }

      Draw { step, days_late: late }
    })
  )
}

// The same, with answers to part of the area. Its plans are wide enough for most limits to fit.
type PartExchange =
  | send(is_wide: Bool, is_deep: Bool)
  | agree(u8, Picked, Dig?)
  | object(u8, Ground?)
  | close(u8)
  | void(u8)

type PartExchanges = List<(PartExchange, Lateness)> where it.size <= 24

test "any plans, answers to parts and voids for one area match the model" (
  exchanges: PartExchanges,
) {
  set_time_limit(120s)
  var draws = [Step.submit(:pad, :abc, :two); 2].map(step => Draw { step, days_late: 5 })
  for (sent, days_late) in exchanges {
    step: Step = match sent {
      :send(is_wide, is_deep) =>
        :submit(:pad, if is_wide { :abc } else { :ab }, if is_deep { :two } else { :one })
      :agree(choice, picked, to) => :agree_part(:pad, choice, picked, to)
      :object(choice, some(ground)) => :object_part(:pad, choice, ground)
      :object(choice, none) => :object(:pad, choice)
      :close(choice) => :close(choice)
      :void(choice) => :void(choice)
    }

    draws.push(Draw { step, days_late })
  }

  run_drawn(draws)
}

test "every three answers to parts of plans that were sent again match the model" {
  set_time_limit(120s)
  var steps: List<Step> = [:submit(:pad, :ab, :two), :submit(:pad, :ab, :two)]
  for _ in 0..3 {
    submission = each(0, 1)
    steps.push(
      each(
        Step.agree_part(:pad, submission, :only(:a), none),
        Step.agree_part(:pad, submission, :except(:a), none),
        Step.agree_part(:pad, submission, :all, :one),
        Step.object_part(:pad, submission, :a),
        Step.object(:pad, submission),
      )
    )
  }

  run(steps + [:submit(:pad, :abc, :two)])
}

test "an agreement to part of any of three revisions, after one to any, matches the model" {
  set_time_limit(120s)
  var steps = List<Step>()
  for _ in 0..3 {
    (ground, dig) = each((Ground.a, Dig.two), (Ground.ab, Dig.one), (Ground.abc, Dig.two))
    steps.push(:submit(:pad, ground, dig))
  }

  steps.push(:agree_part(:pad, each(0..3), :all, each(none, Dig.one)))
  steps.push(:agree_part(:pad, each(0..3), :only(:a), each(none, Dig.surface, Dig.hundred_cm)))
  run(steps)
}

test "an objection and two agreements to parts, in any order of logging and of dates, match the model" {
  set_time_limit(120s)
  var draws = [
    Step.agree_part(:pad, 1, :only(:a), none),
    Step.agree_part(:pad, 1, :only(:b), each(Dig.surface, Dig.one)),
  ].map(step => Draw { step, days_late: each(0..=3) })

  objection = each(Step.object(:pad, 2), Step.object_part(:pad, 2, :b))
  draws.insert(each(0..=2), Draw { step: objection, days_late: each(0..=3) })
  run_drawn(sent_again.map(step => Draw { step, days_late: 5 }) + draws)
}

test "every two revisions under a matter, with two other areas on any ground, match the model" {
  set_time_limit(120s)
  var steps: List<Step> = [:submit(:pad, :a, :one), :submit(:pit, each(Ground.b, Ground.bc), :one)]
  steps.push(
    each(Step.raise(:stop_work, :pad), Step.raise_on(:stop_work, :a), Step.object(:pad, 0))
  )
  for _ in 0..2 {
    steps.push(
      each(
        Step.submit(:pad, :a, :one),
        Step.submit(:pad, :ab, :one),
        Step.submit(:pad, :bc, :one),
        Step.withdraw(:pad),
      )
    )
  }

  run(steps + [:submit(:road, each(Ground.a, Ground.b, Ground.c), :one), :close(0)])
}

test "voiding any of three revisions, with a matter anywhere among them, matches the model" {
  set_time_limit(120s)
  var steps = List<Step>()
  for _ in 0..3 {
    steps.push(
      each(
        Step.submit(:pad, :ab, :one),
        Step.submit(:pad, :c, :one),
        Step.submit(:road, :c, :one),
        Step.replace(:pad, Plan { site: :pit, ground: :bc, dig: :one }),
      )
    )
  }

  matter = each(Step.raise(:discovery, :pad), Step.raise_on(:discovery, :c), Step.object(:pad, 0))
  steps.insert(each(0..=3), matter)
  first = Step.submit_two(
    Plan { site: :pad, ground: :a, dig: :one },
    Plan { site: :road, ground: :b, dig: :one },
  )
  run([first] + steps + [:void(each(0..4))])
}

// Entries that are logged up to three days late fall before, on and after each other's dates.
test "a stop and two revisions, in any order of logging and of dates, match the model" {
  set_time_limit(120s)
  var draws = [
    each(Step.submit(:pad, :b, :one), Step.withdraw(:pad)),
    Step.submit(:pad, :c, :one),
  ].map(step => Draw { step, days_late: each(0..=3) })

  draws.insert(each(0..=2), Draw { step: :raise(:stop_work, :pad), days_late: each(0..=3) })
  opening: List<Draw> = [Draw { step: :submit(:pad, :a, :one), days_late: 5 }]
  others = Step.submit_two(
    Plan { site: :road, ground: :a, dig: :one },
    Plan { site: :pit, ground: :b, dig: :one },
  )
  run_drawn(opening + draws + [Draw { step: others }])
}

// A deadline is moved before, on and after the day that the turn passes to the office.
test "every four steps in a request, with voids and late entries, match the model" {
  set_time_limit(120s)
  var draws: List<Draw> = [Draw { step: :raise(:survey, :all) }]
  for _ in 0..4 {
    (step, days_late) = each(
      (Step.receive(0), 0),
      (Step.reschedule(0), 0),
      (Step.reschedule(0), 1),
      (Step.reschedule(0), 3),
      (Step.void(0), 0),
      (Step.void(1), 0),
    )
    draws.push(Draw { step, days_late })
  }

  run_drawn(draws)
}

test "every four new due dates and voids, for plans or a discovery, match the model" {
  set_time_limit(120s)
  var draws: List<Draw> = [
    Draw { step: each(Step.submit(:pad, :a, :one), Step.raise(:discovery, :all)) },
  ]
  for _ in 0..4 {
    (step, days_late) = each(
      (Step.reschedule(0), 0),
      (Step.reschedule(0), 1),
      (Step.reschedule(0), 2),
      (Step.reschedule(0), 4),
      (Step.void(0), 0),
    )
    draws.push(Draw { step, days_late })
  }

  run_drawn(draws)
}

test "every three steps, with an archiving anywhere among them, match the model" {
  set_time_limit(120s)
  var steps = List<Step>()
  for _ in 0..3 {
    steps.push(
      each(
        Step.archive,
        Step.agree(:pad, 0),
        Step.receive(0),
        Step.reschedule(1),
        Step.close(0),
        Step.void(0),
      )
    )
  }

  steps.insert(each(0..=3), :archive)
  opening: List<Step> = [:submit(:pad, :a, :one), :raise(each(Kind.survey, Kind.discovery), :pad)]
  run(opening + steps)
}

test "every kind of matter, anywhere in a project that's archived, matches the model" {
  kind = each(Kind.all)
  matter = each(Step.raise(kind, :pad), Step.raise(kind, :all), Step.raise_on(kind, :a))
  var steps: List<Step> = [matter, :withdraw(:pad), :receive(0), :respond(0), :close(0), :void(0)]
  steps.insert(each(0, 1), :archive)
  run([Step.submit(:pad, :a, :one)] + steps)
}
