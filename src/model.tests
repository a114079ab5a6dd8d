// Compares the library with a slow model of the rules, which looks at one spot of ground at a time
// and reads the whole history for each. The model uses none of the library's logic.
import time { Date }
import ./deadlines
import ./entry { Action, Entry, Kind, Mistake, NewDueDate, Submission }
import ./helpers { day, depth, name, object, on_highway, plan, plot, raise, record_after, reply }
import ./record { Record }
import ./standing { Standing, standing_of }

type Site = pad | road | pit

// "twice" names one area in two ways, which has to be refused.
table Sites | names: Str {
  pad       | "pad"
  road      | "road"
  pit       | "pit"
  pad_road  | "pad ROAD"
  pit_road  | "pit road"
  twice     | "pad Pad"
  all       | "all"
}

fn Sites.listed(self) -> List<Site> {
  @names.words().filter_map(word => Site.from_name(word.lower_ascii()))
}

// The levels put the depths in order, so that the model converts no units.
table Dig    | text: Str | level: Int {
  surface    | "0in"     | 0
  just_under | "39.37in" | 1
  one        | "1m"      | 2
  hundred_cm | "100cm"   | 2
  just_over  | "3.281ft" | 3
  two        | "2m"      | 4
}

table Ground | labels: Str {
  a          | "A"
  b          | "B"
  c          | "C"
  ab         | "A B"
  bc         | "B C"
  abc        | "A B C"
}

data Plan { site: Site, ground: Ground, dig: Dig }

// A step that holds an Int refers to the entry with that number. `aim` chooses one that exists.
type Step =
  | submit(Site, Ground, Dig)
  | submit_two(Plan, Plan)
  | replace(Site, Plan)
  | withdraw(Site)
  | agree(Sites, Int)
  | object(Sites, Int)
  | raise(Kind, Sites)
  | receive(Int)
  | respond(Int)
  | close(Int)
  | reschedule(Int)
  | void(Int)

fn Step.plans(self) -> List<Plan> {
  match self {
    :submit(site, ground, dig) => [Plan { site, ground, dig }]
    :submit_two(first, second) => [first, second]
    :replace(_, planned) => [planned]
    else => []
  }
}

fn Step.plan_for(self, site: Site) -> Plan? {
  @plans().first_where(planned => planned.site == site)
}

fn Step.withdrawn(self) -> List<Site> {
  if self is :replace(site, _) | :withdraw(site) { [site] } else { [] }
}

// Entry n happens on day n.
data Fact { number: Int, step: Step }

type Model { facts: List<Fact> = [] }

data Spot { label: Text, dig: Dig }

fn all_spots() -> List<Spot> {
  digs = Dig.all.filter(dig => dig is not :hundred_cm)
  ["A", "B", "C"].flat_map(label => digs.map(dig => Spot { label, dig }))
}

fn is_each_once(sites: [Site]) -> Bool {
  sites.all(site => sites.count(other => other == site) == 1)
}

// The submission since which this spot has been in the area without a break.
fn Model.in_area_since(self, site: Site, spot: Spot) -> Int? {
  var since: Int? = none
  for fact in @facts {
    if fact.step.withdrawn().has(site) { since = none }
    if fact.step.plan_for(site) is some(planned) {
      is_inside = planned.ground.labels.contains(spot.label) and spot.dig.level <= planned.dig.level
      since = if is_inside { since else fact.number } else { none }
    }
  }

  since
}

// The areas that an answer to this submission is for.
fn Model.answered(self, sites: Sites, submission: Int) -> List<Site> {
  if sites is not :all { return sites.listed() }
  Site.all.filter(site => @submissions(site).has(submission))
}

fn Model.was_objected_to(self, site: Site, submission: Int) -> Bool {
  @facts.any(fact => {
    fact.step is :object(sites, number)
      and number == submission
      and @answered(sites, number).has(site)
  })
}

// The tribe's last word on each submission, from `since` on. True is agreement.
fn Model.answers_since(self, site: Site, since: Int) -> Map<Int, Bool> {
  var answers = Map<Int, Bool>()
  for fact in @facts {
    if fact.step is :agree(sites, number) | :object(sites, number)
        and number >= since
        and @answered(sites, number).has(site) {
      answers[number] = fact.step is :agree(_, _)
    }
  }

  answers
}

fn Model.is_agreed(self, site: Site, spot: Spot) -> Bool {
  @in_area_since(site, spot) is some(since) and @answers_since(site, since).values().has(true)
}

fn Model.submissions(self, site: Site) -> List<Int> {
  @facts.filter(fact => fact.step.plan_for(site) is not none).map(fact => fact.number)
}

// The submission under which this spot is reviewed. It's the one that brought the spot in, until
// another follows an objection while the spot isn't agreed.
fn Model.reviewed_under(self, site: Site, spot: Spot) -> Int? {
  since = try @in_area_since(site, spot)
  answers = @answers_since(site, since)
  submissions = @submissions(site).filter(number => number >= since)
  var review = since
  for at in 1..submissions.size {
    was_agreed = answers.any((number, is_agreement) => is_agreement and number < submissions[at])
    if @was_objected_to(site, submissions[at - 1]) and not was_agreed { review = submissions[at] }
  }

  review
}

// The submissions whose review has no answer.
fn Model.unanswered(self, site: Site) -> List<Int> {
  all_spots()
    .filter_map(spot => @reviewed_under(site, spot))
    .filter(review => @answers_since(site, review).is_empty())
}

fn Model.has(self, step: Step) -> Bool { @facts.any(fact => fact.step == step) }

// The plots in an area's last submission up to this entry.
fn Model.labels_at(self, site: Site, number: Int) -> Str {
  var labels: Str = ""
  for fact in @facts {
    if fact.number <= number and fact.step.plan_for(site) is some(planned) {
      labels = planned.ground.labels
    }
  }

  labels
}

fn Model.has_plot(self, site: Site, label: Str) -> Bool {
  @in_area_since(site, Spot { label, dig: :surface }) is not none
}

fn Model.open_kinds(self, site: Site) -> List<Kind> {
  var kinds = List<Kind>()
  for fact in @facts {
    if @has(:close(fact.number)) { continue }
    (kind, places, answered) = match fact.step {
      :raise(kind, :all) => (kind, copy Site.all[..], fact.number)
      :raise(kind, sites) => (kind, sites.listed(), fact.number)
      :object(sites, submission) => (Kind.objection, @answered(sites, submission), submission)
      else => continue
    }

    is_held = places.any(place => {
      later = @submissions(place).filter(number => number > fact.number)
      ground = (later + [fact.number, answered]).map(number => @labels_at(place, number)).join(" ")
      place == site or ground.words().any(label => @has_plot(site, label))
    })

    if is_held { kinds.push(kind) }
  }

  kinds
}

fn Model.standing(self, site: Site) -> Standing {
  kinds = @open_kinds(site)
  spots = all_spots().filter(spot => @in_area_since(site, spot) is not none)
  if kinds.has(:discovery) or kinds.has(:stop_work) { return :stopped }
  if kinds.has(:objection) { return :objection }
  if kinds.has(:concern) { return :concern }
  if kinds.has(:survey) { return :survey }
  if kinds.has(:information) { return :information }
  if spots.is_empty() { return :withdrawn }
  if not @unanswered(site).is_empty() { return :under_review }
  if not spots.all(spot => @is_agreed(site, spot)) { return :not_agreed }
  if kinds.has(:condition) { :conditional } else { :agreed }
}

// Each deadline's day and entry, in order. The periods are those in helpers.tests.
fn Model.deadlines(self) -> List<(Date, Int)> {
  var running = List<(Date, Int)>()
  for fact in @facts {
    number = fact.number
    reviews = fact.step.plans().count(planned => @unanswered(planned.site).has(number))
    var due = number + match fact.step {
      _ if reviews > 0 => 30
      :raise(:information, _) => 14
      :raise(:survey, _) => 60
      :raise(:discovery, _) => 2
      else => continue
    }

    for later in @facts {
      if later.step == :receive(number) { due = later.number + 30 }
      if later.step == :reschedule(number) { due = later.number + 7 }
    }

    if not @has(:close(number)) and not @has(:respond(number)) {
      running.grow_by(max(reviews, 1), (day(due), number))
    }
  }

  running.sorted_by(deadline => deadline)
}

fn Model.fact(self, number: Int) -> Fact? { @facts.first_where(fact => fact.number == number) }

// The kind of the matter that this entry raised, if it's still open.
fn Model.open_kind(self, number: Int) -> Kind? {
  if @has(:close(number)) { return none }
  match (try @fact(number)).step {
    :raise(kind, _) => kind
    :object(_, _) => Kind.objection
    else => none
  }
}

// Whether the rules let this step be logged next.
fn Model.accepts(self, step: Step) -> Bool {
  match step {
    :submit(_, _, _) | :submit_two(_, _) | :replace(_, _) | :withdraw(_) => is_each_once(
      step.plans().map(planned => planned.site) + step.withdrawn()
    ) and step.withdrawn().all(site => all_spots().any(spot => @has_plot(site, spot.label)))
    :agree(sites, submission) | :object(sites, submission) => {
      answered = @answered(sites, submission)
      not answered.is_empty()
        and is_each_once(answered)
        and answered.all(site => @submissions(site).has(submission))
    }
    :raise(_, sites) =>
      is_each_once(sites.listed()) and sites.listed().all(site => not @submissions(site).is_empty())
    :receive(matter) => @open_kind(matter) is some(:survey | :information) and not @has(step)
    :respond(matter) => @open_kind(matter) is some(:discovery) and not @has(step)
    :close(matter) => @open_kind(matter) is not none
    :reschedule(entry) => @deadlines().any(deadline => deadline.1 == entry)
    :void(mistake) => {
      // Each of the other entries has to stand without it.
      others = @facts.filter(fact => fact.number != mistake)
      @fact(mistake) is not none
        and every at, fact in others { Model { facts: others[..at] }.accepts(fact.step) }
    }
  }
}

// Points a step at one of the entries that it could be about, so that most steps are accepted.
fn Model.aim(self, step: Step) -> Step? {
  submissions = @facts.filter(fact => not fact.step.plans().is_empty())
  matters = @facts.filter(fact => fact.step is :raise(_, _) | :object(_, _))
  match step {
    :agree(sites, choice) => :agree(sites, try @pick(submissions, choice))
    :object(sites, choice) => :object(sites, try @pick(submissions, choice))
    :receive(choice) => :receive(try @pick(matters, choice))
    :respond(choice) => :respond(try @pick(matters, choice))
    :close(choice) => :close(try @pick(matters, choice))
    :reschedule(choice) => :reschedule(try @pick(submissions + matters, choice))
    :void(choice) => :void(try @pick(@facts, choice))
    :submit(_, _, _) | :submit_two(_, _) | :replace(_, _) | :withdraw(_) | :raise(_, _) => step
  }
}

// One choice in eight is of any entry at all, which may well have to be refused.
fn Model.pick(self, likely: [Fact], choice: Int) -> Int? {
  facts = if choice.floor_mod(8) == 7 { @facts[..] } else { likely }
  if facts.is_empty() { none } else { facts[choice.floor_mod(facts.size)].number }
}

fn entry_for(step: Step, number: Int) -> Entry {
  action: Action = match step {
    :submit(_, _, _) | :submit_two(_, _) | :replace(_, _) | :withdraw(_) => :submit(Submission {
      areas: step.plans()
        .map(planned => plan(planned.site.name, planned.ground.labels, planned.dig.text)),
      withdrawn: step.withdrawn().map(site => name(site.name)),
    })
    :agree(sites, submission) => :agree(reply(submission, sites.names))
    :object(sites, submission) => object(submission, sites.names)
    :raise(kind, sites) => raise(kind, sites.names)
    :receive(matter) => :receive(matter)
    :respond(matter) => :respond(matter)
    :close(matter) => :close(matter)
    :reschedule(entry) => :reschedule(NewDueDate { entry, due: day(number + 7) })
    :void(entry) => return Entry {
      on: day(number),
      event: :void(Mistake { project: name("Highway 9"), entry }),
    }
  }

  on_highway(number, action)
}

fn expect_same(record: Record, model: Model) {
  expect deadlines.list(record.office).map(item => (item.due, item.entry)) == model.deadlines()
  project = record.office.project(name("Highway 9"))
  for site in Site.all {
    area = project.areas.get(site.name) else continue
    expect standing_of(project, area) == model.standing(site)

    // Each spot of the area is in exactly one of the parts that the reports print.
    for spot in all_spots() {
      (label, reach) = (plot(spot.label), depth(spot.dig.text).reach())
      parts = area.parts().filter(part => {
        is_deepened = part.deepened is some(deepened)
          and deepened.plots.has(label)
          and reach > deepened.below.reach()
        reach <= part.depth.reach() and (part.added.has(label) or is_deepened)
      })

      expect parts.map(part => part.submission)
        == if model.reviewed_under(site, spot) is some(review) { [review] } else { [] }
      expect parts.any(part => part.answer is :agreed(_)) == model.is_agreed(site, spot)
    }
  }
}

fn run(steps: [Step]) {
  var record = record_after([]), model = Model {}
  for drawn in steps {
    step = model.aim(drawn) else continue
    number = record.lines.size + 1
    before = copy record
    _ = record.log(entry_for(step, number), day(number)) catch _ {
      expect not model.accepts(step) and record == before
      continue
    }

    expect model.accepts(step)
    if step is :void(mistake) {
      model.facts.retain(fact => fact.number != mistake)
    } else {
      model.facts.push(Fact { number, step })
    }

    expect_same(record, model)
  }

  expect Record.from_json(record.to_json()) == record
}

test "standings, parts and deadlines match the model" (steps: List<Step>) {
  set_time_limit(120s)
  run(steps)
}

// Open matters hide the standing that answers alone would give, so this test has none.
test "every three revisions of an area, with an agreement to any of them, match the model" {
  set_time_limit(120s)
  grounds = [Ground.a, Ground.ab, Ground.bc]
  var steps = List<Step>()
  for _ in 0..3 {
    steps.push(:submit(:pad, each(grounds), each(Dig.one, Dig.two)))
  }

  steps.insert(each(1..=3), :agree(:pad, each(0..3)))
  run(steps)
}

test "every three answers to two submissions match the model" {
  var steps: List<Step> = [:submit(:pad, :a, :one), :submit(:pad, each(Ground.a, Ground.ab), :one)]
  for _ in 0..3 {
    submission = each(0, 1)
    steps.push(each(Step.agree(:pad, submission), Step.object(:pad, submission)))
  }

  run(steps + [:close(0), :close(1), :close(2)])
}

test "every three revisions of an area, with any answer or none to each, match the model" {
  set_time_limit(120s)
  var steps = List<Step>(), answers = List<Step>()
  for submission in 0..3 {
    (ground, dig) = each((Ground.a, Dig.one), (Ground.a, Dig.two), (Ground.ab, Dig.one))
    steps.push(:submit(:pad, ground, dig))
    answer: Step? = each(none, Step.agree(:pad, submission), Step.object(:pad, submission))
    if answer is some(given) { answers.push(given) }
  }

  run(steps + answers)
}

test "every two revisions under a matter, with two other areas on any ground, match the model" {
  set_time_limit(120s)
  var steps: List<Step> = [:submit(:pad, :a, :one), :submit(:pit, each(Ground.b, Ground.bc), :one)]
  steps.push(each(Step.raise(:stop_work, :pad), Step.object(:pad, 0)))
  for _ in 0..2 {
    steps.push(
      each(
        Step.submit(:pad, :a, :one),
        Step.submit(:pad, :ab, :one),
        Step.submit(:pad, :bc, :one),
        Step.withdraw(:pad),
      )
    )
  }

  run(steps + [:submit(:road, each(Ground.a, Ground.b, Ground.c), :one), :close(0)])
}
