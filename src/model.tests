// Compares the library with a slow model of the rules, which looks at one spot of ground at a time
// and reads the whole history for each. The model uses none of the library's logic.
import time { Date }
import ./deadlines
import ./entry { Action, Entry, Kind, Mistake, NewDueDate }
import ./helpers {
  day, depth, name, object, on_highway, plot, raise, record_after, reply, submit, withdraw,
}
import ./record { Record }
import ./standing { Standing, standing_of }

type Site = pad | road | pit
type Meters = Int where 0 <= it <= 2

table Ground | labels: Str {
  a          | "A"
  b          | "B"
  c          | "C"
  ab         | "A B"
  bc         | "B C"
  abc        | "A B C"
}

// A step that holds an Int refers to the entry with that number. `aim` chooses one that exists.
type Step =
  | submit(Site, Ground, Meters)
  | withdraw(Site)
  | agree(Site, Int)
  | object(Site, Int)
  | raise(Kind, Site?)
  | receive(Int)
  | respond(Int)
  | close(Int)
  | reschedule(Int)
  | void(Int)

// Entry n happens on day n.
data Fact { number: Int, step: Step }

type Model { facts: List<Fact> = [] }

// Each spot is a plot and a depth.
fn all_spots() -> List<(Text, Int)> {
  ["A", "B", "C"].flat_map(label => [0, 1, 2].map(meters => (copy label, meters)))
}

// The submission since which this spot has been in the area without a break.
fn Model.in_area_since(self, site: Site, spot: (Text, Int)) -> Int? {
  var since: Int? = none
  for fact in @facts {
    if fact.step == :withdraw(site) { since = none }
    if fact.step is :submit(submitted, ground, meters) and submitted == site {
      is_inside = ground.labels.contains(spot.0) and spot.1 <= meters
      since = if is_inside { since else fact.number } else { none }
    }
  }

  since
}

// The tribe's last word on each submission, from `since` on. True is agreement.
fn Model.answers_since(self, site: Site, since: Int) -> Map<Int, Bool> {
  var answers = Map<Int, Bool>()
  for fact in @facts {
    if fact.step is :agree(answered, number) | :object(answered, number)
        and answered == site
        and number >= since {
      answers[number] = fact.step is :agree(_, _)
    }
  }

  answers
}

fn Model.is_agreed(self, site: Site, spot: (Text, Int)) -> Bool {
  @in_area_since(site, spot) is some(since) and @answers_since(site, since).values().has(true)
}

fn Model.submissions(self, site: Site) -> List<Int> {
  @facts
    .filter(fact => fact.step is :submit(submitted, _, _) and submitted == site)
    .map(fact => fact.number)
}

// The submission under which this spot is reviewed. It's the one that brought the spot in, until
// another follows an objection while the spot isn't agreed.
fn Model.reviewed_under(self, site: Site, spot: (Text, Int)) -> Int? {
  since = try @in_area_since(site, spot)
  answers = @answers_since(site, since)
  submissions = @submissions(site).filter(number => number >= since)
  var review = since
  for at in 1..submissions.size {
    was_agreed = answers.any((number, is_agreement) => is_agreement and number < submissions[at])
    if @has(:object(site, submissions[at - 1])) and not was_agreed { review = submissions[at] }
  }

  review
}

// The submissions whose review has no answer.
fn Model.unanswered(self, site: Site) -> List<Int> {
  all_spots()
    .filter_map(spot => @reviewed_under(site, spot))
    .filter(review => @answers_since(site, review).is_empty())
}

fn Model.has(self, step: Step) -> Bool { @facts.any(fact => fact.step == step) }

// The plots in an area's last submission up to this entry.
fn Model.labels_at(self, site: Site, number: Int) -> Str {
  var labels: Str = ""
  for fact in @facts {
    if fact.number <= number and fact.step is :submit(submitted, ground, _) and submitted == site {
      labels = ground.labels
    }
  }

  labels
}

fn Model.open_kinds(self, site: Site) -> List<Kind> {
  var kinds = List<Kind>()
  for fact in @facts {
    if @has(:close(fact.number)) { continue }
    (kind, raised_on, answered) = match fact.step {
      :raise(kind, place) => (kind, place, fact.number)
      :object(place, submission) => (Kind.objection, some(place), submission)
      else => continue
    }

    place = raised_on else site
    later = @submissions(place).filter(number => number > fact.number)
    ground = (later + [fact.number, answered]).map(number => @labels_at(place, number)).join(" ")
    shares_ground = ground.words().any(label => @in_area_since(site, (label, 0)) is not none)
    if place == site or shares_ground { kinds.push(kind) }
  }

  kinds
}

fn Model.standing(self, site: Site) -> Standing {
  kinds = @open_kinds(site)
  spots = all_spots().filter(spot => @in_area_since(site, spot) is not none)
  if kinds.has(:discovery) or kinds.has(:stop_work) { return :stopped }
  if kinds.has(:objection) { return :objection }
  if kinds.has(:concern) { return :concern }
  if kinds.has(:survey) { return :survey }
  if kinds.has(:information) { return :information }
  if spots.is_empty() { return :withdrawn }
  if not @unanswered(site).is_empty() { return :under_review }
  if not spots.all(spot => @is_agreed(site, spot)) { return :not_agreed }
  if kinds.has(:condition) { :conditional } else { :agreed }
}

// Each deadline's day and entry, in order. The periods are those in helpers.tests.
fn Model.deadlines(self) -> List<(Date, Int)> {
  var running = List<(Date, Int)>()
  for fact in @facts {
    number = fact.number
    var due = number + match fact.step {
      :submit(site, _, _) if @unanswered(site).has(number) => 30
      :raise(:information, _) => 14
      :raise(:survey, _) => 60
      :raise(:discovery, _) => 2
      else => continue
    }

    for later in @facts {
      if later.step == :receive(number) { due = later.number + 30 }
      if later.step == :reschedule(number) { due = later.number + 7 }
    }

    if not @has(:close(number)) and not @has(:respond(number)) { running.push((day(due), number)) }
  }

  running.sorted_by(deadline => deadline)
}

fn Model.fact(self, number: Int) -> Fact? { @facts.first_where(fact => fact.number == number) }

// The kind of the matter that this entry raised, if it's still open.
fn Model.open_kind(self, number: Int) -> Kind? {
  if @has(:close(number)) { return none }
  match (try @fact(number)).step {
    :raise(kind, _) => kind
    :object(_, _) => Kind.objection
    else => none
  }
}

// Whether the rules let this step be logged next.
fn Model.accepts(self, step: Step) -> Bool {
  match step {
    :submit(_, _, _) => true
    :withdraw(site) => all_spots().any(spot => @in_area_since(site, spot) is not none)
    :agree(site, submission) | :object(site, submission) => @submissions(site).has(submission)
    :raise(_, place) => place is not some(site) or not @submissions(site).is_empty()
    :receive(matter) => @open_kind(matter) is some(:survey | :information) and not @has(step)
    :respond(matter) => @open_kind(matter) is some(:discovery) and not @has(step)
    :close(matter) => @open_kind(matter) is not none
    :reschedule(entry) => @deadlines().any(deadline => deadline.1 == entry)
    :void(mistake) => {
      // Each of the other entries has to stand without it.
      others = @facts.filter(fact => fact.number != mistake)
      @fact(mistake) is not none
        and every at, fact in others { Model { facts: others[..at] }.accepts(fact.step) }
    }
  }
}

// Points a step at one of the entries that it could be about, so that most steps are accepted.
fn Model.aim(self, step: Step) -> Step? {
  submissions = @facts.filter(fact => fact.step is :submit(_, _, _))
  matters = @facts.filter(fact => fact.step is :raise(_, _) | :object(_, _))
  match step {
    :agree(site, choice) => :agree(site, try @pick(submissions, choice))
    :object(site, choice) => :object(site, try @pick(submissions, choice))
    :receive(choice) => :receive(try @pick(matters, choice))
    :respond(choice) => :respond(try @pick(matters, choice))
    :close(choice) => :close(try @pick(matters, choice))
    :reschedule(choice) => :reschedule(try @pick(submissions + matters, choice))
    :void(choice) => :void(try @pick(@facts, choice))
    :submit(_, _, _) | :withdraw(_) | :raise(_, _) => step
  }
}

// One choice in eight is of any entry at all, which may well have to be refused.
fn Model.pick(self, likely: [Fact], choice: Int) -> Int? {
  facts = if choice.floor_mod(8) == 7 { @facts[..] } else { likely }
  if facts.is_empty() { none } else { facts[choice.floor_mod(facts.size)].number }
}

fn entry_for(step: Step, number: Int) -> Entry {
  action: Action = match step {
    :submit(site, ground, meters) => submit(site.name, ground.labels, "{meters}m")
    :withdraw(site) => withdraw(site.name)
    :agree(site, submission) => :agree(reply(submission, site.name))
    :object(site, submission) => object(submission, site.name)
    :raise(kind, site) => raise(kind, site?.name else "all")
    :receive(matter) => :receive(matter)
    :respond(matter) => :respond(matter)
    :close(matter) => :close(matter)
    :reschedule(entry) => :reschedule(NewDueDate { entry, due: day(number + 7) })
    :void(entry) => return Entry {
      on: day(number),
      event: :void(Mistake { project: name("Highway 9"), entry }),
    }
  }

  on_highway(number, action)
}

fn expect_same(record: Record, model: Model) {
  expect deadlines.list(record.office).map(item => (item.due, item.entry)) == model.deadlines()
  project = record.office.project(name("Highway 9"))
  for site in Site.all {
    area = project.areas.get(site.name) else continue
    expect standing_of(project, area) == model.standing(site)

    // Each spot of the area is in exactly one of the parts that the reports print.
    for spot in all_spots() {
      (label, reach) = (plot(spot.0), depth("{spot.1}m").reach())
      parts = area.parts().filter(part => {
        is_deepened = part.deepened is some(deepened)
          and deepened.plots.has(label)
          and reach > deepened.below.reach()
        reach <= part.depth.reach() and (part.added.has(label) or is_deepened)
      })

      expect parts.map(part => part.submission)
        == if model.reviewed_under(site, spot) is some(review) { [review] } else { [] }
      expect parts.any(part => part.answer is :agreed(_)) == model.is_agreed(site, spot)
    }
  }
}

fn run(steps: [Step]) {
  var record = record_after([]), model = Model {}
  for drawn in steps {
    step = model.aim(drawn) else continue
    number = record.lines.size + 1
    before = copy record
    _ = record.log(entry_for(step, number), day(number)) catch _ {
      expect not model.accepts(step) and record == before
      continue
    }

    expect model.accepts(step)
    if step is :void(mistake) {
      model.facts.retain(fact => fact.number != mistake)
    } else {
      model.facts.push(Fact { number, step })
    }

    expect_same(record, model)
  }

  expect Record.from_json(record.to_json()) == record
}

test "standings, parts and deadlines match the model" (steps: List<Step>) {
  set_time_limit(120s)
  run(steps)
}

// Open matters hide the standing that answers alone would give, so this test has none.
test "every three revisions of an area, with an agreement to any of them, match the model" {
  set_time_limit(120s)
  grounds = [Ground.a, Ground.ab, Ground.bc]
  var steps = List<Step>()
  for _ in 0..3 { steps.push(:submit(:pad, each(grounds), each(1, 2))) }
  steps.insert(each(1..=3), :agree(:pad, each(0..3)))
  run(steps)
}

test "every three answers to two submissions match the model" {
  var steps: List<Step> = [:submit(:pad, :a, 1), :submit(:pad, each(Ground.a, Ground.ab), 1)]
  for _ in 0..3 {
    submission = each(0, 1)
    steps.push(each(Step.agree(:pad, submission), Step.object(:pad, submission)))
  }

  run(steps + [:close(0), :close(1), :close(2)])
}

test "every three revisions of an area, with any answer or none to each, match the model" {
  set_time_limit(120s)
  var steps = List<Step>(), answers = List<Step>()
  for submission in 0..3 {
    (ground, meters) = each((Ground.a, 1), (Ground.a, 2), (Ground.ab, 1))
    steps.push(:submit(:pad, ground, meters))
    answer: Step? = each(none, Step.agree(:pad, submission), Step.object(:pad, submission))
    if answer is some(given) { answers.push(given) }
  }

  run(steps + answers)
}

test "every two revisions under a matter, with two other areas on any ground, match the model" {
  set_time_limit(120s)
  var steps: List<Step> = [:submit(:pad, :a, 1), :submit(:pit, each(Ground.b, Ground.bc), 1)]
  steps.push(each(Step.raise(:stop_work, :pad), Step.object(:pad, 0)))
  for _ in 0..2 {
    steps.push(
      each(
        Step.submit(:pad, :a, 1),
        Step.submit(:pad, :ab, 1),
        Step.submit(:pad, :bc, 1),
        Step.withdraw(:pad),
      )
    )
  }

  run(steps + [:submit(:road, each(Ground.a, Ground.b, Ground.c), 1), :close(0)])
}
