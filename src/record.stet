// The office's record, and the library's front door: every entry that was ever logged, and where
// the projects stand as a result.
//
// Confidential text is kept beside an entry and not in it. So it never reaches an Office or a
// Project, and nothing that's written from those can hold it.
import json { Json }
import time { Date }
import ./entry { Change, Entry, Mistake }
import ./names { Name }
import ./office { Office, archives_as_logged, follows_rules }
import ./refusal { Refusal, check_not_before }
import ./replay {
  earlier_entries_stand, idle_reschedules, office_after, replay, voided_entries, voids_are_sound,
}
import ./rules { frees_no_ground }
import ./summary

pub type Line {
  pub readonly number: Int,
  pub readonly logged_on: Date,
  pub readonly entry: Entry,
  confidential: Text = "",
}

Line is Json

// Only what's written for staff may call this.
pub fn Line.confidential_text(self) -> Str { @confidential }

pub type Record { pub readonly lines: List<Line>, pub readonly office: Office }
  // However the record came to be, by logging, voiding or loading, its office is what comes of
  // applying the entries that count. So each rule about applying an entry holds all the way
  // through.
  claim identical(office_after(entries_of(@lines), @lines.size), @office)
  claim voids_are_sound(entries_of(@lines))
  claim every at, line in @lines { line.number == at + 1 }

pub fn Record.new() -> Record { Record { lines: [], office: Office.new() } }

// Logs an entry and returns its number, or fails with a Refusal. `release` lets through a void that
// would be refused with `would_release`, and makes no difference to any other entry.
pub fn Record.log(
  edit self,
  entry: Entry,
  today: Date,
  confidential: Str = "",
  release: Bool = false,
) -> Int fails Refusal {
  // Logging only ever adds to the end of the record.
  claim if fails { identical(self, old self) }
  claim if succeeds {
    result == @lines.size
      and identical(@lines[..result - 1], old @lines)
      and identical(@lines[result - 1].entry, entry)
      and @lines[result - 1].logged_on == today
      and @lines[result - 1].confidential == confidential
  }

  claim if succeeds and entry.event is not :void(_) {
    follows_rules(old @office, result, entry, @office)
      and archives_as_logged(old @office, entry, @office)
  }

  claim if succeeds
      and not release
      and entry.event is :void(mistake)
      and (old @lines).get(mistake.entry - 1) is some(target)
      and target.entry.event is :change(Change { action: :submit(_), .. }) {
    (old @office).projects.get(mistake.project.key()) is some(before)
      and @office.projects.get(mistake.project.key()) is some(after)
      and frees_no_ground(before, after)
  }

  // A slip in the year would otherwise put a deadline out of sight.
  if entry.on > today { fail Refusal.in_the_future(entry.on) }

  number = @lines.size + 1
  if entry.event is :void(mistake) {
    @check_rescheduled_reviews_still_run(mistake)
    office = replay(entries_of(@lines) + [entry]) catch refused {
      if refused.number == number { fail refused.refusal }
      fail Refusal.depended_on(refused.number)
    }

    @check_not_rescheduled_since(mistake.entry)
    if not release { @check_releases_nothing(mistake, office) }
    @office = office
  } else {
    @check_leaves_a_plot(entry)
    @check_review_is_running(entry)
    @check_rescheduled_in_turn(entry)
    @office.apply(number, entry)
  }

  @lines.push(Line { number, logged_on: today, entry, confidential })
  prove if entry.event is not :void(_) {
    identical(office_after(entries_of(@lines), number - 1), old @office)
  } by {
    earlier_entries_stand(entries_of(old @lines), entries_of(@lines), number - 1)
  }

  number
}

// This is checked on logging and not on loading. A saved agreement may have excepted one spelling
// of a plot and left another, which is now read as the same plot. It then agrees to nothing.
fn Record.check_leaves_a_plot(self, entry: Entry) {
  if entry.event is :change(Change { project, action: :agree(reply) })
      and @office.projects.get(project.key()) is some(answered)
      and answered.excepts_every_plot(reply) {
    fail Refusal.no_plots_left
  }
}

// Only a review that's running can be given a new due date. These two checks are made on logging
// and not on loading. A saved entry may have moved the review of a plot that's now read as the same
// as an earlier one, and so has no review of its own.
fn Record.check_review_is_running(self, entry: Entry) {
  if entry.event is :change(change)
      and change.action is :reschedule(moved)
      and @office.project(change.project).is_idle_reschedule(change.action) {
    fail Refusal.no_deadline(moved.entry)
  }
}

fn Record.check_rescheduled_reviews_still_run(self, mistake: Mistake) {
  entries = entries_of(@lines)
  voided = @voided()
  idle = idle_reschedules(entries, voided.union(Set.of([mistake.entry])), mistake.project)
  if idle.is_empty() { return }

  already_idle = idle_reschedules(entries, voided, mistake.project)
  if idle.first_where(number => not already_idle.has(number)) is some(number) {
    fail Refusal.depended_on(number)
  }
}

// A request's deadline is the agency's until the material arrives, and then the office's. These two
// checks keep a new due date with the side that it was meant for, and the first also keeps an older
// one from replacing a newer. They're made on logging and not on loading, since a saved record may
// have entries that they would refuse.
fn Record.check_rescheduled_in_turn(self, entry: Entry) {
  :change(Change { project, action: :reschedule(moved) }) = entry.event else return
  began = @office.project(project).turn_began_on(moved.entry) else return
  check_not_before(entry.on, max(began, @rescheduled_on(moved.entry) else began))
}

fn Record.check_not_rescheduled_since(self, number: Int) {
  :change(Change { action: :receive(request), .. }) = @lines[number - 1].entry.event else return
  voided = @voided()
  for line in @lines[number..] {
    :change(Change { action: :reschedule(moved), .. }) = line.entry.event else continue
    if moved.entry == request and not voided.has(line.number) {
      fail Refusal.depended_on(line.number)
    }
  }
}

// The date of the rescheduling that set the due date of this submission or matter, if one did.
fn Record.rescheduled_on(self, number: Int) -> Date? {
  var voided = Set<Int>()
  for _, line in reverse @lines[number..] {
    if voided.has(line.number) { continue }
    match line.entry.event {
      :void(mistake) => _ = voided.add(mistake.entry)
      :change(Change { action: :receive(request), .. }) if request == number => break
      :change(Change { action: :reschedule(moved), .. }) if moved.entry == number =>
        return line.entry.on
      else => {}
    }
  }

  none
}

// This too is only checked on logging, so a void that's been saved stands.
fn Record.check_releases_nothing(self, mistake: Mistake, after: Office) {
  if @lines[mistake.entry - 1].entry.event is not :change(Change { action: :submit(_), .. }) {
    return
  }

  releases = @office.project(mistake.project).releases(after.project(mistake.project))
  if not releases.is_empty() { fail Refusal.would_release(releases) }
}

// The numbers of the entries that no longer count.
pub fn Record.voided(self) -> Set<Int> {
  voided_entries(entries_of(@lines)) catch _ { panic("each void was checked when it was logged") }
}

// The status summary that's fit to send to the project's agency.
pub fn Record.summary(self, project: Name, today: Date) -> Text fails Refusal {
  claim succeeds == @office.projects.has(project.key())

  summary.write(@office.project(project), today)
}

// Only the entries are saved. The standings are worked out again from them.
type Saved { entries: List<Line> }

Saved is Json { is_saved = true }

pub fn Record.to_json(self) -> Text { json.pretty(json.encode(Saved { entries: @lines })) + "\n" }

pub data Damaged { reason: Text }

pub Damaged is Shown {
  fn text(self) -> Text { "the record can't be read: {@reason}" }
}

pub fn Record.from_json(saved: [u8]) -> Record fails Damaged {
  decoded = json.decode_saved<Saved>(saved) catch e { fail Damaged { reason: "{e}" } }
  Record.from_lines(take decoded.entries)
}

fn Record.from_lines(take lines: List<Line>) -> Record {
  claim if succeeds { identical(result.lines, lines) }

  // If a line had been cut out by hand, later entries would refer to the wrong ones.
  for at, line in lines {
    if line.number != at + 1 {
      fail Damaged { reason: "entry {at + 1} is missing or out of place" }
    }
  }

  office = replay(entries_of(lines)) catch refused {
    fail Damaged { reason: "entry {refused.number}: {refused.refusal}" }
  }

  Record { lines, office }
}

pub fn entries_of(lines: [Line]) -> List<Entry> { lines.map(line => line.entry) }

// Whatever has been logged or voided, the record's lines load again, and give the same record.
pub fn every_record_loads(record: Record) -> ProofOnly<Bool> {
  claim succeeds and result

  loaded = Record.from_lines(record.lines)
  proof_only(identical(loaded, record))
}

// Confidential text has no effect on a summary. The three laws below say that the summary depends
// on the office alone, and that neither way of getting an office, by logging or by loading, depends
// on that text.
pub proof fn summary_needs_only_the_office(a: Record, b: Record, project: Name, today: Date) {
  require identical(a.office, b.office), a.office.projects.has(project.key())

  claim if a.summary(project, today) returns text { b.summary(project, today) == text }
}

pub fn logging_ignores_confidential_text(
  take a: Record,
  take b: Record,
  entry: Entry,
  today: Date,
  secrets: (Text, Text),
) -> ProofOnly<Bool> {
  proved require identical(a.office, b.office)
    and identical(entries_of(a.lines), entries_of(b.lines))
  claim if succeeds { result }

  _ = a.log(entry, today, secrets.0)
  _ = b.log(entry, today, secrets.1)
  proof_only(identical(a.office, b.office) and identical(entries_of(a.lines), entries_of(b.lines)))
}

pub fn loading_ignores_confidential_text(a: List<Line>, b: List<Line>) -> ProofOnly<Bool> {
  proved require identical(entries_of(a), entries_of(b))

  claim if succeeds { result }

  first = Record.from_lines(a)
  second = Record.from_lines(b)
  proof_only(identical(first.office, second.office))
}
