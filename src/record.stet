// The office's record, and the library's front door: every entry that was ever logged, and where
// the projects stand as a result.
//
// Confidential text is kept beside an entry and not in it. So it never reaches an Office or a
// Project, and nothing that's written from those can hold it.
part record/saving, record/confidential

import json { Json }
import time { Date }
import ./entry { Change, Entry }
import ./logging_checks
import ./names { Name }
import ./office { Office, archives_as_logged, follows_rules }
import ./refusal { Refusal }
import ./replay { earlier_entries_stand, is_voided, office_after, replay, voids_are_sound }
import ./rules { frees_no_ground }
import ./summary

pub type Line {
  pub readonly number: Int,
  pub readonly logged_on: Date,
  pub readonly entry: Entry,
  confidential: Text = "",
}

Line is Json

// Only what's written for staff may call this.
pub fn Line.confidential_text(self) -> Str { @confidential }

pub type Record { pub readonly lines: List<Line>, pub readonly office: Office }
  // However the record came to be, by logging, voiding or loading, its office is what comes of
  // applying the entries that count. So each rule about applying an entry holds all the way
  // through.
  claim identical(office_after(entries_of(@lines), @lines.size), @office)
  claim voids_are_sound(entries_of(@lines))
  claim every at, line in @lines { line.number == at + 1 }

pub fn Record.new() -> Record { Record { lines: [], office: Office.new() } }

// Logs an entry and returns its number, or fails with a Refusal. `release` lets through a void that
// would be refused with `would_release`, and makes no difference to any other entry.
pub fn Record.log(
  edit self,
  entry: Entry,
  today: Date,
  confidential: Str = "",
  release: Bool = false,
) -> Int fails Refusal {
  // Logging only ever adds to the end of the record.
  claim if fails { identical(self, old self) }
  claim if succeeds {
    result == @lines.size
      and identical(@lines[..result - 1], old @lines)
      and identical(@lines[result - 1].entry, entry)
      and @lines[result - 1].logged_on == today
      and @lines[result - 1].confidential == confidential
  }

  claim if succeeds and entry.event is not :void(_) {
    follows_rules(old @office, result, entry, @office)
      and archives_as_logged(old @office, entry, @office)
  }

  claim if succeeds
      and not release
      and entry.event is :void(mistake)
      and (old @lines).get(mistake.entry - 1) is some(target)
      and target.entry.event is :change(Change { action: :submit(_), .. }) {
    (old @office).projects.get(mistake.project.key()) is some(before)
      and @office.projects.get(mistake.project.key()) is some(after)
      and frees_no_ground(before, after)
  }

  logging_checks.check_first(self, entry, today)
  number = @lines.size + 1
  if entry.event is :void(mistake) {
    office = replay(entries_of(@lines) + [entry]) catch refused {
      if refused.number == number { fail refused.refusal }
      fail Refusal.depended_on(refused.number)
    }

    logging_checks.check_last(self, mistake, office, release)
    @office = office
  } else {
    @office.apply(number, entry)
  }

  @lines.push(Line { number, logged_on: today, entry, confidential })
  prove if entry.event is not :void(_) {
    identical(office_after(entries_of(@lines), number - 1), old @office)
  } by {
    earlier_entries_stand(entries_of(old @lines), entries_of(@lines), number - 1)
  }

  number
}

// The numbers of the entries that no longer count.
pub fn Record.voided(self) -> Set<Int> {
  claim every number: Int { result.has(number) == is_voided(entries_of(@lines), number) }

  voided_by(@lines)
}

// The numbers of the entries that these lines of a record void. A void comes after its entry, so
// the lines from any point on are enough to tell which of them count.
internal fn voided_by(lines: [Line]) -> Set<Int> {
  claim every number: Int {
    result.has(number) == any line in lines {
      line.entry.event is :void(mistake) and mistake.entry == number
    }
  }

  var voided = Set<Int>()
  for line in lines {
    if line.entry.event is :void(mistake) { voided.add(mistake.entry) }
  }

  voided
}

// The status summary that's fit to send to the project's agency.
pub fn Record.summary(self, project: Name, today: Date) -> Text fails Refusal {
  claim succeeds == @office.projects.has(project.key())

  summary.write(@office.project(project), today)
}

pub fn entries_of(lines: [Line]) -> List<Entry> { lines.map(line => line.entry) }
