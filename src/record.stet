// The office's record, and the library's front door: every entry that was ever logged, and where
// the projects stand as a result.
//
// Confidential text is kept beside an entry and not in it. So it never reaches an Office or a
// Project, and nothing that's written from those can hold it.
import json { Json }
import time { Date }
import ./entry { Entry }
import ./office { Office }
import ./refusal { Refusal }

pub type Line {
  pub readonly number: Int,
  pub readonly logged_on: Date,
  pub readonly entry: Entry,
  confidential: Text = "",
}

Line is Json

// Only what's written for staff may call this.
pub fn Line.confidential_text(self) -> Str { @confidential }

pub type Record { pub readonly lines: List<Line>, pub readonly office: Office }

pub fn Record.new() -> Record { Record { lines: [], office: Office.new() } }

// Logs an entry and returns its number, or fails with a Refusal.
pub fn Record.log(edit self, entry: Entry, today: Date, confidential: Str = "") -> Int {
  // Logging only ever adds to the end of the record.
  claim if fails { identical(@lines, old @lines) }
  claim if succeeds {
    result == @lines.size
      and identical(@lines[..result - 1], old @lines)
      and identical(@lines[result - 1].entry, entry)
  }

  // A slip in the year would otherwise put a deadline out of sight.
  if entry.on > today { fail Refusal.in_the_future(entry.on) }

  number = @lines.size + 1
  @office.apply(number, entry)
  @lines.push(Line { number, logged_on: today, entry, confidential })
  number
}

// Only the entries are saved. The standings are worked out again from them.
type Saved { entries: List<Line> }

Saved is Json { is_saved = true }

pub fn Record.to_json(self) -> Text { json.pretty(json.encode(Saved { entries: @lines })) + "\n" }

pub data Damaged { reason: Text }

pub Damaged is Shown {
  fn text(self) -> Text { "the record can't be read: {@reason}" }
}

pub fn Record.from_json(saved: [u8]) -> Record {
  decoded = json.decode_saved<Saved>(saved) catch e { fail Damaged { reason: "{e}" } }
  Record.from_lines(take decoded.entries)
}

fn Record.from_lines(take lines: List<Line>) -> Record {
  // If a line had been cut out by hand, later entries would refer to the wrong ones.
  for at, line in lines {
    if line.number != at + 1 {
      fail Damaged { reason: "entry {at + 1} is missing or out of place" }
    }
  }

  office = replay(lines.map(line => line.entry)) catch refused {
    fail Damaged { reason: "entry {refused.number}: {refused.refusal}" }
  }

  Record { lines, office }
}

data Refused { number: Int, refusal: Refusal }

fn replay(entries: [Entry]) -> Office {
  var office = Office.new()
  for at, entry in entries {
    office.apply(at + 1, entry) catch refusal { fail Refused { number: at + 1, refusal } }
  }

  office
}
