// Saving a record as JSON, and loading it again.
part of record

// Only the entries are saved. The standings are worked out again from them.
type Saved { entries: List<Line> }

Saved is Json { is_saved = true }

pub fn Record.to_json(self) -> Text { json.pretty(json.encode(Saved { entries: @lines })) + "\n" }

pub data Damaged { reason: Text }

pub Damaged is Shown {
  fn text(self) -> Text { "the record can't be read: {@reason}" }
}

pub fn Record.from_json(saved: [u8]) -> Record fails Damaged {
  decoded = json.decode_saved<Saved>(saved) catch e { fail Damaged { reason: "{e}" } }
  Record.from_lines(take decoded.entries)
}

fn Record.from_lines(take lines: List<Line>) -> Record {
  claim if succeeds { identical(result.lines, lines) }

  // If a line had been cut out by hand, later entries would refer to the wrong ones.
  for at, line in lines {
    if line.number != at + 1 {
      fail Damaged { reason: "entry {at + 1} is missing or out of place" }
    }
  }

  office = replay(entries_of(lines)) catch refused {
    fail Damaged { reason: "entry {refused.number}: {refused.refusal}" }
  }

  Record { lines, office }
}

// Whatever has been logged or voided, the record's lines load again, and give the same record.
pub fn every_record_loads(record: Record) -> ProofOnly<Bool> {
  claim succeeds and result

  loaded = Record.from_lines(record.lines)
  proof_only(identical(loaded, record))
}
