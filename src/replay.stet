// Works out where an office stands from all of its entries, leaving out those logged in error.
import ./entry { Entry }
import ./names { Name }
import ./office { Office }
import ./refusal { Refusal }

// The first entry that couldn't stand.
pub data Refused { number: Int, refusal: Refusal }

pub spec fn is_voided(entries: [Entry], number: Int) -> Bool {
  any at, later in entries {
    at >= number and later.event is :void(mistake) and mistake.entry == number
  }
}

// Each void takes back an earlier entry of the project that it names, and none is taken back twice.
pub spec fn voids_are_sound(entries: [Entry]) -> Bool {
  every at, entry in entries {
    if entry.event is :void(mistake) {
      1 <= mistake.entry <= at
        and entries[mistake.entry - 1].event is not :void(_)
        and entries[mistake.entry - 1].is_about(mistake.project)
        and not is_voided(entries[..at], mistake.entry)
    }
  }
}

pub spec fn counts(entries: [Entry], number: Int) -> Bool {
  1 <= number <= entries.size
    and entries[number - 1].event is not :void(_)
    and not is_voided(entries, number)
}

// The office that comes of applying each entry that counts, in order, as far as entry `last`. It's
// none if one of them is refused.
pub spec fn office_after(entries: [Entry], last: Int) -> Office? {
  if last <= 0 { return Office.new() }
  before = try office_after(entries, last - 1)
  if counts(entries, last) { before.after(last, entries[last - 1]) } else { before }
}

pub fn replay(entries: [Entry]) -> Office {
  claim if succeeds { identical(office_after(entries, entries.size), result) }
  claim succeeds == (voids_are_sound(entries) and office_after(entries, entries.size) is not none)

  voided = voided_entries(entries)
  var office = Office.new()
  for at, entry in entries {
    invariant identical(office_after(entries, at), office)

    proof refusal_is_final(entries, at + 1, entries.size)
    if entry.event is :void(_) or voided.has(at + 1) { continue }
    office.apply(at + 1, entry) catch refusal { fail Refused { number: at + 1, refusal } }
  }

  office
}

// Checks each void, and returns the numbers of the entries that they void.
fn voided_entries(entries: [Entry]) -> Set<Int> {
  claim succeeds == voids_are_sound(entries)
  claim if succeeds {
    every number: Int { result.has(number) == is_voided(entries, number) }
  }

  var voided = Set<Int>()
  for at, entry in entries {
    invariant every number: Int { voided.has(number) == is_voided(entries[..at], number) }

    :void(mistake) = entry.event else continue
    target = mistake.entry
    if not (1 <= target <= at and can_void(entries[target - 1], mistake.project)) {
      fail Refused { number: at + 1, refusal: :not_voidable(target) }
    }

    if not voided.add(target) {
      fail Refused { number: at + 1, refusal: :already_voided(target) }
    }
  }

  voided
}

// A void names the project too, so that a mistyped number can't lift another project's stop.
fn can_void(entry: Entry, project: Name) -> Bool {
  entry.event is not :void(_) and entry.is_about(project)
}

// An entry that isn't a void has no effect on those before it.
pub proof fn earlier_entries_stand(entries: [Entry], longer: [Entry], last: Int) {
  require longer.size == entries.size + 1, identical(longer[..entries.size], entries)
  require longer[entries.size].event is not :void(_), last <= entries.size

  claim identical(office_after(longer, last), office_after(entries, last))

  if last > 0 { earlier_entries_stand(entries, longer, last - 1) }
}

proof fn refusal_is_final(entries: [Entry], number: Int, last: Int) {
  require 0 <= number <= last

  claim if office_after(entries, number) is none { office_after(entries, last) is none }

  if number < last { refusal_is_final(entries, number, last - 1) }
}
