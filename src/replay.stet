// Works out where an office stands from all of its entries, leaving out those logged in error.
import ./entry { Entry }
import ./names { Name }
import ./office { Office }
import ./refusal { Refusal }

// The first entry that couldn't stand.
pub data Refused { number: Int, refusal: Refusal }

pub fn replay(entries: [Entry]) -> Office {
  voided = voided_entries(entries)
  var office = Office.new()
  for at, entry in entries {
    if entry.event is :void(_) or voided.has(at + 1) { continue }
    office.apply(at + 1, entry) catch refusal { fail Refused { number: at + 1, refusal } }
  }

  office
}

// The numbers of the entries that a later one has voided.
pub fn voided_entries(entries: [Entry]) -> Set<Int> {
  var voided = Set<Int>()
  for at, entry in entries {
    :void(mistake) = entry.event else continue
    target = mistake.entry
    if not (1 <= target <= at and can_void(entries[target - 1], mistake.project)) {
      fail Refused { number: at + 1, refusal: :not_voidable(target) }
    }

    if not voided.add(target) {
      fail Refused { number: at + 1, refusal: :already_voided(target) }
    }
  }

  voided
}

// A void names the project too, so that a mistyped number can't lift another project's stop.
fn can_void(entry: Entry, project: Name) -> Bool {
  entry.event is not :void(_) and entry.is_about(project)
}
