// Saving and loading a record. See old_records.tests for those that earlier versions saved.
import unicode
import ./entry { AreaPlan, NewDueDate, Submission }
import ./extent { Depth, Extent }
import ./helpers {
  day, name, object, on_highway, plan, raise, record_after, reply, reschedule, submit, withdraw,
}
import ./names { Plot }

// Has every kind of entry.
fn busy_record() -> Record {
  var record = record_after([
    submit("Pad", "A B", "1.5m"),
    :agree(reply(3, "all")),
    submit("Pad", "A", "7ft"),
    reschedule(5, 90),
    object(5, "Pad"),
    raise(:survey, "Pad", "Shovel tests, please."),
    :receive(8),
    :close(8),
    withdraw("Pad"),
    raise(:discovery, "all"),
  ])
  _ = record.log(on_highway(20, :respond(12)), day(21), "A hearth,\n\"two\" paces north.")
  _ = record.log(Entry { on: day(22), event: :archive(name("Highway 9")) }, day(22))
  record
}

test "a record reads back as it was saved" {
  record = busy_record()
  expect Record.from_json(record.to_json()) == record
  expect record.lines[12].confidential_text() == "A hearth,\n\"two\" paces north."
}

// Every character that has another case, or another way to be typed.
fn changeable_letters() -> List<Text> {
  var letters = List<Text>()
  for code in 0..0x20000 {
    letter = "{Char.of(u32(code)) else continue}"
    is_fixed = unicode.upper(letter) == letter and unicode.name_key(letter) == letter
    if not is_fixed and not unicode.trim(letter).is_empty() { letters.push(letter) }
  }

  letters
}

// Random text hardly ever puts an accent on the few letters that Unicode treats specially.
test "a record reads back as it was saved, with any letter and accents in its names and plots" {
  accents = each("", "\u{301}", "\u{307}", "\u{308}", "\u{328}", "\u{345}", "\u{328}\u{301}")
  var areas = List<AreaPlan>()
  for at, letter in changeable_letters() {
    areas.push(plan("{letter}{accents} {at}", "{letter}{accents}", "1m"))
  }

  record = record_after([:submit(Submission { areas })])
  expect Record.from_json(record.to_json()) == record
}

test "a record reads back as it was saved, with any text, depth and date" (
  text: Text,
  depth: Depth,
  due: Date,
) {
  var record = record_after([raise(:survey, "all", text)])
  moved = NewDueDate { entry: 3, due: max(due, day(3)) }
  _ = record.log(on_highway(4, :reschedule(moved)), day(4), text)
  if Name.read(text) is some(area) and Plot.read(text) is some(plot) {
    planned = AreaPlan { name: area, extent: Extent { plots: Set.of([plot]), depth } }
    _ = record.log(on_highway(5, :submit(Submission { areas: [planned] })), day(5))
  }

  expect Record.from_json(record.to_json()) == record
}

test "a record that was cut or changed by hand isn't half read" {
  saved = busy_record().to_json()
  expect Record.from_json(saved[..saved.size - 5]) fails Damaged { .. }
  expect Record.from_json("") fails Damaged { .. }
  expect Record.from_json(saved.replace(`"number": 4,`, `"number": 5,`)) fails Damaged {
    reason: "entry 4 is missing or out of place",
  }

  expect Record.from_json(saved.replace(`"close": 8`, `"close": 3`)) fails Damaged {
    reason: "entry 10: entry 3 didn't raise a matter in this project",
  }

  expect Record.from_json(saved.replace(`"confidential"`, `"secret"`)) fails Damaged { .. }
}

test "no damage to a saved record causes a panic" (position: u16, new_byte: u8) {
  var saved = busy_record().to_json().into_bytes()
  saved[Int(position) % saved.size] = new_byte
  _ = Record.from_json(saved) catch Damaged(_) { return }
}

// The record's file, with more entries at its end that nothing has checked.
pub fn saved_with(record: Record, unchecked: List<Entry>) -> Text {
  var lines = copy record.lines
  for entry in unchecked {
    lines.push(Line { number: lines.size + 1, logged_on: day(9), entry })
  }

  json.encode(Saved { entries: lines })
}
