import ./entry { NewDueDate }
import ./helpers { day, object, on_highway, raise, record_after, reply, submit, withdraw }

// Has every kind of entry.
fn busy_record() -> Record {
  var record = record_after([
    submit("Pad", "A B", "1.5m"),
    :agree(reply(3, "all")),
    submit("Pad", "A", "7ft"),
    :reschedule(NewDueDate { entry: 5, due: day(90) }),
    object(5, "Pad"),
    raise(:survey, "Pad", "Shovel tests, please."),
    :receive(8),
    :close(8),
    withdraw("Pad"),
    raise(:discovery, "all"),
  ])
  _ = record.log(on_highway(20, :respond(12)), day(21), "A hearth,\n\"two\" paces north.")
  record
}

test "a record reads back as it was saved" {
  record = busy_record()
  expect Record.from_json(record.to_json()) == record
  expect record.lines[12].confidential_text() == "A hearth,\n\"two\" paces north."
}

test "an entry can't be dated after the day that it's logged" {
  var record = record_after([])
  expect record.log(on_highway(6, submit("Pad", "A", "1m")), day(5)) fails :in_the_future(_)
  expect record.log(on_highway(5, submit("Pad", "A", "1m")), day(5)) == 3
}

test "a record that was cut or changed by hand isn't half read" {
  saved = busy_record().to_json()
  expect Record.from_json(saved[..saved.size - 5]) fails Damaged { .. }
  expect Record.from_json("") fails Damaged { .. }
  expect Record.from_json(saved.replace(`"number": 4,`, `"number": 5,`)) fails Damaged {
    reason: "entry 4 is missing or out of place",
  }

  expect Record.from_json(saved.replace(`"close": 8`, `"close": 3`)) fails Damaged {
    reason: "entry 10: entry 3 didn't raise a matter in this project",
  }

  expect Record.from_json(saved.replace(`"confidential"`, `"secret"`)) fails Damaged { .. }
}

test "no damage to a saved record causes a panic" (position: u16, new_byte: u8) {
  var saved = busy_record().to_json().into_bytes()
  saved[Int(position) % saved.size] = new_byte
  _ = Record.from_json(saved) catch Damaged(_) { return }
}
