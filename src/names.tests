import ./helpers { name, plot }

test "case, surrounding space and the way an accent was typed don't change a name" {
  expect name(" Pump Station ").key() == name("pump station").key()
  expect "{name(" Pump Station ")}" == "Pump Station"
  expect plot("ca\u{f1}on-4") == plot(" CAN\u{303}ON-4")
  expect plot("a1") != plot("a2")
}

test "a name can't be blank or span lines" {
  text = each("", " \u{a0}", "Pad\nStanding: agreed", "Pad\u{1b}[2K")
  expect Name.read(text) is none
  expect Plot.read(text) is none
}

test "a plot's label reads back as the same plot" (text: Text) {
  if Plot.read(text) is some(first) { expect Plot.read("{first}") == first }
}
