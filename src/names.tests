// Which names are one name, and which labels are one plot.
import server/scenarios
import ./helpers { name, plot }
import ./scenes { consult, due, expect_exit_code, on, told, with_highway }

test "case, surrounding space and the way an accent was typed don't change a name" {
  expect name(" Pump Station ").key() == name("pump station").key()
  expect "{name(" Pump Station ")}" == "Pump Station"
  expect plot("ca\u{f1}on-4") == plot(" CAN\u{303}ON-4")
  expect plot("a1") != plot("a2")
}

test "a name can't be blank or span lines" {
  text = each("", " \u{a0}", "Pad\nStanding: agreed", "Pad\u{1b}[2K")
  expect Name.read(text) is none
  expect Plot.read(text) is none
}

test "a plot's label reads back as the same plot" (text: Text) {
  if Plot.read(text) is some(first) { expect Plot.read("{first}") == first }
}

// Unicode's White_Space and Default_Ignorable_Code_Point, written out apart from the library's.
const spaces = [
  (0x9, 0xd),
  (0x20, 0x20),
  (0x85, 0x85),
  (0xa0, 0xa0),
  (0x1680, 0x1680),
  (0x2000, 0x200a),
  (0x2028, 0x2029),
  (0x202f, 0x202f),
  (0x205f, 0x205f),
  (0x3000, 0x3000),
]

const invisibles = [
  (0xad, 0xad),
  (0x34f, 0x34f),
  (0x61c, 0x61c),
  (0x115f, 0x1160),
  (0x17b4, 0x17b5),
  (0x180b, 0x180f),
  (0x200b, 0x200f),
  (0x202a, 0x202e),
  (0x2060, 0x206f),
  (0x3164, 0x3164),
  (0xfe00, 0xfe0f),
  (0xfeff, 0xfeff),
  (0xffa0, 0xffa0),
  (0xfff0, 0xfff8),
  (0x1bca0, 0x1bca3),
  (0x1d173, 0x1d17a),
  (0xe0000, 0xe0fff),
]

const hyphens = [(0x2d, 0x2d), (0x2010, 0x2015), (0x2212, 0x2212)]
const apostrophes = [(0x27, 0x27), (0x2bc, 0x2bc), (0x2018, 0x2019)]

fn is_among(ranges: [(Int, Int)], c: Char) -> Bool {
  ranges.any(((first, last)) => first <= Int(c) <= last)
}

test "in a label, any character is refused, counts as a plain one or none, or makes another plot" {
  set_time_limit(120s)
  for code in 0..0x110000 {
    c = Char.of(u32(code)) else continue
    label = Plot.read("Lot{c}1")?.label
    if c.is_unsafe_to_print() {
      expect label is none
    } else if is_among(spaces, c) {
      expect label == "LOT 1"
    } else if is_among(invisibles, c) {
      expect label == "LOT1"
    } else if is_among(hyphens, c) {
      expect label == "LOT-1"
    } else if is_among(apostrophes, c) {
      expect label == "LOT'1"
    } else {
      other = label else panic("only an unsafe character is refused")
      expect other is not "LOT 1" | "LOT1" | "LOT-1" | "LOT'1"

      // Nor does putting it in capitals leave one of those, as it could for U+0149.
      expect not other.char_list().any(shown => is_among(hyphens[1..] + apostrophes[1..], shown))
    }
  }
}

// What pasting can add. Both ends of a range are tried, if they aren't refused.
fn pasted(ranges: [(Int, Int)]) -> List<Text> {
  ranges
    .flat_map(((first, last)) => [first, last])
    .filter_map(code => Char.of(u32(code)))
    .filter(c => not c.is_unsafe_to_print())
    .map(c => "{c}")
}

test "spaces and invisible characters together make no other plot, and no plot by themselves" {
  (space, unseen) = (each(pasted(spaces)), each(pasted(invisibles)))
  gap = "{unseen}{space}{unseen} {space}{unseen}"
  expect "{plot("{gap}Can{unseen}\u{303}on{gap}4{gap}")}" == "CA\u{d1}ON 4"
  expect Plot.read(gap) is none and Plot.read(unseen) is none
}

test "spaces and invisible characters still count in a name" {
  expect name(each("Pad  1", "Pad\u{a0}1", "Pad 1\u{200b}")).key() != name("Pad 1").key()
}

test "each hyphen and apostrophe in a label is made plain, and none in a name" {
  (hyphen, apostrophe) = (each(pasted(hyphens[1..])), each(pasted(apostrophes[1..])))
  expect "{plot("{apostrophe}a{hyphen}{hyphen}1 o{apostrophe}d{hyphen}")}" == "'A--1 O'D-"
  expect name("A{hyphen}1").key() != name("A-1").key()
  expect name("O{apostrophe}Dell").key() != name("O'Dell").key()
  expect "{name("O{apostrophe}Dell{hyphen}1")}" == "O{apostrophe}Dell{hyphen}1"
}

test "any number of ordinary spaces counts as one" {
  expect "{plot("Lot{" ".repeat(each(1..=4))}1 North{" ".repeat(each(1..=4))}End")}"
    == "LOT 1 NORTH END"
}

// This has a dotless i with a hook under it, as Dene languages are often written.
const dene_label = "T\u{142}\u{131}\u{328}ch\u{1eb}"

test "a plot with a dotless i is the same plot once it's been saved" with scenarios {
  with_highway(() => {
    _ = consult("submit Highway Pit={dene_label}@1m")
    _ = consult("raise Highway stop-work --area Pit")
    expect consult("submit Highway Site={dene_label}@1m").contains("Site: WORK STOPPED")
  })
}

test "a plot that's listed in small letters and in capitals leaves the record readable"
    with scenarios {
  with_highway(() => {
    capitals = "T\u{141}\u{12e}CH\u{1ea}"
    _ = consult("submit Highway Pit={dene_label},{capitals}@1m")
    expect consult("deadlines").contains("review {capitals} to 1 m")
  })
}

test "a pasted label doesn't escape a stop" with scenarios {
  with_highway(() => {
    _ = consult("submit Highway 'Pit=Lot 1@1m' --on 2026-11-02")
    _ = consult("raise Highway discovery --area Pit --on 2026-11-03")
    pasted = "'East=Lot  1@1m' 'West=Lot\u{a0}1@1m' 'North=Lot 1\u{200b}@1m' South=Lot1@1m"
    _ = consult("submit Highway {pasted} --on 2026-11-04")
    summary = consult("summary Highway")
    for area in ["East", "West", "North"] {
      expect summary.contains("""
        Area: {area}
          Work must stop. It may not resume until the office says so.
          - LOT 1 to 1 m (
        """)
    }

    expect summary.contains("Area: South\n  Under review.")
    expect_exit_code(2, ["submit Highway 'Yard=\u{200b}@1m'"])
  })
}

// A-1 has a discovery on it, and was then sent again with a pasted hyphen.
pub fn expect_one_stopped_plot(project: Str) {
  expect told("Pad", project) == [
    "A-1: Work must stop. It may not resume until the office says so.",
    "O'DELL: Agreed.",
    "- A-1, O'DELL to 1 m (received 2026-10-01): agreed on 2026-10-10",
    "- Open: Unexpected discovery of 2027-01-06 (plot A-1)",
  ]
  expect due() == ["2027-01-08 in 1 day office {project} plot A-1 5 respond to the discovery"]
}

test "a pasted hyphen or apostrophe doesn't get a plot out from under a stop" with scenarios {
  with_highway(() => {
    on("10-01", "submit Highway \"Pad=A-1,O'Dell@1m\"")
    on("10-10", "agree Highway 3 --all --by THPO")
    _ = consult("raise Highway discovery --plots A-1 --on 2027-01-06")
    _ = consult("submit Highway Pad=A\u{2011}1,O\u{2019}Dell@1m")
    expect_one_stopped_plot("Highway")
  })
}
