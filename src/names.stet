// The names that staff type. Case and surrounding space don't count when names are compared, so
// that a slip of the shift key can't move ground out from under a stop-work order.
import unicode

// The name of a project, an agency, a work area or a person. Compare names by their `key`.
pub type Name { spelling: Text }

pub Name is Shown, FromText {
  misfit = "must be a name on one line"

  fn text(self) -> Text { @spelling }

  fn read(text: Str) -> Name? { Name { spelling: try one_line(text) } }
}

pub fn Name.key(self) -> Text { unicode.name_key(@spelling) }

pub spec fn has_key(names: [Name], key: Str) -> Bool {
  any name in names { name.key() == key }
}

pub fn name_list(names: [Name]) -> Text { names.map(name => name.text()).join(", ") }

// A fixed piece of ground, such as a parcel or a grid square. Its label is kept in capitals, with
// one ordinary space between words, plain hyphens and apostrophes, and no invisible characters, so
// that pasting it makes no other plot.
pub type Plot { label: Text }

pub Plot is Equal

pub Plot is Shown, FromText {
  misfit = "must be a plot's label on one line"

  fn text(self) -> Text { @label }

  fn read(text: Str) -> Plot? {
    plot = (try SavedPlot.read(text)).plot
    if plot.label.is_empty() { none } else { plot }
  }
}

// A plot as the record's file has it. There its label may be empty, since one that had only
// invisible characters could once be logged.
pub data SavedPlot { plot: Plot }

pub SavedPlot is Shown, FromText {
  misfit = "must be a plot's label on one line"

  fn text(self) -> Text {
    if @plot.label.is_empty() { "\u{200b}" } else { @plot.label }
  }

  fn read(text: Str) -> SavedPlot? {
    SavedPlot { plot: Plot { label: tidied(try one_line(text)) } }
  }
}

// The plots that an entry lists.
pub data Plots { listed: Set<Plot> }

pub Plots is StandIn {
  fn stand_in(self) -> List<SavedPlot> { @listed.map(plot => SavedPlot { plot }) }

  fn from_stand_in(take saved: List<SavedPlot>) -> Plots? {
    Plots { listed: Set.of(saved.map(item => item.plot)) }
  }
}

// Takes a label that's trimmed and on one line.
fn tidied(label: Str) -> Text {
  // Each label is read whenever the record is, and most are plain.
  if label.is_ascii() and not label.contains("  ") { return label.upper_ascii() }

  visible = unicode.split_where(label, c => unicode.is_default_ignorable(c)).join("")

  // A saved label is read again, so reading it mustn't change it. One pass isn't enough: it leaves
  // a dotless i and its accent as two characters, which the next pass joins.
  capitals = in_capitals(in_capitals(unicode.words(visible).join(" ")))

  // This comes last, since the capital of U+0149 begins with U+02BC.
  var plain = ""
  for c in capitals.chars { plain.push_char(plain_form(c)) }
  plain
}

table plain_form(c: Char) -> Char {
  '\u{2010}'..='\u{2015}' or '\u{2212}' => '-'
  '\u{2018}' or '\u{2019}' or '\u{2bc}' => '\''
  else                                  => c
}

fn in_capitals(label: Str) -> Text { unicode.upper(unicode.name_key(label)) }

pub fn plot_list(plots: Set<Plot>) -> Text { plots.map(plot => plot.label).join(", ") }

// Gives "plot A2" or "plots A2, A3".
pub fn plot_phrase(plots: Set<Plot>) -> Text {
  "{if plots.size == 1 { "plot" } else { "plots" }} {plot_list(plots)}"
}

// Returns the text without surrounding space, or none if it's blank or could break a report's
// lines.
fn one_line(text: Str) -> Str? {
  trimmed = unicode.trim(text)
  if trimmed.is_empty() or trimmed.char_list().any(c => c.is_unsafe_to_print()) { return none }
  trimmed
}
