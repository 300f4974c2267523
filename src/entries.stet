// What one clerk typed.
import ./check_codes
import ./codebook { Codebook }
import ./differences { Gap }
import ./fields { Cell, Field }
import ./layouts { Layout }

pub type Clerk = first | second

pub fn Clerk.other(self) -> Clerk {
  if self == :first { :second } else { :first }
}

// A household row, with a cell for each of the codebook's household fields.
pub data Row {
  line: Size,
  cells: List<Cell>,
  lead: List<Cell> = [],      // What was typed before its columns, if it was begun early.
  overflow: List<Text> = [],  // What was typed past them, up to its last value.

  // If it was begun early, the cells that it would have had otherwise. These only say who it is,
  // and are never answers.
  realigned: List<Cell>? = none,
  standing: Standing = :certain,
}

// How sure its own file makes it that a row is somebody in the form's household.
pub type Standing =
  | certain

  // Its line may begin a form instead. It stays a row if the other clerk's entry has that person.
  | needs_same_person

  // Its line is no likelier a row than a form. It stays a row if one slip of the other clerk's row
  // explains all of it.
  | needs_same_slip

  // It's on its form's line, and looks more like answers that slid there than like a person. If the
  // other clerk's does too, a supervisor has to keep it.
  | may_be_spill

// Whether it takes the other clerk's entry to say that its line doesn't begin a form.
pub fn Row.is_ambiguous(self) -> Bool { @standing is :needs_same_person | :needs_same_slip }

// One clerk's entry of one paper form. `line` is where it begins in their file, and `overflow` is
// what was typed there past the last question, if that isn't part of a row or a spill.
pub data Entry {
  line: Size,
  layout: Layout,
  bundle: Cell,
  number: Cell,
  cells: List<Cell>,
  overflow: List<Text> = [],
  rows: List<Row> = [],

  // What looked like a first row on its line, until the other clerk's entry showed it to be answers
  // that slid into the household's columns.
  spill: Row? = none,
  fingerprint: Text = "",
}

// Its bundle, its number and its questions.
pub fn Entry.own_cells(self) -> List<Cell> { [@bundle, @number] + @cells }

// Its first row, if that shares its line.
pub fn Entry.row_on_line(self) -> read Row? {
  row = try @rows.first()
  if row.line == @line { row } else { none }
}

// What's in the household's columns of its line.
pub fn Entry.in_household(self) -> List<Cell> {
  if @spill is some(row) { return row.cells }
  if @row_on_line() is some(row) { row.cells } else { fields.blanks(@layout.household_size) }
}

// A spill lies past the last question if the household is last, and otherwise among the questions.
pub fn Entry.has_spill_among_questions(self) -> Bool {
  @spill is not none and not @layout.is_household_last()
}

// What's past the last question of its line, up to its last value, unless that's a row.
pub fn Entry.past_questions(self) -> List<Text> {
  if @spill is some(row) and @layout.is_household_last() { row.keyed() } else { @overflow }
}

// What lies between these entries' questions. If the clerks have the household in different places,
// the first that isn't last counts.
pub fn gap(first: Entry, second: Entry) -> Gap? {
  layout = if first.layout.is_household_last() { second.layout } else { first.layout }
  if layout.is_household_last() { return none }
  Gap {
    questions_before: layout.questions_before(),
    first: in_gap(layout, first, second),
    second: in_gap(layout, second, first),
  }
}

// One clerk's spill isn't compared with the other's real person.
fn in_gap(layout: Layout, own: Entry, other: Entry) -> List<Cell> {
  is_there = not own.layout.is_household_last()
    and own.layout.questions_before() == layout.questions_before()
  if is_there and (own.spill is not none or not other.has_spill_among_questions()) {
    own.in_household()
  } else {
    fields.blanks(layout.household_size)
  }
}

// What was typed in the row's columns and past them, up to its last value.
pub fn Row.keyed(self) -> List<Text> {
  typed = @cells.map(cell => cell.typed) + @overflow
  last = typed.find_last_where(cell => not cell.is_empty()) else panic("a row has an answer")
  copy typed[..=last]
}

// Takes the first row of each of these entries for answers that slid there. The rows that are
// left have new positions, so no ruling on the old ones may fall on them.
pub fn take_spills(edit entries: [Entry], positions: [Size], book: Codebook) {
  if positions.is_empty() { return }
  for at in positions { entries[at].spill = entries[at].rows.remove(0) }
  add_fingerprints(edit entries, book)
}

// Identical entries are told apart as "1 of 2" and "2 of 2", so that a supervisor can drop just
// one, and that ruling can't fall on the other if the clerk then deletes a copy.
pub fn add_fingerprints(edit entries: [Entry], book: Codebook) {
  var copies = Map<Text, List<Size>>()
  for at, entry in entries { copies.get_or_insert(entry.contents(book), []).push(at) }
  for contents, positions in copies {
    for earlier, at in positions {
      entries[at].fingerprint = fingerprint(contents, earlier + 1, positions.size)
    }
  }
}

pub fn fingerprint(contents: Str, copy_number: Int, copy_count: Int) -> Text {
  check_codes.code([contents, "{copy_number} of {copy_count}"])
}

// A code for each of its sections.
pub fn Entry.contents(self, book: Codebook) -> Text {
  var sections: List<Text> = [
    check_codes.code([@bundle.typed, @number.typed]),
    check_codes.of_cells(book.questions, @cells),
  ]
  for row in @rows {
    sections.push(check_codes.of_cells(book.household, row.cells))
    if not row.lead.is_empty() {
      sections.push("after {check_codes.code(row.lead.map(cell => cell.typed[..]))}")
    }
  }

  sections.join(" ")
}

pub fn read_cells(section: [Field], typed: [Str]) -> List<Cell> {
  // Most cells are empty, since a row's line has one for each of the form's questions.
  List.filled_by(section.size, at => if typed[at].is_empty() {
    fields.blank()
  } else {
    section[at].read(typed[at])
  })
}

pub fn names_another(line: Entry, current: Entry) -> Bool {
  is_new(line.bundle, current.bundle) or is_new(line.number, current.number)
}

pub fn is_new(cell: Cell, current: Cell) -> Bool {
  not cell.is_blank() and cell.answer != current.answer
}
