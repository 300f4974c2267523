// A row that slid out of the household's columns has values where only a form's own line should.
// This says which lines may be such rows, and ambiguous_lines.stet asks the other clerk's entry.
import ./codebook { Codebook }
import ./entries { Entry, Row, Standing }
import ./faults
import ./fields { Cell, Field }
import ./layouts { identity_size }
import ./shifts { usual_reach }

// The row that `line` would be under the form `above`, if any. `row` has what's in the household's
// columns.
pub fn as_row(book: Codebook, line: Entry, row: Row, above: Entry) -> Row? {
  foreign = foreign_columns(line, above)
  (first, last) = (try foreign.first(), try foreign.last())
  before = line.layout.own_before
  if before - usual_reach <= first and last < before {
    if line.overflow.is_empty() { begun_early(book, line, row, first) } else { none }
  } else if before <= first and last < before + usual_reach {
    has_own_number = foreign.has(1) and book.number.allows(line.number.answer)
    if has_own_number or not row.overflow.is_empty() { none } else { ran_late(book, line, row) }
  } else {
    none
  }
}

// Which of a form's own columns have a value that a row's line wouldn't.
fn foreign_columns(line: Entry, above: Entry) -> List<Size> {
  var foreign = List<Size>()
  if entries.is_new(line.bundle, above.bundle) { foreign.push(0) }
  if entries.is_new(line.number, above.number) { foreign.push(1) }
  for at, cell in line.cells {
    if not cell.is_blank() { foreign.push(identity_size + at) }
  }

  foreign
}

// Whether a line with nothing in the household's columns may be a row of one answer that's a column
// out. No answer is left to compare with the other clerk's row, so it's read as a form.
pub fn may_be_whole_row(book: Codebook, line: Entry, above: Entry) -> Bool {
  at = line.cells.find_where(cell => not cell.is_blank()) else return false
  line.layout.own_before - 1 <= identity_size + at <= line.layout.own_before
    and not book.household.is_empty()
    and fields.are_blank(line.cells[at + 1..])
    and not book.questions[at].allows(line.cells[at].answer)
    and not entries.names_another(line, above)
}

fn ran_late(book: Codebook, line: Entry, row: Row) -> Row {
  before = line.layout.own_before
  (all_columns, all_cells) = (book.own_fields(), line.own_cells())
  (columns, cells) = (all_columns[before..], all_cells[before..])
  var late = Row { ..row, overflow: cells.map(cell => cell.typed) + line.overflow }
  while late.overflow.last() == "" { _ = late.overflow.pop() }
  are_allowed = is_faultless(book.household, row.cells) and wrong_count(columns, cells) == 0
  late.standing = late_standing(are_allowed, is_faultless(book.questions, line.cells))
  late
}

// The more a line that ran late looks like a form, the more the other clerk has to show.
table late_standing(are_values_allowed: Bool, is_whole_form: Bool) -> Standing {
  false | false => :certain
  true  | true  => :needs_same_slip
  _     | _     => :needs_same_person
}

// The row's first value is in the form's own column `first`.
fn begun_early(book: Codebook, line: Entry, row: Row, first: Size) -> Row? {
  before = line.layout.own_before
  (all_columns, all_cells) = (book.own_fields(), line.own_cells())
  (columns, lead) = (all_columns[first..before], all_cells[first..before])
  meant: List<Str> = lead.map(cell => cell.typed[..]) + row.cells.map(cell => cell.typed[..])
  standing: Standing = if lead.size == 1 and first >= identity_size {
    :needs_same_person
  } else {
    last = meant.find_last_where(value => not value.is_empty()) else panic("a row has an answer")
    if last >= row.cells.size or not row.overflow.is_empty() { return none }
    wrong_as_form = wrong_count(columns, lead) + wrong_count(book.household, row.cells)
    try early_standing(book, meant[..=last], lead.size, wrong_as_form)
  }

  realigned = entries.read_cells(book.household, meant)
  Row { ..row, lead: realigned[..lead.size], realigned, standing }
}

// For a row that's `early_by` more than one question, or that begins in the bundle or the number.
// Its `values` fit the household's columns, so this goes by where the codebook allows more of them.
fn early_standing(book: Codebook, values: [Str], early_by: Size, wrong_as_form: Int) -> Standing? {
  // The slip may also have taken the row's first answers.
  var wrong_as_row = values.size
  for missed in 0..=min(usual_reach - early_by, book.household.size - values.size) {
    columns = book.household[missed..missed + values.size]
    wrong_as_row = min(wrong_as_row, wrong_count(columns, entries.read_cells(columns, values)))
  }

  if wrong_as_row < wrong_as_form { return :needs_same_person }

  // With no questions, this is how most forms look, and confirming them all would be slow.
  if book.questions.is_empty() and wrong_as_form == 0 and wrong_as_row > 0 { return none }
  :needs_same_slip
}

// How many of the values aren't allowed where they are.
fn wrong_count(columns: [Field], cells: [Cell]) -> Int {
  var count = 0
  for at, cell in cells {
    if not cell.is_blank() and not columns[at].allows(cell.answer) { count += 1 }
  }

  count
}

pub fn is_faultless(section: [Field], cells: [Cell]) -> Bool {
  faults.of_section(section, cells.map(cell => some(cell.answer))).all(fault => fault is none)
}
