// A row that slid out of the household's columns has values where only a form's own line should.
// This says which lines may be such rows, and ambiguous_lines.stet asks the other clerk's entry.
import ./codebook { Codebook }
import ./entries { Entry, Row, Standing }
import ./faults
import ./fields { Cell, Field }
import ./shifts { usual_reach }

// The row that `line` would be under the form `above`, if any. `row` has what's in the household's
// columns, which come after `split` of the bundle, the number and the questions.
pub fn as_row(book: Codebook, split: Size, line: Entry, row: Row, above: Entry) -> Row? {
  var foreign = List<Size>()
  if entries.is_new(line.bundle, above.bundle) { foreign.push(0) }
  if entries.is_new(line.number, above.number) { foreign.push(1) }
  for at, cell in line.cells {
    if not cell.is_blank() { foreign.push(2 + at) }
  }

  (first, last) = (try foreign.first(), try foreign.last())
  if first < split - usual_reach or last >= split + usual_reach { return none }
  if first < split and last >= split { return none }

  columns = [book.bundle, book.number] + book.questions
  cells = [line.bundle, line.number] + line.cells
  if last < split {
    if not line.overflow.is_empty() { return none }
    is_last_question = first == split - 1 and first >= 2
    return begun_early(book, columns[first..split], cells[first..split], row, is_last_question)
  }

  if foreign.has(1) and book.number.allows(line.number.answer) { return none }
  if not row.overflow.is_empty() { return none }
  var late = Row { ..row, overflow: cells[split..].map(cell => cell.typed) + line.overflow }
  while late.overflow.last() == "" { _ = late.overflow.pop() }
  are_allowed =
    is_faultless(book.household, row.cells) and wrong_count(columns[split..], cells[split..]) == 0
  late.standing = late_standing(are_allowed, is_faultless(book.questions, line.cells))
  late
}

// Whether a line with nothing in the household's columns may be a row of one answer that's a column
// out. No answer is left to compare with the other clerk's row, so it's read as a form.
pub fn may_be_whole_row(book: Codebook, split: Size, line: Entry, above: Entry) -> Bool {
  at = line.cells.find_where(cell => not cell.is_blank()) else return false
  (2 + at == split - 1 or 2 + at == split)
    and not book.household.is_empty()
    and shifts.are_blank(line.cells[at + 1..])
    and not book.questions[at].allows(line.cells[at].answer)
    and not entries.names_another(line, above)
}

// The more a line that ran late looks like a form, the more the other clerk has to show.
table late_standing(are_values_allowed: Bool, is_whole_form: Bool) -> Standing {
  false | false => :certain
  true  | true  => :needs_same_slip
  _     | _     => :needs_same_person
}

// `lead` is what's in the `columns` just before the household's.
fn begun_early(
  book: Codebook,
  columns: [Field],
  lead: [Cell],
  row: Row,
  is_last_question: Bool,
) -> Row? {
  meant: List<Str> = lead.map(cell => cell.typed[..]) + row.cells.map(cell => cell.typed[..])
  realigned = entries.read_cells(book.household, meant)
  early = Row { ..row, realigned, early_by: lead.size, standing: :needs_same_person }
  if is_last_question { return early }
  if lead.size + row.keyed().size > row.cells.size { return none }

  as_form = wrong_count(columns, lead) + wrong_count(book.household, row.cells)
  var as_row = wrong_count(book.household, realigned)

  // The slip may also have taken the row's first answers.
  values = meant[..lead.size + row.keyed().size]
  for missed in 1..=min(usual_reach - lead.size, row.cells.size - values.size) {
    later = book.household[missed..]
    as_row = min(as_row, wrong_count(later, entries.read_cells(later[..values.size], values)))
  }

  if as_row < as_form { return early }

  // With no questions, this is how most forms look, and confirming them all would be slow.
  if book.questions.is_empty() and as_form == 0 and as_row > 0 { return none }
  Row { ..early, standing: :needs_same_slip }
}

// How many of the values aren't allowed where they are.
fn wrong_count(columns: [Field], cells: [Cell]) -> Int {
  var count = 0
  for at, cell in cells {
    if not cell.is_blank() and not columns[at].allows(cell.answer) { count += 1 }
  }

  count
}

pub fn is_faultless(section: [Field], cells: [Cell]) -> Bool {
  faults.of_section(section, cells.map(cell => some(cell.answer))).all(fault => fault is none)
}
