// What one clerk typed.
import ./check_codes
import ./codebook { Codebook }
import ./faults
import ./fields { Cell, Field }
import ./sheets { Columns, Mistake }
import ./shifts

pub type Clerk = first | second

pub fn Clerk.other(self) -> Clerk {
  if self == :first { :second } else { :first }
}

// A household row, with a cell for each of the codebook's household fields. `overflow` is what was
// typed past the last of them, up to its last value.
pub data Row {
  line: Size,
  cells: List<Cell>,
  overflow: List<Text> = [],

  // If it was begun one column early, the cells that it would have had otherwise. These only say
  // who it is, and are never answers.
  realigned: List<Cell>? = none,

  // It's on its form's line, and looks more like answers that slid there than like a person.
  may_be_spill: Bool = false,
}

pub fn Row.is_early(self) -> Bool { @realigned is not none }

// One clerk's entry of one paper form. `line` is where it begins in their file, and `overflow` is
// what was typed there past the last question, if that isn't a row.
pub data Entry {
  line: Size,
  bundle: Cell,
  number: Cell,
  cells: List<Cell>,
  overflow: List<Text> = [],
  rows: List<Row> = [],
  fingerprint: Text = "",
}

// A clerk's file. `spills.resolve` makes entries of two of these. `form_lines` look like rows that
// were begun early, but are known to begin forms.
pub data Typing { text: Text, form_lines: Set<Size>, entries: List<Entry> }

// A row belongs to the form above it, and is never looked up by number, so a mistyped number can't
// move anybody into another household.
pub fn parse(text: Str, book: Codebook, take form_lines: Set<Size> = Set()) -> Typing {
  all_fields = [book.bundle, book.number] + book.questions + book.household
  columns = Columns { required: all_fields.map(field => field.name), allows_overflow: true }
  household_start = 2 + book.questions.size
  var entries = List<Entry>()

  // A line with only a bundle or a number that isn't new may be an empty row. But it's a form if it
  // has the number, or the survey has no questions, and the next line is a row that doesn't name
  // one.
  var bare: Entry? = none
  sheets.each_line(text, columns, (line, cells) => {
    typed = cells[..all_fields.size]
    overflow = cells[all_fields.size..].map(cell => Text(cell))
    if typed.all(cell => columns.required.has(cell.trim_prefix("\u{feff}"))) {
      message = "this is a second header. If its columns are in the same order, delete it"
      fail Mistake { line, message }
    }

    entry = Entry {
      line,
      bundle: book.bundle.read(typed[0]),
      number: book.number.read(typed[1]),
      cells: read_cells(book.questions, typed[2..household_start]),
      overflow: if book.household.is_empty() { overflow } else { [] },
    }

    var row = Row { line, cells: read_cells(book.household, typed[household_start..]), overflow }
    has_row = not row.cells.all(cell => cell.is_blank())
    if has_row and may_be_early_row(entry, entries) and not form_lines.has(line) {
      row.realigned = read_cells(book.household, typed[household_start - 1..])
    }

    is_form = begins_form(entry, entries) and not row.is_early()
    if is_form {
      bare = none
      row.may_be_spill = has_row and looks_spilled(row, book.household)
      entries.push(entry)
    } else if not has_row {
      if not entry.number.is_blank() or book.questions.is_empty() { bare = entry }
    } else if bare.take() is some(form) and entry.number.is_blank() {
      entries.push(form)
    }

    if has_row {
      edit current = entries.last()
        else fail Mistake { line, message: "this row has no form above it" }
      current.rows.push(row)
    } else if overflow.last() is some(stray) and not (is_form and book.household.is_empty()) {
      fail sheets.has_no_column(line, stray)
    }
  })

  add_fingerprints(edit entries, book)
  Typing { text, form_lines, entries }
}

fn looks_spilled(row: Row, columns: [Field]) -> Bool {
  row.overflow.is_empty()
    and row.cells.find_last_where(cell => not cell.is_blank()) is some(last)
    and last < shifts.usual_reach
    and faults.of_section(columns, row.cells.map(cell => some(cell.answer)))
      .any(fault => fault is not none)
}

// What was typed in the row's columns and past them, up to its last value.
pub fn Row.keyed(self) -> List<Text> {
  typed = @cells.map(cell => cell.typed) + @overflow
  last = typed.find_last_where(cell => not cell.is_empty()) else panic("a row has an answer")
  copy typed[..=last]
}

// Takes the first row of each of these entries for the overflow of its questions. The rows that are
// left have new positions, so no ruling on the old ones may fall on them.
pub fn remove_first_rows(edit entries: [Entry], positions: [Size], book: Codebook) {
  if positions.is_empty() { return }
  for at in positions { entries[at].overflow = entries[at].rows.remove(0).keyed() }
  add_fingerprints(edit entries, book)
}

// Identical entries are told apart as "1 of 2" and "2 of 2", so that a supervisor can drop just
// one, and that ruling can't fall on the other if the clerk then deletes a copy.
fn add_fingerprints(edit entries: [Entry], book: Codebook) {
  var copies = Map<Text, List<Size>>()
  for at, entry in entries {
    var sections: List<Text> = [
      check_codes.code([entry.bundle.typed, entry.number.typed]),
      check_codes.of_cells(book.questions, entry.cells),
    ]
    for row in entry.rows {
      sections.push(check_codes.of_cells(book.household, row.cells))
      if row.realigned is some(cells) {
        sections.push("after {check_codes.code([cells[0].typed])}")
      }
    }

    copies.get_or_insert(sections.join(" "), []).push(at)
  }

  for contents, positions in copies {
    for earlier, at in positions {
      entries[at].fingerprint = check_codes.code([contents, "{earlier + 1} of {positions.size}"])
    }
  }
}

fn read_cells(section: [Field], typed: [Str]) -> List<Cell> {
  List.filled_by(section.size, at => section[at].read(typed[at]))
}

// A household row's line may repeat the bundle and the number of its form, or leave them blank.
fn begins_form(line: Entry, earlier: [Entry]) -> Bool {
  if not line.cells.all(cell => cell.is_blank()) { return true }
  current = earlier.last() else return not (line.bundle.is_blank() and line.number.is_blank())
  names_another(line, current)
}

// A row that's begun one column early has its first answer in the last question's column.
fn may_be_early_row(line: Entry, earlier: [Entry]) -> Bool {
  current = earlier.last() else return false
  line.cells.find_where(cell => not cell.is_blank()) == line.cells.size - 1
    and not names_another(line, current)
}

fn names_another(line: Entry, current: Entry) -> Bool {
  is_new(line.bundle, current.bundle) or is_new(line.number, current.number)
}

fn is_new(cell: Cell, current: Cell) -> Bool {
  not cell.is_blank() and cell.answer != current.answer
}
