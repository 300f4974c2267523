// What one clerk typed.
import ./check_codes
import ./codebook { Codebook }
import ./fields { Cell, Field }
import ./sheets { Columns, Mistake }

pub type Clerk = first | second

pub fn Clerk.other(self) -> Clerk {
  if self == :first { :second } else { :first }
}

// A household row, with a cell for each of the codebook's household fields.
pub data Row { cells: List<Cell> }

// One clerk's entry of one paper form. `line` is where it begins in their file.
pub data Entry {
  line: Size,
  bundle: Cell,
  number: Cell,
  cells: List<Cell>,
  rows: List<Row> = [],
  fingerprint: Text = "",
}

// What may be the end of a run that slid out of a section of the entry at `entry`. `typed` goes up
// to its last answer.
pub data Spill { line: Size, entry: Size, place: Place, typed: List<Text> }

// `first_row` is on its form's own line, and so is in the entry. The others are in no column.
pub type Place = first_row | after_questions | after_row(Size)

// A clerk's file. `spills.resolve` makes entries of two of these.
pub data Typing { entries: List<Entry>, spills: List<Spill> }

// A row belongs to the form above it, and is never looked up by number, so a mistyped number can't
// move anybody into another household.
pub fn parse(text: Str, book: Codebook) -> Typing {
  all_fields = [book.bundle, book.number] + book.questions + book.household
  columns = Columns { required: all_fields.map(field => field.name), allows_overflow: true }
  household_start = 2 + book.questions.size
  var entries = List<Entry>(), spills = List<Spill>()

  // A line with only a bundle or a number that isn't new may be an empty row. But it's a form if
  // the next line is a row that doesn't name one.
  var bare: Entry? = none
  sheets.each_line(text, columns, (line, cells) => {
    (typed, overflow) = (cells[..all_fields.size], cells[all_fields.size..])
    if typed.all(cell => columns.required.has(cell.trim_prefix("\u{feff}"))) {
      message = "this is a second header. If its columns are in the same order, delete it"
      fail Mistake { line, message }
    }

    entry = Entry {
      line,
      bundle: book.bundle.read(typed[0]),
      number: book.number.read(typed[1]),
      cells: read_cells(book.questions, typed[2..household_start]),
    }

    row = Row { cells: read_cells(book.household, typed[household_start..]) }
    has_row = not row.cells.all(cell => cell.is_blank())
    above = bare.take()
    is_form = begins_form(entry, entries)
    if is_form {
      entries.push(entry)
    } else if not has_row {
      bare = entry
    } else if above is some(form) and entry.number.is_blank() {
      entries.push(form)
    }

    if has_row {
      edit current = entries.last()
        else fail Mistake { line, message: "this row has no form above it" }
      current.rows.push(row)
    }

    if is_form and has_row {
      spills.push(last_spill(entries, line, :first_row, typed[household_start..]))
    }

    if overflow.last() is some(stray) {
      place: Place = if has_row {
        :after_row(entries[entries.size - 1].rows.size - 1)
      } else if is_form and book.household.is_empty() {
        :after_questions
      } else {
        fail sheets.has_no_column(line, stray)
      }

      spills.push(last_spill(entries, line, place, overflow))
    }
  })

  add_fingerprints(edit entries, book)
  Typing { entries, spills }
}

// A spill from the latest of `entries`.
fn last_spill(entries: [Entry], line: Size, place: Place, typed: [Str]) -> Spill {
  last = typed.find_last_where(cell => not cell.is_empty()) else panic("something spilled")
  Spill { line, entry: entries.size - 1, place, typed: typed[..=last].map(cell => Text(cell)) }
}

// The rows that are left have new positions, so no ruling on the old ones may fall on them.
pub fn remove_first_rows(edit entries: [Entry], positions: [Size], book: Codebook) {
  if positions.is_empty() { return }
  for at in positions { entries[at].rows.remove(0) }
  add_fingerprints(edit entries, book)
}

// Identical entries are told apart as "1 of 2" and "2 of 2", so that a supervisor can drop just
// one, and that ruling can't fall on the other if the clerk then deletes a copy.
fn add_fingerprints(edit entries: [Entry], book: Codebook) {
  var copies = Map<Text, List<Size>>()
  for at, entry in entries {
    var sections: List<Text> = [
      check_codes.code([entry.bundle.typed, entry.number.typed]),
      check_codes.of_cells(book.questions, entry.cells),
    ]
    for row in entry.rows {
      sections.push(check_codes.of_cells(book.household, row.cells))
    }

    copies.get_or_insert(sections.join(" "), []).push(at)
  }

  for contents, positions in copies {
    for earlier, at in positions {
      entries[at].fingerprint = check_codes.code([contents, "{earlier + 1} of {positions.size}"])
    }
  }
}

fn read_cells(section: [Field], typed: [Str]) -> List<Cell> {
  List.filled_by(section.size, at => section[at].read(typed[at]))
}

// A household row's line may repeat the bundle and the number of its form, or leave them blank.
fn begins_form(line: Entry, earlier: [Entry]) -> Bool {
  if not line.cells.all(cell => cell.is_blank()) { return true }
  current = earlier.last() else return not (line.bundle.is_blank() and line.number.is_blank())
  is_new(line.bundle, current.bundle) or is_new(line.number, current.number)
}

fn is_new(cell: Cell, current: Cell) -> Bool {
  not cell.is_blank() and cell.answer != current.answer
}
