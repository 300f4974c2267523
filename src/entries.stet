// What one clerk typed.
import ./check_codes
import ./codebook { Codebook }
import ./differences { Gap }
import ./fields { Cell, Field }
import ./sheets { Columns, Mistake }
import ./shifts
import ./slid_rows { Need }

pub type Clerk = first | second

pub fn Clerk.other(self) -> Clerk {
  if self == :first { :second } else { :first }
}

// A household row, with a cell for each of the codebook's household fields. `overflow` is what was
// typed past the last of them, up to its last value.
pub data Row {
  line: Size,
  cells: List<Cell>,
  overflow: List<Text> = [],

  // If it was begun `early_by` columns early, the cells that it would have had otherwise. These
  // only say who it is, and are never answers.
  realigned: List<Cell>? = none,
  early_by: Size = 0,

  // It may be a form instead, unless the other clerk's entry shows this.
  need: Need? = none,

  // It's on its form's line, and looks more like answers that slid there than like a person.
  may_be_spill: Bool = false,

  // It has no number, and comes after a line with only the bundle. Only former_codes.stet asks.
  follows_empty_row: Bool = false,
}

// What was typed before the row's columns.
pub fn Row.lead(self) -> [Cell] {
  if @realigned is some(cells) { cells[..@early_by] } else { [] }
}

// One clerk's entry of one paper form. `line` is where it begins in their file, and `overflow` is
// what was typed there past the last question, if that isn't a row.
pub data Entry {
  line: Size,
  bundle: Cell,
  number: Cell,
  cells: List<Cell>,
  overflow: List<Text> = [],
  rows: List<Row> = [],
  fingerprint: Text = "",

  // Where the household's columns are on its line, unless they're last.
  middle: Middle? = none,

  // Its line looks as much like a row that slid, which the other clerk's entry didn't confirm.
  may_be_row: Bool = false,
}

// What's in the household's columns of a form's line, after `at` of its questions. It's the form's
// first row, unless it's known to be answers that slid there.
pub data Middle { at: Size, cells: List<Cell>, is_spill: Bool = false }

// What lies between these entries' questions. One clerk's spill isn't compared with a real person.
pub fn gap(first: Entry, second: Entry) -> Gap? {
  Middle { at, cells, .. } = try (first.middle else second.middle)
  Gap {
    at,
    first: in_gap(first, second, at) else fields.blanks(cells.size),
    second: in_gap(second, first, at) else fields.blanks(cells.size),
  }
}

fn in_gap(own: Entry, other: Entry, at: Size) -> List<Cell>? {
  middle = try own.middle
  if middle.at == at and (middle.is_spill or other.middle?.is_spill != true) {
    middle.cells
  } else {
    none
  }
}

// A clerk's file. `spills.resolve` makes entries of two of these. `form_lines` look like rows that
// slid out of their columns, but are known to begin forms.
pub data Typing { text: Text, form_lines: Set<Size>, entries: List<Entry> }

// A row belongs to the form above it, and is never looked up by number, so a mistyped number can't
// move anybody into another household.
pub fn parse(text: Str, book: Codebook, take form_lines: Set<Size> = Set()) -> Typing {
  all_fields = [book.bundle, book.number] + book.questions + book.household
  columns = Columns { required: all_fields.map(field => field.name), allows_overflow: true }
  split = columns_before_household(sheets.positions(text, columns), 2 + book.questions.size)
  var entries = List<Entry>()

  // A line with only a bundle or a number that isn't new may be an empty row. But it's a form if it
  // has the number, or the survey has no questions, and the next line is a row that doesn't name
  // one.
  var bare: Entry? = none, was_empty_row = false
  sheets.each_line(text, columns, (line, cells) => {
    if cells[..all_fields.size].all(cell => columns.required.has(cell.trim_prefix("\u{feff}"))) {
      message = "this is a second header. If its columns are in the same order, delete it"
      fail Mistake { line, message }
    }

    var (entry, row) = read_line(book, split, line, cells)
    has_row = not shifts.are_blank(row.cells)
    var is_form = begins_form(entry, entries)
    if is_form and entries.last() is some(above) {
      if not has_row {
        entry.may_be_row = slid_rows.may_be_whole_row(book, split, entry, above)
      } else if slid_rows.as_row(book, split, entry, row, above) is some(slid) {
        entry.may_be_row = slid.need is some(:same_person)
        is_form = form_lines.has(line)
        if not is_form { row = slid }
      }
    }

    if not has_row
        and cells[all_fields.size..].last() is some(stray)
        and (not is_form or entry.overflow.is_empty()) {
      fail sheets.has_no_column(line, stray)
    }

    row.follows_empty_row = was_empty_row and not is_form and entry.number.is_blank()
    was_empty_row =
      not is_form and not has_row and entry.number.is_blank() and not book.questions.is_empty()
    if is_form {
      bare = none
      row.may_be_spill = has_row and looks_spilled(row, book.household, entry.middle is not none)
      entries.push(entry)
    } else if not has_row {
      if not was_empty_row { bare = entry }
    } else if bare.take() is some(form) and entry.number.is_blank() {
      entries.push(form)
    }

    if has_row {
      edit current = entries.last()
        else fail Mistake { line, message: "this row has no form above it" }
      current.rows.push(row)
    }
  })

  add_fingerprints(edit entries, book)
  Typing { text, form_lines, entries }
}

// Answers slide along the file's columns, whatever order the codebook has. The first `own_count` of
// `positions` aren't the household's. If its columns aren't all in one place, it counts as last.
fn columns_before_household(positions: [Size], own_count: Size) -> Size {
  (own, household) = (positions[..own_count], positions[own_count..])
  (some(low), some(high)) = (household.min(), household.max()) else return own_count
  count = own.count(at => at < low)
  if own[count..].all(at => at > high) { count } else { own_count }
}

// A line as if it began a form and had a row too. What's past its last column goes with one of
// them.
fn read_line(book: Codebook, split: Size, line: Size, cells: [Str]) -> (Entry, Row) {
  household_start = 2 + book.questions.size
  overflow = cells[household_start + book.household.size..].map(cell => Text(cell))
  var entry = Entry {
    line,
    bundle: book.bundle.read(cells[0]),
    number: book.number.read(cells[1]),
    cells: read_cells(book.questions, cells[2..]),
  }

  var row = Row { line, cells: read_cells(book.household, cells[household_start..]) }
  if split < household_start {
    entry.middle = Middle { at: max(split - 2, 0), cells: row.cells }
  }

  first_value = overflow.find_where(cell => not cell.is_empty()) else return (entry, row)
  has_answers = not shifts.are_blank(entry.cells)
  if book.household.is_empty() or (has_answers and split < household_start) {
    entry.overflow = overflow
  } else if has_answers
      and shifts.are_blank(row.cells)
      and row.cells.size + first_value < shifts.usual_reach {
    entry.overflow = List.filled(row.cells.size, Text("")) + overflow
  } else {
    row.overflow = List.filled(household_start - split, Text("")) + overflow
  }

  (entry, row)
}

// Answers only slide into its last columns if some questions come after those.
fn looks_spilled(row: Row, columns: [Field], has_questions_after: Bool) -> Bool {
  far_count = max(columns.size - shifts.usual_reach, 0)
  row.overflow.is_empty()
    and (shifts.are_blank(row.cells.last_items(far_count))
      or (has_questions_after and shifts.are_blank(row.cells.first_items(far_count))))
    and not slid_rows.is_faultless(columns, row.cells)
}

// What was typed in the row's columns and past them, up to its last value.
pub fn Row.keyed(self) -> List<Text> {
  typed = @cells.map(cell => cell.typed) + @overflow
  last = typed.find_last_where(cell => not cell.is_empty()) else panic("a row has an answer")
  copy typed[..=last]
}

// Takes the first row of each of these entries for answers that slid there. The rows that are
// left have new positions, so no ruling on the old ones may fall on them.
pub fn remove_first_rows(edit entries: [Entry], positions: [Size], book: Codebook) {
  if positions.is_empty() { return }
  for at in positions {
    edit entry = entries[at]
    row = entry.rows.remove(0)
    if edit entry.middle is some(middle) {
      middle.is_spill = true
    } else {
      entry.overflow = row.keyed()
    }
  }

  add_fingerprints(edit entries, book)
}

// Identical entries are told apart as "1 of 2" and "2 of 2", so that a supervisor can drop just
// one, and that ruling can't fall on the other if the clerk then deletes a copy.
fn add_fingerprints(edit entries: [Entry], book: Codebook) {
  var copies = Map<Text, List<Size>>()
  for at, entry in entries { copies.get_or_insert(entry.contents(book), []).push(at) }
  for contents, positions in copies {
    for earlier, at in positions {
      entries[at].fingerprint = fingerprint(contents, earlier + 1, positions.size)
    }
  }
}

pub fn fingerprint(contents: Str, copy_number: Int, copy_count: Int) -> Text {
  check_codes.code([contents, "{copy_number} of {copy_count}"])
}

// A code for each of its sections.
pub fn Entry.contents(self, book: Codebook) -> Text {
  var sections: List<Text> = [
    check_codes.code([@bundle.typed, @number.typed]),
    check_codes.of_cells(book.questions, @cells),
  ]
  for row in @rows {
    sections.push(check_codes.of_cells(book.household, row.cells))
    if row.early_by > 0 {
      sections.push("after {check_codes.code(row.lead().map(cell => cell.typed[..]))}")
    }
  }

  sections.join(" ")
}

pub fn read_cells(section: [Field], typed: [Str]) -> List<Cell> {
  List.filled_by(section.size, at => section[at].read(typed[at]))
}

// A household row's line may repeat the bundle and the number of its form, or leave them blank.
fn begins_form(line: Entry, earlier: [Entry]) -> Bool {
  if not line.cells.all(cell => cell.is_blank()) { return true }
  current = earlier.last() else return not (line.bundle.is_blank() and line.number.is_blank())
  names_another(line, current)
}

pub fn names_another(line: Entry, current: Entry) -> Bool {
  is_new(line.bundle, current.bundle) or is_new(line.number, current.number)
}

pub fn is_new(cell: Cell, current: Cell) -> Bool {
  not cell.is_blank() and cell.answer != current.answer
}
