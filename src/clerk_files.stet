// Step 1 of reading.stet. Sorts the lines of one clerk's file into forms and their household rows,
// as far as that file alone can show which is which.
import ./codebook { Codebook }
import ./entries { Entry, Row }
import ./fields { Field }
import ./layouts { Layout, identity_size }
import ./sheets { Columns, Mistake }
import ./shifts
import ./slid_rows

pub data ClerkFile {
  text: Text,
  entries: List<Entry>,

  // The lines that look like rows which slid, but which the other clerk's file shows to begin
  // forms.
  known_forms: Set<Size>,

  // The lines that begin forms, but look as much like rows which slid. The run stops if the other
  // clerk has such a line in the same place.
  row_like_forms: Set<Size> = Set(),
}

// A line, read both as a form's own line and as a household row.
data TypedLine { entry: Entry, row: Row }

fn TypedLine.has_row(self) -> Bool { not fields.are_blank(@row.cells) }

// What a line is taken for.
type Role =
  | form(is_row_like: Bool)  // Its first row may share the line.
  | row
  | slid_row(Row)  // It has values outside the household's columns.
  | empty_row
  | form_or_empty_row  // It's a form if the next row has no number.

// A row belongs to the form above it, and is never looked up by number, so a mistyped number can't
// move anybody into another household.
pub fn parse(text: Str, book: Codebook, take known_forms: Set<Size> = Set()) -> ClerkFile {
  columns = columns_of(book)
  positions = sheets.positions(text, columns)
  own_count = identity_size + book.questions.size
  layout = Layout.new(positions[..own_count], positions[own_count..])
  var builder = Builder { file: ClerkFile { text, entries: [], known_forms } }
  sheets.each_line(text, columns, (line, cells) => {
    stop_at_header(columns, line, cells)
    typed = read_line(book, layout, line, cells)
    role = role_of(book, typed, builder.file)
    stop_at_unowned_value(typed, role, cells[columns.required.size..])
    builder.add(book, typed, role)
  })

  entries.add_fingerprints(edit builder.file.entries, book)
  take builder.file
}

// A line's cells come in the codebook's order, with the household's last and then any overflow.
pub fn columns_of(book: Codebook) -> Columns {
  all_fields = book.own_fields() + book.household
  Columns { required: all_fields.map(field => field.name), allows_overflow: true }
}

fn stop_at_header(columns: Columns, line: Size, cells: [Str]) {
  names = columns.required
  if cells[..names.size].all(cell => names.has(cell.trim_prefix("\u{feff}"))) {
    message = "this is a second header. If its columns are in the same order, delete it"
    fail Mistake { line, message }
  }
}

// What's past the line's last column goes with the form if its answers could have slid that far,
// and otherwise with the row. Either way, blanks stand for the columns in between.
fn read_line(book: Codebook, layout: Layout, line: Size, cells: [Str]) -> TypedLine {
  household_start = identity_size + book.questions.size
  overflow = cells[household_start + book.household.size..].map(cell => Text(cell))
  var entry = Entry {
    line,
    layout,
    bundle: book.bundle.read(cells[0]),
    number: book.number.read(cells[1]),
    cells: entries.read_cells(book.questions, cells[identity_size..]),
  }

  var row = Row { line, cells: entries.read_cells(book.household, cells[household_start..]) }
  first_value = overflow.find_where(cell => not cell.is_empty())
    else return TypedLine { entry, row }
  has_answers = not fields.are_blank(entry.cells)
  if book.household.is_empty() or (has_answers and not layout.is_household_last()) {
    entry.overflow = overflow
  } else if has_answers
      and fields.are_blank(row.cells)
      and row.cells.size + first_value < shifts.usual_reach {
    entry.overflow = List.filled(row.cells.size, Text("")) + overflow
  } else {
    row.overflow = List.filled(layout.own_after, Text("")) + overflow
  }

  TypedLine { entry, row }
}

// `file` has the entries above the line.
fn role_of(book: Codebook, typed: TypedLine, file: ClerkFile) -> Role {
  TypedLine { entry, row } = typed
  if not looks_like_form(entry, file.entries) {
    if typed.has_row() { return :row }
    is_empty_row = entry.number.is_blank() and not book.questions.is_empty()
    return if is_empty_row { :empty_row } else { :form_or_empty_row }
  }

  above = file.entries.last() else return :form(false)
  if not typed.has_row() { return :form(slid_rows.may_be_whole_row(book, entry, above)) }

  slid = slid_rows.as_row(book, entry, row, above) else return :form(false)
  if file.known_forms.has(entry.line) {
    :form(slid.standing is :needs_same_person)
  } else {
    :slid_row(slid)
  }
}

// A household row's line may repeat the bundle and the number of its form, or leave them blank.
fn looks_like_form(line: Entry, earlier: [Entry]) -> Bool {
  if not fields.are_blank(line.cells) { return true }
  above = earlier.last() else return not (line.bundle.is_blank() and line.number.is_blank())
  entries.names_another(line, above)
}

// A value past the last column can only be shown to a supervisor with a row or a form that has it.
fn stop_at_unowned_value(typed: TypedLine, role: Role, overflow: [Str]) {
  value = overflow.last() else return
  is_owned = typed.has_row() or (role is :form(_) and not typed.entry.overflow.is_empty())
  if not is_owned { fail sheets.has_no_column(typed.entry.line, value) }
}

// A file as far as it has been read. `undecided` is the last `form_or_empty_row` since any form or
// row.
data Builder { file: ClerkFile, undecided: Entry? = none }

fn Builder.add(edit self, book: Codebook, take typed: TypedLine, take role: Role) {
  has_row = typed.has_row()
  TypedLine { entry, row } = take typed
  match take role {
    :form(is_row_like) => {
      if is_row_like { @file.row_like_forms.add(entry.line) }
      @add_form(book, entry, if has_row { some(row) } else { none })
    }
    :row => @add_row(row, has_number: not entry.number.is_blank())
    :slid_row(slid) => @add_row(slid, has_number: not entry.number.is_blank())
    :empty_row => {}
    :form_or_empty_row => @undecided = entry
  }
}

fn Builder.add_form(edit self, book: Codebook, take entry: Entry, take first_row: Row?) {
  if take first_row is some(row) {
    may_be_spill = looks_spilled(row, book.household, entry.layout)
    entry.rows.push(Row { ..row, standing: if may_be_spill { :may_be_spill } else { :certain } })
  }

  @undecided = none
  @file.entries.push(entry)
}

fn Builder.add_row(edit self, take row: Row, has_number: Bool) {
  if @undecided.take() is some(form) and not has_number { @file.entries.push(form) }
  edit form = @file.entries.last()
    else fail Mistake { line: row.line, message: "this row has no form above it" }
  form.rows.push(row)
}

// Whether a row on its form's line breaks the codebook, and has values only where one slip could
// have pushed answers. They only slide into its last columns if some questions come after those.
fn looks_spilled(row: Row, columns: [Field], layout: Layout) -> Bool {
  far_count = max(columns.size - shifts.usual_reach, 0)
  row.overflow.is_empty()
    and (fields.are_blank(row.cells.last_items(far_count))
      or (not layout.is_household_last() and fields.are_blank(row.cells.first_items(far_count))))
    and not slid_rows.is_faultless(columns, row.cells)
}
