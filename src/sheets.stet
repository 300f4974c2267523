// Reads the CSV files that people keep in spreadsheets: the codebook, the entries and the rulings.
import csv
import unicode

// Something in an input file that its author has to mend.
pub data Mistake { line: Size, message: Text }

pub data Columns {
  required: List<Text>,
  optional: List<Text> = [],  // These are required too if there's an unknown column.
  ignores_case: Bool = false,
  allows_others: Bool = false,
  allows_overflow: Bool = false,
}

// Passes `handle` each line that isn't empty, with its number as a spreadsheet shows it. The cells
// are trimmed, and come in the order of `columns`, with the required ones first. If overflow is
// allowed, any cells that the line has past the last named column come after those.
pub fn each_line(text: Str, columns: Columns, handle: fn(Size, [Str]) fails Mistake) {
  var reader = csv.reader(text, separator(text))
  header = read_header(edit reader, columns)
  found = find_columns(header, columns, reader.row_number)
  width = header.find_last_where(name => not name.is_empty()).map(at => at + 1) else 0

  while advance(edit reader) {
    cells = reader.row.map(cell => unicode.trim(cell))
    line = reader.row_number
    for at, cell in cells.first_items(width) {
      if not cell.is_empty() and header[at].is_empty() { fail has_no_column(line, cell) }
    }

    // A line may stop short, as one does when a clerk misses a field.
    last = cells.find_last_where(cell => not cell.is_empty()) else continue
    var ordered = found.map(at => cell_at(cells, at) else "")
    if last >= width {
      if not columns.allows_overflow { fail has_no_column(line, cells[last]) }
      ordered.extend(cells[width..=last])
    }

    handle(line, ordered)
  }
}

// Where each of the required columns is in the file.
pub fn positions(text: Str, columns: Columns) -> List<Size> {
  var reader = csv.reader(text, separator(text))
  header = read_header(edit reader, columns)
  find_columns(header, columns, reader.row_number)[..columns.required.size].filter_map(at => at)
}

fn read_header(edit reader: csv.Reader, columns: Columns) -> List<Text> {
  if not advance(edit reader) { fail Mistake { line: 1, message: "the file is empty" } }
  reader.row.map(heading => columns.name_for(unicode.trim(heading)))
}

fn Columns.name_for(self, heading: Str) -> Text {
  if not @ignores_case { return heading }
  (@required + @optional).first_where(name => unicode.equals_no_case(name, heading)) else heading
}

pub fn has_no_column(line: Size, cell: Str) -> Mistake {
  Mistake { line, message: "\"{cell}\" is in a column with no name" }
}

// Only the header is looked at, since a codebook's other lines are full of bars and semicolons.
fn separator(text: Str) -> csv.Separator {
  match text.bytes.first_where(b => b is ',' | ';' | '\t') {
    some(';') => ';'
    some('\t') => '\t'
    else => ','
  }
}

fn cell_at(cells: [Str], position: Size?) -> Str? { cells.get(try position) }

fn advance(edit reader: csv.Reader) -> Bool {
  reader.next() catch e { fail Mistake { line: e.line, message: "{e.kind.message()}" } }
}

fn find_columns(header: [Text], columns: Columns, line: Size) -> List<Size?> {
  wanted = columns.required + columns.optional
  for name in columns.required {
    if not header.has(name) {
      fail Mistake { line, message: "the column \"{name}\" is missing" }
    }
  }

  for at, name in header {
    if name.is_empty() { continue }
    if header[..at].has(name) {
      fail Mistake { line, message: "two columns are named \"{name}\"" }
    }

    if not columns.allows_others and not wanted.has(name) {
      fail Mistake { line, message: "the column \"{name}\" isn't expected" }
    }
  }

  // An unknown column may be an optional one that's misspelled, which mustn't be ignored.
  missing = columns.optional.filter(name => not header.has(name)).map(name => "\"{name}\"")
  if not missing.is_empty()
      and header.first_where(name => not name.is_empty() and not wanted.has(name)) is some(other) {
    problem = if missing is [name] {
      "column {name} is"
    } else {
      "columns {missing.join(" and ")} are"
    }

    fail Mistake {
      line,
      message: "the {problem} missing, and needed beside the unknown column \"{other}\", even if empty",
    }
  }

  wanted.map(name => header.find(name))
}
