// Reads the CSV files that people keep in spreadsheets: the codebook, the entries and the rulings.
import csv
import unicode

// Something in an input file that its author has to mend.
pub data Mistake { line: Size, message: Text }

pub data Columns { required: List<Text>, optional: List<Text> = [], allows_others: Bool = false }

// Passes `handle` each line that isn't empty, with its number as a spreadsheet shows it. The cells
// are trimmed, and come in the order of `columns`, with the required ones first.
pub fn each_line(text: Str, columns: Columns, handle: fn(Size, [Str]) fails Mistake) {
  var reader = csv.reader(text, separator(text))
  if not advance(edit reader) { fail Mistake { line: 1, message: "the file is empty" } }
  header: List<Text> = reader.row.map(name => Text(unicode.trim(name)))
  positions = find_columns(header, columns, reader.row_number)

  while advance(edit reader) {
    cells = reader.row.map(cell => unicode.trim(cell))
    for at, cell in cells {
      if not cell.is_empty() and (at >= header.size or header[at].is_empty()) {
        fail Mistake { line: reader.row_number, message: "\"{cell}\" is in a column with no name" }
      }
    }

    // A line may stop short, as one does when a clerk misses a field.
    if cells.all(cell => cell.is_empty()) { continue }
    handle(reader.row_number, positions.map(at => cell_at(cells, at) else ""))
  }
}

// Only the header is looked at, since a codebook's other lines are full of bars and semicolons.
fn separator(text: Str) -> csv.Separator {
  match text.bytes.first_where(b => b is ',' | ';' | '\t') {
    some(';') => ';'
    some('\t') => '\t'
    else => ','
  }
}

fn cell_at(cells: [Str], position: Size?) -> Str? { cells.get(try position) }

fn advance(edit reader: csv.Reader) -> Bool {
  reader.next() catch e { fail Mistake { line: e.line, message: "{e.kind.message()}" } }
}

fn find_columns(header: [Text], columns: Columns, line: Size) -> List<Size?> {
  wanted = columns.required + columns.optional
  for name in columns.required {
    if not header.has(name) {
      fail Mistake { line, message: "the column \"{name}\" is missing" }
    }
  }

  for at, name in header {
    if name.is_empty() { continue }
    if header[..at].has(name) {
      fail Mistake { line, message: "two columns are named \"{name}\"" }
    }

    if not columns.allows_others and not wanted.has(name) {
      fail Mistake { line, message: "the column \"{name}\" isn't expected" }
    }
  }

  wanted.map(name => header.find(name))
}
