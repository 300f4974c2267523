// Step 2 of reading.stet. A row that slid out of its columns may look just like a form with few
// questions answered. It's read as a row at first, and stays one if the other clerk has that
// person.
import unicode
import ./clerk_files { ClerkFile }
import ./codebook { Codebook }
import ./differences
import ./entries { Entry, Row }
import ./fields { Cell }
import ./households
import ./pairing
import ./sheets { Mistake }
import ./shifts

// Reads the rows that aren't confirmed again as forms. Each takes the rows under it, which may have
// been what confirmed one of the other clerk's, so this goes on until all that are left are
// confirmed. It fails with a line of the first clerk's if both clerks' lines could be either.
pub fn decide(book: Codebook, edit first: ClerkFile, edit second: ClerkFile) {
  read_again(edit first, book, hopeless_lines(first.entries, second.entries))
  read_again(edit second, book, hopeless_lines(second.entries, first.entries))
  while has_any(first) or has_any(second) or not first.row_like_forms.is_empty() {
    forms = pairing.pair(first.entries, second.entries, (_, _) => true)
    for at, own in first.entries {
      partner = forms.of_first[at] else continue
      other = second.entries[partner]
      if are_row_like(first, own, second, other) { fail cannot_tell(own.line, other.line) }
      if shared_ambiguity(own, other) is some((line, other_line)) {
        fail cannot_tell(line, other_line)
      }

      // The lines under these may have too few answers to be paired as forms.
      a = first.entries.get(at + 1) else continue
      b = second.entries.get(partner + 1) else continue
      if are_row_like(first, a, second, b) and fields.agree(a.cells, b.cells) {
        fail cannot_tell(a.line, b.line)
      }
    }

    in_first = new_form_lines(first, second.entries, forms.of_first)
    in_second = new_form_lines(second, first.entries, forms.of_second)
    if in_first.is_empty() and in_second.is_empty() { return }
    read_again(edit first, book, in_first)
    read_again(edit second, book, in_second)
  }
}

fn are_row_like(first: ClerkFile, in_first: Entry, second: ClerkFile, in_second: Entry) -> Bool {
  first.row_like_forms.has(in_first.line) and second.row_like_forms.has(in_second.line)
}

fn has_any(file: ClerkFile) -> Bool { file.entries.any(entry => has_ambiguous_row(entry)) }

fn has_ambiguous_row(entry: Entry) -> Bool { entry.rows.any(row => row.is_ambiguous()) }

// The early rows that begin with a value which no row of the other clerk's could confirm. In a
// survey with no questions, these may be nearly all of its forms, which couldn't be paired as one
// household.
fn hopeless_lines(own: [Entry], others: [Entry]) -> Set<Size> {
  var lines = Set<Size>(), openings = Set<Text>()
  weak = own.flat_map(
    entry => entry.rows.filter(row => row.standing is :needs_same_slip and not row.lead.is_empty())
  )
  if weak.is_empty() { return lines }
  for entry in others {
    for row in entry.rows {
      for cell in row.cells.first_items(shifts.usual_reach) { openings.add(opening(cell)) }
    }
  }

  for row in weak {
    if not openings.has(opening(row.lead[0])) { lines.add(row.line) }
  }

  lines
}

fn opening(cell: Cell) -> Text { unicode.fold_simple(cell.answer.shown()) }

// The lines of two paired entries that could each be a row or a form, if they're of the same
// person. Taking those for a form would take that person, and all under them, from their household
// unseen.
fn shared_ambiguity(own: Entry, other: Entry) -> (Size, Size)? {
  if not has_ambiguous_row(own) { return none }
  for at, partner in households.align(own.rows, other.rows).of_first {
    (row, other_row) = (own.rows[at], other.rows[partner else continue])
    if row.standing is :needs_same_person and other_row.standing is :needs_same_person {
      return (row.line, other_row.line)
    }
  }

  none
}

fn cannot_tell(line: Size, second_line: Size) -> Mistake {
  Mistake {
    line,
    message: "this may be a row that's out of its columns, or a form with no number of its own, "
      + "and so may the second clerk's line {second_line}. Move the row into its columns, "
      + "or put it under a line with its form's number",
  }
}

fn new_form_lines(file: ClerkFile, others: [Entry], partners: [Size?]) -> Set<Size> {
  var found = Set<Size>()
  for at, own in file.entries {
    if not has_ambiguous_row(own) { continue }
    lines =
      unconfirmed(own.rows, if partners[at] is some(partner) { others[partner].rows } else { [] })

    // The later ones may be rows of the form that the first begins. They get that chance just once,
    // or a long household would have both files paired again for each of its rows.
    found.extend(if file.known_forms.has(own.line) { lines } else { lines.first_items(1) })
  }

  found
}

// The lines of the rows that the other clerk's entry doesn't confirm. A row that's ambiguous there
// too confirms nothing, and nor does one that's already taken for somebody who is only alike.
fn unconfirmed(own: [Row], other: [Row]) -> List<Size> {
  aligned = households.align(own, other)
  var lines = List<Size>()
  for at, row in own {
    if not row.is_ambiguous() { continue }
    is_confirmed = any other_at, other_row in other {
      is_aligned = aligned.of_first[at] == other_at
      not other_row.is_ambiguous()
        and if row.standing is :needs_same_slip {
          is_aligned and is_one_slip(row, other_row)
        } else {
          is_aligned or (not row.lead.is_empty() and households.are_same(row, other_row))
        }
    }

    if not is_confirmed { lines.push(row.line) }
  }

  lines
}

// Whether all that was typed for `row`, in its columns and beside them, is `other` after one slip.
fn is_one_slip(row: Row, other: Row) -> Bool {
  typed = row.lead + row.cells + fields.in_margin(row.overflow)
  meant = fields.blanks(row.lead.size) + other.cells + fields.blanks(row.overflow.size)
  differences.between(typed, meant) is [only] and only.run?.typos == 0
}

fn read_again(edit file: ClerkFile, book: Codebook, form_lines: Set<Size>) {
  if form_lines.is_empty() { return }
  file = clerk_files.parse(file.text, book, file.known_forms.union(form_lines)) catch _ {
    panic("a line that could be read as a row can be read as a form")
  }
}
