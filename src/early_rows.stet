// A row that's begun one column early looks just like a form that has only its last question
// answered. It's read as a row at first, and stays one if the other clerk has that person.
import ./codebook { Codebook }
import ./entries { Entry, Row, Typing }
import ./households
import ./pairing
import ./sheets { Mistake }

// Reads the others again as forms. Each takes the rows under it, which may have been what confirmed
// one of the other clerk's, so this goes on until all that are left are confirmed. It fails with a
// line of the first clerk's if both clerks' lines could be either.
pub fn confirm(book: Codebook, edit first: Typing, edit second: Typing) {
  while has_any(first) or has_any(second) or not first.form_lines.is_empty() {
    forms = pairing.pair(first.entries, second.entries, (_, _) => true)
    for at, partner in forms.of_first {
      if partner is some(other) and shared_doubt(first, at, second, other) is some(lines) {
        fail cannot_tell(lines.0, lines.1)
      }
    }

    in_first = new_form_lines(first, second.entries, forms.of_first)
    in_second = new_form_lines(second, first.entries, forms.of_second)
    if in_first.is_empty() and in_second.is_empty() { return }
    read_again(edit first, book, in_first)
    read_again(edit second, book, in_second)
  }
}

fn has_any(typing: Typing) -> Bool {
  typing.entries.any(entry => entry.rows.any(row => row.is_early()))
}

// The lines of two paired entries that could each be a row or a form, if they're of the same
// person. Taking those for a form would take that person, and all under them, from their household
// unseen.
fn shared_doubt(first: Typing, first_at: Size, second: Typing, second_at: Size) -> (Size, Size)? {
  (own, other) = (first.entries[first_at], second.entries[second_at])
  if first.form_lines.has(own.line) and second.form_lines.has(other.line) {
    return (own.line, other.line)
  }

  if not own.rows.any(row => row.is_early()) { return none }
  for at, partner in households.align(own.rows, other.rows).of_first {
    other_row = other.rows[partner else continue]
    if own.rows[at].is_early() and other_row.is_early() {
      return (own.rows[at].line, other_row.line)
    }
  }

  none
}

fn cannot_tell(line: Size, second_line: Size) -> Mistake {
  Mistake {
    line,
    message: "this may be a row that's out of its columns, or a form with no number of its own, "
      + "and so may the second clerk's line {second_line}. Move the row into its columns, "
      + "or put it under a line with its form's number",
  }
}

fn new_form_lines(typing: Typing, others: [Entry], partners: [Size?]) -> Set<Size> {
  var found = Set<Size>()
  for at, own in typing.entries {
    if not own.rows.any(row => row.is_early()) { continue }
    lines =
      unconfirmed(own.rows, if partners[at] is some(partner) { others[partner].rows } else { [] })

    // The later ones may be rows of the form that the first begins. They get that chance just once,
    // or a long household would have both files paired again for each of its rows.
    found.extend(if typing.form_lines.has(own.line) { lines } else { lines.first_items(1) })
  }

  found
}

// The lines of the early rows whose person isn't in the other clerk's entry. A row that's early
// there too confirms nothing, and nor does one that's already taken for somebody who is only alike.
fn unconfirmed(own: [Row], other: [Row]) -> List<Size> {
  aligned = households.align(own, other)
  var lines = List<Size>()
  for at, row in own {
    if not row.is_early() { continue }
    is_confirmed = any other_at, other_row in other {
      not other_row.is_early()
        and (aligned.of_first[at] == other_at or households.are_same(row, other_row))
    }

    if not is_confirmed { lines.push(row.line) }
  }

  lines
}

fn read_again(edit typing: Typing, book: Codebook, form_lines: Set<Size>) {
  if form_lines.is_empty() { return }
  typing = entries.parse(typing.text, book, typing.form_lines.union(form_lines)) catch _ {
    panic("a line that could be read as a row can be read as a form")
  }
}
