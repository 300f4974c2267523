// Step 3 of reading.stet. A clerk who jumps or misses a field and types on moves answers out of
// their section: into the household's columns, where they look like a row, or past the last column.
// Only the other clerk's entry can show that this is what happened.
import ./codebook { Codebook }
import ./confirmations
import ./entries { Entry, Row }
import ./households
import ./pairing
import ./strays { Stray }

// Takes out the rows that are really parts of shifted runs. Those only repeat answers that the
// other clerk has, and the run is still there to be found.
pub fn resolve(book: Codebook, edit first: [Entry], edit second: [Entry]) {
  if not (first.any(entry => may_have_slid(entry)) or second.any(entry => may_have_slid(entry))) {
    return
  }

  forms = pairing.pair(first, second, (_, _) => true)
  in_first = examine(first, second, forms.of_first)
  in_second = examine(second, first, forms.of_second)
  in_first.apply(edit first, book)
  in_second.apply(edit second, book)
}

fn may_have_slid(entry: Entry) -> Bool { has_overflow(entry) or entry.row_on_line() is not none }

fn has_overflow(entry: Entry) -> Bool {
  not entry.overflow.is_empty() or entry.rows.any(row => not row.overflow.is_empty())
}

// What the other clerk's entries show about one clerk's, by their positions.
data Findings { spills: List<Size> = [], stray_values: List<(Size, Stray)> = [] }

fn examine(entries: [Entry], others: [Entry], partners: [Size?]) -> Findings {
  var found = Findings {}
  for at, own in entries {
    other = partner_in(others, partners[at])
    if other is some(partner) and is_first_row_a_spill(own, partner) { found.spills.push(at) }

    // What's before a row is part of the entry's check codes already.
    if not has_overflow(own) { continue }
    rows = households.align(own.rows, other?.rows else [])
    for stray in strays.find(own, other, row => rows.of_first[row]) {
      found.stray_values.push((at, stray))
    }
  }

  found
}

fn partner_in(others: [Entry], position: Size?) -> read Entry? { others[try position] }

fn Findings.apply(self, edit typed: [Entry], book: Codebook) {
  entries.take_spills(edit typed, @spills, book)
  for (at, stray) in @stray_values { strays.mark(edit typed[at], stray) }
}

// Whether the entry's first row is really part of a run in its questions.
fn is_first_row_a_spill(own: Entry, other: Entry) -> Bool {
  own.row_on_line() is some(row)
    and not households.may_be_spill(own.rows, other.rows, households.first_rows)
    and copies(row, other.rows) < copies(row, own.rows)
    and confirmations.in_household(own, other)
}

fn copies(row: Row, rows: [Row]) -> Int { rows.count(other => households.are_same(other, row)) }
