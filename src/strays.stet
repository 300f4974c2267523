// Values outside their columns, which the other clerk doesn't confirm.
import ./check_codes
import ./confirmations
import ./entries { Entry }
import ./fields { Cell }

pub data Stray { line: Size, place: Place, typed: List<Text> }

pub type Place = among_questions | after_questions | before_row(Size) | after_row(Size)

// `partner_of` says which of the other entry's rows goes with one of this entry's.
pub fn find(own: Entry, other: read Entry?, partner_of: fn(Size) -> Size?) -> List<Stray> {
  var found = List<Stray>()
  if own.has_spill_among_questions()
      and not (other is some(entry) and confirmations.in_household(own, entry)) {
    found.push(Stray { line: own.line, place: :among_questions, typed: texts(own.in_household()) })
  }

  past_questions = own.past_questions()
  if not past_questions.is_empty()
      and not (other is some(entry) and confirmations.past_questions(own, entry)) {
    found.push(Stray { line: own.line, place: :after_questions, typed: past_questions })
  }

  for at, row in own.rows {
    if row.overflow.is_empty() and row.lead.is_empty() { continue }
    partner = cells_of(other, partner_of(at))
    if any column, cell in row.lead { cell.answer != fields.answer_at(partner, column) } {
      found.push(Stray { line: row.line, place: :before_row(at), typed: texts(row.lead) })
    }

    if not row.overflow.is_empty()
        and not (partner is some(cells)
          and confirmations.past_end(row.cells, row.overflow, cells)) {
      found.push(Stray { line: row.line, place: :after_row(at), typed: row.overflow })
    }
  }

  found
}

fn cells_of(entry: read Entry?, row: Size?) -> [Cell]? { (try entry).rows[try row].cells }

fn texts(cells: [Cell]) -> List<Text> { cells.map(cell => cell.typed) }

// Makes the value part of the entry's check codes. A ruling that was made without seeing it mustn't
// settle the incident that quotes it.
pub fn mark(edit entry: Entry, stray: Stray) {
  row = if stray.place is :before_row(at) | :after_row(at) { at + 1 } else { 0 }
  values = check_codes.code(stray.typed.map(value => value[..]))
  entry.fingerprint = check_codes.code([entry.fingerprint, "{row}", values])
}
