// Step 3 of reading.stet. A clerk who jumps or misses a field and types on moves answers out of
// their section: into the household's columns, where they look like a row, or past the last column.
// Only the other clerk's entry can show that this is what happened.
import ./check_codes
import ./codebook { Codebook }
import ./differences
import ./entries { Entry, Row }
import ./fields { Cell }
import ./households
import ./pairing
import ./shifts { Run }
import ./slips

// Values outside their columns, which the other clerk doesn't confirm.
pub data Stray { line: Size, place: Place, typed: List<Text> }

pub type Place = among_questions | after_questions | before_row(Size) | after_row(Size)

// Takes out the rows that are really parts of shifted runs. Those only repeat answers that the
// other clerk has, and the run is still there to be found.
pub fn resolve(book: Codebook, edit first: [Entry], edit second: [Entry]) {
  if not (first.any(entry => may_have_slid(entry)) or second.any(entry => may_have_slid(entry))) {
    return
  }

  forms = pairing.pair(first, second, (_, _) => true)
  in_first = examine(first, second, forms.of_first)
  in_second = examine(second, first, forms.of_second)
  in_first.apply(edit first, book)
  in_second.apply(edit second, book)
}

fn may_have_slid(entry: Entry) -> Bool { has_overflow(entry) or entry.row_on_line() is not none }

fn has_overflow(entry: Entry) -> Bool {
  not entry.overflow.is_empty() or entry.rows.any(row => not row.overflow.is_empty())
}

// What the other clerk's entries show about one clerk's, by their positions.
data Findings { false_rows: List<Size> = [], strays: List<(Size, Stray)> = [] }

fn examine(entries: [Entry], others: [Entry], partners: [Size?]) -> Findings {
  var found = Findings {}
  for at, own in entries {
    other = partner_in(others, partners[at])
    if other is some(partner) and has_false_row(own, partner) { found.false_rows.push(at) }
    if not has_overflow(own) { continue }
    rows = households.align(own.rows, other?.rows else [])
    for stray in strays(own, other, row => rows.of_first[row]) { found.strays.push((at, stray)) }
  }

  found
}

fn partner_in(others: [Entry], position: Size?) -> read Entry? { others[try position] }

fn Findings.apply(self, edit typed: [Entry], book: Codebook) {
  entries.take_spills(edit typed, @false_rows, book)
  for (at, stray) in @strays { mark(edit typed[at], stray) }
}

// A ruling that was made without seeing a stray value mustn't settle the incident that quotes it.
pub fn mark(edit entry: Entry, stray: Stray) {
  row = if stray.place is :before_row(at) | :after_row(at) { at + 1 } else { 0 }
  values = check_codes.code(stray.typed.map(value => value[..]))
  entry.fingerprint = check_codes.code([entry.fingerprint, "{row}", values])
}

// Whether the entry's first row is really part of a run in its questions.
fn has_false_row(own: Entry, other: Entry) -> Bool {
  own.row_on_line() is some(row)
    and not households.may_be_spill(own.rows, other.rows, households.first_rows)
    and copies(row, other.rows) < copies(row, own.rows)
    and if own.layout.is_household_last() {
      ends_run(own.cells, Row { ..row, overflow: [] }.keyed(), other.cells)
    } else {
      has_slid_to_household(own, other)
    }
}

fn has_slid_to_household(own: Entry, other: Entry) -> Bool {
  start = own.layout.questions_before()
  has_slid_to(own, other, start, start + own.layout.household_size)
}

fn copies(row: Row, rows: [Row]) -> Int { rows.count(other => households.are_same(other, row)) }

// `partner_of` says which of the other entry's rows goes with one of this entry's.
pub fn strays(own: Entry, other: read Entry?, partner_of: fn(Size) -> Size?) -> List<Stray> {
  var found = List<Stray>()
  if own.has_spill_among_questions()
      and not (other is some(entry) and has_slid_to_household(own, entry)) {
    found.push(Stray {
      line: own.line,
      place: :among_questions,
      typed: own.in_household().map(cell => cell.typed),
    })
  }

  past_questions = own.past_questions()
  if not past_questions.is_empty()
      and not (other is some(entry) and confirms_overflow(own, entry)) {
    found.push(Stray { line: own.line, place: :after_questions, typed: past_questions })
  }

  for at, row in own.rows {
    if row.overflow.is_empty() and row.early_by == 0 { continue }
    partner = cells_of(other, partner_of(at))
    lead = row.lead()
    if any column, cell in lead { cell.answer != fields.answer_at(partner, column) } {
      found.push(Stray {
        line: row.line,
        place: :before_row(at),
        typed: lead.map(cell => cell.typed),
      })
    }

    if not row.overflow.is_empty()
        and not (partner is some(cells) and ends_run(row.cells, row.overflow, cells)) {
      found.push(Stray { line: row.line, place: :after_row(at), typed: row.overflow })
    }
  }

  found
}

fn cells_of(entry: read Entry?, row: Size?) -> [Cell]? { (try entry).rows[try row].cells }

fn confirms_overflow(own: Entry, other: Entry) -> Bool {
  if ends_run(own.cells, own.past_questions(), other.cells) { return true }
  if own.layout.is_household_last() { return false }
  start = own.cells.size + own.layout.household_size
  has_slid_to(own, other, start, start + own.overflow.size)
}

// Whether a run in the questions has moved the other clerk's answers to each value in these columns
// of a line that has the household before its end. They may have come from either side.
fn has_slid_to(own: Entry, other: Entry, start: Int, end: Int) -> Bool {
  before = own.layout.questions_before()
  if shifts.agree(own.cells, other.cells) { return false }
  typed =
    differences.with_gap(own.cells, before, own.in_household()) + fields.in_margin(own.overflow)
  meant = differences.with_gap(other.cells, before, fields.blanks(own.layout.household_size))
    + fields.blanks(own.overflow.size)
  first = start + (typed[start..end].find_where(cell => not cell.is_blank()) else return false)
  found = differences.between(meant, typed).first_where(difference => first < difference.end)
    else return false
  proposed = found.run else return false
  if start <= found.start and found.end <= end { return false }

  runs = slips.runs_over(meant, typed, found.start, found.end) + [proposed]
  runs.any(run => {
    every at in first..end {
      typed[at].is_blank() or (at < found.end and brings(run, found.start, meant, at, typed[at]))
    }
  })
}

// Whether the run that begins at `start` of the line `meant` would put this value in the column
// `at`.
fn brings(run: Run, start: Int, meant: [Cell], at: Int, value: Cell) -> Bool {
  var sources: List<Int> = [if run.early == :first { at - run.by } else { at + run.by }]

  // The answer before the run may have been typed several times.
  if run.early == :first and start <= at < start + run.by { sources.push(start - 1) }
  sources.any(source => meant.get(source) is some(cell) and shifts.is_same_keying(cell, value))
}

// Whether the section ends in a run that has moved the other clerk's answers into all of `spilled`.
fn ends_run(own: [Cell], spilled: [Text], other: [Cell]) -> Bool {
  late = own + fields.in_margin(spilled)
  early = other + fields.blanks(spilled.size)
  ending = differences.between(early, late).last() else return false
  run = ending.run else return false
  if ending.end != late.size or ending.start >= own.size { return false }

  // Where answers repeat, more than one slip may fit.
  var runs = slips.runs_over(early, late, ending.start, ending.end)
  if ending.start + run.by <= own.size { runs.push(run) }
  runs.any(each_one => {
    each_one.early == :first and each_one.by <= own.size and every to in own.size..late.size {
      shifts.is_same_keying(early[to - each_one.by], late[to])
    }
  })
}
