// Supervisors keep their rulings from earlier versions, which read some slid values and empty rows
// differently, and so gave all of those forms' lines other check codes. This finds such rulings, by
// working out each code that the same typing may have had.
import ./codebook { Codebook }
import ./differences
import ./dockets { Docket }
import ./entries { Entry, Row }
import ./fields { Field }
import ./households
import ./layouts { Layout }
import ./matching { Link }
import ./reconciliation { Reconciled }
import ./rulings { Rulings }
import ./sections { Section }
import ./strays { Stray }

// Which stray values were part of a code isn't known, so each choice of this many is tried.
const max_uncertain_strays = 4

// The present code for each ruling that lapsed only because it has a former one.
pub fn find(
  book: Codebook,
  first: [Entry],
  second: [Entry],
  given: Rulings,
  reconciled: Reconciled,
) -> Map<Text, Text> {
  var found = Map<Text, Text>()
  if reconciled.lapsed.is_empty() { return found }
  lapsed = Set.of(reconciled.lapsed)
  for paper in reconciled.papers {
    (some(first_at), some(second_at)) = (paper.link.first, paper.link.second) else continue
    now = Pair { first: first[first_at], second: second[second_at] }
    for a in readings(book, now.first, now.second) {
      for b in readings(book, now.second, now.first) {
        for (former, present) in codes(book, given, Pair { first: a, second: b }, now) {
          if given.by_check.get(former) is some(ruling) and lapsed.has(ruling) {
            found[former] = present
          }
        }
      }
    }
  }

  found
}

data Pair { first: read Entry, second: read Entry }

// The code that each line of the paper had `then`, and the one that it has `now`.
fn codes(book: Codebook, given: Rulings, then: Pair, now: Pair) -> List<(Text, Text)> {
  (before, after) =
    (Docket.new(given, then.first, then.second), Docket.new(given, now.first, now.second))
  if before.fingerprints == after.fingerprints { return [] }

  gap = entries.gap(now.first, now.second)
  questions = Section {
    fields: book.questions,
    first: now.first.cells,
    second: now.second.cells,
    gap,
  }

  identity = Section { fields: [book.bundle, book.number], first: none, second: none }
  var found = (subjects(identity) + subjects(questions)).map(
    subject => (before.check("", subject), after.check("", subject))
  )

  for pair in households.align(now.first.rows, now.second.rows).links() {
    for link in [pair] + pair.halves() {
      earlier = Link {
        first: same_row(now.first, link.first, then.first),
        second: same_row(now.second, link.second, then.second),
      }

      if earlier.halves().size < link.halves().size { continue }
      label = Section.of_row(book.household, then.first.rows, then.second.rows, earlier).row
      row = Section.of_row(book.household, now.first.rows, now.second.rows, link)
      found.push((before.check(label, []), after.check(row.row, [])))
      for subject in subjects(row) {
        found.push((before.check(label, subject), after.check(row.row, subject)))
      }
    }
  }

  found
}

// Each field of the section, and each of its runs.
fn subjects(section: Section) -> List<[Field]> {
  var found: List<[Field]> = List.filled_by(section.fields.size, at => section.fields[at..=at])
  (some(first), some(second)) = (section.first, section.second) else return found
  for difference in differences.across(first, second, section.gap) {
    if difference.run is not none { found.push(section.fields[difference.start..difference.end]) }
  }

  found
}

fn same_row(now: Entry, at: Size?, then: Entry) -> Size? {
  line = now.rows[try at].line
  then.rows.find_where(row => row.line == line)
}

// The entry, and what else it may have been read as.
fn readings(book: Codebook, own: Entry, other: Entry) -> List<Entry> {
  var found: List<Entry> = [own]
  typed = as_typed(own)
  if typed.rows == own.rows and strays.find(typed, none, _ => none).is_empty() { return found }

  aligned = households.align(own.rows, other.rows)
  quoted = strays.find(own, other, at => aligned.of_first[at]).filter(stray => is_after(stray))
  for size in 0..=typed.rows.size {
    // Where the household isn't last, a row that was read as early may have begun a form after all.
    if typed.rows.get(size) is some(next)
        and (next.early_by == 0 or own.layout.is_household_last()) {
      continue
    }

    var whole = copy typed
    whole.rows.truncate(size)
    choices = stray_choices(whole, quoted)
    found += with_each(book, whole, choices)
    if whole.rows.first()?.line == own.line and own.rows.first()?.line != own.line {
      found += with_each(book, Entry { ..whole, rows: copy whole.rows[1..] }, choices)
    }
  }

  found
}

fn is_after(stray: Stray) -> Bool { stray.place is not :before_row(_) }

// The lists of stray values that may have been part of the entry's code. Each has those that are
// `quoted` now, since a ruling that was made without seeing a value mustn't settle its incident.
fn stray_choices(entry: Entry, quoted: [Stray]) -> List<List<Stray>> {
  var choices: List<List<Stray>> = [[]], uncertain_count = 0
  for stray in strays.find(entry, none, _ => none) {
    with_it = choices.map(choice => choice + [stray])
    is_quoted = is_after(stray) and quoted.any(one => one.line == stray.line)
    if not is_quoted { uncertain_count += 1 }
    choices = if is_quoted or uncertain_count > max_uncertain_strays {
      with_it
    } else {
      choices + with_it
    }
  }

  choices
}

fn with_each(book: Codebook, entry: Entry, choices: [List<Stray>]) -> List<Entry> {
  fingerprint = entries.fingerprint(entry.contents(book), 1, 1)
  choices.map(choice => {
    var marked = Entry { ..entry, fingerprint }
    for stray in choice { strays.mark(edit marked, stray) }
    marked
  })
}

// The entry as it was read before the other clerk's was consulted: with the household taken to be
// last, all that's in its columns as a row, and no rows from the first that began a form.
fn as_typed(own: Entry) -> Entry {
  layout = Layout {
    ..own.layout,
    own_before: own.layout.own_before + own.layout.own_after,
    own_after: 0,
  }

  var typed = Entry { ..own, layout, rows: [], spill: none }
  if own.spill is some(row) {
    overflow: List<Text> = if own.layout.is_household_last() { row.overflow } else { [] }
    typed.rows.push(Row { line: row.line, cells: row.cells, overflow })
  }

  for row in own.rows { typed.rows.push(as_row(own, row) else break) }
  if edit typed.rows.first() is some(row) and row.line == own.line {
    row.overflow += replace(edit typed.overflow, [])
  }

  typed
}

// None if it began a form. Only a value in the last question's column didn't make it do that, and
// was taken to be before the row.
fn as_row(entry: Entry, row: Row) -> Row? {
  if row.follows_empty_row or row.early_by > 1 { return none }
  if entry.layout.is_household_last() and not entry.cells.is_empty() { return row }
  if row.early_by > 0 { return none }

  later_count = entry.cells.size - entry.layout.questions_before()
  moved = Row { ..row, overflow: after(later_count, row.overflow) }
  at = row.overflow.first_items(later_count).find_where(value => not value.is_empty())
    else return moved
  if at < later_count - 1 { return none }
  Row { ..moved, realigned: fields.in_margin(row.overflow[at..=at]), early_by: 1 }
}

fn after(count: Int, values: [Text]) -> List<Text> { copy values[min(count, values.size)..] }
