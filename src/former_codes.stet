// Supervisors keep their rulings, and some were made on the lists of a former version: commit
// 4896c78, or one before it. Its check codes were made from the entries just as they are now, but
// it read a clerk's file differently in four ways, each of which changes every code on a form:
//
// 1. A line with only the bundle began a form, if the next was a row with no number.
// 2. A row could only be begun early by one column, and only into the last question. Any other line
//    with a value in a form's own columns began a form.
// 3. The household counted as last, wherever its columns were. So a row that ran late into just the
//    last question was taken to be early, and a value past the last column of a form's line went
//    with the row on that line.
// 4. It recognized fewer runs. So what's now a spill may have been a row, and a value that's now
//    confirmed may have been a stray, and so part of the codes.
//
// This works out each code that the same typing may have had then.
import ./clerk_files { ClerkFile }
import ./codebook { Codebook }
import ./differences
import ./dockets { Docket }
import ./entries { Entry, Row }
import ./entry_pairs { EntryPair }
import ./fields { Field }
import ./households
import ./layouts { Layout }
import ./matching { Link }
import ./reconciliation { Reconciled }
import ./rulings { Rulings }
import ./sections { Section }
import ./sheets
import ./strays { Stray }

// Which stray values were part of a code isn't known, so each choice of this many is tried.
const max_uncertain_strays = 4

// The present code for each ruling that lapsed only because it has a former one.
pub fn find(
  book: Codebook,
  first: ClerkFile,
  second: ClerkFile,
  given: Rulings,
  reconciled: Reconciled,
) -> Map<Text, Text> {
  var found = Map<Text, Text>()
  if reconciled.lapsed.is_empty() { return found }
  lapsed = Set.of(reconciled.lapsed)
  (first_breaks, second_breaks) = (breaks_in(book, first), breaks_in(book, second))
  for paper in reconciled.papers {
    (some(first_at), some(second_at)) = (paper.link.first, paper.link.second) else continue
    (in_first, in_second) = (first.entries[first_at], second.entries[second_at])
    if is_unchanged(in_first, first_breaks) and is_unchanged(in_second, second_breaks) { continue }

    now = EntryPair.new(book, in_first, in_second)
    seconds = possible_entries(book, in_second, in_first, second_breaks)
    for a in possible_entries(book, in_first, in_second, first_breaks) {
      for b in seconds {
        for (former, present) in codes(given, EntryPair.new(book, a, b), now) {
          if given.by_check.get(former) is some(ruling) and lapsed.has(ruling) {
            found[former] = present
          }
        }
      }
    }
  }

  found
}

// The code that each line of the paper had `then`, and the one that it has `now`.
fn codes(given: Rulings, then: EntryPair, now: EntryPair) -> List<(Text, Text)> {
  (before, after) =
    (Docket.new(given, then.first, then.second), Docket.new(given, now.first, now.second))
  if before.fingerprints == after.fingerprints { return [] }

  (identity, questions) = (now.identity(), now.questions())
  var found = (each_field(identity) + subjects(questions)).map(
    subject => (before.check("", subject), after.check("", subject))
  )

  for aligned in households.align(now.rows(:first), now.rows(:second)).links() {
    for link in [aligned] + aligned.halves() {
      earlier = Link {
        first: same_row(now.rows(:first), link.first, then.rows(:first)),
        second: same_row(now.rows(:second), link.second, then.rows(:second)),
      }

      if earlier.halves().size < link.halves().size { continue }
      (label, row) = (then.row(earlier).row, now.row(link))
      found.push((before.check(label, []), after.check(row.row, [])))
      for subject in subjects(row) {
        found.push((before.check(label, subject), after.check(row.row, subject)))
      }
    }
  }

  found
}

fn each_field(section: Section) -> List<[Field]> {
  List.filled_by(section.fields.size, at => section.fields[at..=at])
}

// Each field of the section, and each of its runs.
fn subjects(section: Section) -> List<[Field]> {
  var found = each_field(section)
  (some(first), some(second)) = (section.first, section.second) else return found
  for difference in differences.across(first, second, section.gap) {
    if difference.run is not none { found.push(section.fields[difference.start..difference.end]) }
  }

  found
}

fn same_row(now: [Row], at: Size?, then: [Row]) -> Size? {
  line = now[try at].line
  then.find_where(row => row.line == line)
}

// The lines that are rows now, but were under a form of their own by difference 1.
fn breaks_in(book: Codebook, file: ClerkFile) -> Set<Size> {
  var breaks = Set<Size>(), is_after_bundle = false
  if book.questions.is_empty() or not file.entries.any(entry => skips_a_line(entry)) {
    return breaks
  }

  forms = Set.of(file.entries.map(entry => entry.line))
  sheets.each_line(file.text, clerk_files.columns_of(book), (line, cells) => {
    has_no_number = cells[1].is_empty() and not forms.has(line)
    if has_no_number and is_after_bundle { breaks.add(line) }
    is_after_bundle = has_no_number and cells[1..].all(cell => cell.is_empty())
  }) catch _ {
    panic("the file has been read once already")
  }

  breaks
}

// Most files have nothing between their rows, and needn't be read again.
fn skips_a_line(entry: Entry) -> Bool {
  last = entry.rows.last() else return false
  last.line - entry.line > entry.rows.count(row => row.line > entry.line)
}

// Whether the entry has nothing that any of the four differences is about.
fn is_unchanged(entry: Entry, breaks: Set<Size>) -> Bool {
  entry.spill is none
    and entry.overflow.is_empty()
    and entry.rows.all(
      row => row.lead.is_empty() and row.overflow.is_empty() and not breaks.has(row.line)
    )
}

// The entry as it's read now, and each way that it may have been read then. What the former version
// made of the `other` clerk's entry isn't worked out, so this tries whatever that could have shown.
fn possible_entries(book: Codebook, own: Entry, other: Entry, breaks: Set<Size>) -> List<Entry> {
  var found: List<Entry> = [own]
  if is_unchanged(own, breaks) { return found }

  former = former_entry(own, breaks)
  aligned = households.align(own.rows, other.rows)
  quoted = strays.find(own, other, at => aligned.of_first[at]).filter(stray => is_after(stray))
  for row_count in 0..=former.rows.size {
    // By difference 3, a row may only have seemed early. If it wasn't confirmed, it began a form.
    if former.rows.get(row_count) is some(next)
        and (next.lead.is_empty() or own.layout.is_household_last()) {
      continue
    }

    var entry = copy former
    entry.rows.truncate(row_count)
    choices = stray_choices(entry, quoted)
    found += with_each(book, entry, choices)

    // By difference 4, its spill may or may not have been taken out.
    if own.spill is not none and row_count > 0 {
      _ = entry.rows.remove(0)
      found += with_each(book, entry, choices)
    }
  }

  found
}

// The entry as the former version read it from its own file. It ends at the first row that was in
// another form.
fn former_entry(own: Entry, breaks: Set<Size>) -> Entry {
  Layout { own_before, household_size, own_after } = own.layout
  layout = Layout { own_before: own_before + own_after, household_size, own_after: 0 }
  var former = Entry { ..own, layout, rows: [], spill: none }
  if own.spill is some(row) {
    overflow: List<Text> = if own_after == 0 { row.overflow } else { [] }
    former.rows.push(Row { line: row.line, cells: row.cells, overflow })
  }

  for row in own.rows {
    if breaks.has(row.line) { break }
    former.rows.push(former_row(own, row) else break)
  }

  if edit former.rows.first() is some(row) and row.line == own.line {
    row.overflow += replace(edit former.overflow, [])
  }

  former
}

// The row as it was read by differences 2 and 3, or none if its line began a form.
fn former_row(entry: Entry, row: Row) -> Row? {
  if entry.layout.is_household_last() and not entry.cells.is_empty() {
    return if row.lead.size <= 1 { row } else { none }
  }

  if not row.lead.is_empty() { return none }

  // Its overflow begins with the questions that come after the household.
  in_questions = row.overflow.first_items(entry.cells.size - entry.layout.questions_before())
  former = Row { ..row, overflow: row.overflow[in_questions.size..] }
  at = in_questions.find_where(value => not value.is_empty()) else return former
  is_last_question = entry.layout.questions_before() + at == entry.cells.size - 1
  if is_last_question { Row { ..former, lead: fields.in_margin(in_questions[at..]) } } else { none }
}

fn is_after(stray: Stray) -> Bool { stray.place is not :before_row(_) }

// The lists of stray values that may have been part of the entry's code. Each has those that are
// `quoted` now, since a ruling that was made without seeing a value mustn't settle its incident.
fn stray_choices(entry: Entry, quoted: [Stray]) -> List<List<Stray>> {
  var choices: List<List<Stray>> = [[]], uncertain_count = 0
  for stray in strays.find(entry, none, _ => none) {
    with_it = choices.map(choice => choice + [stray])
    is_quoted = is_after(stray) and quoted.any(one => one.line == stray.line)
    if not is_quoted { uncertain_count += 1 }
    choices = if is_quoted or uncertain_count > max_uncertain_strays {
      with_it
    } else {
      choices + with_it
    }
  }

  choices
}

// The entry with the fingerprint that each choice gives it, if it had no identical copy.
fn with_each(book: Codebook, entry: Entry, choices: [List<Stray>]) -> List<Entry> {
  fingerprint = entries.fingerprint(entry.contents(book), 1, 1)
  choices.map(choice => {
    var marked = Entry { ..entry, fingerprint }
    for stray in choice { strays.mark(edit marked, stray) }
    marked
  })
}
