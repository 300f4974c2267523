// A stray value has no line on the checking list, so it's quoted in the note of an incident.
import ./entries { Clerk, Entry }
import ./entry_pairs { EntryPair }
import ./incidents { Incident }
import ./matching { Link }
import ./reviews { Member }
import ./sheets { Mistake }
import ./shifts
import ./strays { Stray }
import ./fields

// `row` is as the lines of that row's incidents have it, and is empty for the form's own line.
pub data Quote { row: Text, text: Text }

// A stray value on a row that the clerks agree on, which has no incident to quote it in.
pub data Unquotable { clerk: Clerk, mistake: Mistake }

// `members` says which rows go together, now that a supervisor may have separated some.
pub fn of_paper(pair: EntryPair, members: [Member]) -> List<Quote> {
  var found = List<Quote>()
  for clerk in Clerk.all {
    entry = pair.entry(clerk) else continue
    other = pair.entry(clerk.other())
    for stray in strays.find(
      entry,
      other,
      at => link_of(members, clerk, at).position(clerk.other()),
    ) {
      var row = "", is_agreed = false
      if stray.place is :before_row(at) | :after_row(at) {
        section = pair.row(link_of(members, clerk, at))
        row = section.row
        is_agreed = (section.first, section.second) is (some(a), some(b)) and fields.agree(a, b)
      } else {
        is_agreed = other is some(partner) and fields.agree(entry.own_cells(), partner.own_cells())
      }

      if is_agreed { fail Unquotable { clerk, mistake: mistake(entry, stray) } }
      found.push(Quote { row, text: describe(clerk, stray) })
    }
  }

  found
}

// The rows that go with this one of a clerk's.
fn link_of(members: [Member], clerk: Clerk, at: Size) -> Link {
  members.first_where(member => member.link.position(clerk) == at)?.link else Link.of_one(clerk, at)
}

fn mistake(entry: Entry, stray: Stray) -> Mistake {
  value = stray.typed.last_where(typed => not typed.is_empty()) else panic("a stray has a value")
  place = match stray.place {
    :before_row(_) => "the column before its row"
    :after_row(_) if not entry.layout.is_household_last() => "a column after its row"
    :among_questions => "the household's columns"
    :after_row(_) | :after_questions => return sheets.has_no_column(stray.line, value)
  }

  Mistake { line: stray.line, message: "\"{value}\" is in {place}" }
}

fn describe(clerk: Clerk, stray: Stray) -> Text {
  values = stray.typed.filter(value => not value.is_empty()).map(value => "\"{value}\"").join(", ")
  place: Text = match stray.place {
    :among_questions => "in the household's columns of the form's line"
    :after_questions => "past the last question of the form's line"
    :before_row(at) => "before the first column of their row {at + 1}"
    :after_row(at) => "past the last column of their row {at + 1}"
  }

  "the {clerk.name} clerk also typed {values} {place}"
}

// What to quote in a paper's open incident at `at`. Each quote goes in the last one about its row,
// so it's on the list until all of that row is settled.
pub fn in_incident(all: [Quote], open: [Incident], at: Size) -> List<Text> {
  all
    .filter(quote => open.find_last_where(incident => is_about(incident, quote.row)) == at)
    .map(quote => quote.text)
}

fn is_about(incident: Incident, row: Str) -> Bool {
  incident.kind is :lone_form or incident.lines[0].row == row
}
