// A clerk who jumps a field and types on pushes the last answers out of their section: into the
// household's columns, where they look like a row, or past the last column. Only the other clerk's
// entry can show that this is what happened.
import ./codebook { Codebook }
import ./differences
import ./entries { Clerk, Entry, Spill, Typing }
import ./fields { Cell, Field }
import ./households
import ./pairing
import ./sheets { Mistake }
import ./shifts

// A value with no column, which no shifted run explains.
pub data Stray { clerk: Clerk, mistake: Mistake }

// Both clerks' entries, without the spills that are the ends of shifted runs. Those only repeat
// answers that the other clerk has, and the run is still there to be found.
pub fn resolve(
  book: Codebook,
  take first: Typing,
  take second: Typing,
) -> (List<Entry>, List<Entry>) {
  if not (first.spills.is_empty() and second.spills.is_empty()) {
    forms = pairing.pair(first.entries, second.entries, (_, _) => true)
    in_first = false_rows(:first, first, second.entries, forms.of_first)
    in_second = false_rows(:second, second, first.entries, forms.of_second)
    entries.remove_first_rows(edit first.entries, in_first, book)
    entries.remove_first_rows(edit second.entries, in_second, book)
  }

  (take first.entries, take second.entries)
}

// The positions of the entries whose first row is really the end of a run in their questions.
fn false_rows(clerk: Clerk, own: Typing, others: [Entry], partners: [Size?]) -> List<Size> {
  var found = List<Size>()
  for spill in own.spills {
    is_slid = partners[spill.entry] is some(partner)
      and has_slid_out(spill, own.entries[spill.entry], others[partner])
    if spill.place is :first_row {
      if is_slid { found.push(spill.entry) }
    } else if not is_slid {
      fail Stray {
        clerk,
        mistake: sheets.has_no_column(spill.line, spill.typed[spill.typed.size - 1]),
      }
    }
  }

  found
}

fn has_slid_out(spill: Spill, own: Entry, other: Entry) -> Bool {
  match spill.place {
    :after_questions => ends_run(own.cells, spill.typed, other.cells)
    :first_row => not other.rows.any(row => households.are_same(row, own.rows[0]))
      and ends_run(own.cells, spill.typed, other.cells)
    :after_row(at) => households.align(own.rows, other.rows).of_first[at] is some(partner)
      and ends_run(own.rows[at].cells, spill.typed, other.rows[partner].cells)
  }
}

// Whether the section ends in a run that has moved the other clerk's answers into all of `spilled`.
fn ends_run(own: [Cell], spilled: [Text], other: [Cell]) -> Bool {
  margin = Field { name: "margin", takes_any_text: true }
  late = own + spilled.map(typed => margin.read(typed))
  early = other + spilled.map(_ => margin.read(""))
  ending = differences.between(early, late).last() else return false
  run = ending.run else return false
  run.early == :first
    and ending.end == late.size
    and ending.start + run.by <= own.size
    and every to in own.size..late.size { shifts.is_same_keying(early[to - run.by], late[to]) }
}
