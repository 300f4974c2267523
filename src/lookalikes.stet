// Finds the few entries that are worth comparing with one whose number can't be trusted. Comparing
// all with all would take hours on a large survey.
import ./entries { Entry }
import ./fields { Cell }
import ./form_numbers

pub const shortlist_size = 8

// A clue that more entries share says too little to be worth following.
const max_entries_for_clue = 500

// One coded answer is seldom rare, but several in a row are.
const stretch_size = 6

pub type Index { entries_with: Map<Text, List<Size>> }

pub fn Index.new(entries: [Entry], positions: [Size]) -> Index {
  var entries_with = Map<Text, List<Size>>()
  for at in positions {
    for clue in clues(entries[at], [0]) { entries_with.get_or_insert(clue, []).push(at) }
  }

  Index { entries_with }
}

// The entries that share the rarest clues with this one, which is at `position` in its own file.
pub fn Index.shortlist(self, entry: Entry, position: Size) -> List<Size> {
  var votes = Map<Size, Int>()
  for clue in clues(entry, [-1, 0, 1]) {
    sharing = @entries_with.get(clue) else continue
    if sharing.size > max_entries_for_clue { continue }
    for at in sharing {
      votes.get_or_insert(at, 0) += max_entries_for_clue / sharing.size
    }
  }

  var ranked = votes.map((at, count) => (-count, (at - position).abs(), at))
  ranked.sort()
  ranked.first_items(shortlist_size).map(rank => rank.2)
}

// Each stretch of answers is taken at each of `offsets`, so that it's still found if it has slid.
fn clues(entry: Entry, offsets: [Int]) -> Set<Text> {
  // Every entry has the first clue, so that none is overlooked when few are left.
  var found = Set.of<Text>(["any", "bundle {entry.bundle.typed}", "all {keys(entry.cells)}"])
  if form_numbers.number_of(entry) is some(number) {
    for spelling in form_numbers.near_spellings(number) { found.add("number {spelling}") }
  }

  for start in 0..entry.cells.size by stretch_size / 2 {
    for offset in offsets {
      if start + offset < 0 { continue }
      found.add("from {start} {keys(entry.cells[start + offset..].first_items(stretch_size))}")
    }
  }

  for row in entry.rows { found.add("row {keys(row.cells)}") }

  found
}

fn keys(cells: [Cell]) -> Text {
  var text = ""
  for cell in cells {
    text += match cell.answer {
      :blank => "|"
      :refused => "refused|"
      :value(value) => "{value}|"
    }
  }

  text
}
