// Searches for runs of answers that one clerk has in other fields than the other clerk does. It
// looks for the explanation of two entries that takes the fewest slips.
import ./entries { Clerk }
import ./fields { Cell }

// Over `size` fields, the `early` clerk has each answer `by` fields before the other clerk. Either
// the early clerk missed a field, or the other jumped one. `typos` of the answers don't match.
pub data Run { size: RunSize, early: Clerk, by: Size, typos: Size }
type RunSize = Int where it >= 2

// What each explanation costs. A shift is dearer than two typos unless it leaves the blank that a
// missed or jumped field does, because two neighboring codes often look shifted by chance.
const typo_cost = 2
const typo_in_run_cost = 3
const shift_cost = 5
const long_shift_cost = 7
const blank_discount = 2

// A longer shift is only looked for across blanks, as when a clerk doesn't step over a skip.
const usual_reach = 3

pub fn differ(first: Cell, second: Cell) -> Bool { first.answer != second.answer }

// For each field, the run that begins there in the best explanation of the fields from there on.
pub fn propose(first: [Cell], second: [Cell]) -> List<Run?> {
  require first.size == second.size

  var runs: List<Run?> = List.filled(first.size, none), savings = List.filled(first.size + 1, 0)
  for start in reverse 0..first.size {
    savings[start] = savings[start + 1]
    if not differ(first[start], second[start]) { continue }

    for clerk in Clerk.all {
      early = if clerk == :first { first[start..] } else { second[start..] }
      late = if clerk == :first { second[start..] } else { first[start..] }
      blanks = late.find_where(cell => not cell.is_blank()) else 0
      for by in 1..=max(usual_reach, blanks) {
        each_run(early, late, by, (size, typos, saving) => {
          if saving > 0 and saving + savings[start + size] > savings[start] {
            savings[start] = saving + savings[start + size]
            runs[start] = Run { size, early: clerk, by, typos }
          }
        })
      }
    }
  }

  runs
}

// Offers each run that begins at the first field: its size, its typos, and how much cheaper it is
// than a typo in each field that differs.
fn each_run(early: [Cell], late: [Cell], by: Size, offer: fn(Size, Size, Int)) {
  if by >= early.size { return }
  var differing = 0, moved = 0, typos = 0, follows_typo = false
  for at in 0..by {
    if differ(early[at], late[at]) { differing += 1 }
  }

  begins_blank = are_blank(late[..by])

  for to in by..early.size {
    from = to - by
    ends_different = differ(early[to], late[to])
    if ends_different { differing += 1 }
    if not is_same_keying(early[from], late[to]) {
      if follows_typo { return }
      follows_typo = true
      typos += 1
      continue
    }

    follows_typo = false
    if not ends_different { continue }
    if not late[to].is_blank() { moved += 1 }
    if moved < min(by, 2) or moved < 2 * typos { continue }

    var cost = typo_in_run_cost * typos + if by == 1 { shift_cost } else { long_shift_cost }
    if begins_blank or are_blank(early[from + 1..=to]) { cost -= blank_discount }
    offer(to + 1, typos, typo_cost * differing - cost)
  }
}

// The two cells are in different fields, where the same keys may mean different answers.
fn is_same_keying(a: Cell, b: Cell) -> Bool { a.typed == b.typed or a.answer == b.answer }

fn are_blank(cells: [Cell]) -> Bool { cells.all(cell => cell.is_blank()) }
