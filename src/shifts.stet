// Searches for runs of answers that one clerk has in other fields than the other clerk does. It
// looks for the explanation of two entries that takes the fewest slips.
import ./answers { Answer }
import ./entries { Clerk }
import ./fields { Cell }

// Over `size` fields, the `early` clerk has each answer `by` fields before the other clerk. Either
// the early clerk missed a field, or the other jumped one. `typos` of the answers don't match.
pub data Run { size: RunSize, early: Clerk, by: Size, typos: Size }
type RunSize = Int where it >= 2

// What each explanation costs. A shift is dearer than two typos unless it leaves the blank that a
// missed or jumped field does, because two neighboring codes often look shifted by chance.
const typo_cost = 2
const typo_in_run_cost = 3
const shift_cost = 5
const long_shift_cost = 7
const blank_discount = 2

// A longer shift is only looked for across blanks, as when a clerk doesn't step over a skip.
const usual_reach = 3

pub fn differ(first: Cell, second: Cell) -> Bool { first.answer != second.answer }

// Whether the answers really slid as `run` says, in two entries that begin where it does.
pub spec fn is_slide(run: Run, first: [Cell], second: [Cell]) -> Bool {
  if run.early == :first {
    has_slid(first, second, run.by, run.size, run.typos)
  } else {
    has_slid(second, first, run.by, run.size, run.typos)
  }
}

// Apart from `typos` of them, no two of which are neighbors, each of the early clerk's answers is
// found `by` fields later. Some answer has moved, and at least two have for each typo.
spec fn has_slid(early: [Cell], late: [Cell], by: Int, size: Int, typos: Int) -> Bool {
  1 <= by < size
    and size <= early.size
    and size <= late.size
    and typos == range_list(by, size).count(to => not arrives(early, late, by, to))
    and (every to in by + 1..size {
      arrives(early, late, by, to - 1) or arrives(early, late, by, to)
    })
    and moved_count(early, late, by, size) >= max(1, 2 * typos)
    and early[size - 1].answer != late[size - 1].answer
}

// Whether the late clerk has at `to` what the early one typed `by` fields before it.
spec fn arrives(early: [Cell], late: [Cell], by: Int, to: Int) -> Bool {
  early.get(to - by) is some(source)
    and late.get(to) is some(target)
    and (source.typed == target.typed or source.answer == target.answer)
}

// How many answers have slid into a field where the early clerk has another.
spec fn moved_count(early: [Cell], late: [Cell], by: Int, size: Int) -> Int {
  range_list(by, size).count(
    to => arrives(early, late, by, to)
      and late.get(to)?.answer != Answer.blank
      and late.get(to)?.answer != early.get(to)?.answer
  )
}

spec fn are_slides(runs: [Run?], first: [Cell], second: [Cell]) -> Bool {
  runs.size == first.size and runs.size == second.size and every start, proposed in runs {
    if proposed is some(run) { is_slide(run, first[start..], second[start..]) }
  }
}

// For each field, the run that begins there in the best explanation of the fields from there on.
pub fn propose(first: [Cell], second: [Cell]) -> List<Run?> {
  require first.size == second.size
  claim are_slides(result, first, second)

  var runs: List<Run?> = List.filled(first.size, none), savings = List.filled(first.size + 1, 0)
  for start in reverse 0..first.size {
    invariant are_slides(runs, first, second)

    savings[start] = savings[start + 1]
    if not differ(first[start], second[start]) { continue }

    for clerk in Clerk.all {
      invariant are_slides(runs, first, second)

      early = if clerk == :first { first[start..] } else { second[start..] }
      late = if clerk == :first { second[start..] } else { first[start..] }
      blanks = late.find_where(cell => not cell.is_blank()) else 0
      for by in 1..=max(usual_reach, blanks) {
        invariant are_slides(runs, first, second)

        each_run(early, late, by, (size, typos, saving) => {
          invariant are_slides(runs, first, second)

          prove has_slid(early, late, by, size, typos)

          if saving > 0 and saving + savings[start + size] > savings[start] {
            savings[start] = saving + savings[start + size]
            runs[start] = Run { size, early: clerk, by, typos }
          }
        })
      }
    }
  }

  runs
}

// Offers each run that begins at the first field: its size, its typos, and how much cheaper it is
// than a typo in each field that differs.
fn each_run(early: [Cell], late: [Cell], by: Size, offer: fn(Size, Size, Int)) {
  if by >= early.size { return }
  var differing = 0, moved = 0, typos = 0, follows_typo = false
  for at in 0..by {
    if differ(early[at], late[at]) { differing += 1 }
  }

  begins_blank = are_blank(late[..by])

  for to in by..early.size {
    invariant typos == range_list(by, to).count(at => not arrives(early, late, by, at))
    invariant moved == moved_count(early, late, by, to)
    invariant follows_typo == (to > by and not arrives(early, late, by, to - 1))
    invariant every at in by + 1..to {
      arrives(early, late, by, at - 1) or arrives(early, late, by, at)
    }

    from = to - by
    ends_different = differ(early[to], late[to])
    if ends_different { differing += 1 }
    if not is_same_keying(early[from], late[to]) {
      if follows_typo { return }
      follows_typo = true
      typos += 1
      continue
    }

    follows_typo = false
    if not ends_different { continue }
    if not late[to].is_blank() { moved += 1 }
    if moved < min(by, 2) or moved < 2 * typos { continue }

    var cost = typo_in_run_cost * typos + if by == 1 { shift_cost } else { long_shift_cost }
    if begins_blank or are_blank(early[from + 1..=to]) { cost -= blank_discount }
    offer(to + 1, typos, typo_cost * differing - cost)
  }
}

// The two cells are in different fields, where the same keys may mean different answers.
fn is_same_keying(a: Cell, b: Cell) -> Bool { a.typed == b.typed or a.answer == b.answer }

fn are_blank(cells: [Cell]) -> Bool { cells.all(cell => cell.is_blank()) }
