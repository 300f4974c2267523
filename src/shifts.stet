// Searches for runs of answers that one clerk has in other fields than the other clerk does. It
// looks for the explanation of two entries that takes the fewest slips.
part proofs/shifts

import ./answers { Answer }
import ./entries { Clerk }
import ./fields { Cell }

// Over `size` fields, the `early` clerk has each answer `by` fields before the other clerk. Either
// the early clerk missed a field, or the other jumped one. `typos` of the answers don't match.
pub data Run { size: RunSize, early: Clerk, by: Size, typos: Size }
type RunSize = Int where it >= 2

// What each explanation costs. A shift is dearer than two typos unless it leaves the blank that a
// missed or jumped field does, because two neighboring codes often look shifted by chance.
const typo_cost = 2
const typo_in_run_cost = 3
const shift_cost = 5
const long_shift_cost = 7
const blank_discount = 2

// A longer shift is only looked for across blanks, as when a clerk doesn't step over a skip.
pub const usual_reach = 3

// Whether the answers really slid as `run` says, in two entries that begin where it does.
pub spec fn is_slide(run: Run, first: [Cell], second: [Cell]) -> Bool {
  if run.early == :first {
    has_slid(first, second, run.by, run.size, run.typos)
  } else {
    has_slid(second, first, run.by, run.size, run.typos)
  }
}

// Apart from `typos` of them, no two of which are neighbors, each of the early clerk's answers is
// found `by` fields later. Some answer has moved, and at least two have for each typo.
spec fn has_slid(early: [Cell], late: [Cell], by: Int, size: Int, typos: Int) -> Bool {
  1 <= by < size
    and size <= early.size
    and size <= late.size
    and typos == range_list(by, size).count(to => not arrives(early, late, by, to))
    and (every to in by + 1..size {
      arrives(early, late, by, to - 1) or arrives(early, late, by, to)
    })
    and moved_count(early, late, by, size) >= max(1, 2 * typos)
    and early[size - 1].answer != late[size - 1].answer
}

// Whether the late clerk has at `to` what the early one typed `by` fields before it.
pub spec fn arrives(early: [Cell], late: [Cell], by: Int, to: Int) -> Bool {
  early.get(to - by) is some(source)
    and late.get(to) is some(target)
    and (source.typed == target.typed
      or source.answer == target.answer
      or fields.are_spellings(source, target))
}

// How many answers have slid into a field where the early clerk has another.
spec fn moved_count(early: [Cell], late: [Cell], by: Int, size: Int) -> Int {
  range_list(by, size).count(
    to => arrives(early, late, by, to)
      and late.get(to)?.answer != Answer.blank
      and late.get(to)?.answer != early.get(to)?.answer
  )
}

spec fn are_slides(runs: [Run?], first: [Cell], second: [Cell]) -> Bool {
  runs.size == first.size and runs.size == second.size and every start, proposed in runs {
    if proposed is some(run) { is_slide(run, first[start..], second[start..]) }
  }
}

// Whether all that's wrong with two entries is that one clerk missed or jumped a field, which left
// a blank and moved their answers by one, from the first field up to `size`.
pub spec fn is_only_slip(first: [Cell], second: [Cell], size: Int) -> Bool {
  has_only_slid(first, second, size) or has_only_slid(second, first, size)
}

spec fn has_only_slid(early: [Cell], late: [Cell], size: Int) -> Bool {
  2 <= size <= early.size
    and early.size == late.size
    and early[0].answer != late[0].answer
    and early[size - 1].answer != late[size - 1].answer
    and (every at in size..early.size { early[at].answer == late[at].answer })
    and (every to in 1..size { arrives(early, late, 1, to) })
    and (early[size - 1].answer is :blank or late[0].answer is :blank)
    and moved_count(early, late, 1, size) >= 1
}

// Whether a lone slip that begins at the first field is taken for a run of just its size.
spec fn is_found(run: Run?, first: [Cell], second: [Cell]) -> Bool {
  every size in 2..=first.size {
    if is_only_slip(first, second, size) { run?.size == size }
  }
}

// For each field, the run that begins there in the best explanation of the fields from there on.
pub fn propose(first: [Cell], second: [Cell]) -> List<Run?> {
  require first.size == second.size
  claim are_slides(result, first, second)
  claim every start, run in result { is_found(run, first[start..], second[start..]) }

  var runs: List<Run?> = List.filled(first.size, none), savings = List.filled(first.size + 1, 0)
  for start in reverse 0..first.size {
    // What lies further on never saves more than one run would, so a lone slip's run wins.
    invariant are_savings(savings, first, second, start)

    savings[start] = savings[start + 1]
    if not fields.differ(first[start], second[start]) { continue }
    best = explain(first[start..], second[start..], savings[start..])
    runs[start] = best.run
    savings[start] = best.saving
  }

  runs
}

// An explanation that begins with `run`, or with no run, and how much cheaper it is than a typo in
// each field that differs.
data Explanation { run: Run?, saving: Int }

// `savings` has the best saving from each later field on.
fn explain(first: [Cell], second: [Cell], savings: [Int]) -> Explanation {
  proved require are_savings(savings, first, second, 1)
  proved require first.size > 0 and first[0].answer != second[0].answer
  claim is_explanation(result, first, second)
  claim is_found(result.run, first, second)

  var best = Explanation { run: none, saving: savings[1] }
  for tried, clerk in Clerk.all {
    invariant every size in 2..=first.size {
      if (tried > 0 and has_only_slid(first, second, size))
          or (tried > 1 and has_only_slid(second, first, size)) {
        is_unbeatable(best, first, second)
      }
    }

    late = if clerk == :first { second } else { first }
    blanks = late.find_where(cell => not cell.is_blank()) else 0
    spec before = best
    for by in 1..=max(usual_reach, blanks) {
      invariant best.saving >= before.saving
      invariant every size in 2..=first.size {
        if by > 1 and is_only_slip_by(clerk, first, second, size) {
          is_unbeatable(best, first, second)
        }
      }

      best.try_runs(first, second, clerk, by, savings)
    }
  }

  prove every size in 2..=first.size {
    if is_only_slip(first, second, size) { best.run?.size == size }
  } by {
    if best.run is some(run) { counts_none(first, second, run.size) }
  }

  best
}

// Tries each run in which `clerk` is `by` fields early, and keeps any that saves more.
fn Explanation.try_runs(
  edit self,
  first: [Cell],
  second: [Cell],
  clerk: Clerk,
  by: Size,
  savings: [Int],
) {
  proved require are_savings(savings, first, second, 1),
    is_explanation(self, first, second),
    by >= 1
  claim is_explanation(self, first, second) and @saving >= old @saving
  claim every size in 2..=first.size {
    if by == 1 and is_only_slip_by(clerk, first, second, size) {
      is_unbeatable(self, first, second)
    }
  }

  if by >= first.size { return }
  (early, late) = if clerk == :first { (first, second) } else { (second, first) }
  var differing = 0, moved = 0, typos = 0, follows_typo = false
  for at in 0..by {
    invariant differing + differing_count(first[at..], second[at..])
      == differing_count(first, second)

    if fields.differ(early[at], late[at]) { differing += 1 }
  }

  begins_blank = fields.are_blank(late[..by])

  for to in by..early.size {
    invariant typos == range_list(by, to).count(at => not arrives(early, late, by, at))
    invariant moved == moved_count(early, late, by, to)
    invariant follows_typo == (to > by and not arrives(early, late, by, to - 1))
    invariant every at in by + 1..to {
      arrives(early, late, by, at - 1) or arrives(early, late, by, at)
    }

    invariant differing + differing_count(first[to..], second[to..])
      == differing_count(first, second)
    invariant is_explanation(self, first, second) and @saving >= old @saving
    invariant every size in 2..=first.size {
      if by == 1 and has_only_slid(early, late, size) {
        if to < size {
          typos == 0 and (early[0].answer == late[0].answer or differing > 0)
        } else {
          is_unbeatable(self, first, second)
        }
      }
    }

    proof counts_none(first, second, to + 1)
    from = to - by
    ends_different = fields.differ(early[to], late[to])
    if ends_different { differing += 1 }
    if not fields.is_same_keying(early[from], late[to]) {
      if follows_typo { return }
      follows_typo = true
      typos += 1
      continue
    }

    follows_typo = false
    if not ends_different { continue }
    if not late[to].is_blank() { moved += 1 }
    if moved < min(by, 2) or moved < 2 * typos { continue }

    var cost = typo_in_run_cost * typos + if by == 1 { shift_cost } else { long_shift_cost }
    if begins_blank or fields.are_blank(early[from + 1..=to]) { cost -= blank_discount }
    saving = typo_cost * differing - cost
    prove has_slid(early, late, by, to + 1, typos)

    // In a tie, this run goes on through a typo, since a clerk seldom slides twice in a row.
    total = saving + savings[to + 1]
    is_longer = @run is some(shorter) and shorter.early == clerk and shorter.by == by
    if saving > 0 and (total > @saving or (total == @saving and is_longer)) {
      @run = Run { size: to + 1, early: clerk, by, typos }
      @saving = total
    }
  }
}
