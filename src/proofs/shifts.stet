// Why a lone slip is always found as one run: nothing else can save as much.
part of shifts

spec fn differing_count(a: [Cell], b: [Cell]) -> Int {
  claim result >= 0

  if a.is_empty() or b.is_empty() { return 0 }
  differing_count(a[1..], b[1..]) + if a[0].answer != b[0].answer { 1 } else { 0 }
}

// No explanation saves more than one run of the cheapest kind that covers every difference.
spec fn greatest_saving(a: [Cell], b: [Cell]) -> Int {
  max(0, typo_cost * differing_count(a, b) - (shift_cost - blank_discount))
}

proof fn counts_none(a: [Cell], b: [Cell], from: Int) {
  require a.size == b.size, 0 <= from <= a.size
  claim (differing_count(a[from..], b[from..]) == 0)
    == every at in from..a.size { a[at].answer == b[at].answer }
  decreases a.size - from

  if from < a.size { counts_none(a, b, from + 1) }
}

spec fn are_savings(savings: [Int], a: [Cell], b: [Cell], from: Int) -> Bool {
  a.size == b.size
    and savings.size == a.size + 1
    and 0 <= from
    and every at in from..=a.size { 0 <= savings[at] <= greatest_saving(a[at..], b[at..]) }
}

spec fn is_explanation(best: Explanation, first: [Cell], second: [Cell]) -> Bool {
  0 <= best.saving <= greatest_saving(first, second)
    and first.size == second.size
    and (if best.run is some(run) { is_slide(run, first, second) })
    and if best.saving == greatest_saving(first, second) and best.saving > 0 {
      best.run is some(run) and differing_count(first[run.size..], second[run.size..]) == 0
    }
}

spec fn is_unbeatable(best: Explanation, first: [Cell], second: [Cell]) -> Bool {
  best.saving == greatest_saving(first, second) and best.saving > 0
}

spec fn is_only_slip_by(early: Clerk, first: [Cell], second: [Cell], size: Int) -> Bool {
  if early == :first {
    has_only_slid(first, second, size)
  } else {
    has_only_slid(second, first, size)
  }
}
