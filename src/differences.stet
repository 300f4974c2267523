// Compares two entries of the same fields, and groups what differs into incidents.
import ./fields { Cell }
import ./shifts { Run }
import ./slips

// The fields from `start` up to `end`: a shifted run, or else one field.
pub data Difference { start: Size, end: Int, run: Run? }

// The household's columns of a form's line, unless they come after all of its own.
pub data Gap { questions_before: Size, first: List<Cell>, second: List<Cell> }

// Like `between`, but a run may also slide through the gap.
pub fn across(first: [Cell], second: [Cell], gap: Gap?) -> List<Difference> {
  require first.size == second.size

  claim reports_each_once(result, first, second)
  claim every difference in result {
    between(first, second).has(difference)
      or (gap is some(columns) and is_in_whole_run(difference, columns, first, second))
  }

  claim if between(first, second).size <= 1 { result == between(first, second) }

  found = between(first, second)
  if found.size >= 2 and gap is some(columns) {
    return join(found, runs_through(columns, found, first, second))
  }

  found
}

// The runs on the clerks' whole lines, each cut down to the differences that it has in the section.
fn runs_through(gap: Gap, found: [Difference], first: [Cell], second: [Cell]) -> List<Difference> {
  claim every difference in result { is_in_whole_run(difference, gap, first, second) }

  var runs = List<Difference>()
  for whole in gap.whole_differences(first, second) {
    run = whole.run else continue
    inside = found.filter(part => gap.is_within(part, whole))
    [opening, .., closing] = inside else continue
    (start, end) = (opening.start, closing.end)
    runs.push(Difference { start, end, run: Run { ..run, size: end - start } })
  }

  runs
}

spec fn is_in_whole_run(part: Difference, gap: Gap, first: [Cell], second: [Cell]) -> Bool {
  part.run is some(run)
    and part.end == part.start + run.size
    and any whole in gap.whole_differences(first, second) {
      gap.is_within(part, whole) and whole.run?.early == run.early and whole.run?.by == run.by
    }
}

fn Gap.whole_differences(self, first: [Cell], second: [Cell]) -> List<Difference> {
  between(with_gap(first, @questions_before, @first), with_gap(second, @questions_before, @second))
}

fn Gap.is_within(self, part: Difference, whole: Difference) -> Bool {
  whole.start <= @column(part.start) and @column(part.end - 1) < whole.end
}

pub fn with_gap(questions: [Cell], before: Size, gap: [Cell]) -> List<Cell> {
  questions[..before] + gap + questions[before..]
}

fn Gap.column(self, field: Int) -> Int {
  if field < @questions_before { field } else { field + @first.size }
}

pub fn between(first: [Cell], second: [Cell]) -> List<Difference> {
  require first.size == second.size
  claim reports_each_once(result, first, second)

  // A run only covers fields that did slide.
  claim every difference in result {
    is_real(difference, first, second) or is_slip(difference, first, second)
  }

  claim finds_lone_slip(result, first, second)

  found = proposed(first, second)
  join(found, slips_among(found, first, second))
}

// The longest run that one slip would make of each difference and some after it.
fn slips_among(found: [Difference], first: [Cell], second: [Cell]) -> List<Difference> {
  claim every difference in result { is_slip(difference, first, second) }

  var runs = List<Difference>()
  for at in 0..found.size - 1 {
    start = found[at].start
    reach = slips.reach(first, second, start)
    later = found[at + 1..]
    for last in reverse 0..later.partition_point(difference => difference.end <= reach) {
      end = later[last].end
      run = slips.runs_over(first, second, start, end).first() else continue
      runs.push(Difference { start, end, run })
      break
    }
  }

  runs
}

// Puts each of `runs` in the place of the differences that it spans, unless an earlier one has any.
fn join(found: [Difference], runs: [Difference]) -> List<Difference> {
  proved require are_apart(found), every difference in found { difference.start < difference.end }
  claim are_apart(result), every part in found { is_joined(result, part) }
  claim every whole in result {
    found.has(whole) or (runs.has(whole) and spans(whole, found))
  }

  claim if found.size <= 1 { result == found }

  var joined = List<Difference>(), at = 0
  while at < found.size {
    // What's joined so far covers the differences before `at`, and goes no further.
    invariant every part in found[..at] { is_joined(joined, part) }
    invariant every whole in joined { at > 0 and whole.end <= found[at - 1].end }

    if runs.first_where(run => run.start == found[at].start) is some(run)
        and found[at + 1..].find_where(difference => difference.end == run.end) is some(last) {
      joined.push(run)
      at += last + 2
    } else {
      joined.push(found[at])
      at += 1
    }
  }

  joined
}

spec fn is_joined(joined: [Difference], part: Difference) -> Bool {
  any whole in joined { whole.start <= part.start and part.end <= whole.end }
}

spec fn spans(whole: Difference, found: [Difference]) -> Bool {
  whole.start < whole.end
    and (any part in found { part.start == whole.start })
    and any part in found { part.end == whole.end }
}

// The differences in the explanation that takes the fewest slips.
fn proposed(first: [Cell], second: [Cell]) -> List<Difference> {
  require first.size == second.size
  claim reports_each_once(result, first, second)
  claim every difference in result { is_real(difference, first, second) }
  claim finds_lone_slip(result, first, second)

  runs = shifts.propose(first, second)
  var found = List<Difference>(), start = 0
  while start < first.size {
    invariant every slip in 0..first.size {
      every size in 2..=first.size - slip {
        if is_only_slip_at(first, second, slip, size) {
          if start <= slip {
            found.is_empty()
          } else {
            start >= slip + size
              and found is [only]
              and only.start == slip
              and only.run?.size == size
          }
        }
      }
    }

    if fields.differ(first[start], second[start]) {
      run = runs[start]
      end = start + (run?.size else 1)
      found.push(Difference { start, end, run })
      start = end
    } else {
      start += 1
    }
  }

  found
}

// Each field that differs is reported, and none twice. Each report begins where the clerks differ.
spec fn reports_each_once(found: [Difference], first: [Cell], second: [Cell]) -> Bool {
  first.size == second.size
    and (every at in 0..first.size {
      if first[at].answer != second[at].answer { is_reported(found, at) }
    })
    and are_apart(found)
    and every difference in found {
      difference.start < difference.end <= first.size
        and first[difference.start].answer != second[difference.start].answer
    }
}

// If a missed or jumped field is all that's wrong, the whole of it is found, as one run.
spec fn finds_lone_slip(found: [Difference], first: [Cell], second: [Cell]) -> Bool {
  every start in 0..first.size {
    every size in 2..=first.size - start {
      if is_only_slip_at(first, second, start, size) {
        found is [only] and only.start == start and only.run?.size == size
      }
    }
  }
}

spec fn is_slip(difference: Difference, first: [Cell], second: [Cell]) -> Bool {
  difference.run is some(run)
    and difference.end == difference.start + run.size
    and slips.is_slip(run, first, second, difference.start)
}

spec fn is_only_slip_at(first: [Cell], second: [Cell], start: Int, size: Int) -> Bool {
  0 <= start <= min(first.size, second.size)
    and (every at in 0..start { first[at].answer == second[at].answer })
    and shifts.is_only_slip(first[start..], second[start..], size)
}

spec fn is_reported(found: [Difference], at: Int) -> Bool {
  any difference in found { difference.start <= at < difference.end }
}

spec fn are_apart(found: [Difference]) -> Bool {
  every later in 0..found.size {
    every earlier in 0..later { found[earlier].end <= found[later].start }
  }
}

spec fn is_real(difference: Difference, first: [Cell], second: [Cell]) -> Bool {
  at = difference.start
  at < first.size
    and at < second.size
    and first[at].answer != second[at].answer
    and match difference.run {
      none => difference.end == at + 1
      some(run) =>
        difference.end == at + run.size and shifts.is_slide(run, first[at..], second[at..])
    }
}

// How many slips it takes to explain two entries, out of how many answers. A field that both clerks
// left blank isn't counted, since skips make unrelated forms agree on many of those.
pub data Distance { slips: Int = 0, answers: Int = 0 }

pub fn Distance.plus(self, other: Distance) -> Distance {
  Distance { slips: @slips + other.slips, answers: @answers + other.answers }
}

pub fn distance(first: [Cell], second: [Cell], gap: Gap? = none) -> Distance {
  var answers = 0
  for at, cell in first {
    if not (cell.is_blank() and second[at].is_blank()) { answers += 1 }
  }

  found = across(first, second, gap)
  runs = found.filter_map(difference => difference.run)

  // A clerk seldom slides twice in a section, but unrelated yes-or-no answers often seem to.
  further_runs = max(runs.size - 1, 0)
  Distance { slips: found.size + runs.sum(run => run.typos) + 2 * further_runs, answers }
}
