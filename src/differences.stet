// Compares two entries of the same fields, and groups what differs into incidents.
import ./fields { Cell }
import ./shifts { Run }
import ./slips

// The fields from `start` up to `end`: a shifted run, or else one field.
pub data Difference { start: Size, end: Int, run: Run? }

// The household's columns of a form's line, when they come after just `at` of its questions.
pub data Gap { at: Size, first: List<Cell>, second: List<Cell> }

// Like `between`, but a run may also slide through the gap.
pub fn across(first: [Cell], second: [Cell], gap: Gap?) -> List<Difference> {
  require first.size == second.size

  found = between(first, second)
  if found.size >= 2 and gap is some(columns) {
    return join(found, runs_through(columns, found, first, second))
  }

  found
}

// The runs on the clerks' whole lines, each cut down to the differences that it has in the section.
fn runs_through(gap: Gap, found: [Difference], first: [Cell], second: [Cell]) -> List<Difference> {
  var runs = List<Difference>()
  for whole in between(with_gap(first, gap.at, gap.first), with_gap(second, gap.at, gap.second)) {
    run = whole.run else continue
    inside = found.filter(
      part => whole.start <= gap.column(part.start) and gap.column(part.end - 1) < whole.end
    )
    [opening, .., closing] = inside else continue
    (start, end) = (opening.start, closing.end)
    runs.push(Difference { start, end, run: Run { ..run, size: end - start } })
  }

  runs
}

pub fn with_gap(section: [Cell], at: Size, gap: [Cell]) -> List<Cell> {
  section[..at] + gap + section[at..]
}

fn Gap.column(self, field: Int) -> Int {
  if field < @at { field } else { field + @first.size }
}

pub fn between(first: [Cell], second: [Cell]) -> List<Difference> {
  require first.size == second.size

  found = proposed(first, second)
  join(found, slips_among(found, first, second))
}

// The longest run that one slip would make of each difference and some after it.
fn slips_among(found: [Difference], first: [Cell], second: [Cell]) -> List<Difference> {
  var runs = List<Difference>()
  for at in 0..found.size - 1 {
    start = found[at].start
    reach = slips.reach(first, second, start)
    later = found[at + 1..]
    for last in reverse 0..later.partition_point(difference => difference.end <= reach) {
      end = later[last].end
      run = slips.runs_over(first, second, start, end).first() else continue
      runs.push(Difference { start, end, run })
      break
    }
  }

  runs
}

// Puts each of `runs` in the place of the differences that it spans, unless an earlier one has any.
fn join(found: [Difference], runs: [Difference]) -> List<Difference> {
  var joined = List<Difference>(), at = 0
  while at < found.size {
    if runs.first_where(run => run.start == found[at].start) is some(run)
        and found[at + 1..].find_where(difference => difference.end == run.end) is some(last) {
      joined.push(run)
      at += last + 2
    } else {
      joined.push(found[at])
      at += 1
    }
  }

  joined
}

fn proposed(first: [Cell], second: [Cell]) -> List<Difference> {
  require first.size == second.size

  // Whatever runs are proposed, each field that differs is reported, and none is reported twice.
  claim every at in 0..first.size {
    if first[at].answer != second[at].answer { is_reported(result, at) }
  }

  claim are_apart(result)

  // Each begins where the clerks differ, and a run only covers fields that did slide.
  claim every difference in result { is_real(difference, first, second) }

  // If a missed or jumped field is all that's wrong, the whole of it is found, as one run.
  claim every start in 0..first.size {
    every size in 2..=first.size - start {
      if is_only_slip_at(first, second, start, size) {
        result is [only] and only.start == start and only.run?.size == size
      }
    }
  }

  runs = shifts.propose(first, second)
  var found = List<Difference>(), start = 0
  while start < first.size {
    invariant every difference in found {
      difference.end <= start and is_real(difference, first, second)
    }

    invariant every slip in 0..first.size {
      every size in 2..=first.size - slip {
        if is_only_slip_at(first, second, slip, size) {
          if start <= slip {
            found.is_empty()
          } else {
            start >= slip + size
              and found is [only]
              and only.start == slip
              and only.run?.size == size
          }
        }
      }
    }

    if shifts.differ(first[start], second[start]) {
      run = runs[start]
      end = start + (run?.size else 1)
      found.push(Difference { start, end, run })
      start = end
    } else {
      start += 1
    }
  }

  found
}

spec fn is_only_slip_at(first: [Cell], second: [Cell], start: Int, size: Int) -> Bool {
  0 <= start <= min(first.size, second.size)
    and (every at in 0..start { first[at].answer == second[at].answer })
    and shifts.is_only_slip(first[start..], second[start..], size)
}

spec fn is_reported(found: [Difference], at: Int) -> Bool {
  any difference in found { difference.start <= at < difference.end }
}

spec fn are_apart(found: [Difference]) -> Bool {
  every later in 0..found.size {
    every earlier in 0..later { found[earlier].end <= found[later].start }
  }
}

spec fn is_real(difference: Difference, first: [Cell], second: [Cell]) -> Bool {
  at = difference.start
  at < first.size
    and at < second.size
    and first[at].answer != second[at].answer
    and match difference.run {
      none => difference.end == at + 1
      some(run) =>
        difference.end == at + run.size and shifts.is_slide(run, first[at..], second[at..])
    }
}

// How many slips it takes to explain two entries, out of how many answers. A field that both clerks
// left blank isn't counted, since skips make unrelated forms agree on many of those.
pub data Distance { slips: Int = 0, answers: Int = 0 }

pub fn Distance.plus(self, other: Distance) -> Distance {
  Distance { slips: @slips + other.slips, answers: @answers + other.answers }
}

pub fn distance(first: [Cell], second: [Cell], gap: Gap? = none) -> Distance {
  var answers = 0
  for at, cell in first {
    if not (cell.is_blank() and second[at].is_blank()) { answers += 1 }
  }

  found = across(first, second, gap)
  runs = found.filter_map(difference => difference.run)

  // A clerk seldom slides twice in a section, but unrelated yes-or-no answers often seem to.
  doubtful_runs = max(runs.size - 1, 0)
  Distance { slips: found.size + runs.sum(run => run.typos) + 2 * doubtful_runs, answers }
}
