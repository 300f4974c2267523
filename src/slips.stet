// Recognizes differences that are exactly what one slip leaves: up to three fields missed, jumped
// or typed again. The search in shifts.stet weighs a run against typos, and so splits one that has
// few fields to show for it, as near the end of a section.
import ./entries { Clerk }
import ./fields { Cell }
import ./shifts { Run, usual_reach }

// One way to lay two entries side by side, in which `early` has each answer `by` fields before
// `late`.
data Offset { early: [Cell], late: [Cell], by: Size }

fn Offset.new(first: [Cell], second: [Cell], early: Clerk, by: Size) -> Offset {
  match early {
    :first => Offset { early: first, late: second, by }
    :second => Offset { early: second, late: first, by }
  }
}

// Whether the run at `start` is within a stretch in which all of one clerk's answers match the
// other's `by` fields along, and aren't all blank.
pub spec fn is_slip(run: Run, first: [Cell], second: [Cell], start: Int) -> Bool {
  Offset.new(first, second, run.early, run.by).covers(start, start + run.size)
}

spec fn Offset.covers(self, start: Int, end: Int) -> Bool {
  any from in 0..=start {
    any until in end..=@late.size { @has_slid(from, until) }
  }
}

spec fn Offset.has_slid(self, from: Int, until: Int) -> Bool {
  (every to in from + @by..until { shifts.arrives(@early, @late, @by, to) })
    and any to in from + @by..until { @late.get(to) is some(cell) and not cell.is_blank() }
}

// The field that no slip which shows from `start` on can get past.
pub fn reach(first: [Cell], second: [Cell], start: Size) -> Int {
  var farthest = start
  for by in 1..=usual_reach {
    for early in Clerk.all {
      offset = Offset.new(first, second, early, by)
      var to = start + by
      while to < first.size and offset.arrives(to) { to += 1 }
      if to >= first.size or offset.may_catch_up(start, to) { farthest = max(farthest, to) }
    }
  }

  farthest
}

// Each run that one slip would make of the fields from `start` up to `end`, the shortest shift
// first.
pub fn runs_over(first: [Cell], second: [Cell], start: Size, end: Int) -> List<Run> {
  require first.size == second.size, start + 2 <= end <= first.size
  claim every run in result {
    run.size == end - start and is_slip(run, first, second, start)
  }

  var found = List<Run>()
  for by in 1..=usual_reach {
    for early in Clerk.all {
      offset = Offset.new(first, second, early, by)
      if offset.is_caught_up(start, end) or offset.goes_on(start) {
        found.push(Run { size: end - start, early, by, typos: 0 })
      }
    }
  }

  found
}

// A quick test for `is_caught_up`, with any end up to `reach`. Unrelated entries seldom pass it.
fn Offset.may_catch_up(self, start: Size, reach: Int) -> Bool {
  reach > start + @by
    and (@is_jumped(start)
      or @early[start + @by..reach].any(cell => cell.is_blank())
      or @is_repeated(start))
}

// Whether the clerk slipped at `start`, and was back in the right fields by `end`. Two neighbors
// that were swapped often look like a field typed twice, so that takes a third difference.
fn Offset.is_caught_up(self, start: Size, end: Int) -> Bool {
  claim if result { @has_slid(start, end) }

  @all_arrive(start + @by, end)
    and (any to in start + @by..end { not @late[to].is_blank() and @differ(to) })
    and (@is_jumped(start)
      or @is_left_blank(end)
      or (@is_repeated(start) and any at in start + 1..end - 1 { @differ(at) }))
}

// Whether the clerk slipped by `start`, and typed on to the end. Answers that land on their like
// make no difference, so the slip itself may be earlier.
fn Offset.goes_on(self, start: Size) -> Bool {
  claim if result {
    any from in 0..=start { @has_slid(from, @late.size) }
  }

  end = @late.size
  if not @all_arrive(start + @by, end) { return false }
  for at in reverse 0..min(start + 1, end - @by) {
    invariant every to in at + @by..end { shifts.arrives(@early, @late, @by, to) }

    if not @arrives(at + @by) { return false }
    if (@is_jumped(at) or @is_left_blank(end) or @is_repeated(at))
        and not fields.are_blank(@late[at + @by..]) {
      return true
    }
  }

  false
}

fn Offset.differ(self, at: Int) -> Bool { fields.differ(@early[at], @late[at]) }

fn Offset.arrives(self, to: Int) -> Bool { fields.is_same_keying(@early[to - @by], @late[to]) }

fn Offset.all_arrive(self, start: Int, end: Int) -> Bool {
  every to in start..end { @arrives(to) }
}

fn Offset.is_jumped(self, at: Int) -> Bool { fields.are_blank(@late[at..at + @by]) }

// A clerk who missed some fields has as many left over.
fn Offset.is_left_blank(self, end: Int) -> Bool { fields.are_blank(@early[end - @by..end]) }

// The columns just before `at` were typed again, or the last of them several times. Some may be
// before the section.
fn Offset.is_repeated(self, at: Int) -> Bool {
  at >= 1
    and (@all_arrive(max(at, @by), at + @by)
      or @late[at..at + @by].all(cell => fields.is_same_keying(@late[at - 1], cell)))
}
