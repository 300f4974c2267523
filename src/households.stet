// Aligns the household rows of two entries by what they say, whatever order they were typed in.
import graph
import ./differences { Distance }
import ./entries { Row }
import ./fields { Cell }
import ./matching { Link, Matching }
import ./shifts

// Among alignments with equally many slips, the one that moves rows least wins.
const slip_cost = 1000

// Missing a row is one slip, however many answers it has.
const lone_row = Distance { slips: 1, answers: 1 }

pub fn align(first: [Row], second: [Row]) -> Matching {
  claim result.of_first.size == first.size and result.of_second.size == second.size

  var rows = Matching.new(first.size, second.size)
  for at in 0..min(first.size, second.size) {
    if are_same(first[at], second[at]) { rows.join(at, at) }
  }

  for at in matching.unmatched(rows.of_first) {
    for other, row in second {
      if rows.are_free(at, other) and are_same(first[at], row) { rows.join(at, other) }
    }
  }

  align_rest(edit rows, first, second)
  if both_look_spilled(first, second) and rows.are_free(0, 0) { rows.join(0, 0) }
  rows
}

fn both_look_spilled(first: [Row], second: [Row]) -> Bool {
  first.first()?.standing is some(:may_be_spill) and second.first()?.standing is some(:may_be_spill)
}

// The rows that are on their form's line.
pub const first_rows = Link { first: 0, second: 0 }

// Whether both clerks may have pushed answers into these rows, so that their agreeing shows
// nothing.
pub fn may_be_spill(first: [Row], second: [Row], link: Link) -> Bool {
  link == first_rows and both_look_spilled(first, second)
}

pub fn are_same(first: Row, second: Row) -> Bool { fields.agree(person(first), person(second)) }

fn person(row: Row) -> [Cell] {
  if row.realigned is some(cells) { cells } else { row.cells }
}

fn align_rest(edit rows: Matching, first: [Row], second: [Row]) {
  firsts = matching.unmatched(rows.of_first)
  seconds = matching.unmatched(rows.of_second)
  if firsts.is_empty() or seconds.is_empty() { return }

  unrelated = u32(slip_cost * (first[0].cells.size + 2))
  var costs = List<u32>()
  for at in firsts {
    for other in seconds {
      apart = differences.distance(person(first[at]), person(second[other]))
      moved = min((at - other).abs(), slip_cost - 1)
      costs.push(
        if could_be_one_row(apart) { u32(slip_cost * apart.slips + moved) } else { unrelated }
      )
    }
  }

  for at, choice in graph.min_cost_assignment(firsts.size, seconds.size, costs) {
    if choice is some(other) and costs[at * seconds.size + other] != unrelated {
      rows.join(firsts[at], seconds[other])
    }
  }
}

fn could_be_one_row(apart: Distance) -> Bool {
  apart.slips <= 1 or 2 * apart.slips <= apart.answers
}

pub fn distance(first: [Row], second: [Row]) -> Distance {
  var total = Distance {}
  for link in align(first, second).links() {
    total = total.plus(match (link.first, link.second) {
      (some(at), some(other)) => differences.distance(person(first[at]), person(second[other]))
      else => lone_row
    })
  }

  total
}
