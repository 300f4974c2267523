// The part of a paper that's compared as a unit, and how it's shown on the checking list.
import ./differences { Gap }
import ./entries { Row }
import ./fields { Cell, Field }
import ./matching { Link }
import ./rulings { Dispute }

// A section as the clerks typed it: the form's own questions, or the household row at `row`.
pub data Section {
  fields: [Field],
  first: [Cell]?,
  second: [Cell]?,
  row: Text = "",
  gap: Gap? = none,

  // Its place among the paper's sections: the form's own, then the first clerk's rows, and then
  // those that only the second clerk typed.
  rank: Int = 0,
}

pub fn Section.of_row(columns: [Field], first: [Row], second: [Row], link: Link) -> Section {
  claim identical(result.fields, columns)
  claim if link.first is some(at) { result.first == first[at].cells } else { result.first is none }
  claim if link.second is some(at) {
    result.second == second[at].cells
  } else {
    result.second is none
  }

  (row, rank): (Text, Int) = match (link.first, link.second) {
    (some(a), some(b)) => (label_of_pair(columns, first, second, a, b), 1 + a)
    (some(a), none) => ("{a + 1} in first", 1 + a)
    (none, some(b)) => ("{b + 1} in second", 1 + first.size + b)
    (none, none) => panic("someone typed each row")
  }

  Section {
    fields: columns,
    first: cells_at(first, link.first),
    second: cells_at(second, link.second),
    row,
    rank,
  }
}

fn label_of_pair(columns: [Field], first: [Row], second: [Row], a: Size, b: Size) -> Text {
  position = if a == b { "{a + 1}" } else { "{a + 1} in first, {b + 1} in second" }

  // The clerks may have the row in different places, so its first answer helps to find it.
  opening = first[a].cells[0].answer
  if opening is :value(value) and opening == second[b].cells[0].answer {
    "{position} ({columns[0].name} {value})"
  } else {
    position
  }
}

fn cells_at(rows: [Row], position: Size?) -> [Cell]? { rows[try position].cells }

pub fn Section.both(self) -> ([Cell], [Cell]) {
  (some(first), some(second)) = (@first, @second) else panic("both clerks typed it")
  (first, second)
}

pub fn Section.dispute(self, at: Size) -> Dispute {
  Dispute {
    field: @fields[at],
    first: fields.answer_at(@first, at),
    second: fields.answer_at(@second, at),
  }
}

pub fn shown(cells: [Cell]?, at: Size) -> Text {
  typed = cells else return ""
  cell = typed[at]

  // A code for refused is shown too, since it may have slid from a field where it's an answer.
  if cell.answer is :refused and not cell.typed.equals_no_case_ascii("refused") {
    "{cell.typed} (refused)"
  } else {
    cell.answer.shown()
  }
}
