// Made-up papers for the sample survey, and the slips that a clerk makes in typing them.
import random { Rng }
import ./entries
import ./incidents { Line }
import ./matching { Link }
import ./samples

// `identity` is the bundle and the number.
pub data Form { identity: List<Text>, answers: List<Text>, rows: List<List<Text>> }

pub fn pick(edit rng: Rng, choices: Str) -> Text {
  rng.choice(choices.split('|').list()) else panic("a choice")
}

pub fn make_form(edit rng: Rng, serial: Int) -> Form {
  treats = pick(edit rng, "0|1|1|refused")
  toilet = pick(edit rng, "0|1|2|3|6")
  Form {
    identity: ["B{8 + serial / 4}", "{100 + serial}"],
    answers: [
      pick(edit rng, "Ahero|Awasi"),
      pick(edit rng, "piped|well|river|rain"),
      "{rng.below(241)}",
      treats,
      if treats == "1" { pick(edit rng, "1|2|3|4|5") } else { "" },
      toilet,
      if toilet == "0" { "" } else { pick(edit rng, "|0|1|2|refused") },
    ],
    rows: List.filled_by(1 + rng.below(4), at => {
      sick = pick(edit rng, "0|1")
      days: Text = if sick == "1" { "{1 + rng.below(14)}" } else { "" }
      ["P{serial}-{at}", pick(edit rng, "F|M"), "{rng.below(90)}", sick, days]
    }),
  }
}

pub fn slip(edit rng: Rng, edit cells: List<Text>) {
  at = rng.below(cells.size)
  match rng.below(3) {
    0 => cells[at] = pick(edit rng, "|0|refused|1|77")
    1 => {
      cells.remove(at)
      cells.push("")
    }
    else => {
      cells.insert(at, "")
      cells.truncate(cells.size - 1)
    }
  }
}

// The cells of a line after one slip at `at`, and where the first that moved came from and went to.
pub data Slipped { cells: List<Text>, from: Size, to: Size }

// Each way to miss, jump or type again up to three fields at `at`, and then type on to the end.
pub fn slips_at(cells: [Text], at: Size) -> List<Slipped> {
  var found = List<Slipped>()
  for size in 1..=3 {
    var extras: List<List<Text>> = [List.filled(size, Text(""))]
    if size <= at { extras.push(copy cells[at - size..at]) }
    if at > 0 { extras.push(List.filled(size, cells[at - 1])) }
    for extra in extras {
      found.push(Slipped { cells: cells[..at] + extra + cells[at..], from: at, to: at + size })
    }

    if at + size <= cells.size {
      found.push(Slipped { cells: cells[..at] + cells[at + size..], from: at + size, to: at })
    }
  }

  found
}

// Whether an answer that moved is in a column that `is_in_section` accepts, before and after.
pub fn Slipped.keeps_an_answer(self, is_in_section: fn(Int) -> Bool) -> Bool {
  for offset, cell in @cells[@to..] {
    if not cell.is_empty() and is_in_section(@from + offset) and is_in_section(@to + offset) {
      return true
    }
  }

  false
}

fn typed_lines(forms: [Form]) -> List<Text> {
  forms.flat_map(form => {
    heading: List<Text> = [(form.identity + form.answers).join(",")]
    heading + form.rows.map(row => "+{row.join(",")}")
  })
}

pub fn typed(forms: [Form]) -> List<entries.Entry> {
  samples.typed(typed_lines(forms).map(line => line[..]))
}

pub fn as_file(forms: [Form]) -> Text { samples.file(typed_lines(forms).map(line => line[..])) }

pub fn as_data(cells: [Text]) -> Text { cells.join(",").replace("refused", "#refused") }

// The lines that forms.csv should have for these papers once all is settled.
pub fn forms_on(truth: [Form]) -> List<Text> {
  truth.map(form => "{as_data(form.identity)},complete,{as_data(form.answers)}")
}

// The same for household.csv.
pub fn people_on(truth: [Form]) -> List<Text> {
  truth.flat_map(form => form.rows.map(row => "{form.identity[1]},{as_data(row)}"))
}

// Whether a line of the final data says nothing that the paper doesn't.
pub fn is_part_of(line: Str, on_paper: Str) -> Bool {
  (cells, true_cells) = (line.split(',').list(), on_paper.split(',').list())
  cells.size == true_cells.size
    and every at in 0..cells.size { cells[at] == "#unsettled" or cells[at] == true_cells[at] }
}

// Reads a line's row as a supervisor does: "2", "2 in second" or "1 in first, 2 in second".
pub fn rows_named(line: Line) -> Link {
  label = line.row.cut_text(" (").0
  positions = label.words().filter_map(word => Size.of((try word.to_int()) - 1))
  Link {
    first: if label.contains("in second") and positions.size == 1 {
      none
    } else {
      positions.first()
    },
    second: if label.ends_with("in first") { none } else { positions.last() },
  }
}
