// The data files. They're for a statistics program, so each value is written exactly.
import csv
import ./answers { Outcome }
import ./codebook { Codebook }
import ./papers { Paper }

pub fn forms_csv(book: Codebook, reviewed: [Paper]) -> Text {
  var out = csv.Writer.for_programs(',', line_ending: :lf)
  for name in ["bundle", "form", "status"] { out.write_cell(name) }
  for field in book.questions { out.write_cell(field.name) }
  out.end_row()

  for paper in reviewed {
    if not paper.is_identified { continue }
    write_outcomes(edit out, [paper.bundle, paper.number])
    out.write_cell(if paper.open.is_empty() { "complete" } else { "open" })
    write_outcomes(edit out, paper.answers)
    out.end_row()
  }

  out.take_text()
}

pub fn household_csv(book: Codebook, reviewed: [Paper]) -> Text {
  var out = csv.Writer.for_programs(',', line_ending: :lf)
  out.write_cell("form")
  for field in book.household { out.write_cell(field.name) }
  out.end_row()

  for paper in reviewed {
    if not paper.is_identified { continue }
    for row in paper.household.rows {
      // Ruling each of a row's answers blank is how a supervisor takes it out.
      if row.outcomes.all(outcome => outcome.answer is some(:blank)) { continue }
      write_outcomes(edit out, [paper.number])
      write_outcomes(edit out, row.outcomes)
      out.end_row()
    }
  }

  out.take_text()
}

fn write_outcomes(edit out: csv.Writer, outcomes: [Outcome]) {
  for outcome in outcomes { out.write_cell(outcome.data_text()) }
}
