// The data files. They're for a statistics program, so each value is written exactly.
import csv
import ./answers { Outcome, refusal_marker }
import ./codebook { Codebook }
import ./papers { Paper }
import ./reviews { Member }
import ./rules

pub fn forms_csv(book: Codebook, reviewed: [Paper], refused_as: Str = refusal_marker) -> Text {
  // Each line is of a form that isn't held back, and has that form's own outcomes in order.
  claim before write_line(_, cells) {
    any paper in reviewed {
      paper.is_identified and is_form_line(paper, refused_as, cells)
    }
  }

  claim write_line.calls.size == reviewed.count(paper => paper.is_identified)

  var out = csv.Writer.for_programs(',', line_ending: :lf)
  out.write_row(["bundle", "form", "status"] + book.questions.map(field => field.name))
  for done, paper in reviewed {
    invariant write_line.calls.size == reviewed[..done].count(earlier => earlier.is_identified)

    if paper.is_identified { write_line(edit out, form_line(paper, refused_as)) }
  }

  out.take_text()
}

fn form_line(paper: Paper, refused_as: Str) -> List<Text> {
  claim is_form_line(paper, refused_as, result)

  status = if paper.open.is_empty() { "complete" } else { "open" }
  [paper.bundle.data_text(refused_as), paper.number.data_text(refused_as), status]
    + texts(paper.answers, refused_as)
}

spec fn is_form_line(paper: Paper, refused_as: Str, cells: [Text]) -> Bool {
  cells.size >= 3
    and cells[0] == paper.bundle.data_text(refused_as)
    and cells[1] == paper.number.data_text(refused_as)
    and (cells[2] == "complete") == paper.open.is_empty()
    and are_texts(paper.answers, refused_as, cells[3..])
}

pub fn household_csv(book: Codebook, reviewed: [Paper], refused_as: Str = refusal_marker) -> Text {
  // Each line is of a row of a form that isn't held back, under that form's number.
  claim before write_line(_, cells) {
    any paper in reviewed {
      paper.is_identified
        and any row in paper.household.rows { is_row_line(paper, row, refused_as, cells) }
    }
  }

  claim write_line.calls.size == reviewed.sum(paper => row_count(paper))

  var out = csv.Writer.for_programs(',', line_ending: :lf)
  out.write_row(["form"] + book.household.map(field => field.name))
  for done, paper in reviewed {
    spec written = reviewed[..done].sum(earlier => row_count(earlier))

    invariant write_line.calls.size == written

    if not paper.is_identified { continue }
    for at, row in paper.household.rows {
      invariant write_line.calls.size
        == written + paper.household.rows[..at].count(earlier => rules.has_answers(earlier))

      if row.is_blank() { continue }
      write_line(edit out, row_line(paper, row, refused_as))
    }
  }

  out.take_text()
}

spec fn row_count(paper: Paper) -> Int {
  if paper.is_identified { paper.household.rows.count(row => rules.has_answers(row)) } else { 0 }
}

fn row_line(paper: Paper, row: Member, refused_as: Str) -> List<Text> {
  claim is_row_line(paper, row, refused_as, result)

  [paper.number.data_text(refused_as)] + texts(row.outcomes, refused_as)
}

spec fn is_row_line(paper: Paper, row: Member, refused_as: Str, cells: [Text]) -> Bool {
  cells.size >= 1
    and cells[0] == paper.number.data_text(refused_as)
    and are_texts(row.outcomes, refused_as, cells[1..])
}

fn texts(outcomes: [Outcome], refused_as: Str) -> List<Text> {
  claim are_texts(outcomes, refused_as, result)

  outcomes.map(outcome => outcome.data_text(refused_as))
}

spec fn are_texts(outcomes: [Outcome], refused_as: Str, cells: [Text]) -> Bool {
  cells.size == outcomes.size
    and every at, outcome in outcomes { cells[at] == outcome.data_text(refused_as) }
}

// Every line but the header goes through here, so that claims can name it.
fn write_line(edit out: csv.Writer, cells: [Text]) { out.write_row(cells) }
