// Goes through the answers on one paper, settles those that it can, and lists the rest.
import ./answers { Answer, Outcome }
import ./differences { Difference }
import ./entries { Clerk, Row }
import ./fields { Cell, Field }
import ./households
import ./incidents { Incident, Line }
import ./matching { Link }
import ./plausibility
import ./shifts { Run }

// `open` holds the incidents found so far that need a supervisor.
pub data Reviewer { open: List<Incident> = [] }

// A section as the clerks typed it: the form's own questions, or the household row at `row`.
pub data Section { fields: [Field], first: [Cell]?, second: [Cell]?, row: Text = "" }

pub fn Section.of_one(
  clerk: Clerk,
  columns: [Field],
  cells: [Cell],
  take row: Text = "",
) -> Section {
  match clerk {
    :first => Section { fields: columns, first: cells, second: none, row }
    :second => Section { fields: columns, first: none, second: cells, row }
  }
}

pub fn Section.line(self, at: Size) -> Line {
  Line { row: @row, field: @fields[at].name, first: shown(@first, at), second: shown(@second, at) }
}

pub fn line(field: Field, first: Cell, second: Cell) -> Line {
  Section { fields: [field], first: [first], second: [second] }.line(0)
}

pub fn Section.lines(self, start: Size, end: Size) -> List<Line> {
  List.filled_by(end - start, at => @line(start + at))
}

pub fn Section.whole_line(self) -> Line { Line { row: @row, field: "", first: "", second: "" } }

fn shown(cells: [Cell]?, at: Size) -> Text {
  typed = cells else return ""
  cell = typed[at]

  // A code for refused is shown too, since it may have slid from a field where it's an answer.
  if cell.answer is :refused and not cell.typed.equals_no_case_ascii("refused") {
    "{cell.typed} (refused)"
  } else {
    cell.answer.shown()
  }
}

// Reviews a section that both clerks typed.
pub fn Reviewer.compare(edit self, section: Section) -> List<Outcome> {
  (some(first), some(second)) = (section.first, section.second) else panic("both clerks typed it")
  ruled: List<Answer?> = List.filled(first.size, none)
  outcomes = fields.settle_section(first, second, ruled)
  known = outcomes.map(outcome => outcome.answer)
  for difference in differences.between(first, second) {
    suggestion = plausibility.suggest(section.fields, known, difference, first, second)
    lines = section.lines(difference.start, difference.end)
    @open.push(match difference.run {
      none => Incident { kind: :different_answers, lines, suggestion }
      some(run) => Incident {
        kind: :shifted_run,
        lines: [section.whole_line()] + lines,
        note: describe_run(run, lines, suggestion?.clerk),
        suggestion,
      }
    })
  }

  outcomes
}

// The entries alone can't say whether one clerk missed a field or the other jumped one, so this
// blames the clerk who isn't suggested, or else the early one.
fn describe_run(run: Run, lines: [Line], suggested: Clerk?) -> Text {
  (clerk, way, other) = if suggested == run.early {
    (run.early.other(), "later", run.early)
  } else {
    (run.early, "earlier", run.early.other())
  }

  names = lines.map(line => line.field).join(", ")
  distance = run.by.with_noun("field", "fields")
  "the {clerk.name} clerk's answers are {distance} {way} than the {other.name}'s, in {names}"
}

pub data Household { rows: List<List<Outcome>> = [], is_reordered: Bool = false }

// The rows come in the first clerk's order.
pub fn Reviewer.compare_households(
  edit self,
  columns: [Field],
  first: [Row],
  second: [Row],
) -> Household {
  aligned = households.align(first, second)
  var rows = List<List<Outcome>>()
  for link in aligned.links() {
    section = row_section(columns, first, second, link)
    if link.first is none or link.second is none {
      @review_lone_row(section)
    } else {
      rows.push(@compare(section))
    }
  }

  Household { rows, is_reordered: aligned.is_reordered() }
}

fn Reviewer.review_lone_row(edit self, section: Section) {
  clerk: Clerk = if section.first is none { :second } else { :first }
  @open.push(Incident {
    kind: :lone_row,
    lines: [section.whole_line()] + section.lines(0, section.fields.size),
    note: "only the {clerk.name} clerk typed this row",
  })
}

pub fn row_section(columns: [Field], first: [Row], second: [Row], link: Link) -> Section {
  row = match (link.first, link.second) {
    (some(a), some(b)) => {
      position = if a == b { "{a + 1}" } else { "{a + 1} in first, {b + 1} in second" }

      // The clerks may have the row in different places, so its first answer helps to find it.
      opening = first[a].cells[0].answer
      if opening is :value(value) and opening == second[b].cells[0].answer {
        "{position} ({columns[0].name} {value})"
      } else {
        position
      }
    }
    (some(a), none) => "{a + 1} in first"
    (none, some(b)) => "{b + 1} in second"
    (none, none) => panic("someone typed each row")
  }

  Section {
    fields: columns,
    first: cells_at(first, link.first),
    second: cells_at(second, link.second),
    row,
  }
}

fn cells_at(rows: [Row], position: Size?) -> [Cell]? { rows[try position].cells }
