// Goes through the answers on one paper, settles those that it can, and lists the rest.
import ./answers { Answer, Outcome }
import ./check_codes
import ./differences { Difference }
import ./entries { Clerk, Entry, Row }
import ./fields { Cell, Field }
import ./households
import ./incidents { Incident, Line }
import ./plausibility
import ./rulings { Rulings, Word }
import ./sections { Section }
import ./shifts { Run }

pub type Reviewer {
  rulings: read Rulings,
  fingerprints: (Str, Str),
  pub open: List<Incident> = [],               // The incidents so far that need a supervisor.
  pub readonly checks_ruled: List<Text> = [],  // The codes of the lines that had a ruling.
}

pub fn Reviewer.new(given: Rulings, first: read Entry?, second: read Entry?) -> Reviewer {
  Reviewer {
    rulings: given,
    fingerprints: (first?.fingerprint else "", second?.fingerprint else ""),
  }
}

fn Reviewer.new_line(edit self, row: Str, subject: [Str]) -> Line {
  check = check_codes.code([@fingerprints.0, @fingerprints.1, row, check_codes.code(subject)])
  ruling = @rulings.by_check.get(check)
  if ruling is not none { @checks_ruled.push(check) }
  Line { row, field: "", first: "", second: "", check, ruling }
}

// The line for all of a row or a form that only one clerk typed.
pub fn Reviewer.whole_line(edit self, section: Section) -> Line { @new_line(section.row, []) }

pub fn Reviewer.line(edit self, section: Section, at: Size) -> Line {
  field = section.fields[at].name
  Line {
    ..@new_line(section.row, [field]),
    field,
    first: sections.shown(section.first, at),
    second: sections.shown(section.second, at),
  }
}

pub fn Reviewer.lines(edit self, section: Section) -> List<Line> {
  List.filled_by(section.fields.size, at => @line(section, at))
}

// A difference, with a line for each of its fields, and one for the whole if it's a run.
data Listed { difference: Difference, whole: Line?, lines: List<Line> }

fn Reviewer.list_differences(edit self, section: Section) -> List<Listed> {
  (first, second) = section.both()
  differences.between(first, second).map(difference => {
    lines =
      List.filled_by(difference.end - difference.start, at => @line(section, difference.start + at))
    whole = difference.run.map(_ => @new_line(section.row, lines.map(line => line.field[..])))
    Listed { difference, whole, lines }
  })
}

// Reviews a section that both clerks typed.
pub fn Reviewer.compare(edit self, section: Section) -> List<Outcome> {
  @settle(section, @list_differences(section))
}

fn Reviewer.settle(edit self, section: Section, listed: [Listed]) -> List<Outcome> {
  (first, second) = section.both()
  outcomes = fields.settle_section(first, second, ruled_answers(section, listed))
  known = outcomes.map(outcome => outcome.answer)
  for Listed { difference, whole, lines } in listed {
    if outcomes[difference.start..difference.end].all(outcome => outcome.is_settled()) { continue }
    suggestion = plausibility.suggest(section.fields, known, difference, first, second)
    @open.push(match (difference.run, whole) {
      (some(run), some(heading)) => Incident {
        kind: :shifted_run,
        lines: [heading] + lines,
        note: describe_run(run, lines, suggestion?.clerk),
        suggestion,
      }
      else => Incident { kind: :different_answers, lines, suggestion }
    })
  }

  outcomes
}

pub fn own_ruling(section: Section, at: Size, line: Line) -> Answer? {
  (try line.ruling).answer(section.dispute(at))
}

// A ruling on one field outranks the ruling on its run.
fn ruled_answers(section: Section, listed: [Listed]) -> List<Answer?> {
  var ruled: List<Answer?> = List.filled(section.fields.size, none)
  for Listed { difference, whole, lines } in listed {
    var for_all: [Cell]? = none
    if whole?.ruling is some(ruling) {
      for_all = if ruling.one_of(:first, :second) is :first {
        section.first
      } else {
        section.second
      }
    }

    for offset, line in lines {
      at = difference.start + offset
      ruled[at] = own_ruling(section, at, line) else fields.answer_at(for_all, at)
    }
  }

  ruled
}

// The entries alone can't say whether one clerk missed a field or the other jumped one, so this
// blames the clerk who isn't suggested, or else the early one.
fn describe_run(run: Run, lines: [Line], suggested: Clerk?) -> Text {
  (clerk, way, other) = if suggested == run.early {
    (run.early.other(), "later", run.early)
  } else {
    (run.early, "earlier", run.early.other())
  }

  names = lines.map(line => line.field).join(", ")
  distance = run.by.with_noun("field", "fields")
  "the {clerk.name} clerk's answers are {distance} {way} than the {other.name}'s, in {names}"
}

pub data Household { rows: List<List<Outcome>> = [], is_reordered: Bool = false }

// The rows come in the first clerk's order.
pub fn Reviewer.compare_households(
  edit self,
  columns: [Field],
  first: [Row],
  second: [Row],
) -> Household {
  aligned = households.align(first, second)
  var rows = List<List<Outcome>>()
  for link in aligned.links() {
    if link.first is not none and link.second is not none {
      section = Section.of_row(columns, first, second, link)
      listed = @list_differences(section)
      if not is_ruled_apart(section, listed) {
        rows.push(@settle(section, listed))
        continue
      }
    }

    for half in link.halves() {
      if @review_lone_row(Section.of_row(columns, first, second, half)) is some(row) {
        rows.push(row)
      }
    }
  }

  Household { rows, is_reordered: aligned.is_reordered() }
}

// Whether a supervisor has said, on any line about its answers, that a section's two entries are of
// different rows or papers.
pub fn Reviewer.finds_separated(edit self, section: Section) -> Bool {
  is_ruled_apart(section, @list_differences(section))
}

fn is_ruled_apart(section: Section, listed: [Listed]) -> Bool {
  for Listed { difference, whole, lines } in listed {
    if whole?.ruling?.word() is some(:separate) { return true }
    for offset, line in lines {
      ruling = line.ruling else continue
      if ruling.word_in(section.dispute(difference.start + offset)) is some(:separate) {
        return true
      }
    }
  }

  false
}

// The row's outcomes, if a supervisor has ruled that it be kept.
fn Reviewer.review_lone_row(edit self, section: Section) -> List<Outcome>? {
  whole = @whole_line(section)
  lines = @lines(section)
  if whole.ruling is some(ruling) {
    return if ruling.one_of(:keep, :drop) is :keep { keep(section, lines) } else { none }
  }

  clerk: Clerk = if section.first is none { :second } else { :first }
  note = "only the {clerk.name} clerk typed this row"
  @open.push(Incident { kind: :lone_row, lines: [whole] + lines, note })
  none
}

// To keep what one clerk typed is to rule for each of its answers that has no ruling of its own.
pub fn keep(section: Section, lines: [Line]) -> List<Outcome> {
  typed = section.first else section.second
  var ruled = List<Answer?>()
  for at, line in lines {
    ruled.push(own_ruling(section, at, line) else fields.answer_at(typed, at))
  }

  fields.settle_section(section.first, section.second, ruled)
}
