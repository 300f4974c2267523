// Queries the answers in the data that the codebook rules out. It comes after all rulings, and only
// adds incidents.
import ./answers { Answer, Outcome }
import ./dockets { Docket }
import ./entries { Clerk, Entry }
import ./faults { Fault }
import ./incidents { Incident, Line }
import ./papers { Paper }
import ./quotes
import ./reviews { Member }
import ./rules { Inputs, Roster }
import ./sections { Section }

pub fn validate(inputs: Inputs, take reviewed: List<Paper>) -> List<Paper> {
  for edit paper in reviewed {
    if paper.is_identified { validate_paper(inputs, edit paper) }
  }

  reviewed
}

pub fn fault_count(validated: [Paper]) -> Int {
  validated.sum(
    paper => paper.open.sum(incident => incident.lines.count(line => line.fault is not none))
  )
}

fn validate_paper(inputs: Inputs, edit paper: Paper) {
  (first, second) =
    (entry_at(inputs.first, paper.link.first), entry_at(inputs.second, paper.link.second))
  docket = Docket.new(inputs.rulings, first, second)
  questions = Section { fields: inputs.book.questions, first: first?.cells, second: second?.cells }
  roster = Roster {
    docket,
    columns: inputs.book.household,
    first: first?.rows else [],
    second: second?.rows else [],
  }

  var found = List<Incident>()
  if query(docket, questions, paper.answers, paper.open) is some(incident) { found.push(incident) }
  for member in paper.household.rows {
    if member.is_blank() { continue }
    row = Section.of_row(roster.columns, roster.first, roster.second, member.link)
    if query(docket, row, member.outcomes, paper.open) is some(incident) { found.push(incident) }
  }

  if found.is_empty() { return }
  places = places_of_rows(roster, paper.household.rows)
  for incident in take found {
    own = place(places, incident)
    last = paper.open.find_last_where(other => place(places, other) <= own)
    paper.open.insert(last.map(at => at + 1) else 0, incident)
  }
}

fn entry_at(all: [Entry], position: Size?) -> read Entry? { all[try position] }

// The section's incident against the codebook, if any of its answers is at fault.
fn query(docket: Docket, section: Section, outcomes: [Outcome], open: [Incident]) -> Incident? {
  are_listed = section.fields.map(field => is_listed(open, section.row, field.name))
  known: List<Answer?> =
    List.filled_by(outcomes.size, at => if are_listed[at] { none } else { outcomes[at].answer })
  found = faults.of_section(section.fields, known)
  if found.all(fault => fault is none) { return none }

  var lines = List<Line>()
  for at, fault in found {
    if are_listed[at] { continue }
    var line = docket.line(section, at)

    // An answer with a ruling on its own line was read off the paper.
    if line.ruling is none and (fault, known[at]) is (some(reason), some(answer)) {
      line.fault = describe(line.field, answer, reason)
    }

    lines.push(line)
  }

  if lines.all(line => line.fault is none) { return none }
  Incident { kind: :against_codebook, lines }
}

fn is_listed(open: [Incident], row: Str, field: Str) -> Bool {
  open.any(incident => incident.lines.any(line => line.row == row and line.field == field))
}

fn describe(field: Str, answer: Answer, fault: Fault) -> Text {
  match fault {
    :not_allowed(value) => "{field} is {value}, which the codebook doesn't allow"
    :unanswered => "{field} is blank, but it was asked"
    :not_skipped(cause) => "{field} is {answer.shown()}, but should be skipped because {cause}"
  }
}

// The order of a paper's sections, by the `row` of their lines: the questions, the first clerk's
// rows, and then those that only the second clerk typed.
fn places_of_rows(roster: Roster, members: [Member]) -> Map<Text, Size> {
  var places = Map<Text, Size>()
  places[""] = 0
  for clerk in Clerk.all {
    for at in 0..if clerk == :first { roster.first.size } else { roster.second.size } {
      link = quotes.link_of(members, clerk, at)
      row = Section.of_row(roster.columns, roster.first, roster.second, link).row
      _ = places.get_or_insert(row, places.size)
    }
  }

  places
}

fn place(places: Map<Text, Size>, incident: Incident) -> Size {
  places.get(incident.lines[0].row) else panic("an incident is about a section of its paper")
}
