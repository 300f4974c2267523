// Queries the answers in the data that the codebook rules out. It comes after all rulings, and only
// adds incidents.
import ./answers { Answer, Outcome }
import ./dockets { Docket }
import ./entry_pairs { EntryPair }
import ./faults { Fault }
import ./incidents { Incident, Line }
import ./papers { Paper }
import ./rules { Inputs }
import ./sections { Section }

pub fn validate(inputs: Inputs, take reviewed: List<Paper>) -> List<Paper> {
  claim result.size == (old reviewed).size
  claim every at, paper in result { rules.is_validated(inputs, (old reviewed)[at], paper) }

  for edit paper in reviewed { validate_paper(inputs, edit paper) }

  reviewed
}

pub fn fault_count(validated: [Paper]) -> Int {
  validated.sum(
    paper => paper.open.sum(incident => incident.lines.count(line => line.fault is not none))
  )
}

fn validate_paper(inputs: Inputs, edit paper: Paper) {
  claim rules.is_validated(inputs, old paper, paper)

  if not paper.is_identified { return }
  pair = EntryPair.of_link(inputs.book, inputs.first, inputs.second, paper.link)
  docket = Docket.new(inputs.rulings, pair.first, pair.second)
  questions = pair.questions()
  spec known = rules.evidence(inputs, paper.link)
  prove identical(known.docket, docket) and identical(known.questions, questions)

  var found = List<Incident>()
  if query(docket, questions, paper.answers, paper.open) is some(incident) { found.push(incident) }
  for done, member in paper.household.rows {
    invariant every row in paper.household.rows[..done] {
      if rules.has_answers(row) {
        rules.is_queried(docket, known.roster.section(row.link), row.outcomes, paper.open, found)
      }
    }

    invariant every incident in found { rules.is_called_for(known, paper, incident) }

    if member.is_blank() { continue }
    row = pair.row(member.link)
    if query(docket, row, member.outcomes, paper.open) is some(incident) { found.push(incident) }
  }

  insert_in_order(edit paper.open, found)
}

// The section's incident against the codebook, if any of its answers is at fault.
fn query(docket: Docket, section: Section, outcomes: [Outcome], open: [Incident]) -> Incident? {
  require outcomes.size == section.fields.size
  claim match result {
    some(incident) => rules.is_query(docket, section, outcomes, open, incident)
    none => not rules.has_fault(docket, section, outcomes, open)
  }

  known = known_answers(section, outcomes, open)
  found = faults.of_section(section.fields, known)
  if found.all(fault => fault is none) { return none }

  var lines = List<Line>()
  for at, fault in found {
    invariant rules.are_query_lines(docket, section, outcomes, open, at, lines)
    invariant lines.any(line => line.fault is not none)
      == any earlier in 0..at { rules.is_at_fault(docket, section, outcomes, open, earlier) }

    if is_listed(open, section, at) { continue }
    lines.push(query_line(docket, section, at, known[at], fault))
  }

  if lines.all(line => line.fault is none) { return none }
  Incident { kind: :against_codebook, lines, rank: section.rank }
}

// An answer that another incident lists counts as unsettled.
fn known_answers(section: Section, outcomes: [Outcome], open: [Incident]) -> List<Answer?> {
  claim result == rules.known_answers(section, outcomes, open)

  List.filled_by(outcomes.size, at => if is_listed(open, section, at) {
    none
  } else {
    outcomes[at].answer
  })
}

fn is_listed(open: [Incident], section: Section, at: Size) -> Bool {
  claim result == rules.is_named(open, section, at)

  name = section.fields[at].name
  open.any(incident => incident.lines.any(line => line.row == section.row and line.field == name))
}

fn query_line(docket: Docket, section: Section, at: Size, known: Answer?, fault: Fault?) -> Line {
  claim dockets.is_field_line(docket, section, at, result)
  claim (result.fault is not none)
    == (known is not none and fault is not none and not rules.has_own_ruling(docket, section, at))

  var line = docket.line(section, at)

  // An answer with a ruling on its own line was read off the paper.
  if line.ruling is none and (known, fault) is (some(answer), some(reason)) {
    line.fault = describe(line.field, answer, reason)
  }

  line
}

fn describe(field: Str, answer: Answer, fault: Fault) -> Text {
  match fault {
    :not_allowed(value) => "{field} is {value}, which the codebook doesn't allow"
    :unanswered => "{field} is blank, but it was asked"
    :not_skipped(cause) => "{field} is {answer.shown()}, but should be skipped because {cause}"
  }
}

// Each goes after the incidents on its own section, and those on earlier ones.
fn insert_in_order(edit open: List<Incident>, take found: List<Incident>) {
  claim is_permutation(open, old open + old found)

  for incident in take found {
    last = open.find_last_where(other => other.rank <= incident.rank)
    open.insert(last.map(at => at + 1) else 0, incident)
  }
}
