// What has to be true of a reviewed paper, in terms of what the clerks typed and the supervisors
// ruled. These are only for claims, and say nothing of how a paper is reviewed.
part proofs/rules

import ./answers { Answer, Outcome }
import ./codebook { Codebook }
import ./differences { Difference, Gap }
import ./dockets { Docket }
import ./entries { Clerk, Entry, Row }
import ./faults
import ./fields { Cell, Field }
import ./households
import ./incidents { Incident, Line }
import ./matching { Link }
import ./papers { Paper }
import ./reviews { Member }
import ./rulings { Dispute, Rulings, Word }
import ./sections { Section }

// All that a run is given.
pub data Inputs { book: read Codebook, first: [Entry], second: [Entry], rulings: read Rulings }

// A paper's two entries, either of which may be missing, and the rulings on just those.
pub spec data Evidence { docket: Docket, identity: Section, questions: Section, roster: Roster }

pub spec fn evidence(inputs: Inputs, link: Link) -> Evidence {
  book = inputs.book
  (first, second) = (entry_at(inputs.first, link.first), entry_at(inputs.second, link.second))
  docket = Docket {
    rulings: inputs.rulings,
    fingerprints: (first?.fingerprint else "", second?.fingerprint else ""),
  }

  Evidence {
    docket,
    identity: Section {
      fields: [book.bundle, book.number],
      first: identity_of(first),
      second: identity_of(second),
    },
    questions: Section {
      fields: book.questions,
      first: first?.cells,
      second: second?.cells,
      gap: gap_of(first, second),
    },
    roster: Roster {
      docket,
      columns: book.household,
      first: first?.rows else [],
      second: second?.rows else [],
    },
  }
}

spec fn entry_at(all: [Entry], position: Size?) -> Entry? { all.get(try position) }

spec fn gap_of(first: Entry?, second: Entry?) -> Gap? { entries.gap(try first, try second) }

spec fn identity_of(entry: Entry?) -> [Cell]? {
  Entry { bundle, number, .. } = try entry
  [bundle, number]
}

// Every outcome of the paper's comes from its own entries and the rulings on them.
pub spec fn is_faithful(inputs: Inputs, paper: Paper) -> Bool {
  opaque
  Evidence { docket, identity, questions, roster } = evidence(inputs, paper.link)
  are_outcomes(docket, identity, [paper.bundle, paper.number])
    and are_outcomes(docket, questions, paper.answers)
    and are_members(roster, paper.household.rows)
}

// Nothing of the paper has gone missing. It's either waiting to be kept or dropped, with all of it
// on the checking list, or else each of its gaps is there, and so is its number if it's held back.
pub spec fn is_accounted_for(inputs: Inputs, paper: Paper) -> Bool {
  opaque
  known = evidence(inputs, paper.link)
  dockets.is_field_line(known.docket, known.identity, papers.number_at, paper.number_line)
    and (paper.is_identified
      or is_listed(known.docket, known.identity, papers.number_at, paper.open))
    and if is_waiting(known) {
      not paper.is_identified and lists_whole_form(known, paper.open)
    } else {
      is_faithful(inputs, paper) and lists_gaps_of(known, paper, paper.open)
    }
}

// Only one clerk typed the form, and nobody has ruled on whether to keep it.
pub spec fn is_waiting(known: Evidence) -> Bool {
  is_lone(known) and dockets.ruling_on(known.docket, "", []) is none
}

pub spec fn is_lone(known: Evidence) -> Bool {
  known.identity.first is none or known.identity.second is none
}

pub spec fn lists_whole_form(known: Evidence, open: [Incident]) -> Bool {
  opaque
  Evidence { docket, identity, questions, roster } = known
  has_heading(docket, "", open)
    and lists_all(docket, identity, open)
    and lists_all(docket, questions, open)
    and every clerk: Clerk {
      every at: Size {
        if at < roster.size(clerk) {
          lists_all(docket, roster.section(Link.of_one(clerk, at)), open)
        }
      }
    }
}

pub spec fn lists_gaps_of(known: Evidence, paper: Paper, open: [Incident]) -> Bool {
  Evidence { docket, identity, questions, roster } = known
  (paper.bundle.answer is not none or is_listed(docket, identity, papers.bundle_at, open))
    and lists_gaps(docket, questions, paper.answers, open)
    and accounts_for_rows(roster, paper.household.rows, open)
}

// A supervisor wrote `drop` on the paper's number, or on all of a form that one clerk typed.
pub spec fn is_ruled_dropped(inputs: Inputs, link: Link) -> Bool {
  opaque
  known = evidence(inputs, link)
  dockets.ruling_on(known.docket, "", [inputs.book.number])?.word() is some(:drop)
    or (is_lone(known) and is_whole_ruled(known.docket, "", :drop))
}

// What the review of one paper has to give.
pub spec fn is_reviewed(inputs: Inputs, paper: Paper) -> Bool {
  (not paper.is_identified or paper.number.answer is some(:value(_)))
    and if paper.is_dropped {
      is_ruled_dropped(inputs, paper.link)
    } else {
      is_accounted_for(inputs, paper)
    }
}

// A row that may be answers which both clerks pushed along is only a member if it was kept.
pub spec fn are_members(roster: Roster, members: [Member]) -> Bool {
  every member in members {
    row = roster.section(member.link)
    are_outcomes(roster.docket, row, member.outcomes)
      and if roster.may_be_spill(member.link) { is_whole_ruled(roster.docket, row.row, :keep) }
  }
}

// Each outcome is what a supervisor ruled, or else what both clerks typed.
pub spec fn are_outcomes(docket: Docket, section: Section, outcomes: [Outcome]) -> Bool {
  opaque
  outcomes.size == section.fields.size
    and every at, outcome in outcomes { is_outcome(docket, section, at, outcome.answer) }
}

// A ruling on a field's line decides it, and otherwise it can't be unsettled if the clerks agree.
pub spec fn is_outcome(docket: Docket, section: Section, at: Int, outcome: Answer?) -> Bool {
  opaque
  if outcome is some(answer) and is_ruled(docket, section, at, answer) { return true }
  if has_own_ruling(docket, section, at) { return false }
  if is_agreed(section, at) { outcome == typed(section.first, at) } else { outcome is none }
}

pub spec fn typed(cells: [Cell]?, at: Int) -> Answer? { (try cells).get(at)?.answer }

pub spec fn is_agreed(section: Section, at: Int) -> Bool {
  typed(section.first, at) is not none and typed(section.first, at) == typed(section.second, at)
}

pub spec fn has_own_ruling(docket: Docket, section: Section, at: Int) -> Bool {
  0 <= at < section.fields.size
    and dockets.ruling_on(docket, section.row, section.fields[at..at + 1]) is not none
}

// Whether a supervisor ruled for this answer: on the field's own line, or else on a run that it's
// in, or by keeping what only one clerk typed.
pub spec fn is_ruled(docket: Docket, section: Section, at: Int, answer: Answer) -> Bool {
  if not 0 <= at < section.fields.size { return false }
  (first, second) = (typed(section.first, at), typed(section.second, at))
  if dockets.ruling_on(docket, section.row, section.fields[at..at + 1]) is some(ruling) {
    return rulings.means(ruling, Dispute { field: section.fields[at], first, second }, answer)
  }

  (first == answer and is_in_run_ruled(docket, section, at, :first))
    or (second == answer and is_in_run_ruled(docket, section, at, :second))
    or ((first else second) == answer and is_kept(docket, section))
}

pub spec fn is_in_run_ruled(docket: Docket, section: Section, at: Int, word: Word) -> Bool {
  0 <= at and any start in 0..=at {
    any end in at + 1..=section.fields.size {
      dockets.ruling_on(docket, section.row, section.fields[start..end])?.word() == word
    }
  }
}

// A row is kept by itself, or with all of its form.
pub spec fn is_kept(docket: Docket, section: Section) -> Bool {
  (section.first is none or section.second is none)
    and (is_whole_ruled(docket, section.row, :keep) or is_whole_ruled(docket, "", :keep))
}

pub spec fn is_whole_ruled(docket: Docket, row: Str, word: Word) -> Bool {
  dockets.ruling_on(docket, row, [])?.word() == word
}

// Each field that's unsettled is on the checking list, in an incident with all of its run.
pub spec fn lists_gaps(
  docket: Docket,
  section: Section,
  outcomes: [Outcome],
  open: [Incident],
) -> Bool {
  opaque
  (every at, outcome in outcomes {
    outcome.answer is not none or is_listed(docket, section, at, open)
  }) and lists_differences(docket, section, differences_in(section), outcomes, open)
}

pub spec fn lists_differences(
  docket: Docket,
  section: Section,
  found: [Difference],
  outcomes: [Outcome],
  open: [Incident],
) -> Bool {
  every difference in found {
    if is_unsettled(difference, outcomes) {
      any incident in open { is_incident_for(docket, section, difference, incident) }
    }
  }
}

pub spec fn is_listed(docket: Docket, section: Section, at: Int, open: [Incident]) -> Bool {
  any incident in open {
    any line in incident.lines { dockets.is_field_line(docket, section, at, line) }
  }
}

pub spec fn differences_in(section: Section) -> [Difference] {
  (some(first), some(second)) = (section.first, section.second) else return []
  if first.size == second.size { differences.across(first, second, section.gap) } else { [] }
}

pub spec fn is_unsettled(difference: Difference, outcomes: [Outcome]) -> Bool {
  any at, outcome in outcomes {
    difference.start <= at < difference.end and outcome.answer is none
  }
}

// A run has a line for the whole, and then one for each of its fields.
pub spec fn is_incident_for(
  docket: Docket,
  section: Section,
  difference: Difference,
  incident: Incident,
) -> Bool {
  Difference { start, end, run } = difference
  if run is none {
    return incident.kind is :different_answers
      and dockets.are_field_lines(docket, section, start, end, incident.lines)
  }

  incident.kind is :shifted_run
    and start < end <= section.fields.size
    and incident.lines.size > 0
    and dockets.is_line_on(docket, section.row, section.fields[start..end], incident.lines[0])
    and dockets.are_field_lines(docket, section, start, end, incident.lines[1..])
}

// A paper's household, as each clerk typed it.
pub data Roster { docket: Docket, columns: [Field], first: [Row], second: [Row] }

pub spec fn Roster.section(self, link: Link) -> Section {
  Section.of_row(@columns, @first, @second, link)
}

pub spec fn Roster.size(self, clerk: Clerk) -> Int {
  if clerk == :first { @first.size } else { @second.size }
}

pub spec fn Roster.may_be_spill(self, link: Link) -> Bool {
  households.may_be_spill(@first, @second, link)
}

// Nothing of the household has gone missing, or is there twice.
pub spec fn accounts_for_rows(roster: Roster, members: [Member], open: [Incident]) -> Bool {
  opaque
  lists_gaps_in(roster, members, open) and every clerk: Clerk {
    every at: Size {
      if at < roster.size(clerk) { accounts_for_row(roster, clerk, at, members, open) }
    }
  }
}

pub spec fn lists_gaps_in(roster: Roster, members: [Member], open: [Incident]) -> Bool {
  every member in members {
    lists_gaps(roster.docket, roster.section(member.link), member.outcomes, open)
  }
}

pub spec fn accounts_for_row(
  roster: Roster,
  clerk: Clerk,
  at: Size,
  members: [Member],
  open: [Incident],
) -> Bool {
  uses(members, clerk, at) == 1
    or (uses(members, clerk, at) == 0
      and (is_set_aside(roster.docket, roster.section(Link.of_one(clerk, at)), open)
        or (at == 0
          and roster.may_be_spill(households.first_rows)
          and is_set_aside(roster.docket, roster.section(households.first_rows), open))))
}

pub spec fn uses(members: [Member], clerk: Clerk, at: Size) -> Int {
  members.count(member => member.link.position(clerk) == at)
}

// A supervisor has dropped the row, or else all of it is on the checking list.
pub spec fn is_set_aside(docket: Docket, row: Section, open: [Incident]) -> Bool {
  opaque
  is_whole_ruled(docket, row.row, :drop)
    or (has_heading(docket, row.row, open) and lists_all(docket, row, open))
}

pub spec fn has_heading(docket: Docket, row: Str, open: [Incident]) -> Bool {
  any incident in open {
    incident.lines.first() is some(line) and dockets.is_line_on(docket, row, [], line)
  }
}

pub spec fn lists_all(docket: Docket, section: Section, open: [Incident]) -> Bool {
  every at in 0..section.fields.size { is_listed(docket, section, at, open) }
}

pub spec fn includes(later: [Incident], earlier: [Incident]) -> Bool {
  every incident in earlier { later.has(incident) }
}

// Validating adds an incident for each section in the data that has an answer at fault, and does
// nothing else.
pub spec fn is_validated(inputs: Inputs, before: Paper, after: Paper) -> Bool {
  identical(after, Paper { ..before, open: after.open })
    and if before.is_identified {
      includes(after.open, before.open)
        and queries_faults(evidence(inputs, before.link), before, after.open)
        and every incident in after.open {
          before.open.has(incident)
            or is_called_for(evidence(inputs, before.link), before, incident)
        }
    } else {
      identical(after, before)
    }
}

pub spec fn queries_faults(known: Evidence, paper: Paper, open: [Incident]) -> Bool {
  is_queried(known.docket, known.questions, paper.answers, paper.open, open)
    and every row in paper.household.rows {
      if has_answers(row) {
        is_queried(known.docket, known.roster.section(row.link), row.outcomes, paper.open, open)
      }
    }
}

pub spec fn is_called_for(known: Evidence, paper: Paper, incident: Incident) -> Bool {
  is_query(known.docket, known.questions, paper.answers, paper.open, incident)
    or any row in paper.household.rows {
      has_answers(row)
        and is_query(
          known.docket,
          known.roster.section(row.link),
          row.outcomes,
          paper.open,
          incident,
        )
    }
}

pub spec fn has_answers(row: Member) -> Bool {
  any outcome in row.outcomes { outcome.answer is not some(:blank) }
}

// `others` are the paper's incidents that aren't against the codebook.
pub spec fn is_queried(
  docket: Docket,
  section: Section,
  outcomes: [Outcome],
  others: [Incident],
  open: [Incident],
) -> Bool {
  not has_fault(docket, section, outcomes, others)
    or any incident in open { is_query(docket, section, outcomes, others, incident) }
}

pub spec fn is_query(
  docket: Docket,
  section: Section,
  outcomes: [Outcome],
  others: [Incident],
  incident: Incident,
) -> Bool {
  opaque
  incident.kind is :against_codebook
    and has_fault(docket, section, outcomes, others)
    and are_query_lines(docket, section, outcomes, others, section.fields.size, incident.lines)
}

// A line for each field up to `end` that no other incident lists. Just those at fault have a
// reason.
pub spec fn are_query_lines(
  docket: Docket,
  section: Section,
  outcomes: [Outcome],
  others: [Incident],
  end: Int,
  lines: [Line],
) -> Bool {
  unlisted = range_list(0, end).filter(at => not is_named(others, section, at))
  lines.size == unlisted.size and every position, line in lines {
    at = unlisted[position]
    dockets.is_field_line(docket, section, at, line)
      and (line.fault is not none) == is_at_fault(docket, section, outcomes, others, at)
  }
}

pub spec fn has_fault(
  docket: Docket,
  section: Section,
  outcomes: [Outcome],
  others: [Incident],
) -> Bool {
  opaque
  any at in 0..section.fields.size { is_at_fault(docket, section, outcomes, others, at) }
}

pub spec fn is_at_fault(
  docket: Docket,
  section: Section,
  outcomes: [Outcome],
  others: [Incident],
  at: Int,
) -> Bool {
  faults.is_ruled_out(section.fields, known_answers(section, outcomes, others), at)
    and not has_own_ruling(docket, section, at)
}

// An answer that another incident lists counts as unsettled.
pub spec fn known_answers(section: Section, outcomes: [Outcome], others: [Incident]) -> [Answer?] {
  range_list(0, outcomes.size)
    .map(at => if is_named(others, section, at) { none } else { outcomes[at].answer })
}

pub spec fn is_named(open: [Incident], section: Section, at: Int) -> Bool {
  section.fields.get(at) is some(field) and any incident in open {
    any line in incident.lines { line.row == section.row and line.field == field.name }
  }
}

// Each value of the paper's is one that its field allows, or else a supervisor ruled on its line.
pub spec fn has_possible_values(known: Evidence, paper: Paper) -> Bool {
  are_possible(known.docket, known.questions, paper.answers) and every row in paper.household.rows {
    are_possible(known.docket, known.roster.section(row.link), row.outcomes)
  }
}

pub spec fn are_possible(docket: Docket, section: Section, outcomes: [Outcome]) -> Bool {
  every at, outcome in outcomes {
    if (section.fields.get(at), outcome.answer) is (some(field), some(:value(value))) {
      field.allows(:value(value)) or has_own_ruling(docket, section, at)
    }
  }
}
