// What has to be true of a reviewed paper, in terms of what the clerks typed and the supervisors
// ruled. These are only for claims, and say nothing of how a paper is reviewed.
import ./answers { Answer, Outcome }
import ./dockets { Docket }
import ./fields { Cell }
import ./rulings { Dispute, Word }
import ./sections { Section }

// Each outcome is what a supervisor ruled, or else what both clerks typed.
pub spec fn are_outcomes(docket: Docket, section: Section, outcomes: [Outcome]) -> Bool {
  outcomes.size == section.fields.size
    and every at, outcome in outcomes { is_outcome(docket, section, at, outcome.answer) }
}

// A field can't be left unsettled if the clerks agree on it, or if its line has a ruling.
pub spec fn is_outcome(docket: Docket, section: Section, at: Int, outcome: Answer?) -> Bool {
  if outcome is some(answer) and is_ruled(docket, section, at, answer) { return true }
  if is_agreed(section, at) { return outcome == typed(section.first, at) }
  outcome is none and not has_own_ruling(docket, section, at)
}

pub spec fn typed(cells: [Cell]?, at: Int) -> Answer? { (try cells).get(at)?.answer }

pub spec fn is_agreed(section: Section, at: Int) -> Bool {
  typed(section.first, at) is not none and typed(section.first, at) == typed(section.second, at)
}

pub spec fn has_own_ruling(docket: Docket, section: Section, at: Int) -> Bool {
  0 <= at < section.fields.size
    and dockets.ruling_on(docket, section.row, section.fields[at..at + 1]) is not none
}

// Whether a supervisor ruled for this answer: on the field's own line, or else on a run that it's
// in, or by keeping what only one clerk typed.
pub spec fn is_ruled(docket: Docket, section: Section, at: Int, answer: Answer) -> Bool {
  if not 0 <= at < section.fields.size { return false }
  (first, second) = (typed(section.first, at), typed(section.second, at))
  if dockets.ruling_on(docket, section.row, section.fields[at..at + 1]) is some(ruling) {
    return rulings.means(ruling, Dispute { field: section.fields[at], first, second }, answer)
  }

  (first == answer and is_in_run_ruled(docket, section, at, :first))
    or (second == answer and is_in_run_ruled(docket, section, at, :second))
    or ((first else second) == answer and is_kept(docket, section))
}

pub spec fn is_in_run_ruled(docket: Docket, section: Section, at: Int, word: Word) -> Bool {
  0 <= at and any start in 0..=at {
    any end in at + 1..=section.fields.size {
      dockets.ruling_on(docket, section.row, section.fields[start..end])?.word() == word
    }
  }
}

// A row is kept by itself, or with all of its form.
pub spec fn is_kept(docket: Docket, section: Section) -> Bool {
  (section.first is none or section.second is none)
    and (is_whole_ruled(docket, section.row, :keep) or is_whole_ruled(docket, "", :keep))
}

pub spec fn is_whole_ruled(docket: Docket, row: Str, word: Word) -> Bool {
  dockets.ruling_on(docket, row, [])?.word() == word
}
