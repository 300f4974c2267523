// Reviews one paper form: first which form it is, and then its answers.
import ./answers { Answer, Outcome }
import ./codebook { Codebook }
import ./dockets { Docket }
import ./entries { Clerk, Entry }
import ./entry_pairs { EntryPair }
import ./fields { Cell }
import ./identifiers { Pile }
import ./incidents { Incident, Kind, Line }
import ./matching { Link }
import ./pairing
import ./plausibility { Suggestion }
import ./quotes { Quote }
import ./reviews { Household, Member, Reviewer }
import ./rules { Inputs, Roster }
import ./rulings { BadRuling, Rulings }
import ./sections { Section }

pub data Survey { book: read Codebook, rulings: read Rulings, first: Pile, second: Pile }

pub spec fn Survey.inputs(self) -> Inputs {
  Inputs { book: @book, first: @first.entries, second: @second.entries, rulings: @rulings }
}

fn Survey.pair(self, link: Link) -> EntryPair {
  EntryPair.of_link(@book, @first.entries, @second.entries, link)
}

pub data Paper {
  link: Link,
  bundle: Outcome,
  number: Outcome,
  answers: List<Outcome> = [],
  household: Household = Household {},

  // Whether it belongs in the final data, which takes knowing which form it is.
  is_identified: Bool,
  is_dropped: Bool,  // A supervisor ruled that the entries aren't of a paper of their own.
  open: List<Incident>,
  quotes: List<Quote>,  // What was typed outside its columns.
  number_line: Line,
  checks_ruled: List<Text>,

  // Where to look for it, and what to call it, until those are settled.
  likely_bundle: Text,
  likely_number: Text,
  origin: Text,  // Where it is in the clerks' files.
}

pub fn review(survey: Survey, link: Link) -> Paper {
  claim if succeeds { result.link == link }
  claim if succeeds { rules.is_reviewed(survey.inputs(), result) }

  (some(first), some(second)) = (link.first, link.second) else return review_lone(survey, link)
  review_pair(survey, first, second)
}

// The codes of the rulings on these two entries, if one says that they're of different papers.
pub fn separation(survey: Survey, first_at: Size, second_at: Size) -> List<Text>? {
  if not survey.rulings.may_separate { return none }
  pair = survey.pair(Link { first: first_at, second: second_at })
  var reviewer = Reviewer.new(survey.rulings, pair.first, pair.second)
  by_identity = reviewer.lines(pair.identity()).any(line => line.ruling?.word() is some(:separate))
  by_answers = reviewer.finds_separated(pair.questions())
  if by_identity or by_answers { reviewer.checks_ruled } else { none }
}

// A paper's bundle and number are reviewed as a section with these two fields.
pub const bundle_at = 0
pub const number_at = 1

fn review_pair(survey: Survey, first_at: Size, second_at: Size) -> Paper {
  claim if succeeds { result.link == Link { first: first_at, second: second_at } }
  claim if succeeds { rules.is_reviewed(survey.inputs(), result) }

  (first, second) = (survey.first.entries[first_at], survey.second.entries[second_at])
  link = Link { first: first_at, second: second_at }
  pair = survey.pair(link)
  var reviewer = Reviewer.new(survey.rulings, first, second)
  identity = pair.identity()
  spec known = rules.evidence(survey.inputs(), link)
  prove identical(known.docket, reviewer.docket) and identical(known.identity, identity)
  lines = reviewer.lines(identity)

  is_dropped = is_ruled_dropped(lines[number_at])
  number = review_number(survey, first_at, second_at, identity, lines[number_at])
  bundle = review_bundle(survey, first_at, second_at, identity, lines[bundle_at])
  if number.incident is some(incident) { reviewer.open.push(incident) }
  if bundle.incident is some(incident) { reviewer.open.push(incident) }

  prove rules.is_outcome(known.docket, identity, bundle_at, bundle.outcome.answer)
  prove is_dropped or rules.is_outcome(known.docket, identity, number_at, number.outcome.answer)
  proof rules.are_two_outcomes(known.docket, identity, bundle.outcome, number.outcome)

  // What's listed for the identity and the questions stays listed as the review goes on.
  spec of_identity = reviewer.open
  prove number.incident is none or rules.is_listed(known.docket, identity, number_at, of_identity)
  prove bundle.outcome.answer is not none
    or rules.is_listed(known.docket, identity, bundle_at, of_identity)
  questions = pair.questions()
  prove identical(questions, known.questions)
  own = reviewer.compare(questions)
  spec of_questions = reviewer.open
  household = reviewer.compare_households(survey.book.household, first.rows, second.rows)
  proof rules.gaps_stay_listed(known.docket, questions, own, of_questions, reviewer.open)
  proof rules.stays_listed(known.docket, identity, number_at, of_identity, reviewer.open)
  proof rules.stays_listed(known.docket, identity, bundle_at, of_identity, reviewer.open)

  paper = Paper {
    link,
    bundle: bundle.outcome,
    number: number.outcome,
    answers: own,
    household,
    is_identified: number.incident is none and not is_dropped,
    is_dropped,
    open: if is_dropped { [] } else { reviewer.open },
    quotes: quotes.of_paper(pair, household.rows),
    number_line: lines[number_at],
    checks_ruled: reviewer.checks_ruled,
    likely_bundle: bundle.likely,
    likely_number: number.likely,
    origin: "first clerk's line {first.line}, second clerk's line {second.line}",
  }

  prove is_dropped or rules.is_faithful(survey.inputs(), paper)
  prove is_dropped or rules.lists_gaps_of(known, paper, paper.open)
  paper
}

// What comes of a bundle or a number that both clerks typed. `likely` is what to call it meanwhile.
data Identifier { outcome: Outcome, likely: Text, incident: Incident? }

fn review_number(
  survey: Survey,
  first_at: Size,
  second_at: Size,
  identity: Section,
  line: Line,
) -> Identifier {
  (first, second) = (survey.first.entries[first_at], survey.second.entries[second_at])
  ruled = if is_ruled_dropped(line) { none } else { number_ruled_on(identity, line) }
  outcome = answers.settle(first.number.answer, second.number.answer, ruled)
  suggestion = identifiers.less_doubted(
    survey.first.number_doubt(first_at, survey.book.number),
    survey.second.number_doubt(second_at, survey.book.number),
  )

  problem = if ruled is none { problem_with_number(first, second) } else { none }
  Identifier {
    outcome,
    likely: name(outcome.answer else suggested(suggestion, first.number, second.number)),
    incident: problem.map(kind => Incident {
      kind,
      lines: [line],
      suggestion: if kind is :different_numbers { suggestion } else { none },
    }),
  }
}

fn review_bundle(
  survey: Survey,
  first_at: Size,
  second_at: Size,
  identity: Section,
  line: Line,
) -> Identifier {
  (first, second) = (survey.first.entries[first_at], survey.second.entries[second_at])
  ruled = reviews.own_ruling(identity, bundle_at, line)
  outcome = answers.settle(first.bundle.answer, second.bundle.answer, ruled)
  suggestion = identifiers.less_doubted(
    survey.first.bundle_doubt(first_at, survey.book.bundle),
    survey.second.bundle_doubt(second_at, survey.book.bundle),
  )

  Identifier {
    outcome,
    likely: name(outcome.answer else suggested(suggestion, first.bundle, second.bundle)),
    incident: if outcome.is_settled() {
      none
    } else {
      Incident { kind: :different_bundles, lines: [line], suggestion }
    },
  }
}

fn is_ruled_dropped(line: Line) -> Bool { line.ruling?.word() is some(:drop) }

fn number_ruled_on(identity: Section, line: Line) -> Answer? {
  ruling = try line.ruling
  number = ruling.answer(identity.dispute(number_at))
  if number is not :value(_) { fail BadRuling { ruling, message: "a form needs a number" } }
  number
}

fn problem_with_number(first: Entry, second: Entry) -> Kind? {
  if first.number.answer != second.number.answer { return :different_numbers }
  if first.number.answer is not :value(_) { return :missing_number }
  if pairing.may_be_two_forms(first, second) { :possibly_two_forms } else { none }
}

fn name(identifier: Answer?) -> Text {
  if identifier is some(:value(value)) { value } else { "" }
}

fn suggested(suggestion: Suggestion?, first: Cell, second: Cell) -> Answer {
  if suggestion?.clerk is some(:second) { second.answer } else { first.answer }
}

fn review_lone(survey: Survey, link: Link) -> Paper {
  proved require link.first is none or link.second is none
  claim if succeeds { result.link == link }
  claim if succeeds { rules.is_reviewed(survey.inputs(), result) }

  clerk: Clerk = if link.first is none { :second } else { :first }
  at = link.first else link.second else panic("someone typed each paper")
  pile = if clerk == :first { survey.first } else { survey.second }
  entry = pile.entries[at]
  pair = survey.pair(link)
  var reviewer = Reviewer.new(survey.rulings, pair.first, pair.second)
  (identity, questions) = (pair.identity(), pair.questions())
  rows = List.filled_by(entry.rows.size, row_at => pair.row(Link.of_one(clerk, row_at)))
  spec known = rules.evidence(survey.inputs(), link)
  prove identical(known.docket, reviewer.docket)
  prove identical(known.identity, identity) and identical(known.questions, questions)
  prove are_rows_of(known.roster, clerk, rows)

  whole = reviewer.whole_line(identity)
  parts = [identity, questions] + rows
  lines = reviewer.all_lines(whole, parts)
  prove rules.has_lines(known.docket, parts[0], lines)
    and rules.has_lines(known.docket, parts[1], lines)
  prove every row_at, row in rows {
    identical(row, parts[row_at + 2]) and rules.has_lines(known.docket, row, lines)
  }

  number_line = reviewer.docket.line(identity, number_at)
  unsettled = answers.settle(none, none, none)
  var paper = Paper {
    link,
    bundle: unsettled,
    number: unsettled,
    is_identified: false,
    is_dropped: is_ruled_dropped(whole) or is_ruled_dropped(number_line),
    open: [],
    quotes: quotes.of_paper(pair, []),
    number_line,
    checks_ruled: reviewer.checks_ruled,
    likely_bundle: name(entry.bundle.answer),
    likely_number: name(entry.number.answer),
    origin: "{clerk.name} clerk's line {entry.line}",
  }

  if paper.is_dropped { return paper }
  if whole.ruling is some(ruling) {
    _ = ruling.one_of(:keep, :drop)
    paper.keep(reviewer.docket, identity, questions)
    roster = Roster {
      docket: reviewer.docket,
      columns: survey.book.household,
      first: pair.rows(:first),
      second: pair.rows(:second),
    }

    paper.household.rows = keep_rows(roster, clerk, rows)
    proof rules.rows_stay_accounted(known.roster, paper.household.rows, [], paper.open)
    prove rules.is_faithful(survey.inputs(), paper)
    prove rules.lists_gaps_of(known, paper, paper.open)
    prove rules.is_accounted_for(survey.inputs(), paper)
  } else {
    var note = "only the {clerk.name} clerk typed this form"
    if pile.other_use(at) is some(line) { note += ", and they also have its number on line {line}" }
    paper.open.push(Incident { kind: :lone_form, lines, note })
    prove rules.lists_all(known.docket, identity, paper.open)
      and rules.lists_all(known.docket, questions, paper.open)
    prove every row in rows { rules.lists_all(known.docket, row, paper.open) }
    prove rules.is_listed(known.docket, identity, number_at, paper.open)
    prove rules.lists_whole_form(known, paper.open)
    prove rules.is_accounted_for(survey.inputs(), paper)
  }

  paper
}

// Whether these are the rows of a household that only `clerk` typed.
spec fn are_rows_of(roster: Roster, clerk: Clerk, rows: [Section]) -> Bool {
  roster.size(clerk) == rows.size and roster.size(clerk.other()) == 0 and every at, row in rows {
    identical(row, roster.section(Link.of_one(clerk, at)))
      and (row.first is none or row.second is none)
  }
}

fn keep_rows(roster: Roster, clerk: Clerk, rows: [Section]) -> List<Member> {
  proved require are_rows_of(roster, clerk, rows), rules.is_whole_ruled(roster.docket, "", :keep)
  claim if succeeds {
    rules.are_members(roster, result) and rules.accounts_for_rows(roster, result, [])
  }

  var kept = List<Member>()
  for done, row in rows {
    invariant every at: Size {
      rules.uses(kept, clerk, at) == if at < done { 1 } else { 0 }
    }

    kept.push(Member { link: Link.of_one(clerk, done), outcomes: reviews.keep(roster.docket, row) })
  }

  kept
}

fn Paper.keep(edit self, docket: Docket, identity: Section, questions: Section) {
  proved require rules.is_kept(docket, identity),
    rules.is_kept(docket, questions),
    identity.fields.size == 2
  proved require dockets.is_field_line(docket, identity, number_at, @number_line)
  claim if succeeds {
    @is_identified or rules.is_listed(docket, identity, number_at, @open)
  }

  claim if succeeds {
    @bundle.answer is not none and rules.lists_gaps(docket, questions, @answers, @open)
  }

  claim if succeeds and @is_identified { @number.answer is some(:value(_)) }
  claim if succeeds { rules.are_outcomes(docket, identity, [@bundle, @number]) }
  claim if succeeds { rules.are_outcomes(docket, questions, @answers) }

  outcomes = reviews.keep(docket, identity)
  @bundle = outcomes[bundle_at]
  @number = outcomes[number_at]
  @answers = reviews.keep(docket, questions)
  @likely_bundle = name(@bundle.answer)
  @likely_number = name(@number.answer)
  @is_identified = @number.answer is some(:value(_))
  if not @is_identified {
    @open.push(Incident { kind: :missing_number, lines: [@number_line] })
  }
}
