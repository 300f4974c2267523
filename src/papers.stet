// Reviews one paper form: first which form it is, and then its answers.
import ./answers { Answer, Outcome }
import ./codebook { Codebook }
import ./entries { Clerk, Entry }
import ./fields { Cell }
import ./identifiers { Pile }
import ./incidents { Incident, Kind, Line }
import ./matching { Link }
import ./pairing
import ./reviews { Household, Reviewer }
import ./rulings { Rulings }
import ./sections { Section }

pub data Survey { book: read Codebook, rulings: read Rulings, first: Pile, second: Pile }

pub data Paper {
  link: Link,
  bundle: Outcome,
  number: Outcome,
  answers: List<Outcome> = [],
  household: Household = Household {},

  // Whether it belongs in the final data, which takes knowing which form it is.
  is_identified: Bool,
  open: List<Incident>,
  number_line: Line,
  checks_ruled: List<Text>,

  // Where to look for it, and what to call it, until those are settled.
  likely_bundle: Text,
  likely_number: Text,
  origin: Text,  // Where it is in the clerks' files.
}

pub fn review(survey: Survey, link: Link) -> Paper {
  match (link.first, link.second) {
    (some(first), some(second)) => review_pair(survey, first, second)
    (some(at), none) => review_lone(survey, link, :first, at)
    (none, some(at)) => review_lone(survey, link, :second, at)
    (none, none) => panic("someone typed each paper")
  }
}

fn review_pair(survey: Survey, first_at: Size, second_at: Size) -> Paper {
  book = survey.book
  first = survey.first.entries[first_at]
  second = survey.second.entries[second_at]
  var reviewer = Reviewer.new(survey.rulings, first, second)
  identity_fields = [book.bundle, book.number]
  (first_identity, second_identity) = ([first.bundle, first.number], [second.bundle, second.number])
  identity = Section { fields: identity_fields, first: first_identity, second: second_identity }

  number_line = reviewer.line(identity, 1)
  number = answers.settle(first.number.answer, second.number.answer, none)
  number_problem = problem_with_number(first, second)
  number_suggestion = if number_problem is not some(:different_numbers) {
    none
  } else {
    identifiers.less_doubted(
      survey.first.number_doubt(first_at, book.number),
      survey.second.number_doubt(second_at, book.number),
    )
  }

  if number_problem is some(kind) {
    reviewer.open.push(Incident { kind, lines: [number_line], suggestion: number_suggestion })
  }

  bundle = answers.settle(first.bundle.answer, second.bundle.answer, none)
  bundle_suggestion = identifiers.less_doubted(
    survey.first.bundle_doubt(first_at, book.bundle),
    survey.second.bundle_doubt(second_at, book.bundle),
  )
  if not bundle.is_settled() {
    lines: List<Line> = [reviewer.line(identity, 0)]
    reviewer.open.push(Incident { kind: :different_bundles, lines, suggestion: bundle_suggestion })
  }

  own = reviewer.compare(Section {
    fields: book.questions,
    first: first.cells,
    second: second.cells,
  })

  household = reviewer.compare_households(book.household, first.rows, second.rows)
  Paper {
    link: Link { first: first_at, second: second_at },
    bundle,
    number,
    answers: own,
    household,
    origin: "first clerk's line {first.line}, second clerk's line {second.line}",
    is_identified: number_problem is none,
    open: reviewer.open,
    number_line,
    checks_ruled: reviewer.checks_ruled,
    likely_bundle: likely(
      bundle,
      if bundle_suggestion?.clerk is some(:second) { second.bundle } else { first.bundle },
    ),
    likely_number: likely(
      number,
      if number_suggestion?.clerk is some(:second) { second.number } else { first.number },
    ),
  }
}

fn problem_with_number(first: Entry, second: Entry) -> Kind? {
  if first.number.answer != second.number.answer { return :different_numbers }
  if first.number.answer is not :value(_) { return :missing_number }
  if pairing.is_doubtful(first, second) { :doubtful_pair } else { none }
}

fn likely(outcome: Outcome, best_guess: Cell) -> Text {
  if (outcome.answer else best_guess.answer) is :value(value) { value } else { "" }
}

fn review_lone(survey: Survey, link: Link, clerk: Clerk, at: Size) -> Paper {
  book = survey.book
  pile = if clerk == :first { survey.first } else { survey.second }
  entry = pile.entries[at]
  identity_fields = [book.bundle, book.number]
  identity_cells = [entry.bundle, entry.number]
  identity = Section.of_one(clerk, identity_fields, identity_cells)
  var parts: List<Section> = [identity, Section.of_one(clerk, book.questions, entry.cells)]
  for row_at, row in entry.rows {
    parts.push(Section.of_one(clerk, book.household, row.cells, "{row_at + 1} in {clerk.name}"))
  }

  var reviewer = match clerk {
    :first => Reviewer.new(survey.rulings, entry, none)
    :second => Reviewer.new(survey.rulings, none, entry)
  }

  var lines: List<Line> = [reviewer.whole_line(identity)]
  for section in parts { lines += reviewer.lines(section) }
  var note = "only the {clerk.name} clerk typed this form"
  if pile.other_use(at) is some(line) { note += ", and they also have its number on line {line}" }

  unsettled = answers.settle(none, none, none)
  Paper {
    link,
    bundle: unsettled,
    number: unsettled,
    origin: "{clerk.name} clerk's line {entry.line}",
    is_identified: false,
    open: [Incident { kind: :lone_form, lines, note }],
    number_line: lines[2],
    checks_ruled: reviewer.checks_ruled,
    likely_bundle: likely(unsettled, entry.bundle),
    likely_number: likely(unsettled, entry.number),
  }
}
