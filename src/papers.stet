// Reviews one paper form: first which form it is, and then its answers.
import ./answers { Answer, Outcome }
import ./codebook { Codebook }
import ./entries { Clerk, Entry }
import ./fields { Cell }
import ./identifiers { Pile }
import ./incidents { Incident, Kind, Line }
import ./matching { Link }
import ./pairing
import ./plausibility { Suggestion }
import ./reviews { Household, Reviewer }
import ./rules
import ./rulings { BadRuling, Rulings }
import ./sections { Section }
import ./dockets { Docket }

pub data Survey { book: read Codebook, rulings: read Rulings, first: Pile, second: Pile }

pub data Paper {
  link: Link,
  bundle: Outcome,
  number: Outcome,
  answers: List<Outcome> = [],
  household: Household = Household {},

  // Whether it belongs in the final data, which takes knowing which form it is.
  is_identified: Bool,
  is_dropped: Bool,  // A supervisor ruled that the entries aren't of a paper of their own.
  open: List<Incident>,
  number_line: Line,
  checks_ruled: List<Text>,

  // Where to look for it, and what to call it, until those are settled.
  likely_bundle: Text,
  likely_number: Text,
  origin: Text,  // Where it is in the clerks' files.
}

pub fn review(survey: Survey, link: Link) -> Paper {
  claim if succeeds { result.link == link }
  claim if succeeds and result.is_identified { result.number.answer is some(:value(_)) }

  (some(first), some(second)) = (link.first, link.second) else return review_lone(survey, link)
  review_pair(survey, first, second)
}

// The codes of the rulings on these two entries, if one says that they're of different papers.
pub fn separation(survey: Survey, first_at: Size, second_at: Size) -> List<Text>? {
  if survey.rulings.by_check.is_empty() { return none }
  book = survey.book
  first = survey.first.entries[first_at]
  second = survey.second.entries[second_at]
  var reviewer = Reviewer.new(survey.rulings, first, second)
  identity_lines = reviewer.lines(Section {
    fields: [book.bundle, book.number],
    first: [first.bundle, first.number],
    second: [second.bundle, second.number],
  })

  by_identity = identity_lines.any(line => line.ruling?.word() is some(:separate))
  by_answers = reviewer.finds_separated(Section {
    fields: book.questions,
    first: first.cells,
    second: second.cells,
  })

  if by_identity or by_answers { reviewer.checks_ruled } else { none }
}

// A paper's bundle and number are reviewed as a section with these two fields.
const bundle_at = 0
const number_at = 1

fn review_pair(survey: Survey, first_at: Size, second_at: Size) -> Paper {
  claim if succeeds { result.link == Link { first: first_at, second: second_at } }
  claim if succeeds and result.is_identified { result.number.answer is some(:value(_)) }

  book = survey.book
  first = survey.first.entries[first_at]
  second = survey.second.entries[second_at]
  var reviewer = Reviewer.new(survey.rulings, first, second)
  identity_fields = [book.bundle, book.number]
  (first_identity, second_identity) = ([first.bundle, first.number], [second.bundle, second.number])
  identity = Section { fields: identity_fields, first: first_identity, second: second_identity }
  lines = reviewer.lines(identity)

  is_dropped = is_ruled_dropped(lines[number_at])
  ruled_number = if is_dropped { none } else { number_ruled_on(identity, lines[number_at]) }
  number = answers.settle(first.number.answer, second.number.answer, ruled_number)
  number_problem = if ruled_number is none { problem_with_number(first, second) } else { none }
  number_suggestion = identifiers.less_doubted(
    survey.first.number_doubt(first_at, book.number),
    survey.second.number_doubt(second_at, book.number),
  )
  if number_problem is some(kind) {
    suggestion = if kind is :different_numbers { number_suggestion } else { none }
    reviewer.open.push(Incident { kind, lines: [lines[number_at]], suggestion })
  }

  ruled_bundle = reviews.own_ruling(identity, bundle_at, lines[bundle_at])
  bundle = answers.settle(first.bundle.answer, second.bundle.answer, ruled_bundle)
  bundle_suggestion = identifiers.less_doubted(
    survey.first.bundle_doubt(first_at, book.bundle),
    survey.second.bundle_doubt(second_at, book.bundle),
  )
  if not bundle.is_settled() {
    reviewer.open.push(Incident {
      kind: :different_bundles,
      lines: [lines[bundle_at]],
      suggestion: bundle_suggestion,
    })
  }

  own = reviewer.compare(Section {
    fields: book.questions,
    first: first.cells,
    second: second.cells,
  })

  household = reviewer.compare_households(book.household, first.rows, second.rows)
  Paper {
    link: Link { first: first_at, second: second_at },
    bundle,
    number,
    answers: own,
    household,
    is_identified: number_problem is none and not is_dropped,
    is_dropped,
    open: if is_dropped { [] } else { reviewer.open },
    number_line: lines[number_at],
    checks_ruled: reviewer.checks_ruled,
    likely_bundle: name(
      bundle.answer else suggested(bundle_suggestion, first.bundle, second.bundle)
    ),
    likely_number: name(
      number.answer else suggested(number_suggestion, first.number, second.number)
    ),
    origin: "first clerk's line {first.line}, second clerk's line {second.line}",
  }
}

fn is_ruled_dropped(line: Line) -> Bool { line.ruling?.word() is some(:drop) }

fn number_ruled_on(identity: Section, line: Line) -> Answer? {
  ruling = try line.ruling
  number = ruling.answer(identity.dispute(number_at))
  if number is not :value(_) { fail BadRuling { ruling, message: "a form needs a number" } }
  number
}

fn problem_with_number(first: Entry, second: Entry) -> Kind? {
  if first.number.answer != second.number.answer { return :different_numbers }
  if first.number.answer is not :value(_) { return :missing_number }
  if pairing.is_doubtful(first, second) { :doubtful_pair } else { none }
}

fn name(identifier: Answer?) -> Text {
  if identifier is some(:value(value)) { value } else { "" }
}

fn suggested(suggestion: Suggestion?, first: Cell, second: Cell) -> Answer {
  if suggestion?.clerk is some(:second) { second.answer } else { first.answer }
}

fn review_lone(survey: Survey, link: Link) -> Paper {
  claim if succeeds { result.link == link }
  claim if succeeds and result.is_identified { result.number.answer is some(:value(_)) }

  book = survey.book
  clerk: Clerk = if link.first is none { :second } else { :first }
  at = link.first else link.second else panic("someone typed each paper")
  pile = if clerk == :first { survey.first } else { survey.second }
  entry = pile.entries[at]
  var reviewer = match clerk {
    :first => Reviewer.new(survey.rulings, entry, none)
    :second => Reviewer.new(survey.rulings, none, entry)
  }

  identity_fields = [book.bundle, book.number]
  identity_cells = [entry.bundle, entry.number]
  identity = Section.of_one(clerk, identity_fields, identity_cells)
  var parts: List<Section> = [identity, Section.of_one(clerk, book.questions, entry.cells)]
  for row_at, row in entry.rows {
    parts.push(Section.of_one(clerk, book.household, row.cells, "{row_at + 1} in {clerk.name}"))
  }

  whole = reviewer.whole_line(identity)
  lines = parts.map(part => reviewer.lines(part))
  number_line = lines[0][number_at]
  unsettled = answers.settle(none, none, none)
  var paper = Paper {
    link,
    bundle: unsettled,
    number: unsettled,
    is_identified: false,
    is_dropped: is_ruled_dropped(whole) or is_ruled_dropped(number_line),
    open: [],
    number_line,
    checks_ruled: reviewer.checks_ruled,
    likely_bundle: name(entry.bundle.answer),
    likely_number: name(entry.number.answer),
    origin: "{clerk.name} clerk's line {entry.line}",
  }

  if paper.is_dropped { return paper }
  if whole.ruling is some(ruling) {
    _ = ruling.one_of(:keep, :drop)
    paper.keep(reviewer.docket, parts)
  } else {
    var note = "only the {clerk.name} clerk typed this form"
    if pile.other_use(at) is some(line) { note += ", and they also have its number on line {line}" }
    paper.open.push(Incident {
      kind: :lone_form,
      lines: [whole] + lines.flat_map(part => part),
      note,
    })
  }

  paper
}

// `parts` are a lone entry's identity, its questions and then its rows.
fn Paper.keep(edit self, docket: Docket, parts: [Section]) {
  proved require every part in parts { rules.is_kept(docket, part) }
  claim if succeeds and @is_identified { @number.answer is some(:value(_)) }
  claim @link == old @link

  outcomes = parts.map(part => reviews.keep(docket, part))
  @bundle = outcomes[0][bundle_at]
  @number = outcomes[0][number_at]
  @answers = outcomes[1]
  @household.rows = outcomes[2..]
  @likely_bundle = name(@bundle.answer)
  @likely_number = name(@number.answer)
  @is_identified = @number.answer is some(:value(_))
  if not @is_identified {
    @open.push(Incident { kind: :missing_number, lines: [@number_line] })
  }
}
