// Goes through the answers on one paper, settles those that it can, and lists the rest.
import ./answers { Answer, Outcome }
import ./differences { Difference }
import ./dockets { Docket }
import ./entries { Clerk, Entry, Row }
import ./fields { Cell, Field }
import ./households
import ./incidents { Incident, Kind, Line }
import ./matching { Link }
import ./plausibility { Suggestion }
import ./rules { Roster }
import ./rulings { Ruling, Rulings, Word }
import ./sections { Section }
import ./shifts { Run }

pub type Reviewer {
  pub readonly docket: Docket,
  pub open: List<Incident> = [],               // The incidents so far that need a supervisor.
  pub readonly checks_ruled: List<Text> = [],  // The codes of the lines that had a ruling.
}

pub fn Reviewer.new(given: Rulings, first: read Entry?, second: read Entry?) -> Reviewer {
  Reviewer { docket: Docket.new(given, first, second) }
}

fn Reviewer.note_ruling(edit self, line: Line) {
  if line.ruling is not none { @checks_ruled.push(line.check) }
}

// The lines of a row or a form that has to be kept, after the one for all of it.
pub fn Reviewer.all_lines(edit self, whole: Line, parts: [Section]) -> List<Line> {
  claim result.first() == whole
  claim every part in parts { rules.has_lines(@docket, part, result) }

  var lines: List<Line> = [whole]
  for part in parts { lines += @lines(part) }
  lines
}

// The line for all of a row or a form that has to be kept.
pub fn Reviewer.whole_line(edit self, section: Section) -> Line {
  claim dockets.is_line_on(@docket, section.row, [], result)

  line = @docket.heading(section.row, [])
  @note_ruling(line)
  line
}

pub fn Reviewer.lines(edit self, section: Section) -> List<Line> {
  claim dockets.are_field_lines(@docket, section, 0, section.fields.size, result)

  lines = @docket.lines(section, 0, section.fields.size)
  for line in lines { @note_ruling(line) }
  lines
}

// A difference, with a line for each of its fields, and one for the whole if it's a run.
data Listed { difference: Difference, whole: Line?, lines: List<Line> }

spec fn has_its_lines(docket: Docket, section: Section, item: Listed) -> Bool {
  Difference { start, end, run } = item.difference
  start < end <= section.fields.size
    and dockets.are_field_lines(docket, section, start, end, item.lines)
    and (item.whole is none) == (run is none)
    and if item.whole is some(line) {
      dockets.is_line_on(docket, section.row, section.fields[start..end], line)
    }
}

spec fn are_differences(docket: Docket, section: Section, listed: [Listed]) -> Bool {
  listed.map(item => item.difference) == rules.differences_in(section)
    and rules.cover_disagreements(rules.differences_in(section), section)
    and every item in listed { has_its_lines(docket, section, item) }
}

fn with_lines(docket: Docket, section: Section, difference: Difference) -> Listed {
  Difference { start, end, run } = difference
  Listed {
    difference,
    whole: run.map(_ => docket.heading(section.row, section.fields[start..end])),
    lines: docket.lines(section, start, end),
  }
}

fn Reviewer.list_differences(edit self, section: Section) -> List<Listed> {
  require section.first?.size == section.fields.size
  claim are_differences(@docket, section, result)

  (first, second) = section.both()
  listed = differences.across(first, second, section.gap)
    .map(difference => with_lines(@docket, section, difference))
  for item in listed {
    if item.whole is some(line) { @note_ruling(line) }
  }

  listed
}

// The ruling on each field's own line. Even a field that the clerks agree on may have one, from a
// round in which its section was against the codebook.
fn Reviewer.field_rulings(edit self, section: Section) -> List<Ruling?> {
  claim are_field_rulings(@docket, section, result)

  var found: List<Ruling?> = List.filled(section.fields.size, none)
  if @docket.rulings.by_check.is_empty() { return found }
  for at in 0..section.fields.size {
    check = @docket.check(section.row, section.fields[at..at + 1])
    found[at] = @docket.rulings.by_check.get(check) else continue
    @checks_ruled.push(check)
  }

  found
}

spec fn are_field_rulings(docket: Docket, section: Section, found: [Ruling?]) -> Bool {
  found.size == section.fields.size and every at, ruling in found {
    identical(ruling, dockets.ruling_on(docket, section.row, section.fields[at..at + 1]))
  }
}

// The ruling on all of the run that this field is in.
fn run_ruling(listed: [Listed], at: Size) -> read Ruling? {
  listed.first_where(item => item.difference.start <= at < item.difference.end)?.whole?.ruling
}

// Reviews a section that both clerks typed.
pub fn Reviewer.compare(edit self, section: Section) -> List<Outcome> {
  claim if succeeds { rules.are_outcomes(@docket, section, result) }
  claim if succeeds { rules.lists_gaps(@docket, section, result, @open) }
  claim rules.includes(@open, old @open)

  // It adds one incident for each run or single field that's unsettled, and no others.
  claim if succeeds {
    @open.size
      == old @open.size
        + rules.differences_in(section).count(difference => rules.is_unsettled(difference, result))
  }

  @settle(section, @list_differences(section), @field_rulings(section))
}

fn Reviewer.settle(edit self, section: Section, listed: [Listed], own: [Ruling?]) -> List<Outcome> {
  proved require are_differences(@docket, section, listed), are_field_rulings(@docket, section, own)
  claim if succeeds { rules.are_outcomes(@docket, section, result) }
  claim if succeeds { rules.lists_gaps(@docket, section, result, @open) }
  claim rules.includes(@open, old @open)
  claim if succeeds {
    @open.size
      == old @open.size
        + rules.differences_in(section).count(difference => rules.is_unsettled(difference, result))
  }

  outcomes = outcomes_of(proof_only(@docket), section, listed, own)
  @list_unsettled(section, listed, outcomes)
  proof rules.unsettled_differences_are_enough(@docket, section, outcomes, @open)
  outcomes
}

fn outcomes_of(
  docket: ProofOnly<Docket>,
  section: Section,
  listed: [Listed],
  own: [Ruling?],
) -> List<Outcome> {
  proved require every item in listed { has_its_lines(docket, section, item) }
  proved require are_field_rulings(docket, section, own)
  claim if succeeds { rules.are_outcomes(docket, section, result) }
  claim if succeeds {
    result.size == section.fields.size and every at, outcome in result {
      outcome.answer is not none or not rules.is_agreed(section, at)
    }
  }

  (first, second) = section.both()
  fields.settle_section(first, second, ruled_answers(docket, section, listed, own))
}

fn Reviewer.list_unsettled(edit self, section: Section, listed: [Listed], outcomes: [Outcome]) {
  proved require listed.map(item => item.difference) == rules.differences_in(section)
  proved require every item in listed { has_its_lines(@docket, section, item) }
  claim rules.lists_differences(@docket, section, rules.differences_in(section), outcomes, @open)
  claim rules.includes(@open, old @open)
  claim @open.size
    == old @open.size
      + rules.differences_in(section).count(difference => rules.is_unsettled(difference, outcomes))

  (first, second) = section.both()
  known = outcomes.map(outcome => outcome.answer)
  for done, item in listed {
    invariant rules.includes(@open, old @open)
    invariant @open.size
      == old @open.size + rules.differences_in(section)[..done]
        .count(difference => rules.is_unsettled(difference, outcomes))
    invariant rules.lists_differences(
      @docket,
      section,
      rules.differences_in(section)[..done],
      outcomes,
      @open,
    )

    difference = item.difference
    prove difference == rules.differences_in(section)[done]
    is_settled = outcomes[difference.start..difference.end].all(outcome => outcome.is_settled())
    prove is_settled == not rules.is_unsettled(difference, outcomes)
    if is_settled { continue }
    suggestion = plausibility.suggest(section.fields, known, difference, first, second)
    incident = item.incident(section.rank, suggestion)
    @open.push(incident)
  }
}

fn Listed.incident(self, rank: Int, take suggestion: Suggestion?) -> Incident {
  match (@difference.run, @whole) {
    (some(run), some(heading)) => Incident {
      kind: :shifted_run,
      lines: [heading] + @lines,
      note: describe_run(run, @lines, suggestion?.clerk),
      suggestion,
      rank,
    }
    else => Incident { kind: :different_answers, lines: @lines, suggestion, rank }
  }
}

pub fn own_ruling(section: Section, at: Size, line: Line) -> Answer? {
  (try line.ruling).answer(section.dispute(at))
}

spec fn are_ruled(docket: Docket, section: Section, ruled: [Answer?]) -> Bool {
  ruled.size == section.fields.size and every at, ruling in ruled {
    if ruling is some(answer) { rules.is_ruled(docket, section, at, answer) }
  }
}

// A ruling on one field outranks the ruling on its run.
fn ruled_answers(
  docket: ProofOnly<Docket>,
  section: Section,
  listed: [Listed],
  own: [Ruling?],
) -> List<Answer?> {
  proved require every item in listed { has_its_lines(docket, section, item) }
  proved require are_field_rulings(docket, section, own)
  claim if succeeds { are_ruled(docket, section, result) }
  claim if succeeds {
    every at, answer in result {
      if rules.has_own_ruling(docket, section, at) { answer is not none }
    }
  }

  var ruled = List<Answer?>()
  for at, on_field in own {
    invariant ruled.size == at
    invariant every done, answer in ruled {
      if answer is some(final) {
        rules.is_ruled(docket, section, done, final)
      } else {
        not rules.has_own_ruling(docket, section, done)
      }
    }

    var answer: Answer? = none
    if run_ruling(listed, at) is some(ruling) {
      cells = if ruling.one_of(:first, :second) is :first { section.first } else { section.second }
      answer = fields.answer_at(cells, at)
    }

    if on_field is some(ruling) { answer = ruling.answer(section.dispute(at)) }
    ruled.push(answer)
  }

  ruled
}

// The entries alone can't say whether one clerk missed a field or the other jumped one, so this
// blames the clerk who isn't suggested, or else the early one.
fn describe_run(run: Run, lines: [Line], suggested: Clerk?) -> Text {
  (clerk, way, other) = if suggested == run.early {
    (run.early.other(), "later", run.early)
  } else {
    (run.early, "earlier", run.early.other())
  }

  names = lines.map(line => line.field).join(", ")
  distance = run.by.with_noun("field", "fields")
  "the {clerk.name} clerk's answers are {distance} {way} than the {other.name}'s, in {names}"
}

// A household row that's in the data. `link` says which of the clerks' rows it was made from.
pub data Member { link: Link, outcomes: List<Outcome> }

// Ruling each of a row's answers blank is how a supervisor takes it out.
pub fn Member.is_blank(self) -> Bool { @outcomes.all(outcome => outcome.answer is some(:blank)) }

pub data Household { rows: List<Member> = [], is_reordered: Bool = false }

// The rows come in the first clerk's order.
pub fn Reviewer.compare_households(
  edit self,
  columns: [Field],
  first: [Row],
  second: [Row],
) -> Household {
  spec roster = Roster { docket: old @docket, columns, first, second }
  claim if succeeds { rules.are_members(roster, result.rows) }
  claim if succeeds { rules.accounts_for_rows(roster, result.rows, @open) }
  claim rules.includes(@open, old @open)

  aligned = households.align(first, second)
  links = aligned.links()
  var rows = List<Member>()
  for done, link in links {
    spec earlier = @open
    added = @review_rows(columns, first, second, link)
    proof rules.covers_more(roster, links[..done], rows, earlier, link, added, @open)
    rows += added
  }

  proof rules.covers_all(roster, links, rows, @open)
  Household { rows, is_reordered: aligned.is_reordered() }
}

const possible_spill_note = "both clerks have this on the form's own line, where it may be answers that slid. Check those too, and rule keep or drop"

// Two aligned rows make one member, unless a supervisor has ruled that they're different people, or
// has yet to say that they're a person at all.
fn Reviewer.review_rows(
  edit self,
  columns: [Field],
  first: [Row],
  second: [Row],
  link: Link,
) -> List<Member> {
  spec roster = Roster { docket: old @docket, columns, first, second }
  claim if succeeds { rules.covers(roster, [link], result, @open) }
  claim rules.includes(@open, old @open)

  if link.first is not none and link.second is not none {
    section = Section.of_row(columns, first, second, link)
    listed = @list_differences(section)
    own = @field_rulings(section)
    if not is_ruled_apart(section, listed, own) {
      if households.may_be_spill(first, second, link)
          and not @finds_kept(section, :possible_spill, possible_spill_note) {
        return []
      }

      return [Member { link, outcomes: @settle(section, listed, own) }]
    }
  }

  halves = link.halves()
  var rows = List<Member>()
  for done, half in halves {
    invariant rules.covers(roster, halves[..done], rows, @open) and rules.includes(@open, old @open)

    spec earlier = @open
    kept = @review_lone_row(Section.of_row(columns, first, second, half))
    added: List<Member> = if kept is some(outcomes) {
      [Member { link: half, outcomes }]
    } else {
      []
    }

    proof rules.covers_more(roster, halves[..done], rows, earlier, half, added, @open)
    rows += added
  }

  proof rules.covers_halves(roster, link, rows, @open)
  rows
}

// Whether a supervisor has said, on any line about its answers, that a section's two entries are of
// different rows or papers.
pub fn Reviewer.finds_separated(edit self, section: Section) -> Bool {
  is_ruled_apart(section, @list_differences(section), @field_rulings(section))
}

fn is_ruled_apart(section: Section, listed: [Listed], own: [Ruling?]) -> Bool {
  for at, on_field in own {
    if run_ruling(listed, at)?.word() is some(:separate) { return true }
    ruling = on_field else continue
    if ruling.word_in(section.dispute(at)) is some(:separate) { return true }
  }

  false
}

// The row's outcomes, if a supervisor has ruled that it be kept.
fn Reviewer.review_lone_row(edit self, section: Section) -> List<Outcome>? {
  proved require section.first is none or section.second is none
  claim if succeeds and result is some(outcomes) {
    rules.are_outcomes(@docket, section, outcomes)
      and rules.lists_gaps(@docket, section, outcomes, @open)
  }

  claim if succeeds and result is none { rules.is_set_aside(@docket, section, @open) }
  claim rules.includes(@open, old @open)

  clerk: Clerk = if section.first is none { :second } else { :first }
  note = "only the {clerk.name} clerk typed this row"
  if @finds_kept(section, :lone_row, note) { keep(@docket, section) } else { none }
}

// Whether a supervisor has ruled that the row be kept. Until they rule, all of it is listed.
fn Reviewer.finds_kept(edit self, section: Section, kind: Kind, note: Str) -> Bool {
  claim if succeeds and result { rules.is_whole_ruled(@docket, section.row, :keep) }
  claim if succeeds and not result { rules.is_set_aside(@docket, section, @open) }
  claim rules.includes(@open, old @open)

  whole = @whole_line(section)
  lines = @all_lines(whole, [section])
  if whole.ruling is some(ruling) { return ruling.one_of(:keep, :drop) is :keep }
  @open.push(Incident { kind, lines, note, rank: section.rank })
  false
}

// To keep what one clerk typed is to rule for each of its answers that has no ruling of its own.
pub fn keep(docket: Docket, section: Section) -> List<Outcome> {
  proved require rules.is_kept(docket, section)
  claim if succeeds { rules.are_outcomes(docket, section, result) }
  claim if succeeds {
    every outcome in result { outcome.answer is not none }
  }

  claim if succeeds { rules.lists_gaps(docket, section, result, []) }

  typed = section.first else section.second else panic("someone typed it")
  var ruled = List<Answer?>()
  for at, line in docket.lines(section, 0, section.fields.size) {
    invariant ruled.size == at
    invariant every done, ruling in ruled {
      ruling is some(answer) and rules.is_ruled(docket, section, done, answer)
    }

    ruled.push(own_ruling(section, at, line) else typed[at].answer)
  }

  outcomes = fields.settle_section(section.first, section.second, ruled)

  // Every answer counts as ruled, since the supervisor kept it.
  prove every at, outcome in outcomes {
    outcome.answer == ruled[at]
      and outcome.answer is some(answer)
      and rules.is_ruled(docket, section, at, answer)
  }

  outcomes
}
