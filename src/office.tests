// Tests of the whole job, on made-up papers whose true answers are known.
import random { Rng }
import ./checklist
import ./entries { Clerk }
import ./incidents { Incident }
import ./jobs { forms_in, incidents_in, listed_lines, people_in }
import ./paper_forms { Form, forms_on, is_part_of, make_form, people_on, pick, slip, typed }
import ./papers { Paper }
import ./reconciliation
import ./rulings { Rulings }
import ./samples
import ./supervisor

// What a careless clerk makes of a form: no entry, one or two.
fn mistype(edit rng: Rng, paper: Form) -> List<Form> {
  var form = copy paper
  if rng.chance(0.3) { form.identity[1] = "{100 + rng.below(15)}" }
  if rng.chance(0.1) { form.identity[0] = pick(edit rng, "B8|B9|B77|") }
  if rng.chance(0.5) { slip(edit rng, edit form.answers) }
  for edit row in form.rows {
    if rng.chance(0.2) { slip(edit rng, edit row) }
  }

  if rng.chance(0.3) { rng.shuffle(edit form.rows) }
  if rng.chance(0.1) { form.rows.push(form.rows[0]) }
  if rng.chance(0.2) { form.rows.remove(0) }
  List.filled(if rng.chance(0.85) { 1 } else { 2 * rng.below(2) }, form)
}

// One clerk types each paper correctly. `first_papers` says which paper each entry is really of.
data Office {
  truth: List<Form> = [],
  careful: List<Clerk> = [],
  first: List<Form> = [],
  second: List<Form> = [],
  first_papers: List<Size> = [],
  second_papers: List<Size> = [],
}

fn make_office(seed: u32) -> Office {
  var rng = random.new(seed), office = Office {}
  for serial in 0..12 {
    paper = make_form(edit rng, serial)
    careful: Clerk = if rng.chance(0.5) { :first } else { :second }
    mistyped = mistype(edit rng, paper)
    correct: List<Form> = [paper]
    office.first += if careful == :first { correct } else { mistyped }
    office.second += if careful == :second { correct } else { mistyped }
    office.first_papers.grow_to(office.first.size, serial)
    office.second_papers.grow_to(office.second.size, serial)
    office.truth.push(paper)
    office.careful.push(careful)
  }

  office
}

// What a supervisor who has the papers writes on the incident's first line.
fn Office.ruling(self, paper: Paper, incident: Incident) -> Text {
  first = paper.link.first.map(at => @first_papers[at])
  second = paper.link.second.map(at => @second_papers[at])
  careful = @careful[first else second else panic("someone typed it")]
  if first is not none and second is not none and first != second {
    expect not paper.is_identified
    return if incident.lines[0].field == "form" { "separate" } else { "" }
  }

  if incident.kind is not :lone_form | :lone_row { return careful.name }
  typist: Clerk = if incident.lines[1].first.is_empty() { :second } else { :first }
  if typist == careful { "keep" } else { "drop" }
}

test "whatever one clerk gets wrong, the rulings lead to just what's on the papers" (seed: u32) {
  office = make_office(seed)
  (book, first, second) = (samples.survey(), typed(office.first), typed(office.second))
  var given = Rulings.new()
  for _ in 0..6 {
    listed = reconciliation.reconcile(book, first, second, given).papers
    supervisor.rule(
      edit given,
      listed.flat_map(
        paper => paper.open.map(
          incident => (incident.lines[0].check, office.ruling(paper, incident))
        )
      ),
    )
  }

  reviewed = reconciliation.reconcile(book, first, second, given).papers
  expect reviewed.all(paper => paper.open.is_empty())
  expect forms_in(reviewed) == forms_on(office.truth).sorted()
  expect people_in(reviewed) == people_on(office.truth).sorted()
}

test "before any ruling, no slip of one clerk's is in the final data" (seed: u32) {
  office = make_office(seed)
  book = samples.survey()
  reviewed =
    reconciliation.reconcile(book, typed(office.first), typed(office.second), Rulings.new()).papers
  (forms, people) = (forms_on(office.truth), people_on(office.truth))
  for line in forms_in(reviewed) {
    expect forms.any(form => is_part_of(line.replace(",open,", ",complete,"), form))
  }

  for line in people_in(reviewed) { expect people.any(person => is_part_of(line, person)) }
}

// Entries with so few different answers that numbers collide and everything looks shifted.
fn noise(edit rng: Rng) -> List<Form> {
  List.filled_by(rng.below(5), _ => Form {
    identity: [pick(edit rng, "B1|B2|"), pick(edit rng, "1|2|12|")],
    answers: [Text("x")] + List.filled_by(6, _ => pick(edit rng, "|0|0|0|1|9")),
    rows: List.filled_by(rng.below(3), _ => List.filled_by(5, _ => pick(edit rng, "|0|0|1"))),
  })
}

test "whatever is typed and ruled, each gap is listed and no number is used twice" (seed: u32) {
  var rng = random.new(seed), given = Rulings.new()
  (book, first, second) = (samples.survey(), typed(noise(edit rng)), typed(noise(edit rng)))
  for _ in 0..12 {
    reviewed = reconciliation.reconcile(book, first, second, given).papers
    numbers = forms_in(reviewed).map(line => Text(line.split(',').list()[1]))
    expect Set.of(numbers).size == numbers.size
      and not numbers.has("")
      and not numbers.has("#unsettled")
    for paper in reviewed { expect_gaps_listed(paper) }

    lines = incidents_in(reviewed).flat_map(incident => incident.lines.first_items(3))
    sheet = checklist.spreadsheet(reviewed)
    expect lines.all(line => sheet.count(line.check) == 1)
    expect checklist.page(reviewed).contains("nothing to check") == lines.is_empty()

    line = rng.choice(lines) else break
    var more = copy given
    ruling = pick(edit rng, "first|second|keep|keep|drop|separate|blank|1")
    supervisor.rule(edit more, [(line.check, ruling)])
    _ = reconciliation.reconcile(book, first, second, more) catch _ { continue }
    given = more
  }
}

fn expect_gaps_listed(paper: Paper) {
  lines = listed_lines([paper])
  book = samples.survey()
  if not paper.is_identified { expect lines.any(line => line.field == "form") }
  if not paper.bundle.is_settled() { expect lines.any(line => line.field == "bundle") }
  for at, outcome in paper.answers {
    if not outcome.is_settled() {
      expect lines.count(line => line.field == book.questions[at].name) == 1
    }
  }

  for at, field in book.household {
    expect paper.household.rows.count(row => not row.outcomes[at].is_settled())
      <= lines.count(line => line.field == field.name)
  }
}
