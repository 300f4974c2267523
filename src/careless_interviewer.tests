// The whole job with --validate, on made-up papers that break the codebook, against a plain model.
import csv
import random { Rng }
import ./answers { Outcome }
import ./checklist
import ./entries { Entry }
import ./final_data
import ./incidents { Line }
import ./jobs { forms_in, listed_lines, people_in }
import ./matching { Link }
import ./paper_forms { Form, forms_on, make_form, people_on, pick, rows_named, slip, typed }
import ./papers { Paper }
import ./reconciliation
import ./rulings { Rulings }
import ./samples
import ./supervisor
import ./validation

const unsettled = "#unsettled"

fn is_between(cell: Str, low: Int, high: Int) -> Bool {
  cell.to_int() is some(number) and low <= number <= high
}

// The sample survey's allowed values, for a cell of the data files.
fn is_allowed(field: Str, cell: Str) -> Bool {
  cell == "#refused" or match field {
    "source" => cell is "piped" | "well" | "river" | "rain"
    "minutes" => is_between(cell, 0, 240)
    "treats" | "sick" => cell is "0" | "1"
    "method" => is_between(cell, 1, 5)
    "toilet" => is_between(cell, 0, 6)
    "sharing" => cell == "" or is_between(cell, 0, 20)
    "sex" => cell is "F" | "M"
    "age" => is_between(cell, 0, 110)
    "days" => is_between(cell, 1, 14)
    else => cell != ""
  }
}

// Each of the sample survey's skips is over just the next field.
fn is_wrong(field: Str, cell: Str, previous: Str) -> Bool {
  if cell == unsettled { return false }
  cause: Str = match field {
    "method" => "treats"
    "sharing" => "toilet"
    "days" => "sick"
    else => return not is_allowed(field, cell)
  }

  if previous == "0" or (cause == "treats" and previous == "#refused") { return cell != "" }
  not is_allowed(field, cell) and (cell != "" or is_allowed(cause, previous))
}

// The fields at fault in a section. `others` are its lines in other incidents, and `ruled` has the
// fields that the supervisor has written on.
fn model(names: [Text], outcomes: [Outcome], others: [Line], ruled: [Text]) -> List<Text> {
  cells: List<Text> = List.filled_by(names.size, at => {
    if others.any(line => line.field == names[at]) {
      Text(unsettled)
    } else {
      outcomes[at].data_text()
    }
  })

  var wrong = List<Text>()
  for at, name in names {
    previous = if at == 0 { "" } else { cells[at - 1][..] }
    if is_wrong(name, cells[at], previous) and not ruled.has(name) { wrong.push(name) }
  }

  wrong
}

// A line that the supervisor has written on.
data Written { paper: Link, line: Line }

// The lines of a paper's incidents against the codebook, with a * on those at fault.
fn expected_lines(paper: Paper, written: [Written]) -> List<Text> {
  if not paper.is_identified { return [] }
  book = samples.survey()
  var sections: List<(Link, List<Outcome>)> = [(Link { first: none, second: none }, paper.answers)]
  for row in paper.household.rows {
    if row.outcomes.any(outcome => outcome.data_text() != "") {
      sections.push((row.link, row.outcomes))
    }
  }

  var expected = List<Text>()
  for at, (rows, outcomes) in sections {
    names = (if at == 0 { book.questions[..] } else { book.household[..] }).map(field => field.name)
    others = listed_lines([paper]).filter(line => rows_named(line) == rows)
    ruled = written
      .filter(one => one.paper == paper.link and rows_named(one.line) == rows)
      .map(one => one.line.field)
    wrong = model(names, outcomes, others, ruled)
    if wrong.is_empty() { continue }
    for name in names {
      if not others.any(line => line.field == name) {
        expected.push(label(rows, name, wrong.has(name)))
      }
    }
  }

  expected
}

fn label(rows: Link, field: Str, is_at_fault: Bool) -> Text {
  "{rows.first else -1}/{rows.second else -1} {field}{if is_at_fault { "*" } else { "" }}"
}

fn spoil(edit rng: Rng, paper: Form, chance: F64) -> Form {
  var form = copy paper
  if rng.chance(chance) { slip(edit rng, edit form.answers) }
  for edit row in form.rows {
    if rng.chance(chance) { slip(edit rng, edit row) }
  }

  form
}

// A careless clerk's entries.
fn copies(edit rng: Rng, forms: [Form]) -> List<Entry> {
  var made = List<Form>()
  for paper in forms {
    var form = spoil(edit rng, paper, 0.2)
    if rng.chance(0.1) { form.identity[1] = "{100 + rng.below(4)}" }
    if rng.chance(0.2) { rng.shuffle(edit form.rows) }
    if rng.chance(0.15) { form.rows.remove(0) }
    if rng.chance(0.9) { made.push(form) }
  }

  typed(made)
}

fn expect_as_modeled(plain: [Paper], checked: [Paper], written: [Written]) {
  book = samples.survey()
  expect final_data.household_csv(book, checked) == final_data.household_csv(book, plain)
  expect final_data.forms_csv(book, checked).replace(",open,", ",complete,")
    == final_data.forms_csv(book, plain).replace(",open,", ",complete,")
  for at, paper in checked {
    expect paper.open.filter(incident => incident.kind is not :against_codebook) == plain[at].open
    expect paper.open
        .filter(incident => incident.kind is :against_codebook)
        .flat_map(incident => incident.lines)
        .map(line => label(rows_named(line), line.field, line.fault is not none))
        .sorted()
      == expected_lines(plain[at], written).sorted()
  }

  lines = listed_lines(checked)
  sheet = csv.rows(checklist.spreadsheet(checked), ',')[1..]
  page = checklist.page(checked)
  reasons = lines.filter_map(line => line.fault)
  expect Set.of(sheet.map(row => row[12])).size == lines.size
  expect validation.fault_count(checked) == reasons.size
  for at, line in lines {
    reason = line.fault else continue
    expect sheet[at][11] == reason
    expect page.count(" {reason}.\n") == reasons.count(other => other == reason)
  }
}

test "whatever is typed and ruled, just the answers at fault are listed, and none changes" (
  seed: u32,
) {
  var rng = random.new(seed), given = Rulings.new(), written = List<Written>()
  truth = List.filled_by(3, serial => {
    paper = make_form(edit rng, serial)
    spoil(edit rng, paper, 0.5)
  })

  (book, first, second) = (samples.survey(), copies(edit rng, truth), copies(edit rng, truth))
  for _ in 0..10 {
    plain = reconciliation.reconcile(book, first, second, given).papers
    checked = jobs.validate(first, second, given, plain)
    expect_as_modeled(plain, checked, written)

    paper = rng.choice(checked) else break
    incident = rng.choice(paper.open) else continue
    line = if rng.chance(0.4) {
      incident.lines[0]
    } else {
      rng.choice(incident.lines) else panic("a line")
    }

    ruling = pick(edit rng, "first|second|keep|keep|keep|blank|refused|0|1|[7]|separate")
    var more = copy given
    supervisor.rule(edit more, [(line.check, ruling)])
    _ = reconciliation.reconcile(book, first, second, more) catch _ { continue }
    given = more
    written.push(Written { paper: paper.link, line })
  }
}

test "a slip that both clerks make is mended by ruling on all of its incident" (seed: u32) {
  var rng = random.new(seed), given = Rulings.new()
  paper = make_form(edit rng, 0)
  (book, both) = (samples.survey(), typed([spoil(edit rng, paper, 0.7)]))
  listed =
    jobs.validate(both, both, given, reconciliation.reconcile(book, both, both, given).papers)
  var expected = Form {
    ..paper,
    answers: listed[0].answers.map(outcome => outcome.data_text().replace("#", "")),
    rows: listed[0].household.rows.map(
      row => row.outcomes.map(outcome => outcome.data_text().replace("#", ""))
    ),
  }

  for incident in listed[0].open {
    row = rows_named(incident.lines[0]).first
    on_paper = if row is some(at) { paper.rows[at] } else { paper.answers }
    if row is some(at) { expected.rows[at] = on_paper } else { expected.answers = on_paper }
    for at, line in incident.lines {
      supervisor.rule(edit given, [(line.check, "[{on_paper[at]}]")])
    }
  }

  reconciled = reconciliation.reconcile(book, both, both, given)
  checked = jobs.validate(both, both, given, reconciled.papers)
  expect reconciled.lapsed.is_empty()
  expect forms_in(checked) == forms_on([expected])
  expect people_in(checked) == people_on([expected]).sorted()
}
