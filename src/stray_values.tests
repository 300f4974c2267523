// The whole job, from files in which a clerk has typed values outside their columns.
import csv
import random { Rng }
import ./checklist
import ./entries { Clerk }
import ./final_data
import ./incidents { Incident }
import ./jobs { forms_in, incidents_in, people_in }
import ./paper_forms { Form, as_file, forms_on, make_form, people_on, pick, rows_named }
import ./papers { Paper }
import ./reconciliation { Reconciled }
import ./rulings { Rulings }
import ./samples
import ./supervisor

// One clerk's file, and the other clerk's.
data Files { clerk: Clerk, own: Text, other: Text }

fn Files.reconcile(self, given: Rulings = Rulings.new()) -> Reconciled {
  match @clerk {
    :first => jobs.reconcile_files(@own, @other, given)
    :second => jobs.reconcile_files(@other, @own, given)
  }
}

// A value that's nowhere else in the survey, beside the row at `row` of the entry at `entry`.
data Planted { value: Text, entry: Size, row: Size }

fn Planted.is_about(self, clerk: Clerk, paper: Paper, incident: Incident) -> Bool {
  rows = rows_named(incident.lines[0])
  own_entry = if clerk == :first { paper.link.first } else { paper.link.second }
  own_row = if clerk == :first { rows.first } else { rows.second }
  own_entry == @entry and (incident.kind is :lone_form or own_row == @row)
}

// Each value is quoted on the last incident about its row, in both lists, and nowhere else.
fn expect_quoted(clerk: Clerk, planted: [Planted], reviewed: [Paper]) {
  book = samples.survey()
  sheet = csv.rows(checklist.spreadsheet(reviewed), ',')
  notes = sheet[1..].filter(row => not row[4].is_empty()).map(row => row[11])
  page = checklist.page(reviewed)
  written = final_data.forms_csv(book, reviewed) + final_data.household_csv(book, reviewed)
  for stray in planted {
    are_about =
      reviewed.flat_map(paper => paper.open.map(each_one => stray.is_about(clerk, paper, each_one)))
    last = are_about.find_last_where(is_about => is_about)
    quote = "\"{stray.value}\""
    expect notes.find_where(note => note.contains(quote)) == last
    expect page.count(quote) == if last is none { 0 } else { 1 }
    expect not written.contains(stray.value)

    at = last else continue
    sentence = notes[at].split_text(". ").first_where(part => part.contains(quote)) else ""
    expect sentence.contains("{clerk.name} clerk") and sentence.ends_with("row {stray.row + 1}")
    expect page.cut_text("\n  {at + 1}. ").1?.cut_text("\n\n").0.contains(sentence) == true
  }
}

// Rules on one incident at a time, in any way that its line takes, until there's none left.
fn expect_quoted_until_settled(edit rng: Rng, files: Files, planted: [Planted]) {
  var given = Rulings.new()
  first_list = checklist.page(files.reconcile(given).papers)
  expect planted.all(stray => first_list.contains("\"{stray.value}\""))

  loop {
    reviewed = files.reconcile(given).papers
    expect_quoted(files.clerk, planted, reviewed)
    incident = rng.choice(incidents_in(reviewed)) else break
    choices = match incident.kind {
      :lone_form | :lone_row => "keep|drop"
      :repeated_number => "drop"
      else => "first|second|separate"
    }

    supervisor.rule(edit given, [(incident.lines[0].check, pick(edit rng, choices))])
  }
}

test "a value past a row that has an incident is quoted there until it's settled" (seed: u32) {
  var rng = random.new(seed), own = List<Form>(), other = List<Form>(), planted = List<Planted>()
  for serial in 0..3 {
    paper = make_form(edit rng, serial)
    var typed = copy paper, checked = Form { ..paper, rows: [] }
    is_typed_once = rng.chance(0.2)
    for at, row in paper.rows {
      is_missed = is_typed_once or rng.chance(0.2)
      if not is_missed { checked.rows.push(row) }
      if rng.chance(0.4) { continue }

      edit cells = typed.rows[at]
      if not is_missed or rng.chance(0.5) { mistype(edit rng, edit cells) }
      value = "S{planted.size}x"
      cells.grow_by(rng.below(2), "")
      cells.push(value)
      planted.push(Planted { value, entry: serial, row: at })
    }

    rng.shuffle(edit checked.rows)
    own.push(typed)
    if not is_typed_once { other.push(checked) }
  }

  clerk: Clerk = if rng.chance(0.5) { :first } else { :second }
  files = Files { clerk, own: as_file(own), other: as_file(other) }
  expect_quoted_until_settled(edit rng, files, planted)
}

// A jumped field, or one or two typos.
fn mistype(edit rng: Rng, edit row: List<Text>) {
  if rng.chance(0.5) {
    row.insert(rng.below(4), "")
    row.truncate(row.size - 1)
  } else {
    for _ in 0..2 { row[rng.below(row.size)] = "777" }
  }
}

// A form's lines, with its rows in the order of `people`. Those in `early` begin one column early.
fn with_early_rows(edit rng: Rng, form: Form, people: [Size], early: [Size]) -> List<Text> {
  var lines: List<Text> = [(form.identity + form.answers).join(",")]
  for person in people {
    var cells: List<Text> = form.identity.map(cell => if rng.chance(0.5) { cell } else { "" })
    cells.grow_by(form.answers.size - if early.has(person) { 1 } else { 0 }, "")
    lines.push((cells + form.rows[person]).join(","))
  }

  lines
}

test "any rows begun early, by either clerk, are a run each and stay in their form" (seed: u32) {
  var rng = random.new(seed), own = List<Text>(), other = List<Text>(), planted = List<Planted>()
  truth = List.filled_by(3, serial => make_form(edit rng, serial))
  clerk: Clerk = if rng.chance(0.5) { :first } else { :second }
  var slip_count = 0
  for serial, paper in truth {
    in_order: List<Size> = List.filled_by(paper.rows.size, at => at)
    var typed = copy paper, shuffled = copy in_order
    var own_early = List<Size>(), other_early = List<Size>()
    rng.shuffle(edit shuffled)
    for at in in_order {
      match rng.below(4) {
        0 => own_early.push(at)
        1 => other_early.push(at)
        2 => {
          own_early.push(at)
          typed.rows[at][0] = "S{planted.size}x"
          planted.push(Planted { value: typed.rows[at][0], entry: serial, row: at })
        }
        else => {}
      }
    }

    var misnumbered = copy paper
    if rng.chance(0.3) {
      misnumbered.identity[1] += "0"
      slip_count += 1
    }

    slip_count += own_early.size + other_early.size
    own += with_early_rows(edit rng, typed, in_order, own_early)
    other += with_early_rows(edit rng, misnumbered, shuffled, other_early)
  }

  files = Files {
    clerk,
    own: samples.file(own.map(line => line[..])),
    other: samples.file(other.map(line => line[..])),
  }

  listed = files.reconcile().papers
  open = incidents_in(listed)
  expect listed.size == truth.size and open.size == slip_count

  // The clerk who began a row early has no name in its first column.
  var given = Rulings.new()
  for incident in open {
    expect incident.kind is :shifted_run | :different_numbers
    right: Clerk = if incident.kind is :different_numbers {
      clerk
    } else if incident.lines[1].first.starts_with("P") {
      :first
    } else {
      :second
    }

    supervisor.rule(edit given, [(incident.lines[0].check, right.name)])
  }

  ruled = files.reconcile(given).papers
  expect forms_in(ruled) == forms_on(truth) and people_in(ruled) == people_on(truth)
  expect_quoted_until_settled(edit rng, files, planted)
}

const ahero = "B1,1,Ahero,well,15,1,2,3,4"

fn ahero_files(own: [Str], other: [Str]) -> Files {
  Files { clerk: :second, own: samples.file(own), other: samples.file(other) }
}

// The same ruling on each incident of the first list.
fn Files.rule_on_all(self, ruling: Str) -> Rulings {
  supervisor.on_all(incidents_in(@reconcile().papers), ruling)
}

test "a ruling that was made without seeing a stray value lapses" {
  other: List<Str> = [ahero, "+Juma,M,36,1,3"]
  given = ahero_files([ahero, each("+Juma,,M,36,1", "+Juma,,M,36,1,3", "+Juma,,M,36,1,7")], other)
    .rule_on_all("first")
  after = ahero_files([ahero, "+Juma,,M,36,1,8"], other).reconcile(given)
  expect after.lapsed.size == 1 and checklist.page(after.papers).contains(`"8"`)
}

test "a value that the other clerk confirmed is quoted once the two are ruled separate" {
  (own, value): (List<Str>, Str) = each(
    ([ahero, "+Juma,,M,36,1,3"], `"3"`),
    (["B1,1,Ahero,well,,15,1,2,3,4", "+Juma,M,36,1,3"], `"4"`),
  )
  files = ahero_files(own, [ahero, "+Juma,M,36,1,3"])
  expect not checklist.page(files.reconcile().papers).contains(value)
  expect checklist.page(files.reconcile(files.rule_on_all("separate")).papers).contains(value)
}

// These codes are from before any value was quoted: the version before commit 1adc30f.
test "a value that the other clerk confirms changes no code, so older lists' rulings apply" {
  files = ahero_files(["B1,1,Ahero,well,,15,1,2,3,4", "+Juma,,M,36,1,3"], [ahero, "+Juma,M,36,1,3"])
  expect files.reconcile().papers[0].open.map(incident => incident.lines[0].check)
    == ["kdd5e8be539420aba", "k4d4581236338c410"]
}

test "a ruling on a row with a stray value outlives a slip on another form" {
  row = each(",,,,,,,,Jume,M,36,1,3", "+Juma,,M,36,1,8")
  other: List<Str> = [ahero, "+Juma,M,36,1,3"]
  given = ahero_files([ahero, row], other).rule_on_all("first")
  after = ahero_files([ahero, row, "B1,2,Awasi", "+Otieno,,M,61,1,2"], other).reconcile(given)
  expect after.lapsed.is_empty() and after.papers[0].open.is_empty()
}
