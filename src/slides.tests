// The whole job, from files in which answers have slid along a line, even out of their section.
import random { Rng }
import ./entries
import ./final_data
import ./incidents { Incident }
import ./paper_forms { Form, as_data, as_file, body, make_form, pick, slips_at }
import ./papers { Paper }
import ./reconciliation
import ./rulings { Rulings }
import ./samples
import ./spills

fn reconciled(first: Str, second: Str, given: Rulings = Rulings.new()) -> List<Paper> {
  book = samples.survey()
  both = spills.resolve(book, entries.parse(first, book), entries.parse(second, book))
  reconciliation.reconcile(book, both.0, both.1, given).papers
}

fn incidents_of(reviewed: [Paper]) -> List<Incident> { reviewed.flat_map(paper => paper.open) }

// The same ruling on each of these incidents.
fn ruled(open: [Incident], ruling: Str) -> Rulings {
  var given = Rulings.new()
  lines = open.map(incident => "{incident.lines[0].check},{ruling}\n")
  given.add_file("list", "check,ruling\n{lines.join("")}")
  given
}

fn people_in(reviewed: [Paper]) -> List<Text> {
  body(final_data.household_csv(samples.survey(), reviewed))
}

fn people_on(truth: [Form]) -> List<Text> {
  truth.flat_map(form => form.rows.map(row => "{form.identity[1]},{as_data(row)}")).sorted()
}

fn jump(edit rng: Rng, edit cells: List<Text>) {
  at = rng.below(cells.size)
  for _ in 0..=rng.below(3) { cells.insert(at, "") }
}

test "whichever questions both clerks jump, the households are those on the papers" (seed: u32) {
  var rng = random.new(seed)
  truth = List.filled_by(3, serial => make_form(edit rng, serial))
  var first = copy truth, second = copy truth
  for at in 0..truth.size {
    jump(edit rng, edit first[at].answers)
    if rng.chance(0.3) { second[at] = first[at] } else { jump(edit rng, edit second[at].answers) }
  }

  (a, b) = (as_file(first), as_file(second))
  listed = reconciled(a, b)
  expect people_in(listed) == people_on(
    truth.filter(
      form => listed.any(paper => paper.is_identified and paper.likely_number == form.identity[1])
    )
  )

  // What was pushed out is at most one incident, which can be dropped.
  expect listed.all(
    paper => paper.open.count(incident => not incident.lines[0].row.is_empty()) <= 1
  )
  on_rows = incidents_of(listed).filter(incident => not incident.lines[0].row.is_empty())
  after = reconciled(a, b, ruled(on_rows, "drop"))
  expect people_in(after) == people_in(listed)
  expect incidents_of(after).size == incidents_of(listed).size - on_rows.size
}

// A clerk's file with empty rows anywhere, in which the people in `early` begin one column early.
fn with_gaps(edit rng: Rng, truth: [Form], early: [Text]) -> Text {
  var lines = List<Text>()
  repeated = rng.below(3)  // How much of the bundle and the number is on each line.
  for form in truth {
    var margin = copy form.identity[..repeated], rows = copy form.rows
    margin.grow_to(form.identity.size + form.answers.size, "")
    rng.shuffle(edit rows)
    lines.push((form.identity + form.answers).join(","))
    for row in rows {
      while rng.chance(0.3) {
        lines.push(pick(edit rng, "{margin.join(",")}|{form.identity[0]}|,,"))
      }

      lines.push((margin[..margin.size - if early.has(row[0]) { 1 } else { 0 }] + row).join(","))
    }
  }

  samples.file(lines.map(line => line[..]))
}

test "empty rows and early ones leave each person in their household, or stop the run" (seed: u32) {
  var rng = random.new(seed), in_first = List<Text>(), in_second = List<Text>()
  truth = List.filled_by(3, serial => make_form(edit rng, serial))
  for row in truth.flat_map(form => form.rows) {
    if rng.chance(0.25) { in_first.push(row[0]) }
    if rng.chance(0.25) { in_second.push(row[0]) }
  }

  (a, b) = (with_gaps(edit rng, truth, in_first), with_gaps(edit rng, truth, in_second))
  is_in_doubt = in_first.any(name => in_second.has(name))
  listed = reconciled(a, b) catch _ {
    expect is_in_doubt
    return
  }

  expect not is_in_doubt and listed.all(paper => paper.is_identified)
  expect listed.map(paper => paper.household.rows.size) == truth.map(form => form.rows.size)
  expect incidents_of(listed).size == in_first.size + in_second.size
}

test "one slip on any line is one incident, and ruling on it gives what's on the paper" (
  seed: u32,
) {
  var rng = random.new(seed)
  form = make_form(edit rng, 0)
  (book, right) = (samples.survey(), as_file([form]))
  row = rng.below(form.rows.size)
  for line in [0, 1 + row] {
    cells = if line == 0 { form.answers } else { form.rows[row] }
    for slip in slips_at(cells, rng.below(cells.size)) {
      if not slip.keeps_an_answer(column => column < cells.size) { continue }
      var typed = copy form
      if line == 0 { typed.answers = slip.cells } else { typed.rows[row] = slip.cells }
      slid = as_file([typed])
      (a, b, careful) = if rng.chance(0.5) {
        (right, slid, "first")
      } else {
        (slid, right, "second")
      }

      listed = reconciled(a, b)
      open = incidents_of(listed)
      expect open.size == 1 and listed[0].is_identified and listed[0].quotes.is_empty()
      expect listed[0].household.rows.size == form.rows.size

      settled = reconciled(a, b, ruled(open, careful))
      expect body(final_data.forms_csv(book, settled))
        == ["{as_data(form.identity)},complete,{as_data(form.answers)}"]
      expect people_in(settled) == people_on([form])
    }
  }
}
