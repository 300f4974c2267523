// The whole job, from files in which answers have slid along a line, even out of their section.
import random { Rng }
import ./checklist
import ./clerk_files
import ./jobs { forms_in, incidents_in, people_in }
import ./matching { Link }
import ./paper_forms { Form, as_file, forms_on, make_form, people_on, pick, slips_at }
import ./papers { Paper }
import ./quotes { Unquotable }
import ./rulings { Rulings }
import ./samples
import ./supervisor

fn reconciled(first: Str, second: Str, given: Rulings = Rulings.new()) -> List<Paper> {
  jobs.reconcile_files(first, second, given).papers
}

fn jump(edit rng: Rng, edit cells: List<Text>) {
  at = rng.below(cells.size)
  for _ in 0..=rng.below(3) { cells.insert(at, "") }
}

test "whichever questions both clerks jump, the households are those on the papers" (seed: u32) {
  var rng = random.new(seed)
  truth = List.filled_by(3, serial => make_form(edit rng, serial))
  var first = copy truth, second = copy truth
  for at in 0..truth.size {
    jump(edit rng, edit first[at].answers)
    if rng.chance(0.3) { second[at] = first[at] } else { jump(edit rng, edit second[at].answers) }
  }

  (a, b) = (as_file(first), as_file(second))
  listed = reconciled(a, b)
  expect people_in(listed)
    == people_on(
      truth.filter(
        form => listed.any(paper => paper.is_identified and paper.likely_number == form.identity[1])
      )
    ).sorted()

  // What was pushed out is at most one incident, which can be dropped.
  expect listed.all(
    paper => paper.open.count(incident => not incident.lines[0].row.is_empty()) <= 1
  )
  on_rows = incidents_in(listed).filter(incident => not incident.lines[0].row.is_empty())
  after = reconciled(a, b, supervisor.on_all(on_rows, "drop"))
  expect people_in(after) == people_in(listed)
  expect incidents_in(after).size == incidents_in(listed).size - on_rows.size
}

// A clerk's file with empty rows anywhere, in which the people in `early` begin one column early.
fn with_gaps(edit rng: Rng, truth: [Form], early: [Text]) -> Text {
  var lines = List<Text>()
  repeated = rng.below(3)  // How much of the bundle and the number is on each line.
  for form in truth {
    var margin = copy form.identity[..repeated], rows = copy form.rows
    margin.grow_to(form.identity.size + form.answers.size, "")
    rng.shuffle(edit rows)
    lines.push((form.identity + form.answers).join(","))
    for row in rows {
      while rng.chance(0.3) {
        lines.push(pick(edit rng, "{margin.join(",")}|{form.identity[0]}|,,"))
      }

      lines.push((margin[..margin.size - if early.has(row[0]) { 1 } else { 0 }] + row).join(","))
    }
  }

  samples.file(lines.map(line => line[..]))
}

test "empty rows and early ones leave each person in their household, or stop the run" (seed: u32) {
  var rng = random.new(seed), in_first = List<Text>(), in_second = List<Text>()
  truth = List.filled_by(3, serial => make_form(edit rng, serial))
  for row in truth.flat_map(form => form.rows) {
    if rng.chance(0.25) { in_first.push(row[0]) }
    if rng.chance(0.25) { in_second.push(row[0]) }
  }

  (a, b) = (with_gaps(edit rng, truth, in_first), with_gaps(edit rng, truth, in_second))
  is_ambiguous = in_first.any(name => in_second.has(name))
  listed = reconciled(a, b) catch _ {
    expect is_ambiguous
    return
  }

  expect not is_ambiguous and listed.all(paper => paper.is_identified)
  expect listed.map(paper => paper.household.rows.size) == truth.map(form => form.rows.size)
  expect incidents_in(listed).size == in_first.size + in_second.size
}

// The cells of each line of a clerk's file, whose household begins at the column `household_at`.
data Sheet { lines: List<List<Text>>, household_at: Size }

const household_size = 5

fn make_sheet(edit rng: Rng, truth: [Form]) -> Sheet {
  split = rng.below(truth[0].answers.size + 1)
  text = samples.with_household_at(split, as_file(truth))
  var lines: List<List<Text>> = text.lines().map(line => line.split(',').map(cell => Text(cell)))
  if rng.chance(0.5) {
    for at in 2..lines.size {
      if lines[at][0].is_empty() { lines[at][0] = lines[at - 1][0] }
    }
  }

  Sheet { lines, household_at: 2 + split }
}

fn Sheet.text(self) -> Text { @lines.map(cells => "{cells.join(",")}\n").join("") }

// The files that a slip somewhere on this line gives, if a moved answer stays in its section.
fn Sheet.after_slips(self, edit rng: Rng, line: Size) -> List<Text> {
  cells = @lines[line]
  is_row = cells[1].is_empty()

  // Nothing here is about missing a bundle or a number, or typing one again.
  margin = cells[..2].count(cell => not cell.is_empty())
  var files = List<Text>()
  for slip in slips_at(cells[margin..], rng.below(cells.size - margin)) {
    if not slip.keeps_an_answer(at => {
      column = margin + at
      is_row == (@household_at <= column < @household_at + household_size) and column < cells.size
    }) {
      continue
    }

    var slid = copy self
    slid.lines[line] = cells[..margin] + slip.cells
    files.push(slid.text())
  }

  files
}

// What's in the columns of each form's questions and rows.
fn answers_in(file: Str) -> List<Text> {
  clerk_files.parse(file, samples.survey()).entries
    .flat_map(entry => entry.cells + entry.rows.flat_map(row => row.cells))
    .map(cell => cell.typed)
}

test "one slip on any line is one incident, and ruling on it gives what's on the paper" (
  seed: u32,
) {
  var rng = random.new(seed)
  form = make_form(edit rng, 0)
  sheet = make_sheet(edit rng, [form])
  right = sheet.text()
  for line in [1, 2 + rng.below(form.rows.size)] {
    for slid in sheet.after_slips(edit rng, line) {
      (a, b, careful) = if rng.chance(0.5) {
        (right, slid, "first")
      } else {
        (slid, right, "second")
      }

      listed = reconciled(a, b) catch Unquotable(_) {
        // Each answer that moved landed on its like, so no incident can show the one that's left
        // over.
        expect answers_in(slid) == answers_in(right)
        continue
      }

      open = incidents_in(listed)
      expect listed is [paper] and paper.is_identified and open.size == 1
      expect listed[0].household.rows.size == form.rows.size

      settled = reconciled(a, b, supervisor.on_all(open, careful))
      expect forms_in(settled) == forms_on([form])
      expect people_in(settled) == people_on([form]).sorted()
    }
  }
}

test "slips by both clerks on one line add or take nobody unseen, wherever the household is" (
  seed: u32,
) {
  var rng = random.new(seed)
  form = make_form(edit rng, 0)
  sheet = make_sheet(edit rng, [form])
  line = 1 + rng.below(1 + form.rows.size)
  others = sheet.after_slips(edit rng, line)
  for a in sheet.after_slips(edit rng, line) {
    b = if rng.chance(0.5) { a } else { rng.choice(others) else a }
    listed = reconciled(a, b) catch _ { continue }

    // Any other form is listed in full as typed once. Or else it's within README.md's limit on a
    // row that slid into the number, and what's left of that row is listed.
    top = Link { first: 0, second: 0 }
    (own, others_listed) =
      (listed.filter(one => one.link == top), listed.filter(one => one.link != top))
    expect others_listed.all(
      other => other.open.any(incident => incident.kind is :lone_form)
        or (sheet.household_at <= 4
          and other.open.any(incident => incident.kind is :possible_spill))
    )
    (paper, is_split) = (own[0], not others_listed.is_empty())
    waiting = paper.open.count(incident => incident.kind is :lone_row)
    expect paper.household.rows.size <= form.rows.size
    expect paper.household.rows.size + waiting >= form.rows.size or is_split
  }
}

const in_middle =
  "bundle,form,village,source,minutes,name,sex,age,sick,days,treats,method,toilet,sharing\n"

const ahero = "B2,1041,Ahero,well,30,,,,,,1,2,3,4"

fn outline(first: Str, second: Str) -> Text {
  incidents_in(reconciled(first, second)).map(incident => incident.kind.label).join(", ")
}

test "each clerk's own columns say where their answers may slide" {
  last = samples.file(["B2,1041,Ahero,well,30,1,2,3,4"])
  slid = in_middle + each("B2,1041,,,Ahero,well,30,,,,,,1,2,3,4", "B2,1041,Ahero,,,,,,1,2,3,4")
  expect outline(last, slid) == "shifted run" and outline(slid, last) == "shifted run"
  expect outline(in_middle + ahero, last.replace("well", ",,well")) == "shifted run"
}

test "a slip of its own is still listed apart from a run beside the household" {
  expect outline(in_middle + ahero, in_middle + "B2,1041,Ahero,,well,30,,,,,0,2,3,4")
    == "shifted run, answers differ"
}

test "a slide through a person on the form's line is one run in each section" {
  right = in_middle + "B2,1041,Ahero,well,30,Juma,M,36,1,3,1,2,3,4"
  expect outline(right, right.replace("Ahero", ",,Ahero")) == "shifted run, shifted run"
}

test "answers that both clerks pulled back into the household aren't a person until kept" {
  both = in_middle + "B2,1041,Ahero,30,,,,,,1,2,3,4"
  expect outline(both, both) == "may not be a person"
}

test "a confirmed value in the household's columns is quoted once the two are ruled separate" {
  (right, slid) = (in_middle + ahero, in_middle + "B2,1041,Ahero,,well,30,,,,,1,2,3,4")
  listed = reconciled(right, slid)
  expect listed[0].quotes.is_empty()
  expect checklist.page(
    reconciled(right, slid, supervisor.on_all(incidents_in(listed), "separate"))
  ).contains(`The second clerk also typed "30" in the household's columns of the form's line`)
}

test "an answer that was typed several times, right into the household, is one run" {
  slid = ahero.replace("well", "well,well,well,well")
  expect outline(in_middle + ahero, in_middle + slid) == "shifted run"
}

test "a slip that only leaves a value past the last column stops the run" {
  right = in_middle + "B2,1041,Ahero,well,30,,,,,,1,1,1,1"
  expect reconciled(right, right + ",1") fails Unquotable { clerk: :second, .. }
}

test "a row that both clerks slid into the number is listed, if the codebook can't tell" {
  both = samples.with_household_at(0, samples.file(["B8,100,Ahero,well,121,0,,1,1"])) + "M,2,0"
  expect outline(both, both) == "may not be a person"
}
