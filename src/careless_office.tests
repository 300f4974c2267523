// The whole job when both clerks slip on the same papers, so that neither entry can be chosen
// whole. The supervisor fills in checklist.csv, on any of its lines and over several rounds.
import csv
import random { Rng }
import ./checklist
import ./codebook { Codebook }
import ./entries { Clerk }
import ./fields { Field }
import ./incidents { Incident, Line }
import ./jobs { forms_in, listed_lines, people_in }
import ./matching { Link }
import ./paper_forms {
  Form, forms_on, is_part_of, make_form, people_on, pick, rows_named, slip, typed,
}
import ./papers { Paper }
import ./reconciliation
import ./rulings { Rulings }
import ./samples

// An entry, the paper that it's really of, and which of that paper's rows each of its own is.
data Typed { form: Form, serial: Size, people: List<Size> }

fn mistype(edit rng: Rng, book: Codebook, paper: Form, serial: Size) -> Typed {
  var form = copy paper, people: List<Size> = List.filled_by(paper.rows.size, at => at)
  if rng.chance(0.2) { form.identity[1] = "{100 + rng.below(8)}" }
  if rng.chance(0.1) { form.identity[0] = pick(edit rng, "B8|B9|B77|") }
  for at, field in book.questions {
    if form.answers[at] == "refused" and rng.chance(0.5) {
      form.answers[at] = field.refusal_codes[0]
    }
  }

  if rng.chance(0.7) { slip(edit rng, edit form.answers) }
  if rng.chance(0.3) { rng.shuffle(edit people) }
  if rng.chance(0.1) { people.push(people[0]) }
  if rng.chance(0.2) { people.remove(0) }
  form.rows = people.map(person => paper.rows[person])
  for edit row in form.rows {
    if rng.chance(0.3) { slip(edit rng, edit row) }
  }

  Typed { form, serial, people }
}

fn share_a_slip(columns: [Field], on_paper: [Text], a: [Text], b: [Text]) -> Bool {
  any at, field in columns {
    field.read(a[at]).answer == field.read(b[at]).answer
      and field.read(a[at]).answer != field.read(on_paper[at]).answer
  }
}

// Typing twice can't show a slip that both clerks make, so those are left out.
fn can_be_caught(book: Codebook, paper: Form, a: Typed, b: Typed) -> Bool {
  if share_a_slip([book.bundle, book.number], paper.identity, a.form.identity, b.form.identity)
      or share_a_slip(book.questions, paper.answers, a.form.answers, b.form.answers) {
    return false
  }

  for at, person in a.people {
    for other_at, other in b.people {
      (row, other_row) = (a.form.rows[at], b.form.rows[other_at])
      if person != other and row == other_row { return false }
      if person == other and share_a_slip(book.household, paper.rows[person], row, other_row) {
        return false
      }
    }
  }

  not a.people.any(person => [a, b].all(entry => entry.people.count(other => other == person) > 1))
}

fn Typed.has_every_row(self, paper: Form) -> Bool { Set.of(@people).size == paper.rows.size }

data Office {
  book: Codebook,
  truth: List<Form> = [],
  first: List<Typed> = [],
  second: List<Typed> = [],
}

fn make_office(edit rng: Rng) -> Office {
  var office = Office { book: samples.survey() }
  while office.truth.size < 6 {
    serial = office.truth.size
    paper = make_form(edit rng, serial)
    (a, b) =
      (mistype(edit rng, office.book, paper, serial), mistype(edit rng, office.book, paper, serial))
    (first, second) = (List.filled(copy_count(edit rng), a), List.filled(copy_count(edit rng), b))

    // No ruling can add a row, so some entry has to have them all.
    if can_be_caught(office.book, paper, a, b)
        and (first + second).any(entry => entry.has_every_row(paper)) {
      office.truth.push(paper)
      office.first += first
      office.second += second
    }
  }

  office
}

fn copy_count(edit rng: Rng) -> Int {
  if rng.chance(0.8) { 1 } else { 2 * rng.below(2) }
}

fn Office.entries(self, link: Link) -> List<Typed> {
  [link.first.map(at => @first[at]), link.second.map(at => @second[at])].filter_map(entry => entry)
}

fn Office.is_mispaired(self, paper: Paper) -> Bool {
  @entries(paper.link) is [a, b] and a.serial != b.serial
}

fn Office.is_mixed_up(self, paper: Paper) -> Bool {
  @is_mispaired(paper)
    or paper.household.rows.any(row => @people(paper, row.link) is [a, b] and a != b)
}

// Of the papers that are really one, the supervisor keeps a pair, or else an entry with every row.
fn Office.is_spare(self, paper: Paper, reviewed: [Paper]) -> Bool {
  serial = @entries(paper.link)[0].serial
  best = reviewed.filter(other => @entries(other.link)[0].serial == serial).min_by(other => {
    own = @entries(other.link)
    (
      -own.size,
      not own[0].has_every_row(@truth[serial]),
      other.link.first else -1,
      other.link.second else -1,
    )
  })

  best?.link != paper.link
}

// Who is in these rows of the paper's entries.
fn Office.people(self, paper: Paper, rows: Link) -> List<Size> {
  var found = List<Size>()
  if (paper.link.first, rows.first) is (some(at), some(row)) { found.push(@first[at].people[row]) }
  if (paper.link.second, rows.second) is (some(at), some(row)) {
    found.push(@second[at].people[row])
  }

  found
}

// The field that the line is about, and what the paper has there.
fn Office.look_up(self, paper: Paper, line: Line) -> (Field, Text) {
  form = @truth[@entries(paper.link)[0].serial]
  (columns, cells) = if line.row.is_empty() {
    ([@book.bundle, @book.number] + @book.questions, form.identity + form.answers)
  } else {
    (copy @book.household, copy form.rows[@people(paper, rows_named(line))[0]])
  }

  at = columns.find_where(field => field.name == line.field) else panic("a field")
  (columns[at], cells[at])
}

// Any of the ways to rule for what the paper has.
fn Office.spell(self, edit rng: Rng, paper: Paper, line: Line) -> Text {
  (field, answer) = @look_up(paper, line)
  var ways: List<Text> = ["[{answer}]"]
  if answer == "" {
    ways += ["blank", "(blank)"]
  } else if answer == "refused" {
    ways += ["Refused", "(refused)", field.refusal_codes[0], "{field.refusal_codes[0]} (refused)"]
  } else if not field.takes_any_text or answer == line.first or answer == line.second {
    ways += [answer, if field.ranges.is_empty() { answer } else { "0{answer}" }]
  }

  if is_shown(line.first, answer) { ways.push("first") }
  if is_shown(line.second, answer) { ways.push("second") }
  rng.choice(ways) else panic("a way")
}

fn is_shown(shown: Str, answer: Str) -> Bool {
  if answer == "refused" {
    shown.ends_with("(refused)")
  } else {
    shown == if answer == "" { "(blank)" } else { answer }
  }
}

// What a supervisor writes in one round, by the check code of its line.
type Pen = Map<Text, Text>

// Rules for one clerk on all of the incident, and corrects them on each line where they're wrong.
fn Office.correct(self, edit rng: Rng, edit pen: Pen, paper: Paper, lines: [Line], clerk: Clerk) {
  for line in lines {
    shown = if clerk == :first { line.first } else { line.second }
    if not is_shown(shown, @look_up(paper, line).1) {
      pen[line.check] = @spell(edit rng, paper, line)
    }
  }
}

fn Office.rule_on(self, edit rng: Rng, edit pen: Pen, paper: Paper) {
  mixed = paper.open.filter(
    incident => @people(paper, rows_named(incident.lines[0])) is [a, b] and a != b
  )
  for incident in mixed {
    pen[(rng.choice(incident.lines) else panic("a line")).check] = "separate"
  }

  if not mixed.is_empty() { return }

  var present = Set.of(paper.household.rows.map(row => @people(paper, row.link)[0]))
  for incident in paper.open {
    if rng.chance(0.2) { continue }  // It's left for a later round.
    (heading, rest) = (incident.lines[0], incident.lines[1..])
    if incident.kind is :lone_form | :lone_row {
      pen[heading.check] = "keep"
      for lines in rest.chunks_by(line => line.row) {
        clerk: Clerk = if lines[0].first.is_empty() { :second } else { :first }
        if lines[0].row.is_empty() or present.add(@people(paper, rows_named(lines[0]))[0]) {
          @correct(edit rng, edit pen, paper, lines, clerk)
        } else if incident.kind is :lone_row {
          pen[heading.check] = "drop"
        } else {
          for line in lines { pen[line.check] = "blank" }
        }
      }
    } else if incident.kind is :shifted_run and rng.chance(0.5) {
      clerk: Clerk = if rng.chance(0.5) { :first } else { :second }
      pen[heading.check] = clerk.name
      @correct(edit rng, edit pen, paper, rest, clerk)
    } else {
      for line in incident.lines {
        if line.field.is_empty() or line.ruling is not none or rng.chance(0.2) { continue }
        pen[line.check] = @spell(edit rng, paper, line)
      }
    }
  }
}

// Entries of different papers are separated first, since that can change the other pairs.
fn Office.round(self, edit rng: Rng, reviewed: [Paper]) -> Pen {
  var pen = Pen()
  for paper in reviewed.filter(paper => @is_mispaired(paper)) {
    lines = listed_lines([paper]).filter(line => line.row.is_empty())
    pen[(rng.choice(lines) else panic("nothing shows that these are two papers")).check] =
      "separate"
  }

  if not pen.is_empty() { return pen }
  for paper in reviewed {
    if @is_spare(paper, reviewed) {
      pen[paper.open[0].lines[0].check] = "drop"
    } else {
      @rule_on(edit rng, edit pen, paper)
    }
  }

  pen
}

fn filled_in(reviewed: [Paper], pen: Pen) -> Text {
  rows = csv.rows(checklist.spreadsheet(reviewed), ',')
  expect rows[1..].map(row => row[12]) == listed_lines(reviewed).map(line => line.check)
  var out = csv.Writer.for_programs(',')
  for row in rows {
    out.write_row(row[..10] + [pen.get(row[12]) else row[10]] + row[11..])
  }

  out.take_text()
}

test "whatever both clerks get wrong, the rulings lead to just what's on the papers" (seed: u32) {
  expect_papers_recovered(seed)
}

test "two rows that slid, one with a typo, aren't aligned with each other" {
  expect_papers_recovered(61993)
}

test "two people whose names were given the same slip can be separated" {
  expect_papers_recovered(3230582433)
}

fn expect_papers_recovered(seed: u32) {
  var rng = random.new(seed), given = Rulings.new()
  office = make_office(edit rng)
  book = office.book
  (first, second) =
    (typed(office.first.map(entry => entry.form)), typed(office.second.map(entry => entry.form)))
  (forms, rows) = (forms_on(office.truth), people_on(office.truth))
  for _ in 0..40 {
    reviewed = reconciliation.reconcile(book, first, second, given).papers

    // Two people's rows can share a slip, and it's then agreed until they're separated.
    expect reviewed.all(paper => not office.is_mixed_up(paper) or not paper.open.is_empty())
    sorted_out = reviewed.filter(paper => not office.is_mixed_up(paper))
    forms_csv = forms_in(sorted_out)
    household_csv = people_in(sorted_out)
    if listed_lines(reviewed).is_empty() {
      expect forms_csv == forms.sorted() and household_csv == rows.sorted()
      return
    }

    checks = listed_lines(reviewed).map(line => line.check)
    expect Set.of(checks).size == checks.size
    expect forms_csv.all(
      line => forms.any(form => is_part_of(line.replace(",open,", ",complete,"), form))
    )
    expect household_csv.all(line => rows.any(row => is_part_of(line, row)))
    given.add_file("list", filled_in(reviewed, office.round(edit rng, reviewed)))
  }

  panic("the checking list never came to an end")
}
