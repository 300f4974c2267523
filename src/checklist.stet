// The checking list, as a spreadsheet to fill in and as a page to take to the papers.
import csv
import unicode
import ./incidents { Incident }
import ./papers { Paper }
import ./quotes

// An incident, and where its paper is. `sheet` counts from the top of the bundle.
data Item {
  number: Int,
  sheet: Int,
  paper: read Paper,
  incident: read Incident,
  quoted: List<Text>,
}

fn items(reviewed: [Paper]) -> List<Item> {
  // Each open incident is listed once, in the papers' order.
  claim result.map(item => item.incident) == reviewed.flat_map(paper => paper.open)

  var listed = List<Item>(), sheets_in = Map<Text, Int>()
  for done, paper in reviewed {
    spec earlier = reviewed[..done].flat_map(each_one => each_one.open)

    invariant listed.map(item => item.incident) == earlier

    edit sheet = sheets_in.get_or_insert(paper.likely_bundle, 0)
    sheet += 1
    for at, incident in paper.open {
      invariant listed.map(item => item.incident) == earlier + paper.open[..at]

      quoted = quotes.in_incident(paper.quotes, paper.open, at)
      listed.push(Item { number: listed.size + 1, sheet, paper, incident, quoted })
    }
  }

  listed
}

const columns: List<Text> = [
  "incident", "bundle", "sheet", "form", "problem", "row", "field", "first", "second", "suggestion",
  "ruling", "note", "check",
]

pub fn spreadsheet(reviewed: [Paper]) -> Text {
  // Without these formats a spreadsheet would show 007 as 7, and hide what the clerks differ on.
  var out = csv.Writer.for_people(',', columns.map(_ => csv.ColumnFormat.words))
  out.write_row(columns)
  for item in items(reviewed) {
    incident = item.incident
    for at, line in incident.lines {
      is_heading = at == 0
      var remarks: List<Text> = if is_heading { notes(item) } else { [] }
      if line.fault is some(fault) { remarks.push(fault) }
      if line.ruling is some(ruling) { remarks.push("Already ruled: {ruling.text}") }
      out.write_row([
        "{item.number}",
        item.paper.likely_bundle,
        "{item.sheet}",
        item.paper.likely_number,
        if is_heading { incident.kind.label } else { "" },
        line.row,
        if line.field.is_empty() { "(all)" } else { line.field },
        line.first,
        line.second,
        if is_heading { incident.suggestion?.clerk.name else "" } else { "" },
        "",
        remarks.join(". "),
        line.check,
      ])
    }
  }

  "\u{feff}{out.take_text()}"
}

fn notes(item: Item) -> List<Text> {
  reason: Text = item.incident.suggestion?.reason else ""
  all_notes = [item.incident.note] + item.quoted + [reason]
  all_notes.filter(note => not note.is_empty()).map(note => capitalized(note))
}

// Each of these texts begins with one of the program's own words.
fn capitalized(text: Str) -> Text { text[..1].upper_ascii() + text[1..] }

const how_to_rule = """
  Look at each paper, and then fill in the ruling column of checklist.csv.
    An answer                  first, second, blank, refused, or the answer on the paper
    Text neither clerk typed   the answer on the paper, in [square brackets]
    All of a shifted run       first or second
    A row or form typed once   keep or drop
    Not the same row or form   separate
  """

const how_to_rule_on_faults = """
  For an answer that's against the codebook:
    The paper really has it    keep, or else first or second if the clerks differ
    The paper has another      blank, refused, or the answer on the paper
    Another answer is wrong    rule on that field too. Each has a line in checklist.csv
  """

pub fn page(reviewed: [Paper]) -> Text {
  listed = items(reviewed)
  if listed.is_empty() { return "There is nothing to check.\n" }

  var lines = List<Text>()
  for at, item in listed {
    paper = item.paper
    is_new_bundle = at == 0 or listed[at - 1].paper.likely_bundle != paper.likely_bundle
    if is_new_bundle {
      lines.extend(["", "===== Bundle {or_blank(paper.likely_bundle)} ====="])
    }

    if is_new_bundle or listed[at - 1].sheet != item.sheet {
      lines.extend([
        "",
        "Sheet {item.sheet}, form {or_blank(paper.likely_number)} ({paper.origin})",
      ])
    }

    lines.extend(["", "  {item.number}. {capitalized(item.incident.kind.label)}"])
    for line in details(item) { lines.push("     {line}") }
  }

  heading = "Checking list: {listed.size.with_noun("incident", "incidents")}"
  has_faults = listed.any(item => item.incident.kind is :against_codebook)
  help: Text = if has_faults { "{how_to_rule}\n\n{how_to_rule_on_faults}" } else { how_to_rule }
  "{heading}\n\n{help}\n{lines.map(line => on_one_line(line)).join("\n")}\n"
}

fn details(item: Item) -> List<Text> {
  incident = item.incident
  var grid: List<List<Text>> = [["field", "first", "second", "on paper"]]
  for line in incident.lines {
    if line.field.is_empty() { continue }
    if incident.kind is :against_codebook and line.fault is none { continue }
    place = if line.row.is_empty() { line.field } else { "{line.field}, row {line.row}" }
    on_paper = line.ruling.map(ruling => "ruled: {ruling.text}") else "________"
    grid.push([place, on_one_line(line.first), on_one_line(line.second), on_paper])
  }

  table_text = unicode.format_table(grid, [:left, :left, :left, :left])
  var lines: List<Text> = table_text.lines().map(line => Text(line))
  reasons = incident.lines.filter_map(line => line.fault)
  for note in reasons + notes(item) { lines.push("{note}.") }
  if incident.suggestion is some(suggestion) { lines.push("Suggestion: {suggestion.clerk.name}") }
  lines
}

fn or_blank(name: Str) -> Str {
  if name.is_empty() { "(blank)" } else { name }
}

fn on_one_line(text: Str) -> Text {
  var shown = ""
  for character in text.chars {
    shown.push_char(if character.is_unsafe_to_print() { '\u{fffd}' } else { character })
  }

  shown
}
