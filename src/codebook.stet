// The survey's fields, in the order that they have on paper.
import unicode
import ./answers { Answer, Value }
import ./fields { Field, Range, Skip }
import ./numbers
import ./sheets { Columns, Mistake }

// `questions` are asked once on each form, and `household` once for each of its rows.
pub data Codebook { bundle: Field, number: Field, questions: List<Field>, household: List<Field> }

// The fields that a form has just once.
pub fn Codebook.own_fields(self) -> List<Field> { [@bundle, @number] + @questions }

// A skip can only be read once the fields after it are known.
data Draft { line: Size, is_household: Bool, field: Field, skips: Text }

// Every form has these two, which the codebook may describe but needn't.
const identifiers: List<Text> = ["bundle", "form"]

// "status" is a column of the final data, and "end" is where a skip may go.
const reserved_names: List<Text> = ["status", "end"]

pub fn parse(text: Str) -> Codebook {
  var drafts = List<Draft>()
  columns = Columns {
    required: ["field", "section", "allowed"],
    optional: ["refused", "skip"],
    ignores_case: true,
    allows_others: true,
  }

  sheets.each_line(text, columns, (line, cells) => {
    draft = read_draft(line, cells)
    if drafts.any(other => other.field.name == draft.field.name) {
      fail Mistake { line, message: "two fields are named \"{draft.field.name}\"" }
    }

    drafts.push(draft)
  })

  asked = drafts.filter(draft => not identifiers.has(draft.field.name))
  if asked.is_empty() { fail Mistake { line: 1, message: "there are no questions" } }
  Codebook {
    bundle: identifier(drafts, "bundle"),
    number: identifier(drafts, "form"),
    questions: with_skips(asked.filter(draft => not draft.is_household)),
    household: with_skips(asked.filter(draft => draft.is_household)),
  }
}

fn identifier(drafts: [Draft], name: Str) -> Field {
  drafts.first_where(draft => draft.field.name == name)?.field
    else Field { name, takes_any_text: true }
}

fn read_draft(line: Size, cells: [Str]) -> Draft {
  [name, section, allowed, refused, skips] = cells else panic("the codebook has five columns")
  if name.is_empty() or reserved_names.has(name) {
    fail Mistake { line, message: "a field can't be named \"{name}\"" }
  }

  if section is not "form" | "household" {
    fail Mistake { line, message: "the section has to be form or household" }
  }

  if identifiers.has(name) and (section != "form" or not skips.is_empty()) {
    fail Mistake { line, message: "{name} has to be in the form section, with no skip" }
  }

  var field = Field { name }
  for choice in items(allowed, '|') {
    // With both 1.1 and 1.10, or a and A, clerks who chose differently would seem to agree.
    if lists(field, choice) {
      fail Mistake { line, message: "\"{choice}\" can't be told from an earlier choice" }
    }

    allow(edit field, choice, line)
  }

  if field.ranges.is_empty() and field.words.is_empty() { field.takes_any_text = true }
  for code in items(refused, '|') { add_refusal_code(edit field, code, line) }
  Draft { line, is_household: section == "household", field, skips }
}

fn items(list: Str, separator: u8) -> List<Str> {
  require separator < 128

  list.split(separator).map(item => unicode.trim(item)).filter(item => not item.is_empty())
}

fn lists(field: Field, typed: Str) -> Bool { field.lists(field.read(typed).answer) }

fn allow(edit field: Field, choice: Str, line: Size) {
  if choice == "text" {
    field.takes_any_text = true
  } else if choice == "blank" {
    field.may_be_blank = true
  } else if choice.contains("..") or numbers.shortest(choice) is not none {
    field.ranges.push(read_range(choice)
      else fail Mistake { line, message: "\"{choice}\" isn't a range such as 0..120" })
  } else {
    field.words.push(unicode.nfc(choice))
  }
}

fn read_range(choice: Str) -> Range? {
  (before, after) = choice.cut_text("..")
  low = before.trim()
  high = (after else before).trim()
  range = Range {
    low: try (try numbers.shortest(low)).to_float(),
    high: try (try numbers.shortest(high)).to_float(),
    places: max(numbers.places(low), numbers.places(high)),
  }

  if range.low <= range.high { range } else { none }
}

fn add_refusal_code(edit field: Field, typed: Str, line: Size) {
  code = numbers.shortest(typed) else unicode.nfc(typed)
  if code.has(';') or code.has(',') {
    fail Mistake { line, message: "\"{typed}\" isn't one code. Put | between codes, as in 98|99" }
  }

  if code == "0" or lists(field, code) {
    fail Mistake { line, message: "{typed} is an answer, so it can't also mean refused" }
  }

  field.refusal_codes.push(code)
}

fn with_skips(section: [Draft]) -> List<Field> {
  var result = List<Field>()
  for at, draft in section {
    var field = copy draft.field
    for instruction in items(draft.skips, ';') {
      field.skips.push(read_skip(instruction, field, section, at))
    }

    result.push(field)
  }

  result
}

// Reads an instruction such as "0|refused -> toilet", on the field at `at`.
fn read_skip(instruction: Str, field: Field, section: [Draft], at: Size) -> Skip {
  line = section[at].line
  (condition, arrow) = instruction.cut_text("->")
  after =
    items(condition, '|').map(item => field.read(if item == "blank" { "" } else { item }).answer)
  if arrow is none or after.is_empty() {
    fail Mistake { line, message: "\"{instruction}\" isn't a skip such as 0 -> toilet" }
  }

  if after.any(answer => not field.allows(answer) or field.skip_after(answer) is not none) {
    fail Mistake {
      line,
      message: "\"{instruction}\" needs answers that are allowed, and have no other skip",
    }
  }

  target = unicode.trim(arrow else "")
  if target == "end" { return Skip { after, to: section.size } }
  if section.find_where(draft => draft.field.name == target) is some(to) and to > at {
    return Skip { after, to }
  }

  fail Mistake { line, message: "\"{target}\" isn't a later field in the same section" }
}
