// What the supervisors wrote on earlier checking lists.
import csv
import unicode
import ./answers { Answer }
import ./fields { Field }
import ./numbers
import ./sheets { Columns, Mistake }

pub data Ruling { text: Text, file: Text, line: Size }

// A ruling that makes no sense on its line. Guessing at it could put a wrong value in the data.
pub data BadRuling { ruling: Ruling, message: Text }

pub type Word = first | second | blank | keep | drop | separate

// Each ruling is under the `check` code of the line that it was written on.
pub type Rulings {
  pub readonly by_check: Map<Text, Ruling> = Map(),
  pub readonly replaced: List<(Ruling, Ruling)> = [],
  pub readonly may_separate: Bool = false,  // Whether anyone has written `separate` at all.
}

pub fn Rulings.new() -> Rulings { Rulings {} }

// A ruling in this file replaces one from an earlier file, so that a supervisor can correct it.
pub fn Rulings.add_file(edit self, file: Str, text: Str) {
  var in_file = Map<Text, Ruling>()
  columns = Columns { required: ["check", "ruling"], allows_others: true }
  sheets.each_line(text, columns, (line, cells) => {
    if cells[1].is_empty() { return }
    check = csv.unescape_formula(cells[0])
    ruling = Ruling { text: csv.unescape_formula(cells[1]), file, line }
    if check.is_empty() {
      fail Mistake { line, message: "this ruling has no check code" }
    }

    if in_file.get(check) is some(earlier) and earlier.text != ruling.text {
      fail Mistake { line, message: "line {earlier.line} has another ruling on the same check" }
    }

    in_file[check] = ruling
  })

  for check, ruling in in_file {
    if @by_check.get(check) is some(earlier) and earlier.text != ruling.text {
      @replaced.push((earlier, ruling))
    }

    if ruling.word() is some(:separate) { @may_separate = true }
    @by_check[check] = ruling
  }
}

// Moves rulings from their former codes to their present ones. One that's there already is from a
// later list, and so replaces them.
pub fn Rulings.move_to(edit self, present: Map<Text, Text>) {
  for former, check in present {
    ruling = @by_check.get(former) else continue
    if @by_check.get(check) is some(later) {
      if later.text != ruling.text { @replaced.push((ruling, later)) }
    } else {
      @by_check[check] = ruling
    }
  }

  @by_check.retain((check, _) => not present.has(check))
}

pub fn Ruling.word(self) -> Word? {
  Word.from_name((@between("(", ")") else @text).lower_ascii())
}

fn Ruling.between(self, open: Str, close: Str) -> Str? {
  (try @text.strip_prefix(open)).strip_suffix(close)
}

// The checking list shows a refusal with the code that was typed for it, as in "99 (refused)".
fn Ruling.refusal_code(self) -> Str? {
  mark = @text.last_bytes("(refused)".size)
  if mark.equals_no_case_ascii("(refused)") { @text.strip_suffix(mark) } else { none }
}

// For a line that stands for a whole run, row or form, where only these two words make sense.
pub fn Ruling.one_of(self, one: Word, other: Word) -> Word {
  if @word() is some(word) and (word == one or word == other) { return word }
  fail BadRuling { ruling: self, message: "this line takes {one.name} or {other.name}" }
}

// The line that a ruling is on: its field, and what each clerk has there if they typed it at all.
pub data Dispute { field: read Field, first: Answer?, second: Answer? }

// Whether this is one of the field's words, or what a clerk typed there, in any case.
fn Dispute.has_value(self, text: Str) -> Bool {
  @field.words.any(word => unicode.equals_no_case(word, text))
    or [@first, @second].any(
      answer => answer is some(:value(value)) and unicode.equals_no_case(value, text)
    )
}

// A toilet may well be "separate", and a floor "first". There the supervisor has to say which.
pub fn Ruling.word_in(self, dispute: Dispute) -> Word? {
  word = try @word()
  if dispute.has_value(@text) {
    message = "write [{@text}] for the answer, or ({word.name}) for the instruction"
    fail BadRuling { ruling: self, message }
  }

  word
}

pub fn Ruling.answer(self, dispute: Dispute) -> Answer {
  claim if succeeds { means(self, dispute, result) }

  // A zero is never taken for a blank, a refusal or an instruction.
  claim if succeeds and numbers.is_zero(@text) {
    result is :value(value) and (dispute.field.ranges.is_empty() or value == "0")
  }

  // Nor is a refusal, as the list shows one, taken for a value.
  claim if succeeds and @text.last_bytes(9).equals_no_case_ascii("(refused)") { result is :refused }

  // A misspelled instruction never becomes an answer. It takes brackets to bring in new text.
  claim if succeeds and not (@text.starts_with("[") and @text.ends_with("]")) {
    is_familiar(dispute, result)
  }

  // A supervisor can always rule that a question was refused.
  claim if @text is "refused" | "(refused)" { succeeds and result is :refused }

  Dispute { field, first, second } = dispute
  if @between("[", "]") is some(exact) {
    if not dispute.has_value(unicode.nfc(@text)) { return field.read(exact).answer }
    message = "write [{@text}] to keep its brackets, or [ {exact} ] to lose them"
    fail BadRuling { ruling: self, message }
  }

  if @refusal_code() is some(code) {
    cell = field.read(code)
    if cell.answer is not :value(_) { return :refused }
    message = "{cell.typed} isn't a code for refused here. Write refused, or the answer"
    fail BadRuling { ruling: self, message }
  }

  if @word_in(dispute) is some(word) {
    chosen: Answer? = match word {
      :first => first
      :second => second
      :blank => Answer.blank
      :keep => if first is none or second is none or first == second {
        first else second
      } else {
        none
      }
      :drop | :separate => none
    }

    return chosen else fail BadRuling { ruling: self, message: "it doesn't apply to this line" }
  }

  answer = field.read(@text).answer
  if answer is :refused or field.lists(answer) or first == answer or second == answer {
    return answer
  }

  message: Text = if field.takes_any_text {
    "it isn't an instruction or what a clerk typed. "
      + "If that's what the paper says, use square brackets: [{@text}]"
  } else {
    "{field.name} doesn't allow it. If that's what the paper says, write [{@text}]"
  }

  fail BadRuling { ruling: self, message }
}

// A value has to be a clerk's, or one of the field's words, or a number in a field with numbers.
spec fn is_familiar(dispute: Dispute, answer: Answer) -> Bool {
  Dispute { field, first, second } = dispute
  :value(value) = answer else return true
  first == answer
    or second == answer
    or field.words.has(value)
    or (not field.ranges.is_empty() and numbers.shortest(value) is not none)
}

// A ruling gives an answer only by spelling it, as a clerk would, or by choosing a clerk who has
// it.
pub spec fn means(ruling: Ruling, dispute: Dispute, answer: Answer) -> Bool {
  opaque
  Dispute { field, first, second } = dispute
  if ruling.between("[", "]") is some(exact) { return spells(field, exact, answer) }
  if ruling.refusal_code() is some(code) {
    return answer is :refused and (spells(field, code, :blank) or spells(field, code, :refused))
  }

  match ruling.word() {
    none => spells(field, ruling.text, answer) and is_familiar(dispute, answer)
    some(:first) => answer == first
    some(:second) => answer == second
    some(:blank) => answer is :blank
    some(:keep) => (first else second) == answer and (second else first) == answer
    some(:drop | :separate) => false
  }
}

spec fn spells(field: Field, text: Str, answer: Answer) -> Bool {
  field.read(text).answer == answer and fields.is_reading(field, unicode.trim(text), answer)
}
