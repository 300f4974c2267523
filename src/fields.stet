// One question on the paper: how to read what a clerk typed there, and which answers it allows.
import unicode
import ./answers { Answer, Outcome, Value }
import ./numbers

pub data Range { low: F64, high: F64, places: Size }

// After one of these answers, the interviewer goes on at the field whose index is `to`.
pub data Skip { after: List<Answer>, to: Size }

// A code that's a number is in its shortest spelling, so no spelling of zero can match one.
pub type RefusalCode = Text where it != "0"

pub data Field {
  name: Text,
  ranges: List<Range> = [],
  words: List<Value> = [],
  takes_any_text: Bool = false,
  may_be_blank: Bool = false,
  refusal_codes: List<RefusalCode> = [],
  skips: List<Skip> = [],
}

// The typed text is kept because an answer that slid here was meant for another field's codes. A
// refusal has its field's codes, since the other clerk may have typed any of them in another field.
pub data Cell { typed: Text, answer: Answer, refusal_codes: List<RefusalCode> = [] }

pub fn Cell.is_blank(self) -> Bool { @answer is :blank }

// Whether cells in different fields may hold one answer in two spellings. A field only knows its
// own words, numbers and codes, so it reads an answer that slid into it just as it was typed.
pub fn are_spellings(a: Cell, b: Cell) -> Bool {
  match (a.answer, b.answer) {
    (:value(one), :value(other)) => is_same_code(one, other)
    (:refused, :value(value)) => a.refusal_codes.any(code => is_same_code(code, value))
    (:value(value), :refused) => b.refusal_codes.any(code => is_same_code(code, value))
    else => false
  }
}

inline fn is_same_code(one: Str, other: Str) -> Bool {
  // Most codes are one character, and looking for runs compares very many of them.
  if one.size == 1 and other.size == 1 { return one[0].lower_ascii() == other[0].lower_ascii() }
  unicode.equals_no_case(one, other) or numbers.are_equal(one, other)
}

// The outcome of each field in a section. `first` or `second` is none if that clerk didn't type it.
pub fn settle_section(first: [Cell]?, second: [Cell]?, ruled: [Answer?]) -> List<Outcome> {
  claim result.size == ruled.size
  claim every at, outcome in result {
    outcome.answer == if ruled[at] is not none { ruled[at] } else { agreed(first, second, at) }
  }

  List.filled_by(
    ruled.size,
    at => answers.settle(answer_at(first, at), answer_at(second, at), ruled[at]),
  )
}

spec fn agreed(first: [Cell]?, second: [Cell]?, at: Int) -> Answer? {
  a = try (try first).get(at)
  b = try (try second).get(at)
  if a.answer == b.answer { a.answer } else { none }
}

pub fn answer_at(cells: [Cell]?, at: Size) -> Answer? { (try cells)[at].answer }

pub fn Field.read(self, text: Str) -> Cell {
  claim result.typed == unicode.trim(text)
  claim is_reading(self, result.typed, result.answer)

  typed = unicode.trim(text)
  answer = @answer_for(typed)
  Cell { typed, answer, refusal_codes: if answer is :refused { @refusal_codes } else { [] } }
}

// Only nothing is blank, only a refusal is refused, and a zero is neither.
pub spec fn is_reading(field: Field, typed: Str, answer: Answer) -> Bool {
  (answer is :blank) == typed.is_empty()
    and (answer is :refused) == is_refusal(field, typed)
    and if numbers.is_zero(typed) {
      answer is :value(value) and (field.ranges.is_empty() or value == "0")
    }
}

// The word itself in any case, or one of this field's codes for it, however that's spelled.
pub spec fn is_refusal(field: Field, typed: Str) -> Bool {
  typed.equals_no_case_ascii("refused")
    or (not typed.is_empty() and any code in field.refusal_codes {
      if numbers.shortest(typed) is some(number) {
        code == number
      } else {
        unicode.equals_no_case(code, unicode.nfc(typed))
      }
    })
}

fn Field.answer_for(self, typed: Str) -> Answer {
  claim is_reading(self, typed, result)

  if typed.is_empty() { return :blank }
  if @means_refusal(typed) { return :refused }
  if not @ranges.is_empty() and numbers.shortest(typed) is some(number) { return :value(number) }
  text = unicode.nfc(typed)
  :value(@words.first_where(word => unicode.equals_no_case(word, text)) else text)
}

fn Field.means_refusal(self, typed: Str) -> Bool {
  if typed.equals_no_case_ascii("refused") { return true }
  if @refusal_codes.is_empty() { return false }
  if numbers.shortest(typed) is some(number) { return @refusal_codes.any(code => code == number) }
  text = unicode.nfc(typed)
  @refusal_codes.any(code => unicode.equals_no_case(code, text))
}

// Whether a field that was asked could have this answer. Anyone may refuse any question.
pub fn Field.allows(self, answer: Answer) -> Bool {
  match answer {
    :blank => @may_be_blank
    :refused => true
    :value(_) => @takes_any_text or @lists(answer)
  }
}

// Whether this is one of the field's words or numbers, and isn't just any text.
pub fn Field.lists(self, answer: Answer) -> Bool {
  answer is :value(value) and (@words.has(value) or @ranges.any(range => range.has(value)))
}

fn Range.has(self, value: Str) -> Bool {
  number = numbers.shortest(value) else return false
  numbers.places(number) <= @places and number.to_float() is some(size) and @low <= size <= @high
}

// Where the interviewer goes next after this answer, if it isn't simply the next field.
pub fn Field.skip_after(self, answer: Answer) -> Size? {
  @skips.first_where(skip => skip.after.has(answer))?.to
}

// Values that were typed outside any field's column, to be compared with answers.
pub fn in_margin(typed: [Text]) -> List<Cell> {
  margin = Field { name: "margin", takes_any_text: true }
  typed.map(value => margin.read(value))
}

pub fn blank() -> Cell { Cell { typed: "", answer: :blank } }

pub fn blanks(count: Size) -> List<Cell> { List.filled(count, blank()) }

pub fn differ(first: Cell, second: Cell) -> Bool { first.answer != second.answer }

pub fn agree(first: [Cell], second: [Cell]) -> Bool {
  every at, cell in first { not differ(cell, second[at]) }
}

// The two cells are in different fields, where the same keys may mean different answers.
pub fn is_same_keying(a: Cell, b: Cell) -> Bool {
  a.typed == b.typed or a.answer == b.answer or are_spellings(a, b)
}

pub fn are_blank(cells: [Cell]) -> Bool { cells.all(cell => cell.is_blank()) }
