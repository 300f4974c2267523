// Suggests which clerk has a paper's bundle or number right. The codebook seldom says enough, so
// this also looks at the clerk's other forms.
import ./answers { Answer }
import ./entries { Clerk, Entry }
import ./fields { Field }
import ./form_numbers
import ./plausibility { Suggestion }

// All that one clerk typed.
pub type Pile { pub readonly entries: [Entry], by_number: Map<Text, List<Size>> }

pub fn Pile.new(entries: [Entry]) -> Pile {
  Pile { entries, by_number: form_numbers.index(entries) }
}

// A reason to distrust an entry. Only the strongest counts.
pub data Doubt { strength: Int, text: Text }

pub fn less_doubted(first: Doubt?, second: Doubt?) -> Suggestion? {
  (of_first, of_second) = (first?.strength else 0, second?.strength else 0)
  if of_first == of_second { return none }
  clerk: Clerk = if of_first < of_second { :first } else { :second }
  worse = try if clerk == :first { second } else { first }
  Suggestion { clerk, reason: "in the {clerk.other().name} entry, {worse.text}" }
}

pub fn Pile.bundle_doubt(self, at: Size, field: Field) -> Doubt? {
  bundle = @entries[at].bundle.answer
  if codebook_doubt(field, bundle) is some(doubt) { return doubt }
  if @neighbors(at).any(other => @entries[other].bundle.answer == bundle) { return none }
  Doubt { strength: 1, text: "the forms on either side aren't in bundle {bundle.shown()}" }
}

pub fn Pile.number_doubt(self, at: Size, field: Field) -> Doubt? {
  number = @entries[at].number.answer
  if codebook_doubt(field, number) is some(doubt) { return doubt }
  if @other_use(at) is some(line) {
    return Doubt { strength: 2, text: "{number.shown()} is also the number on line {line}" }
  }

  if @neighbors(at).any(other => is_in_sequence(@entries[at], @entries[other], other - at)) {
    return none
  }

  Doubt { strength: 1, text: "{number.shown()} is out of sequence" }
}

// The line of another entry in the pile that has the same number.
pub fn Pile.other_use(self, at: Size) -> Size? {
  sharing = try @by_number.get(try form_numbers.number_of(@entries[at]))
  @entries[try sharing.first_where(other => other != at)].line
}

fn Pile.neighbors(self, at: Size) -> List<Int> {
  [at - 1, at + 1].filter(other => 0 <= other < @entries.size)
}

fn codebook_doubt(field: Field, answer: Answer) -> Doubt? {
  if answer is :value(_) and field.allows(answer) { return none }
  Doubt { strength: 3, text: "{field.name} can't be {answer.shown()}" }
}

fn is_in_sequence(entry: Entry, neighbor: Entry, step: Int) -> Bool {
  (prefix, serial) = split_serial(entry) else return false
  (other_prefix, other_serial) = split_serial(neighbor) else return false
  prefix == other_prefix and other_serial - serial == step
}

// KS-0042 is "KS-" and 42.
fn split_serial(entry: Entry) -> (Str, Size)? {
  number = try form_numbers.number_of(entry)
  start = number.bytes.find_last_where(b => not b.is_digit()).map(at => at + 1) else 0
  (number[..start], try Size.of(try number[start..].to_int()))
}
