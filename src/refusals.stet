// The analyst's own code for a refusal in the data files, which mustn't be taken for anything else.
import unicode
import ./answers { Outcome }
import ./codebook { Codebook }
import ./fields { Field }
import ./numbers
import ./papers { Paper }

pub type Code = Text
  where is_one_word(it), "has to be one word, with no spaces or control characters",
    not look_alike(it, ""), "can't be empty or invisible, or a refusal would be taken for a blank",
    not look_alike(it, "0"), "can't be zero, or a refusal would be taken for that answer",
    not look_alike(it, "#unsettled"),
    "can't be #unsettled, which marks an answer that's still in dispute"

// Bytes that aren't UTF-8 are unsafe to print too. They couldn't be written as they were given.
fn is_one_word(text: Str) -> Bool {
  not text.chars.any(character => character.is_space() or character.is_unsafe_to_print())
}

// Whether a statistics package, or the analyst who reads its output, would take these for one
// value.
fn look_alike(a: Str, b: Str) -> Bool {
  claim if a == b { result }

  numbers.read_alike(a, b)
    or (not (a.is_ascii() and b.is_ascii()) and numbers.read_alike(as_seen(a), as_seen(b)))
}

const blank_braille = '\u{2800}'

fn as_seen(text: Str) -> Text {
  var visible = ""
  for character in text.chars {
    if not unicode.is_default_ignorable(character) and character != blank_braille {
      visible.push_char(character)
    }
  }

  unicode.nfc(visible)
}

// A value in the data files that would be taken for a refusal, and where it is.
pub data Clash { form: Text, field: Text, value: Text }

// Only what's in the data counts. A codebook that allows any text would rule out every code.
pub fn find_clash(book: Codebook, reviewed: [Paper], code: Code) -> Clash? {
  claim (result is none) == is_free(code, reviewed)

  for paper in reviewed {
    if paper.is_identified and clash_in_paper(book, paper, code) is some((field, value)) {
      return Clash { form: paper.number.data_text(), field, value }
    }
  }

  none
}

// The field's name, and its value.
fn clash_in_paper(book: Codebook, paper: Paper, code: Code) -> (Text, Text)? {
  claim (result is none) == is_free_in(code, paper)

  if clashes(paper.bundle, code) { return (book.bundle.name, paper.bundle.data_text()) }
  if clashes(paper.number, code) { return (book.number.name, paper.number.data_text()) }
  if clash_in_section(book.questions, paper.answers, code) is some(clash) { return clash }
  for row in paper.household.rows {
    if clash_in_section(book.household, row.outcomes, code) is some(clash) { return clash }
  }

  none
}

fn clash_in_section(section: [Field], outcomes: [Outcome], code: Code) -> (Text, Text)? {
  claim (result is none) == every outcome in outcomes { not clashes(outcome, code) }

  at = try outcomes.find_where(outcome => clashes(outcome, code))
  (section[at].name, outcomes[at].data_text())
}

fn clashes(outcome: Outcome, code: Code) -> Bool {
  outcome.answer is some(:value(_)) and look_alike(code, outcome.data_text())
}

// Nothing that goes in the data files clashes with the code.
pub spec fn is_free(code: Code, reviewed: [Paper]) -> Bool {
  every paper in reviewed {
    if paper.is_identified { is_free_in(code, paper) }
  }
}

spec fn is_free_in(code: Code, paper: Paper) -> Bool {
  not clashes(paper.bundle, code)
    and not clashes(paper.number, code)
    and (every outcome in paper.answers { not clashes(outcome, code) })
    and every row in paper.household.rows {
      every outcome in row.outcomes { not clashes(outcome, code) }
    }
}

// A refusal is written as the code, and anything else as it is without one.
pub proof fn only_refusals_change(outcome: Outcome, code: Code) {
  claim outcome.data_text(code)
    == if outcome.answer is some(:refused) { code } else { outcome.data_text() }
}

// Whoever reads the data files can still tell any two different outcomes apart.
pub proof fn outcomes_are_written_differently(a: Outcome, b: Outcome, code: Code) {
  require not clashes(a, code), not clashes(b, code)

  claim if a.data_text(code) == b.data_text(code) { a.answer == b.answer }
}

// Even in a survey that has no such answer, a refusal doesn't look blank, zero or unsettled.
pub proof fn code_is_no_other_marker(code: Code) {
  claim code != "" and code != "0" and code != "#unsettled"
}
