// What an answer is, and the one rule by which it becomes final.

pub type Value = Text where it.size > 0

// Zero is a value like any other, and so is neither blank nor refused.
pub type Answer = blank | refused | value(Value)

// How the answer is shown to a supervisor.
pub fn Answer.shown(self) -> Str {
  match self {
    :blank => "(blank)"
    :refused => "(refused)"
    :value(value) => value
  }
}

// One place in the final data. Only `settle` can make one, so no other module can put an answer in
// the final data on the strength of a suggestion or of one clerk.
pub type Outcome { pub readonly answer: Answer? }

// `first` or `second` is none if that clerk didn't type the form or the row at all.
pub fn settle(first: Answer?, second: Answer?, ruling: Answer?) -> Outcome {
  claim if result.answer is some(final) { ruling == final or (first == final and second == final) }
  claim if ruling is not none { result.answer == ruling }
  claim if ruling is none and first == second { result.answer == first }

  Outcome {
    answer: if ruling is not none { ruling } else if first == second { first } else { none },
  }
}

pub fn Outcome.is_settled(self) -> Bool { @answer is not none }

// How a refusal is written in the data files, unless the analyst has a code for it.
pub const refusal_marker = "#refused"

// How the outcome is written in the data files. A value that begins with # gets a second one, so
// that it can't be taken for a marker.
pub fn Outcome.data_text(self, refused_as: Str = refusal_marker) -> Text {
  match @answer {
    none => "#unsettled"
    some(:blank) => ""
    some(:refused) => refused_as
    some(:value(value)) => if value[0] == '#' { "#" + value } else { value }
  }
}

// Whoever reads the data files can tell any two different outcomes apart.
pub proof fn outcomes_are_written_differently(a: Outcome, b: Outcome) {
  claim if a.data_text() == b.data_text() { a.answer == b.answer }
}
