// What goes on the checking list.
import ./plausibility { Suggestion }
import ./rulings { Ruling }

pub table Kind       | label: Str {
  different_answers  | "answers differ"
  shifted_run        | "shifted run"
  lone_row           | "row typed once"
  possible_spill     | "may not be a person"
  lone_form          | "form typed once"
  different_bundles  | "bundles differ"
  different_numbers  | "form numbers differ"
  missing_number     | "no form number"
  repeated_number    | "form number repeated"
  possibly_two_forms | "may be two forms"
  against_codebook   | "against the codebook"
}

// One thing to look at on the paper. `row` is empty outside the household, `field` is empty for a
// whole run, row or form, and `first` or `second` is empty if that clerk didn't type it.
pub data Line {
  row: Text,
  field: Text,
  first: Text,
  second: Text,
  check: Text,
  ruling: Ruling?,
  fault: Text? = none,  // The answer, and why it's against the codebook.
}

// A run, or a row or form that's waiting to be kept, has a line for the whole, and then one for
// each field.
pub data Incident {
  kind: Kind,
  lines: List<Line>,
  note: Text = "",
  suggestion: Suggestion? = none,
  rank: Int = 0,  // That of the section which it's about.
}
