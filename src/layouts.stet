// Where the household's columns are in a clerk's file. They may come first, last or anywhere among
// a form's own columns, which are its bundle, its number and then its questions.

// The bundle and the number.
pub const identity_size = 2

// How many of the form's own columns are on each side of the household's.
pub data Layout { own_before: Size, household_size: Size, own_after: Size }

// Answers slide along the file's columns, whatever order the codebook has. `own` and `household`
// say where each field is in the header. If the household's columns aren't all in one place, it
// counts as last.
pub fn Layout.new(own: [Size], household: [Size]) -> Layout {
  last = Layout { own_before: own.size, household_size: household.size, own_after: 0 }
  (some(low), some(high)) = (household.min(), household.max()) else return last
  own_before = own.count(at => at < low)
  if not own[own_before..].all(at => at > high) { return last }
  Layout { ..last, own_before, own_after: own.size - own_before }
}

pub fn Layout.is_household_last(self) -> Bool { @own_after == 0 }

pub fn Layout.questions_before(self) -> Size { max(@own_before - identity_size, 0) }
