// How the numbers on two entries compare.
import ./entries { Entry }

// `near` numbers are one slip of the fingers apart, or one of them is missing.
pub type Closeness = same | near | far

pub fn number_of(entry: Entry) -> Str? {
  if entry.number.answer is :value(number) { number } else { none }
}

pub fn closeness(first: Entry, second: Entry) -> Closeness {
  a = number_of(first) else return :near
  b = number_of(second) else return :near
  if a == b { return :same }
  spellings = near_spellings(a)
  if near_spellings(b).any(spelling => spellings.has(spelling)) { :near } else { :far }
}

// A longer text isn't a number that someone typed by hand, so it's near to no other.
const max_number_bytes = 100

// The number, and the number without each of its characters in turn. Two numbers share one of these
// if a character was wrong, missed, added or swapped with its neighbor.
pub fn near_spellings(number: Str) -> List<Text> {
  var spellings: List<Text> = [number], at = 0
  if number.size > max_number_bytes { return spellings }
  for character in number.chars {
    spellings.push_unique(number[..at] + number[at + character.utf8_size()..])
    at += character.utf8_size()
  }

  spellings
}

// The positions of the entries that have each number.
pub fn index(entries: [Entry]) -> Map<Text, List<Size>> {
  var positions = Map<Text, List<Size>>()
  for at, entry in entries {
    if number_of(entry) is some(number) { positions.get_or_insert(number, []).push(at) }
  }

  positions
}
