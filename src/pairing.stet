// Decides which entries of the two clerks are of the same paper form. The answers count for more
// than the number, since a mistyped number is often another form's.
import ./differences { Distance }
import ./entries { Entry }
import ./form_numbers { Closeness }
import ./households
import ./lookalikes
import ./matching { Matching }
import ./shifts
import ./fields

// How many slips in the answers it takes to outweigh the numbers.
table number_cost(numbers: Closeness) -> Int {
  :same => 0
  :near => 2
  :far  => 3
}

// The less else two entries share, the more closely their answers have to match.
table answers_per_slip(numbers: Closeness, is_same_bundle: Bool) -> Int {
  :same | _     => 0
  :near | true  => 3
  :far  | true  => 4
  :near | false => 6
  :far  | false => 10
}

// Entries with fewer answers could match by chance.
const min_answers = 3

data Candidate { cost: Int, first: Size, second: Size }

// `may_pair` has the last word on each pair that is about to be made.
pub fn pair<E>(
  first: [Entry],
  second: [Entry],
  may_pair: fn(Size, Size) -> Bool fails E,
) -> Matching {
  claim if succeeds {
    result.of_first.size == first.size and result.of_second.size == second.size
  }

  var forms = Matching.new(first.size, second.size)
  second_numbers = form_numbers.index(second)

  // Most forms are paired here, where no entry with another number could be a better match.
  for number, positions in form_numbers.index(first) {
    if positions is [at] and second_numbers.get(number) is some([other]) {
      if cost_of_pair(first[at], second[other]) is some(cost)
          and cost <= number_cost(:near)
          and may_pair(at, other) {
        forms.join(at, other)
      }
    }
  }

  index = lookalikes.Index.new(second, matching.unmatched(forms.of_second))
  var candidates = List<Candidate>()
  for at in matching.unmatched(forms.of_first) {
    var others = index.shortlist(first[at], at)
    if form_numbers.number_of(first[at]) is some(number)
        and second_numbers.get(number) is some(same) {
      for other in same.first_items(lookalikes.shortlist_size) { others.push_unique(other) }
    }

    for other in others {
      cost = cost_of_pair(first[at], second[other]) else continue
      candidates.push(Candidate { cost, first: at, second: other })
    }
  }

  candidates.sort_by(each_one => (each_one.cost, (each_one.first - each_one.second).abs()))
  for best in candidates {
    if forms.are_free(best.first, best.second) and may_pair(best.first, best.second) {
      forms.join(best.first, best.second)
    }
  }

  forms
}

// None if the entries are too different to be paired.
fn cost_of_pair(first: Entry, second: Entry) -> Int? {
  numbers = form_numbers.closeness(first, second)
  is_same_bundle = not fields.differ(first.bundle, second.bundle)
  apart = distance(first, second)
  if numbers != :same and apart.answers < min_answers { return none }
  if apart.slips * answers_per_slip(numbers, is_same_bundle) > apart.answers { return none }
  apart.slips + number_cost(numbers) + if is_same_bundle { 0 } else { 1 }
}

fn distance(first: Entry, second: Entry) -> Distance {
  differences.distance(first.cells, second.cells, entries.gap(first, second))
    .plus(households.distance(first.rows, second.rows))
}

// Whether two entries differ so much that they may be of different papers, despite their number.
pub fn may_be_two_forms(first: Entry, second: Entry) -> Bool {
  apart = distance(first, second)

  // A good clerk mistypes a few answers in a hundred, and a short form needs room for bad luck.
  apart.slips > if apart.answers < 6 { 2 } else { 3 + apart.answers / 12 }
}
