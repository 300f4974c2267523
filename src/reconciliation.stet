// The whole job, from two clerks' entries to papers in bundle order.
import ./answers { Answer }
import ./bundles { Filing }
import ./codebook { Codebook }
import ./entries { Entry }
import ./identifiers { Pile }
import ./incidents { Incident }
import ./pairing
import ./papers { Paper, Survey }
import ./rulings { Ruling, Rulings }

// `lapsed` has the rulings that are about no line of any paper, as when a form has been retyped.
pub data Reconciled { papers: List<Paper>, dropped_count: Size, lapsed: List<Ruling> }

pub fn reconcile(book: Codebook, first: [Entry], second: [Entry], given: Rulings) -> Reconciled {
  survey = Survey { book, rulings: given, first: Pile.new(first), second: Pile.new(second) }
  var applied = Set<Text>()
  forms = pairing.pair(first, second, (first_at, second_at) => {
    checks = papers.separation(survey, first_at, second_at) else return true
    applied.extend(checks)
    false
  })

  var reviewed = forms.links().map(link => papers.review(survey, link))
  for paper in reviewed { applied.extend(paper.checks_ruled) }
  dropped_count = reviewed.count(paper => paper.is_dropped)
  reviewed.retain(paper => not paper.is_dropped)
  hold_back_repeats(edit reviewed)

  filings = reviewed.map(paper => Filing { link: paper.link, bundle: paper.likely_bundle })
  Reconciled {
    papers: bundles.paper_order(filings).map(at => reviewed[at]),
    dropped_count,
    lapsed: given.by_check.filter_map((check, ruling) => if applied.has(check) {
      none
    } else {
      some(ruling)
    }),
  }
}

// Neither of two papers with one number goes in the final data, since either could be the real one.
fn hold_back_repeats(edit reviewed: List<Paper>) {
  numbers = reviewed.map(paper => if paper.is_identified { paper.number.answer } else { none })
  for at, is_repeat in repeats(numbers) {
    if not is_repeat { continue }
    edit paper = reviewed[at]
    paper.is_identified = false
    paper.open.insert(0, Incident {
      kind: :repeated_number,
      lines: [paper.number_line],
      note: "another form also has the number {paper.likely_number}",
    })
  }
}

// For each number, whether it's also somewhere else in the list.
fn repeats(numbers: [Answer?]) -> List<Bool> {
  claim result.size == numbers.size
  claim every at, number in numbers {
    result[at] == (number is not none and numbers.count(other => other == number) > 1)
  }

  var uses = Map<Answer?, Int>()
  for at, number in numbers {
    invariant every key: Answer? {
      (uses.get(key) else 0) == numbers[..at].count(other => other == key)
    }

    uses.increment(number)
  }

  numbers.map(number => number is not none and (uses.get(number) else 0) > 1)
}
