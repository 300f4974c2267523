// The whole job, from two clerks' entries to papers in bundle order.
import ./answers { Answer }
import ./bundles { Filing }
import ./codebook { Codebook }
import ./entries { Entry }
import ./identifiers { Pile }
import ./incidents { Incident }
import ./matching { Link }
import ./pairing
import ./papers { Paper, Survey }
import ./rules { Inputs }
import ./rulings { Ruling, Rulings }

// `lapsed` has the rulings that are about no line of any paper, as when a form has been retyped.
pub data Reconciled { papers: List<Paper>, dropped: List<Link>, lapsed: List<Ruling> }

pub fn reconcile(book: Codebook, first: [Entry], second: [Entry], given: Rulings) -> Reconciled {
  spec inputs = Inputs { book, first, second, rulings: given }

  // All that's in the final data was typed by both clerks, or was ruled for those very entries.
  claim if succeeds { are_faithful(inputs, result.papers) }

  // Each entry of either clerk's is in exactly one paper, which may have been dropped.
  claim if succeeds {
    matching.use_each_once(links_of(result.papers) + result.dropped, first.size, second.size)
  }

  // Each form in the final data has a number, and no other form there has it.
  claim if succeeds { have_own_numbers(result.papers) }

  survey = Survey { book, rulings: given, first: Pile.new(first), second: Pile.new(second) }
  var applied = Set<Text>()
  forms = pairing.pair(first, second, (first_at, second_at) => {
    checks = papers.separation(survey, first_at, second_at) else return true
    applied.extend(checks)
    false
  })

  links = forms.links()
  prove identical(survey.inputs(), inputs)
  var reviewed = review_all(survey, links)
  for paper in reviewed { applied.extend(paper.checks_ruled) }
  dropped = take_dropped(edit reviewed)
  prove are_faithful(inputs, reviewed)
  hold_back_repeats(edit reviewed)
  prove are_faithful(inputs, reviewed)
  ordered = in_paper_order(reviewed)
  prove is_permutation(links_of(ordered), links_of(reviewed))
  prove is_permutation(links_of(ordered) + dropped, links)

  Reconciled {
    papers: ordered,
    dropped,
    lapsed: given.by_check.filter_map((check, ruling) => if applied.has(check) {
      none
    } else {
      some(ruling)
    }),
  }
}

spec fn links_of(reviewed: [Paper]) -> [Link] { reviewed.map(paper => paper.link) }

spec fn are_faithful(inputs: Inputs, reviewed: [Paper]) -> Bool {
  every paper in reviewed {
    if paper.is_identified { rules.is_faithful(inputs, paper) }
  }
}

spec fn have_own_numbers(reviewed: [Paper]) -> Bool {
  every paper in reviewed {
    if paper.is_identified {
      paper.number.answer is some(:value(_))
        and reviewed.count(
          other => other.is_identified and other.number.answer == paper.number.answer
        ) == 1
    }
  }
}

fn review_all(survey: Survey, links: [Link]) -> List<Paper> {
  claim if succeeds { links_of(result) == links }
  claim if succeeds { are_faithful(survey.inputs(), result) }
  claim if succeeds {
    every paper in result {
      if paper.is_identified { paper.number.answer is some(:value(_)) }
    }
  }

  var reviewed = List<Paper>()
  for done, link in links {
    invariant links_of(reviewed) == links[..done]
    invariant are_faithful(survey.inputs(), reviewed)

    reviewed.push(papers.review(survey, link))
  }

  reviewed
}

fn take_dropped(edit reviewed: List<Paper>) -> List<Link> {
  claim is_permutation(links_of(reviewed) + result, links_of(old reviewed))
  claim identical(reviewed, (old reviewed).filter(paper => not paper.is_dropped))

  dropped = reviewed.filter(paper => paper.is_dropped).map(paper => paper.link)
  reviewed.retain(paper => not paper.is_dropped)
  dropped
}

fn in_paper_order(reviewed: [Paper]) -> List<Paper> {
  claim is_permutation(result, reviewed)

  filings = reviewed.map(paper => Filing { link: paper.link, bundle: paper.likely_bundle })
  bundles.paper_order(filings).map(at => reviewed[at])
}

// Neither of two papers with one number goes in the final data, since either could be the real one.
fn hold_back_repeats(edit reviewed: List<Paper>) {
  proved require every paper in reviewed {
    if paper.is_identified { paper.number.answer is some(:value(_)) }
  }

  claim have_own_numbers(reviewed)
  claim links_of(reviewed) == links_of(old reviewed)
  claim every at, paper in reviewed {
    if paper.is_identified { identical(paper, (old reviewed)[at]) }
  }

  numbers = reviewed.map(paper => if paper.is_identified { paper.number.answer } else { none })
  for at, is_repeat in repeats(numbers) {
    if not is_repeat { continue }
    edit paper = reviewed[at]
    paper.is_identified = false
    paper.open.insert(0, Incident {
      kind: :repeated_number,
      lines: [paper.number_line],
      note: "another form also has the number {paper.likely_number}",
    })
  }
}

// For each number, whether it's also somewhere else in the list.
fn repeats(numbers: [Answer?]) -> List<Bool> {
  claim result.size == numbers.size
  claim every at, number in numbers {
    result[at] == (number is not none and numbers.count(other => other == number) > 1)
  }

  var uses = Map<Answer?, Int>()
  for at, number in numbers {
    invariant every key: Answer? {
      (uses.get(key) else 0) == numbers[..at].count(other => other == key)
    }

    uses.increment(number)
  }

  numbers.map(number => number is not none and (uses.get(number) else 0) > 1)
}
