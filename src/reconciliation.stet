// The whole job, from two clerks' entries to papers in bundle order.
import ./answers { Answer }
import ./bundles { Filing }
import ./codebook { Codebook }
import ./entries { Entry }
import ./identifiers { Pile }
import ./incidents { Incident }
import ./matching { Link }
import ./pairing
import ./papers { Paper, Survey }
import ./rules { Inputs }
import ./rulings { Ruling, Rulings }

// `lapsed` has the rulings that are about no line of any paper, as when a form has been retyped.
pub data Reconciled { papers: List<Paper>, dropped: List<Link>, lapsed: List<Ruling> }

pub fn reconcile(book: Codebook, first: [Entry], second: [Entry], given: Rulings) -> Reconciled {
  spec inputs = Inputs { book, first, second, rulings: given }

  // All that's in the final data was typed by both clerks, or was ruled for those very entries.
  claim if succeeds { are_faithful(inputs, result.papers) }

  // Each entry of either clerk's is in exactly one paper, which may have been dropped.
  claim if succeeds {
    matching.use_each_once(links_of(result.papers) + result.dropped, first.size, second.size)
  }

  // Each of a paper's rows and disagreements is settled, or else is on the checking list.
  claim if succeeds { are_accounted_for(inputs, result.papers) }

  // A paper is only dropped by a ruling.
  claim if succeeds {
    every link in result.dropped { rules.is_ruled_dropped(inputs, link) }
  }

  // Each form in the final data has a number, and no other form there has it.
  claim if succeeds { have_own_numbers(result.papers) }

  survey = Survey { book, rulings: given, first: Pile.new(first), second: Pile.new(second) }
  var applied = Set<Text>()
  forms = pairing.pair(first, second, (first_at, second_at) => {
    checks = papers.separation(survey, first_at, second_at) else return true
    applied.extend(checks)
    false
  })

  links = forms.links()
  prove identical(survey.inputs(), inputs)
  var reviewed = review_all(survey, links)
  for paper in reviewed { applied.extend(paper.checks_ruled) }
  dropped = take_dropped(edit reviewed)
  prove every link in dropped { rules.is_ruled_dropped(inputs, link) }
  prove are_accounted_for(inputs, reviewed)
  spec unchecked = reviewed
  hold_back_repeats(edit reviewed)
  prove every at, paper in reviewed { rules.is_accounted_for(inputs, paper) } by {
    if not identical(paper, unchecked[at]) {
      rules.stays_accounted_for(inputs, unchecked[at], paper)
    }
  }

  ordered = in_paper_order(reviewed)
  prove every paper in ordered {
    if paper.is_identified { rules.is_faithful(inputs, paper) }
  }

  prove is_permutation(links_of(ordered), links_of(reviewed))
  prove is_permutation(links_of(ordered) + dropped, links)

  Reconciled {
    papers: ordered,
    dropped,
    lapsed: given.by_check.filter_map((check, ruling) => if applied.has(check) {
      none
    } else {
      some(ruling)
    }),
  }
}

spec fn links_of(reviewed: [Paper]) -> [Link] { reviewed.map(paper => paper.link) }

spec fn are_faithful(inputs: Inputs, reviewed: [Paper]) -> Bool {
  every paper in reviewed {
    if paper.is_identified { rules.is_faithful(inputs, paper) }
  }
}

spec fn are_accounted_for(inputs: Inputs, reviewed: [Paper]) -> Bool {
  every paper in reviewed { rules.is_accounted_for(inputs, paper) }
}

spec fn have_own_numbers(reviewed: [Paper]) -> Bool {
  every paper in reviewed {
    if paper.is_identified {
      paper.number.answer is some(:value(_)) and sharing_count(reviewed, paper) == 1
    }
  }
}

// How many of the forms in the final data have this paper's number.
spec fn sharing_count(reviewed: [Paper], paper: Paper) -> Int {
  reviewed.count(other => other.is_identified and other.number.answer == paper.number.answer)
}

fn review_all(survey: Survey, links: [Link]) -> List<Paper> {
  claim if succeeds { links_of(result) == links }
  claim if succeeds {
    every paper in result { rules.is_reviewed(survey.inputs(), paper) }
  }

  var reviewed = List<Paper>()
  for link in links { reviewed.push(papers.review(survey, link)) }

  reviewed
}

fn take_dropped(edit reviewed: List<Paper>) -> List<Link> {
  claim is_permutation(links_of(reviewed) + result, links_of(old reviewed))
  claim result == links_of((old reviewed).filter(paper => paper.is_dropped))
  claim identical(reviewed, (old reviewed).filter(paper => not paper.is_dropped))

  dropped = reviewed.filter(paper => paper.is_dropped).map(paper => paper.link)
  reviewed.retain(paper => not paper.is_dropped)
  dropped
}

fn in_paper_order(reviewed: [Paper]) -> List<Paper> {
  claim is_permutation(result, reviewed)

  filings = reviewed.map(paper => Filing { link: paper.link, bundle: paper.likely_bundle })
  bundles.paper_order(filings).map(at => reviewed[at])
}

// Neither of two papers with one number goes in the final data, since either could be the real one.
fn hold_back_repeats(edit reviewed: List<Paper>) {
  proved require every paper in reviewed {
    if paper.is_identified { paper.number.answer is some(:value(_)) }
  }

  claim have_own_numbers(reviewed)
  claim links_of(reviewed) == links_of(old reviewed)
  claim every at, paper in reviewed {
    before = (old reviewed)[at]
    if before.is_identified and sharing_count(old reviewed, before) > 1 {
      rules.is_held_back(before, paper)
    } else {
      identical(paper, before)
    }
  }

  numbers = reviewed.map(paper => if paper.is_identified { paper.number.answer } else { none })
  are_repeats = repeats(numbers)
  prove every at, paper in reviewed {
    are_repeats[at] == (paper.is_identified and sharing_count(reviewed, paper) > 1)
  }

  for done, is_repeat in are_repeats {
    invariant every at, paper in reviewed {
      if at < done and are_repeats[at] {
        rules.is_held_back((old reviewed)[at], paper)
      } else {
        identical(paper, (old reviewed)[at])
      }
    }

    if not is_repeat { continue }
    edit paper = reviewed[done]
    paper.is_identified = false
    paper.open.insert(0, Incident {
      kind: :repeated_number,
      lines: [paper.number_line],
      note: "another form also has the number {paper.likely_number}",
    })
  }
}

// For each number, whether it's also somewhere else in the list.
fn repeats(numbers: [Answer?]) -> List<Bool> {
  claim result.size == numbers.size
  claim every at, number in numbers {
    result[at] == (number is not none and numbers.count(other => other == number) > 1)
  }

  var uses = Map<Answer?, Int>()
  for at, number in numbers {
    invariant every key: Answer? {
      (uses.get(key) else 0) == numbers[..at].count(other => other == key)
    }

    uses.increment(number)
  }

  numbers.map(number => number is not none and (uses.get(number) else 0) > 1)
}
