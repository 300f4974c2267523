// The order in which a supervisor comes to the papers.
import ./matching { Link }
import ./numbers

// A paper, and the bundle that it's thought to be in.
pub data Filing { link: Link, bundle: Text }

// The positions of `papers` by bundle, and within one as the first clerk typed them. A paper that
// only the second clerk typed comes after the one that they typed before it.
pub fn paper_order(papers: [Filing]) -> List<Size> {
  claim is_permutation(result, range_list(0, papers.size))

  var order: List<Size> = List.filled_by(papers.size, at => at)
  var places = List.filled(papers.size, (0, 0)), latest_in = Map<Text, Int>()
  for at in order.sorted_by(at => papers[at].link.second else -1) {
    paper = papers[at]
    if paper.link.first is some(position) {
      places[at] = (position, -1)
      if paper.link.second is not none { latest_in[paper.bundle] = position }
    } else {
      position = paper.link.second else panic("someone typed each paper")
      places[at] = (latest_in.get(paper.bundle) else -1, position)
    }
  }

  names = papers.map(paper => name_key(paper.bundle))
  order.sort_by(
    at => (papers[at].bundle.is_empty(), names[at][..], papers[at].bundle[..], places[at])
  )
  order
}

// Puts B2 before B10, by writing each number's length before it.
fn name_key(name: Str) -> Text {
  var key = "", start = 0
  for part in name.bytes.chunks_by(b => b.is_digit()) {
    text = name[start..start + part.size]
    start += part.size
    if numbers.is_digits(text) {
      digits = numbers.without_leading_zeros(text)
      key += "{digits.size.zero_pad(20)}{digits}"
    } else {
      key += text.lower_ascii()
    }
  }

  key
}
