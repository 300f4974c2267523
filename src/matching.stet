// Which of the first clerk's forms or rows go with which of the second's. However they're chosen,
// each is used exactly once.
import ./entries { Clerk }

// Positions in the two clerks' lists. One is none if only the other clerk typed it.
pub data Link { first: Size?, second: Size? }

pub fn Link.of_one(clerk: Clerk, at: Size) -> Link {
  if clerk == :first { Link { first: at, second: none } } else { Link { first: none, second: at } }
}

pub fn Link.position(self, clerk: Clerk) -> Size? {
  if clerk == :first { @first } else { @second }
}

// A link for each clerk's item by itself.
pub fn Link.halves(self) -> List<Link> {
  [Link { first: @first, second: none }, Link { first: none, second: @second }].filter(
    half => half.first is not none or half.second is not none
  )
}

pub spec fn use_each_once(links: [Link], first_count: Int, second_count: Int) -> Bool {
  (every at in 0..first_count { links.count(link => link.first == at) == 1 })
    and every at in 0..second_count { links.count(link => link.second == at) == 1 }
}

// Each list holds the partner of that clerk's items.
pub type Matching { pub readonly of_first: List<Size?>, pub readonly of_second: List<Size?> }
  claim every at, partner in @of_first {
    if partner is some(other) { other < @of_second.size and @of_second[other] == at }
  }
  claim every at, partner in @of_second {
    if partner is some(other) { other < @of_first.size and @of_first[other] == at }
  }

pub fn Matching.new(first_count: Size, second_count: Size) -> Matching {
  claim result.of_first.size == first_count and result.of_second.size == second_count

  Matching { of_first: List.filled(first_count, none), of_second: List.filled(second_count, none) }
}

pub fn Matching.are_free(self, first: Size, second: Size) -> Bool {
  @of_first[first] is none and @of_second[second] is none
}

pub fn Matching.join(edit self, first: Size, second: Size) {
  require @are_free(first, second)
  claim @of_first.size == old @of_first.size and @of_second.size == old @of_second.size

  @of_first[first] = second
  @of_second[second] = first
}

// The first clerk's items in order, and then those that only the second has.
pub fn Matching.links(self) -> List<Link> {
  claim use_each_once(result, @of_first.size, @of_second.size)

  var links = List<Link>()
  for done, partner in @of_first {
    invariant every at in 0..@of_first.size {
      links.count(link => link.first == at) == if at < done { 1 } else { 0 }
    }

    invariant every at in 0..@of_second.size {
      links.count(link => link.second == at)
        == if @of_second[at] is some(other) and other < done { 1 } else { 0 }
    }

    links.push(Link { first: done, second: partner })
  }

  for done, partner in @of_second {
    invariant every at in 0..@of_second.size {
      links.count(link => link.second == at)
        == if at < done or @of_second[at] is not none { 1 } else { 0 }
    }

    if partner is none { links.push(Link { first: none, second: done }) }
  }

  links
}

pub fn unmatched(partners: [Size?]) -> List<Size> {
  var positions = List<Size>()
  for at, partner in partners {
    if partner is none { positions.push(at) }
  }

  positions
}

pub fn Matching.is_reordered(self) -> Bool {
  not @of_first.filter_map(partner => partner).is_sorted()
}
