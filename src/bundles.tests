fn filed(bundle: Str, first: Size?, second: Size?) -> Filing {
  Filing { link: Link { first, second }, bundle }
}

test "bundles are in the order that a person would put them, with unnamed ones last" {
  names = ["", "B10", "b9", "Été 1", "B002", "A10", "10", "9"]
  papers = List.filled_by(names.size, at => filed(names[at], at, at))
  expect paper_order(papers).map(at => names[at]).join(",") == "9,10,A10,B002,b9,B10,Été 1,"
}

test "bundles whose names only look alike aren't mixed" {
  expect paper_order([filed("B1", 0, 0), filed("B01", 1, 1), filed("B1", 2, 2)]) == [1, 0, 2]
}

test "a paper that the first clerk missed goes where the second clerk met it" {
  papers = [
    filed("B1", 0, 2),
    filed("B1", 1, none),
    filed("B1", 2, 5),
    filed("B2", 3, 0),
    filed("B1", none, 1),
    filed("B1", none, 3),
    filed("B1", none, 4),
  ]
  expect paper_order(papers) == [4, 0, 5, 6, 1, 2, 3]
}
