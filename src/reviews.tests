import ./samples

// The settled answers and then the incidents, for two entries of one form.
fn reviewed(first_lines: [Str], second_lines: [Str]) -> List<Text> {
  book = samples.survey()
  (first, second) = (samples.typed(first_lines)[0], samples.typed(second_lines)[0])
  given = Rulings.new()
  var reviewer = Reviewer.new(given, first, second)
  own = reviewer.compare(Section {
    fields: book.questions,
    first: first.cells,
    second: second.cells,
  })

  household = reviewer.compare_households(book.household, first.rows, second.rows)
  settled = ([own] + household.rows.map(row => row.outcomes)).map(
    outcomes => outcomes.map(each_one => each_one.data_text()).join(",")
  )
  settled + reviewer.open.map(incident => samples.outline(incident))
}

test "blank, zero and refused are disagreements" {
  expect reviewed(["B1,1,Ahero,well,0,9,,3,99"], ["B1,1,Ahero,well,,refused,,3,0"]) == [
    "Ahero,well,#unsettled,#refused,,3,#unsettled",
    "answers differ: minutes 0|(blank)",
    "answers differ: sharing 99 (refused)|0",
  ]
}

test "a shifted run is one incident, which also lists a field that agrees by chance" {
  expect reviewed(["B1,1,Ahero,well,15,1,1,3,4"], ["B1,1,Ahero,well,1,1,3,4"]) == [
    "Ahero,well,#unsettled,1,#unsettled,#unsettled,#unsettled",
    "shifted run: all, minutes 15|1, treats 1|1, method 1|3, toilet 3|4, sharing 4|(blank)",
  ]
}

test "a run is described from the side of the clerk who seems to be wrong" {
  run = Run { size: 2, early: :first, by: 1, typos: 0 }
  lines =
    ["a", "b"].map(field => Line { row: "", field, first: "", second: "", check: "", ruling: none })
  expect describe_run(run, lines, :first)
    == "the second clerk's answers are 1 field later than the first's, in a, b"
  expect describe_run(run, lines, :second)
    == "the first clerk's answers are 1 field earlier than the second's, in a, b"
}

test "reordered rows agree, and a row that one clerk typed stays out" {
  expect reviewed(
    ["B1,1,Ahero", "+Amina,F,34,0", "+Juma,M,36,0"],
    ["B1,1,Ahero", "+Juma,M,63,0", "+Amina,F,34,0", "+Neema,F,4,1,2"],
  )
    == [
      "Ahero,,,,,,",
      "Amina,F,34,0,",
      "Juma,M,#unsettled,0,",
      "answers differ in row 2 in first, 1 in second (name Juma): age 36|63",
      "row typed once in row 3 in second: all, name |Neema, sex |F, age |4, sick |1, days |2",
    ]
}
