import ./samples

const ahero = "B1,1,Ahero,well,15,1,2,3,4"
const amina = "+Amina,F,34,0"
const juma = "+Juma,M,36,1,3"
const early_amina = ",,,,,,,,Amina,F,34,0"
const early_juma = ",,,,,,,,Juma,M,36,1,3"

// The line of each of a clerk's forms, and its count of rows.
fn outline(typing: Typing) -> Text {
  typing.entries.map(entry => "{entry.line}+{entry.rows.size}").join(" ")
}

fn forms(first: [Str], second: [Str]) -> Text {
  book = samples.survey()
  var a = entries.parse(samples.file(first), book), b = entries.parse(samples.file(second), book)
  confirm(book, edit a, edit b)
  "{outline(a)} and {outline(b)}"
}

test "a row begun early may repeat its bundle and number, and have slips of its own" {
  row = "{each(",", "B1,", ",1", "B1,1")},,,,,,,{each("Amina,F,34,0", "Amna,F,34,0", "Amina,F,43,1", "Amina,34,0")}"
  expect forms([ahero, amina, juma], [ahero, row, "B1,1,,,,,,,,Juma,M,36,1,3"]) == "2+2 and 2+2"
}

test "a line with a new bundle or number, another answer or no row still begins a form" {
  line = each("B2,,,,,,,,Amina,F,34,0", ",2,,,,,,,Amina,F,34,0", ",,,,,,,3,Amina,F,34,0")
  expect forms([ahero, amina, juma], [ahero, line, juma]) == "2+2 and 2+0 3+2"
  expect forms([ahero, "+Amina"], [ahero, ",,,,,,,,Amina"]) == "2+1 and 2+0 3+0"
  expect forms([ahero, amina], [early_amina]) == "2+1 and 2+1"
}

test "so does one whose person the other clerk doesn't have in that form" {
  expect forms([ahero, juma], [ahero, early_amina, juma]) == "2+1 and 2+0 3+2"
  expect forms([ahero, "B1,2,Awasi", amina], [ahero, early_amina]) == "2+0 3+1 and 2+0 3+1"
  expect forms([], [ahero, early_amina, early_juma, early_amina]) == " and 2+0 3+1 4+1 5+1"
}

test "a row that's taken confirms a copy of its person, but not somebody who is only alike" {
  expect forms([ahero, amina], [ahero, amina, early_amina]) == "2+1 and 2+2"
  expect forms([ahero, amina], [ahero, amina, ",,,,,,,,Neema,F,4,0"]) == "2+1 and 2+1 4+1"
}

test "each clerk may confirm the other's early row, but not with an early row" {
  expect forms([ahero, early_amina, juma], [ahero, early_juma, amina]) == "2+2 and 2+2"
  expect forms([ahero, early_amina, juma], [ahero, early_amina, juma]) fails Mistake { line: 3, .. }
}

test "a row that both clerks began early stops the run, whatever else they differ on" {
  (first, second): (List<Str>, List<Str>) = each(
    ([ahero, early_amina], [ahero, juma, ",,,,,,,,Amna,F,43,0"]),
    ([ahero, early_amina, amina], [ahero, early_amina, amina]),
    ([ahero, early_amina, juma], ["B2,77,Awasi,rain,5", early_amina, juma]),
  )
  expect forms(first, second) fails Mistake { line: 3, .. }
}

test "a row under a line that begins a form isn't in the form above that line" {
  expect forms([ahero, juma], [ahero, early_amina, early_juma]) == "2+1 and 2+0 3+1 4+1"
  expect forms([ahero, early_amina, juma], [ahero, early_juma]) == "2+0 3+2 and 2+0 3+1"
}

test "a form with only its last question answered may have an early row of its own" {
  expect forms(
    [ahero, "B1,2,,,,,,,4,Amina,F,34,0", juma],
    [ahero, "B1,,,,,,,,4,Amina,F,34,0", early_juma],
  ) == "2+0 3+2 and 2+0 3+2"
}
