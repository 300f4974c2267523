import ./codebook
import ./samples

const ahero = "B1,1,Ahero,well,15,1,2,3,4"
const amina = "+Amina,F,34,0"
const juma = "+Juma,M,36,1,3"
const early_amina = ",,,,,,,,Amina,F,34,0"
const early_juma = ",,,,,,,,Juma,M,36,1,3"

// The line of each of a clerk's forms, and its count of rows.
fn outline(file: ClerkFile) -> Text {
  file.entries.map(entry => "{entry.line}+{entry.rows.size}").join(" ")
}

fn forms(first: [Str], second: [Str]) -> Text {
  forms_in(samples.survey(), samples.file(first), samples.file(second))
}

fn forms_in(book: Codebook, first: Str, second: Str) -> Text {
  var a = clerk_files.parse(first, book), b = clerk_files.parse(second, book)
  decide(book, edit a, edit b)
  "{outline(a)} and {outline(b)}"
}

test "a row begun early may repeat its bundle and number, and have slips of its own" {
  row = "{each(",", "B1,", ",1", "B1,1")},,,,,,,{each("Amina,F,34,0", "Amna,F,34,0", "Amina,F,43,1", "Amina,34,0")}"
  expect forms([ahero, amina, juma], [ahero, row, "B1,1,,,,,,,,Juma,M,36,1,3"]) == "2+2 and 2+2"
}

test "a line with a new bundle or number, another answer or no row still begins a form" {
  line = each("B2,,,,,,,,Amina,F,34,0", ",2,,,,,,,Amina,F,34,0", ",,,,,,,3,Amina,F,34,0")
  expect forms([ahero, amina, juma], [ahero, line, juma]) == "2+2 and 2+0 3+2"
  expect forms([ahero, "+Amina"], [ahero, ",,,,,,,,Amina"]) == "2+1 and 2+0 3+0"
  expect forms([ahero, amina], [early_amina]) == "2+1 and 2+1"
}

test "so does one whose person the other clerk doesn't have in that form" {
  expect forms([ahero, juma], [ahero, early_amina, juma]) == "2+1 and 2+0 3+2"
  expect forms([ahero, "B1,2,Awasi", amina], [ahero, early_amina]) == "2+0 3+1 and 2+0 3+1"
  expect forms([], [ahero, early_amina, early_juma, early_amina]) == " and 2+0 3+1 4+1 5+1"
}

test "a row that's taken confirms a copy of its person, but not somebody who is only alike" {
  expect forms([ahero, amina], [ahero, amina, early_amina]) == "2+1 and 2+2"
  expect forms([ahero, amina], [ahero, amina, ",,,,,,,,Neema,F,4,0"]) == "2+1 and 2+1 4+1"
}

test "each clerk may confirm the other's early row, but not with an early row" {
  expect forms([ahero, early_amina, juma], [ahero, early_juma, amina]) == "2+2 and 2+2"
  expect forms([ahero, early_amina, juma], [ahero, early_amina, juma]) fails Mistake { line: 3, .. }
}

test "a row that both clerks began early stops the run, whatever else they differ on" {
  (first, second): (List<Str>, List<Str>) = each(
    ([ahero, early_amina], [ahero, juma, ",,,,,,,,Amna,F,43,0"]),
    ([ahero, early_amina, amina], [ahero, early_amina, amina]),
    ([ahero, early_amina, juma], ["B2,77,Awasi,rain,5", early_amina, juma]),
  )
  expect forms(first, second) fails Mistake { line: 3, .. }
}

test "a row under a line that begins a form isn't in the form above that line" {
  expect forms([ahero, juma], [ahero, early_amina, early_juma]) == "2+1 and 2+0 3+1 4+1"
  expect forms([ahero, early_amina, juma], [ahero, early_juma]) == "2+0 3+2 and 2+0 3+1"
}

test "a form with only its last question answered may have an early row of its own" {
  expect forms(
    [ahero, "B1,2,,,,,,,4,Amina,F,34,0", juma],
    [ahero, "B1,,,,,,,,4,Amina,F,34,0", early_juma],
  ) == "2+0 3+2 and 2+0 3+2"
}

test "a row may be begun up to three columns early, and stops the run if both clerks did that" {
  row = "{each(",,,,,,,", ",,,,,,")}Juma,M,36,1,3"
  expect forms([ahero, juma, amina], [ahero, row, amina]) == "2+2 and 2+2"
  expect forms([ahero, amina], [ahero, row, amina]) == "2+1 and 2+0 3+2"
  expect forms([ahero, row], [ahero, early_juma]) fails Mistake { line: 3, .. }
  expect forms([ahero, juma], [ahero, ",,,,,Juma,M,36,1,3"]) == "2+1 and 2+0 3+1"
}

// The same for files whose household is first, under form 1.
fn forms_with_household_first(first: Str, second: Str) -> Text {
  top = samples.with_household_at(0, samples.file([ahero]))
  forms_in(samples.survey(), top + first, top + second)
}

test "a row that ran into the questions needs no confirming, unless the codebook allows its values" {
  expect forms_with_household_first("", ",,Juma,M,,36,1,3") == "2+0 and 2+1"

  line = ",,Juma,M,36,1,3,Awasi"
  expect forms_with_household_first(",,Juma,M,36,1,3", line) == "2+1 and 2+1"
  expect forms_with_household_first("B1,2,Juma,M,36,1,3,Awasi", line) == "2+0 3+1 and 2+0 3+1"
  expect forms_with_household_first(line, line) fails Mistake { line: 3, .. }
}

test "a form whose first person shares its line is still a form when the household is first" {
  line = each("B1,,Amina,F,34,0,,Awasi,rain,5,0,,0", "B1,2,Amina,F,34,0", "B2,,Amina,F,34,0")
  expect forms_with_household_first(line, line) == "2+0 3+1 and 2+0 3+1"
}

test "where the codebook can't tell a number from a name, only the other clerk's row can" {
  book = codebook.parse("field,section,allowed\nname,household,text\nrole,household,text|blank")
  top = "bundle,form,name,role\nB1,7,Amina\n"
  expect forms_in(book, "{top}B1,8,Juma", "{top}B1,8,Juma") == "2+1 3+1 and 2+1 3+1"
  expect forms_in(book, "{top},,Juma,son", "{top},Juma,son") == "2+2 and 2+2"
  expect forms_in(book, "{top},,8,Juma\nB1,8,Juma", "{top},,8,Juma\nB1,8,Juma")
    == "2+2 4+1 and 2+2 4+1"
}

test "a short form with no number stays a form, though its first person breaks the codebook" {
  book = codebook.parse(
    "field,section,allowed\nage,household,0..110\nsex,household,F|M\nsource,form,well|rain"
  )
  top = "bundle,form,age,sex,source\nB1,7,34,F,well\n"
  expect forms_in(book, "{top}B1,8,340,M,rain", "{top}B1,,340,M,rain") == "2+1 3+1 and 2+1 3+1"
}

test "a row of one answer that both clerks began early stops the run too" {
  both: List<Str> = each([ahero, ",,,,,,,,Juma"], [ahero, ",,,,,,,,Juma", amina, "+Neema,F,4,0"])
  expect forms(both, both) fails Mistake { line: 3, .. }
  expect forms([ahero, ",,,,,,,,4", amina], [ahero, ",,,,,,,,4", amina]) == "2+0 3+1 and 2+0 3+1"
}

test "a row that both clerks began in the number's column, without its name, stops the run" {
  line = "B1,M,15,1,14"
  expect forms_with_household_first(line, line) fails Mistake { line: 3, .. }
}
