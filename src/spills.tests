import ./codebook
import ./samples

const ahero = "B1,1,Ahero,well,15,1,2,3,4"
const juma = "+Juma,M,36,1,3"

fn resolved(book: Codebook, first: Str, second: Str) -> Text {
  both = resolve(book, entries.parse(first, book), entries.parse(second, book)) catch Stray(e) {
    return "{e.clerk.name} {e.mistake.line}: {e.mistake.message}"
  }

  "{both.0.sum(entry => entry.rows.size)} and {both.1.sum(entry => entry.rows.size)} rows"
}

// How many rows each clerk is left with, or else why the run stops.
fn outcome(first: [Str], second: [Str]) -> Text {
  resolved(samples.survey(), samples.file(first), samples.file(second))
}

test "answers that slid into the household's columns aren't a row" {
  slid = each(
    "B1,1,Ahero,well,,15,1,2,3,4",
    "B1,1,Ahero,,,well,15,1,2,3,04",
    "B1,1,Ahero,well,15,1,2,3,,4",
  )
  expect outcome([ahero, juma], [slid, juma]) == "1 and 1 rows"
  expect outcome([slid], [ahero]) == "0 and 0 rows"
}

test "a row on its form's line is otherwise still a row" {
  expect outcome([ahero], ["{ahero},4"]) == "0 and 1 rows"
  expect outcome([ahero], ["B1,1,Ahero,well,,15,1,2,3,5"]) == "0 and 1 rows"
  expect outcome([ahero], ["B1,1,Ahero,well,,15,1,2,3,4,F"]) == "0 and 1 rows"
  expect outcome([ahero, "+4"], ["B1,1,Ahero,well,15,1,2,3,,4"]) == "1 and 1 rows"
  expect outcome([], ["B1,1,Ahero,well,,15,1,2,3,4"]) == "0 and 1 rows"
}

test "a value past the last column stops the run, unless the other clerk shows that it slid there" {
  slid = "+Juma,,M,36,1,3"
  expect outcome([ahero, juma], [ahero, slid]) == "1 and 1 rows"
  expect outcome([ahero, slid], [ahero, slid]) == `first 3: "3" is in a column with no name`

  other: List<Str> = each([ahero, "+Juma,M,36,1,4"], [ahero], [])
  expect outcome(other, [ahero, slid]) == `second 3: "3" is in a column with no name`
  expect outcome([ahero, juma], [ahero, each("{juma},3", "+Juma,,M,36,1,x,3")])
    == `second 3: "3" is in a column with no name`
  expect outcome([ahero], ["{ahero},,,,,,3"]) fails Mistake { line: 2, .. }
}

test "a run may slide past the last question of a survey with no household" {
  book = codebook.parse("field,section,allowed\na,form,0..9\nb,form,0..9\nc,form,0..9")
  header = each("bundle,form,a,b,c\n", "bundle,form,a,b,c,,\n")
  expect resolved(book, "{header}B,1,5,6,7", "{header}B,1,5,,6,7,") == "0 and 0 rows"
  expect resolved(book, "{header}B,1,5,6,7", "{header}B,1,5,,6,8")
    == `second 2: "8" is in a column with no name`
}

test "a ruling on a false row can't fall on the row that takes its place" {
  book = samples.survey()
  slid = entries.parse(samples.file(["B1,1,Ahero,well,,15,1,2,3,4", juma]), book)
  mended = resolve(book, slid, entries.parse(samples.file([ahero]), book)).0
  expect mended[0].rows.size == 1 and mended[0].fingerprint != slid.entries[0].fingerprint
}
