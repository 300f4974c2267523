import ./codebook
import ./jobs
import ./quotes { Unquotable }
import ./reconciliation
import ./rulings { Rulings }
import ./samples
import ./sheets { Mistake }

const ahero = "B1,1,Ahero,well,15,1,2,3,4"
const juma = "+Juma,M,36,1,3"

fn resolved(book: Codebook, first: Str, second: Str) -> Text {
  both = jobs.read_both(book, first, second)
  reconciled = reconciliation.reconcile(book, both.0, both.1, Rulings.new()) catch Unquotable(e) {
    return "{e.clerk.name} {e.mistake.line}: {e.mistake.message}"
  }

  var text =
    "{both.0.sum(entry => entry.rows.size)} and {both.1.sum(entry => entry.rows.size)} rows"
  for paper in reconciled.papers {
    for at, incident in paper.open {
      for quote in quotes.in_incident(paper.quotes, paper.open, at) {
        text += "; {incident.kind.label}: {quote}"
      }
    }
  }

  text
}

// How many rows each clerk is left with and what's quoted, or else why the run stops.
fn outcome(first: [Str], second: [Str]) -> Text {
  resolved(samples.survey(), samples.file(first), samples.file(second))
}

test "answers that slid into the household's columns aren't a row" {
  slid = each(
    "B1,1,Ahero,well,,15,1,2,3,4",
    "B1,1,Ahero,,,well,15,1,2,3,04",
    "B1,1,Ahero,well,15,1,2,3,,4",
  )
  expect outcome([ahero, juma], [slid, juma]) == "1 and 1 rows"
  expect outcome([slid], [ahero]) == "0 and 0 rows"
}

test "a row on its form's line is otherwise still a row" {
  expect outcome([ahero], ["{ahero},4"]) == "0 and 1 rows"
  expect outcome([ahero], ["B1,1,Ahero,well,,15,1,2,3,5"]) == "0 and 1 rows"
  expect outcome([ahero], ["B1,1,Ahero,well,,15,1,2,3,4,F"]) == "0 and 1 rows"
  expect outcome([ahero, "+4"], ["B1,1,Ahero,well,15,1,2,3,,4"]) == "1 and 1 rows"
  expect outcome([], ["B1,1,Ahero,well,,15,1,2,3,4"]) == "0 and 1 rows"
}

test "a value past the last column is quoted, unless the other clerk shows that it slid there" {
  slid = "+Juma,,M,36,1,3"
  expect outcome([ahero, juma], [ahero, slid]) == "1 and 1 rows"

  (other, listed): (List<Str>, Str) = each(
    ([ahero, "+Juma,M,36,1,4"], "1 and 1 rows; shifted run"),
    ([ahero], "0 and 1 rows; row typed once"),
    ([], "0 and 1 rows; form typed once"),
  )
  expect outcome(other, [ahero, slid])
    == "{listed}: the second clerk also typed \"3\" past the last column of their row 1"
  expect outcome([ahero, juma], [ahero, "+Juma,,M,36,1,x,,3"]).ends_with(
    `shifted run: the second clerk also typed "x", "3" past the last column of their row 1`
  )
}

test "both clerks' values are quoted, each with the row where that clerk has it" {
  expect outcome([ahero, "{juma},7", "+Amina"], [ahero, "+Amina", "+Juma,M,63,1,3,8"])
      .split_text("; ")
    == [
      "2 and 2 rows",
      `answers differ: the first clerk also typed "7" past the last column of their row 1`,
      `answers differ: the second clerk also typed "8" past the last column of their row 2`,
    ]
}

test "a value past the last column stops the run if the clerks agree on its row, or it has none" {
  slid = "+Juma,,M,36,1,3"
  expect outcome([ahero, slid], [ahero, slid]) == `first 3: "3" is in a column with no name`
  expect outcome([each(ahero, "B1,1,Awasi,well,15,1,2,3,4"), juma], [ahero, "{juma},3"])
    == `second 3: "3" is in a column with no name`
  expect outcome([ahero], ["{ahero},,,,,,3"]) fails Mistake { line: 2, .. }
}

test "a value past a row that's really the end of a run is quoted with that run" {
  expect outcome([ahero], ["B1,1,Ahero,well,,15,1,2,3,4,,,,,8"])
    == "0 and 0 rows; shifted run: "
      + `the second clerk also typed "4", "8" past the last question of the form's line`
}

test "the value before a row begun early is quoted, unless the other clerk has it first in that row" {
  expect outcome([ahero, juma], [ahero, ",,,,,,,,Juma,M,36,1,3"]) == "1 and 1 rows"
  expect outcome([ahero, juma], [ahero, ",,,,,,,,Jume,M,36,1,3"])
    == "1 and 1 rows; shifted run: "
      + `the second clerk also typed "Jume" before the first column of their row 1`
  expect outcome([ahero, juma], [ahero, ",,,,,,,,4,Juma,M,36,1,3"])
    == `second 3: "4" is in the column before its row`
}

test "a run may slide past the last question of a survey with no household" {
  book = codebook.parse("field,section,allowed\na,form,0..9\nb,form,0..9\nc,form,0..9")
  header = each("bundle,form,a,b,c\n", "bundle,form,a,b,c,,\n")
  expect resolved(book, "{header}B,1,5,6,7", "{header}B,1,5,,6,7,") == "0 and 0 rows"
  expect resolved(book, "{header}B,1,5,6,7", "{header}B,1,5,6,7,8")
    == `second 2: "8" is in a column with no name`

  (first, second, problem) = each(
    ("B,1,5,6,7", "B,1,5,,6,8", "shifted run"),
    ("B,1,5,6,7", "C,1,5,6,7,8", "bundles differ"),
    ("B,1,5,6,7", "B,2,5,6,7,8", "form numbers differ"),
    ("", "B,1,5,6,7,8", "form typed once"),
  )
  expect resolved(book, header + first, header + second)
    == "0 and 0 rows; {problem}: "
      + `the second clerk also typed "8" past the last question of the form's line`
}

test "a ruling on a false row can't fall on the row that takes its place" {
  book = samples.survey()
  slid: List<Str> = ["B1,1,Ahero,well,,15,1,2,3,4", juma]
  mended = jobs.read_both(book, samples.file(slid), samples.file([ahero])).0
  expect mended[0].rows.size == 1 and mended[0].fingerprint != samples.typed(slid)[0].fingerprint
}

test "a run may slide right through a small household, or look like someone in it" {
  book = codebook.parse(
    "field,section,allowed\na,form,0..9\nb,form,0..9\nc,form,0..9\nd,form,0..9\nage,household,0..9"
  )
  (header, row) = ("bundle,form,a,b,c,d,age\n", "\n,,,,,,7")
  slid = each("5,6,,8,7", "5,,,6,8,7")
  expect resolved(book, "{header}B,1,5,6,8,7{row}", "{header}B,1,{slid}{row}") == "1 and 1 rows"
  expect resolved(book, "{header}B,1,5,6,,7", "{header}B,1,5,,,6,,7") == "0 and 0 rows"
}
