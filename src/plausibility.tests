import ./clerk_files
import ./codebook
import ./samples

// The suggestion for each difference between two entries of a form's questions, from `source` on.
fn suggested(first_line: Str, second_line: Str) -> Text {
  forms = samples.typed(["B1,1,Ahero,{first_line}", "B1,1,Ahero,{second_line}"])
  (first, second) = (forms[0].cells, forms[1].cells)
  known = List.filled_by(
    first.size,
    at => answers.settle(first[at].answer, second[at].answer, none).answer,
  )
  differences.between(first, second)
    .map(
      difference => suggest(samples.survey().questions, known, difference, first, second)?.reason
        else "none"
    )
    .join(" / ")
}

test "an allowed value is preferred, and so is a refusal" {
  expect suggested("well,15,1,2,3,4", "well,1500,1,2,3,4")
    == "in the second entry, minutes can't be 1500"
  expect suggested("wel,15,1,2,3,4", "well,15,1,2,3,4") == "in the first entry, source can't be wel"
  expect suggested("well,999,1,2,3,4", "well,9999,1,2,3,4")
    == "in the second entry, minutes can't be 9999"
}

test "nothing is suggested if both are plausible, or neither is" {
  expect suggested("well,15,1,2,3,4", "well,51,1,2,3,4") == "none"
  expect suggested("well,0,1,2,3,4", "well,999,1,2,3,4") == "none"
  expect suggested("well,15,1,2,3,0", "well,15,1,2,3,") == "none"
  expect suggested("well,,1,2,3,4", "well,1500,1,2,3,4") == "none"
}

test "a skipped field should be blank, and an asked one shouldn't" {
  expect suggested("well,15,0,0,3,4", "well,15,0,,3,4")
    == "in the first entry, method should be skipped because treats is 0"
  expect suggested("well,15,1,2,3,4", "well,15,1,,3,4")
    == "in the second entry, method is blank though it was asked"
}

test "the fields after a skip instruction speak for its answer" {
  expect suggested("well,15,9,2,3,4", "well,15,1,2,3,4")
    == "in the first entry, method should be skipped because treats is (refused)"
  expect suggested("well,15,0,,3,4", "well,15,1,,3,4")
    == "in the second entry, method is blank though it was asked"
}

test "an answer that is itself in dispute is no evidence" {
  expect suggested("well,15,0,,3,4", "well,15,1,2,3,4") == "none / none"
}

test "an impossible answer isn't suggested for hiding what comes after it" {
  expect suggested("well,15,7,,3,4", "well,15,1,,3,4") == "none"
}

test "a run is judged as a whole, whichever way it slid" {
  expect suggested("well,15,1,2,3,4", "15,1,2,3,4,")
    == "in the second entry, source can't be 15; treats can't be 2"
  expect suggested("well,15,1,2,3,", "well,,15,1,2,3")
    == "in the second entry, minutes is blank though it was asked; treats can't be 15"
}

// The suggestion for the last difference, in a section whose skips overlap.
fn with_overlapping_skips(first_line: Str, second_line: Str) -> Text {
  book = codebook.parse("""
    field,section,allowed,refused,skip
    a,form,0|1,,0 -> c
    b,form,0|1,,0 -> end
    c,form,0|1
    d,form,0|1
    """)
  forms =
    clerk_files.parse("bundle,form,a,b,c,d\nB,1,{first_line}\nB,2,{second_line}", book).entries
  (first, second) = (forms[0].cells, forms[1].cells)
  known = fields.settle_section(first, second, List.filled(4, none)).map(outcome => outcome.answer)
  difference = differences.between(first, second).last() else panic("they differ")
  suggest(book.questions, known, difference, first, second)?.clerk.name else "none"
}

test with_overlapping_skips {
  "1,0,,", "1,0,,1" => "first"
  "1,0,,", "0,0,,1" => "none"  // b may have been skipped, so its own skip is uncertain.
  "1,7,,", "1,1,,"  => "none"  // 7 would explain both blanks, but it's impossible itself.
}
