import random
import ./fields { Cell }
import ./samples

// Each form's number, line and count of rows.
fn outline(lines: [Str]) -> Text {
  samples.typed(lines).map(entry => "{entry.number.typed}@{entry.line}+{entry.rows.size}").join(" ")
}

test "rows belong to the form above them" {
  expect outline(["B1,7,Ahero", "+Amina,F", "+Juma,M", "B1,8,Ahero"]) == "7@2+2 8@5+0"
}

test "a row may repeat its form's number, and the first may share its form's line" {
  expect outline(["B1,7,Ahero,,,,,,,Amina", "B1,7,,,,,,,,Juma", "B1,,,,,,,,,Neema"]) == "7@2+3"
}

test "a repeated or missing number still begins a form" {
  expect outline(["B1,7,Ahero", "+Amina", "B1,7,Awasi", "+Juma", "B1,,Katito"])
    == "7@2+1 7@4+1 @6+0"
}

test "a form with no answers is still a form" { expect outline(["B1,7", "B1,8"]) == "7@2+0 8@3+0" }

test "cells are read by their own fields" {
  [entry] = samples.typed(["B1,7,Ahero,WELL,999,0", "+Amina,f,034"]) else panic("one form")
  expect entry.cells.map(cell => cell.answer)
    == [:value("Ahero"), :value("well"), :refused, :value("0"), :blank, :blank, :blank]
  expect entry.rows[0].cells[2] == Cell { typed: "034", answer: :value("34") }
}

test "a row needs a form" {
  expect parse(samples.file(["+Amina"]), samples.survey()) fails Mistake { line: 2, .. }
}

test "no ruling on one copy of a form can fall on another, even once a copy is deleted" {
  both = samples.typed(["B1,7,Ahero", "B1,7,Ahero"])
  left = samples.typed(["B1,7,Ahero"])
  expect Set.of((both + left).map(entry => entry.fingerprint)).size == 3
}

test "a form with only rows isn't joined to the one above, if it has a number or a new bundle" {
  (bundle, number) = each(("B1", "7"), ("B2", ""))
  expect outline(["B1,7,Ahero", "+Amina", "{bundle},{number}", "+Juma"]) == "7@2+1 {number}@4+1"
  expect outline(["B1,7,Ahero", "+Amina", "{bundle},{number}", bundle, "+Juma"])
    == "7@2+1 {number}@4+1"
}

test "in a survey with no questions, a line with only the bundle still begins a form" {
  book = codebook.parse("field,section,allowed\nname,household,text")
  expect parse("bundle,form,name\nB1,7\n,,Amina\nB1\n,,Juma", book).entries.map(entry => entry.line)
    == [2, 4]
}

test "a line with only a bundle or a number is otherwise an empty row" {
  expect outline(["B1,7,Ahero", "+Amina", "B1,7", "B1", "B1,8,Awasi", "+Juma", "B1"])
    == "7@2+1 8@6+1"
  expect outline(["B1,7,Ahero", "B1,7,,,,,,,,Amina", "B1,7", "B1,7,,,,,,,,Juma"]) == "7@2+2"
}

// So few choices that neighboring forms often have the same bundle and number, or none.
table Number | typed: Str {
  missing    | ""
  seven      | "7"
  eight      | "8"
}

data Sketch {
  is_in_b1: Bool,
  number: Number,
  has_answers: Bool,
  repeats_bundle: Bool,
  has_two_rows: Bool,
}

test "each form is read back with its own rows, whatever its number is" (forms: List<Sketch>) {
  var lines = List<Text>(), expected = List<Text>()
  for at, form in forms {
    bundle = if form.is_in_b1 { "B1" } else { "B2" }
    number = form.number.typed

    // Its line would have only the bundle of the form above, which makes it an empty row.
    if number == ""
        and not form.has_answers
        and at > 0
        and forms[at - 1].is_in_b1 == form.is_in_b1 {
      continue
    }

    row_count = if form.has_two_rows { 2 } else { 1 }
    expected.push("{number}@{lines.size + 2}+{row_count}")
    lines.push("{bundle},{number},{if form.has_answers { "Ahero" } else { "" }}")
    lines += List.filled(row_count, "{if form.repeats_bundle { bundle } else { "" }},,,,,,,,,Juma")
  }

  expect outline(lines.map(line => line[..])) == expected.join(" ")
}

test "a second header isn't taken for a form" {
  joined = samples.file(["B1,7,Ahero"]) + samples.file(["B1,8,Awasi"])
  expect parse(joined, samples.survey()) fails Mistake { line: 3, .. }
}

test "a header stops the run on any later line, with its columns in any order" (seed: u32) {
  var rng = random.new(seed), lines: List<Str> = ["B1,7,Ahero", "+Amina", "B1,8,Awasi"]
  var names = samples.file([]).trim().split(',').map(name => Text(name))
  rng.shuffle(edit names)

  // A spreadsheet begins each file that it saves with a byte-order mark.
  header = "{if rng.chance(0.5) { "\u{feff}" } else { "" }}{names.join(",")}"
  at = rng.below(lines.size + 1)
  lines.insert(at, header)
  _ = parse(samples.file(lines), samples.survey()) catch e {
    expect e.line == at + 2
    return
  }

  panic("the header was read as a form")
}

test "an answer may be the name of a field" { expect outline(["B1,7,village,source"]) == "7@2+0" }

test "a line that's too long to be a row begun two columns early begins a form" {
  expect outline(["B1,7,Ahero", ",,,,,,,Juma,M,36,1,3"]) == "7@2+1"
  expect outline(["B1,7,Ahero", ",,,,,,,Juma,M,36,1,3,{each("8", ",,8")}"]) == "7@2+0 @3+1"
}
