// Who is in a household, when a line may or may not be a person.
import server/scenarios { read_file, run_command }
import ../samples
import ./runs {
  Files, codebook_text, counts_from, fill_in, problems_in, read_lines, read_rows, stopped, typed,
  typed_alike, with_files, write_rulings,
}

test "answers that both clerks pushed into the household's columns aren't a person until kept"
    with scenarios {
  both: List<Str> = ["B2,1041,Ahero,well,30,1,,2,3,4", "+Amina,F,34,0,"]
  with_files(typed_alike(both), () => {
    expect counts_from("book a b --out one") == (1, "0 1 0 0 0 1")
    expect read_lines("one/household.csv")[1..] == ["1041,Amina,F,34,0,"]
    expect read_rows("one/checklist.csv")[1..3].map(row => row[4..9].join("|"))
      == ["may not be a person|1 (name 4)|(all)||", "|1 (name 4)|name|4|4"]

    _ = run_command("book a b --out two --validate")
    expect problems_in("two/checklist.csv") == ["against the codebook", "may not be a person"]

    (ruling, people): (Str, List<Text>) = each(("drop", []), ("keep", ["1041,4,,,,"]))
    fill_in("one/checklist.csv", "r1", [("1 (all)", ruling)])
    expect counts_from("book a b --out three --rulings r1") == (0, "1 0 0 0 0 0")
    expect read_lines("three/household.csv")[1..] == people + [Text("1041,Amina,F,34,0,")]

    fill_in("one/checklist.csv", "r2", [("1 (all)", "first")])
    expect run_command("book a b --out four --rulings r2")
      == stopped(`r2, line 2: can't use the ruling "first": this line takes keep or drop`)
  })
}

test "nor are they if the clerks jumped different fields" with scenarios {
  with_files(typed(["B2,1041,Ahero,well,,30,1,2,3,4"], ["B2,1041,Ahero,well,30,1,,2,3,4"]), () => {
    expect counts_from("book a b --out one") == (1, "0 1 0 0 0 2")
    expect problems_in("one/checklist.csv") == ["shifted run", "may not be a person"]
    expect read_lines("one/household.csv").size == 1
  })
}

test "a first person may share the form's line" with scenarios {
  row = each("Amina,F,34,0,", "Amina,F,340,0,", "Amina,F,34,,")
  var files = typed_alike(["B2,1041,Ahero,well,30,1,2,3,4,{row}"])

  // A row that ends by its third column has to be one that the codebook allows.
  if row == "Amina,F,34,," {
    files.book = codebook_text
      .replace("sick,household,0|1,", "sick,household,0|1|blank,")
      .replace("1..14", "1..14|blank")
  }

  with_files(files, () => {
    expect counts_from("book a b --out one") == (0, "1 0 0 0 0 0")
    expect read_lines("one/household.csv")[1..] == ["1041,{row}"]
  })
}

test "a row is a person if the codebook rules out only one clerk's version of it" with scenarios {
  file = samples.file(["B2,1041,Ahero,well,30,1,2,3,4,Amina,F,34"]).replace(",sick,days", "")
  files = Files { first: file, second: file, book: codebook_text.cut_text("\nsick,").0 }
  with_files(files.with_slip("F,34", "F,340"), () => {
    write_rulings("r1", [("k1a7be8fa682c9105", "first")])
    expect counts_from("book a b --out one --rulings r1") == (0, "1 0 0 0 0 0")
    expect read_lines("one/household.csv")[1..] == ["1041,Amina,F,34"]
  })
}

test "a line with only the bundle of the form above is an empty row" with scenarios {
  both: List<Str> = [
    "B2,1041,Ahero,well,30,1,2,3,4", "B2,,,,,,,,,Amina,F,34,0,", "B2,,,,,,,,,,,,,",
    "B2,,,,,,,,,Juma,M,36,1,3",
  ]
  with_files(typed_alike(both), () => {
    expect counts_from("book a b --out one") == (0, "1 0 0 0 0 0")
    expect read_lines("one/household.csv")[1..] == ["1041,Amina,F,34,0,", "1041,Juma,M,36,1,3"]
  })
}

test "a row that both clerks began one column early stops the run" with scenarios {
  (form, amina, juma) = ("B2,1041,Ahero,well,30,1,2,3,4", "+Amina,F,34,0,", ",,,,,,,,Juma,M,36,1,3")
  files = typed([form, amina, juma, "+Mary,F,8,0,"], [form, amina, "+Mary,F,8,0,", juma])
  with_files(files, () => {
    expect run_command("book a b --out one") == stopped(
      "a, line 4: this may be a row that's out of its columns, or a form with no number of its own, "
        + "and so may the second clerk's line 5. Move the row into its columns, or put it under a line with its form's number"
    )
    expect read_file("one/forms.csv") is none
  })
}
