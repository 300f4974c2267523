// --validate, which queries the answers that the codebook rules out.
import server/scenarios { CommandResult, run_command, write_file }
import ./runs {
  counts_from, fill_in, read_lines, read_rows, read_text, three_incidents, typed, typed_alike,
  with_files, write_rulings,
}

const faithful_copy: List<Str> = [
  "B1,1001,Ahero,lake,950,0,2,3,4", "+Amina,F,340,0,5", "+Juma,M,36,1,3",
  "B1,1002,Awasi,rain,5,0,,0,", "+Otieno,M,61,1,2",
]

// The exit code and the summary's counts, from a run with --validate and these rulings.
fn validate(first: [Str], second: [Str], given: [(Text, Text)] = []) -> (Int, Text) {
  var counts: (Int, Text) = (-1, "")
  with_files(typed(first, second), () => {
    write_rulings("r1", given)
    option = if given.is_empty() { "" } else { " --rulings r1" }
    counts = counts_from("book a b --out one --validate{option}")
  })

  counts
}

test "answers against the codebook are counted with --validate, and only then" with scenarios {
  with_files(typed_alike(faithful_copy), () => {
    expect run_command("book a b --out one --validate") == CommandResult {
      exit_code: 1,
      stdout: """
        Forms complete                  1
        Forms with unsettled answers    1
        Forms held back                 0
        Forms dropped by a ruling       0
        Households with rows reordered  0
        Incidents to check              2
        Answers against the codebook    5

        """,
    }

    expect run_command("book a b --out two") == CommandResult {
      exit_code: 0,
      stdout: """
        Forms complete                  2
        Forms with unsettled answers    0
        Forms held back                 0
        Forms dropped by a ruling       0
        Households with rows reordered  0
        Incidents to check              0

        """,
    }

    expect read_lines("one/forms.csv")[1..]
      == ["B1,1001,open,Ahero,lake,950,0,2,3,4", "B1,1002,complete,Awasi,rain,5,0,,0,"]
    expect read_lines("one/household.csv") == read_lines("two/household.csv")
  })
}

test "a blank is at fault if it was asked, and a refusal if it was skipped" with scenarios {
  both: List<Str> = [
    "B1,1001,Ahero,well,0,9,,0,", "+Amina,F,999,refused,", "B1,1002,Awasi,rain,,1,,3,",
    "B1,1003,Sondu,piped,5,0,9,0,0",
  ]
  expect validate(both, both) == (1, "1 2 0 0 0 2 4")
}

test "an unsettled or impossible answer leaves its skips open" with scenarios {
  expect validate(
    [
      "B1,1001,Ahero,well,950,0,2,3,4", "B1,1002,Awasi,rain,5,7,,0,",
      "B1,1003,Sondu,piped,40,0,8,5,", "B1,1004,Katito,river,15,7,7,3,4",
    ],
    [
      "B1,1001,Ahero,well,950,1,2,3,4", "B1,1002,Awasi,rain,5,7,,0,",
      "B1,1003,Sondu,piped,40,1,8,5,", "B1,1004,Katito,river,7,7,3,4,",
    ],
  ) == (1, "0 4 0 0 0 6 3")
}

test "a ruled answer isn't at fault, but may put a later one at fault" with scenarios {
  expect validate(
    ["B1,1001,Ahero,well,15,0,2,3,4", "+Amina,F,34,0,"],
    ["B1,1001,Ahero,well,15,1,2,3,4", "+Amina,F,43,0,"],
    [("k12e817f02c62e36f", "first"), ("k8f378ceaa1669d72", "[340]")],
  ) == (1, "0 1 0 0 0 1 1")
}

test "a ruling on a whole run or row excuses none of its answers" with scenarios {
  expect validate(
    ["B1,1001,Ahero,well,15,1,2,3,4", "+Amina,F,34,0,", "+Juma,M,360,1,"],
    ["B1,1001,Ahero,well,1,2,3,4,", "+Amina,F,34,0,"],
    [("kd3decfa68a0f6156", "second"), ("kb343eb881906e5e6", "keep")],
  ) == (1, "0 1 0 0 0 2 3")
}

test "what isn't in the data isn't validated, and nor is a bundle or a number" with scenarios {
  expect validate(
    [
      "B1,1001,Ahero,well,950,1,2,3,4", "+Amina,F,340,0,", "B1,1002,Awasi,rain,5,0,,0,",
      "+Otieno,M,61,1,2", "+Neema,F,400,0,", "B1,1005,Katito,lake,950,1,1,1,",
      ",12,Sondu,piped,40,1,5,6,20",
    ],
    [
      "B1,1010,Ahero,well,950,1,2,3,4", "+Amina,F,340,0,", "B1,1002,Awasi,rain,5,0,,0,",
      "+Otieno,M,61,1,2", ",12,Sondu,piped,40,1,5,6,20",
    ],
  ) == (1, "1 1 2 0 0 3 0")
}

test "answers that were ruled on their own lines leave nothing to check" with scenarios {
  expect validate(
    [
      "B1,1001,Ahero,well,15,0,2,3,4", "+Amina,F,340,0,", "B1,1002,Awasi,rain,5,0,,0,",
      "+Otieno,M,61,1,2",
    ],
    [
      "B1,1001,Ahero,well,15,0,3,3,4", "+Amina,F,430,0,", "B1,1002,Awasi,rain,5,0,,0,",
      "+Otieno,M,61,1,2",
    ],
    [("ka7eda523b1e218d3", "2"), ("kf709589e7a200707", "first")],
  ) == (0, "2 0 0 0 0 0 0")
}

test "one list has all of a section's fields, and the other just those at fault" with scenarios {
  with_files(typed_alike(faithful_copy), () => {
    expect counts_from("book a b --out one --validate").0 == 1
    expect read_rows("one/checklist.csv")[1..8].map(row => (row[4..10] + [row[11]]).join("|")) == [
      "against the codebook||village|Ahero|Ahero||",
      "||source|lake|lake||source is lake, which the codebook doesn't allow",
      "||minutes|950|950||minutes is 950, which the codebook doesn't allow",
      "||treats|0|0||",
      "||method|2|2||method is 2, but should be skipped because treats is 0",
      "||toilet|3|3||",
      "||sharing|4|4||",
    ]

    page = read_lines("one/checklist.txt")
    expect page.last_items(6) == [
      "  2. Against the codebook",
      "     field                     first  second  on paper",
      "     age, row 1 (name Amina)   340    340     ________",
      "     days, row 1 (name Amina)  5      5       ________",
      "     age is 340, which the codebook doesn't allow.",
      "     days is 5, but should be skipped because sick is 0.",
    ]
    expect page.has("For an answer that's against the codebook:")
  })
}

test "with nothing at fault, validating changes no file" with scenarios {
  with_files(three_incidents(), () => {
    _ = run_command("book a b --out one")
    _ = run_command("book a b --out two --validate")
    for name in ["forms.csv", "household.csv", "checklist.csv", "checklist.txt"] {
      expect read_lines("one/{name}") == read_lines("two/{name}")
    }

    expect not read_lines("two/checklist.txt").any(line => line.contains("codebook"))
  })
}

test "rulings against the codebook apply until an entry changes, with or without it"
    with scenarios {
  with_files(typed_alike(faithful_copy), () => {
    _ = counts_from("book a b --out one --validate")
    fill_in("one/checklist.csv", "r1", [("1 source", "keep"), ("1 treats", "1"), ("2 age", "34")])
    expect run_command("book a b --out two --rulings r1 --validate").exit_code == 1
    expect read_rows("two/checklist.csv")[2][11] == "Already ruled: keep"

    fill_in("two/checklist.csv", "r2", [("1 minutes", "95"), ("2 days", "blank")])
    option = each("", " --validate")
    settled = run_command("book a b --out three --rulings r1 --rulings r2{option}")
    expect (settled.exit_code, settled.stderr) == (0, "")
    expect read_lines("three/forms.csv")[1] == "B1,1001,complete,Ahero,lake,95,1,2,3,4"
    expect read_lines("three/household.csv")[1] == "1001,Amina,F,34,0,"

    write_file("b", read_text("b").replace("Juma,M,36", "Juma,M,37"))
    expect run_command("book a b --out four --rulings r1{option}").stderr.count("wasn't used") == 3
    expect read_lines("four/household.csv")[1] == "1001,Amina,F,340,0,5"
  })
}

test "a value past the last column is quoted once, in a row that's against the codebook"
    with scenarios {
  form = "B1,1001,Ahero,well,15,1,2,3,4"
  with_files(typed([form, "+Juma,X,36,1,3"], [form, "+Juma,X,36,1,4,8"]), () => {
    expect counts_from("book a b --out one --validate") == (1, "0 1 0 0 0 2 1")
    quote = `The second clerk also typed "8" past the last column of their row 1`
    expect read_rows("one/checklist.csv").filter(row => row[11].contains(quote)).map(row => row[4])
      == ["against the codebook"]
    expect read_lines("one/checklist.txt").last() == "     {quote}."
  })
}
