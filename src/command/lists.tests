// What the two checking lists show.
import server/scenarios { read_file_bytes, run_command }
import ./runs {
  read_lines, read_rows, three_forms, three_incidents, typed, typed_alike, with_files,
}

test "the checking list has each incident, with its fields and a suggestion" with scenarios {
  with_files(three_incidents(), () => {
    _ = run_command("book a b --out one")
    expect read_file_bytes("one/checklist.csv")?.starts_with("\u{feff}") == true
    expect read_rows("one/checklist.csv").map(row => (row[..10] + [row[11]]).join("|")) == [
      "incident|bundle|sheet|form|problem|row|field|first|second|suggestion|note",
      "1|B1|1|111|shifted run||(all)|||first|The second clerk's answers are 1 field earlier than the "
        + "first's, in minutes, treats, method, toilet, sharing. In the second entry, treats can't be 2",
      "1|B1|1|111|||minutes|15|1||",
      "1|B1|1|111|||treats|1|2||",
      "1|B1|1|111|||method|2|3||",
      "1|B1|1|111|||toilet|3|4||",
      "1|B1|1|111|||sharing|4|(blank)||",
      "2|B1|1|111|answers differ|1 in first, 2 in second (name Amina)|age|34|340|first|"
        + "In the second entry, age can't be 340",
      "3|B1|3|113|form numbers differ||form|113|131|first|In the second entry, 131 is out of sequence",
    ]
    expect read_lines("one/checklist.txt").last_items(7) == [
      "Sheet 3, form 113 (first clerk's line 6, second clerk's line 6)",
      "",
      "  3. Form numbers differ",
      "     field  first  second  on paper",
      "     form   113    131     ________",
      "     In the second entry, 131 is out of sequence.",
      "     Suggestion: first",
    ]
  })
}

test "what a clerk typed can't break up the printed page" with scenarios {
  with_files(typed_alike(three_forms).with_slip("Awasi", "\"Aw\nasi\""), () => {
    _ = run_command("book a b --out one")
    expect read_lines("one/checklist.txt").last() == "     village  Awasi  Aw\u{fffd}asi  ________"
  })
}

test "a spreadsheet won't run or change what a clerk typed" with scenarios {
  with_files(typed(["B1,101,=1+1,well,5,0,,0"], ["B1,101,007,well,5,0,,0"]), () => {
    _ = run_command("book a b --out one")
    expect read_rows("one/checklist.csv")[1][6..9] == ["village", "'=1+1", "'007"]
  })
}
