// Answers that slid: each slip is one incident, and a value that it leaves outside its columns is
// quoted or stops the run.
import random
import server/scenarios { run_command }
import ../jobs { body }
import ../paper_forms { as_file, forms_on, make_form, people_on }
import ./runs {
  Files, counts_from, fill_in, problems_in, read_lines, read_rows, read_text, three_forms, typed,
  typed_alike, with_files, write_rulings,
}

test "a run that pushes its last answer out of its section is still one incident" with scenarios {
  (right, slid) = each(("15,1,2,3,4", ",15,1,2,3,4"), ("M,36,1,3", ",M,36,1,3"))
  with_files(typed_alike(three_forms).with_slip(right, slid), () => {
    expect run_command("book a b --out one").exit_code == 1
    expect problems_in("one/checklist.csv") == ["shifted run"]
  })
}

test "a run near the end of its section, or after a field typed twice, is one incident"
    with scenarios {
  (right, slid, fields) = each(
    ("30,1,2,3,4", "30,1,,,2,3,4", "method toilet sharing"),
    ("30,1,2,3,4", "30,,,,1,2,3,4", "treats method toilet sharing"),
    ("30,1,2,3,4", "30,4,,,", "treats method toilet sharing"),
    ("Juma,M,36,1,3", "Juma,M,,,36,1,3", "age sick days"),
    ("5,0,,1,4", "5,0,0,,1,4", "method toilet sharing"),
  )
  paper: List<Str> = [
    "B2,1041,Ahero,well,30,1,2,3,4", "+Juma,M,36,1,3", "B2,1042,Awasi,rain,5,0,,1,4",
  ]
  with_files(typed_alike(paper).with_slip(right, slid), () => {
    expect counts_from("book {each("a b", "b a")} --out one") == (1, "1 1 0 0 0 1")
    expect problems_in("one/checklist.csv") == ["shifted run"]
    expect read_rows("one/checklist.csv")[2..].map(row => row[6]).join(" ") == fields
    expect read_lines("one/household.csv")[1..].map(line => line[..11]) == ["1041,Juma,M"]
  })
}

test "a row begun one column early is one shifted run, and invents no form" with scenarios {
  with_files(typed_alike(three_forms).with_slip(",Amina", "Amina"), () => {
    expect run_command("book a b --out one").exit_code == 1
    expect problems_in("one/checklist.csv") == ["shifted run"]
    expect read_lines("one/household.csv")[1..3]
      == ["111,#unsettled,#unsettled,#unsettled,#unsettled,", "111,Juma,M,36,1,3"]
  })
}

test "a jumped field on any line is one incident, and one ruling mends it" (seed: u32)
    with scenarios {
  var rng = random.new(seed)
  truth = List.filled_by(3, serial => make_form(edit rng, serial))
  var jumped = copy truth
  for edit form in jumped {
    edit cells = if rng.chance(0.5) { form.answers } else { form.rows[rng.below(form.rows.size)] }
    last = cells.find_last_where(cell => not cell.is_empty()) else panic("an answer")
    cells.insert(rng.below(last + 1), "")
  }

  if rng.chance(0.5) {
    for edit form in jumped { rng.shuffle(edit form.rows) }
  }

  (careful, clerks) = if rng.chance(0.5) { ("first", "a b") } else { ("second", "b a") }
  with_files(Files { first: as_file(truth), second: as_file(jumped) }, () => {
    expect run_command("book {clerks} --out one").exit_code == 1
    headings = read_rows("one/checklist.csv")[1..].filter(row => not row[4].is_empty())
    expect headings.map(row => row[3]) == truth.map(form => form.identity[1])

    write_rulings("r1", headings.map(row => (row[12], Text(careful))))
    expect run_command("book {clerks} --out two --rulings r1").exit_code == 0
    expect body(read_text("two/forms.csv")) == forms_on(truth)
    expect body(read_text("two/household.csv")) == people_on(truth)
  })
}

// One form, with the household after `before` of its questions.
fn one_form(before: Size) -> Files {
  typed_alike(["B2,1041,Ahero,well,30,1,2,3,4", "+Juma,M,36,1,3", "+Amina,F,34,0,"])
    .with_household_at(before)
}

test "a slide is one run when the household is first or in the middle" with scenarios {
  (before, right, slid) = each(
    (each(0, 3), "Juma,M,36,1,3,", "Juma,M,,36,1,3"),
    (each(0, 3), ",Juma", "Juma"),
    (each(0, 3), "1,2,3,4", "1,,2,3,4"),
    (3, "well,30,", ",well,30"),
    (3, "well,30", ",well,30"),
    (3, "well,30", "30"),
    (0, ",Ahero", "Ahero"),
  )
  with_files(one_form(before).with_slip(right, slid), () => {
    expect counts_from("book a b --out one") == (1, "0 1 0 0 0 1")
    expect problems_in("one/checklist.csv") == ["shifted run"]
    expect read_lines("one/household.csv").size == 3

    fill_in("one/checklist.csv", "r1", [("1 (all)", "first")])
    expect counts_from("book a b --out two --rulings r1") == (0, "1 0 0 0 0 0")
    expect read_lines("two/forms.csv")[1..] == ["B2,1041,complete,Ahero,well,30,1,2,3,4"]
    expect read_lines("two/household.csv")[1..] == ["1041,Juma,M,36,1,3", "1041,Amina,F,34,0,"]
  })
}

test "slides on neighboring forms are one incident each when the household is first"
    with scenarios {
  files = typed_alike([
    "B2,1041,Ahero,well,30,1,2,3,4", "+Juma,M,36,1,3", "+Amina,F,34,0,",
    "B2,1042,Awasi,well,30,1,2,3,4", "+Juma,M,36,1,3", "+Amina,F,34,0,",
    "B2,1043,Katito,well,30,1,2,3,4", "+Juma,M,36,1,3", "+Amina,F,34,0,",
  ])
    .with_household_at(0)
    .with_slip("Ahero,well,30,1,2,3,4\n,,Juma,M,", "Ahero,well,30,1,2,3,4\n,,Juma,M,,")
    .with_slip("Awasi,well,30,1,2,3,4\n,,Juma", "Awasi,well,30,1,2,3,4\n,Juma")
    .with_slip(",Katito", "Katito")
  with_files(files, () => {
    expect counts_from("book a b --out one") == (1, "0 3 0 0 0 3")
  })
}

test "a slip through a first person on the form's line is listed in both sections" with scenarios {
  files = typed_alike(["B2,1041,Ahero,well,30,1,2,3,4,Juma,M,36,1,3"]).with_household_at(3)
  with_files(files.with_slip("well", ",well"), () => {
    expect counts_from("book a b --out one") == (1, "0 1 0 0 0 2")
  })
}

test "a value past the last column is quoted, if its row has an incident" with scenarios {
  (first, problem): (List<Str>, Str) = each(
    (three_forms, "shifted run"),
    (three_forms[..2] + three_forms[3..], "row typed once"),
    (three_forms[3..], "form typed once"),
  )
  with_files(typed(first, three_forms).with_slip("Juma,M,36,1,3", "Juma,,M,36,1,8"), () => {
    expect run_command("book a b --out one").exit_code == 1
    expect problems_in("one/checklist.csv") == [problem]

    quote = `The second clerk also typed "8" past the last column of their row 2`
    expect read_rows("one/checklist.csv")[1][11].contains(quote)
    expect read_lines("one/checklist.txt").has("     {quote}.")
  })
}

test "a value outside its columns is quoted wherever the household is" with scenarios {
  (right, slid, quote) = each(
    ("Juma,M,36,1,3,", "Juma,M,,36,1,8", `"8" past the last column of their row 1`),
    (",Juma", "Jume", `"Jume" before the first column of their row 1`),
    ("1,2,3,4", "1,,2,3,8", `"8" past the last question of the form's line`),
  )
  with_files(one_form(each(0, 3)).with_slip(right, slid), () => {
    expect counts_from("book a b --out one") == (1, "0 1 0 0 0 1")
    expect read_rows("one/checklist.csv")[1][11].contains("The second clerk also typed {quote}")
  })
}

test "a value outside its columns stops the run if the clerks agree on its line" with scenarios {
  (right, slid, message) = each(
    ("Juma,M,36,1,3,", "Juma,M,,36,1,3", `line 3: "3" is in a column after its row`),
    (",Juma", "Juma", "line 3: this may be a row that's out of its columns"),
    ("1,2,3,4", "1,,2,3,4", `line 2: "4" is in a column with no name`),
  )
  files = one_form(each(0, 3)).with_slip(right, slid)
  with_files(Files { ..files, first: files.second }, () => {
    outcome = run_command("book a b --out one")
    expect outcome.exit_code == 2 and outcome.stderr.starts_with("twice: a, {message}")
  })
}
