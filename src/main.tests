// These tests run the real main on a simulated machine.
import csv
import random
import server/scenarios {
  read_file_bytes, CommandResult, check_all_or_nothing, check_concurrent, read_file, run_command,
  write_file,
}
import ./jobs { body }
import ./paper_forms { as_data, as_file, make_form, pick, slip }
import ./samples

const first_entry = samples.file([
  "B1,11,Ahero,well,15,1,2,3,4",
  "+Amina,F,34,0",
  "+Juma,M,36,1,3",
  "B1,12,Awasi,river,0,9,,0",
  "B1,13,Katito,piped,5,1,5,6,2",
  "+Otieno,M,61,0",
])

const second_entry = samples.file([
  "B1,11,Ahero,well,1,2,3,4",
  "+Juma,M,36,1,3",
  "+Amina,F,340,0",
  "B1,12,Awasi,River,00,refused,,0",
  "B1,31,Katito,piped,5,1,5,6,2",
  "+Otieno,M,61,0",
])

fn with_survey(scene: fn()) {
  files: List<(Str, [u8])> = [
    ("book", samples.codebook_text),
    ("a", first_entry),
    ("b", second_entry),
  ]
  scenarios.run(main, autostart: false, files: files, scene)
}

fn lines_of(path: Str) -> List<Text> {
  (read_file(path) else panic("{path} is missing")).lines().map(line => Text(line))
}

fn rows_of(path: Str) -> List<List<Text>> {
  csv.rows(read_file(path) else panic("{path} is missing"), ',') catch e { panic("{e}") }
}

fn refused(message: Str) -> CommandResult {
  CommandResult { exit_code: 2, stderr: "twice: {message}\n" }
}

test "the final data has what both clerks typed, and nothing else" with scenarios {
  with_survey(() => {
    expect run_command("book a b --out one") == CommandResult {
      exit_code: 1,
      stdout: """
        Forms complete                  1
        Forms with unsettled answers    1
        Forms held back                 1
        Forms dropped by a ruling       0
        Households with rows reordered  1
        Incidents to check              3

        """,
    }

    expect lines_of("one/forms.csv") == [
      "bundle,form,status,village,source,minutes,treats,method,toilet,sharing",
      "B1,11,open,Ahero,well,#unsettled,#unsettled,#unsettled,#unsettled,#unsettled",
      "B1,12,complete,Awasi,river,0,#refused,,0,",
    ]
    expect lines_of("one/household.csv")
      == ["form,name,sex,age,sick,days", "11,Amina,F,#unsettled,0,", "11,Juma,M,36,1,3"]
  })
}

// Copies a checking list, with a ruling on each line that `given` names by its incident and field.
fn fill_in(from: Str, to: Str, given: [(Str, Str)]) {
  var out = csv.Writer.for_programs(',')
  for row in rows_of(from) {
    var filled = copy row
    if given.first_where(pair => pair.0 == "{row[0]} {row[6]}") is some(pair) {
      filled[10] = pair.1
    }

    out.write_row(filled)
  }

  write_file(to, out.take_text())
}

test "entries that agree leave nothing to check" with scenarios {
  with_survey(() => {
    write_file("b", first_entry)
    expect run_command("book a b --out one").exit_code == 0
    expect read_file("one/checklist.txt") == "There is nothing to check.\n"
  })
}

test "a form that's held back is something to check, even if the rest is settled" with scenarios {
  with_survey(() => {
    write_file("b", first_entry.replace("B1,13,", "B1,31,"))
    expect run_command("book a b --out one").exit_code == 1
  })
}

test "a run that can't be right says why, and writes nothing" with scenarios {
  with_survey(() => {
    expect run_command("book a x --out one") == refused("x: no such file or folder")
    expect run_command("book a ./a --out one") == refused("both clerks' entries are the same file")
    expect run_command("a book b --out one") == refused(`a, line 1: the column "field" is missing`)
    expect run_command("book a b").exit_code == 2
    write_file("b", first_entry.replace("36,1,3", "36,1,3,7"))
    expect run_command("book a b --out one")
      == refused(`b, line 4: "7" is in a column with no name`)
    write_file("b", [0xe9])
    expect run_command("book a b --out one").stderr.contains("Save it as CSV UTF-8")
    expect read_file("one/forms.csv") is none
  })
}

test "an earlier run's folder is never written over" with scenarios {
  with_survey(() => {
    _ = run_command("book a b --out one")
    write_file("one/forms.csv", "mine")
    expect run_command("book a b --out one")
      == refused("one already exists. Give each run a new folder")
    expect run_command("book a b --out a")
      == refused("a already exists. Give each run a new folder")
    expect read_file("one/forms.csv") == "mine" and read_file("a") == first_entry
  })
}

test "whatever fails, the results appear whole or not at all" with scenarios {
  with_survey(() => {
    write_file("b", first_entry)
    check_all_or_nothing("book a b --out one")
  })
}

test "two runs into one folder act as if one ran after the other" with scenarios {
  with_survey(() => check_concurrent("book a b --out one", "book b a --out one", busy: ["busy"]))
}

// The first line of each incident on a checking list.
fn problems_in(path: Str) -> List<Text> {
  rows_of(path)[1..].map(row => row[4]).filter(problem => not problem.is_empty())
}

test "a run that pushes its last answer out of its section is still one incident" with scenarios {
  with_survey(() => {
    (right, slid) = each(("15,1,2,3,4", ",15,1,2,3,4"), ("M,36,1,3", ",M,36,1,3"))
    write_file("b", first_entry.replace(right, slid))
    expect run_command("book a b --out one").exit_code == 1
    expect problems_in("one/checklist.csv") == ["shifted run"]
  })
}

test "a jumped field on any line is one incident, and one ruling mends it" (seed: u32)
    with scenarios {
  var rng = random.new(seed)
  truth = List.filled_by(3, serial => make_form(edit rng, serial))
  var jumped = copy truth
  for edit form in jumped {
    edit cells = if rng.chance(0.5) { form.answers } else { form.rows[rng.below(form.rows.size)] }
    last = cells.find_last_where(cell => not cell.is_empty()) else panic("an answer")
    cells.insert(rng.below(last + 1), "")
  }

  if rng.chance(0.5) {
    for edit form in jumped { rng.shuffle(edit form.rows) }
  }

  (careful, clerks) = if rng.chance(0.5) { ("first", "a b") } else { ("second", "b a") }
  with_survey(() => {
    write_file("a", as_file(truth))
    write_file("b", as_file(jumped))
    expect run_command("book {clerks} --out one").exit_code == 1
    headings = rows_of("one/checklist.csv")[1..].filter(row => not row[4].is_empty())
    expect headings.map(row => row[3]) == truth.map(form => form.identity[1])

    write_file("r1", "check,ruling\n" + headings.map(row => "{row[12]},{careful}\n").join(""))
    expect run_command("book {clerks} --out two --rulings r1").exit_code == 0
    expect body(read_file("two/forms.csv") else "")
      == truth.map(form => "{as_data(form.identity)},complete,{as_data(form.answers)}")
    expect body(read_file("two/household.csv") else "")
      == truth.flat_map(form => form.rows.map(row => "{form.identity[1]},{as_data(row)}"))
  })
}

test "a value past the last column is quoted, if its row has an incident" with scenarios {
  with_survey(() => {
    (first, problem) = each(
      (first_entry, "shifted run"),
      (first_entry.replace(",,,,,,,,,Juma,M,36,1,3\n", ""), "row typed once"),
      (samples.file(first_entry.lines()[4..]), "form typed once"),
    )
    write_file("a", first)
    write_file("b", first_entry.replace("Juma,M,36,1,3", "Juma,,M,36,1,8"))
    expect run_command("book a b --out one").exit_code == 1
    expect problems_in("one/checklist.csv") == [problem]

    quote = `The second clerk also typed "8" past the last column of their row 2`
    expect rows_of("one/checklist.csv")[1][11].contains(quote)
    expect lines_of("one/checklist.txt").has("     {quote}.")
  })
}

test "a row begun one column early is one shifted run, and invents no form" with scenarios {
  with_survey(() => {
    write_file("b", first_entry.replace(",Amina", "Amina"))
    expect run_command("book a b --out one").exit_code == 1
    expect problems_in("one/checklist.csv") == ["shifted run"]
    expect lines_of("one/household.csv")[1..3]
      == ["11,#unsettled,#unsettled,#unsettled,#unsettled,", "11,Juma,M,36,1,3"]
  })
}

// The sample survey, with a range for its form numbers and a skip after a refusal in a row.
const strict_codebook = samples.codebook_text
  .replace("\nvillage,", "\nform,form,1000..9999,,\nvillage,")
  .replace("sick,household,0|1,9,0 ->", "sick,household,0|1,9,0|refused ->")

fn write_survey(first: [Str], second: [Str]) {
  write_file("book", strict_codebook)
  write_file("a", samples.file(first))
  write_file("b", samples.file(second))
}

// The exit code and the summary's counts, from a run that has nothing else to say.
fn counts_from(command: Str) -> (Int, Text) {
  outcome = run_command(command)
  expect outcome.stderr == ""
  (outcome.exit_code, counts_in(outcome))
}

fn counts_in(outcome: CommandResult) -> Text {
  outcome.stdout.lines().filter_map(line => line.words().last()).join(" ")
}

test "answers that both clerks pushed into the household's columns aren't a person until kept"
    with scenarios {
  with_survey(() => {
    both: List<Str> = ["B2,1041,Ahero,well,30,1,,2,3,4", "+Amina,F,34,0,"]
    write_survey(both, both)
    expect counts_from("book a b --out one") == (1, "0 1 0 0 0 1")
    expect lines_of("one/household.csv")[1..] == ["1041,Amina,F,34,0,"]
    expect rows_of("one/checklist.csv")[1..3].map(row => row[4..9].join("|"))
      == ["may not be a person|1 (name 4)|(all)||", "|1 (name 4)|name|4|4"]

    _ = run_command("book a b --out two --validate")
    expect problems_in("two/checklist.csv") == ["against the codebook", "may not be a person"]

    (ruling, people): (Str, List<Text>) = each(("drop", []), ("keep", ["1041,4,,,,"]))
    fill_in("one/checklist.csv", "r1", [("1 (all)", ruling)])
    expect counts_from("book a b --out three --rulings r1") == (0, "1 0 0 0 0 0")
    expect lines_of("three/household.csv")[1..] == people + [Text("1041,Amina,F,34,0,")]

    fill_in("one/checklist.csv", "r2", [("1 (all)", "first")])
    expect run_command("book a b --out four --rulings r2")
      == refused(`r2, line 2: can't use the ruling "first": this line takes keep or drop`)
  })
}

test "nor are they if the clerks jumped different fields" with scenarios {
  with_survey(() => {
    write_survey(["B2,1041,Ahero,well,,30,1,2,3,4"], ["B2,1041,Ahero,well,30,1,,2,3,4"])
    expect counts_from("book a b --out one") == (1, "0 1 0 0 0 2")
    expect problems_in("one/checklist.csv") == ["shifted run", "may not be a person"]
    expect lines_of("one/household.csv").size == 1
  })
}

test "a first person may share the form's line" with scenarios {
  with_survey(() => {
    row = each("Amina,F,34,0,", "Amina,F,340,0,", "Amina,F,34,,")
    both: List<Text> = ["B2,1041,Ahero,well,30,1,2,3,4,{row}"]
    write_survey([both[0]], [both[0]])

    // A row that ends by its third column has to be one that the codebook allows.
    if row == "Amina,F,34,," {
      write_file(
        "book",
        strict_codebook
          .replace("sick,household,0|1,", "sick,household,0|1|blank,")
          .replace("1..14", "1..14|blank"),
      )
    }

    expect counts_from("book a b --out one") == (0, "1 0 0 0 0 0")
    expect lines_of("one/household.csv")[1..] == ["1041,{row}"]
  })
}

test "a line with only the bundle of the form above is an empty row" with scenarios {
  with_survey(() => {
    both: List<Str> = [
      "B2,1041,Ahero,well,30,1,2,3,4", "B2,,,,,,,,,Amina,F,34,0,", "B2,,,,,,,,,,,,,",
      "B2,,,,,,,,,Juma,M,36,1,3",
    ]
    write_survey(both, both)
    expect counts_from("book a b --out one") == (0, "1 0 0 0 0 0")
    expect lines_of("one/household.csv")[1..] == ["1041,Amina,F,34,0,", "1041,Juma,M,36,1,3"]
  })
}

test "a row that both clerks began one column early stops the run" with scenarios {
  with_survey(() => {
    (form, amina, juma) =
      ("B2,1041,Ahero,well,30,1,2,3,4", "+Amina,F,34,0,", ",,,,,,,,Juma,M,36,1,3")
    write_survey([form, amina, juma, "+Mary,F,8,0,"], [form, amina, "+Mary,F,8,0,", juma])
    expect run_command("book a b --out one") == refused(
      "a, line 4: this may be a row that's out of its columns, or a form with no number of its own, "
        + "and so may the second clerk's line 5. Move the row into its columns, or put it under a line with its form's number"
    )
    expect read_file("one/forms.csv") is none
  })
}

test "a run near the end of its section, or after a field typed twice, is one incident"
    with scenarios {
  with_survey(() => {
    (right, slid, fields) = each(
      ("30,1,2,3,4", "30,1,,,2,3,4", "method toilet sharing"),
      ("30,1,2,3,4", "30,,,,1,2,3,4", "treats method toilet sharing"),
      ("30,1,2,3,4", "30,4,,,", "treats method toilet sharing"),
      ("Juma,M,36,1,3", "Juma,M,,,36,1,3", "age sick days"),
      ("5,0,,1,4", "5,0,0,,1,4", "method toilet sharing"),
    )
    paper = samples.file([
      "B2,1041,Ahero,well,30,1,2,3,4", "+Juma,M,36,1,3", "B2,1042,Awasi,rain,5,0,,1,4",
    ])
    write_file("a", paper)
    write_file("b", paper.replace(right, slid))
    expect counts_from("book {each("a b", "b a")} --out one") == (1, "1 1 0 0 0 1")
    expect problems_in("one/checklist.csv") == ["shifted run"]
    expect rows_of("one/checklist.csv")[2..].map(row => row[6]).join(" ") == fields
    expect lines_of("one/household.csv")[1..].map(line => line[..11]) == ["1041,Juma,M"]
  })
}

// Both clerks' files of one form, with the household after `split` of its questions.
fn write_moved(split: Size, first: (Str, Str), second: (Str, Str)) {
  lines = strict_codebook.lines()
  write_file("book", (lines[..2 + split] + lines[9..] + lines[2 + split..9]).join("\n"))
  paper = samples.with_household_at(split, samples.file([
    "B2,1041,Ahero,well,30,1,2,3,4", "+Juma,M,36,1,3", "+Amina,F,34,0,",
  ]))
  expect paper.contains(first.0) and paper.contains(second.0)
  write_file("a", paper.replace(first.0, first.1))
  write_file("b", paper.replace(second.0, second.1))
}

const no_slip: (Str, Str) = ("Ahero", "Ahero")

test "a slide is one run when the household is first or in the middle" with scenarios {
  with_survey(() => {
    (split, right, slid) = each(
      (each(0, 3), "Juma,M,36,1,3,", "Juma,M,,36,1,3"),
      (each(0, 3), ",Juma", "Juma"),
      (each(0, 3), "1,2,3,4", "1,,2,3,4"),
      (3, "well,30,", ",well,30"),
      (3, "well,30", ",well,30"),
      (3, "well,30", "30"),
      (0, ",Ahero", "Ahero"),
    )
    write_moved(split, no_slip, (right, slid))
    expect counts_from("book a b --out one") == (1, "0 1 0 0 0 1")
    expect problems_in("one/checklist.csv") == ["shifted run"]
    expect lines_of("one/household.csv").size == 3

    fill_in("one/checklist.csv", "r1", [("1 (all)", "first")])
    expect counts_from("book a b --out two --rulings r1") == (0, "1 0 0 0 0 0")
    expect lines_of("two/forms.csv")[1..] == ["B2,1041,complete,Ahero,well,30,1,2,3,4"]
    expect lines_of("two/household.csv")[1..] == ["1041,Juma,M,36,1,3", "1041,Amina,F,34,0,"]
  })
}

test "a value outside its columns is quoted wherever the household is" with scenarios {
  with_survey(() => {
    (right, slid, quote) = each(
      ("Juma,M,36,1,3,", "Juma,M,,36,1,8", `"8" past the last column of their row 1`),
      (",Juma", "Jume", `"Jume" before the first column of their row 1`),
      ("1,2,3,4", "1,,2,3,8", `"8" past the last question of the form's line`),
    )
    write_moved(each(0, 3), no_slip, (right, slid))
    expect counts_from("book a b --out one") == (1, "0 1 0 0 0 1")
    expect rows_of("one/checklist.csv")[1][11].contains("The second clerk also typed {quote}")
  })
}

test "or else it stops the run, if the clerks agree on its line" with scenarios {
  with_survey(() => {
    (right, slid, message) = each(
      ("Juma,M,36,1,3,", "Juma,M,,36,1,3", `line 3: "3" is in a column after its row`),
      (",Juma", "Juma", "line 3: this may be a row that's out of its columns"),
      ("1,2,3,4", "1,,2,3,4", `line 2: "4" is in a column with no name`),
    )
    write_moved(each(0, 3), (right, slid), (right, slid))
    outcome = run_command("book a b --out one")
    expect outcome.exit_code == 2 and outcome.stderr.starts_with("twice: a, {message}")
  })
}

test "a repeated number holds back both forms, whichever separator each clerk used" with scenarios {
  with_survey(() => {
    typed = samples.file([
      "B2,1041,Ahero,well,30,1,2,3,4", "+Amina,F,34,0,", "B2,1042,Awasi,rain,5,0,,0,",
      "+Otieno,M,61,1,2", "B3,1041,Katito,piped,0,1,5,6,9", "+Juma,M,36,1,3",
    ])
    write_file("book", strict_codebook)
    write_file("a", "\u{feff}" + typed.replace(",", ";"))
    write_file("b", typed.replace("B2,1042", "B7,1042").replace(",", "\t"))
    expect counts_from("book a b --out one") == (1, "0 1 2 0 0 3")
    expect run_command("book a b --out one")
      == refused("one already exists. Give each run a new folder")
  })
}

test "slides on neighboring forms are one incident each when the household is first"
    with scenarios {
  with_survey(() => {
    header = samples.with_household_at(0, samples.file([]))
    (juma, amina, rest) = (",,Juma,M,36,1,3", ",,Amina,F,34,0,", "well,30,1,2,3,4")
    write_moved(0, no_slip, no_slip)
    write_file(
      "a",
      header
        + [
          "B2,1041,,,,,,Ahero,{rest}",
          juma,
          amina,
          "B2,1042,,,,,,Awasi,{rest}",
          juma,
          amina,
          "B2,1043,,,,,,Katito,{rest}",
          juma,
          amina,
        ].join("\n"),
    )
    write_file(
      "b",
      header
        + [
          "B2,1041,,,,,,Ahero,{rest}",
          ",,Juma,M,,36,1,3",
          amina,
          "B2,1042,,,,,,Awasi,{rest}",
          ",Juma,M,36,1,3",
          amina,
          "B2,1043,,,,,Katito,{rest}",
          juma,
          amina,
        ].join("\n"),
    )
    expect counts_from("book a b --out one") == (1, "0 3 0 0 0 3")
  })
}

test "a slip through a first person on the form's line is listed in both sections" with scenarios {
  with_survey(() => {
    header = samples.with_household_at(3, samples.file([]))
    write_moved(3, no_slip, no_slip)
    write_file("a", header + "B2,1041,Ahero,well,30,Juma,M,36,1,3,1,2,3,4")
    write_file("b", header + "B2,1041,Ahero,,well,30,Juma,M,36,1,3,1,2,3,4")
    expect counts_from("book a b --out one") == (1, "0 1 0 0 0 2")
  })
}

test "a row is a person if the codebook rules out only one clerk's version of it" with scenarios {
  with_survey(() => {
    typed = samples.file(["B2,1041,Ahero,well,30,1,2,3,4,Amina,F,34"]).replace(",sick,days", "")
    write_file("book", strict_codebook.cut_text("\nsick,").0)
    write_file("a", typed)
    write_file("b", typed.replace("F,34", "F,340"))
    write_file("r1", "check,ruling\nk1a7be8fa682c9105,first\n")
    expect counts_from("book a b --out one --rulings r1") == (0, "1 0 0 0 0 0")
    expect lines_of("one/household.csv")[1..] == ["1041,Amina,F,34"]
  })
}
