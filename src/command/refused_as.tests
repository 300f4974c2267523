// --refused-as, which writes each refusal in the data as the analyst's own code.
import random
import server/scenarios { CommandResult, read_file, run_command }
import ../paper_forms { as_file, make_form, pick, slip }
import ./runs {
  Files, counts_from, fill_in, read_lines, read_rows, stopped, typed_alike, with_files,
  write_rulings,
}

const with_refusals: List<Str> = [
  "B1,1001,Ahero,well,999,9,,3,0", "+Amina,F,999,0,", "+Juma,M,36,1,3",
  "B1,1002,Awasi,rain,5,0,,0,", "+Otieno,M,61,9,",
]

fn spelled_differently() -> Files {
  typed_alike(with_refusals).with_slip("well,999", "well,refused").with_slip("F,999", "F,Refused")
}

test "each refusal is written as the code, however the clerks typed it" with scenarios {
  with_files(spelled_differently(), () => {
    code = each("-99", "-99.0", ".r", "NA", ".", "#N/A", "#refused", "999", "refusé")
    expect counts_from("book a b --out one --refused-as '{code}'") == (0, "2 0 0 0 0 0")
    expect read_lines("one/forms.csv")[1..]
      == ["B1,1001,complete,Ahero,well,{code},{code},,3,0", "B1,1002,complete,Awasi,rain,5,0,,0,"]
    expect read_lines("one/household.csv")[1..]
      == ["1001,Amina,F,{code},0,", "1001,Juma,M,36,1,3", "1002,Otieno,M,61,{code},"]
  })
}

test "a refusal is written as the code in any column, and reads back as it was given"
    with scenarios {
  both: List<Str> = ["refused,1001,refused,refused,5,0,,0,", "+refused,refused,34,0,"]
  with_files(typed_alike(both), () => {
    code = each("-r", "a,b", `"R"`, "=R")
    expect run_command("book a b --out one '--refused-as={code}'").exit_code == 0
    expect read_rows("one/forms.csv")[1][..5] == [code, "1001", "complete", code, code]
    expect read_rows("one/household.csv")[1] == ["1001", code, code, "34", "0", ""]
  })
}

test "a refusal that's in dispute stays unsettled" with scenarios {
  with_files(typed_alike(with_refusals).with_slip("well,999", "well,0"), () => {
    expect counts_from("book a b --out one --refused-as .r") == (1, "1 1 0 0 0 1")
    expect read_lines("one/forms.csv")[1] == "B1,1001,open,Ahero,well,#unsettled,.r,,3,0"
  })
}

test "a refusal that a supervisor ruled is written as the code" with scenarios {
  with_files(typed_alike(with_refusals).with_slip("well,999", "well,0"), () => {
    write_rulings("r1", [("k7f6a094e1cee003a", each("refused", "999", "first"))])
    expect counts_from("book a b --out one --rulings r1 --refused-as NA") == (0, "2 0 0 0 0 0")
    expect read_lines("one/forms.csv")[1] == "B1,1001,complete,Ahero,well,NA,NA,,3,0"
  })
}

test "a refusal that's against the codebook is written as the code, and listed as ever"
    with scenarios {
  both = [Str("B1,1001,Ahero,well,15,0,9,3,0")] + with_refusals[1..]
  with_files(typed_alike(both), () => {
    expect counts_from("--refused-as -99 book a b --out one --validate") == (1, "1 1 0 0 0 1 1")
    expect read_lines("one/forms.csv")[1] == "B1,1001,open,Ahero,well,15,0,-99,3,0"

    _ = run_command("book a b --out two --validate")
    for name in ["checklist.csv", "checklist.txt"] {
      expect read_lines("one/{name}") == read_lines("two/{name}")
    }
  })
}

test "the code isn't read as a refusal in a clerk's file or a ruling" with scenarios {
  with_files(typed_alike(with_refusals).with_slip("well,999", "well,-99"), () => {
    expect counts_from("book a b --out one --refused-as -99") == (1, "1 1 0 0 0 1")
    expect read_lines("one/forms.csv")[1] == "B1,1001,open,Ahero,well,#unsettled,-99,,3,0"

    fill_in("one/checklist.csv", "r1", [("1 minutes", "NA")])
    expect run_command("book a b --out two --rulings r1{each("", " --refused-as NA")}") == stopped(
      "r1, line 2: can't use the ruling \"NA\": minutes doesn't allow it. "
        + "If that's what the paper says, write [NA]"
    )
  })
}

test "a code that can't be used stops the run with the reason, and writes nothing" with scenarios {
  with_files(spelled_differently(), () => {
    (given, reason) = each(
      (each("'no answer'", "' NA'", "'N\tA'", "'NA\n'", "'N\u{a0}A'", "'N\u{1b}A'"), "one word"),
      (each("0", "00", "-0", "0.0", ".0", "+0", "0e0"), "can't be zero"),
      ("''", "can't be empty"),
      ("'#unsettled'", "still in dispute"),
      (each("", "--validate"), "needs a value"),
    )
    outcome = run_command("book a b --out one --refused-as {given}")
    expect (outcome.exit_code, outcome.stdout) == (2, "")
    expect outcome.stderr.contains("--refused-as") and outcome.stderr.contains(reason)
    expect read_file("one/forms.csv") is none

    expect counts_from("book a b --out one --refused-as -88") == (0, "2 0 0 0 0 0")
  })
}

test "a code that only looks like a blank or an answer stops the run" with scenarios {
  both: List<Str> = ["B2,1041,é,well,999,9,,3,99", "+Amina,F,34,0,"]
  with_files(typed_alike(both), () => {
    (code, reason) =
      each((each("\u{200b}", "\u{feff}"), "can't be empty"), ("e\u{301}", "village is é"))
    outcome = run_command("book a b --out one --refused-as '{code}'")
    expect (outcome.exit_code, outcome.stdout) == (2, "")
    expect outcome.stderr.contains("--refused-as") and outcome.stderr.contains(reason)
    expect read_file("one/forms.csv") is none
  })
}

fn clash(code: Str, place: Str) -> CommandResult {
  stopped(
    "can't use --refused-as {code}: in form {place}, which would be taken for a refusal. "
      + "Choose another code"
  )
}

test "a code that a value in the data would be taken for stops the run" with scenarios {
  both = with_refusals + [Str("+NA,F,7,0,"), "+#x,F,-99,0,"]
  with_files(typed_alike(both), () => {
    (code, place) = each(
      ("5", "1002, minutes is 5"),
      ("36.0", "1001, age is 36"),
      ("+7", "1002, age is 7"),
      ("-99", "1002, age is -99"),
      ("NA", "1002, name is NA"),
      ("##x", "1002, name is ##x"),
      ("B1", "1001, bundle is B1"),
      ("1002", "1002, form is 1002"),
    )
    expect run_command("book a b --out one --refused-as '{code}'") == clash(code, place)
    expect read_file("one/forms.csv") is none
    expect run_command("book a b --out one --refused-as '#x'").exit_code == 0
  })
}

test "a value only clashes with the code once it's in the data" with scenarios {
  held_back: List<Str> = ["B1,1003,Sondu,piped,99,0,,0,", "B1,1003,Kisumu,river,20,1,1,1,1"]
  with_files(typed_alike(with_refusals + held_back).with_slip("Juma,M,36", "Juma,M,99"), () => {
    expect counts_from("book a b --out one --refused-as 99") == (1, "1 1 2 0 0 3")

    fill_in("one/checklist.csv", "r1", [("1 age", "second")])
    expect run_command("book a b --out two --rulings r1 --refused-as 99")
      == clash("99", "1001, age is 99")
    expect counts_from("book a b --out two --rulings r1 --refused-as .r") == (1, "2 0 2 0 0 2")
    expect read_lines("two/household.csv")[1..3] == ["1001,Amina,F,.r,0,", "1001,Juma,M,99,1,3"]
  })
}

test "on drawn papers and rulings, the code takes the place of #refused and changes nothing else" (
  seed: u32,
) with scenarios {
  var rng = random.new(seed)
  truth = List.filled_by(4, serial => make_form(edit rng, serial))
  var mistyped = copy truth
  for edit form in mistyped {
    if rng.chance(0.2) { form.identity[1] = "77" }
    if rng.chance(0.6) { slip(edit rng, edit form.answers) }
    for edit row in form.rows {
      if rng.chance(0.3) { slip(edit rng, edit row) }
    }
  }

  code = pick(edit rng, "-99|.r|NA|9|6|77|101|rain|B8")
  option: Str = if rng.chance(0.5) { " --validate" } else { "" }
  with_files(Files { first: as_file(truth), second: as_file(mistyped) }, () => {
    // The rulings are written on the list of a round that had another code.
    _ = run_command("book a b --out one{option} --refused-as .x")
    var given = List<(Text, Text)>()
    for row in read_rows("one/checklist.csv")[1..] {
      if row[6] is "(all)" | "form" { continue }
      given.push((row[12], pick(edit rng, "|refused|refused|blank|[77]|[rain]")))
    }

    write_rulings("r1", given)
    plain = run_command("book a b --out two --rulings r1{option}")
    coded = run_command("book a b --out three --rulings r1{option} --refused-as {code}")
    data_files: List<Str> = ["forms.csv", "household.csv"]
    if data_files.any(name => read_rows("two/{name}").any(row => row.has(code))) {
      expect coded.exit_code == 2 and coded.stderr.contains("is {code}, which would be taken for")
      expect read_file("three/forms.csv") is none
      return
    }

    expect coded == plain
    for name in data_files {
      expect read_lines("three/{name}")
        == read_lines("two/{name}").map(line => line.replace("#refused", code))
    }

    for name in ["checklist.csv", "checklist.txt"] {
      expect read_lines("three/{name}") == read_lines("two/{name}")
    }
  })
}
