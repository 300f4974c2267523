// Rulings with a former version's check codes, as former_codes.stet describes. Each code here was
// copied from the checklist.csv that commit 4896c78 writes for the same files.
import server/scenarios { run_command, write_file }
import ./runs {
  Files, counts_from, fill_in, problems_in, read_lines, read_rows, read_text, typed_alike,
  with_files, write_rulings,
}

// The clerks differ on the bundle and on Amina's age, and the second also has `slid` for `right`.
// The household comes after `before` of the questions.
fn with_slide(before: Size, right: Str, slid: Str) -> Files {
  typed_alike(["B2,1041,Ahero,well,30,1,2,3,4", "+Amina,F,34,0,", "+Juma,M,36,1,3"])
    .with_household_at(before)
    .with_slip("B2", "B3")
    .with_slip("F,34", "F,43")
    .with_slip(right, slid)
}

test "rulings from before a slide on their form was recognized still apply" with scenarios {
  // The codes are those of the bundle, of Amina's age, and then of any incident for the slide.
  (before, right, slid, checks, left) = each(
    (7, ",,,,,,,,,Juma", "B3\n,,,,,,,,,Juma", "k7e2308da2114f7b9 k12c96ca6f522ff93", 0),
    (7, "M,36", "M,,,36", "k2bae545d5f4ee91c kf5bb789cd4548001", 1),
    (7, ",,Juma", "Juma", "k7e2308da2114f7b9 k12c96ca6f522ff93", 1),
    (3, "36,1,3,", ",36,1,3", "k7e2308da2114f7b9 k12c96ca6f522ff93", 1),
    (6, "36,1,3,", ",36,1,3", "k7e2308da2114f7b9 k12c96ca6f522ff93", 1),
    (6, "1,3,", "1,,3", "keb5a39e911796d32 k2779777a9ce1c2ee ka7e439cf59d55282", 0),
    (3, "well,30,", ",well,30", "k2b75545633a7c5ee ka25af01d3cf2ea8e kb6520acb6e00702a", 0),
    (3, "well,30", ",well,30", "kb78031945f698ff9 ka89c20a9a93c6d32", 1),
  )
  with_files(with_slide(before, right, slid), () => {
    write_rulings("r1", checks.words().map(check => (Text(check), Text("first"))))
    expect counts_from("book a b --out one --rulings r1").1.ends_with(" {left}")
    expect read_lines("one/forms.csv")[1].starts_with("B2,1041,")
    expect read_lines("one/household.csv")[1] == "1041,Amina,F,34,0,"

    write_file("a", read_text("a").replace("Amina,F", "Amina,M"))
    expect run_command("book a b --out two --rulings r1").stderr.count("wasn't used")
      == checks.words().count()
  })
}

test "a ruling from when an empty row began a form applies, and the row under it stays"
    with scenarios {
  files = typed_alike([
    "B2,1041,Ahero,well,30,1,2,3,4", "+Amina,F,34,0,", "B2,,,,,,,,,,,,,", "+Juma,M,36,1,3",
  ])
  with_files(files.with_slip("F,34", "F,43"), () => {
    write_rulings("r1", [("kb1e9ed16e8857a80", "first")])  // On Amina's age.
    expect counts_from("book a b --out one --rulings r1") == (0, "1 0 0 0 0 0")
    expect read_lines("one/household.csv")[1..] == ["1041,Amina,F,34,0,", "1041,Juma,M,36,1,3"]
  })
}

test "a ruling on a later list replaces one that has a former code" with scenarios {
  with_files(with_slide(7, "M,36", "M,,,36"), () => {
    _ = run_command("book a b --out one")
    write_rulings("r1", [("kf5bb789cd4548001", "first")])  // On Amina's age.
    fill_in("one/checklist.csv", "r2", [("2 age", "second")])
    expect run_command("book a b --out two --rulings r1 --rulings r2").stderr
      == "twice: r2, line 3: this replaces the ruling in r1, line 2\n"
    expect read_lines("two/household.csv")[1] == "1041,Amina,F,43,0,"
  })
}

test "no former code lets a ruling settle a row whose stray value is new" with scenarios {
  (before, right, cut_off, stray) = each(
    (7, "36,1,3", ",36,1", ",36,1,8"),
    (3, "36,1,3,", ",36,1,", ",36,1,8"),
    (3, "1,2,3,4", "1,,2,3", "1,,2,3,8"),
  )
  with_files(with_slide(before, right, cut_off), () => {
    _ = run_command("book a b --out one")
    run = read_rows("one/checklist.csv").first_where(row => row[4] == "shifted run")
      else panic("a run")
    write_rulings("r1", [(run[12], "first")])
    write_file("b", with_slide(before, right, stray).second)
    expect run_command("book a b --out two --rulings r1").stderr.contains("wasn't used")
    expect problems_in("two/checklist.csv").has("shifted run")
  })
}
