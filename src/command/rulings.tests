// Rounds of rulings.
import server/scenarios { read_file, run_command, write_file }
import ./runs {
  counts_from, counts_in, fill_in, read_lines, read_rows, stopped, three_forms, three_incidents,
  typed, typed_alike, with_files, write_rulings,
}

test "rulings from several rounds add up, and a later one corrects an earlier one" with scenarios {
  with_files(three_incidents(), () => {
    _ = run_command("book a b --out one")
    fill_in("one/checklist.csv", "r1", [("1 minutes", "51"), ("2 age", "43")])
    expect run_command("book a b --out two --rulings r1").stderr == ""
    expect read_lines("two/household.csv")[1] == "111,Amina,F,43,0,"
    expect read_rows("two/checklist.csv")[2][11] == "Already ruled: 51"

    fill_in("two/checklist.csv", "r2", [("1 (all)", "first"), ("1 minutes", "0")])
    expect run_command("book a b --out three --rulings r1 --rulings r2").stderr
      == "twice: r2, line 3: this replaces the ruling in r1, line 3\n"
    expect read_lines("three/forms.csv")[1] == "B1,111,complete,Ahero,well,0,1,2,3,4"
  })
}

test "a ruling outlives changes to other forms, but not to its own" with scenarios {
  with_files(three_incidents(), () => {
    _ = run_command("book a b --out one")
    fill_in("one/checklist.csv", "r1", [("2 age", "second")])
    write_file("b", three_incidents().with_slip("B1,111,", "B1,110,Awasi\nB1,111,").second)
    expect run_command("book a b --out two --rulings r1").stderr == ""
    expect read_lines("two/household.csv")[1] == "111,Amina,F,340,0,"

    write_file("b", three_incidents().with_slip("340", "43").second)
    expect run_command("book a b --out three --rulings r1").stderr
      == "twice: r1, line 8: this ruling wasn't used, because what it was about has changed\n"
    expect read_lines("three/household.csv")[1] == "111,Amina,F,#unsettled,0,"
  })
}

test "a ruling lapses on the form that was retyped, and applies on the other" with scenarios {
  files = typed_alike([
    "B2,1041,Ahero,well,30,1,2,3,4", "+Amina,F,34,0,", "B2,1042,Awasi,rain,5,0,,0,",
    "+Otieno,M,61,1,2",
  ])
  with_files(files.with_slip("F,34", "F,44").with_slip("rain,5", "rain,50"), () => {
    write_rulings("r1", [("kb1e9ed16e8857a80", "first"), ("k9f15925fc2b0f0f4", "first")])
    outcome = run_command("book a b --out one --rulings r1")
    expect (outcome.exit_code, counts_in(outcome)) == (1, "1 1 0 0 0 1")
    expect outcome.stderr
      == "twice: r1, line 2: this ruling wasn't used, because what it was about has changed\n"
  })
}

test "a ruling that makes no sense stops the run" with scenarios {
  with_files(three_incidents(), () => {
    _ = run_command("book a b --out one")
    fill_in("one/checklist.csv", "r1", [("1 (all)", "15")])
    expect run_command("book a b --out two --rulings r1")
      == stopped(`r1, line 2: can't use the ruling "15": this line takes first or second`)
  })
}

test "a misspelled ruling on a name stops the run, and says to use brackets" with scenarios {
  with_files(typed_alike(three_forms).with_slip("Amina", "Amna"), () => {
    _ = run_command("book a b --out one")
    ruling = each("frist", "1", "?")
    fill_in("one/checklist.csv", "r1", [("1 name", ruling)])
    expect run_command("book a b --out two --rulings r1") == stopped(
      "r1, line 2: can't use the ruling \"{ruling}\": it isn't an instruction or what a clerk typed. "
        + "If that's what the paper says, use square brackets: [{ruling}]"
    )
    expect read_file("two/household.csv") is none

    fill_in("one/checklist.csv", "r2", [("1 name", "[Aminah]")])
    expect run_command("book a b --out two --rulings r2").exit_code == 0
    expect read_lines("two/household.csv")[1] == "111,Aminah,F,34,0,"
  })
}

test "a false row and a form that was typed twice can be dropped" with scenarios {
  both: List<Str> = [
    "B2,1041,Ahero,well,30,1,,2,3,4", "+Amina,F,34,0,", "B2,1042,Awasi,rain,5,0,,0,",
    "+Otieno,M,61,1,2",
  ]
  with_files(typed(both + both[2..], both), () => {
    write_rulings("r1", [("kc4e433fac5de589c", "drop"), ("k1f4f21e94d4ad335", "drop")])
    expect counts_from("book a b --out one --rulings r1") == (0, "2 0 0 1 0 0")
    expect read_lines("one/household.csv")[1..] == ["1041,Amina,F,34,0,", "1042,Otieno,M,61,1,2"]
  })
}
