// The command's data files, exit codes and folder. Its other tests are in command/, by subject.
import server/scenarios {
  CommandResult, check_all_or_nothing, check_concurrent, read_file, run_command, write_file,
}
import ./command/runs {
  Files, counts_from, read_lines, read_text, stopped, three_forms, three_incidents, typed_alike,
  with_files,
}

test "the final data has what both clerks typed, and nothing else" with scenarios {
  with_files(three_incidents(), () => {
    expect run_command("book a b --out one") == CommandResult {
      exit_code: 1,
      stdout: """
        Forms complete                  1
        Forms with unsettled answers    1
        Forms held back                 1
        Forms dropped by a ruling       0
        Households with rows reordered  1
        Incidents to check              3

        """,
    }

    expect read_lines("one/forms.csv") == [
      "bundle,form,status,village,source,minutes,treats,method,toilet,sharing",
      "B1,111,open,Ahero,well,#unsettled,#unsettled,#unsettled,#unsettled,#unsettled",
      "B1,112,complete,Awasi,river,0,#refused,,0,",
    ]
    expect read_lines("one/household.csv")
      == ["form,name,sex,age,sick,days", "111,Amina,F,#unsettled,0,", "111,Juma,M,36,1,3"]
  })
}

test "entries that agree leave nothing to check" with scenarios {
  with_files(typed_alike(three_forms), () => {
    expect run_command("book a b --out one").exit_code == 0
    expect read_file("one/checklist.txt") == "There is nothing to check.\n"
  })
}

test "a form that's held back is something to check, even if the rest is settled" with scenarios {
  with_files(typed_alike(three_forms).with_slip("B1,113,", "B1,131,"), () => {
    expect run_command("book a b --out one").exit_code == 1
  })
}

test "a repeated number holds back both forms, whichever separator each clerk used" with scenarios {
  Files { first, second, .. } = typed_alike([
    "B2,1041,Ahero,well,30,1,2,3,4", "+Amina,F,34,0,", "B2,1042,Awasi,rain,5,0,,0,",
    "+Otieno,M,61,1,2", "B3,1041,Katito,piped,0,1,5,6,9", "+Juma,M,36,1,3",
  ]).with_slip("B2,1042", "B7,1042")
  files = Files { first: "\u{feff}" + first.replace(",", ";"), second: second.replace(",", "\t") }
  with_files(files, () => {
    expect counts_from("book a b --out one") == (1, "0 1 2 0 0 3")
    expect run_command("book a b --out one")
      == stopped("one already exists. Give each run a new folder")
  })
}

test "a run that can't be right says why, and writes nothing" with scenarios {
  with_files(three_incidents(), () => {
    expect run_command("book a x --out one") == stopped("x: no such file or folder")
    expect run_command("book a ./a --out one") == stopped("both clerks' entries are the same file")
    expect run_command("a book b --out one") == stopped(`a, line 1: the column "field" is missing`)
    expect run_command("book a b").exit_code == 2
    write_file("b", read_text("a").replace("36,1,3", "36,1,3,7"))
    expect run_command("book a b --out one")
      == stopped(`b, line 4: "7" is in a column with no name`)
    write_file("b", [0xe9])
    expect run_command("book a b --out one").stderr.contains("Save it as CSV UTF-8")
    expect read_file("one/forms.csv") is none
  })
}

test "an earlier run's folder is never written over" with scenarios {
  with_files(three_incidents(), () => {
    _ = run_command("book a b --out one")
    write_file("one/forms.csv", "mine")
    expect run_command("book a b --out one")
      == stopped("one already exists. Give each run a new folder")
    expect run_command("book a b --out a")
      == stopped("a already exists. Give each run a new folder")
    expect read_file("one/forms.csv") == "mine" and read_file("a") == three_incidents().first
  })
}

test "whatever fails, the results appear whole or not at all" with scenarios {
  with_files(typed_alike(three_forms), () => { check_all_or_nothing("book a b --out one") })
}

test "two runs into one folder act as if one ran after the other" with scenarios {
  with_files(
    three_incidents(),
    () => check_concurrent("book a b --out one", "book b a --out one", busy: ["busy"]),
  )
}
