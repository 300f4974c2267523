import ./sections

// What a ruling makes of a dispute over a toilet, between "pit" and "flsh".
fn ruled(text: Str) -> Text {
  field = Field { name: "toilet", words: ["pit", "flush", "separate"], refusal_codes: ["9"] }
  dispute = Dispute { field, first: Answer.value("pit"), second: Answer.value("flsh") }
  answer = Ruling { text, file: "list", line: 2 }.answer(dispute) catch e { return e.message }
  "= {answer.shown()}"
}

test ruled {
  "first"       => "= pit"
  "Second"      => "= flsh"
  "FLUSH"       => "= flush"
  "flsh"        => "= flsh"
  "blank"       => "= (blank)"
  "(blank)"     => "= (blank)"
  "refused"     => "= (refused)"
  "9"           => "= (refused)"
  "9 (refused)" => "= (refused)"
  "(refused)"   => "= (refused)"
  "0 (refused)" => "0 isn't a code for refused here. Write refused, or the answer"
  "[0]"         => "= 0"
  "[9]"         => "= (refused)"
  "[]"          => "= (blank)"
  "frist"       => "toilet doesn't allow it. If that's what the paper says, write [frist]"
  "[bucket]"    => "= bucket"
  "separate"    => "write [separate] for the answer, or (separate) for the instruction"
  "[separate]"  => "= separate"
  "keep"        => "it doesn't apply to this line"
  "drop"        => "it doesn't apply to this line"
}

test "a clerk who didn't type a row can't be chosen for it" {
  field = Field { name: "name", takes_any_text: true }
  dispute = Dispute { field, first: Answer.value("Juma"), second: none }
  expect Ruling { text: "second", file: "list", line: 2 }.answer(dispute) fails BadRuling { .. }
  expect Ruling { text: "keep", file: "list", line: 2 }.answer(dispute) == :value("Juma")
}

test "a later file corrects an earlier one, and an empty ruling changes nothing" {
  var all = Rulings.new()
  all.add_file("one", "check,ruling,note\nc1,first,x\nc2,0,\nc3,'007,\n")
  all.add_file("two", "ruling,check\nsecond,c1\n,c2\n007,c3\n")
  expect all.by_check.map((check, ruling) => "{check}={ruling.text}").join(" ")
    == "c1=second c2=0 c3=007"
  expect all.replaced.map(pair => "{pair.0.file} {pair.1.file}") == ["one two"]
}

test "a file that contradicts itself or has lost a code is refused" {
  var all = Rulings.new()
  expect all.add_file("one", "check,ruling\nc1,first\nc1,second\n") fails Mistake { line: 3, .. }
  expect all.add_file("one", "check,ruling\n,first\n") fails Mistake { line: 2, .. }
}

fn village() -> Field {
  Field { name: "village", takes_any_text: true, refusal_codes: ["R"] }
}

// What a ruling makes of a dispute over a village, between "[illegible]" and "Ahero".
fn ruled_in_text(text: Str) -> Text {
  field = village()
  dispute = Dispute { field, first: Answer.value("[illegible]"), second: Answer.value("Ahero") }
  answer = Ruling { text, file: "list", line: 2 }.answer(dispute) catch e { return e.message }
  "= {answer.shown()}"
}

test ruled_in_text {
  "(Refused)"     => "= (refused)"
  "r (REFUSED)"   => "= (refused)"
  "[(Refused)]"   => "= (Refused)"
  "[illegible]"   => "write [[illegible]] to keep its brackets, or [ illegible ] to lose them"
  "[[illegible]]" => "= [illegible]"
  "[ illegible ]" => "= illegible"
}

test "free text takes only an instruction, a refusal, a listed answer or a clerk's, unless it's in brackets" {
  field = Field {
    ..village(),
    words: ["Unknown"],
    ranges: [fields.Range { low: 10, high: 20, places: 0 }],
  }

  dispute = Dispute { field, first: Answer.value("Ahero"), second: Answer.value("7") }
  (text, expected): (Str, Answer) = each(
    ("Second", :value("7")),
    ("blank", :blank),
    ("r", :refused),
    ("unknown", :value("Unknown")),
    ("015", :value("15")),
    ("Ahero", :value("Ahero")),
    ("7", :value("7")),
    ("[frist]", :value("frist")),
  )
  expect Ruling { text, file: "list", line: 2 }.answer(dispute) == expected

  misspelled = each("frist", "(frist)", "refusd", "seperate", "1", "21", "?", "ahero", "[Awasi")
  expect Ruling { text: misspelled, file: "list", line: 2 }.answer(dispute) fails BadRuling { .. }
}

test "copying a clerk's answer from the list, in any case, gives that answer or stops the run" {
  field = village()
  cell = field.read(each("", "0", "R", "refused", "Ahero", "[x]", "[]", "[r]", "first", "(blank)"))
  shown = sections.shown([cell], 0)
  text = each(shown, shown.upper_ascii(), shown.replace("(r", "(R"))
  dispute = Dispute { field, first: cell.answer, second: Answer.value("Awasi") }
  answer = Ruling { text, file: "list", line: 2 }.answer(dispute) catch _ {
    // Only a value that reads like an instruction, or isn't copied exactly, may be refused.
    // Brackets then give it.
    expect cell.answer is :value(_) and text is not "0" | "Ahero"
    expect Ruling { text: "[{shown}]", file: "list", line: 2 }.answer(dispute) == cell.answer
    return
  }

  expect answer == cell.answer
}
