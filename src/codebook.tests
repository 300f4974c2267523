import ./samples

test "fields keep the paper's order, and skips find their targets" {
  book = samples.survey()
  expect book.household.map(field => field.name).join(" ") == "name sex age sick days"
  expect book.questions[3].skip_after(:value("0")) == 5
  expect book.questions[3].skip_after(:refused) == 5
  expect book.questions[3].skip_after(:value("1")) == none
  expect book.questions[5].skip_after(:value("0")) == 7
  expect book.questions[6].allows(:blank) and not book.questions[5].allows(:blank)
}

test "a form number is text unless the codebook says that it's a number" {
  expect samples.survey().number.read("007").answer == :value("007")
  book = parse("field,section,allowed,label\nform,form,1..999,Form no.\nph,form,0.0..14.0,pH")
  expect book.number.read("007").answer == :value("7")
  expect book.questions.size == 1 and book.questions[0].allows(:value("6.5"))
}

test "a refusal code or a word matches however its accent is encoded" {
  (listed, typed) = (each("é", "e\u{301}"), each("é", "e\u{301}", "E\u{301}"))
  field = parse("field,section,allowed,refused\na,form,{listed}gout,refus{listed}").questions[0]
  expect field.read("refus{typed}").answer == :refused
  expect field.read("{typed}gout").answer == :value("égout")
}

fn mistake_in(lines: Str) -> Text {
  _ = parse("field,section,allowed,refused,skip\n{lines}") catch e {
    return "{e.line}: {e.message}"
  }

  "none"
}

test mistake_in {
  "a,form,text,99"              => "none"
  ""                            => "1: there are no questions"
  "a,form\na,household"         => `3: two fields are named "a"`
  "status,form"                 => `2: a field can't be named "status"`
  "a,roster"                    => "2: the section has to be form or household"
  "form,household"              => "2: form has to be in the form section, with no skip"
  "a,form,1.1|1.10"             => `2: "1.10" can't be told from an earlier choice`
  "a,form,a|A"                  => `2: "A" can't be told from an earlier choice`
  "a,form,R|S,r"                => "2: r is an answer, so it can't also mean refused"
  "a,form,0|blank,,blank->end"  => "none"
  "a,form,9..1"                 => `2: "9..1" isn't a range such as 0..120`
  "a,form,0..120,99"            => "2: 99 is an answer, so it can't also mean refused"
  "a,form,1..5,00"              => "2: 00 is an answer, so it can't also mean refused"
  "a,form,0|1,,0"               => `2: "0" isn't a skip such as 0 -> toilet`
  "a,form,0|1,,2->end"          => `2: "2->end" needs answers that are allowed, and have no other skip`
  "a,form,0|1,,0->end;0->end"   => `2: "0->end" needs answers that are allowed, and have no other skip`
  "a,form\nb,form,0|1,,0->a"    => `3: "a" isn't a later field in the same section`
  "a,form,0,,0->b\nb,household" => `2: "b" isn't a later field in the same section`
}
