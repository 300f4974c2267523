import random { Rng }
import ./samples

test "fields keep the paper's order, and skips find their targets" {
  book = samples.survey()
  expect book.household.map(field => field.name).join(" ") == "name sex age sick days"
  expect book.questions[3].skip_after(:value("0")) == 5
  expect book.questions[3].skip_after(:refused) == 5
  expect book.questions[3].skip_after(:value("1")) == none
  expect book.questions[5].skip_after(:value("0")) == 7
  expect book.questions[6].allows(:blank) and not book.questions[5].allows(:blank)
}

test "a form number is text unless the codebook says that it's a number" {
  expect samples.survey().number.read("007").answer == :value("007")
  book = parse(
    "field,section,allowed,label,refused,skip\nform,form,1..999,Form no.\nph,form,0.0..14.0,pH"
  )
  expect book.number.read("007").answer == :value("7")
  expect book.questions.size == 1 and book.questions[0].allows(:value("6.5"))
}

test "a refusal code or a word matches however its accent is encoded" {
  (listed, typed) = (each("é", "e\u{301}"), each("é", "e\u{301}", "E\u{301}"))
  field = parse("field,section,allowed,refused\na,form,{listed}gout,refus{listed}").questions[0]
  expect field.read("refus{typed}").answer == :refused
  expect field.read("{typed}gout").answer == :value("égout")
}

test "a codebook needs its optional columns only beside an unknown one, and each just once" {
  expect parse("FIELD,Section,Allowed,,\na,form,text").questions.size == 1
  expect parse("field,section,allowed,refused,skip,note,Note\na,form,text").questions.size == 1
  expect parse("field,section,allowed,refused,Refused\na,form,text") fails Mistake { line: 1, .. }
  expect parse("field,section,allowed,label\na,form,text") fails Mistake {
    line: 1,
    message: `the columns "refused" and "skip" are missing, and needed beside the unknown column "label", even if empty`,
  }
}

fn mistake_in(lines: Str) -> Text {
  _ = parse("field,section,allowed,refused,skip\n{lines}") catch e {
    return "{e.line}: {e.message}"
  }

  "none"
}

test mistake_in {
  "a,form,text,99"              => "none"
  ""                            => "1: there are no questions"
  "a,form\na,household"         => `3: two fields are named "a"`
  "status,form"                 => `2: a field can't be named "status"`
  "a,roster"                    => "2: the section has to be form or household"
  "form,household"              => "2: form has to be in the form section, with no skip"
  "a,form,1.1|1.10"             => `2: "1.10" can't be told from an earlier choice`
  "a,form,a|A"                  => `2: "A" can't be told from an earlier choice`
  "a,form,R|S,r"                => "2: r is an answer, so it can't also mean refused"
  "a,form,0|blank,,blank->end"  => "none"
  "a,form,9..1"                 => `2: "9..1" isn't a range such as 0..120`
  "a,form,0..120,99"            => "2: 99 is an answer, so it can't also mean refused"
  "a,form,1..5,00"              => "2: 00 is an answer, so it can't also mean refused"
  "a,form,0|1,,0"               => `2: "0" isn't a skip such as 0 -> toilet`
  "a,form,0|1,,2->end"          => `2: "2->end" needs answers that are allowed, and have no other skip`
  "a,form,0|1,,0->end;0->end"   => `2: "0->end" needs answers that are allowed, and have no other skip`
  "a,form\nb,form,0|1,,0->a"    => `3: "a" isn't a later field in the same section`
  "a,form,0,,0->b\nb,household" => `2: "b" isn't a later field in the same section`
}

// A heading as someone might type it: in any case, and perhaps with a letter wrong, or not at all.
fn respell(edit rng: Rng, heading: Str) -> Text {
  at = rng.below(heading.size)
  (before, letter, after) = (heading[..at], heading[at..at + 1], heading[at + 1..])
  ways: List<Text> = [
    heading,
    heading.upper_ascii(),
    before + letter.upper_ascii() + after,
    before + after,
    "{before}x{after}",
    "{heading} codes",
    "",
  ]
  ways[rng.below(if rng.chance(0.7) { 3 } else { ways.size })]
}

test "however it's typed, a codebook has all of its codes and skips, or is turned down" (
  seed: u32,
) {
  var rng = random.new(seed)
  between: Str = rng.choice(["|", "|", " | ", ";", "; ", ",", ", "]) else panic("a separator")
  var columns: List<(Text, Text)> = [
    ("field", "a"),
    ("section", "form"),
    ("allowed", "0..240"),
    ("refused", "\"998{between}999\""),
    ("skip", "0 -> end"),
  ]
  if rng.chance(0.5) { columns.push(("label", "Minutes")) }
  rng.shuffle(edit columns)
  headings = columns.map(column => respell(edit rng, column.0))

  book = parse("{headings.join(",")}\n{columns.map(column => column.1).join(",")}") catch _ {
    expect between.trim() != "|"
      or headings.map(heading => heading.lower_ascii()) != columns.map(column => column.0)
    return
  }

  field = book.questions[0]
  expect field.read("998").answer == :refused and field.read("999").answer == :refused
  expect field.skip_after(:value("0")) == 1
}
