import random { Rng }
import ./codebook
import ./fields { Field }
import ./paper_forms { slips_at }

// One field for each character, where _ is a blank.
fn cells(keys: Str) -> List<Cell> {
  field = Field { name: "any", takes_any_text: true }
  keys.char_list().map(key => field.read(if key == '_' { "" } else { "{key}" }))
}

fn outline(first: Str, second: Str) -> Text {
  between(cells(first), cells(second))
    .map(difference => match difference.run {
      none => "{difference.start}"
      some(run) => "{difference.start}..{difference.end} {run.early.name} by {run.by}"
    })
    .join(", ")
}

test outline {
  "", ""                   => ""
  "abc", "abc"             => ""
  "abcde", "axcdy"         => "1, 4"
  "a0c", "a_c"             => "1"

  // A missed field, at the end of the section and before the clerk caught up.
  "abcde", "acde_"         => "1..5 second by 1"
  "acd_ef", "abcdef"       => "1..4 first by 1"
  "abcdef", "acdeef"       => "1..4 second by 1"

  // A jumped field, which may move just one answer.
  "abcde", "a_bcd"         => "1..5 first by 1"
  "ab_d", "a_bd"           => "1..3 first by 1"

  // Two missed fields, and a skip that wasn't stepped over.
  "abcdef", "adef__"       => "1..6 second by 2"
  "a_____bcd", "abcd_____" => "1..9 second by 5"

  // A run stays whole across a typo, a blank and answers that agree by chance.
  "abcdefgh", "bcdXfgh_"   => "0..8 second by 1"
  "abc_ef", "bc_ef_"       => "0..6 second by 1"
  "a1112b", "1112b_"       => "0..6 second by 1"

  // It does too if the typo makes it look like two runs.
  "abcdefgh", "bcd_fgh_"   => "0..8 second by 1"
  "PM00_", "_PM40"         => "0..5 first by 1"

  // Other slips nearby are incidents of their own.
  "zabcde", "Xacde_"       => "0, 2..6 second by 1"
  "abcdef", "bcd_eX"       => "0..4 second by 1, 5"
  "abcXdef", "bc_Xef_"     => "0..3 second by 1, 4..7 second by 1"

  // These only look shifted.
  "x10y", "x01y"           => "1, 2"
  "21111", "11113"         => "0, 4"
  "5____", "____7"         => "0, 4"
}

test "a missed field is always one incident" {
  paper = "abcdefghij"
  missed = each(0..9)
  caught_up = each(2..=10)
  if caught_up < missed + 2 { return }
  slid = "{paper[..missed]}{paper[missed + 1..caught_up]}_{paper[caught_up..]}"
  expect outline(paper, slid) == "{missed}..{caught_up} second by 1"
}

table Key | text: Str {
  zero    | "0"
  one     | "1"
  two     | "2"
  blank   | "_"
}

test "a run stays in its section, and ends where the clerks differ" (keys: List<(Key, Key)>) {
  first = cells(keys.map(pair => pair.0.text).join(""))
  second = cells(keys.map(pair => pair.1.text).join(""))
  expect between(first, second).all(
    difference => difference.end <= keys.size
      and keys[difference.end - 1].0 != keys[difference.end - 1].1
  )
}

// With so few keys, many of the answers that slide land on their like.
test "a missed or jumped field is one incident, whatever the answers are" (keys: List<Key>) {
  paper = keys.first_items(12).map(key => key.text).join("")
  for start in 0..paper.size {
    for end in start + 1..=paper.size {
      missed = "{paper[..start]}{paper[start + 1..end]}_{paper[end..]}"
      jumped = "{paper[..start]}_{paper[start..end - 1]}{paper[end..]}"
      for slid in [missed, jumped] {
        count = if slid == paper { 0 } else { 1 }
        expect between(cells(paper), cells(slid)).size == count
        expect between(cells(slid), cells(paper)).size == count
      }
    }
  }
}

test "one slip of up to three fields is one incident, if a moved answer stays" (keys: List<Key>) {
  paper: List<Text> = keys.first_items(9).map(key => key.text.replace("_", ""))
  right = section(paper, paper.size)
  for at in 0..paper.size {
    for slip in slips_at(paper, at) {
      if not slip.keeps_an_answer(column => column < paper.size) { continue }
      slid = section(slip.cells, paper.size)
      count = if fields.agree(right, slid) { 0 } else { 1 }
      expect between(right, slid).size == count and between(slid, right).size == count
    }
  }
}

fn section(typed: [Text], size: Size) -> List<Cell> {
  field = Field { name: "any", takes_any_text: true }
  List.filled_by(size, at => field.read(typed.get(at) else ""))
}

test "a run counts as one slip, and each further run as three" {
  expect distance(cells("abcXdef"), cells("bc_Xef_")).slips == 4
  expect distance(cells("abcde_g"), cells("acde__X")) == Distance { slips: 2, answers: 6 }
}

// Neighboring fields have different codes, so an answer that slides isn't read as it was meant.
fn coded_fields() -> List<Field> {
  book = codebook.parse("""
    field,section,allowed,refused
    source,form,piped|well,R
    liters,form,0.0..50.0,99
    toilet,form,égout|pit,8|NR
    soap,form,yes|no,9
    people,form,1..20,99
    """) catch e {
    panic("{e.message}")
  }

  book.questions
}

fn coded(typed: [Text]) -> List<Cell> {
  section = coded_fields()
  List.filled_by(section.size, at => section[at].read(typed[at]))
}

test "a run is one incident though the clerks spell its answers differently" {
  (first, second): (List<Text>, List<Text>) = each(
    (["well", "7", "pit", "no", "4"], ["07", "Pit", "No", "04", ""]),
    (["well", "refused", "refused", "no", "4"], ["99", "8", "", "no", "4"]),
  )
  expect between(coded(first), coded(second)).size == 1
}

// For each of those fields, some answers, and the ways in which a clerk may type each.
const spellings: List<List<Text>> = [
  ["well|Well|WELL", "refused|R|r"],
  ["7|07|7.0", "2.5|2.50|02.5", "Refused|99|099"],
  ["égout|Égout|e\u{301}gout", "refused|8|08|nr"],
  ["yes|YES", "REFUSED|9|9.0"],
  ["4|04", "refused|99"],
]

fn spell(edit rng: Rng, paper: [Text]) -> List<Text> {
  paper.map(ways => Text(rng.choice(ways.split('|').list()) else panic("a way")))
}

test "a missed or jumped field is one incident, however each clerk spells" (seed: u32) {
  var rng = random.new(seed)
  paper: List<Text> = spellings.map(answers => rng.choice(answers) else panic("an answer"))
  (right, own) = (coded(spell(edit rng, paper)), spell(edit rng, paper))
  expect between(right, coded(own)).is_empty()

  gap: List<Text> = [""]
  for start in 0..own.size {
    for end in start + 1..=own.size {
      missed = own[..start] + own[start + 1..end] + gap + own[end..]
      jumped = own[..start] + gap + own[start..end - 1] + own[end..]
      for slid in [coded(missed), coded(jumped)] {
        expect between(right, slid).size == 1 and between(slid, right).size == 1
      }
    }
  }
}
