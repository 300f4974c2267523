import random
import ./clerk_files
import ./codebook
import ./samples

const ahero = "Ahero,well,15,1,2,3,4"
const awasi = "Awasi,river,60,0,,0"
const katito = "Katito,piped,0,1,5,6,"

fn outline(first: [Str], second: [Str]) -> Text {
  pair(samples.typed(first), samples.typed(second), (_, _) => true)
    .links()
    .map(link => "{shown(link.first)}{shown(link.second)}")
    .join(" ")
}

fn shown(position: Size?) -> Text { position.map(at => "{at}") else "-" }

test "forms pair by number, in any order" {
  expect outline(["B1,11,{ahero}", "B1,12,{awasi}"], ["B1,12,{awasi}", "B1,11,{ahero}"]) == "01 10"
  expect outline(["B1,11,{ahero}", "B1,12,{ahero}"], ["B1,12,{ahero}", "B1,11,{ahero}"]) == "01 10"
  expect outline([], []) == ""
}

test "a wrong or missing number is recognized by the answers" {
  number = each("1043", "1024", "104", "10422", "9999", "")
  expect outline(["B1,1042,{ahero}"], ["B1,7,{awasi}", "B1,{number},Ahero,well,16,1,2,3,4"])
    == "01 -0"
}

test "a number that is mistyped as another form's doesn't take that form's partner" {
  expect outline(["B1,12,{ahero}", "B1,12,{awasi}"], ["B1,11,{ahero}", "B1,12,{awasi}"]) == "00 11"
  expect outline(["B1,12,{ahero}"], ["B1,11,{ahero}", "B1,12,{awasi}"]) == "00 -1"
}

test "swapped numbers are recognized" {
  expect outline(["B1,11,{ahero}", "B1,12,{awasi}"], ["B1,12,{ahero}", "B1,11,{awasi}"]) == "00 11"
}

test "a wrong number is recognized despite a shift and reordered rows" {
  expect outline(
    ["B1,11,{ahero}", "+Amina,F,34,0", "+Juma,M,36,1,3"],
    ["B7,95,Ahero,15,1,2,3,4", "+Juma,M,36,1,3", "+Amina,F,34,0"],
  ) == "00"
}

test "forms that only one clerk typed aren't paired with each other" {
  expect outline(["B1,11,{ahero}"], ["B1,12,{katito}"]) == "0- -0"
  expect outline(["B1,11"], ["B1,12"]) == "0- -0"
}

test "a form that was typed twice is paired once" {
  expect outline(["B1,11,{ahero}", "B1,11,{ahero}"], ["B1,11,{ahero}"]) == "00 1-"
}

test "the same number on different answers is paired, but may be two forms" {
  expect outline(["B1,11,{ahero}"], ["B1,11,{awasi}"]) == "00"
  forms = samples.typed(["B1,11,{ahero}", "B1,11,{awasi}", "B1,11,Ahero,rain,16,1,2,3,5"])
  expect may_be_two_forms(forms[0], forms[1]) and not may_be_two_forms(forms[0], forms[2])
}

test "partners are found among many forms whose numbers are all wrong" {
  forms = List.filled_by(600, n => "Ahero,well,{n % 200},1,{1 + n / 200},3,4")
  first = List.filled_by(600, n => "B1,{n},{forms[n]}")
  second = List.filled_by(600, n => "B1,X{n * 7}X,{forms[599 - n]}")
  paired = pair(
    samples.typed(first.map(line => line[..])),
    samples.typed(second.map(line => line[..])),
    (_, _) => true,
  )
  expect paired.links().all(link => link.first is some(at) and link.second == 599 - at)
}

// Entries of a form with nothing but yes-or-no questions, in bundle B1.
fn yes_or_no(forms: [(Text, List<Text>)]) -> List<Entry> {
  names = List.filled_by(90, n => "q{n}")
  book = codebook.parse("field,section,allowed\n" + names.map(name => "{name},form,0|1\n").join(""))
  lines = forms.map(form => "B1,{form.0},{form.1.join(",")}\n")
  clerk_files.parse("bundle,form,{names.join(",")}\n{lines.join("")}", book).entries
}

test "yes-or-no forms find their partners despite a wrong number and a shift" {
  var rng = random.new(1)
  papers = List.filled_by(60, _ => List.filled_by(90, _ => "{rng.below(2)}"))
  first = yes_or_no(List.filled_by(60, n => ("{n}", papers[n])))
  second = yes_or_no(List.filled_by(60, n => ("X{n}X", papers[59 - n][1..])))
  expect pair(first, second, (_, _) => true)
    .links()
    .all(link => link.first is some(at) and link.second == 59 - at)
  expect every at in 1..60 { may_be_two_forms(first[0], first[at]) }
}

test "a number mistyped as that of a similar form in another bundle finds its own partner" {
  expect outline(["B1,11,{ahero}", "B2,21,Ahero,well,20,1,2,3,5"], ["B2,11,Ahero,well,20,1,2,3,5"])
    == "0- 10"
}

// Few enough to be all compared, and so alike that several pairings are possible.
fn similar_entries(edit rng: random.Rng) -> List<Entry> {
  lines = List.filled_by(1 + rng.below(4), _ => {
    answers = List.filled_by(3, _ => "{1 + rng.below(2)}").join(",")
    "B{rng.below(2)},{10 + rng.below(4)},Ahero,well,15,1,{answers}"
  })

  samples.typed(lines.map(line => line[..]))
}

test "no two entries fit each other better than both fit their partners" (seed: u32) {
  var rng = random.new(seed)
  (first, second) = (similar_entries(edit rng), similar_entries(edit rng))
  paired = pair(first, second, (_, _) => true)
  for at, one in first {
    for other_at, other in second {
      cost = cost_of_pair(one, other) else continue
      held = [
        paired.of_first[at].map(partner => cost_of_pair(one, second[partner]) else panic("a pair")),
        paired.of_second[other_at].map(
          partner => cost_of_pair(first[partner], other) else panic("a pair")
        ),
      ]
      expect held.any(own => own is some(own_cost) and own_cost <= cost)
    }
  }
}

test "a long text that was pasted as a number doesn't stall the pairing" {
  pasted = "1234567890".repeat(3000)
  expect outline(["B1,{pasted},{ahero}"], ["B1,11,{ahero}"]) == "00"
}
