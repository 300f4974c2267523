import random
import ./samples

fn rows(lines: [Str]) -> List<Row> {
  file: List<Text> = ["B1,1,Ahero"] + lines.map(line => "+{line}")
  samples.typed(file.map(line => line[..]))[0].rows
}

fn outline(first: [Str], second: [Str]) -> Text {
  align(rows(first), rows(second))
    .links()
    .map(link => "{shown(link.first)}{shown(link.second)}")
    .join(" ")
}

fn shown(position: Size?) -> Text { position.map(at => "{at}") else "-" }

const amina = "Amina,F,34,0"
const juma = "Juma,M,36,1,3"
const neema = "Neema,F,4,1,2"

test "reordered rows are aligned, even with a typo or a shift in them" {
  expect outline([amina, juma, neema], [neema, amina, juma]) == "01 12 20"
  expect outline([amina, juma, neema], ["Neema,F,5,1,2", "Juma,36,1,3", "Amena,F,34,0"])
    == "02 11 20"
}

test "a missed row doesn't disturb the rows after it" {
  expect outline([amina, juma, neema], [amina, neema]) == "00 1- 21"
  expect outline([], [amina]) == "-0"
}

test "different people aren't aligned just because they're left over" {
  expect outline([amina, juma], [amina, neema]) == "00 1- -1"
}

test "rows that are alike keep their order, and one that was typed twice is left over" {
  expect outline([amina, amina], [amina, amina]) == "00 11"
  expect outline([amina], [amina, amina]) == "00 -1"
  expect outline(["A,F,4,0", "B,F,4,0"], ["X,F,4,0", "Y,F,4,0"]) == "00 11"
}

test "the best alignment is found for the household as a whole" {
  expect outline(["Ali,M,7,1,2", "Ali,M,9,1,4"], ["Ali,M,7,1,4", "Aly,M,7,1,2"]) == "01 10"
}

test "any shuffle of the same rows has no slips" (seed: u32, picks: List<u8>) {
  first = rows(picks.map(pick => [amina, juma, neema][pick % 3]))
  var second = copy first, rng = random.new(seed)
  rng.shuffle(edit second)
  expect distance(first, second).slips == 0
}
