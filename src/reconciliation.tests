import ./dockets { Docket }
import ./final_data
import ./jobs { listed_lines }
import ./samples
import ./supervisor

const ahero = "Ahero,well,15,1,2,3,4"
const awasi = "Awasi,river,60,0,,0"

// The papers after rounds of rulings. Each round is a list of "N=RULING", where N counts the lines
// of that round's checking list from 0.
fn after(first: [Str], second: [Str], rounds: [Str]) -> List<Paper> {
  (book, a, b) = (samples.survey(), samples.typed(first), samples.typed(second))
  var given = Rulings.new()
  for round in rounds {
    lines = listed_lines(reconcile(book, a, b, given).papers)
    supervisor.rule(edit given, round.words().map(item => {
      (position, ruling) = item.cut('=')
      (lines[position.to_int() else panic("a position")].check, Text(ruling else ""))
    }))
  }

  reconciled = reconcile(book, a, b, given)
  expect reconciled.lapsed.is_empty()
  reconciled.papers
}

// Each paper, whether it's in the final data, and its incidents.
fn outline(first: [Str], second: [Str], rounds: [Str] = []) -> List<Text> {
  after(first, second, rounds).flat_map(paper => {
    place = if paper.is_identified { "in" } else { "out" }
    title: List<Text> = ["{paper.likely_bundle}/{paper.likely_number} {place}"]
    title + paper.open.map(incident => samples.outline(incident))
  })
}

fn final_lines(first: [Str], second: [Str], rounds: [Str]) -> List<Text> {
  data_lines(after(first, second, rounds))
}

// The lines of both data files, without their headers.
fn data_lines(reviewed: [Paper]) -> List<Text> {
  book = samples.survey()
  files = [final_data.forms_csv(book, reviewed), final_data.household_csv(book, reviewed)]
  files.flat_map(file => file.lines()[1..].map(line => Text(line)))
}

test "papers come in bundle order, however the clerks went through the bundles" {
  expect outline(
    ["B10,5,{ahero}", "B2,9,{awasi}", "B2,3,{ahero}"],
    ["B2,3,{ahero}", "B2,9,{awasi}", "B10,5,{ahero}"],
  ) == ["B2/9 in", "B2/3 in", "B10/5 in"]
}

test "a form stays out until its number is settled, and its answers are checked meanwhile" {
  expect outline(
    ["B1,11,{awasi}", "B1,21,{ahero}"],
    ["B1,11,{awasi}", "B1,12,Ahero,well,16,1,2,3,4"],
  ) == ["B1/11 in", "B1/12 out", "form numbers differ: form 21|12", "answers differ: minutes 15|16"]
  expect outline(["B1,,{ahero}"], ["B1,,{ahero}"])
    == ["B1/ out", "no form number: form (blank)|(blank)"]
}

test "a form with a mistyped bundle is listed where its paper is" {
  expect outline(
    ["B7,1,{ahero}", "B1,2,{awasi}", "B2,3,{awasi}"],
    ["B1,1,{ahero}", "B1,2,{awasi}", "B2,3,{awasi}"],
  ) == ["B1/1 in", "bundles differ: bundle B7|B1", "B1/2 in", "B2/3 in"]
}

test "answers that two different papers share by chance stay out" {
  expect outline(["B1,1,{ahero}"], ["B1,1,Ahero,rain,5,1,4,1,2"])[..2]
    == ["B1/1 out", "may be two forms: form 1|1"]
}

test "a form that one clerk typed stays out, and all of it is listed" {
  expect outline([], ["B1,1,{awasi}", "+Amina,F,34,0"]) == [
    "B1/1 out",
    "form typed once: all, bundle |B1, form |1, village |Awasi, source |river, minutes |60, "
      + "treats |0, method |(blank), toilet |0, sharing |(blank), name |Amina, sex |F, age |34, "
      + "sick |0, days |(blank)",
  ]
}

test "two papers with one number both stay out" {
  both: List<Str> = ["B1,1,{ahero}", "B2,1,{awasi}"]
  expect outline(both, both)
    == ["B1/1 out", "form number repeated: form 1|1", "B2/1 out", "form number repeated: form 1|1"]
}

test "a ruling settles a number or a bundle" {
  a: List<Str> = ["B1,21,{ahero}"]
  b: List<Str> = ["B7,12,{ahero}"]
  expect outline(a, b, ["0=second 1=first"]) == ["B1/12 in"]
  expect outline(a, b, ["0=[22]", "0=[B3]"]) == ["B3/22 in"]
  expect outline(a, b, [each("0=22", "0=dorp", "1=B3")]) fails rulings.BadRuling { .. }
  expect outline(a, b, ["0=drop"]) == []
  expect outline(a, b, ["0=blank"]) fails rulings.BadRuling { .. }
}

test "a pair that may be two forms can be confirmed as one" {
  expect final_lines(["B1,1,{ahero}"], ["B1,1,Ahero,rain,5,1,4,1,2"], ["0=keep"])
    == ["B1,1,open,Ahero,#unsettled,#unsettled,1,#unsettled,#unsettled,#unsettled"]
}

test "entries that are ruled separate are two forms, or find other partners" {
  expect outline(["B1,11,{ahero}"], ["B1,12,{ahero}"], ["0=separate", "0=keep 10=keep"])
    == ["B1/12 in", "B1/11 in"]
  expect outline(["B1,11,{ahero}"], ["B1,12,{ahero}", "B1,99,{ahero}"], ["0=separate"])[2..]
    == ["B1/11 out", "form numbers differ: form 11|99"]
}

test "a form that one clerk typed enters the data only if it's kept, with any corrections" {
  lone: List<Str> = ["B1,1,{awasi}", "+Amina,F,34,0", "+Juma,M,36,0"]
  expect final_lines(lone, [], ["5=6"]) == []
  expect final_lines(lone, [], ["0=drop 1=drop"]) == []
  expect final_lines([], lone, ["0=keep 5=6 12=43 15=blank 16=blank 17=blank 18=blank"])
    == ["B1,1,complete,Awasi,river,6,0,,0,", "1,Amina,F,43,0,"]
  expect final_lines(lone, [], ["0=first"]) fails rulings.BadRuling { .. }
}

test "a kept form still needs a number" {
  expect outline(["B1,,{awasi}"], [], ["0=keep"]) == ["B1/ out", "no form number: form (blank)|"]
  expect outline(["B1,,{awasi}"], [], ["0=keep", "0=[5]"]) == ["B1/5 in"]
}

test "dropping a form that was typed twice leaves the other copy" {
  expect outline(["B1,1,{awasi}", "B1,1,{awasi}"], ["B1,1,{awasi}"], ["0=drop"]) == ["B1/1 in"]
}

test "a ruling can't put two forms under one number" {
  a: List<Str> = ["B1,11,{awasi}", "B1,21,{ahero}"]
  b: List<Str> = ["B1,11,{awasi}", "B1,12,{ahero}"]
  expect final_lines(a, b, ["0=[11]"]) == []
  expect outline(a, b, ["0=[11]", "1=12"]) == ["B1/11 in", "B1/12 in"]
  expect outline(a, b, ["0=[11]", "0=drop"]) == ["B1/11 in"]
}

test "a row can be kept, dropped, or ruled to be two people" {
  a: List<Str> = ["B1,1,{awasi}", "+Amina,F,4,0"]
  b: List<Str> = ["B1,1,{awasi}", "+Neema,F,4,0"]
  expect final_lines(a, a[..1], ["0=keep 3=5"])[1..] == ["1,Amina,F,5,0,"]
  expect final_lines(a, a[..1], ["0=drop"]) == ["B1,1,complete,Awasi,river,60,0,,0,"]
  expect final_lines(a, b, ["0=separate", "0=keep 6=keep"])[1..]
    == ["1,Amina,F,4,0,", "1,Neema,F,4,0,"]
}

test "a row whose answers are all ruled blank isn't a row, whoever typed it" {
  a: List<Str> = ["B1,1,{awasi}", "+Amina"]
  form = "B1,1,complete,Awasi,river,60,0,,0,"
  expect final_lines(a, a[..1], ["0=keep 1=blank"]) == [form]
  expect final_lines(a, ["B1,1,{awasi}", "+Neema"], ["0=blank"]) == [form]
}

test "a ruling changes a field of a run on which the clerks agree by chance" {
  expect final_lines(
    ["B1,1,Ahero,well,15,1,1,3,4"],
    ["B1,1,Ahero,well,1,1,3,4"],
    ["0=first 2=refused"],
  ) == ["B1,1,complete,Ahero,well,15,#refused,1,3,4"]
}

test "entries with one number can be ruled separate on any answer, or on a run" {
  a: List<Str> = ["B1,1,{ahero}"]
  b: List<Str> = ["B1,1,{each("Ahero,well,16,1,2,3,4", "Ahero,well,1,2,3,4")}"]
  expect outline(a, b, ["0=separate", "0=keep 10=keep 12=[2]"]) == ["B1/1 in", "B1/2 in"]
}

test "any change to what either clerk typed makes each ruling on that form lapse" {
  book = samples.survey()
  (shifted, amina, juma) = ("B1,1,Ahero,well,1,2,3,4,", "+Amina,F,34,0,", "+Juma,M,36,1,3")
  steady = samples.typed(["B1,1,{ahero}", "+Amina,F,43,0"])
  var retyped: List<List<Text>> = [
    [shifted, juma, amina],
    [shifted, amina],
    [shifted, amina, juma, juma],
  ]
  original: List<Text> = [shifted, amina, juma]
  for at, line in original {
    cells = line.trim_prefix("+").split(',').map(cell => Text(cell))
    for column, cell in cells {
      for other in ["", "0", "refused", "0{cell}"].filter(text => text != cell) {
        var lines = copy original, changed = copy cells
        changed[column] = other
        lines[at] = "{if at == 0 { "" } else { "+" }}{changed.join(",")}"
        retyped.push(lines)
      }
    }
  }

  is_first = each(true, false)
  (first, second) = in_order(is_first, original, steady)
  var given = Rulings.new()
  shown = listed_lines(reconcile(book, first, second, given).papers[..1])
  supervisor.rule(edit given, shown.map(line => (line.check, Text("keep"))))
  for lines in retyped {
    (new_first, new_second) = in_order(is_first, lines, steady)
    expect reconcile(book, new_first, new_second, given).lapsed.size == shown.size
  }
}

fn in_order(is_first: Bool, lines: [Text], other: [Entry]) -> (List<Entry>, List<Entry>) {
  entries = samples.typed(lines.map(line => line[..]))
  if is_first { (entries, copy other) } else { (copy other, entries) }
}

// The lines of both data files, after one ruling on a form that both clerks typed alike. `row` and
// `name` say which line it's on.
fn with_agreed_ruled(row: Str, name: Str, ruling: Str) -> List<Text> {
  (book, typed) = (samples.survey(), samples.typed(["B1,1,{ahero}", "+Amina,F,340,0"]))
  subject = (book.questions + book.household).filter(field => field.name == name)
  var given = Rulings.new()
  check = Docket.new(given, typed[0], typed[0]).check(row, subject)
  supervisor.rule(edit given, [(check, ruling)])
  reconciled = reconcile(book, typed, typed, given)
  expect reconciled.lapsed.is_empty()
  data_lines(reconciled.papers)
}

test "a ruling applies to a field that the clerks agree on" {
  (form, amina) = ("B1,1,complete,{ahero}", "1 (name Amina)")
  expect with_agreed_ruled(amina, "age", "34") == [form, "1,Amina,F,34,0,"]
  expect with_agreed_ruled(amina, "age", each("keep", "first", "second", "340", "[340]"))
    == [form, "1,Amina,F,340,0,"]
  expect with_agreed_ruled("", "method", "blank")[0] == "B1,1,complete,Ahero,well,15,1,,3,4"
}

test "a ruling on a field that the clerks agree on has to make sense" {
  expect with_agreed_ruled("", "village", each("frist", "drop")) fails rulings.BadRuling { .. }
  expect with_agreed_ruled("", "minutes", "950") fails rulings.BadRuling { .. }
}

test "rows or forms can be ruled separate on a field that the clerks agree on" {
  expect with_agreed_ruled("1 (name Amina)", "age", "separate") == ["B1,1,open,{ahero}"]
  expect with_agreed_ruled("", "village", "separate") == []
}
