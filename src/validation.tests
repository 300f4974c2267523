import ./entries { Entry }
import ./jobs { incidents_in, listed_lines }
import ./reconciliation
import ./rulings { Rulings }
import ./samples
import ./supervisor

fn validated(first: [Entry], second: [Entry], given: Rulings) -> List<Paper> {
  book = samples.survey()
  reconciled = reconciliation.reconcile(book, first, second, given)
  expect reconciled.lapsed.is_empty()
  jobs.validate(first, second, given, reconciled.papers)
}

// The open incidents after rounds of rulings. Each round is a list of "FIELD=RULING", which goes on
// that field's first line. A line for a whole run, row or form has no name.
fn after(first: [Str], second: [Str], rounds: [Str] = []) -> List<Incident> {
  (a, b) = (samples.typed(first), samples.typed(second))
  var given = Rulings.new()
  for round in rounds {
    lines = listed_lines(validated(a, b, given))
    supervisor.rule(edit given, round.words().map(item => {
      (field, ruling) = item.cut('=')
      line = lines.first_where(line => line.field == field) else panic("{field} isn't listed")
      (line.check, Text(ruling else ""))
    }))
  }

  incidents_in(validated(a, b, given))
}

fn at_fault(first: [Str], second: [Str], rounds: [Str] = []) -> List<Text> {
  after(first, second, rounds).flat_map(incident => incident.lines.filter_map(line => line.fault))
}

const method_not_skipped = "method is 2, but should be skipped because treats is 0"

test "each answer at fault has its reason, in one incident for its section" {
  both: List<Str> = ["B1,1,Ahero,lake,,0,2,0,99", "+Amina,F,34,0", "+Juma,M,360,1,3"]
  expect at_fault(both, both) == [
    "source is lake, which the codebook doesn't allow",
    "minutes is blank, but it was asked",
    method_not_skipped,
    "sharing is (refused), but should be skipped because toilet is 0",
    "age is 360, which the codebook doesn't allow",
  ]
  expect after(both, both).map(incident => samples.outline(incident)) == [
    "against the codebook: village Ahero|Ahero, source lake|lake, minutes (blank)|(blank), "
      + "treats 0|0, method 2|2, toilet 0|0, sharing 99 (refused)|99 (refused)",
    "against the codebook in row 2 (name Juma): name Juma|Juma, sex M|M, age 360|360, sick 1|1, "
      + "days 3|3",
  ]
}

test "what another incident lists is left to it, and counts as unsettled" {
  (a, b): (List<Str>, List<Str>) = (["B1,1,Ahero,lake,15,7,7,3,4"], ["B1,1,Ahero,lake,7,7,3,4"])
  expect after(a, b).map(incident => incident.lines.map(line => line.field).join(" "))
    == [" minutes treats method toilet sharing", "village source"]
  expect at_fault(a, b, ["treats=0 method=2"]).size == 1
  expect at_fault(a, b, ["treats=0", "=first"])[1..]
    == ["method is 7, but should be skipped because treats is 0"]
}

test "a ruling on its own line excuses an answer, which still decides skips" {
  both: List<Str> = ["B1,1,Ahero,lake,15,1,2,3,4"]
  expect after(both, both, ["source={each("keep", "first", "well", "[pond]", "blank")}"]) == []
  expect at_fault(both, both, ["source=keep treats=0"]) == [method_not_skipped]
  expect after(both, both, ["source=keep treats=0", each("method=keep", "treats=1")]) == []
}

test "a ruling on all of a row or form excuses nothing" {
  lone: List<Str> = ["B1,1,Ahero,well,15,0,2,3,4", "+Amina,F,340,0"]
  age = "age is 340, which the codebook doesn't allow"
  expect at_fault(lone, [], ["=keep"]) == [method_not_skipped, age]
  expect at_fault([], lone, ["=keep age=keep"]) == [method_not_skipped]
  expect at_fault(lone[..1], lone, ["=keep method=blank"]) == [age]
  expect after([], lone, ["=keep", "method=blank age=34"]) == []
}

test "only what's in the data is checked" {
  (lake, amina) = ("Ahero,lake,15,1,2,3,4", "+Amina,F,340,0")
  expect at_fault(["B1,1,{lake}", amina], []) == []
  expect at_fault(["B1,1,{lake}"], ["B1,2,{lake}"]) == []
  expect at_fault(["B1,1,{lake}"], ["B1,2,{lake}"], ["form=first"]).size == 1
  expect at_fault(["B1,1,{lake}", amina], ["B1,1,{lake}"]).size == 1

  repeated: List<Str> = ["B1,1,{lake}", "B2,1,Awasi,rain,950,0,,0"]
  expect at_fault(repeated, repeated) == []

  nameless: List<Str> = ["B1,1,Awasi,rain,5,0,,0", "+Amina"]
  expect at_fault(nameless, nameless).size == 3
  expect after(nameless, nameless, ["name=blank"]) == []
}

test "an incident against the codebook comes straight after the others on its section" {
  listed = after(
    ["B1,1,Ahero,lake,15,1,2,3,4", "+Akinyi,F,8,1,2", "+Amina,F,340,0", "+Juma,X,36,0"],
    ["B7,1,Ahero,lake,15,1,2,3,5", "+Otieno,M,61,1,9", "+Amina,F,340,0", "+Juma,X,63,0"],
  )
  expect listed.map(incident => "{incident.lines[0].row}: {incident.kind.label}") == [
    ": bundles differ",
    ": answers differ",
    ": against the codebook",
    "1 in first: row typed once",
    "2 (name Amina): against the codebook",
    "3 (name Juma): answers differ",
    "3 (name Juma): against the codebook",
    "1 in second: row typed once",
  ]
}
