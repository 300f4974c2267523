import ./samples

const ahero = "Ahero,well,15,1,2,3,4"
const awasi = "Awasi,river,60,0,,0"

// Each paper, whether it's in the final data, and its incidents.
fn outline(first: [Str], second: [Str]) -> List<Text> {
  reconcile(samples.survey(), samples.typed(first), samples.typed(second), Rulings.new())
    .flat_map(paper => {
      title: List<Text> = [
        "{paper.likely_bundle}/{paper.likely_number} {if paper.is_identified { "in" } else { "out" }}",
      ]
      title + paper.open.map(incident => samples.outline(incident))
    })
}

test "papers come in bundle order, however the clerks went through the bundles" {
  expect outline(
    ["B10,5,{ahero}", "B2,9,{awasi}", "B2,3,{ahero}"],
    ["B2,3,{ahero}", "B2,9,{awasi}", "B10,5,{ahero}"],
  ) == ["B2/9 in", "B2/3 in", "B10/5 in"]
}

test "a form stays out until its number is settled, and its answers are checked meanwhile" {
  expect outline(
    ["B1,11,{awasi}", "B1,21,{ahero}"],
    ["B1,11,{awasi}", "B1,12,Ahero,well,16,1,2,3,4"],
  ) == ["B1/11 in", "B1/12 out", "form numbers differ: form 21|12", "answers differ: minutes 15|16"]
  expect outline(["B1,,{ahero}"], ["B1,,{ahero}"])
    == ["B1/ out", "no form number: form (blank)|(blank)"]
}

test "a form with a mistyped bundle is listed where its paper is" {
  expect outline(
    ["B7,1,{ahero}", "B1,2,{awasi}", "B2,3,{awasi}"],
    ["B1,1,{ahero}", "B1,2,{awasi}", "B2,3,{awasi}"],
  ) == ["B1/1 in", "bundles differ: bundle B7|B1", "B1/2 in", "B2/3 in"]
}

test "answers that two different papers share by chance stay out" {
  expect outline(["B1,1,{ahero}"], ["B1,1,Ahero,rain,5,1,4,1,2"])[..2]
    == ["B1/1 out", "may be two forms: form 1|1"]
}

test "a form that one clerk typed stays out, and all of it is listed" {
  expect outline([], ["B1,1,{awasi}", "+Amina,F,34,0"]) == [
    "B1/1 out",
    "form typed once: all, bundle |B1, form |1, village |Awasi, source |river, minutes |60, "
      + "treats |0, method |(blank), toilet |0, sharing |(blank), name |Amina, sex |F, age |34, "
      + "sick |0, days |(blank)",
  ]
}

test "two papers with one number both stay out" {
  both: List<Str> = ["B1,1,{ahero}", "B2,1,{awasi}"]
  expect outline(both, both)
    == ["B1/1 out", "form number repeated: form 1|1", "B2/1 out", "form number repeated: form 1|1"]
}
