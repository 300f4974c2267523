fn liters() -> Field {
  Field {
    name: "liters",
    ranges: [Range { low: 0.0, high: 50.0, places: 1 }],
    words: ["Unknown"],
    refusal_codes: ["99", "R"],
  }
}

fn as_liters(typed: Str) -> Answer { liters().read(typed).answer }

test as_liters {
  " "       => :blank
  "0"       => :value("0")
  "00"      => :value("0")
  "-0.0"    => :value("0")
  " 07.50 " => :value("7.5")
  "unknown" => :value("Unknown")
  "099"     => :refused
  "r"       => :refused
  "Refused" => :refused
  "lots"    => :value("lots")
}

fn allows_liters(typed: Str) -> Bool { liters().allows(as_liters(typed)) }

test allows_liters {
  "0"       => true
  "50"      => true
  "2.5"     => true
  "UNKNOWN" => true
  "99"      => true
  "50.1"    => false
  "-1"      => false
  "2.55"    => false
  "1e1"     => false
  ""        => false
}

test "free text is compared as typed, apart from how an accent is encoded" {
  village = Field { name: "village", takes_any_text: true }
  expect village.read("007").answer == :value("007")
  expect village.read("99").answer == :value("99")
  expect village.read("Kisumu").answer != village.read("kisumu").answer
  expect village.read("Thie\u{300}s").answer == village.read("Thiès").answer
}
