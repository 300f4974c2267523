// Writes rulings for the tests. Each is a line's check code, and what's written on that line.
import ./incidents { Incident }
import ./rulings { Rulings }

pub fn file(written: [(Text, Text)]) -> Text {
  "check,ruling\n" + written.map(((check, ruling)) => "{check},{ruling}\n").join("")
}

// Adds a round of rulings.
pub fn rule(edit given: Rulings, written: [(Text, Text)]) { given.add_file("list", file(written)) }

// The same ruling on the first line of each incident.
pub fn on_all(open: [Incident], ruling: Str) -> Rulings {
  var given = Rulings.new()
  rule(edit given, open.map(incident => (incident.lines[0].check, Text(ruling))))
  given
}
