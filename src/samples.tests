// A small survey that the tests share.
import ./clerk_files
import ./codebook { Codebook }
import ./entries { Entry }
import ./incidents { Incident }

pub const codebook_text = """
  field,section,allowed,refused,skip
  village,form,text,,
  source,form,piped|well|river|rain,,
  minutes,form,0..240,999,
  treats,form,0|1,9,0|refused -> toilet
  method,form,1..5,9,
  toilet,form,0..6,9,0 -> end
  sharing,form,0..20|blank,99,
  name,household,text,,
  sex,household,F|M,,
  age,household,0..110,999,
  sick,household,0|1,9,0 -> end
  days,household,1..14,99,
  """

pub fn survey() -> Codebook {
  codebook.parse(codebook_text) catch e { panic("{e.message}") }
}

// A clerk's file with these lines. One that begins with + is a household row.
pub fn file(lines: [Str]) -> Text {
  var text =
    "bundle,form,village,source,minutes,treats,method,toilet,sharing,name,sex,age,sick,days\n"
  for line in lines {
    text += if line.strip_prefix("+") is some(row) { ",,,,,,,,,{row}\n" } else { "{line}\n" }
  }

  text
}

// The same file with the household's columns after `split` of the questions.
pub fn with_household_at(split: Size, text: Str) -> Text {
  var moved = ""
  for line in text.lines() {
    var cells = line.split(',').list()
    cells.grow_to(14, "")
    moved += "{(cells[..2 + split] + cells[9..] + cells[2 + split..9]).join(",")}\n"
  }

  moved
}

pub fn typed(lines: [Str]) -> List<Entry> {
  clerk_files.parse(file(lines), survey()).entries catch e { panic("{e.message}") }
}

// An incident on one line.
pub fn outline(incident: Incident) -> Text {
  row = incident.lines[0].row
  lines = incident.lines.map(line => if line.field.is_empty() {
    "all"
  } else {
    "{line.field} {line.first}|{line.second}"
  })

  "{incident.kind.label}{if row.is_empty() { "" } else { " in row {row}" }}: {lines.join(", ")}"
}
