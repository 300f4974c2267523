// The code that ties a ruling to its line of the checking list. It's a hash of all that both clerks
// typed for the paper, so it survives other forms being added or moved, but no change to this one.
import codec
import sha256
import ./fields { Cell, Field }

// Stands for a list of texts. Each is hashed with its size, so no two lists run together.
pub fn code(parts: [Str]) -> Text {
  var hash = sha256.Sha256.new()
  for part in parts {
    hash.add(u64(part.size).be_bytes())
    hash.add(part)
  }

  // The letter keeps a spreadsheet from reading it as a number.
  "k{codec.hex(hash.digest()[..8])}"
}

// Blanks are left out, so that adding a field to the codebook changes no code.
pub fn of_cells(section: [Field], cells: [Cell]) -> Text {
  var parts = List<Str>()
  for at, cell in cells {
    if not cell.is_blank() { parts.extend([section[at].name, cell.typed]) }
  }

  code(parts)
}
