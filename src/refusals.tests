import random { Rng }
import unicode
import ./paper_forms { pick }
import ./reconciliation
import ./rulings { Rulings }
import ./samples

// Text that looks just like `text`, with its accents encoded either way and invisible characters.
fn disguise(edit rng: Rng, text: Str) -> Text {
  invisible = "|||\u{200b}|\u{200d}|\u{2060}|\u{feff}|\u{ad}|\u{fe0f}|\u{3164}|\u{2800}"
  encoded = if rng.chance(0.5) { unicode.nfd(text) } else { unicode.nfc(text) }
  var disguised = pick(edit rng, invisible)
  for character in encoded.chars { disguised += "{character}{pick(edit rng, invisible)}" }
  disguised
}

test "a code is turned down just when it looks like a blank, a marker or a value" (seed: u32) {
  var rng = random.new(seed)
  village = pick(edit rng, "é|NA|Ñuñoa|99")
  seen = pick(edit rng, "|0|0.0|#unsettled|é|NA|Ñuñoa|99|e|.r")
  book = samples.survey()
  both = samples.typed(["B1,7,{disguise(edit rng, village)},well,999"])
  reviewed = reconciliation.reconcile(book, both, both, Rulings.new()).papers

  is_usable =
    Code.of(disguise(edit rng, seen)) is some(code) and find_clash(book, reviewed, code) is none
  expect is_usable == (seen != village and seen is not "" | "0" | "0.0" | "#unsettled")
}
