// How two clerks' files become entries. Answers that slide along a line can make a row look like a
// form, or a form's answers look like a row, so this takes four steps:
//
// 1. clerk_files.stet reads each file by itself, and takes each line for a form, a row or an empty
//    row. If a line may be a row that slid, as slid_rows.stet judges, it's read as one for now, and
//    the row's `standing` says what it would take to confirm that.
// 2. ambiguous_lines.stet looks for each such row in the other clerk's file. One that isn't
//    confirmed there is read again as a form. If both clerks' lines could be either, the run stops.
// 3. spills.stet takes out each spill: a row on a form's own line that's really answers which slid
//    there. It also ties each entry's check codes to the values outside their columns that are left
//    unexplained, which strays.stet finds. confirmations.stet judges both by the other clerk's
//    entry.
// 4. What the files can't decide is left for a supervisor, when the paper is reviewed. quotes.stet
//    shows those stray values, and reviews.stet lists a row that both clerks may have spilled.
import ./ambiguous_lines
import ./clerk_files { ClerkFile }
import ./codebook { Codebook }
import ./spills

// Takes two files from `clerk_files.parse` through steps 2 and 3. If it fails, that's with a line
// of the first clerk's.
pub fn cross_check(book: Codebook, edit first: ClerkFile, edit second: ClerkFile) {
  ambiguous_lines.decide(book, edit first, edit second)
  spills.resolve(book, edit first.entries, edit second.entries)
}
