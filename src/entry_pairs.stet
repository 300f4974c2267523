// What the two clerks typed for one paper, as the sections in which it's compared. `rules.evidence`
// builds the same sections by itself, so that the claims check these.
import ./codebook { Codebook }
import ./entries { Clerk, Entry, Row }
import ./fields { Cell, Field }
import ./matching { Link }
import ./sections { Section }

// An entry is none if that clerk didn't type the paper.
pub type EntryPair {
  book: read Codebook,
  pub readonly first: read Entry?,
  pub readonly second: read Entry?,

  // A section only borrows its fields and cells, so the bundle and the number are kept side by
  // side.
  identity_fields: [Field; 2],
  first_identity: [Cell; 2]?,
  second_identity: [Cell; 2]?,
}

pub fn EntryPair.new(book: Codebook, first: read Entry?, second: read Entry?) -> EntryPair {
  EntryPair {
    book,
    first,
    second,
    identity_fields: [book.bundle, book.number],
    first_identity: identity_cells(first),
    second_identity: identity_cells(second),
  }
}

// The entries that `link` names among all of each clerk's.
pub fn EntryPair.of_link(book: Codebook, first: [Entry], second: [Entry], link: Link) -> EntryPair {
  EntryPair.new(book, entry_at(first, link.first), entry_at(second, link.second))
}

fn entry_at(all: [Entry], position: Size?) -> read Entry? { all[try position] }

fn identity_cells(typed: read Entry?) -> [Cell; 2]? {
  entry = try typed
  [entry.bundle, entry.number]
}

pub fn EntryPair.entry(self, clerk: Clerk) -> read Entry? {
  if clerk == :first { @first } else { @second }
}

pub fn EntryPair.rows(self, clerk: Clerk) -> [Row] { @entry(clerk)?.rows else [] }

// The bundle and then the number.
pub fn EntryPair.identity(self) -> Section {
  Section { fields: @identity_fields, first: @first_identity, second: @second_identity }
}

pub fn EntryPair.questions(self) -> Section {
  Section {
    fields: @book.questions,
    first: @first?.cells,
    second: @second?.cells,
    gap: if (@first, @second) is (some(a), some(b)) { entries.gap(a, b) } else { none },
  }
}

pub fn EntryPair.row(self, link: Link) -> Section {
  Section.of_row(@book.household, @rows(:first), @rows(:second), link)
}
