// Runs the whole job without the command, and reads what comes of it.
import ./clerk_files
import ./codebook { Codebook }
import ./entries { Entry }
import ./final_data
import ./incidents { Incident, Line }
import ./papers { Paper }
import ./reading
import ./reconciliation { Reconciled }
import ./rules { Inputs }
import ./rulings { Rulings }
import ./samples
import ./validation

// Both clerks' entries, once their files have been checked against each other.
pub fn read_both(book: Codebook, first: Str, second: Str) -> (List<Entry>, List<Entry>) {
  var a = clerk_files.parse(first, book), b = clerk_files.parse(second, book)
  reading.cross_check(book, edit a, edit b)
  (take a.entries, take b.entries)
}

// From two clerks' files of the sample survey.
pub fn reconcile_files(first: Str, second: Str, given: Rulings = Rulings.new()) -> Reconciled {
  book = samples.survey()
  (a, b) = read_both(book, first, second)
  reconciliation.reconcile(book, a, b, given)
}

pub fn validate(first: [Entry], second: [Entry], given: Rulings, reviewed: [Paper]) -> List<Paper> {
  book = samples.survey()
  validation.validate(Inputs { book, first, second, rulings: given }, copy reviewed)
}

pub fn incidents_in(reviewed: [Paper]) -> List<Incident> { reviewed.flat_map(paper => paper.open) }

// The lines of the checking list.
pub fn listed_lines(reviewed: [Paper]) -> List<Line> {
  incidents_in(reviewed).flat_map(incident => incident.lines)
}

// The lines of forms.csv, sorted.
pub fn forms_in(reviewed: [Paper]) -> List<Text> {
  body(final_data.forms_csv(samples.survey(), reviewed))
}

// The lines of household.csv, sorted.
pub fn people_in(reviewed: [Paper]) -> List<Text> {
  body(final_data.household_csv(samples.survey(), reviewed))
}

// The lines of a data file under its header, sorted.
pub fn body(file: Str) -> List<Text> { file.lines()[1..].map(line => Text(line)).sorted() }
