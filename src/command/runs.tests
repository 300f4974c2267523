// The tests in this folder, and those in main.tests, run the real main on a simulated machine. Its
// disk has the codebook in `book`, and the clerks' files in `a` and `b`.
import csv
import server/scenarios { CommandResult, read_file, run_command, write_file }
import ../main
import ../samples
import ../supervisor

// The sample survey, with a range for its form numbers and a skip after a refusal in a row.
pub const codebook_text = samples.codebook_text
  .replace("\nvillage,", "\nform,form,100..9999,,\nvillage,")
  .replace("sick,household,0|1,9,0 ->", "sick,household,0|1,9,0|refused ->")

pub data Files { first: Text, second: Text, book: Text = codebook_text }

// The clerks' files with these lines, as `samples.file` takes them.
pub fn typed(first: [Str], second: [Str]) -> Files {
  Files { first: samples.file(first), second: samples.file(second) }
}

pub fn typed_alike(lines: [Str]) -> Files { typed(lines, lines) }

// The same files, but the second clerk has `wrong` in place of each `right`.
pub fn Files.with_slip(self, right: Str, wrong: Str) -> Files {
  expect @second.contains(right)
  Files { ..self, second: @second.replace(right, wrong) }
}

// The same files, with the household after `before` of the questions in all three.
pub fn Files.with_household_at(self, before: Size) -> Files {
  lines = @book.lines()
  Files {
    first: samples.with_household_at(before, @first),
    second: samples.with_household_at(before, @second),
    book: (lines[..2 + before] + lines[9..] + lines[2 + before..9]).join("\n"),
  }
}

pub const three_forms: List<Str> = [
  "B1,111,Ahero,well,15,1,2,3,4", "+Amina,F,34,0", "+Juma,M,36,1,3", "B1,112,Awasi,river,0,9,,0",
  "B1,113,Katito,piped,5,1,5,6,2", "+Otieno,M,61,0",
]

// The second clerk's entries of those have a shifted run, a typo in a row that's out of order, and
// a mistyped number.
pub fn three_incidents() -> Files {
  typed(three_forms, [
    "B1,111,Ahero,well,1,2,3,4", "+Juma,M,36,1,3", "+Amina,F,340,0",
    "B1,112,Awasi,River,00,refused,,0", "B1,131,Katito,piped,5,1,5,6,2", "+Otieno,M,61,0",
  ])
}

pub fn with_files(files: Files, scene: fn()) {
  on_disk: List<(Str, [u8])> = [("book", files.book), ("a", files.first), ("b", files.second)]
  scenarios.run(main.main, autostart: false, files: on_disk, scene)
}

// What a run gives that stops with this message.
pub fn stopped(message: Str) -> CommandResult {
  CommandResult { exit_code: 2, stderr: "twice: {message}\n" }
}

// The exit code and the summary's counts, from a run that has nothing else to say.
pub fn counts_from(command: Str) -> (Int, Text) {
  outcome = run_command(command)
  expect outcome.stderr == ""
  (outcome.exit_code, counts_in(outcome))
}

pub fn counts_in(outcome: CommandResult) -> Text {
  outcome.stdout.lines().filter_map(line => line.words().last()).join(" ")
}

pub fn read_text(path: Str) -> Text { read_file(path) else panic("{path} is missing") }

pub fn read_lines(path: Str) -> List<Text> { read_text(path).lines().map(line => Text(line)) }

pub fn read_rows(path: Str) -> List<List<Text>> {
  csv.rows(read_text(path), ',') catch e { panic("{e}") }
}

// What kind each incident on a checking list is.
pub fn problems_in(path: Str) -> List<Text> {
  read_rows(path)[1..].map(row => row[4]).filter(problem => not problem.is_empty())
}

// Rulings by their check codes. A code that's written out in a test also checks that it's the same
// in every version.
pub fn write_rulings(path: Str, written: [(Text, Text)]) {
  write_file(path, supervisor.file(written))
}

// Copies a checking list, with a ruling on each line that `given` names by its incident and field.
pub fn fill_in(from: Str, to: Str, given: [(Str, Str)]) {
  var out = csv.Writer.for_programs(',')
  for row in read_rows(from) {
    var filled = copy row
    if given.first_where(pair => pair.0 == "{row[0]} {row[6]}") is some(pair) {
      filled[10] = pair.1
    }

    out.write_row(filled)
  }

  write_file(to, out.take_text())
}
