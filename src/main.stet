// twice CODEBOOK FIRST SECOND --out FOLDER [--rulings FILE]... [--validate] [--refused-as CODE]
//
// Only this module touches files. The others take text and return text.
import cli
import file_trees
import io
import system
import unicode
import ./answers
import ./checklist
import ./clerk_files { ClerkFile }
import ./codebook { Codebook }
import ./final_data
import ./former_codes
import ./papers { Paper }
import ./quotes { Unquotable }
import ./reading
import ./reconciliation { Reconciled }
import ./refusals
import ./rules { Inputs }
import ./rulings { BadRuling, Ruling, Rulings }
import ./sheets { Mistake }
import ./validation

// Reconciles two clerks' entries of the same paper surveys. Exits with 0 if everything is settled,
// 1 if there's something to check, and 2 if it couldn't run.
data Options {
  codebook: cli.File,  // the survey's fields, allowed values and skips
  first: cli.File,     // what the first clerk typed
  second: cli.File,    // what the second clerk typed
  out: cli.File,       // a new folder for the results
  // a checklist.csv with rulings in it. Repeat this for each round, oldest first
  rulings: List<cli.File>,
  validate: Bool,              // also list the answers that the codebook rules out
  refused_as: refusals.Code?,  // what to write for a refusal in the data, in place of #refused
}

Options is cli.Cli {
  codebook as "CODEBOOK",
  first as "FIRST",
  second as "SECOND",
  out as "--out FOLDER",
  rulings as "--rulings FILE",
  refused_as as "--refused-as CODE"
}

data Failure { message: Text }

fn load<T: Owned>(file: cli.File, parse: fn(Str) -> T fails Mistake) -> T {
  text = io.read_text(file.path()) catch e {
    hint = if e.reason is :not_utf8 { ". Save it as CSV UTF-8" } else { "" }
    fail Failure { message: "{e.unquoted()}{hint}" }
  }

  parse(text) catch e { fail mistake_in(file, e) }
}

fn mistake_in(file: cli.File, mistake: Mistake) -> Failure {
  Failure { message: "{file.text()}, line {mistake.line}: {mistake.message}" }
}

fn load_clerk_files(options: Options, book: Codebook) -> (ClerkFile, ClerkFile) {
  var first = load(options.first, text => clerk_files.parse(text, book))
  var second = load(options.second, text => clerk_files.parse(text, book))
  reading.cross_check(book, edit first, edit second) catch e { fail mistake_in(options.first, e) }
  (first, second)
}

// A ruling may have lapsed only because it has a former version's check code. Those codes can't be
// worked out until the entries are paired, so it takes a second pass to apply such rulings.
fn reconcile(
  options: Options,
  book: Codebook,
  first: ClerkFile,
  second: ClerkFile,
  edit given: Rulings,
) -> Reconciled {
  reconciled = reconcile_once(options, Inputs {
    book,
    first: first.entries,
    second: second.entries,
    rulings: given,
  })

  present_codes = former_codes.find(book, first, second, given, reconciled)
  if present_codes.is_empty() { return reconciled }

  given.move_to(present_codes)
  reconcile_once(options, Inputs {
    book,
    first: first.entries,
    second: second.entries,
    rulings: given,
  })
}

fn reconcile_once(options: Options, inputs: Inputs) -> Reconciled {
  reconciliation.reconcile(inputs.book, inputs.first, inputs.second, inputs.rulings) catch e {
    fail match e {
      BadRuling(bad) => Failure {
        message: "{place(bad.ruling)}: can't use the ruling \"{bad.ruling.text}\": {bad.message}",
      }
      Unquotable(stray) => mistake_in(
        if stray.clerk == :first { options.first } else { options.second },
        stray.mistake,
      )
    }
  }
}

// The folder has to be new, since an old one may hold a checking list that someone has filled in.
// It appears whole or not at all.
fn save(folder: cli.File, files: [(Str, Text)]) {
  options = system.TreeOptions {
    max_total_bytes: Size.largest(),
    mode: 0o666,
    allow_empty_target: true,
  }

  file_trees.save_tree_with(folder.path(), options, tree => {
    for (name, text) in files { tree.add_file(name, fill: add => add(text)) }
  }) catch e {
    message = if e.code == "exists" {
      "{folder.text()} already exists. Give each run a new folder"
    } else {
      "couldn't write {folder.text()}: {e.operator_message()}"
    }

    fail Failure { message }
  }
}

fn place(ruling: Ruling) -> Text { "{ruling.file}, line {ruling.line}" }

fn warn(message: Str) { Log.line("twice: {system.unquoted_line(message)}") }

fn summary(reviewed: [Paper], dropped_count: Size, is_validated: Bool) -> Text {
  complete = reviewed.count(paper => paper.is_identified and paper.open.is_empty())
  open = reviewed.count(paper => paper.is_identified and not paper.open.is_empty())
  var counts: List<List<Text>> = [
    ["Forms complete", "{complete}"],
    ["Forms with unsettled answers", "{open}"],
    ["Forms held back", "{reviewed.size - complete - open}"],
    ["Forms dropped by a ruling", "{dropped_count}"],
    ["Households with rows reordered", "{reviewed.count(paper => paper.household.is_reordered)}"],
    ["Incidents to check", "{reviewed.sum(paper => paper.open.size)}"],
  ]
  if is_validated {
    counts.push(["Answers against the codebook", "{validation.fault_count(reviewed)}"])
  }

  unicode.format_table(counts, [:left, :right])
}

spec fn were_reconciled(reviewed: [Paper]) -> Bool {
  last reconciliation.reconcile returned reconciled and identical(reconciled.papers, reviewed)
}

spec fn are_final(options: Options, reviewed: [Paper]) -> Bool {
  if options.validate {
    last validation.validate returned validated and identical(validated, reviewed)
  } else {
    were_reconciled(reviewed)
  }
}

spec fn is_right_code(options: Options, reviewed: [Paper], code: Str) -> Bool {
  if options.refused_as is some(asked) {
    code == asked and refusals.is_free(asked, reviewed)
  } else {
    code == "#refused"
  }
}

spec fn are_settled(reviewed: [Paper]) -> Bool {
  every paper in reviewed { paper.open.is_empty() }
}

// Returns whether everything is settled.
fn run(options: Options) -> Bool {
  claim never uses files except [files.read, save]

  // The files are made from just the papers that `reconcile` returned, which its claims are about,
  // after `validate` if that was asked for.
  claim before validation.validate(_, reviewed) { were_reconciled(reviewed) }
  claim before final_data.forms_csv(_, reviewed, _) { are_final(options, reviewed) }
  claim before final_data.household_csv(_, reviewed, _) { are_final(options, reviewed) }
  claim before checklist.spreadsheet(reviewed) { are_final(options, reviewed) }
  claim before checklist.page(reviewed) { are_final(options, reviewed) }

  // Both data files have the code that was asked for, and no value in them would be taken for it.
  claim before final_data.forms_csv(_, reviewed, code) { is_right_code(options, reviewed, code) }
  claim before final_data.household_csv(_, reviewed, code) {
    is_right_code(options, reviewed, code)
  }

  // Nobody is told that the job is done while a paper has something to check.
  claim if succeeds and options.validate {
    last validation.validate returned validated and result == are_settled(validated)
  }

  claim if succeeds and not options.validate {
    last reconciliation.reconcile returned reconciled and result == are_settled(reconciled.papers)
  }

  book = load(options.codebook, text => codebook.parse(text))
  (first, second) = load_clerk_files(options, book)
  is_one_file = io.is_same_file(options.first.path(), options.second.path()) catch e {
    fail Failure { message: e.unquoted() }
  }

  if is_one_file {
    fail Failure { message: "both clerks' entries are the same file" }
  }

  var given = Rulings.new()
  for file in options.rulings { load(file, text => given.add_file(file.text(), text)) }
  outcome = reconcile(options, book, first, second, edit given)
  Reconciled { papers: reconciled, dropped, lapsed } = take outcome
  reviewed = if options.validate {
    inputs = Inputs { book, first: first.entries, second: second.entries, rulings: given }
    validation.validate(inputs, reconciled)
  } else {
    reconciled
  }

  if options.refused_as is some(code) and refusals.find_clash(book, reviewed, code) is some(clash) {
    fail Failure {
      message: "can't use --refused-as {code}: in form {clash.form}, {clash.field} is "
        + "{clash.value}, which would be taken for a refusal. Choose another code",
    }
  }

  refused_as = options.refused_as else answers.refusal_marker
  save(options.out, [
    ("forms.csv", final_data.forms_csv(book, reviewed, refused_as)),
    ("household.csv", final_data.household_csv(book, reviewed, refused_as)),
    ("checklist.csv", checklist.spreadsheet(reviewed)),
    ("checklist.txt", checklist.page(reviewed)),
  ])
  for (earlier, later) in given.replaced {
    warn("{place(later)}: this replaces the ruling in {place(earlier)}")
  }

  for ruling in lapsed {
    warn("{place(ruling)}: this ruling wasn't used, because what it was about has changed")
  }

  Console.print(summary(reviewed, dropped.size, options.validate).trim_end())
  reviewed.all(paper => paper.open.is_empty())
}

fn main() -> u8 {
  options = cli.read<Options>("twice") catch e { return cli.report(e) }
  is_settled = run(options) catch e {
    return io.report(2, "twice: {system.unquoted_line(e.message)}")
  }

  if is_settled { 0 } else { 1 }
}
