# twice

A paper survey is often typed twice, by two clerks, so that one's mistakes show up against the other's.
twice compares their two files. It gives a supervisor the data that the clerks agree on, and a checking
list of everything else, in the order of the bundles of paper. The supervisor looks at the papers,
writes a ruling for each item on the list, and runs it again.

It pairs the clerks' forms even when a number is mistyped, matches household rows that are in another
order, and lists answers that slid into the next field as one item. A value enters the data only when
both clerks typed it or a supervisor ruled on it.

## Try it
The folder example/ has a small survey about water and sanitation: a codebook that describes its
questions, and what each clerk typed from four forms. Build the program, and compare the two files:

    stet build
    tmp/main example/codebook.csv example/first.csv example/second.csv --out tmp/round1

It exits with 1, because there are five things to check. You can read them in tmp/round1/checklist.txt.
Suppose that the papers show the first clerk to be right each time. You would then open
tmp/round1/checklist.csv, and write these in its `ruling` column:

| incident | field | The problem | ruling |
|-|-|-|-|
| 1 | `(all)` | The second clerk missed a field, and five fields differ. | `first` |
| 2 | `age` | Amina is 34 or 340. | `first` |
| 3 | `form` | The form's number is 1042 or 1024. | `first` |
| 4 | `(all)` | Only the first clerk typed Baraka's row. | `keep` |
| 5 | `sharing` | The first clerk has 0, and the second left it blank. | `0` |

The file example/rulings.csv is that list, already filled in. Run the program again with it:

    tmp/main example/codebook.csv example/first.csv example/second.csv --out tmp/round2 \
      --rulings example/rulings.csv

This time it exits with 0, and the finished data is in tmp/round2/forms.csv and tmp/round2/household.csv.

If it takes more rounds, give `--rulings` once for each list so far, oldest first. Each round needs a
new folder. The exit code is 0 if everything is settled, 1 if there's something to check, and 2 if the
program had to stop, in which case it says why. A survey of 20,000 forms with 80 answers each takes
about 3 seconds and 650 MB, or about twice as long if some rows have slid out of their columns.

## Words used here
- An **entry** is what one clerk typed for one form.
- A **section** is a form's own questions, or one row of its household. Each row is a person.
- An **incident** is one item on the checking list. It has a line for each field that it's about.
- A **ruling** is what a supervisor writes on one of those lines. An answer is **unsettled** while the
  clerks differ on it and nobody has ruled.
- A **slip** is when a clerk misses, jumps over or types again one to three fields, and then types on.
- A **shifted run** is a stretch of answers that slid into other fields, as they do after a slip.
- A slip may push a value outside its section's columns. The other clerk **confirms** that value if
  it's one of their answers, which the slip would have moved to just that place.
- A form is **held back** from the data until it's known which form it is, as when its number is in
  dispute or only one clerk typed it.

## What it reads
All the files are CSV in UTF-8, with commas, semicolons or tabs.

### The codebook
The codebook has a line for each field, in the paper's order. Its headings may be in any case. Other
columns are ignored, but a codebook that has one needs both `refused` and `skip`, even if they're empty,
so that a misspelled heading stops the program.

| Column | What it holds |
|-|-|
| field | The field's name. You may also describe `bundle` and `form`, which are otherwise any text. |
| section | `form`, or `household` if the field is in the repeated rows. |
| allowed | Ranges, numbers and words, as in `0..20\|88\|other`. `0.0..9.9` allows one decimal, `text` allows anything, and `blank` makes the field optional. |
| refused | The codes for a refusal, as in `99\|R`. One with `;` or `,` stops the program. The word `refused` always works. |
| skip | Instructions such as `0\|refused -> toilet; 5 -> end`, where `end` ends the section. |

### The clerks' files
Each clerk has one file, with the columns `bundle` and `form`, and one for each field. A form's answers
are on one line. Each of its household rows is on a line under that, where `bundle` and `form` may be
repeated or left blank, and the first row may share the form's line. The household's columns may come
first, last or among the questions. In a survey with questions, a line with only the bundle of the form
above is an empty row.

A row that's begun up to three columns early stays in its form if the other clerk has that person
there, and stops the program if both clerks began it early. A value just before or past a row's columns
is quoted in a note on the checking list, unless the other clerk confirms it. If the clerks agree on all
of that row, there's no incident to quote it in, so it stops the program.

### Rulings
A ruling goes in the `ruling` column of checklist.csv. The list often suggests which clerk is right, from
the codebook's allowed values and skips, but a suggestion is never applied without a ruling.

| On the line for | Write |
|-|-|
| one field | `first`, `second`, `keep` if they agree, `blank`, `refused`, or the answer on the paper |
| `(all)` of a shifted run | `first` or `second` |
| `(all)` of a row or form typed once | `keep` or `drop` |
| `(all)` of a row that "may not be a person", since both clerks may have pushed answers there | `keep` or `drop` |
| a form number | `first`, `second`, the number, `keep` if they agree, or `drop` to leave the form out |
| two entries that aren't of the same row or form | `separate`, on any of their lines |

A ruling on one field outranks the one on `(all)`. Put an answer in square brackets if it's free text
that neither clerk typed, if the codebook doesn't allow it, if it reads like an instruction, or if
your spreadsheet would change it: `[Aminah]`, `[340]`, `[first]`, `[007]`. A bundle or a form number
is free text unless the codebook says what it allows.

The code in the list's `check` column ties each ruling to its line, and to what the clerks typed. If
either clerk's entry of a form changes, the rulings on that form *lapse*: they're reported and not
used. A value that slid out of its section doesn't count as a change if the other clerk confirms it.

## What it writes
The program prints a summary, and writes four files to the `--out` folder.

| File | What it holds |
|-|-|
| forms.csv | A line for each form that isn't held back. Its `status` is `open` while the form has an incident, and then `complete`. |
| household.csv | Those forms' household rows. |
| checklist.txt | The incidents, to print and take to the papers. |
| checklist.csv | The same incidents, to fill in. |

In the data, a blank is an empty cell, zero is `0`, a refusal is `#refused`, and an unsettled answer is
`#unsettled`. An answer that itself begins with # gets a second one.

## Checking the answers against the codebook
Both clerks may faithfully copy an interviewer's mistake. To query those too, add `--validate`:

    tmp/main example/codebook.csv example/first.csv example/second.csv --out tmp/round3 \
      --rulings example/rulings.csv --validate

The summary now ends with the number of answers against the codebook, and checklist.txt has this:

      1. Against the codebook
         field                     first  second  on paper
         age, row 1 (name Akinyi)  520    520     ________
         age is 520, which the codebook doesn't allow.

In tmp/round3/checklist.csv, write `52` on that line, or `keep` if the paper really says 520. The
row's other fields have lines there too, in case the mistake is in one of those. Then run it again:

    tmp/main example/codebook.csv example/first.csv example/second.csv --out tmp/round4 \
      --rulings example/rulings.csv --rulings tmp/round3/checklist.csv --validate

The option checks the answers in the data, after all rulings, apart from the bundle and the number. An
answer is *at fault* if it's a value that its field doesn't allow, a blank in a field that was surely
asked and doesn't allow one, or a value or a refusal in a field that was surely skipped. It stays in the
data as it is, and its form is `open`. An answer with a ruling on its own line is never at fault, but a
ruling on `(all)` excuses nothing. These rulings go on applying if you leave out `--validate`.

## Your own code for a refusal
One `#refused` makes a statistics package read a column of numbers as text. To have a code such as
`-99`, `.r` or `NA` in its place, add `--refused-as`:

    tmp/main example/codebook.csv example/first.csv example/second.csv --out tmp/coded \
      --rulings example/rulings.csv --refused-as -99

Form 1043 refused its last question, so tmp/coded/forms.csv has this line:

    B2,1043,complete,Awasi,rain,5,1,4,2,-99

Only the two data files change. The code means nothing in a clerk's file, the codebook or a ruling, so
each round may use another, or none. It has to be one word that can't be taken for anything else. One
that looks empty, zero or `#unsettled` stops the program before anything is written, and so does one that
looks like an answer anywhere in the data, as `5` does here:

    twice: can't use --refused-as 5: in form 1043, minutes is 5, which would be taken for a refusal. Choose another code

If your package reads both an empty cell and the code as missing, as R does with `NA`, choose another
code to keep blanks and refusals apart.

## Limits
### Pairing and rulings
- Two alike forms with unrelated numbers may be paired, and ruling `first` then loses one of them. Rulings
  on alike forms may lapse though their entries haven't changed.
- A copy of one clerk's file passes as the other's.
- A disputed form number can sway the suggestion for another, and a form typed twice counts as two sheets.

### Telling forms from rows
- A mistyped number on a row begins a new form, so clerks should leave it off rows. So does an empty row
  that repeats the number, if the row under it doesn't. Dropping such a form drops the people in it.
- A form with no number and no answers to its questions, in the bundle of the form above, looks like an
  empty row. If both clerks type it so, its people join the household above.
- A row that has slid by four or more columns, or right out of its own, may begin a form. So may one that
  slid into the bundle or the number, or by two or three columns, if the codebook allows as many of its
  values there. If both clerks did that, the people from that row on are in that form.
- A form's answer that slid into the household's columns is also listed as a row, unless the other clerk
  confirms it, and has no row left over with just that answer.
- If both clerks have a row on a form's own line, it's listed as "may not be a person" only if each has
  nothing past its third column, and has an answer or a blank there that the codebook rules out. Where
  questions follow the household, so is a row with nothing before its last three columns. Other answers
  that both clerks pushed there are taken for a person, as when they jump four fields or the codebook
  allows that row. A real first person who fits the rule has to be kept.
- Such a row is taken for a person if the codebook rules out only one clerk's version of it, as with
  `Amina,F,34` and `Amina,F,340` in a household of three columns. The clerks then differ, so a supervisor
  sees it anyway.
- A value past the last column isn't shown anywhere if all of a form's answers slid into the household's
  columns on the same line, questions follow the household, and the other clerk confirms those answers.

### Shifted runs
- A mistake that both clerks make in the same field can't be found, unless it pushes a value out of its
  columns, or it breaks the codebook and you use `--validate`.
- A missed or repeated bundle or number is listed apart from its run. On a short form, the two entries may
  then each be listed as typed once.
- Four or more missed questions in a row give an incident for each field. So may two or three, if the
  clerk was soon back in the right fields and each answer that moved landed on its like.
- A run stays within one section. So if a first person shares the form's line, a slip that runs through
  them is listed both in the questions and in their row.

### The codebook
- `text` among other choices allows anything, and `text|88` drops leading zeros.
- `--validate` passes an impossible answer that was ruled `first` or `second` on its own line.

### Speed and files
- A file sorted by form number is slow, and so are long forms whose numbers all differ. With 10,000 forms,
  these took 10 seconds and two minutes.
- An existing empty `--out` folder may not keep its permissions.

## How far to trust it
Stet's prover has shown that some rules hold for every input on which the program finishes. The proofs
begin once the files have been read, and end before the results are written out. The rest is only tested.
`stet prove` checks the proofs, `stet test --scripts` runs the tests, and src/rules.stet has the proved
rules in full.

### What's proved
- **What enters the data.** Each answer there is one that both clerks have in that field of the forms
  or rows that were paired, or one that a supervisor ruled for: on the field's own line, on its shifted
  run, or by keeping its row or form. A ruling on a field's own line decides it. Without a ruling, an
  answer that the clerks agree on stands, if its row is in the data. Two paired rows that may not be a
  person are there only if they were kept. Finding such rows, and that a ruling on `(all)` takes effect,
  are only tested.
- **Where a ruling applies.** It counts only where its check code matches. That each line has a code of its
  own, which changes when either entry does, is only tested. So is giving a ruling its line's present
  code, if an earlier version read that form differently.
- **Blank, zero and refused.** Only an empty cell is read as blank. The word `refused` and the field's
  refusal codes are read as refused, and nothing else is. Zero, also as `00` or `-0.0`, is neither, and
  is written `0` in a field with numbers. An answer written as a ruling is read in the same way, or
  stops the program, and a ruling that ends in `(refused)` is never a value. In the data, blank, refused,
  unsettled and each value all have different text. That any other value is read as it was typed is
  only tested.
- **Misspelled rulings.** Without square brackets, a ruling can only give a value that a clerk has in
  that field, one of the field's words, or a number in a field with numbers. That the codebook allows
  that number is only tested.
- **Nothing goes missing.** Each entry is used for exactly one form, and only a ruling drops a form.
  In every other form, each household row is used exactly once, listed in full, or dropped by a ruling.
  The checking list has each unsettled answer, the number of each form that's held back, and all of a
  form that's waiting to be kept. The job counts as settled when that list is empty, and only then.
- **Shifted runs.** Each field that differs belongs to exactly one run, or stands alone. A run lies in a
  stretch of its section, or of the form's whole line, where one clerk's answers match the other's a
  fixed number of columns along. They aren't all blank, and there's at most one typo for every two that
  moved. A run with anything unsettled is one incident, with a line for each of its fields. One missed or
  jumped field is always found as one whole run, provided that it's the only mistake in its section, and
  that within the section it left a blank, moved an answer and made two or more fields differ. Finding
  any other run is only tested, such as one of two or three fields, or one through the household's
  columns. So is recognizing an answer that slid and is also spelled another way.
- **Answers against the codebook.** With `--validate`, each section in the data that has an answer at
  fault gets an incident, so its form isn't `complete`. That incident has each field that no other one
  lists, with a reason for just those at fault. Validating changes nothing else. So no answer in a
  `complete` form is a value that its field doesn't allow, unless its own line has a ruling. The bundle
  and the form number aren't checked. Whether a field allows a given answer, which skip that answer
  takes, and that a section gets only one such incident are only tested.
- **Form numbers.** Each form in the data has a number, and no other form there has it.
- **The data files.** Each line has the answers, in order, of a form that isn't held back or of one of
  its rows. There are as many lines as there are such forms, or such rows that aren't all blank. That
  none is written twice in place of another is only tested.
- **A code for refusals.** With `--refused-as`, each refusal in the data is written as the code, and
  every other answer as it is without it. No other answer there has the code's text, and the code is
  never empty, `0` or `#unsettled`. Turning down other spellings of the same number or text,
  accepting every code that can be used, and that the code changes no ruling, list or summary are only
  tested.

The compiler and the runtime both check that the program only writes the `--out` folder. If it's killed,
it may leave an unfinished copy beside it, in .partial-tree-of-FOLDER.

### What's only tested
- **Reading.** Tests check how the codebook is read, with any spelling of its headings, and how the rulings
  files and instructions such as `first` and `blank` are. They check which lines of a clerk's file are forms,
  and whose rows the others are. They also check that a value outside its columns is confirmed by the other
  clerk, is quoted, or stops the program.
- **Judging.** Tests check which forms and rows get paired, which forms are held back, what's suggested,
  and the order of the bundles.
- **Writing.** Tests check the CSV and its headers, the text of both lists and of the summary, and the exit
  code. They also check that the folder is new, and appears whole or not at all.

Generated surveys with known answers check that a supervisor's rulings lead to exactly what's on the
papers, with mistakes by one clerk and by both. Some have a slip on any line, with the household in any
place. Two surveys of 20,000 forms check that each planted mistake is one incident. Others compare
`--validate` with a plain model, and the results with `--refused-as` with those without it.

## For programmers
NOTES.md has the finer rules. src/main.stet is the command, src/reading.stet explains how two files
become entries, and src/reconciliation.stet pairs and reviews those. A module's tests are beside it.
Those that run the whole command are in src/main.tests and src/command/, and the scripts in test/ try the
built program on the example and on large surveys.
