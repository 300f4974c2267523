# twice

Reconciles two clerks' entries of the same paper surveys. It pairs their forms even when a number is
wrong, aligns household rows that are in another order, and reports answers that slid into the next
field as one incident. Supervisors get the agreed data and a checking list in paper bundle order,
and supply their rulings on a rerun.

## Try it

    stet build
    tmp/main example/codebook.csv example/first.csv example/second.csv --out tmp/round1

Fill in the `ruling` column of tmp/round1/checklist.csv, and run it again:

    tmp/main example/codebook.csv example/first.csv example/second.csv --out tmp/round2 \
      --rulings tmp/round1/checklist.csv

In later rounds, give `--rulings` once for each list so far, oldest first. Each run needs a new
folder. The exit code is 0 if everything is settled, 1 if there's something to check, and 2 if it
couldn't run. 20,000 forms of 80 answers take about 3 seconds and 500 MB.

| It writes | With |
|-|-|
| forms.csv | a line for each form whose number is settled. Its `status` is `complete` or `open` |
| household.csv | those forms' household rows |
| checklist.txt | the incidents, to print and take to the papers |
| checklist.csv | the same incidents, to fill in |

In the data, a blank is an empty cell, zero is `0`, a refusal is `#refused`, and an answer that's
still in dispute is `#unsettled`. An answer that itself begins with # gets a second one.

## What it reads
All the files are CSV in UTF-8, with commas, semicolons or tabs. example/ has one of each.

**The codebook** has a line for each field, in the paper's order. Other columns are ignored.

| Column | Holds |
|-|-|
| field | its name. You may also describe `bundle` and `form`, which are otherwise any text |
| section | `form`, or `household` if it's in the repeated rows |
| allowed | ranges, numbers and words, as in `0..20\|88\|other`. `0.0..9.9` allows one decimal, `text` allows anything, and `blank` makes the field optional |
| refused | the codes for a refusal, as in `99\|R`. The word `refused` always works |
| skip | instructions such as `0\|refused -> toilet; 5 -> end`, where `end` ends the section |

**A clerk's file** has the columns `bundle` and `form`, and one for each field. A form's answers are
on one line, and each of its household rows is on a line under that, where `bundle` and `form` may
be repeated or left blank.

**A ruling** goes on a line of checklist.csv. A suggestion is never applied without one.

| On the line for | Write |
|-|-|
| one field | `first`, `second`, `blank`, `refused`, or the answer on the paper |
| `(all)` of a shifted run | `first` or `second` |
| `(all)` of a row or form typed once | `keep` or `drop` |
| a form number | `first`, `second`, the number, `keep` if they agree, or `drop` to leave the form out |
| two entries that aren't of the same row or form | `separate`, on any of their lines |

A ruling on one field outranks the one on `(all)`. Put an answer in square brackets if the codebook
doesn't allow it, if it reads like an instruction, or if your spreadsheet would change it: `[340]`,
`[first]`, `[007]`. If either clerk's entry of a form changes, the rulings on that form are reported
and not used.

## How far to trust it
**Proved**
- An answer is settled only if both clerks have the same one in that field, or it's given a ruling,
  and then it always is. No other code can make a settled answer. Reading what was typed, finding
  the ruling for a field, and writing each answer in its column are only tested.
- Blank, refused, unsettled and each value, including zero, get different text in a cell of the
  data. Once it's trimmed, a typed answer is read as blank only if it's empty.
- However forms and rows are paired, each is in exactly one pair or is left over exactly once.
- Each field that differs between two paired entries is in exactly one difference, which is a single
  field or a run. That each one reaches the checking list is only tested.
- The search for repeated form numbers finds all of them and no others. Holding those forms back is
  only tested.

**Checked by the compiler and at run time:** it only writes to the `--out` folder.

**Only tested:** which forms and rows get paired, what counts as a shifted run, the suggestions, the
bundle order, that a ruling stays with its own form, and that the folder is new and appears whole or
not at all. Generated surveys with known answers check that a supervisor's rulings lead to exactly
what's on the papers, and one of 20,000 forms checks that each planted slip is one incident.
