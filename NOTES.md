# Notes
README.md explains the words that are used here.

## Rules that must always hold
1. A value is in the final data only if both clerks typed it or a supervisor ruled on it. A
   suggestion never puts it there.
2. Blank, zero and refused are never taken for each other, and nor is an unsettled answer taken for
   any of them. A misspelled codebook heading never turns a refusal into an answer.
3. Nothing that a clerk typed goes missing. Each form and household row is used exactly once, and
   each disagreement is on the checking list until someone rules on it.
4. A shifted run is one incident, and lists every field that it affects. One slip is one incident if a
   moved answer stays in its section, wherever the household is on the paper, except within README.md's limits.
5. A ruling applies only to the entries that the supervisor was shown.
6. A misspelled instruction never becomes an answer.
7. No two forms in the final data have the same number.
8. The program never overwrites a file, so it can't destroy anybody's work.
9. A value outside its columns is confirmed by the other clerk, shown to the supervisor, or stops the
   program. Except within README.md's limits, it never enters the data without a ruling, and neither it nor
   an empty row adds a person to a household, or takes one from it, without a supervisor seeing it.
10. With `--validate`, no form is `complete` while an answer of its own or of its rows is at fault, and
    each such answer is on both lists.
11. With `--refused-as`, every refusal in the data files is written as the code, and no other answer is.
12. Neither option changes an answer, or how a ruling applies.

## Other rules
### Reading the files
- Spaces around an answer are ignored. In a field with numbers, 07 is 7 and 2.50 is 2.5, and the data
  has the short form. A listed word or a refusal code matches in any case. Free text has to match
  exactly, case included. It never matters how an accent is encoded.
- Anyone may refuse any question, and 0 can't be a code for refused. A skip only goes forward, within
  its section.
- A line of a clerk's file may stop short, and the rest is then blank. A column that isn't in the
  codebook stops the program, so that nothing typed is ignored. So does a value under an empty heading,
  and a second header, as when two files are joined.
- Where the household is goes by each clerk's own header, and not by the codebook. If its columns
  aren't all in one place, or the questions around them aren't in the codebook's order, it counts as last.

### Forms and rows
- A line begins a form if it has an answer outside the household, or a new bundle or number. So does
  one that only repeats the number, with or without the bundle, if the next line is a row with no
  number. In a survey with no questions, that also goes for one that only repeats the bundle.
- A row belongs to the form above it. It's never looked up by its number, since a mistyped one may be
  another form's. A row with no answers isn't a row.
- But a line with household answers may be a row that slid, if the rest of what would make it a form is
  in the three columns just before the household's, or the three just after. The rows under such a row
  stay in its form. What it takes to be one depends on where those values are:

  | Its values outside the household | It's a row if |
  |-|-|
  | just the question before the household | the other clerk's entry of that form has that person |
  | further before it, or in the bundle or the number | its values fit the household's columns, and the other clerk has that person. Unless the codebook allows more of them there, one slip of the other clerk's row has to explain all of it |
  | after it | the other clerk has that person, or one slip explains all of it if the line would be a faultless form. Nothing is needed if the codebook rules out those values or the row, and they wouldn't answer all that a form asks |

  - Who an early row is goes by its answers as they'd be in the right columns. It's listed as it was typed.
  - If the other clerk's row is already taken for another row, an early row has to have all its answers.
  - If each clerk's line needs the other to have that person, the program stops. So it does if both lines
    are read as forms, and those are then paired. The message names the first clerk's file and line,
    and the second's line. A line that needs one slip to explain it never stops the program.
  - Of several such lines under one form, the first that fails begins a form, and the rest may be its
    rows. Any that fail there too each begin a form.
- A line whose only value is beside the household's columns begins a form. But if its question doesn't
  allow it, and the other clerk has such a line there too, the program stops.

### Values outside their columns
- A run may push answers before a row's columns, past the last column, or into the household's columns,
  from either side or right through them. They never answer the field that they landed in. If the other
  clerk confirms them, they're part of that run, and aren't shown again unless the two are ruled `separate`.
- Any other value before or past a row is quoted, with its clerk and row, in the note of that row's last
  open incident, or of its form if that was typed once. It makes no incident of its own, so the program stops
  if the clerks agree on the whole row. If the household isn't last, or there's none, the same goes for a
  value past a form's line, of which the bundle and the number are part.
- Otherwise a value past the last column of a line that has no row stops the program, unless it's within
  three columns of a form's last question. In a household of one column, any jumped field in a row is
  such a line.

### Pairing forms and rows
A mistake here is a typo, a shifted run, or a row that only one clerk typed.
- Entries with different numbers are paired if they have at least 3 answers, and at most 1 mistake in
  3 to 10 answers, depending on how near their numbers are and whether their bundles agree. In a
  large survey, only the likeliest few are compared. Any others are listed as typed once. A number of
  over 100 bytes is near no other.
- A form is held back while its number differs, is missing or is also another form's in any bundle, or
  while only one clerk has typed it. So is a pair with one number whose answers differ in more than
  3 mistakes plus 1 for each 12 answers (more than 2, if it has under 6 answers), since it may be two
  papers. A form that's held back for another reason doesn't hold back one that has its number.
- Two rows are taken for one person if they differ by one mistake, or in at most half of their answers.
  The row is in household.csv with the answers that they share, even while others are unsettled,
  unless they're ruled `separate`.
- Rows in another order need no ruling. The data has them in the first clerk's order, followed by
  those that only the second clerk typed.
- A row that only one clerk typed, or that may not be a person, is left out of household.csv until it's
  kept. Its form is `open` until it's kept or dropped.
- A row that may not be a person is one incident even if the clerks differ on it, unless either's is
  taken for another row. Once kept, it's like any row that both typed, so what they differ on is listed,
  and `--validate` checks it.

### Shifted runs
- A run stays within one section, and the bundle and the number are never part of it. It can be shifted
  by up to three fields, or by more across blanks, and the clerks may spell its answers differently. A
  field inside it on which the clerks agree is listed, and is in the data unless a ruling changes it.
- If one run with a typo in it fits as well as two runs, it's one. Differences that one slip would
  leave are one run, even if they came about another way, as when a clerk leaves out the last two answers
  and the two before them are the same. A field typed twice that the clerk soon caught up with needs
  three fields that differ, since two swapped answers look just like it.

### The checking list
- Bundles are sorted by name with B2 before B10, and unnamed ones last. A form whose bundle is in
  dispute is listed under the suggested one, or else the first clerk's. Within a bundle, forms are in
  the order that they were typed, which `sheet` counts.
- An answer that's still in dispute is no evidence for a suggestion about another, apart from a form number.
- checklist.csv puts a ' before text that a spreadsheet would run or change. The data files don't, so
  import them as text.

### Rulings
- A ruling on a field's line applies whether or not that line is still listed. That includes `separate`,
  and a field on which the clerks agree.
- No ruling adds a row that no entry has, or pairs two entries that were listed as typed once. The
  supervisor keeps one entry, with corrections, and drops the other, or has a clerk's file mended.
  Ruling all of a row `blank` takes it out of household.csv, whoever typed it.
- A ruling that makes no sense on its line stops the program, but those on the fields of a row or form
  that was typed once are only read when it's kept. One in a later file replaces an earlier file's,
  with a message, and the earlier one isn't read.
- In a field that takes any text, a ruling needs no square brackets if it's a word or number that the
  codebook lists there. One in square brackets stops the program if a clerk typed it with its brackets.
- A ruling may be a refusal as the list shows one, such as `99 (refused)`, in any case, if that's
  the field's code.
- A ruling from a list of an earlier version applies though a slide or an empty row on its form is now
  read differently, as long as the same two entries are paired and its line is still there. So it also
  goes on applying if a clerk only adds rows that such a version would have put in another form. One on a
  form that was typed once, or that didn't exist, lapses with the usual message.
- A ruling on one of several identical entries lapses when another of them changes or is read
  differently, since copies are told apart only by their count.

### Options
- `--validate` only checks what's in the data. That leaves out a form that's held back, even for a
  repeated number, a row that's waiting to be kept, and a row that's ruled all `blank`.
- It follows the skips as suggestions do. After an answer that's unsettled or not allowed, even by a
  ruling, the fields that it might have skipped may be blank or have any allowed answer. An answer that
  another open incident lists counts as unsettled, so one that's ruled on its own line decides no skips
  until its shifted run is settled. Nor does one that was kept in a skipped field: the fields after it
  are judged by the skip that the interviewer should have taken.
- An answer is at fault at most once. In a skipped field, the reason is the skip, whatever its value.
- An incident against the codebook comes straight after the others on its section.
- A `--refused-as` code has no space of any kind and no control character. It can't read as empty, zero,
  `#unsettled` or any value in the data files, by having the same text or being the same number, as
  `99.0` and `99` are. Invisible characters such as U+200B don't count there, and nor does how an accent
  is encoded. Every column counts, with the bundle and the number, even one with no refusal. A value that
  the codebook only allows, or that's in dispute or held back, doesn't, so a code that served in one round
  may be turned down in the next.
- A code that passes is written just as it was given, and quoted as CSV if it has a comma or a quote. One
  that begins with a dash and isn't a number is joined to the option, as in `--refused-as=-r`, so that
  another option is never taken for a code that was left out.
- The `--out` folder may exist if it's empty, though not as `.` or as a link.
