# Notes

## Open questions
- **Should a slip that runs through a first person on the form's line be one incident?** It moves answers
  in both the questions and that row. A run stays within one section, so it's listed in each. README.md
  gives this as a limit on rule 16.
- **Should a row "not be a person" if the codebook rules out only one clerk's version of it?** It's taken
  for a person, as with `Amina,F,34` and `Amina,F,340` in a household of three columns. The clerks then
  differ, so a supervisor sees it anyway.

## Rules that must always hold
1. A value is in the final data only if both clerks typed it or a supervisor ruled on it. A
   suggestion never puts it there.
2. Blank, zero and refused are never taken for each other, and nor is an unsettled answer taken for
   any of them.
3. Nothing that a clerk typed goes missing. Each form and household row is used exactly once, and
   each disagreement is on the checking list until someone rules on it.
4. A shifted run is one incident, and lists every field that it affects.
5. A ruling applies only to the entries that the supervisor was shown.
6. No two forms in the final data have the same number.
7. A run never overwrites a file, so it can't destroy the clerks' or the supervisors' work.
8. A value outside its columns is confirmed by the other clerk, shown to the supervisor, or stops the
   run. It never enters the data without a ruling, except within README.md's limits.
9. A misspelled instruction never becomes an answer.
10. With `--validate`, no form is `complete` while an answer of its own or of its rows is at fault, and
    each such answer is on both lists.
11. Validating never changes an answer. Only a ruling does, and the same rulings give the same answers
    with or without `--validate`.
12. With `--refused-as`, every refusal in the data files is written as the code, and no other answer is.
13. Rulings apply in the same way whichever code a round uses, or none.
14. A misspelled codebook heading never turns a refusal into an answer.
15. No slid value or empty row adds a person to a household, or takes one from it, without a supervisor
    seeing it, except within README.md's limits.
16. One slip of up to three fields is one incident if a moved answer stays in its section, wherever the
    household is on the paper, except within README.md's limits.

## Other rules
- Each clerk has one file, with a form's household rows on the lines under it. A row is never looked
  up by its number, since a mistyped one may be another form's.
- A form number is unique in the whole survey, and not just in its bundle.
- An answer that both clerks typed enters the data, even if the codebook doesn't allow it. Only
  `--validate` checks it, and it stays there while it's at fault.
- `--validate` follows the skips as suggestions do. After an answer that's unsettled or not allowed,
  even by a ruling, the fields that it might have skipped may be blank or have any allowed answer. An
  answer that another open incident lists counts as unsettled.
- So an answer with a ruling on its own line decides no skips while its shifted run is still open. What
  it puts at fault is listed once the run is settled.
- An answer that was kept in a skipped field decides no skips, just as in suggestions. The fields after
  it are judged by the skip that the interviewer should have taken.
- An answer is at fault at most once. In a skipped field, the reason is the skip, whatever its value.
- Only what's in the data is validated. That leaves out a form that's held back, even for a repeated
  number, a row that's waiting to be kept, and a row that's ruled all `blank`.
- An incident against the codebook comes straight after the others on its questions or row. Being the
  row's last, it's the one that quotes a value outside the row's columns.
- A ruling on a field's line applies whether or not that line is still listed, with or without
  `--validate`. That includes `separate`, and a field on which the clerks agree.
- Spaces around an answer are ignored. In a field with numbers, 07 is 7 and 2.50 is 2.5, and the data
  has the short form. A listed word or a refusal code matches in any case. Free text has to match
  exactly, case included. It never matters how an accent is encoded.
- A form is held back from the data while its number differs, is missing or is also another form's,
  or while only one clerk has typed it. So is a pair with one number whose answers differ in more than
  3 slips plus 1 for each 12 answers (more than 2, if it has under 6 answers), since it may be two
  papers. A form that's held back for another reason doesn't hold back one that has its number.
- Entries with different numbers are paired if they have at least 3 answers, and at most 1 slip in
  3 to 10 answers, depending on how near their numbers are and whether their bundles agree. In a
  large survey, only the likeliest few are compared. Any others are listed as typed once. A number of
  over 100 bytes is near no other.
- Two rows are taken for one person if they differ by one slip, or in at most half of their answers.
  The row is in household.csv with the answers that they share, even while others are unsettled,
  unless they're ruled `separate`.
- A row that may not be a person is one incident even if the clerks differ on it, unless either's is
  taken for another row. Its form is `open` until it's kept or dropped. Once kept, it's like any row that
  both typed, so what they differ on is listed, and `--validate` checks it.
- No ruling adds a row that no entry has, or pairs two entries that were listed as typed once. The
  supervisor keeps one entry, with corrections, and drops the other, or has a clerk's file mended.
- Rows in another order need no ruling. The data has them in the first clerk's order, followed by
  those that only the second clerk typed.
- A row that only one clerk typed is left out of household.csv until it's kept, and its form is
  `open` meanwhile. A row with no answers isn't a row, so ruling all of a row `blank` takes it out of
  household.csv, whoever typed it.
- A run stays within a form's questions or within one row. It can be shifted by up to three fields,
  or by more across blanks. A field inside it on which the clerks agree is listed, and is in the data
  unless a ruling changes it. If one run with a typo in it fits as well as two runs, it's one. The
  clerks may spell its answers differently. The bundle and the number are never part of it.
- A slip is one to three fields that were missed, jumped or typed again. Differences that one slip would
  leave are one run, even if they came about another way, as when a clerk leaves out the last two answers
  and the two before them are the same. A field typed twice that the clerk soon caught up with needs
  three fields that differ, since two swapped answers look just like it.
- Where the household is goes by each clerk's own header, and not by the codebook. If its columns
  aren't all in one place, or the questions around them aren't in the codebook's order, it counts as last.
- A run may push answers into the household's columns, from either side or right through them, or past
  the last column. If they're the other clerk's answers, they're taken as part of that run, and aren't
  shown again unless the two are ruled `separate`.
- Any other value past the last column of a row is quoted, with its clerk and row, in the note of that
  row's last open incident, or of its form if that was typed once. The row is listed as it would be
  without it. If the clerks agree on the whole row, the run stops. If the household isn't last, or there's
  none, the same goes for a form's line, of which the bundle and the number are part.
- Otherwise a value past the last column of a line that has no row stops the run, unless it's within
  three columns of a form's last question. In a household of one column, any jumped field in a row is
  such a line.
- Anyone may refuse any question, and 0 can't be a code for refused. A skip only goes forward, within
  its section.
- An answer that's still in dispute is no evidence for a suggestion about another.
- Bundles are sorted by name with B2 before B10, and unnamed ones last. A form whose bundle is in
  dispute is listed under the suggested one, or else the first clerk's. Within a bundle, forms are in
  the order that they were typed, which `sheet` counts.
- A line of a clerk's file begins a form if it has an answer outside the household, or a new bundle or
  number. So does one that only repeats the number, with or without the bundle, if the next line is a row
  with no number. In a survey with no questions, that also goes for one that only repeats the bundle.
- But a line is a row begun one column early if its bundle and number are each blank or those of the
  form above, it has household answers, its only other answer is to the question just before them, and
  the other clerk's entry of that form has that person. The rows under it stay in that form.
  - Who it is goes by its answers as they'd be in the right columns. It's listed as it was typed.
  - If the other clerk's row is already taken for another row, it has to have all the same answers.
  - If the other clerk's row is early too, the run stops. So it does if both lines are read as forms, and
    those are then paired. The message names the first clerk's file and line, and the second's line.
  - Its first value never answers that question. Unless that's the other clerk's first answer in
    the row, it's quoted or stops the run, just as a value past the last column does. So
    `4,Juma,M,36,1,3` from that question's column stops the run if the clerks agree on the row.
  - Of several such lines under one form, the first that fails begins a form, and the rest may be its
    rows. Any that fail there too each begin a form.
- A line whose only value is beside the household's columns begins a form. But if its question doesn't
  allow it, and the other clerk has such a line there too, the run stops.
- The rules for an early row also go for one that's two or three columns early, or early into the bundle or the number, if
  its values fit the household's columns and the codebook allows more of them there. If it doesn't, the
  line is a row only if one slip of the other clerk's row explains all of it, and never stops the run.
- A line with household answers whose only others are in the three columns after the household's is a
  row that ran late, and those values count as past its last column. But if the codebook allows them and
  the row, or they'd answer all that a form asks, it needs the other clerk's entry to have that person,
  like an early row. If the line would even be a faultless form, one slip has to explain all of it.
- A line of a clerk's file may stop short, and the rest is then blank. A column that isn't in the
  codebook stops the run, so that nothing typed is ignored. So does a value under an empty heading,
  and a second header, as when two files are joined.
- A ruling that makes no sense on its line stops the run, but those on the fields of a row or form
  that was typed once are only read when it's kept. One in a later file replaces an earlier file's,
  with a message, and the earlier one isn't read.
- A ruling from a list of an earlier version applies though a slide or an empty row on its form is now
  read differently, as long as the same two entries are paired and its line is still there. So it also
  goes on applying if a clerk only adds rows that such a version would have put in another form. One on a
  form that was typed once, or that didn't exist, lapses with the usual message.
- A ruling on one of several identical entries lapses, with the usual message, when another of them
  changes or is read differently, since copies are told apart only by their count.
- In a field that takes any text, a ruling without square brackets has to be an instruction, a refusal,
  a word or number that the codebook lists there, or exactly what a clerk typed there. That includes
  `bundle` and `form`, and rulings on older lists.
- A ruling may be a refusal as the list shows one, such as `99 (refused)`, in any case, if that's
  the field's code. One in square brackets stops the run if a clerk typed it with its brackets.
- checklist.csv puts a ' before text that a spreadsheet would run or change. The data files don't, so
  import them as text.
- A `--refused-as` code is one word, with no space of any kind and no control character. By rule 2, it
  can't be empty, `#unsettled` or zero in any spelling. One with a comma or a quote is quoted as CSV.
- Nor can the code read as a value in the data files, by having the same text or being the same number,
  as `99.0` and `99` are. That goes for every column, with the bundle and the number, even one with no
  refusal. A value that the codebook only allows, or that's in dispute or held back, doesn't count.
- A code that reads as a value stops the run, since nobody could tell that answer from a refusal
  afterwards. So a code that served in one round may be turned down in the next, once such an answer is
  settled.
- In all of those comparisons, invisible characters such as U+200B don't count, and nor does how an
  accent is encoded. A code that passes is written just as it was given.
- A code that begins with a dash and isn't a number is joined to the option, as in `--refused-as=-r`, so
  that another option is never taken for a code that was left out.
- The `--out` folder may exist if it's empty, though not as `.` or as a link.
