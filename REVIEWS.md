# Reviews

## 2027-01-09, of commit 79e16ef

Three bugs: one splits a shifted run, and two are slow. None puts a wrong value in the data. The first
two questions for the owner can do more harm than any of them.

**Tried,** with the built program:
- 12,000 drawn surveys with slips by both clerks, through up to seven rounds of drawn rulings, with and
  without `--validate`. There was no panic, no repeated number and no `complete` form with an unsettled
  answer, and validating changed no answer.
- Missed, jumped and doubled fields, one to three at a time, in questions and in rows.
- Odd text and rulings copied from the list, odd `--refused-as` codes, and slips in the codebook.
- Links, pipes, a file cut short, the output as input, and six runs into one folder at once.
- Files of 300 MB, forms of 400 questions, households of 3,000, and every number or row mistyped.

The cases below use example/codebook.csv and the header of example/first.csv, unless they say otherwise.

### Bugs

**1. A run that's shifted by two or three fields near the end of its section isn't one incident.**
The first clerk has `B2,1041,Ahero,well,30,1,2,3,4`, and under it the row `,,,,,,,,,Juma,M,36,1,3`
in the last case only.

| The second clerk has | The slip | The program lists |
|-|-|-|
| `B2,1041,Ahero,well,30,1,,,2,3,4` | jumped two, so three answers slid | 3 "answers differ" |
| `B2,1041,Ahero,well,30,,,,1,2,3,4` | jumped three, so four answers slid | "may be two forms" and 4 "answers differ", and holds the form back |
| `B2,1041,Ahero,well,30,4,,,` | missed three | the same 5, and holds the form back |
| the same form, with `,,,,,,,,,Juma,M,,,36,1,3` | jumped two, so three answers slid | 2 "row typed once", and leaves Juma out of household.csv |

Each should be one shifted run, by SPEC.md and rule 4 of NOTES.md. NOTES.md says that a run can be
shifted by up to three fields and may push its last answers out of its section, and README.md's limits
begin at four missed questions. In the first two cases the answers that were pushed out are shown
nowhere, so nothing tells the supervisor of a slide. `B2,1041,Ahero,well,30,,,1,2,3,4` is one run, and
so were all 1,600 such slips that had ten or more fields to go.

A field that's typed twice can split a run too. `B2,1041,Ahero,well,30,0,,1,4` against
`B2,1041,Ahero,well,30,0,0,,1,4` gives "answers differ" for method, and then a run without that field.

**2. A long form with a long skip takes minutes when one clerk's numbers all differ.** Take 10,000 forms
of 400 questions that allow `0..3`, with five rows each and 50 forms to a bundle. In half of them,
question 11 skips the next 300. The clerks agree on every answer, but a spreadsheet has taken the zeros
off the second clerk's numbers, so that `000042` is `42`. The list is right, but takes 143 s. Seconds
should do: it's 2.4 s with the zeros, and 21 s without them if nobody skips.

**3. A clerk's file that was sorted by form number takes time by the square of its size.** Sorting in a
spreadsheet puts all the rows that have no number at the bottom, under the last form. With 60 questions
and five rows to a form, and only the second file sorted, 5,000 forms take 6 s, 10,000 take 21 s, and
20,000 take 80 s or more. The same 20,000 take 2 s unsorted, and 2 s with an incident for every row.

### For the owner to decide
Each of these is as README.md or NOTES.md says, but could hurt a user.

1. **Should a codebook heading such as `Refused` or `Skip` stop the run?** It's ignored like any other
   column, without a word. With `Refused`, both clerks' `B2,1041,Ahero,well,999,9,,3,99` is `complete`
   with 999 minutes and 99 households, even with `--refused-as -99`, and the exit code is 0. Codes
   written as `998;999`, the way skips are, also leave 999 a real answer. With `Skip`, `--validate`
   passes an answer in a skipped field.
2. **Should a form be `complete` when its rows have gone to a form with no number?** Say both clerks
   repeat the bundle on each line, and have an empty row, `B2,,,,,,,,,,,,,`, between Amina and Juma.
   Form 1041 is `complete` with Amina alone. The list has "no form number" for a sheet that doesn't
   exist, and doesn't show Juma. Ruling `1041` there holds both forms back. Ruling `drop` exits with 0,
   and Juma is gone, though both clerks typed him and no supervisor saw him. If both clerks begin the
   same row one column early, that row and those under it go the same way.
3. **Should two files with the very same bytes get a warning?** A link to the first clerk's file stops
   the run, but a copy of it makes every form `complete`, with exit code 0, though it was typed once.
4. **Should `text` be usable as one choice among others?** With `radio|text|visit` the field allows
   anything, so `--validate` passes `raido`.
5. **Should `--validate` query an impossible answer that was ruled `first` or `second`?** With 300 and
   3000 minutes, the list doesn't say that neither is allowed. After `first`, the form is `complete`
   with 300, and the supervisor was never told that the limit is 240.
