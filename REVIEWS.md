# Reviews

## 2027-01-09, of commit 79e16ef

Three bugs: one splits a shifted run, and two are slow. None puts a wrong value in the data. The first
two questions for the owner can do more harm than any of them.

**Tried,** with the built program:
- 12,000 drawn surveys with slips by both clerks, through up to seven rounds of drawn rulings, with and
  without `--validate`. There was no panic, no repeated number and no `complete` form with an unsettled
  answer, and validating changed no answer.
- Missed, jumped and doubled fields, one to three at a time, in questions and in rows.
- Odd text and rulings copied from the list, odd `--refused-as` codes, and slips in the codebook.
- Links, pipes, a file cut short, the output as input, and six runs into one folder at once.
- Files of 300 MB, forms of 400 questions, households of 3,000, and every number or row mistyped.

The cases below use example/codebook.csv and the header of example/first.csv, unless they say otherwise.

### Bugs

**1. A run that's shifted by two or three fields near the end of its section isn't one incident.**
The first clerk has `B2,1041,Ahero,well,30,1,2,3,4`, and under it the row `,,,,,,,,,Juma,M,36,1,3`
in the last case only.

| The second clerk has | The slip | The program lists |
|-|-|-|
| `B2,1041,Ahero,well,30,1,,,2,3,4` | jumped two, so three answers slid | 3 "answers differ" |
| `B2,1041,Ahero,well,30,,,,1,2,3,4` | jumped three, so four answers slid | "may be two forms" and 4 "answers differ", and holds the form back |
| `B2,1041,Ahero,well,30,4,,,` | missed three | the same 5, and holds the form back |
| the same form, with `,,,,,,,,,Juma,M,,,36,1,3` | jumped two, so three answers slid | 2 "row typed once", and leaves Juma out of household.csv |

Each should be one shifted run, by SPEC.md and rule 4 of NOTES.md. NOTES.md says that a run can be
shifted by up to three fields and may push its last answers out of its section, and README.md's limits
begin at four missed questions. In the first two cases the answers that were pushed out are shown
nowhere, so nothing tells the supervisor of a slide. `B2,1041,Ahero,well,30,,,1,2,3,4` is one run, and
so were all 1,600 such slips that had ten or more fields to go.

A field that's typed twice can split a run too. `B2,1041,Ahero,well,30,0,,1,4` against
`B2,1041,Ahero,well,30,0,0,,1,4` gives "answers differ" for method, and then a run without that field.

**2. A long form with a long skip takes minutes when one clerk's numbers all differ.** Take 10,000 forms
of 400 questions that allow `0..3`, with five rows each and 50 forms to a bundle. In half of them,
question 11 skips the next 300. The clerks agree on every answer, but a spreadsheet has taken the zeros
off the second clerk's numbers, so that `000042` is `42`. The list is right, but takes 143 s. Seconds
should do: it's 2.4 s with the zeros, and 21 s without them if nobody skips.

**3. A clerk's file that was sorted by form number takes time by the square of its size.** Sorting in a
spreadsheet puts all the rows that have no number at the bottom, under the last form. With 60 questions
and five rows to a form, and only the second file sorted, 5,000 forms take 6 s, 10,000 take 21 s, and
20,000 take 80 s or more. The same 20,000 take 2 s unsorted, and 2 s with an incident for every row.

### For the owner to decide
Each of these is as README.md or NOTES.md says, but could hurt a user.

1. **Should a codebook heading such as `Refused` or `Skip` stop the run?** It's ignored like any other
   column, without a word. With `Refused`, both clerks' `B2,1041,Ahero,well,999,9,,3,99` is `complete`
   with 999 minutes and 99 households, even with `--refused-as -99`, and the exit code is 0. Codes
   written as `998;999`, the way skips are, also leave 999 a real answer. With `Skip`, `--validate`
   passes an answer in a skipped field.
2. **Should a form be `complete` when its rows have gone to a form with no number?** Say both clerks
   repeat the bundle on each line, and have an empty row, `B2,,,,,,,,,,,,,`, between Amina and Juma.
   Form 1041 is `complete` with Amina alone. The list has "no form number" for a sheet that doesn't
   exist, and doesn't show Juma. Ruling `1041` there holds both forms back. Ruling `drop` exits with 0,
   and Juma is gone, though both clerks typed him and no supervisor saw him. If both clerks begin the
   same row one column early, that row and those under it go the same way.
3. **Should two files with the very same bytes get a warning?** A link to the first clerk's file stops
   the run, but a copy of it makes every form `complete`, with exit code 0, though it was typed once.
4. **Should `text` be usable as one choice among others?** With `radio|text|visit` the field allows
   anything, so `--validate` passes `raido`.
5. **Should `--validate` query an impossible answer that was ruled `first` or `second`?** With 300 and
   3000 minutes, the list doesn't say that neither is allowed. After `first`, the form is `complete`
   with 300, and the supervisor was never told that the limit is 240.

## 2027-01-09, a second review, of commit a86e4a8

Four more bugs. The first puts a person who doesn't exist in the data. The code hasn't changed since the
review above, so its bugs and questions still stand.

**Tried,** with the built program, where that review didn't look:
- 33,000 drawn surveys with one slip each, under drawn codebooks with 0 to 20 questions, 0 to 8 household
  columns and skips. None panicked, passed as settled or suggested the wrong clerk. A slip was one
  incident, except on tiny forms, in rows of one answer, and where one answer alone crossed a skip.
- A household that comes first on the paper or in its middle, and jumps by both clerks in one section.
- Files that grow between rounds, forms typed twice, and alike forms that each have only one entry.
- Odd `--out` names, a full standard output, a write that fails half way, bare CRs and stray quotes.
- 20,000 forms with thousands of listed words, codes or form numbers, with no numbers, with numbers that
  begin again in each bundle, and against another survey's answers. The slowest took 23 s.

The cases use example/codebook.csv and the header of example/first.csv, unless they say otherwise.

### Bugs

**1. If both clerks jump a field in a form's questions, its last answer enters the data as a person.**
The paper has `Ahero,well,30,1,2,3,4`. The clerks jump different fields, and both have
`,,,,,,,,,Amina,F,34,0,` underneath:

    first:  B2,1041,Ahero,well,,30,1,2,3,4
    second: B2,1041,Ahero,well,30,1,,2,3,4

The `4` should be shown to the supervisor or stop the run. By rule 8 of NOTES.md, a value outside its
columns never enters the data without a ruling, and README.md's limits say that such an answer is listed
as a row unless the other clerk confirms it. Neither clerk has 4 as their last answer.

The program writes `1041,4,,,,` to household.csv, with no ruling. It lists one run, from minutes to
method, and neither list shows the 4. Once those three fields are ruled from the paper, the exit code is
0, and the form is `complete` with two people, toilet 2 and sharing 3. The paper has one person, 3 and 4.
If both jump the same field, the false person is there with exit code 0 in the first round. Only
`--validate` queries that row. When both clerks jump in a household row, the last value is quoted.

**2. Slides aren't recognized when the household isn't last on the paper.** README.md asks for the
codebook in the paper's order. Move the five household lines of the codebook to just after `minutes`,
and give both files the columns in that order. The first clerk has:

    bundle,form,village,source,minutes,name,sex,age,sick,days,treats,method,toilet,sharing
    B2,1041,Ahero,well,30,,,,,,1,2,3,4
    ,,,,,Juma,M,36,1,3
    ,,,,,Amina,F,34,0,

| The second clerk's one different line | The slip | The program |
|-|-|-|
| `B2,1041,Ahero,well,30,,,,,,1,,2,3,4` | jumped method | stops with exit code 2: `"4" is in a column with no name` |
| `,,,,,Juma,M,,36,1,3` | jumped age | lists a form with no number and 2 "row typed once", and leaves both people out |
| `,,,,Juma,M,36,1,3` | began one column early | the same |
| `B2,1041,Ahero,,well,30,,,,,1,2,3,4` | jumped source | lists a run, and a "row typed once" for someone named 30 |

Each should be one shifted run, by SPEC.md and rule 4 of NOTES.md, and each is when the household is
last. Nothing says that it has to be, and these files are `complete` without a slip. The first two go
the same way when the household is first on the paper.

**3. Rulings lapse, and settled forms are opened again, though their entries haven't changed.** README.md
and NOTES.md have a ruling lapse when an entry of its form changes, or a copy of one does. In each case
below it should still apply, but the program says "this ruling wasn't used, because what it was about
has changed".
- The first clerk has `B1,1003,Ahero,river,10,0,,0,`, and the second has `B2,2077` and `B2,2084` with the
  same answers. The list pairs 1003 with 2077, and has 2084 as typed once. Rule `separate` and `keep`.
  With the very same files, 2084 isn't in the data, and is now paired with 1003.
- A form that was kept and `complete` leaves the data if the other clerk later types an alike one. Keep
  1003 while the second file has only its header, and then add 2077 to that file.
- The first clerk has `B2,1041,Ahero,well,30,1,2,3,4` twice and then `B2,1040,Awasi,rain,5,0,,0,`. The
  second has 1041 once, with 35 minutes. Rule `first` and `drop`, and 1041 is `complete`. When the second
  clerk adds 1040 above it, both rulings lapse.

With eight such alike forms from each clerk, `separate` has to be ruled in ten rounds before all are
listed as typed once.

**4. A number that's in dispute is used as evidence, and the wrong one is suggested.** Three forms with
different answers are 1041, 1042 and 1043 on paper. The first clerk has 1041, 1042, 1042, and the second
has 1041, 1024, 1043. For the middle one the program suggests `second`, and heads its sheet "form 1024",
because "1042 is also the number on line 4". By NOTES.md, an answer in dispute is no evidence about
another, so it should suggest `first`, as it does when line 4 has 1043. It still suggests 1024 after
line 4 has been ruled to be 1043.

### For the owner to decide
Each of these is as README.md or NOTES.md says, but could hurt a user.

1. **Should two forms be paired when both their numbers and their bundles are far apart?** Short forms are
   often alike, as when nobody was home. With 1003 and 2077 from bug 3, each typed by one clerk, the list
   sends the supervisor to 1003's paper alone, which says B1 and 1003. After `first` on both lines, the
   exit code is 0, 1003 is `complete` though it was typed once, and 2077 is gone without a word.
2. **Should free text keep its leading zeros in a field that also lists a number?** With `text|88` for a
   phone number, both clerks' `0712345678` is `712345678` in the data, with exit code 0. Even the ruling
   `[0712345678]` can't put the zero back.
3. **Should a form that one clerk typed twice count as two sheets?** It does until the copy is dropped,
   so each later sheet number in that bundle is one too high on the first list.
