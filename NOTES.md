# Notes

## Open questions
SPEC.md is a short brief, so these were decided without asking.
- **What do the clerks' files look like?** One CSV for each clerk, with a form's household rows on
  the lines under it. Rows that sit in a separate file, keyed by form number, couldn't be told apart
  when a mistyped number collides with a real one.
- **What is "paper bundle order"?** Bundles by name, and within a bundle the order in which the forms
  were typed. This assumes that clerks work through a bundle from the top.
- **Is a form number unique in the survey, or only in its bundle?** In the survey.
- **Should an answer that both clerks typed be checked if the codebook doesn't allow it?** No. It's
  what the paper says, so it enters the data. The codebook is only used for suggestions.

## Rules that must always hold
1. A value is in the final data only if both clerks typed it or a supervisor ruled on it. A
   suggestion never puts it there.
2. Blank, zero and refused are never taken for each other, and nor is an unsettled answer taken for
   any of them.
3. Nothing that a clerk typed goes missing. Each form and household row is used exactly once, and
   each disagreement is on the checking list until someone rules on it.
4. A shifted run is one incident, and lists every field that it affects.
5. A ruling applies only to the entries that the supervisor was shown.
6. No two forms in the final data have the same number.
7. A run never overwrites a file, so it can't destroy the clerks' or the supervisors' work.
