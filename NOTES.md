# Notes

## Open questions about the spec
None.

## Rules that must always hold
1. Silence is never recorded as the tribe's agreement. Only an agreement that staff logged makes an
   area agreed, however long a deadline has been past.
2. An agreement covers only the ground and the depth in the submission that it answers. It never makes
   ground agreed that it left out, or takes that ground off the deadline list. Any enlargement reopens
   that part, and the rest stays agreed.
3. A matter stays open through every revision until staff close it, and renaming or splitting an area
   doesn't shake it off. A matter on plots holds them until then. Ground that was in an area while an
   open matter named that area stays held, under any name, until then, or until staff release it.
4. An area is never shown as agreed while a stop, an objection, a concern or a request is open on it.
   A plot is shown as agreed only if its whole depth is, and nothing but a condition holds it.
5. Nothing from a confidential field gets into the summary for the agency.
6. Every review that the office still owes is on the deadline list, even when it's overdue. It owes
   one for any ground in an area that isn't agreed, unless the tribe has objected to that plot in
   the area's latest plans. Archiving never hides a deadline of the office's own, or stopped work.
7. An entry that was logged is never lost, and one that was refused changes nothing.
8. Once the tribe objects to ground that was all already agreed in one area, it isn't agreed in that
   area until the tribe agrees again, or the objection is voided. An agreement to later plans counts
   as agreeing again. An agreement to the same ground in another area stands.
9. Voiding plans never frees an area's ground from an open matter unless staff say so.
10. Labels that differ only in the kind or number of spaces between words, in invisible characters,
    or in the hyphens and apostrophes that README.md lists, are one plot.
11. Archiving never changes the agency's summary.
12. Every saved record still opens.
13. Answers with different dates leave the same ground agreed, in whatever order they're accepted.

## Other rules
These are the ones that neither SPEC.md nor README.md gives.

### Reviews and answers
- Once a submission is objected to for an area, that area's next submission is owed a review,
  whatever its size, and whether the objection is open, closed or logged later. The review is one
  part, with that submission's number, date and deadline, also once it's answered. It takes in all
  of that submission's ground that has stayed in the area and isn't agreed. After an objection to
  some plots, it takes in only those, and the others keep their own deadlines.
- An answer to a submission also answers for earlier ground that's still in it.
- An agreement belongs to its area's name. A renamed area is reviewed afresh, even on the same plots.
- An agreement that an objection doesn't replace or take back stands again once the objection is closed.
- An objection to some plots judges those together, when it comes to taking agreements back.
- An agreement to the objected plans themselves doesn't make their ground already agreed. If the tribe
  agrees to A1 to 1 m in 3 and to 2 m in 5, and then objects to A1 in 5, A1 stays agreed to 1 m under 3.
- In a saved answer, either spelling of a plot stands for the whole plot. So an agreement that excepted
  one spelling doesn't cover the other. If that leaves no plot, it agrees to nothing.

### Matters
- A matter's date, and not when it was logged, decides which plots its areas have had since. Both the
  old and the new plots count for a revision on that very day, and an area that was already withdrawn
  counts as having its last plots. Plans that are logged late never take away a plot that the matter
  held when it was logged.
- Replaced or withdrawn plans are enough for a matter on their plots. The last plans that had one of
  those plots can't be voided while the matter's entry counts.
- `raise PROJECT objection` opens that matter without answering any submission.

### Dates and deadlines
- Periods are calendar days, and weekends and holidays don't move a deadline. It's overdue from the
  next day.
- A request for information or a survey doesn't pause a review period.
- No entry can be dated in the future. Plans can't be dated before the area's last change, an answer
  before its submission or that area's last answer to it, even on other plots, or a step in a matter
  before the step that it follows.
- A matter's new due date is for whoever's turn it is. So that entry can't be dated before the matter
  was raised or its material arrived, and the arrival can't be voided while a later new due date counts.
- The rescheduling that a new one replaces is the last one logged for that deadline that isn't void, and
  none from before a request's material was logged as arrived. The same day is fine, and a refusal
  gives the earliest date that would do.
- Only a review that's running can be given a new due date.
- Those last three rules are only checked on logging, so a saved record that breaks them keeps its due
  dates. A saved one for a submission that has no review of its own applies if it's later owed one.

### Voids and archiving
- A voided entry stays in the history. One that a later entry depends on can't be voided until that
  one is, and periods and voids can't be voided.
- A void of plans is judged by the plots that each area would have afterward. So it also needs
  `--release` if it puts an area back on a plot that the matter then no longer holds. The record
  doesn't say whether a void had `--release`.
- A project can be archived whatever is open or owed in it, and with any date that isn't in the future.
  It's archived as soon as that's logged.
- An open discovery or stop-work order keeps an archived project in `status` even if it holds no area.
  A row in `deadlines` doesn't.

### Reports
- When several things are true of an area, its standing is the first of: stopped, objection, concern,
  survey needed, information needed, withdrawn, under review, not agreed, agreed with conditions, agreed.
- A plot's standing comes in the same way from its own ground, the matters on plots that list it, and
  every matter on areas or on the whole project that holds its area.
- Ground that's agreed under several submissions is shown under the earliest, even if that agreement
  was logged after a later review began or was answered.
- A review has one line for each answer and date: agreements by date, then an objection, and then
  ground with no answer. In a line, plots with the same depths go together, by shallowest start and
  then shallowest end. A review's row lists only the ground with no answer.
- A matter's plots are named in the order typed.
- A receipt's "Left out, but still agreed" is only for what `--plots`, `--except` or `--to` leaves out,
  and not for a submission's other areas. It has one depth range for each plot, however many agreements
  cover it, and lists plots in the order of the plans that are answered.
- The summary doesn't show the office's own deadlines, or say that one has passed.
- `--today` only stands in for the clock. A report always counts every entry.

### What staff type
- A label has to mean the same ground throughout a project.
- Case and surrounding space don't matter in names, except that a dotless ı isn't a small I. Spaces
  inside a name, invisible characters, and kinds of hyphen and apostrophe do matter. Plots are compared
  and shown in capitals.
- A label can't have a tab, a line break or another control character inside it, or a mark that
  changes the direction of text. Saved labels that had only invisible characters are all one plot,
  which is shown with an empty label.
- A depth has at most three decimal places, and 0 means work on the surface, which is still reviewed.
- A plan on the command line has one area and one depth. So there an area's name can't have `=` in it,
  and a plot's label can't have `=`, `@` or a comma.
- An option that takes one value is refused if it's given twice. So are `--plots` and `--except`,
  which each take one list with commas.
