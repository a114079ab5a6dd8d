# Reviews

## 2027-01-07, after archiving was added

**No bug found.**

Tried, on the built command:

- 1,000 random histories, some 31,000 entries, with late dates, parts of areas, voids and archiving.
  Nothing panicked, no refusal changed the file, and archiving never changed a summary. No summary had
  confidential text, unanswered ground matched the deadline rows, and voiding the newest entry put the
  reports back as they were.
- Files that were empty, cut short, doubled or linked, the record piped into itself, a full or closed
  output, and 40 commands at once, half of them archiving one project.
- Missing and repeated options, extreme numbers, dates and depths, time zones, another project's entry
  numbers, text that isn't UTF-8 or imitates a report, and 129,000 odd labels saved and loaded again.
- 2,000 plots with 1,200 answers or 150 revisions, and 2,000 areas with 500 matters. The slowest
  command took four seconds.

### For the owner to decide

Each of these was seen, and follows README.md or NOTES.md, but could hurt someone. The worst is first.
Periods are 30, 14, 60 and 2 days, dates are in 2026 unless a year is given, and entry numbers are in
brackets.

1. **A new discovery in an archived project is on neither everyday list.** Submit `Pad=A1@1m` [3],
   agree, archive, and raise a discovery on Pad on 2027-01-02. On 2027-01-07 the response is three days
   overdue, but `deadlines` says "No deadlines are running.", and `status` has no row. The discovery's
   receipt doesn't say that the project is archived. Should it be listed, or the receipt warn?
2. **The summary can say "Agreed." when the tribe's last word was an objection.** Submit `Pad=A1@1m` on
   10-01 [3] and again on 10-05 [4]. Agree to 4 on 10-10, object to 3 on 10-20 [6], and close 6. Pad is
   "Agreed.", as of 10-10. Rule 8 counts an agreement to later plans as agreeing again, even one that
   came before the objection. Should it have to come after?
3. **Ground can get out from under an open stop, with no warning.** In each case the summary says
   "Agreed." once the new plans are agreed, though it still lists the matter at its end.
   - Raise a discovery with `--plots A-1`, and resubmit the plot as `A‑1`, with a non-breaking hyphen
     (U+2011), as pasted from a letter. It looks the same, but it's another plot. So is one with an
     en dash, or a curly apostrophe for a straight one.
   - Raise a discovery on `North Pad`, on A1. Submit `North  Pad=A2@1m`, with two spaces. That's a new
     area, and it's free.
   - Stop `Pad`, on A1. Submit `Site=A1,A2@1m --withdraw Pad`, and then `Site=A2@1m`. Site is free.
   - Submit `Pad=A1@1m` [3] and `Pad=A1,A2@1m` [4], and raise a discovery on Pad [5]. Voiding 4 needs no
     `--release`, since no area is left with A2. Then `Road=A2@1m` is free. If Road was there first,
     the void is refused, but closing 5, voiding 4 and voiding the close frees it all the same.
4. **An older extension that's logged late replaces a newer one.** Raise a survey on 10-02 [4].
   Reschedule it to 2027-03-01 with `--on 2026-12-20`, and then to 12-25 with `--on 2026-11-20`. It's
   overdue, and the summary tells the agency "due from the agency by 2026-12-25". Plans and answers are
   refused in that order. A submission's new due date can even be dated before the submission.
5. **New periods apply to older paperwork.** Change the review period from 30 days to 45 on 2027-01-05,
   and then log plans that arrived on 12-01. They're due 2027-01-15, and not overdue since 12-31.
6. **An abandoned project stays in `deadlines` once it's archived,** though the ticket leaves it out.
   Submit `Pad=A1@1m` on 2020-10-01, and archive. Its row says "OVERDUE 2,259 days" until Pad is
   withdrawn, which changes the summary. This is the first open question in NOTES.md.
7. **A discovery doesn't reach another project on the same plot.** With one open on A1 in one project,
   another's summary says "Agreed." of A1.
