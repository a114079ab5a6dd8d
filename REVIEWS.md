# Reviews

The owner has since settled some of the gaps below, and README.md and NOTES.md say what holds now.

- Put right: 1, 4, 8, 11, and the hyphens and apostrophes in 3.
- Left as they are, by the owner's decision: 6 and 10.
- Still waiting: 2, the rest of 3, 5, 7, 9, 12, 13 and 14.

## 2027-01-07, after archiving was added

**No bug found.**

Tried, on the built command:

- 1,000 random histories, some 31,000 entries, with late dates, parts of areas, voids and archiving.
  Nothing panicked, no refusal changed the file, and archiving never changed a summary. No summary had
  confidential text, unanswered ground matched the deadline rows, and voiding the newest entry put the
  reports back as they were.
- Files that were empty, cut short, doubled or linked, the record piped into itself, a full or closed
  output, and 40 commands at once, half of them archiving one project.
- Missing and repeated options, extreme numbers, dates and depths, time zones, another project's entry
  numbers, text that isn't UTF-8 or imitates a report, and 129,000 odd labels saved and loaded again.
- 2,000 plots with 1,200 answers or 150 revisions, and 2,000 areas with 500 matters. The slowest
  command took four seconds.

### For the owner to decide

Each of these was seen, and follows README.md or NOTES.md, but could hurt someone. The worst is first.
Periods are 30, 14, 60 and 2 days, dates are in 2026 unless a year is given, and entry numbers are in
brackets.

1. **A new discovery in an archived project is on neither everyday list.** Submit `Pad=A1@1m` [3],
   agree, archive, and raise a discovery on Pad on 2027-01-02. On 2027-01-07 the response is three days
   overdue, but `deadlines` says "No deadlines are running.", and `status` has no row. The discovery's
   receipt doesn't say that the project is archived. Should it be listed, or the receipt warn?
2. **The summary can say "Agreed." when the tribe's last word was an objection.** Submit `Pad=A1@1m` on
   10-01 [3] and again on 10-05 [4]. Agree to 4 on 10-10, object to 3 on 10-20 [6], and close 6. Pad is
   "Agreed.", as of 10-10. Rule 8 counts an agreement to later plans as agreeing again, even one that
   came before the objection. Should it have to come after?
3. **Ground can get out from under an open stop, with no warning.** In each case the summary says
   "Agreed." once the new plans are agreed, though it still lists the matter at its end.
   - Raise a discovery with `--plots A-1`, and resubmit the plot as `A‑1`, with a non-breaking hyphen
     (U+2011), as pasted from a letter. It looks the same, but it's another plot. So is one with an
     en dash, or a curly apostrophe for a straight one.
   - Raise a discovery on `North Pad`, on A1. Submit `North  Pad=A2@1m`, with two spaces. That's a new
     area, and it's free.
   - Stop `Pad`, on A1. Submit `Site=A1,A2@1m --withdraw Pad`, and then `Site=A2@1m`. Site is free.
   - Submit `Pad=A1@1m` [3] and `Pad=A1,A2@1m` [4], and raise a discovery on Pad [5]. Voiding 4 needs no
     `--release`, since no area is left with A2. Then `Road=A2@1m` is free. If Road was there first,
     the void is refused, but closing 5, voiding 4 and voiding the close frees it all the same.
4. **An older extension that's logged late replaces a newer one.** Raise a survey on 10-02 [4].
   Reschedule it to 2027-03-01 with `--on 2026-12-20`, and then to 12-25 with `--on 2026-11-20`. It's
   overdue, and the summary tells the agency "due from the agency by 2026-12-25". Plans and answers are
   refused in that order. A submission's new due date can even be dated before the submission.
5. **New periods apply to older paperwork.** Change the review period from 30 days to 45 on 2027-01-05,
   and then log plans that arrived on 12-01. They're due 2027-01-15, and not overdue since 12-31.
6. **An abandoned project stays in `deadlines` once it's archived,** though the ticket leaves it out.
   Submit `Pad=A1@1m` on 2020-10-01, and archive. Its row says "OVERDUE 2,259 days" until Pad is
   withdrawn, which changes the summary. This is the first open question in NOTES.md.
7. **A discovery doesn't reach another project on the same plot.** With one open on A1 in one project,
   another's summary says "Agreed." of A1.

## 2027-01-07, a second look, where the first didn't go

**No bug found.**

Tried:

- Records written by five earlier builds, 400 random histories from each. All of them open. Those from
  the builds just before archiving, and just before answers to part of an area, give the same receipts,
  refusals and reports as now, word for word. Older ones, with labels that now merge, can be added to.
- 6,000 sets of paperwork, each logged by date and then in shuffled orders. The order mattered in 28,
  in the two ways that NOTES.md gives: a matter held more plots, or an agreement was taken back (gap 8).
- The library from another project: empty lists, each kind of scope with each kind of limit, years 0
  and 9999, and extreme numbers. Each entry that was accepted was saved and loaded again, and each
  refusal left the record as it was.
- Slips at the shell, such as a missing value before `--confidential`, a space in a list of plots, or
  a project called `help`. Also a closed standard input, a save that fails or is killed partway, and a
  record with Windows line ends.
- 2,000 plots answered one at a time, 200 new due dates in one project, and 5,000 areas (gap 14).

### For the owner to decide

These are in addition to the seven above, and use the same periods and dates. Each was seen, and none
goes against README.md or NOTES.md. The worst is first.

8. **The same letters give "Agreed." or not, by the order in which they're logged.** Submit
   `Pad=A1,A2@1m` on 10-01 [3], agree on 10-05, and send the same plans on 10-08 [5]. Object to A2 in 3
   on 10-10, and to all of 5 on 10-20. Close both, and submit `Pad=A1@1m` on 11-01. Pad is "Agreed.", as
   of 10-05, with no deadline, though the tribe objected to A1 on 10-20. Log the two objections the
   other way round, and it's under review, due 12-01. So objecting to A2 first weakens the second
   objection. Should an objection take back agreements plot by plot?
9. **An objection doesn't reach the same ground under another name.** Submit `Pad=A1@1m` on 10-01, and
   agree. Submit `Road=A1@1m` on 10-15, object on 10-20, and close the objection. The summary says
   "Agreed." of Pad, and lists the very same ground as objected to under Road. Rule 8 speaks of ground,
   but each area is judged separately.
10. **A range of plots is taken as one new plot, and escapes a stop.** With a discovery open on A1 and
    A2, submit `Pad=A1-A3@1m`, and agree. Pad is "Agreed.", on "A1-A3". So is `A1 A2` or `A1;A2`. The
    receipt reads as if the list was understood. Should it count the plots, or say which are new?
11. **A later, narrower agreement changes nothing but a date, with no warning.** Agree to all of
    `Pad=A1,A2@2m` on 10-10, and then with `--except A2 --to 1m` on 10-20. The receipt says "except plot
    A2, to 1 m", but all of Pad is still "Agreed.", to 2 m. Agreements are meant to add up, but staff
    who are correcting the first one aren't told to void it.
12. **Correcting older plans loses their deadline.** Submit `Pad=A1@10m` on 10-01 [3], a slip for 1 m,
    and `Pad=A1@2m` on 11-01 [4]. Voiding 3 is accepted, but logging it again with its own date is
    refused. The top metre is now due 12-01, and not 10-31. Putting it right means voiding 4 too, with
    whatever depends on it, and logging it all again.
13. **A withdrawn area stops being called withdrawn.** Withdraw Pad, and raise a request for information
    with `--all`. The summary says of Pad "A request for information is open. The area is not cleared.",
    and `status` counts it as "information needed". Neither says that it was withdrawn.
14. **Open matters that name very many areas slow the reports.** Take a line of 1,000 areas that's
    rerouted four times under new names, with an objection and a survey request left open on each route.
    Its summary takes 9 seconds, or 50 if the names have accents, and the everyday `status` half that.
    With 300 areas to a route, the summary takes one second, or four.
