# Reviews

## 2027-01-07, a second review, of commit 97ab648
**No bug found.** The program is the same as in the review below, so this one looks where that didn't.

### What was tried, on the built program and a release
- 2,000 random dockets against a whole report that was written apart from the program. Every byte agreed, and so did the brief line. That adds the wording, order and number of all the warnings, the labels, the list of periods and the merged list, and dates around 1900, 1970 and 2100.
- On a terminal: Ctrl-C, Ctrl-Z and closing the window during the pager, `| less`, `| sort` and a background run. A stand-in clipboard that holds the date only while it runs, as `xclip` does, lived through them all. No real clipboard was at hand.
- Closed or full standard streams, an empty environment, a `while read` loop, the output added to its own docket, options that are repeated or misspelled, and dockets named `-a.txt` or `--help`.
- Lines that contradict each other, a wrong year that makes no long period, two clients in one file, and look-alikes of `none`.
- Large things together: 1,000 motions, 50 of them disputed, with a trial or a continuance in the year 9026, and 1,000 that are all open and disputed. Each took under 4 seconds.

### For the owner to decide
These are besides the seven below. None breaks a rule, but each could hurt. The worst is first. Unless it says otherwise, a docket has an indictment and a first appearance on 2026-03-02.

1. **Last year's date on a trial order can turn a late trial into one that's in time.** Take a start on 2026-12-01 and `2026-12-02 trial set for 2027-02-01`. Then `2026-01-05 trial set for 2027-03-15`, with 2026 typed for 2027, gives `in time, 8 to spare` in place of `LATE by 34`. The new order is taken as the older one, and nothing in the report mentions it. A motion that's filed on 2026-01-04 and decided on 01-06, by the same slip, gives a final February 9 in place of February 12. Neither gets a warning. Should a line that's dated before both the indictment and the first appearance get one?
2. **A later order can't shorten or undo a continuance.** Take `2026-03-04 continuance through 2026-08-31 with findings: complex case`. Adding `2026-03-20 continuance through 2026-04-30 with findings: shortened` leaves a final November 8, where the shorter period gives July 8, and no warning is about the two. Adding a continuance again as `without findings` gets the warning that "it excludes nothing", while the first line still excludes those days. Adding it again as `disputed` shows the objection as worth nothing. You have to edit the first line, and README.md doesn't say so. Should a continuance that lies within another get a warning?
3. **A refused docket leaves the last client's date on the clipboard.** Run one client's docket, and then another's that's refused. The message gives the line at fault, but doesn't say that nothing was copied, and a paste gives the first client's date. Should a refusal say so, as a failed copy does?
4. **`disputed` at the end of a line is taken as text.** `2026-03-04 continuance through 2026-04-30 with findings: x (disputed)` is listed with `(disputed)` at its end, but gets no count without it, and no warning. Should it get one?

## 2027-01-07, of commit 6719674
**No bug found.**

### What was tried, on the built program
- 3,000 random dockets against a count written apart from the program, with ties, lines in any order, periods at the edges of 30 and 365 days, open matters, lines after today, trial orders and disputes. The overview, the disputed counts, each ledger row's date, count and marks, and the brief line all agreed. So did the warnings of lines to come, long periods and a passed trial date.
- Odd text: byte order marks, CR LF, UTF-16, invisible characters, malformed dates, the year 0, names that look like keywords, a line or a docket twice, a line cut short, and a report read as a docket.
- Odd files and settings: links, pipes, names with a line break or a bad byte, extreme options, and a dozen time zones.
- `less`, `more`, and pagers that fail or quit early, on a terminal. Stand-in clipboards that fail, hang or stay running. No real clipboard was at hand.
- 200,000 motions, 10,000 disputed ones, a trial or a continuance in the year 9026, and a line of 12 MB. Each took under 3 seconds.

### For the owner to decide
None of these breaks a rule, and most are deliberate, but each could hurt. The worst is first. Unless it says otherwise, a docket has an indictment and a first appearance on 2026-03-02, which alone give May 11, 2026.

1. **Other words for "no findings" still cost your client days.** `2026-03-04 continuance through 2026-04-30 with findings: none made` gives a final July 8, 58 days later, with no warning. So do `no findings made`, `None stated`, `pending`, `n/a (see ECF 12)` and `none # check transcript`. Should such findings get a warning?
2. **A missing or mistyped start passes in silence.** With an indictment on 2026-03-02, a bail motion on 03-04, decided on 03-05, an arraignment on 04-20 and no `first appearance` line, the deadline is a final June 29, with no warning. And an indictment of `2025-03-09`, for 2026, with a first appearance on 2026-03-02, gives a final May 11 in place of May 18. Should a start that rests on an arraignment alone, or a long gap before the start, get a warning?
3. **Slow transport to a competency exam is all excluded.** An exam that's ordered on 2026-03-04 and decided on 12-04 excludes 276 days, with no warning. There's no way to enter transport time, of which § 3161(h)(1)(F) presumes more than 10 days unreasonable. Should a long exam get a warning?
4. **A refused docket drops out of the Monday list, and isn't named.** README.md's loop prints just `speedy-trial: line 3: there's no "motion filed" line for motion "bail"`, so you have to work out which client is missing. The ticket asks for the same message as without `--brief`. Should the message name the docket?
5. **A trial date can't be vacated.** `2026-03-04 trial set for 2026-05-01: vacated`, as of 04-01, gives `in time, 10 to spare`, with no warning that `vacated` was ignored. An event that's run into the same line, after the colon, is lost in the same way. Should that text get a warning, as it does on an arraignment?
6. **A holiday gets no warning, though a weekend does.** A start on 2026-03-16 gives a final May 25, which is Memorial Day. A motion to dismiss that rests on that date may be a day early.
7. **Pasted text can be refused for a reason that you can't see.** A left-to-right mark (U+200E) on an event's line is refused as "a control character", though NOTES.md says that invisible characters are dropped. A comment that's indented with a no-break space gets `"#" isn't a date`. Both give the line's number and no deadline.
