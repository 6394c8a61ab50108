# Notes

## Rules that must always hold
1. No day is excluded twice: merged excludable periods never overlap.
2. No excluded day is lost or made up: the merged periods cover exactly the days that some period on the docket covers.
3. Every day after the start, through the deadline or a later trial day, is either counted or excluded, never both.
4. The counted days through the deadline total exactly the statutory limit, and the deadline is the last of them.
5. While any excludable period is open, or any line is dated after today, the deadline is marked provisional in the report, on the brief line and on the clipboard, and is never presented as final.
6. A continuance without the judge's findings never costs my client a day.
7. A line that can't be understood is never skipped: I get its number and no deadline.
8. What I'm told about the copy is true. The report says that it failed exactly when it was tried and failed, and a run that says that nothing was copied has left the clipboard alone.
9. Warnings, the provisional mark, trial dates and disputes never move the headline's date or the clipboard's. A docket, an as-of day and a limit give the same date on whatever day they're counted.
10. A trial is called late exactly when the days counted through its day exceed the limit, also in each count without disputed periods.
11. A period that falls frees exactly the days that no remaining period covers, so its deadline is never later than the headline's.
12. The brief line gives the same deadline, counts and verdict as the full report.

## Other rules that a user would notice
### Reading the docket
- An event's line is read as it looks. No-break and other spaces are plain spaces, invisible characters such as a soft hyphen are dropped, and an accent can be typed either way.
- A docket that has a control character other than a tab is refused, even in a comment. So is one whose clock hasn't started, or whose deadline is after the year 9999.
- A matter can't be submitted or end before it begins, and a motion can't be decided before it's submitted.
- A continuance can't begin before the day of its order, or end before it begins. Findings with no visible letter or digit are refused.
- A trial can't be before its order. Of two trial orders with the same date, the later line is refused, even if they agree or a later order governs. Orders of different dates may name the same trial day.
- A line is after today, after the as-of day or before the first appearance only by the date that begins it. So a continuance may run past the as-of day, and a trial may be set for after it.
- If the time zone can't be read and `--as-of` is given, today is the date in UTC.

### The count
- A continuance has a fixed end, so it isn't open, even while it's still running.
- The deadline is the last counted day, even when a period begins the next day.
- An undecided motion keeps the deadline provisional even after its 30 days under advisement have run, or if it was filed after the deadline.
- A trial on or before the day that the clock starts has 0 days counted, and no row in the ledger.
- A disputed period falls whole and alone. The warnings are about the docket as it stands.

### Warnings
- A continuance without findings, a period that begins after the deadline, and a motion whose 30 days under advisement have run out each get a warning.
- Warnings come in these groups, each in order of line number: lines still to come; long periods; lines before the first appearance; continuances within another; open periods; long advisements and periods after the deadline; missing findings and ignored text; a deadline on a weekend; and a trial date that has passed.
- A period's length, for the warning on more than 365 days, is as it's listed before merging, with both ends. That includes an open period, and days before the start or after the deadline.
- A line on the day of the first appearance isn't before it, and nor is one between the appearance and a later indictment.
- A continuance, with or without findings, lies within another with findings if all its days do, whatever the dates of their orders and even if that other is disputed. They may share a first or last day, but a partial overlap gets no warning. Of two with findings and the same days, only the later line gets it. The warning names the first such other in the file.

### What's printed
- The trial's row in the ledger is marked `<- trial`. If it's after the deadline, the ledger and the merged periods' "days excluded" run on to it, while the "To the deadline" figures stop at the deadline.
- A disputed period is labeled `(disputed)`. Without a trial date, each count without disputed periods gives just its deadline.
- Counts of days and of warnings take commas, and a line's number doesn't.
- With `--brief`, only the message on standard error says how the copy went.
- In the brief line and in a refusal of what a docket holds, a control character, a direction mark or a byte that isn't UTF-8 in the docket's name is shown as `�`, so that each docket has just one line.
