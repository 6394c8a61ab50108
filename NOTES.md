# Notes

## Rules that must always hold
1. No day is excluded twice: merged excludable periods never overlap.
2. No excluded day is lost or made up: the merged periods cover exactly the days that some period on the docket covers.
3. Every day after the start, through the deadline or a later trial day, is either counted or excluded, never both.
4. The counted days through the deadline total exactly the statutory limit, and the deadline is the last of them.
5. While any excludable period is open, or any line is dated after today, the deadline is marked provisional in the report, on the brief line and on the clipboard, and is never presented as final.
6. A continuance without the judge's findings never costs my client a day.
7. A line that can't be understood is never skipped: I get its number and no deadline.
8. What I'm told about the copy is true. The report says that it failed exactly when it was tried and failed, and a run that says that nothing was copied has left the clipboard alone.
9. Warnings, the provisional mark, trial dates and disputes never move the headline's date or the clipboard's. A docket, an as-of day and a limit give the same date on whatever day they're counted.
10. A trial is called late exactly when the days counted through its day exceed the limit, also in each count without disputed periods.
11. A period that falls frees exactly the days that no remaining period covers, so its deadline is never later than the headline's.
12. The brief line gives the same deadline, counts and verdict as the full report.

## Other rules that a user would notice
- The federal Speedy Trial Act, 18 U.S.C. § 3161, applies, with its limit of 70 days.
- The first and last days of every period are both excluded.
- A continuance has a fixed end, so it isn't open, even while it's still running.
- The deadline stays the last counted day, also on a weekend or a holiday, or when a period begins the next day.
- `first appearance: Roe` counts as my client's, with a warning. So does an indictment, an information or an arraignment with text after it, and `arraignment: Roe` excludes its day.
- An event that's dated after the as-of day, which is today unless `--as-of` gives another, is refused. A continuance may run past that day, and a trial may be set for after it.
- Any line that's dated after today makes the deadline provisional, even one that excludes nothing. Only the date that begins the line matters.
- If the time zone can't be read, the command needs `--as-of`, and today is the date in UTC.
- A continuance can't begin before the day of its order. Findings with no visible letter or digit are refused.
- An event's line is read as it looks. No-break and other spaces are plain spaces, invisible characters such as a soft hyphen are dropped, and an accent can be typed either way.
- Two trial orders with the same date are refused even if they agree, or a later order governs. Orders of different dates may name the same trial day.
- A trial on or before the day that the clock starts has 0 days counted, and no row in the ledger.
- An open period is excluded only through the as-of day in the count to a later trial, too.
- The overview's "To the deadline" figures stop at the deadline, even if the ledger runs on to the trial.
- A disputed period falls whole, and nothing else on the docket changes with it. The warnings are about the docket as it stands, and not about the counts without disputed periods.
- A docket has one indictment or information. A superseding one doesn't restart the clock, and a second such line is refused. Retrials, and the limit on transport time in § 3161(h)(1)(F), aren't modeled.
- An undecided motion keeps the deadline provisional even after its 30 days under advisement have run, or if it was filed after the deadline.
- A motion with no `motion submitted` line is excluded for as long as it's pending, with a warning once that's over 30 days.
- A period's length, for the warning on more than 365 days, is as it's listed before merging, with both ends. That includes an open period, and days before the start or after the deadline.
- Warnings of lines that are still to come are first, and then those of long periods, of lines before the first appearance and of continuances within another, each in order of line number. The others follow, and that of a trial date which has passed is last.
- For the warning on a line before the first appearance, only the date that begins the line matters. A line on that same day gets none, and nor does one between the appearance and a later indictment.
- Whether a continuance lies within another goes by its days and its place in the file, and not by the date of its order. A disputed one still stands, so another can lie within it.
- A continuance without findings, a period that begins after the deadline, and a deadline on a weekend each get a warning. Holidays aren't known.
- Counts of days and of warnings take commas, and a line's number doesn't.
- With `--brief` there's no report, so only the message on standard error says how the copy went. The line is the same either way.
- In the brief line and in a refusal of what a docket holds, a control character, a direction mark or a byte that isn't UTF-8 in the docket's name is shown as `�`, so that each docket has just one line.
- A docket that has a control character other than a tab is refused, even in a comment. So is one that isn't UTF-8, whose clock hasn't started, or whose deadline is after the year 9999.
