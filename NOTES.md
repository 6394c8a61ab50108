# Notes

## Open questions about the spec
There are none.

## Rules that must always hold
1. No day is excluded twice: merged excludable periods never overlap.
2. No excluded day is lost or made up: the merged periods cover exactly the days that some period on the docket covers.
3. Every day after the start, through the deadline, is either counted or excluded, never both.
4. The counted days total exactly the statutory limit, and the deadline is the last of them.
5. While any excludable period is open, the deadline is marked provisional, on the screen and on the clipboard, and is never presented as final.
6. A continuance without the judge's findings never costs my client a day.
7. A line that can't be understood is never skipped: I get its number and no deadline.
8. A deadline from a docket with a line dated after today is never presented as final, on the screen or the clipboard.
9. The report says that the copy failed exactly when it was tried and failed.
10. Warnings and the provisional mark never move the deadline: a docket, an as-of day and a limit give the same date on whatever day they're counted.

## Other rules that a user would notice
- The federal Speedy Trial Act, 18 U.S.C. § 3161, applies, with its limit of 70 days.
- The first and last days of every period are both excluded.
- A continuance has a fixed end, so it isn't open, even while it's still running.
- The deadline stays the last counted day, also on a weekend or a holiday, or when a period begins the next day.
- `first appearance: Roe` counts as my client's, with a warning. So does an indictment, an information or an arraignment with text after it, and `arraignment: Roe` excludes its day.
- An event that's dated after the as-of day, which is today unless `--as-of` gives another, is refused. A continuance may run past that day.
- Any line that's dated after today makes the deadline provisional, even one that excludes nothing. Only the date that begins the line matters.
- If the time zone can't be read, the command needs `--as-of`, and today is the date in UTC.
- A continuance can't begin before the day of its order. Findings with no visible letter or digit are refused.
- An event's line is read as it looks. No-break and other spaces are plain spaces, invisible characters such as a soft hyphen are dropped, and an accent can be typed either way.
- A docket has one indictment or information. A superseding one doesn't restart the clock, and a second such line is refused. Retrials, and the limit on transport time in § 3161(h)(1)(F), aren't modeled.
- An undecided motion keeps the deadline provisional even after its 30 days under advisement have run, or if it was filed after the deadline.
- A motion with no `motion submitted` line is excluded for as long as it's pending, with a warning once that's over 30 days.
- A period's length, for the warning on more than 365 days, is as it's listed before merging, with both ends. That includes an open period, and days before the start or after the deadline.
- Warnings of lines that are still to come are first, and then those of long periods, each in order of line number. The others follow.
- A continuance without findings, a period that begins after the deadline, and a deadline on a weekend each get a warning. Holidays aren't known.
- A docket that has a control character other than a tab is refused, even in a comment. So is one that isn't UTF-8, whose clock hasn't started, or whose deadline is after the year 9999.
