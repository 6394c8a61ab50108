# Speedy trial clock

This command works out the last day on which a defendant can be brought to trial under the federal Speedy Trial Act, 18 U.S.C. § 3161. It's for a defense lawyer who keeps each client's docket as a text file of dated events. It shows the deadline, any warnings and a day-by-day ledger, and copies the deadline to the clipboard. It also checks your trial date, and counts again without the periods that you dispute.

Read [Limits](#limits) before you rely on a date. [NOTES.md](NOTES.md) has the finer rules.

## Running it
This docket is in [examples/doe.txt](examples/doe.txt):

    # United States v. Doe
    2026-03-02 indictment
    2026-03-09 arraignment
    2026-03-20 motion filed: suppress
    2026-04-10 motion submitted: suppress
    2026-05-22 motion decided: suppress
    2026-05-01 continuance through 2026-06-01 with findings: new counsel needs time to prepare
    2026-06-10 competency exam ordered
    2026-07-15 competency decided
    2026-07-06 codefendant delay began: Roe in hospital
    2026-07-24 codefendant delay ended: Roe in hospital
    2026-08-03 continuance through 2026-08-14 without findings
    2026-08-24 motion filed: dismiss count 2

From the project's folder, build the command and count that docket:

    stet build -o tmp/speedy-trial
    tmp/speedy-trial examples/doe.txt --as-of 2026-09-01

The report opens in your pager, and begins like this:

    PROVISIONAL deadline: Wednesday, September 23, 2026
    The clock started on 2026-03-09. To the deadline: 70 days counted, 128 excluded.
    As of 2026-09-01: 48 days counted, 22 left.

The deadline is provisional because the last motion is undecided, so the clipboard gets `September 23, 2026 (provisional)`. Once nothing is open or dated after today, the deadline is final and the clipboard gets just the date.

| Option | What it does |
|-|-|
| `--as-of DATE` | Counts as of this day, and not today. |
| `--limit DAYS` | Uses another limit than 70 days. |
| `--no-copy` | Leaves the clipboard alone. |
| `--brief` | Prints one line in place of the report, and copies the deadline as YYYY-MM-DD. |

The pager is `less`, or what `PAGER` names. On Linux, copying needs `wl-copy`, `xclip` or `xsel`.

Unless you give `--no-copy`, the command says on standard error whether it copied the deadline, since the clipboard may still hold another client's date. It does so after the report, whole or not. If the copy failed, the report's second line says so too. If a refused docket, an unreadable file or a bad time zone stops the command, it ends with `speedy-trial: nothing was copied, so the clipboard is as it was`.

The exit code is 0 once the report is shown, even if the copy failed. It's 1 for a docket that can't be counted, and 2 for a bad option, a file that's unreadable or isn't UTF-8, or a bad time zone without `--as-of`. It's 3 if the report couldn't be shown, and 141 if a pipe closed before its end.

## Writing a docket
Each line is a date, as YYYY-MM-DD, and an event. The lines can be in any order, and those that begin with `#` are comments. If a line is at fault, you get no deadline, and a message that begins with the docket's name and the line's number.

| Event | What it does |
|-|-|
| `indictment` or `information`, and `first appearance` | The clock starts on the later of the two. The next day is day 1. |
| `arraignment` | It's an appearance, and its own day is excluded. |
| `motion filed: NAME`, `motion decided: NAME` | Those days and the days between are excluded. A withdrawn motion is `decided` too. |
| `motion submitted: NAME` | The motion is under advisement, and excludes at most 30 more days. |
| `competency exam ordered: NAME`, `competency decided: NAME` | Those days and the days between are excluded. |
| `codefendant delay began: NAME`, `codefendant delay ended: NAME` | Those days and the days between are excluded. A severance ends the delay. |
| `continuance through DATE with findings: TEXT` | The line's day through DATE is excluded. If it begins later, write `continuance from DATE through DATE …`. |
| `continuance through DATE without findings` | Nothing is excluded, and any text after a colon is ignored. |
| `trial set for DATE` | It sets the trial date. Nothing is excluded, and any text after a colon is ignored. |

NAME ties a matter's lines together, so spell it the same on each, capitals included, and give each motion, exam or delay its own. One of each kind can go without a name.

A motion, exam or delay that hasn't ended is **open**. It's excluded through the as-of day, or its 30th day under advisement if that's earlier, and the deadline is provisional.

An event that's dated after the as-of day is refused. To try a ruling that you expect, enter it and give a later `--as-of`. Each line that's dated after today gets a warning, and makes the deadline provisional.

Three warnings point out likely slips. They change no count, and don't make the deadline provisional.
- A period of more than 365 days may have a mistyped year.
- So may any line but the indictment or information that's dated before your client's earliest appearance. Or you may have left out an earlier appearance.
- A continuance that lies within another with findings may have been meant to change it. A later line never does that, so to shorten, undo or dispute a continuance, edit its own line.

## The trial date and disputed periods
Enter each order that sets the trial. The latest dated order governs, wherever it is in the file. To mark a period that you object to, write `disputed` after the date of the line that begins it. That's allowed on a motion, an exam, a codefendant's delay and a continuance with findings, and refused on any other line. [examples/roe.txt](examples/roe.txt) has a trial date and two disputes:

    # United States v. Roe
    2026-06-01 indictment
    2026-06-01 first appearance
    2026-06-15 disputed continuance through 2026-07-06 with findings: crowded calendar
    2026-07-01 disputed motion filed: detain
    2026-07-10 motion decided: detain
    2026-07-10 trial set for 2026-09-02

Count it in the same way:

    tmp/speedy-trial examples/roe.txt --as-of 2026-09-01

Its report begins like this:

    Final deadline on this docket: Saturday, September 5, 2026
    The clock started on 2026-06-01. To the deadline: 70 days counted, 26 excluded.
    As of 2026-09-01: 66 days counted, 4 left.
    Trial is set for 2026-09-02, with 67 days counted: in time, 3 to spare.

    Warnings
      The deadline is on a weekend, and hasn't been moved. See Fed. R. Crim. P. 45(a).

    If disputed periods fall
      Line 4: deadline 2026-08-20, trial LATE by 13.
      Line 5: deadline 2026-09-01, trial LATE by 1.
      All: deadline 2026-08-10, trial LATE by 23.

The trial is late if the days counted through its day exceed the limit. So a trial after the deadline is in time if every day since the deadline is excluded. A trial date that's before the as-of day gets a warning.

A disputed period is still excluded, since the court hasn't agreed with you. The report gives the count without each such period alone and, if there are several, without them all. A day that any remaining period covers stays excluded, so an objection may be worth nothing. When the deadline is provisional, these lines and the trial's say `(provisional)` too.

## One line for each client
With `--brief`, the command prints one line, with no pager. The line begins with the deadline, so a list sorts by date. This loop counts the two dockets above and [examples/poe.txt](examples/poe.txt):

    for docket in examples/*.txt; do tmp/speedy-trial "$docket" --as-of 2026-09-01 --brief --no-copy; done | sort

It prints this list:

    2026-08-24  examples/poe.txt: the limit was reached 8 days ago; 1 warning.
    2026-09-05  examples/roe.txt: 66 days counted, 4 left; trial in time, 3 to spare; 1 warning.
    2026-09-23  examples/doe.txt: 48 days counted, 22 left; 3 warnings (provisional).

Run a docket without `--brief` to read its warnings, or to see the counts without disputed periods. A docket that's refused gets no line, only its message on standard error.

## Limits
The command does the arithmetic. Whether a delay is reasonable, or findings are enough, is for you to judge.

**Some of the law is left out.**
- Holidays aren't known. A deadline on a weekend gets a warning, one on a holiday doesn't, and neither is moved.
- Transport to a competency exam isn't capped as in § 3161(h)(1)(F), so all the time from the order to the decision is excluded.
- Retrials and reindictment aren't modeled. A docket has one indictment or information, a second is refused, and a superseding one doesn't restart the clock.

**Some lines don't do what they seem to.**
- Findings such as `none made` still exclude their days, with no warning. The only words that are refused are `none`, `no`, `N/A`, `TBD` and `no findings`, in any capitals or punctuation. If the judge made none, write `without findings`.
- `trial set for DATE: vacated` leaves the date standing, with no warning.
- `(disputed)` at a line's end disputes nothing. The word has to come straight after the date.
- An indictment, information, first appearance or arraignment is always your client's, even `arraignment: Roe`. The text after its colon is ignored, with a warning, so keep a codefendant's appearance in a comment.

**Some slips aren't caught, or are hard to see.**
- A wrong year on the indictment or an appearance may go unnoticed. So may a missing first appearance, if no other line is dated before the arraignment.
- A motion with no `motion submitted` line is excluded for as long as it's pending, with a warning once that's over 30 days.
- A pasted direction mark, or a comment that's indented with a no-break space, gets the docket refused. You can't see either, so retype the line that the message names.

## What's proved, and what's only tested
What's proved holds for every docket, but doesn't rule out a crash. What's only tested was tried on examples and generated inputs, such as dockets whose reports are compared with a separate, slow count. `stet prove` checks the proofs, and `stet test --scripts` runs the tests.

| Subject | Proved | Only tested |
|-|-|-|
| Reading the docket | No line is skipped. A docket gets no deadline if a line can't be understood, is after the as-of day, repeats what can only happen once, or submits or ends a matter out of order. | Which lines can be understood and what they mean is only tested, as are the options and finding today's date. |
| The count | The clock starts once there's an indictment and an appearance. Merged periods never overlap, and cover exactly the days that some event excludes. Each day is counted or excluded, never both, and the deadline is the day on which the limit is reached. A continuance `without findings` never moves it. | The usual limit of 70 days, the printed totals and ledger rows, and the writing out of every date are only tested. |
| The provisional mark | The deadline is provisional exactly when something is open or a line is dated after today. It's then marked in the headline, the ledger, the brief line and the clipboard's text. | It's only tested that nothing else in the report calls it final. |
| The trial and disputes | The latest order governs, and the verdict is `LATE` exactly when the days counted exceed the limit. A period that falls frees only the days that nothing else covers, and never gives a later deadline. Neither a trial date nor a dispute moves the headline's date. | The number in `LATE by 13` or `3 to spare`, and printing the counts without disputed periods, are only tested. |
| Warnings | One is raised for each open matter, each line after today, each of the three likely slips, and a trial date that has passed. | The other warnings are only tested. So are the wording, order and printing of them all, and that none is raised without cause. |
| What's shown and copied | The report or the brief line, and whatever is copied, come from one count of the file that you named. The report says that the copy failed exactly when it did. A run that says that nothing was copied has left the clipboard alone. | The rest of the messages, the exit codes, and reaching the pager and the clipboard are only tested, with stand-ins for both. |
