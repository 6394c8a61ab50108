# Speedy trial clock

Works out the last day on which a defendant can be brought to trial under the federal Speedy Trial Act, 18 U.S.C. § 3161, from a text file of docket events. It shows the deadline, any warnings and a day-by-day ledger in your pager, and copies the deadline to the clipboard. It also checks your trial date, and shows the count without the periods that you dispute. It does the arithmetic: whether a delay is reasonable, or findings are enough, is for you to judge. NOTES.md lists the readings of the law that it follows.

## Running it
    stet build -o tmp/speedy-trial
    tmp/speedy-trial examples/doe.txt --as-of 2026-09-01

The report begins:

    PROVISIONAL deadline: Wednesday, September 23, 2026
    The clock started on 2026-03-09. To the deadline: 70 days counted, 128 excluded.
    As of 2026-09-01: 48 days counted, 22 left.

and the clipboard gets `September 23, 2026 (provisional)`. Once nothing is open or dated after today, it gets just the date. If the copy fails, the report's second line is `The deadline was NOT copied to the clipboard.`

| Option | |
|-|-|
| `--as-of DATE` | Count as of this day, and not today |
| `--limit DAYS` | Use another limit than 70 days |
| `--no-copy` | Leave the clipboard alone |
| `--brief` | Print one line in place of the report, and copy the deadline as YYYY-MM-DD |

The pager is `less`, or what `PAGER` names. On Linux, copying needs `wl-copy`, `xclip` or `xsel`. The exit code is 1 for a docket that can't be counted, 2 for a bad option or file, or a bad time zone without `--as-of`, 3 if the report couldn't be shown, and 141 if a pipe closed before its end. After the report, whole or not, the command says whether the deadline was copied. If only the copy fails, it exits with 0.

When a refused docket, an unreadable file or a bad time zone stops the command, the clipboard may still hold another client's date. So, except under `--no-copy`, standard error ends with `speedy-trial: nothing was copied, so the clipboard is as it was`.

## One line for each client
With `--brief`, the command prints one line, with no pager. It begins with the deadline, so a list sorts by date:

    for docket in *.txt; do speedy-trial "$docket" --brief --no-copy; done | sort

    2024-03-07  poe.txt: the limit was reached 7 days ago; 2 warnings.
    2024-03-17  roe.txt: 2 days counted, 4 left; trial LATE by 2; 1 warning.
    2024-03-18  doe.txt: 2 days counted, 4 left.

After the docket's name come the count from the report's "As of" line, the verdict on any trial date, and the number of warnings if there are any. Run it without `--brief` to read them, or to see the counts without disputed periods. A docket that's refused gets no line, but its usual exit code and message, which begins with its name: `speedy-trial: roe.txt: line 3: …`.

The clipboard gets the deadline as `2024-03-18`. A provisional deadline keeps its mark: its line ends with `(provisional).`, and the clipboard gets `2024-03-18 (provisional)`. The message on whether it was copied goes to standard error, so it stays out of your list.

## The docket
Each line is a date, as YYYY-MM-DD, and an event, as in `2026-03-20 motion filed: suppress`. The lines can be in any order, and those that begin with `#` are comments. [examples/doe.txt](examples/doe.txt) is a whole docket.

| Event | What it does |
|-|-|
| `indictment` or `information` | The clock starts on this day or at the first appearance, whichever is later. The next day is day 1 |
| `first appearance` | |
| `arraignment` | Is an appearance, and its own day is excluded |
| `motion filed: NAME`, `motion decided: NAME` | Excludes those days and the days between. A withdrawn motion is `decided` too |
| `motion submitted: NAME` | The motion is under advisement, and excludes at most 30 more days |
| `competency exam ordered: NAME`, `competency decided: NAME` | Excludes those days and the days between |
| `codefendant delay began: NAME`, `codefendant delay ended: NAME` | The same. A severance ends the delay |
| `continuance through DATE with findings: TEXT` | Excludes the line's day through DATE. If it begins later, write `continuance from DATE through DATE …` |
| `continuance through DATE without findings` | Excludes nothing |
| `trial set for DATE` | Sets the trial date, and excludes nothing |

NAME ties a matter's lines together, so spell it the same on each, capitals included, and give each motion, exam or delay its own. One of each kind can go without a name.

Findings are refused if their letters and digits alone, ignoring capitals, spell just `none`, `no`, `na`, `tbd` or `nofindings`, as `None.`, `N/A` and `(no findings)` do. Write `without findings` instead. Any other words are taken as findings, even `none given`.

An indictment, information, first appearance or arraignment takes no name, and is always your client's. Text after a colon on such a line is ignored, with a warning, so keep a codefendant's appearance in a comment. Text after `without findings:` is ignored too.

A motion, exam or delay that hasn't ended is **open**. It's excluded through the as-of day, or its 30th day under advisement if that's earlier, and the deadline is provisional.

To try a ruling that you expect, enter it and give a later `--as-of`. Each line that's dated after today gets a warning, and makes the deadline provisional.

A period of more than 365 days gets a warning, since a year may be mistyped. It's still excluded, and that warning doesn't make the deadline provisional.

A line that's dated before the earliest first appearance or arraignment gets a warning, unless it's the indictment or information. Its year may be mistyped, or you may have left out an earlier appearance. The line is still taken as it's dated, and that warning doesn't make the deadline provisional. A missing appearance with no line before the arraignment, or a wrong year on the indictment or an appearance, may go unnoticed.

A later line never changes an earlier continuance. To shorten, undo or dispute one, edit its own line. A continuance, with or without findings, whose days all lie within one other continuance with findings gets a warning, which names the first such line in the file. They may share a first or last day, and of two with findings and the same days, only the later line gets it. A partial overlap gets no warning. The warning changes no count, and doesn't make the deadline provisional.

## The trial date
Enter each order that sets the trial, as in `2024-03-05 trial set for 2024-03-15`. Text after a colon is ignored. The latest dated order governs, wherever it is in the file, and the trial may be after the as-of day. A trial before its own order is refused, and so is the later line of two orders with the same date.

The days after the start that aren't excluded are counted through the trial day, and the trial is late if they exceed the limit. So a trial after the deadline is in time if every day since the deadline is excluded. Under the "As of" line is a line like one of these:

    Trial is set for 2024-03-15, with 9 days counted: LATE by 3.
    Trial is set for 2024-03-05, with 1 day counted: in time, 5 to spare.

The trial's row in the ledger is marked `<- trial`. If it's after the deadline, the ledger runs on to it, and so do the merged periods' "days excluded". A trial date that's before the as-of day gets a warning.

## Disputed periods
To mark a period that you object to, write `disputed` after its line's date, as in `2024-03-06 disputed motion filed: detain`. It's allowed on `motion filed`, `competency exam ordered`, `codefendant delay began` and a continuance with findings, and refused on any other line.

The period is still excluded, since the court hasn't agreed with you, and is labeled `(disputed)`. The report gives the count without each such period alone and, if there are several, without them all:

    If disputed periods fall
      Line 3: deadline 2024-03-12, trial in time, 0 to spare.
      Line 4: deadline 2024-03-11, trial LATE by 1.
      All: deadline 2024-03-08, trial LATE by 4.

A day that any remaining period covers stays excluded, so an objection may be worth nothing. Without a trial date, each line stops after the deadline. When the headline is provisional, these lines and the trial's say `(provisional)` too. Neither a trial date nor a dispute moves the headline's date or the clipboard's.

## What's proved
The proofs are about the count. What each line of the docket means is only tested, and so is most of the text that you read: see "Only tested" below. The proofs don't rule out a crash.

**Reading the docket**
- No line is skipped. Each one that isn't blank or a comment becomes one event, or the docket is refused at the first line that can't be understood.
- A line that's understood is refused, by its number, for just these faults, and a docket that has one never gets a deadline:
  - It's dated after the as-of day.
  - It repeats an event that can only happen once, or is a second trial order of the same date.
  - It submits or ends a matter that hasn't begun by then, or ends a motion before it was submitted.
- Otherwise the count gives a deadline, unless the clock hasn't started or the limit isn't reached by the end of the year 9999.

**The count**
- The clock starts on the first day by which there has been both an indictment and an appearance.
- The merged periods never overlap, and cover exactly the days that some event excludes.
- Each day after the start, through the deadline or a later trial, is either counted or excluded, never both. The counted days through the deadline total exactly the limit, and the deadline is the last of them.
- A continuance that's entered as `without findings` excludes nothing.
- For the same as-of day and limit, none of these moves the deadline's date: such a continuance, a trial order, the word `disputed`, the order of the lines, or the day on which you run the command.
- The deadline is provisional exactly when something is open or a line is dated after today, whatever `--as-of` says.
- A warning is raised for each open matter, each line that's dated after today, each period of more than 365 days, and a trial date that's before the as-of day.
- So is one for each line but the indictment that's dated before the earliest appearance, and for each continuance that lies within another with findings. That other is the first such in the file.

**The trial and disputed periods**
- The trial date is that of the latest dated order. The days counted to it are those after the start, through the trial day, that no event excludes.
- Each disputed period gets a count without it. If there are two or more, there's also a count without them all.
- Such a count follows the same rules as the headline's, and excludes exactly the days that some remaining event excludes. Its deadline is never later than the headline's, and it never counts fewer days to the trial.
- A verdict is `LATE` if the days counted exceed the limit, and `in time` if they don't.
- When the headline is provisional, the trial's line and each count without disputed periods are marked `(provisional)`.

**What you get**
- The report or the brief line, and whatever is copied, come from one count: that of the file you named, with your limit and as-of day.
- The report begins with its headline, which has the deadline and rightly says `PROVISIONAL` or `Final`. The mark in the ledger, `<- PROVISIONAL deadline` or `<- deadline`, agrees with it.
- With `--brief`, no pager is started. The line begins with the report's deadline, has the same "As of" count and trial verdict as the report, and ends with `(provisional).` if the deadline is provisional.
- A final deadline is copied alone, in words or, with `--brief`, as YYYY-MM-DD. A provisional one is copied with `(provisional)` at its end.
- Every refusal of what a docket holds has a message that begins with the docket's name. Printing it, and how an odd name is shown, are only tested.
- A run that succeeds has tried to copy the deadline, except under `--no-copy`, which never does.
- The line under the headline says that the deadline was NOT copied exactly when the copy was tried and failed. There's also a closing message on the copy, even if the report fails.
- A run with good options that stops before the copy says that nothing was copied, except under `--no-copy`. A run that prints that message has left the clipboard alone.

**Checked on every run:** the file is UTF-8, a trial isn't before its order, only the four kinds of line are disputed, a continuance doesn't end before it begins, its findings have a visible letter or digit and aren't one of the five refused words, and the limit is at least 1.

**Only tested**
- What goes in: which lines can be understood and what they mean, reading the options, the usual limit of 70 days, and finding today's date.
- The figures that you read: the days counted and left in the "As of" count, the number in `LATE by 3` or `5 to spare`, the other totals of days, and the writing out of every date, including the deadline's.
- The rest of the report: that it prints each warning, ledger row, trial line and count without disputed periods, in order and with the right dates and verdicts, and that nothing else in it calls a provisional deadline final.
- The warnings' wording, order and line numbers, the warnings that aren't named above, and that none is raised without cause.
- The rest of the brief line: the docket's name, the number of warnings, and that a final deadline has no mark.
- The command itself: its messages and exit codes, that it adds no refusal of its own to a docket that it has read, that a closed pipe doesn't cut off the message on the copy, and getting the text to the pager and the clipboard (with stand-ins for both).

**How it's tested**
- On generated dockets, the report and the clipboard are compared with a separate, slow count. The count without a disputed period is compared with the slow count of a docket that never had it. The brief line is compared with both the slow count and the report.
- A fault that's planted in a generated docket has to give its line and no deadline. Each form of line is also tried with a character or a word lost or added at each place before its colon, and with spaces, accents and invisible characters that don't change how it looks.
- The warnings of continuances within another are compared with a search of every pair, day by day, and those of lines before the first appearance are tried with either appearance left out. Each kind of refusal is tried with odd names, and with and without `--brief` and `--no-copy`.
- The five words that aren't findings are tried in generated capitals and punctuation, and with a letter or digit added.
- Each date from 1970 through 2100 is compared with a calendar that's kept by hand.
