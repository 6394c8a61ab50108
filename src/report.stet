// The full report: the deadline first, and then how it was reached.
import ./calendar { iso }
import ./disputes { Objection }
import ./ledger { Row }
import ./periods { Period }
import ./statute { Exclusion }
import ./trial_clock { Deadline, TrialClock }
import ./warnings
import ./wording { days, progress, provisional_mark, timeliness }

// The ledger is passed on in pieces, so that a pager can show the top of a long one at once.
pub fn write<E>(clock: TrialClock, copy_failed: Bool, add: fn([u8]) fails E) {
  claim before send(piece, _) {
    send called or is_opening(piece, clock.deadline, copy_failed)
  }

  // It has the count and the verdict that the brief line has too.
  claim before send(piece, _) { send called or has_count_and_verdict(piece, clock) }

  // The deadline's row is marked, and says if it's provisional.
  claim if succeeds { has_sent_mark(clock.deadline) }

  // That row is the last line, unless the trial is later.
  claim if succeeds {
    last send(piece, _) returned _ and piece.ends_with(ledger_ending(clock))
  }

  send(summary(clock, copy_failed) + "\nLedger\n", add)
  prove clock.rows.last() is some(row) and row.day == clock.last_day()
  prove clock.rows[clock.deadline.day - clock.start - 1].day == clock.deadline.day
  for rows in clock.rows.chunks(1000) {
    invariant has_sent_mark(clock.deadline) or any later in _rest.remaining() {
      any row in later { row.day == clock.deadline.day }
    }

    invariant if _rest.remaining().last() is some(final) {
      final.last() is some(row) and row.day == clock.last_day()
    } else {
      last send(piece, _) returned _ and piece.ends_with(ledger_ending(clock))
    }

    send(ledger_lines(clock, rows), add)
  }
}

// All of the report goes through here, since a claim can't name the calls of `add` itself.
fn send<E>(piece: Str, add: fn([u8]) fails E) { add(piece) }

// The report begins with its headline. Only a failed copy comes between that and the count.
spec fn is_opening(text: Str, deadline: Deadline, copy_failed: Bool) -> Bool {
  notice = if copy_failed { "The deadline was NOT copied to the clipboard.\n" } else { "" }
  text.starts_with("{headline(deadline)}\n{notice}The clock started on ")
}

spec fn has_count_and_verdict(text: Str, clock: TrialClock) -> Bool {
  text.contains(": {progress(clock)}.\n")
    and if clock.trial is some(trial) {
      text.contains(" counted: {timeliness(trial.counted, clock.limit)}")
    }
}

spec fn has_sent_mark(deadline: Deadline) -> Bool {
  any send(piece, _) returned _ { piece.contains(deadline_mark(deadline)) }
}

spec fn ledger_ending(clock: TrialClock) -> Str {
  if clock.last_day() > clock.deadline.day { "  <- trial\n" } else { deadline_mark(clock.deadline) }
}

spec fn deadline_mark(deadline: Deadline) -> Str {
  if deadline.is_provisional { "  <- PROVISIONAL deadline\n" } else { "  <- deadline\n" }
}

fn summary(clock: TrialClock, copy_failed: Bool) -> Text {
  claim is_opening(result, clock.deadline, copy_failed)
  claim has_count_and_verdict(result, clock)

  sections = [
    overview(clock, copy_failed),
    section("Warnings", warnings.list(clock)),
    section(
      "If disputed periods fall",
      disputes.objections(clock).map(one => recount_line(clock, one)),
    ),
    period_list(clock),
    merged_list(clock),
  ]
  sections.filter(text => not text.is_empty()).join("\n")
}

fn headline(deadline: Deadline) -> Text {
  claim result.starts_with(if deadline.is_provisional { "PROVISIONAL" } else { "Final" })
  claim result.ends_with(calendar.in_words(deadline.day))

  date = "{calendar.weekday_name(deadline.day)}, {calendar.in_words(deadline.day)}"
  if deadline.is_provisional {
    "PROVISIONAL deadline: {date}"
  } else {
    "Final deadline on this docket: {date}"
  }
}

fn overview(clock: TrialClock, copy_failed: Bool) -> Text {
  claim is_opening(result, clock.deadline, copy_failed)
  claim has_count_and_verdict(result, clock)

  notice = if copy_failed { "The deadline was NOT copied to the clipboard.\n" } else { "" }
  excluded = clock.rows.count(row => row.day <= clock.deadline.day and row.is_excluded)
  """
    {headline(clock.deadline)}
    {notice}The clock started on {iso(clock.start)}. To the deadline: {days(clock.limit)} counted, {excluded.with_commas()} excluded.
    As of {iso(clock.docket.as_of)}: {progress(clock)}.
    {trial_line(clock)}
    """
}

fn trial_line(clock: TrialClock) -> Text {
  claim if clock.trial is not none and clock.deadline.is_provisional {
    result.ends_with(" (provisional).\n")
  }

  trial = clock.trial else return ""
  verdict = timeliness(trial.counted, clock.limit)
  "Trial is set for {iso(trial.day)}, with {days(trial.counted)} counted: {verdict}{provisional_mark(clock.deadline)}.\n"
}

fn recount_line(clock: TrialClock, objection: Objection) -> Text {
  claim if clock.deadline.is_provisional { result.ends_with(" (provisional).") }

  name = match objection {
    :line(line) => "Line {line}"
    :all => "All"
  }

  recount = disputes.recount(clock, objection)
  trial = recount.counted_to_trial.map(counted => ", trial {timeliness(counted, clock.limit)}")
  "{name}: deadline {iso(recount.deadline)}{trial else ""}{provisional_mark(clock.deadline)}."
}

fn section(title: Str, lines: [Text]) -> Text {
  if lines.is_empty() { "" } else { "{title}\n" + lines.map(line => "  {line}\n").join("") }
}

fn dates(period: Period) -> Text { "{iso(period.first)} to {iso(period.last)}" }

fn label(exclusion: Exclusion) -> Text {
  name = match exclusion.entry.event {
    :began(subject) => subject.label() + if exclusion.is_open { " (open)" } else { "" }
    :continuance(_) => "continuance of {iso(exclusion.entry.day)}"
    :arraignment => "arraignment"
    else => panic("no other event begins a period")
  }

  if exclusion.entry.is_disputed { "{name} (disputed)" } else { name }
}

fn period_list(clock: TrialClock) -> Text {
  lines = clock.exclusions.sorted_by(exclusion => exclusion.period.first).map(exclusion => {
    entry = exclusion.entry
    findings = if entry.event is :continuance(order) and order.findings is some(text) {
      ": {text}"
    } else {
      ""
    }

    "{dates(exclusion.period)}  line {entry.line}, {label(exclusion)}{findings}"
  })

  section("Excludable periods", lines)
}

fn merged_list(clock: TrialClock) -> Text {
  lines =
    clock.merged.map(period => "{dates(period)}  {days(days_in_count(clock, period))} excluded")
  section("Merged, so that no day is excluded twice", lines)
}

// The days of a period that are in the ledger.
fn days_in_count(clock: TrialClock, period: Period) -> Int {
  max(min(period.last, clock.last_day()) - max(period.first - 1, clock.start), 0)
}

fn ledger_lines(clock: TrialClock, rows: [Row]) -> Text {
  claim every row in rows {
    if row.day == clock.deadline.day { result.contains(deadline_mark(clock.deadline)) }
  }

  claim if rows.last() is some(row) and row.day == clock.last_day() {
    result.ends_with(ledger_ending(clock))
  }

  rows.map(row => ledger_line(clock, row)).join("")
}

fn ledger_line(clock: TrialClock, row: Row) -> Text {
  claim if row.day == clock.deadline.day { result.ends_with(deadline_mark(clock.deadline)) }
  claim if row.day == clock.last_day() { result.ends_with(ledger_ending(clock)) }

  var line = "  {iso(row.day)} {calendar.weekday_name(row.day).first_bytes(3)}  "
  if row.is_excluded {
    grounds = clock.exclusions.filter(one => one.period.first <= row.day <= one.period.last)
    line += "excluded: {grounds.map(one => label(one)).join("; ")}"
  } else {
    line += "day {row.counted}"
  }

  if row.day == clock.docket.as_of { line += "  <- as of this day" }
  if row.day == clock.trial?.day { line += "  <- trial" }
  if row.day == clock.deadline.day {
    line += if clock.deadline.is_provisional {
      "  <- PROVISIONAL deadline"
    } else {
      "  <- deadline"
    }
  }

  line + "\n"
}
