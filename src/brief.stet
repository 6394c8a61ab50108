// The one line that --brief prints in place of the report.
import ./calendar { iso }
import ./trial_clock { TrialClock }
import ./warnings
import ./wording { progress, provisional_mark, shown_name, timeliness }

// The line begins with the deadline, so that a list of them sorts by date.
pub fn line(clock: TrialClock, docket_name: Str) -> Text {
  // It has the report's deadline, count and verdict, and is marked if they're provisional.
  claim result.starts_with("{iso(clock.deadline.day)}  ")
  claim result.contains(": {progress(clock)}")
  claim if clock.trial is some(trial) {
    result.contains("; trial {timeliness(trial.counted, clock.limit)}")
  }

  claim if clock.deadline.is_provisional { result.ends_with(" (provisional).\n") }

  var text = "{iso(clock.deadline.day)}  {shown_name(docket_name)}: {progress(clock)}"
  if clock.trial is some(trial) { text += "; trial {timeliness(trial.counted, clock.limit)}" }

  to_read = warnings.list(clock).size
  if to_read > 0 { text += "; {to_read.with_noun("warning")}" }
  "{text}{provisional_mark(clock.deadline)}.\n"
}
