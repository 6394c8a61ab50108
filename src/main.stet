// speedy-trial DOCKET
//
// This is the only module that uses the outside world.
must be proved

import cli
import io
import system
import time { Date }
import user
import zone
import ./brief
import ./calendar { Day }
import ./clipboard
import ./docket { Docket }
import ./entries
import ./ledger
import ./report
import ./statute
import ./trial_clock { TrialClock }
import ./wording { shown_name }

// Nothing reaches the clipboard but the deadline that was asked for, marked if it's provisional.
claim before user.any_copy(text) {
  any count returned clock {
    was_asked_for(clock) and any cli.read<Options>(_, _, _, _, _) returned options {
      text == clipboard.text(clock.deadline, options.brief)
    }
  }
}

// The same goes for the report or the brief line. Apart from them, only --help prints to standard
// output.
claim before show(clock, options, _) {
  was_asked_for(clock)
    and any cli.read<Options>(_, _, _, _, _) returned given { identical(given, options) }
}

claim never uses report.write except [show]
claim never uses programs except [user.any_copy, user.any_pager]
claim never uses Stdout except [show, cli.read, cli.report]

// The report says that the copy failed exactly when it was tried and failed, so it's tried first.
claim before show(_, _, copy_failed) { copy_failed == (user.any_copy returned false) }
claim before user.any_copy(_) { not show called }

// This is the count of the file that the command line names, with its limit and its as-of day.
spec fn was_asked_for(clock: TrialClock) -> Bool {
  is_marked_if_expected(clock)
    and any cli.read<Options>(_, _, _, _, _) returned options { is_count_for(options, clock) }
}

// Whatever the as-of day is, a final deadline comes from no line that's dated after today.
spec fn is_marked_if_expected(clock: TrialClock) -> Bool {
  any find_today returned today {
    clock.deadline.is_provisional or every entry in clock.docket.entries { entry.day <= today }
  }
}

spec fn is_count_for(options: Options, clock: TrialClock) -> Bool {
  clock.limit == options.limit
    and (any find_today returned today { clock.today == today })
    and clock.docket.as_of == (options.as_of?.day_number() else clock.today)
    and any io.read(path, _) returned bytes {
      path == options.docket.path()
        and bytes.utf8() is some(text)
        and entries.parse(text) returns listed
        and clock.docket.entries == listed
    }
}

// Counts the days toward a speedy trial deadline, from a text file of dated docket events.
data Options {
  docket: cli.File,
  as_of: Date?,                                 // count as of this day, YYYY-MM-DD, and not today
  limit: ledger.Limit = statute.days_to_trial,  // the days that the statute allows
  no_copy: Bool,                                // leave the clipboard alone
  brief: Bool,                                  // print one line in place of the report
}

Options is cli.Cli {
  docket as "DOCKET", as_of as "--as-of DATE", limit as "--limit DAYS"
}

table Exit        | code: u8 {
  bad_docket      | 1
  not_utf8        | 2
  unreadable_file | 2
  bad_time_zone   | 2
  output_lost     | 3
  reader_left     | 141  // as a shell expects after `| head`
}

type Failure { exit: Exit, message: Text }

fn Failure.naming(self, docket: cli.File) -> Failure {
  Failure { ..self, message: "{shown_name(docket.text())}: {@message}" }
}

// Tells the user what went wrong, unless the reader just left, and returns the exit code.
fn Failure.explain(self) -> u8 {
  if @exit is :reader_left { return @exit.code }
  io.report(@exit.code, system.unquoted_line("speedy-trial: {@message}"))
}

fn not_utf8(docket: [u8]) -> Failure {
  at = docket.split('\n').list().find_where(line => line.utf8() is none)
    else panic("valid lines make a valid file")
  Failure { exit: :not_utf8, message: "line {at + 1}: this isn't UTF-8. Save the docket as UTF-8" }
}

fn find_today(has_as_of: Bool) -> Day {
  here = zone.local(system.time_zone()) catch e {
    // UTC may be a day off. That can't move a count whose as-of day was given.
    if has_as_of { return time.date(Clock.now()).day_number() }
    fail Failure { exit: :bad_time_zone, message: "{e}. Give today's date with --as-of" }
  }

  here.to_local(Clock.now()).date.day_number()
}

fn count(text: Str, as_of: Day, limit: ledger.Limit, today: Day) -> TrialClock {
  claim if succeeds {
    entries.parse(text) returns listed
      and result.docket.entries == listed
      and result.docket.as_of == as_of
      and result.limit == limit
      and result.today == today
  }

  TrialClock(Docket(entries.parse(text), as_of), limit, today) catch e {
    message: Text = match e {
      entries.Mistake(mistake) => "line {mistake.line}: {mistake.message}"
      statute.NotStarted(reason) => "the clock hasn't started: {reason.message}"
      ledger.BeyondCalendar(_) => "the deadline would be after the year 9999"
    }

    fail Failure { exit: :bad_docket, message }
  }
}

fn read_and_count(options: Options) -> TrialClock {
  // Unless the file or the time zone is at fault, a docket that gets no count is named.
  claim if fails Failure(failure) and io.read returned _ and find_today never failed {
    failure.message.starts_with("{shown_name(options.docket.text())}: ")
  }

  bytes = io.read(options.docket.path()) catch e {
    fail Failure { exit: :unreadable_file, message: "{e}" }
  }

  text = bytes.utf8() else fail not_utf8(bytes).naming(options.docket)
  today = find_today(has_as_of: options.as_of is not none)
  as_of = options.as_of?.day_number() else today
  count(text, as_of, options.limit, today) catch refusal { fail refusal.naming(options.docket) }
}

fn show(clock: TrialClock, options: Options, copy_failed: Bool) {
  claim before report.write(shown, says_failed, _) {
    identical(shown, clock) and says_failed == copy_failed
  }

  // The brief line is all that's printed, and it's never paged.
  claim if options.brief { user.any_pager never called }
  claim if options.brief and succeeds {
    io.printed() == brief.line(clock, options.docket.text()).bytes
  }

  claim if not options.brief { brief.line never called }

  if options.brief {
    io.write_stdout(brief.line(clock, options.docket.text())) catch e { fail not_printed(e) }
  } else if Terminal.is_terminal(:output) {
    // any_pager can print to a pipe too, but it ends the program on the spot if the pipe is closed.
    user.any_pager(add => report.write(clock, copy_failed, add)) catch e {
      fail incomplete(:output_lost, "{e}")
    }
  } else {
    report.write(clock, copy_failed, piece => io.write_stdout(piece)) catch e {
      fail not_printed(e)
    }
  }
}

fn not_printed(error: io.Error) -> Failure {
  incomplete(if error.reason is :closed { :reader_left } else { :output_lost }, "{error}")
}

fn incomplete(exit: Exit, reason: Str) -> Failure {
  Failure { exit, message: "the report is incomplete: {reason}" }
}

fn copy_deadline(clock: TrialClock, options: Options) -> clipboard.Outcome {
  if options.no_copy { return :not_tried }
  text = clipboard.text(clock.deadline, options.brief)
  if user.any_copy(text) { :copied(text) } else { :failed(text) }
}

fn say_how_the_copy_went(outcome: clipboard.Outcome, options: Options) {
  if not options.no_copy { io.print_error("speedy-trial: {outcome.message()}") }
}

// Returns the exit code.
fn run(options: Options) -> u8 {
  claim if options.no_copy { user.any_copy never called }
  claim if result == 0 and not options.no_copy { user.any_copy called }
  claim if result == 0 {
    if options.brief {
      io.write_stdout returned _
    } else {
      user.any_pager returned _ or report.write returned _
    }
  }

  claim count.calls.size <= 1

  // However the report ends, the user is told how the copy went.
  claim after copy_deadline(_, _) returned outcome {
    options.no_copy or any io.print_error(said) returned _ { said.ends_with(outcome.message()) }
  }

  clock = read_and_count(options) catch failure {
    code = failure.explain()
    say_how_the_copy_went(:not_tried, options)
    return code
  }

  // The copy comes first, so that it can be pasted while the pager is open. The message on it
  // comes after the report, so that the pager doesn't scroll it away.
  outcome = copy_deadline(clock, options)
  var not_shown: Failure? = none
  show(clock, options, copy_failed: outcome is :failed(_)) catch failure { not_shown = failure }
  say_how_the_copy_went(outcome, options)
  if not_shown is some(failure) { failure.explain() } else { 0 }
}

spec fn says_nothing_was_copied(said: Str) -> Bool {
  said == "speedy-trial: nothing was copied, so the clipboard is as it was"
}

fn main() -> u8 {
  // A run that should have copied a deadline, and didn't try, ends by saying so.
  claim not (any cli.read<Options>(_, _, _, _, _) returned options { not options.no_copy })
    or user.any_copy called
    or (last io.print_error(said) returned _ and says_nothing_was_copied(said))

  // A run that says so has left the clipboard alone.
  claim user.any_copy never called
    or not any io.print_error(said) returned _ { says_nothing_was_copied(said) }

  options = cli.read<Options>("speedy-trial") catch e { return cli.report(e) }
  run(options)
}
