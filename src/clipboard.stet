// What goes on the clipboard.
import ./calendar { in_words, iso }
import ./trial_clock { Deadline }
import ./wording { provisional_mark }

// The date is in words for a filing or, with --brief, in digits for a calendar. The mark goes with
// it, since neither has any of the report.
pub fn text(deadline: Deadline, is_brief: Bool) -> Text {
  claim result.starts_with(if is_brief { iso(deadline.day) } else { in_words(deadline.day) })
  claim if deadline.is_provisional {
    result.ends_with(" (provisional)")
  } else {
    result == if is_brief { iso(deadline.day) } else { in_words(deadline.day) }
  }

  date = if is_brief { iso(deadline.day) } else { in_words(deadline.day) }
  "{date}{provisional_mark(deadline)}"
}
