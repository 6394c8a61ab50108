// What goes on the clipboard, and what the user is told of it afterward.
import ./calendar { in_words, iso }
import ./trial_clock { Deadline }
import ./wording { provisional_mark }

// The date is in words for a filing or, with --brief, in digits for a calendar. The mark goes with
// it, since neither has any of the report.
pub fn text(deadline: Deadline, is_brief: Bool) -> Text {
  claim result.starts_with(if is_brief { iso(deadline.day) } else { in_words(deadline.day) })
  claim if deadline.is_provisional {
    result.ends_with(" (provisional)")
  } else {
    result == if is_brief { iso(deadline.day) } else { in_words(deadline.day) }
  }

  date = if is_brief { iso(deadline.day) } else { in_words(deadline.day) }
  "{date}{provisional_mark(deadline)}"
}

// How the copy went, with the text that was to be copied.
pub type Outcome = not_tried | copied(Text) | failed(Text)

// Unless the copy worked, the clipboard may still hold another client's date.
pub fn Outcome.message(self) -> Text {
  match self {
    :not_tried => "nothing was copied, so the clipboard is as it was"
    :copied(date) => "copied to the clipboard: {date}"
    :failed(date) => "couldn't reach the clipboard, so the deadline was NOT copied: {date}"
  }
}
