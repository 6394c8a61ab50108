// What the Speedy Trial Act, 18 U.S.C. § 3161, makes of each event on a docket.
import ./calendar { Day }
import ./docket { Docket }
import ./entries { Entry, Subject }
import ./periods { Period }

pub const days_to_trial = 70    // § 3161(c)(1)
pub const advisement_days = 30  // § 3161(h)(1)(H)

// An excludable period, and the entry that began it. It's open if the docket doesn't say when it
// ended, and then it's taken to run through the docket's `as_of` day.
pub data Exclusion { entry: Entry, period: Period, is_open: Bool = false }

pub table NotStarted | message: Str {
  no_indictment      | "the docket has no indictment or information"
  no_appearance      | "the docket has no first appearance or arraignment"
}

pub spec fn is_indicted_by(docket: Docket, day: Int) -> Bool {
  any entry in docket.entries { entry.event is :indictment and entry.day <= day }
}

pub spec fn has_appeared_by(docket: Docket, day: Int) -> Bool {
  any entry in docket.entries {
    entry.event is :appearance | :arraignment and entry.day <= day
  }
}

// This is the first day by which the defendant has both been indicted and appeared: § 3161(c)(1).
pub spec fn is_start(docket: Docket, day: Int) -> Bool {
  is_indicted_by(docket, day)
    and has_appeared_by(docket, day)
    and not (is_indicted_by(docket, day - 1) and has_appeared_by(docket, day - 1))
}

// An arraignment is an appearance. Returns none if the docket has neither.
pub fn first_appearance(docket: Docket) -> Day? {
  claim every day: Int {
    has_appeared_by(docket, day) == (result is some(first) and first <= day)
  }

  appearances = docket.entries.filter(entry => entry.event is :appearance | :arraignment)
  appearances.min_by(entry => entry.day)?.day
}

// The clock starts with the indictment or the defendant's first appearance, whichever is later.
pub fn start(docket: Docket) -> Day {
  claim if succeeds { is_start(docket, result) and result <= docket.as_of }
  claim if fails NotStarted.no_indictment { not is_indicted_by(docket, docket.as_of) }
  claim if fails NotStarted.no_appearance { not has_appeared_by(docket, docket.as_of) }

  indicted = docket.day_of(:indictment) else fail NotStarted.no_indictment
  appeared = first_appearance(docket) else fail NotStarted.no_appearance
  max(indicted, appeared)
}

// Whether this entry excludes this day.
pub spec fn excludes(docket: Docket, entry: Entry, day: Int) -> Bool {
  match entry.event {
    :began(subject) => entry.day <= day <= (docket.day_of(:ended(subject)) else docket.as_of)
      and if docket.day_of(:submitted(subject)) is some(submitted) { day <= submitted + 30 }
    :continuance(order) =>
      order.findings is not none and order.period.first <= day <= order.period.last
    :arraignment => day == entry.day
    else => false
  }
}

// Whether this entry began something that no entry ends.
pub spec fn is_unfinished(docket: Docket, entry: Entry) -> Bool {
  entry.event is :began(subject)
    and every other in docket.entries { other.event != :ended(subject) }
}

pub fn exclusion(docket: Docket, entry: Entry) -> Exclusion? {
  proved require docket.entries.has(entry)

  // No period on an accepted docket ends before it begins.
  claim never panics
  claim every day: Int {
    excludes(docket, entry, day)
      == (result is some(it) and it.period.first <= day <= it.period.last)
  }

  claim if result is some(it) { it.entry == entry }
  claim is_unfinished(docket, entry) == (result is some(it) and it.is_open)

  // A continuance without findings never costs the defendant a day: § 3161(h)(7)(A).
  claim if entry.event is :continuance(order) and order.findings is none { result is none }

  match entry.event {
    :began(subject) => pending_time(docket, entry, subject)
    :continuance(order) if order.findings is none => none
    :continuance(order) => Exclusion { entry, period: order.period }

    // This is a proceeding concerning the defendant: § 3161(h)(1).
    :arraignment => Exclusion { entry, period: Period { first: entry.day, last: entry.day } }
    :indictment | :appearance | :submitted(_) | :ended(_) | :trial_set(_) => none
  }
}

// A motion stays open when its time under advisement runs out, since a hearing or a call for more
// briefs would stop the clock again.
fn pending_time(docket: Docket, entry: Entry, subject: Subject) -> Exclusion {
  ended = docket.day_of(:ended(subject))
  var last = ended else docket.as_of
  if docket.day_of(:submitted(subject)) is some(submitted) and submitted + advisement_days < last {
    last = submitted + advisement_days
  }

  Exclusion { entry, period: Period { first: entry.day, last }, is_open: ended is none }
}
