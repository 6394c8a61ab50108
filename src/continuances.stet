// Finds each continuance that lies within another, and so may have been meant to change it.
import sorted { SortedMap }
import ./entries { Entry }
import ./periods { Period }

// Whether the continuance at position `inner` lies within one with findings at `outer`. Of two with
// findings and the same days, only the later lies within the other.
spec fn lies_within(listed: [Entry], inner: Int, outer: Int) -> Bool {
  listed.get(inner)?.event is some(:continuance(short))
    and listed.get(outer)?.event is some(:continuance(long))
    and long.findings is not none
    and long.period.first <= short.period.first
    and short.period.last <= long.period.last
    and (short.period != long.period or short.findings is none or outer < inner)
}

// Of the continuances that `inner` lies within, `outer` is the first in the file.
pub spec fn is_first_around(listed: [Entry], inner: Int, outer: Int) -> Bool {
  lies_within(listed, inner, outer)
    and every earlier in 0..outer { not lies_within(listed, inner, earlier) }
}

// For each entry, the position of the first continuance that it lies within, if there is one.
pub fn first_around_each(listed: [Entry]) -> List<Int?> {
  claim result.size == listed.size
  claim every inner in 0..listed.size { is_first_around_or_none(listed, inner, result[inner]) }

  // Comparing every pair would be slow on a large docket. In this order, a continuance lies within
  // just those before it that have findings and don't end sooner.
  spans = outermost_first(listed)
  var found = List<Int?>.filled(listed.size, none), ends = Ends.new()
  for done, span in spans {
    // `ends` answers for all the continuances with findings so far, even those that it dropped.
    invariant every day: Int {
      every at: Int {
        ends.reaches(day, at) == any k in 0..done {
          spans[k].has_findings and spans[k].period.last >= day and spans[k].at <= at
        }
      }
    }

    invariant every k in 0..done {
      is_first_around_or_none(listed, spans[k].at, found[spans[k].at])
    }

    invariant every at, entry in listed { entry.event is :continuance(_) or found[at] is none }

    prove every k in 0..spans.size {
      lies_within(listed, span.at, spans[k].at)
        == (k < done and spans[k].has_findings and spans[k].period.last >= span.period.last)
    }

    outer = ends.first_to_reach(span.period.last)
    prove every at: Int {
      if lies_within(listed, span.at, at) { ends.reaches(span.period.last, at) }
    }

    prove if outer is some(at) {
      ends.reaches(span.period.last, at) and not ends.reaches(span.period.last, at - 1)
    }

    found[span.at] = outer
    if span.has_findings { ends.add(span.period.last, span.at) }
  }

  found
}

// The answer is the first continuance that `inner` lies within, or none if there's no such one.
spec fn is_first_around_or_none(listed: [Entry], inner: Int, answer: Int?) -> Bool {
  match answer {
    some(outer) => is_first_around(listed, inner, outer)
    none => every outer in 0..listed.size { not lies_within(listed, inner, outer) }
  }
}

// The days that a continuance spans, and its position among the entries.
data Span { at: Int, period: Period, has_findings: Bool }

spec fn is_listed(listed: [Entry], span: Span) -> Bool {
  listed.get(span.at)?.event is some(:continuance(given))
    and span.period == given.period
    and span.has_findings == (given.findings is not none)
}

// Of two that begin together, the one that the other lies within comes first.
fn Span.rank(self) -> (Int, Int, Bool, Int) {
  (@period.first, -@period.last, not @has_findings, @at)
}

fn outermost_first(listed: [Entry]) -> List<Span> {
  claim every span in result { is_listed(listed, span) }
  claim every at, entry in listed {
    if entry.event is :continuance(_) {
      any span in result { span.at == at }
    }
  }

  claim every later in 0..result.size {
    every earlier in 0..later { result[earlier].rank() < result[later].rank() }
  }

  var spans = List<Span>()
  for at, entry in listed {
    invariant every later in 0..spans.size {
      every earlier in 0..later { spans[earlier].at < spans[later].at }
    }

    if entry.event is :continuance(given) {
      spans.push(Span { at, period: given.period, has_findings: given.findings is not none })
    }
  }

  spans.sorted_by(span => span.rank())
}

// The positions of some continuances, by their last days. One is dropped if another is earlier in
// the file and doesn't end sooner, so the positions rise with the days.
type Ends { positions: SortedMap<Int, Int> }
  claim @positions.is_valid() and is_rising(@positions)

spec fn is_rising(positions: SortedMap<Int, Int>) -> Bool {
  every one in positions.entries() {
    every other in positions.entries() {
      if one.key <= other.key { one.value <= other.value }
    }
  }
}

// Whether a continuance at this position or an earlier one ends on this day or later.
spec fn Ends.reaches(self, day: Int, at: Int) -> Bool {
  any end in @positions.entries() { end.key >= day and end.value <= at }
}

fn Ends.new() -> Ends { Ends { positions: SortedMap.new() } }

// The first in the file of those that end on this day or later.
fn Ends.first_to_reach(self, day: Int) -> Int? {
  claim every at: Int { @reaches(day, at) == (result is some(first) and first <= at) }

  @positions.iter().at_least(day).first()?.value
}

fn Ends.add(edit self, last: Int, at: Int) {
  claim every day: Int {
    every other: Int {
      @reaches(day, other) == ((old self).reaches(day, other) or (day <= last and at <= other))
    }
  }

  if @first_to_reach(last) is some(other) and other <= at { return }
  while @positions.iter().at_most(last).descending().first() is some(end) and end.value > at {
    invariant @positions.is_valid()
    invariant every end in @positions.entries() { (old self).positions.entries().has(end) }
    invariant every end in (old self).positions.entries() {
      @positions.entries().has(end) or (end.key <= last and end.value > at)
    }

    _ = @positions.remove(end.key)
  }

  _ = @positions.put(last, at)
}
