// Continuances that lie within another. Such a line adds no day, and may be meant to change the other.
import ./entries { Entry }

// Whether the continuance at position `inner` lies within one with findings at `outer`. Of two with
// findings and the same days, only the later lies within the other.
pub spec fn lies_within(listed: [Entry], inner: Int, outer: Int) -> Bool {
  listed.get(inner)?.event is some(:continuance(short))
    and listed.get(outer)?.event is some(:continuance(long))
    and long.findings is not none
    and long.period.first <= short.period.first
    and short.period.last <= long.period.last
    and (short.period != long.period or short.findings is none or outer < inner)
}

pub spec fn is_first_around(listed: [Entry], inner: Int, outer: Int) -> Bool {
  lies_within(listed, inner, outer)
    and every earlier in 0..outer { not lies_within(listed, inner, earlier) }
}
