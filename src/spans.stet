// Runs of days. The rules count in day numbers, and only the routes and the tables use dates.

// Both ends are included. It's empty if `last` is before `first`.
pub data Span { first: Int, last: Int }

pub fn Span.has(self, day: Int) -> Bool { @first <= day <= @last }

pub fn Span.is_empty(self) -> Bool { @last < @first }

pub fn Span.overlap(self, other: Span) -> Span {
  claim every day: Int { result.has(day) == (@has(day) and other.has(day)) }

  Span { first: max(@first, other.first), last: min(@last, other.last) }
}

pub spec fn covers(spans: [Span], day: Int) -> Bool {
  any span in spans { span.first <= day <= span.last }
}

// Returns the first day, on or after `from`, that's in none of the spans.
pub fn first_gap(spans: [Span], from: Int) -> Int {
  claim result >= from and not covers(spans, result)
  claim every day in from..result { covers(spans, day) }

  sorted = spans.sorted_by(span => span.first)
  var gap = from
  for at, span in sorted {
    invariant gap >= from and every passed in sorted[..at] { passed.last < gap }
    invariant every day in from..gap { covers(spans, day) }  // No free day has been skipped.

    if span.first > gap { break }
    gap = max(gap, span.last + 1)
  }

  gap
}
