// Runs of days. The rules count in day numbers, and only the routes and the tables use dates.

// Both ends are included. It's empty if `last` is before `first`.
pub data Span { first: Int, last: Int }

pub fn Span.has(self, day: Int) -> Bool { @first <= day <= @last }

pub fn Span.is_empty(self) -> Bool { @last < @first }

pub fn Span.overlap(self, other: Span) -> Span {
  claim every day: Int { result.has(day) == (@has(day) and other.has(day)) }

  Span { first: max(@first, other.first), last: min(@last, other.last) }
}

pub spec fn covers(spans: [Span], day: Int) -> Bool {
  any span in spans { span.first <= day <= span.last }
}

// Returns the first day, on or after `from`, that's in none of the spans.
pub fn first_gap(spans: [Span], from: Int) -> Int {
  claim result >= from and not covers(spans, result)
  claim every day in from..result { covers(spans, day) }

  sorted = spans.sorted_by(span => span.first)
  var gap = from
  for at, span in sorted {
    invariant gap >= from and every passed in sorted[..at] { passed.last < gap }
    invariant every day in from..gap { covers(spans, day) }  // No free day has been skipped.

    if span.first > gap { break }
    gap = max(gap, span.last + 1)
  }

  gap
}

// Returns the days of `span` that are in none of the holes.
fn gaps_in(span: Span, holes: [Span]) -> List<Span> {
  proved require every at, hole in holes {
    every earlier in 0..at { holes[earlier].first <= hole.first }
  }

  claim every day: Int {
    covers(result, day) == (span.has(day) and not covers(holes, day))
  }

  claim every gap in result { gap.first <= gap.last }

  var gaps = List<Span>(), from = span.first
  for at, hole in holes {
    invariant from >= span.first and every passed in holes[..at] { passed.last < from }
    invariant every day: Int {
      covers(gaps, day) == (span.has(day) and day < from and not covers(holes, day))
    }

    if hole.first > span.last { break }
    if hole.first > from { gaps.push(Span { first: from, last: hole.first - 1 }) }
    from = max(from, max(hole.first, hole.last + 1))
  }

  if from <= span.last { gaps.push(Span { first: from, last: span.last }) }
  gaps
}

pub fn without(spans: [Span], holes: [Span]) -> List<Span> {
  claim every day: Int {
    covers(result, day) == (covers(spans, day) and not covers(holes, day))
  }

  claim every span in result { span.first <= span.last }

  sorted = holes.sorted_by(hole => hole.first)
  var left = List<Span>()
  for span in spans { left += gaps_in(span, sorted) }

  left
}

pub fn earliest(spans: [Span]) -> Int? {
  proved require every span in spans { span.first <= span.last }
  claim if result is some(day) { covers(spans, day) }
  claim every day: Int {
    if covers(spans, day) { result is some(first) and first <= day }
  }

  spans.min_by(span => span.first)?.first
}
