fn days(first: Int, last: Int) -> Span { Span { first, last } }

expect days(1, 5).overlap(days(5, 9)) == days(5, 5)
expect days(1, 4).overlap(days(5, 9)).is_empty()

test "the first gap is found past spans that touch, nest or come out of order" {
  expect first_gap([], 3) == 3
  expect first_gap([days(4, 9)], 3) == 3
  expect first_gap([days(7, 9), days(4, 5), days(3, 6), days(11, 12)], 3) == 10
  expect first_gap([days(5, 1)], 3) == 3
}

test "holes may overlap, touch, be empty or come in any order" (
  ends: List<(u8, u8)>,
  first: u8,
  last: u8,
) {
  holes = ends.map(pair => Span { first: pair.0, last: pair.1 })
  left = without([Span { first, last }], holes)
  for day in -1..=256 {
    expect left.any(span => span.has(day))
      == (first <= day <= last and not holes.any(hole => hole.has(day)))
  }
}
