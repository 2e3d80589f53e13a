fn days(first: Int, last: Int) -> Span { Span { first, last } }

expect days(1, 5).overlap(days(5, 9)) == days(5, 5)
expect days(1, 4).overlap(days(5, 9)).is_empty()

test "the first gap is found past spans that touch, nest or come out of order" {
  expect first_gap([], 3) == 3
  expect first_gap([days(4, 9)], 3) == 3
  expect first_gap([days(7, 9), days(4, 5), days(3, 6), days(11, 12)], 3) == 10
  expect first_gap([days(5, 1)], 3) == 3
}
