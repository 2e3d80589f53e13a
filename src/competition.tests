fn stake(group: Int, market: Int, first: Int, last: Int) -> Stakes {
  Map.of_pairs([(market, [Link { id: group, days: Span { first, last } }])])
}

test "companies compete while they share a market and not a group" {
  (ours, year) = (stake(1, 7, 10, 50), Span { first: 0, last: 365 })
  expect rival_days(ours, stake(2, 7, 50, 90), year) == [Span { first: 50, last: 50 }]
  expect rival_days(ours, stake(2, 7, 51, 90), year).is_empty()
  expect rival_days(ours, stake(2, 8, 10, 50), year).is_empty()
  expect rival_days(ours, stake(1, 7, 10, 50), year).is_empty()
  expect rival_days(ours, stake(2, 7, 10, 50), Span { first: 51, last: 60 }).is_empty()
}
