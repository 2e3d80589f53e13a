import random
import ./competition { Scope, off_limits_days }
import ./model { Records }

fn register_of(records: Records, since: Int) -> Register {
  Register(
    since,
    records.owners.map((key, value) => Dated { company_id: key.0, since: key.1, value }),
    records.markets.map((key, value) => Dated { company_id: key.0, since: key.1, value }),
  )
}

fn days_competing(
  records: Records,
  one: Int,
  other: Int,
  since: Int = 0,
  scope: model.Scope? = none,
) -> List<Int> {
  var register = register_of(records, since)
  named = scope.map(ids => {
    groups = register.groups_of_each(ids.rival_ids)
    Frozen.of(Scope(ids.market_ids, ids.rival_ids.flat_map(id => groups[id])))
  })

  spans =
    off_limits_days(register.client(one), named, register.client(other), Span { first: 0, last: 9 })
  List.filled_by(10, day => day).filter(day => spans.any(span => span.has(day)))
}

// Companies 1 and 2 are in market 7, and company 3 is in market 8.
fn three_companies() -> Records {
  Records { markets: Map.of_pairs([((1, 0), [7]), ((2, 0), [7]), ((3, 0), [8])]) }
}

test "a company competes while it owns a competitor, or is owned by one" {
  var records = three_companies()
  records.owners[(2, 3)] = 3
  records.owners[(2, 5)] = none
  records.owners[(3, 8)] = 2
  expect days_competing(records, 1, 3) == [3, 4, 8, 9]
}

test "competitors stop competing when they get one owner" {
  var records = three_companies()
  records.owners[(1, 2)] = 3
  records.owners[(2, 4)] = 3
  expect days_competing(records, 1, 2) == [0, 1, 2, 3]
}

test "a change of industry changes a company's competitors" {
  var records = three_companies()
  records.markets[(1, 6)] = [8]
  expect days_competing(records, 1, 2) == [0, 1, 2, 3, 4, 5]
  expect days_competing(records, 1, 3) == [6, 7, 8, 9]
}

test "a market counts through a long chain of owners" {
  var records = three_companies()
  records.owners[(2, 9)] = 1000
  for id in 4..=1000 { records.owners[(id, 0)] = id - 1 }
  expect days_competing(records, 1, 3) == [9]
}

test "a named rival is off limits with its group, until it joins the client's" {
  var records = Records {}
  records.owners[(2, 3)] = 3
  records.owners[(3, 6)] = 1
  scope = model.Scope { market_ids: [], rival_ids: [2] }
  expect days_competing(records, 1, 2, scope: scope) == [0, 1, 2, 3, 4, 5]
  expect days_competing(records, 1, 3, scope: scope) == [3, 4, 5]
}

// A generated list would seldom have enough records about the same few companies.
test "the register agrees with looking up each day" (seed: u32) {
  var rng = random.new(seed), records = Records {}
  for _ in 0..rng.below(16) {
    key = (rng.below(5), rng.below(10))
    records.markets[key] = List.filled_by(rng.below(3), _ => rng.below(3))
  }

  for _ in 0..rng.below(12) {
    (company, day) = (rng.below(5), rng.below(10))
    var changed = copy records
    changed.owners[(company, day)] = if rng.below(4) == 0 { none } else { rng.below(5) }
    expect register_of(changed, day).has_loop_above(company) == changed.has_loop()
    if not changed.has_loop() { records = changed }
  }

  (one, since) = (rng.below(5), rng.below(4))
  scope = model.Scope {
    market_ids: List.filled_by(rng.below(3), _ => rng.below(3)),
    rival_ids: List.filled_by(rng.below(3), _ => rng.below(5)),
  }

  for other in 0..5 {
    expect days_competing(records, one, other, since, scope)
      == List
        .filled_by(10, day => day)
        .filter(day => day >= since and records.forbids(one, scope, other, day))
    expect days_competing(records, one, other, since) == List
      .filled_by(10, day => day)
      .filter(day => day >= since and records.compete(one, other, day))
  }
}
