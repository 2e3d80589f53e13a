// Follows dated records of ownership and markets, to find a company's stakes. A record holds from
// its day until the company's next record of that kind. Before its first, a company has no owner
// and is in no market.
import ./competition { Stake, Stakes }
import ./history { Dated, last_begun, value_on }
import ./spans { Span }

// These are far outside the calendar.
const all_time = Span { first: -1_000_000_000, last: 1_000_000_000 }

// The days on which a company is tied to an owner, a subsidiary or a market.
data Link { id: Int, days: Span }
data Period<T> { days: Span, value: T }

// It only answers for the days in `known`, so it needs no record that was replaced before them.
pub type Register {
  known: Span,
  owners: Map<Int, List<Period<Int?>>>,
  subsidiaries: Map<Int, List<Link>>,
  markets: Map<Int, List<Period<List<Int>>>>,

  // These are kept once they've been worked out, since many clients may share a large group.
  group_markets: Map<Int, List<Link>> = Map(),
  stakes_by_groups: Map<List<Link>, Frozen<Stakes>> = Map(),
}

// Whether some period has this day, and each that does has this value.
spec fn gives<T: Copy + Equal>(periods: [Period<T>], day: Int, value: T) -> Bool {
  (any period in periods { period.days.first <= day <= period.days.last })
    and every period in periods {
      if period.days.first <= day <= period.days.last { period.value == value }
    }
}

// Returns each company's periods in order, which cover all time.
fn periods_of<T: Copy + Owned + Equal>(
  records: [Dated<T>],
  at_first: T,
) -> Map<Int, List<Period<T>>> {
  claim every company_id: Int {
    every day in all_time.first..=all_time.last {
      value = value_on(records, company_id, day, at_first)
      if result.has(company_id) { gives(result[company_id], day, value) } else { value == at_first }
    }
  }

  sorted = records.sorted_by(record => record.since)
  prove every company_id: Int {
    every day: Int {
      value_on(records, company_id, day, at_first) == last_begun(sorted, company_id, day, at_first)
    }
  }

  var by_company = Map<Int, List<Period<T>>>()
  for at, record in sorted {
    invariant every company_id: Int {
      every day in all_time.first..=all_time.last {
        value = last_begun(sorted[..at], company_id, day, at_first)
        if by_company.has(company_id) {
          gives(by_company[company_id], day, value)
        } else {
          value == at_first
        }
      }
    }

    // A company's last period is the only one that's still open, so the next record cuts just that.
    invariant every _, periods in by_company {
      periods.size > 0
        and periods[periods.size - 1].days.last == all_time.last
        and every later in sorted[at..] {
          every earlier in periods[..periods.size - 1] { earlier.days.last < later.since }
        }
    }

    edit periods =
      by_company.get_or_insert(record.company_id, [Period { days: all_time, value: at_first }])
    periods[periods.size - 1].days.last = record.since - 1
    periods.push(Period { days: Span { ..all_time, first: record.since }, value: record.value })
  }

  by_company
}

pub fn Register.new(since: Int, owners: [Dated<Int?>], markets: [Dated<List<Int>>]) -> Register {
  owner_periods = periods_of<Int?>(owners, none)
  var subsidiaries = Map<Int, List<Link>>()
  for company_id, periods in owner_periods {
    for period in periods {
      owner_id = period.value else continue
      subsidiaries.get_or_insert(owner_id, []).push(Link { id: company_id, days: period.days })
    }
  }

  Register {
    known: Span { ..all_time, first: since },
    owners: owner_periods,
    subsidiaries,
    markets: periods_of<List<Int>>(markets, []),
  }
}

// Returns the company's ultimate owners, or none if on some day its owners go round in a loop.
fn Register.groups_of(self, company_id: Int) -> List<Link>? {
  var groups = List<Link>(), level: List<Link> = [Link { id: company_id, days: @known }]

  // Without a loop, a chain passes each owned company once at most.
  for _ in 0..=@owners.size {
    var above = List<Link>()
    for link in level {
      periods = @owners.get(link.id) else {
        groups.push(link)
        continue
      }

      for period in periods {
        days = period.days.overlap(link.days)
        if days.is_empty() { continue }
        match period.value {
          some(owner_id) => above.push(Link { id: owner_id, days })
          none => groups.push(Link { id: link.id, days })
        }
      }
    }

    if above.is_empty() { return groups }
    level = above
  }

  none
}

pub fn Register.has_loop_above(self, company_id: Int) -> Bool { @groups_of(company_id) is none }

// Returns the markets that a company is in, itself or through any that it owns.
fn Register.markets_under(self, top: Int) -> List<Link> {
  var found = List<Link>(), pending: List<Link> = [Link { id: top, days: @known }]
  while pending.pop() is some(member) {
    for period in @markets.get(member.id) else [] {
      days = period.days.overlap(member.days)
      if not days.is_empty() { found += period.value.map(id => Link { id, days }) }
    }

    for subsidiary in @subsidiaries.get(member.id) else [] {
      days = subsidiary.days.overlap(member.days)
      if not days.is_empty() { pending.push(Link { id: subsidiary.id, days }) }
    }
  }

  merged(found)
}

// Joins the links to one id whose days overlap or touch.
fn merged(links: [Link]) -> List<Link> {
  var joined = List<Link>()
  for link in links.sorted_by(link => (link.id, link.days.first)) {
    if edit joined.last() is some(last)
        and last.id == link.id
        and link.days.first <= last.days.last + 1 {
      last.days.last = max(last.days.last, link.days.last)
    } else {
      joined.push(link)
    }
  }

  joined
}

fn Register.stakes_in(edit self, groups: [Link]) -> Stakes {
  var stakes: Stakes = Map()
  for group in groups {
    if not @group_markets.has(group.id) { @group_markets[group.id] = @markets_under(group.id) }
    for market in @group_markets[group.id] {
      days = market.days.overlap(group.days)
      if not days.is_empty() {
        stakes.get_or_insert(market.id, []).push(Stake { group: group.id, days })
      }
    }
  }

  stakes
}

pub fn Register.stakes(edit self, company_id: Int) -> Frozen<Stakes> {
  groups = @groups_of(company_id) else panic("no loop of owners is ever saved")
  if not @stakes_by_groups.has(groups) { @stakes_by_groups[groups] = Frozen.of(@stakes_in(groups)) }
  @stakes_by_groups[groups]
}
