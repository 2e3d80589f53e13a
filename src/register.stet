// Follows dated records of ownership and markets, to find a company's stakes. A record holds from
// its day until the company's next record of that kind. Before its first, a company has no owner
// and is in no market.
import time { DayNumber }
import ./competition { Stake, Stakes }
import ./history { Dated, History, Levels, last_begun, value_on }
import ./spans { Span }

// These are far outside the calendar.
const all_time = Span { first: -1_000_000_000, last: 1_000_000_000 }

// The days on which a company is tied to an owner, a subsidiary or a market.
data Link { id: Int, days: Span }
data Period<T> { days: Span, value: T }

spec fn is_linked(links: [Link], id: Int, day: Int) -> Bool {
  any link in links { link.id == id and link.days.first <= day <= link.days.last }
}

// Whether each link has some days, and all of them are in this span.
spec fn are_within(links: [Link], span: Span) -> Bool {
  every link in links { span.first <= link.days.first <= link.days.last <= span.last }
}

// Adds a link, unless it has no days.
fn add_link(edit links: List<Link>, id: Int, days: Span) {
  claim every other: Int {
    every day: Int {
      is_linked(links, other, day)
        == (is_linked(old links, other, day) or (other == id and days.has(day)))
    }
  }

  if not days.is_empty() { links.push(Link { id, days }) }
}

// It only answers for the days in `known`, so it needs no record that was replaced before them.
pub type Register {
  pub readonly history: ProofOnly<History>,
  pub readonly known: Span,
  owners: Map<Int, List<Period<Int?>>>,
  subsidiaries: Map<Int, List<Link>>,
  markets: Map<Int, List<Period<List<Int>>>>,

  // These are kept once they've been worked out, since many clients may share a large group.
  group_markets: Map<Int, List<Link>> = Map(),
  stakes_by_groups: Map<List<Link>, Frozen<Stakes>> = Map(),
}
  claim @known.first <= @known.last
  claim has_owners(@owners, @history, @known)

spec fn has_owners(owners: Map<Int, List<Period<Int?>>>, history: History, known: Span) -> Bool {
  every company_id: Int {
    every day in known.first..=known.last {
      owner = history.owner(company_id, day)
      if owners.has(company_id) { gives(owners[company_id], day, owner) } else { owner is none }
    }
  }
}

// Whether some period has this day, and each that does has this value.
spec fn gives<T: Copy + Equal>(periods: [Period<T>], day: Int, value: T) -> Bool {
  (any period in periods { period.days.first <= day <= period.days.last })
    and every period in periods {
      if period.days.first <= day <= period.days.last { period.value == value }
    }
}

// Returns each company's periods in order, which cover all time.
fn periods_of<T: Copy + Owned + Equal>(
  records: [Dated<T>],
  at_first: T,
) -> Map<Int, List<Period<T>>> {
  claim every company_id: Int {
    every day in all_time.first..=all_time.last {
      value = value_on(records, company_id, day, at_first)
      if result.has(company_id) { gives(result[company_id], day, value) } else { value == at_first }
    }
  }

  sorted = records.sorted_by(record => record.since)
  prove every company_id: Int {
    every day: Int {
      value_on(records, company_id, day, at_first) == last_begun(sorted, company_id, day, at_first)
    }
  }

  var by_company = Map<Int, List<Period<T>>>()
  for at, record in sorted {
    invariant every company_id: Int {
      every day in all_time.first..=all_time.last {
        value = last_begun(sorted[..at], company_id, day, at_first)
        if by_company.has(company_id) {
          gives(by_company[company_id], day, value)
        } else {
          value == at_first
        }
      }
    }

    // A company's last period is the only one that's still open, so the next record cuts just that.
    invariant every _, periods in by_company {
      periods.size > 0
        and periods[periods.size - 1].days.last == all_time.last
        and every later in sorted[at..] {
          every earlier in periods[..periods.size - 1] { earlier.days.last < later.since }
        }
    }

    edit periods =
      by_company.get_or_insert(record.company_id, [Period { days: all_time, value: at_first }])
    periods[periods.size - 1].days.last = record.since - 1
    periods.push(Period { days: Span { ..all_time, first: record.since }, value: record.value })
  }

  by_company
}

pub fn Register.new(
  since: DayNumber,
  owners: [Dated<Int?>],
  markets: [Dated<List<Int>>],
) -> Register {
  claim identical(result.history.owners, owners) and identical(result.history.markets, markets)
  claim every day: DayNumber { result.known.has(day) == (day >= since) }

  owner_periods = periods_of<Int?>(owners, none)
  var subsidiaries = Map<Int, List<Link>>()
  for company_id, periods in owner_periods {
    for period in periods {
      owner_id = period.value else continue
      subsidiaries.get_or_insert(owner_id, []).push(Link { id: company_id, days: period.days })
    }
  }

  Register {
    history: proof_only(History { owners, markets }),
    known: Span { ..all_time, first: since },
    owners: owner_periods,
    subsidiaries,
    markets: periods_of<List<Int>>(markets, []),
  }
}

// Splits a company's days between its owners, and `groups` for those on which it has none.
fn Register.climb(self, link: Link, edit above: List<Link>, edit groups: List<Link>) {
  claim every day in @known.first..=@known.last {
    every id: Int {
      is_linked(above, id, day)
        == (is_linked(old above, id, day)
          or (link.days.has(day) and @history.owner(link.id, day) == id))
    }
  }

  claim every day in @known.first..=@known.last {
    every id: Int {
      is_linked(groups, id, day)
        == (is_linked(old groups, id, day)
          or (id == link.id and link.days.has(day) and @history.owner(id, day) is none))
    }
  }

  claim if are_within([link], @known) and are_within(old above, @known) {
    are_within(above, @known)
  }

  periods = @owners.get(link.id) else return add_link(edit groups, link.id, link.days)
  for at, period in periods {
    invariant if are_within([link], @known) and are_within(old above, @known) {
      are_within(above, @known)
    }

    invariant every day: Int {
      every id: Int {
        is_linked(above, id, day)
          == (is_linked(old above, id, day)
            or (link.days.has(day)
              and any done in periods[..at] { done.days.has(day) and done.value == id }))
      }
    }

    invariant every day: Int {
      every id: Int {
        is_linked(groups, id, day)
          == (is_linked(old groups, id, day)
            or (id == link.id
              and link.days.has(day)
              and any done in periods[..at] { done.days.has(day) and done.value is none }))
      }
    }

    days = period.days.overlap(link.days)
    match period.value {
      some(owner_id) => add_link(edit above, owner_id, days)
      none => add_link(edit groups, link.id, days)
    }
  }
}

// Returns the owners of the companies in `level`, and adds those that have none to `groups`.
fn Register.owners_of(self, level: [Link], edit groups: List<Link>) -> List<Link> {
  claim every day in @known.first..=@known.last {
    every id: Int {
      is_linked(result, id, day) == any below: Int {
        is_linked(level, below, day) and @history.owner(below, day) == id
      }
    }
  }

  claim every day in @known.first..=@known.last {
    every id: Int {
      is_linked(groups, id, day)
        == (is_linked(old groups, id, day)
          or (is_linked(level, id, day) and @history.owner(id, day) is none))
    }
  }

  claim if are_within(level, @known) { are_within(result, @known) }

  var above = List<Link>()
  for at, link in level {
    invariant if are_within(level, @known) { are_within(above, @known) }
    invariant every day in @known.first..=@known.last {
      every id: Int {
        is_linked(above, id, day)
          == any done in level[..at] { done.days.has(day) and @history.owner(done.id, day) == id }
      }
    }

    invariant every day in @known.first..=@known.last {
      every id: Int {
        is_linked(groups, id, day)
          == (is_linked(old groups, id, day)
            or (is_linked(level[..at], id, day) and @history.owner(id, day) is none))
      }
    }

    @climb(link, edit above, edit groups)
  }

  above
}

// Returns the company's ultimate owners, or none if on some day its owners go round in a loop.
fn Register.groups_of(self, company_id: Int) -> List<Link>? {
  claim if result is some(groups) {
    every day in @known.first..=@known.last {
      (any group: Int { is_linked(groups, group, day) }) and every group: Int {
        is_linked(groups, group, day) == @history.is_in_group(company_id, group, day)
      }
    }
  }

  claim if result is none {
    any day in @known.first..=@known.last { not @history.has_group(company_id, day) }
  }

  var groups = List<Link>(), level: List<Link> = [Link { id: company_id, days: @known }]

  // Without a loop, a chain passes each owned company once at most.
  for depth in 0..@owners.size + 1 {
    invariant not level.is_empty() and are_within(level, @known)
    invariant every day in @known.first..=@known.last {
      every id: Int {
        is_linked(level, id, day) == (@history.above(company_id, depth, day) == id)
      }
    }

    invariant every day in @known.first..=@known.last {
      every id: Int {
        is_linked(groups, id, day)
          == (@history.owner(id, day) is none
            and any lower in 0..depth { @history.above(company_id, lower, day) == id })
      }
    }

    invariant every day in @known.first..=@known.last {
      @history.above(company_id, depth, day) is not none
        or any id: Int { is_linked(groups, id, day) }
    }

    level = @owners_of(level, edit groups)
    prove every day in @known.first..=@known.last {
      if @history.above(company_id, depth + 1, day) is some(id) { is_linked(level, id, day) }
    }

    if level.is_empty() {
      prove every day in @known.first..=@known.last {
        @history.above(company_id, depth + 1, day) is none
      }

      prove every day in @known.first..=@known.last {
        every id: Int {
          @history.is_under(company_id, id, day)
            == any lower in 0..depth + 1 { @history.above(company_id, lower, day) == id }
        }
      } by {
        history.chain_ends(@history, company_id, depth + 1, id, day)
      }

      return groups
    }
  }

  spec stuck = level[0]
  prove is_linked(level, stuck.id, stuck.days.first)
  proof history.long_chain_is_a_loop(
    @history,
    company_id,
    @owners.entry_list().map(entry => entry.key),
    stuck.days.first,
  )
  none
}

pub fn Register.has_loop_above(self, company_id: Int) -> Bool {
  claim result == any day in @known.first..=@known.last { not @history.has_group(company_id, day) }

  @groups_of(company_id) is none
}

// Returns the markets that a company is in, itself or through any that it owns.
fn Register.markets_under(self, top: Int) -> List<Link> {
  var found = List<Link>(), pending: List<Link> = [Link { id: top, days: @known }]
  while pending.pop() is some(member) {
    for period in @markets.get(member.id) else [] {
      days = period.days.overlap(member.days)
      if not days.is_empty() { found += period.value.map(id => Link { id, days }) }
    }

    for subsidiary in @subsidiaries.get(member.id) else [] {
      days = subsidiary.days.overlap(member.days)
      if not days.is_empty() { pending.push(Link { id: subsidiary.id, days }) }
    }
  }

  merged(found)
}

// Joins the links to one id whose days overlap or touch.
fn merged(links: [Link]) -> List<Link> {
  var joined = List<Link>()
  for link in links.sorted_by(link => (link.id, link.days.first)) {
    if edit joined.last() is some(last)
        and last.id == link.id
        and link.days.first <= last.days.last + 1 {
      last.days.last = max(last.days.last, link.days.last)
    } else {
      joined.push(link)
    }
  }

  joined
}

fn Register.stakes_in(edit self, groups: [Link]) -> Stakes {
  var stakes: Stakes = Map()
  for group in groups {
    if not @group_markets.has(group.id) { @group_markets[group.id] = @markets_under(group.id) }
    for market in @group_markets[group.id] {
      days = market.days.overlap(group.days)
      if not days.is_empty() {
        stakes.get_or_insert(market.id, []).push(Stake { group: group.id, days })
      }
    }
  }

  stakes
}

pub fn Register.stakes(edit self, company_id: Int) -> Frozen<Stakes> {
  groups = @groups_of(company_id) else panic("no loop of owners is ever saved")
  if not @stakes_by_groups.has(groups) { @stakes_by_groups[groups] = Frozen.of(@stakes_in(groups)) }
  @stakes_by_groups[groups]
}
