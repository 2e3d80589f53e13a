// Follows dated records of ownership and markets, to find a company's stakes. A record holds from
// its day until the company's next record of that kind. Before its first, a company has no owner
// and is in no market.
import time { DayNumber }
import ./competition { Stake, Stakes, has_stake }
import ./history { Dated, History, Levels, last_begun, value_on }
import ./spans { Span }

// These are far outside the calendar.
const all_time = Span { first: -1_000_000_000, last: 1_000_000_000 }

// The days on which a company is tied to an owner, a subsidiary or a market.
data Link { id: Int, days: Span }
data Period<T> { days: Span, value: T }

spec fn is_linked(links: [Link], id: Int, day: Int) -> Bool {
  any link in links { link.id == id and link.days.first <= day <= link.days.last }
}

// Whether each link has some days, and all of them are in this span.
spec fn are_within(links: [Link], span: Span) -> Bool {
  every link in links { span.first <= link.days.first <= link.days.last <= span.last }
}

// Adds a link, unless it has no days.
fn add_link(edit links: List<Link>, id: Int, days: Span) {
  claim every other: Int {
    every day: Int {
      is_linked(links, other, day)
        == (is_linked(old links, other, day) or (other == id and days.has(day)))
    }
  }

  if not days.is_empty() { links.push(Link { id, days }) }
}

// It only answers for the days in `known`, so it needs no record that was replaced before them.
pub type Register {
  pub readonly history: ProofOnly<History>,
  pub readonly known: Span,
  owners: Map<Int, List<Period<Int?>>>,
  subsidiaries: Map<Int, List<Link>>,
  markets: Map<Int, List<Period<List<Int>>>>,

  // These are kept once they've been worked out, since many clients may share a large group.
  group_markets: Map<Int, List<Link>> = Map(),
  stakes_by_groups: Map<List<Link>, Frozen<Stakes>> = Map(),
}
  claim @known.first <= @known.last
  claim has_owners(@owners, @history, @known)
  claim has_subsidiaries(@subsidiaries, @history, @known)
  claim has_markets(@markets, @history, @known)
  // What has been kept is never wrong.
  claim every top, links in @group_markets { are_markets_under(links, top, @history, @known) }
  claim every groups, stakes in @stakes_by_groups {
    are_stakes_in(stakes, groups, @history, @known)
  }

spec fn has_owners(owners: Map<Int, List<Period<Int?>>>, history: History, known: Span) -> Bool {
  every company_id: Int {
    every day in known.first..=known.last {
      owner = history.owner(company_id, day)
      if owners.has(company_id) { gives(owners[company_id], day, owner) } else { owner is none }
    }
  }
}

spec fn has_subsidiaries(
  subsidiaries: Map<Int, List<Link>>,
  history: History,
  known: Span,
) -> Bool {
  every owner_id: Int {
    every company_id: Int {
      every day in known.first..=known.last {
        lists(subsidiaries, owner_id, company_id, day)
          == (history.owner(company_id, day) == owner_id)
      }
    }
  }
}

spec fn has_markets(
  markets: Map<Int, List<Period<List<Int>>>>,
  history: History,
  known: Span,
) -> Bool {
  every company_id: Int {
    every day in known.first..=known.last {
      own = history.own_markets(company_id, day)
      if markets.has(company_id) { gives(markets[company_id], day, own) } else { own.is_empty() }
    }
  }
}

// Whether these are just the markets that a company reaches.
spec fn are_markets_under(links: [Link], top: Int, history: History, known: Span) -> Bool {
  every market: Int {
    every day in known.first..=known.last {
      is_linked(links, market, day) == history.reaches(top, market, day)
    }
  }
}

spec fn are_stakes_in(stakes: Stakes, groups: [Link], history: History, known: Span) -> Bool {
  every day in known.first..=known.last {
    every market: Int {
      every group: Int {
        has_stake(stakes, market, group, day)
          == (is_linked(groups, group, day) and history.reaches(group, market, day))
      }
    }
  }
}

// Whether some period has this day, and each that does has this value.
spec fn gives<T: Copy + Equal>(periods: [Period<T>], day: Int, value: T) -> Bool {
  (any period in periods { period.days.first <= day <= period.days.last })
    and every period in periods {
      if period.days.first <= day <= period.days.last { period.value == value }
    }
}

// Returns each company's periods in order, which cover all time.
fn periods_of<T: Copy + Owned + Equal>(
  records: [Dated<T>],
  at_first: T,
) -> Map<Int, List<Period<T>>> {
  claim every company_id: Int {
    every day in all_time.first..=all_time.last {
      value = value_on(records, company_id, day, at_first)
      if result.has(company_id) { gives(result[company_id], day, value) } else { value == at_first }
    }
  }

  sorted = records.sorted_by(record => record.since)
  prove every company_id: Int {
    every day: Int {
      value_on(records, company_id, day, at_first) == last_begun(sorted, company_id, day, at_first)
    }
  }

  var by_company = Map<Int, List<Period<T>>>()
  for at, record in sorted {
    invariant every company_id: Int {
      every day in all_time.first..=all_time.last {
        value = last_begun(sorted[..at], company_id, day, at_first)
        if by_company.has(company_id) {
          gives(by_company[company_id], day, value)
        } else {
          value == at_first
        }
      }
    }

    // A company's last period is the only one that's still open, so the next record cuts just that.
    invariant every _, periods in by_company {
      periods.size > 0
        and periods[periods.size - 1].days.last == all_time.last
        and every later in sorted[at..] {
          every earlier in periods[..periods.size - 1] { earlier.days.last < later.since }
        }
    }

    edit periods =
      by_company.get_or_insert(record.company_id, [Period { days: all_time, value: at_first }])
    periods[periods.size - 1].days.last = record.since - 1
    periods.push(Period { days: Span { ..all_time, first: record.since }, value: record.value })
  }

  by_company
}

spec fn is_owned(periods: [Period<Int?>], owner_id: Int, day: Int) -> Bool {
  any period in periods {
    period.value == owner_id and period.days.first <= day <= period.days.last
  }
}

spec fn lists(
  subsidiaries: Map<Int, List<Link>>,
  owner_id: Int,
  company_id: Int,
  day: Int,
) -> Bool {
  subsidiaries.has(owner_id) and is_linked(subsidiaries[owner_id], company_id, day)
}

fn add_subsidiary(
  edit subsidiaries: Map<Int, List<Link>>,
  company_id: Int,
  periods: [Period<Int?>],
) {
  claim every owner_id: Int {
    every id: Int {
      every day: Int {
        lists(subsidiaries, owner_id, id, day)
          == (lists(old subsidiaries, owner_id, id, day)
            or (id == company_id and is_owned(periods, owner_id, day)))
      }
    }
  }

  for period in periods {
    add_link(
      edit subsidiaries.get_or_insert(period.value else continue, []),
      company_id,
      period.days,
    )
  }
}

fn subsidiaries_of(owners: Map<Int, List<Period<Int?>>>) -> Map<Int, List<Link>> {
  claim every owner_id: Int {
    every id: Int {
      every day: Int {
        lists(result, owner_id, id, day) == (owners.has(id) and is_owned(owners[id], owner_id, day))
      }
    }
  }

  var subsidiaries = Map<Int, List<Link>>()
  for company_id, periods in owners {
    invariant every owner_id: Int {
      every id: Int {
        every day: Int {
          lists(subsidiaries, owner_id, id, day)
            == (owners.has(id) and not _rest.has(id) and is_owned(owners[id], owner_id, day))
        }
      }
    }

    add_subsidiary(edit subsidiaries, company_id, periods)
  }

  subsidiaries
}

pub fn Register.new(
  since: DayNumber,
  owners: [Dated<Int?>],
  markets: [Dated<List<Int>>],
) -> Register {
  claim identical(result.history.owners, owners) and identical(result.history.markets, markets)
  claim every day: DayNumber { result.known.has(day) == (day >= since) }

  owner_periods = periods_of<Int?>(owners, none)
  Register {
    history: proof_only(History { owners, markets }),
    known: Span { ..all_time, first: since },
    subsidiaries: subsidiaries_of(owner_periods),
    owners: owner_periods,
    markets: periods_of<List<Int>>(markets, []),
  }
}

// Splits a company's days between its owners, and `groups` for those on which it has none.
fn Register.climb(self, link: Link, edit above: List<Link>, edit groups: List<Link>) {
  claim every day in @known.first..=@known.last {
    every id: Int {
      is_linked(above, id, day)
        == (is_linked(old above, id, day)
          or (link.days.has(day) and @history.owner(link.id, day) == id))
    }
  }

  claim every day in @known.first..=@known.last {
    every id: Int {
      is_linked(groups, id, day)
        == (is_linked(old groups, id, day)
          or (id == link.id and link.days.has(day) and @history.owner(id, day) is none))
    }
  }

  claim if are_within([link], @known) and are_within(old above, @known) {
    are_within(above, @known)
  }

  periods = @owners.get(link.id) else return add_link(edit groups, link.id, link.days)
  for at, period in periods {
    invariant if are_within([link], @known) and are_within(old above, @known) {
      are_within(above, @known)
    }

    invariant every day: Int {
      every id: Int {
        is_linked(above, id, day)
          == (is_linked(old above, id, day)
            or (link.days.has(day)
              and any done in periods[..at] { done.days.has(day) and done.value == id }))
      }
    }

    invariant every day: Int {
      every id: Int {
        is_linked(groups, id, day)
          == (is_linked(old groups, id, day)
            or (id == link.id
              and link.days.has(day)
              and any done in periods[..at] { done.days.has(day) and done.value is none }))
      }
    }

    days = period.days.overlap(link.days)
    match period.value {
      some(owner_id) => add_link(edit above, owner_id, days)
      none => add_link(edit groups, link.id, days)
    }
  }
}

// Returns the owners of the companies in `level`, and adds those that have none to `groups`.
fn Register.owners_of(self, level: [Link], edit groups: List<Link>) -> List<Link> {
  claim every day in @known.first..=@known.last {
    every id: Int {
      is_linked(result, id, day) == any below: Int {
        is_linked(level, below, day) and @history.owner(below, day) == id
      }
    }
  }

  claim every day in @known.first..=@known.last {
    every id: Int {
      is_linked(groups, id, day)
        == (is_linked(old groups, id, day)
          or (is_linked(level, id, day) and @history.owner(id, day) is none))
    }
  }

  claim if are_within(level, @known) { are_within(result, @known) }

  var above = List<Link>()
  for at, link in level {
    invariant every day in @known.first..=@known.last {
      every id: Int {
        is_linked(above, id, day)
          == any done in level[..at] { done.days.has(day) and @history.owner(done.id, day) == id }
      }
    }

    @climb(link, edit above, edit groups)
  }

  above
}

// Returns the company's ultimate owners, or none if on some day its owners go round in a loop.
fn Register.groups_of(self, company_id: Int) -> List<Link>? {
  claim if result is some(groups) {
    every day in @known.first..=@known.last {
      (any group: Int { is_linked(groups, group, day) }) and every group: Int {
        is_linked(groups, group, day) == @history.is_in_group(company_id, group, day)
      }
    }
  }

  claim if result is none {
    any day in @known.first..=@known.last { not @history.has_group(company_id, day) }
  }

  var groups = List<Link>(), level: List<Link> = [Link { id: company_id, days: @known }]

  // Without a loop, a chain passes each owned company once at most.
  for depth in 0..@owners.size + 1 {
    invariant every day in @known.first..=@known.last {
      every id: Int {
        is_linked(level, id, day) == (@history.above(company_id, depth, day) == id)
      }
    }

    invariant every day in @known.first..=@known.last {
      every id: Int {
        is_linked(groups, id, day)
          == (@history.owner(id, day) is none
            and any lower in 0..depth { @history.above(company_id, lower, day) == id })
      }
    }

    invariant every day in @known.first..=@known.last {
      @history.above(company_id, depth, day) is not none
        or any id: Int { is_linked(groups, id, day) }
    }

    level = @owners_of(level, edit groups)
    prove every day in @known.first..=@known.last {
      if @history.above(company_id, depth + 1, day) is some(id) { is_linked(level, id, day) }
    }

    if level.is_empty() {
      prove every day in @known.first..=@known.last {
        @history.above(company_id, depth + 1, day) is none
      }

      prove every day in @known.first..=@known.last {
        every id: Int {
          @history.is_under(company_id, id, day)
            == any lower in 0..depth + 1 { @history.above(company_id, lower, day) == id }
        }
      } by {
        history.chain_ends(@history, company_id, depth + 1, id, day)
      }

      return groups
    }
  }

  spec stuck = level[0]
  prove is_linked(level, stuck.id, stuck.days.first)
  proof history.long_chain_is_a_loop(
    @history,
    company_id,
    @owners.entry_list().map(entry => entry.key),
    stuck.days.first,
  )
  none
}

pub fn Register.has_loop_above(self, company_id: Int) -> Bool {
  claim result == any day in @known.first..=@known.last { not @history.has_group(company_id, day) }

  @groups_of(company_id) is none
}

fn Register.add_own_markets(self, member: Link, edit found: List<Link>) {
  claim every day in @known.first..=@known.last {
    every market: Int {
      is_linked(found, market, day)
        == (is_linked(old found, market, day)
          or (member.days.has(day) and @history.own_markets(member.id, day).has(market)))
    }
  }

  periods = @markets.get(member.id) else return
  for at, period in periods {
    invariant every day: Int {
      every market: Int {
        is_linked(found, market, day)
          == (is_linked(old found, market, day)
            or (member.days.has(day)
              and any done in periods[..at] { done.days.has(day) and done.value.has(market) }))
      }
    }

    days = period.days.overlap(member.days)
    if not days.is_empty() { found += period.value.map(id => Link { id, days }) }
  }
}

fn Register.add_subsidiaries(self, member: Link, edit pending: List<Link>) {
  claim every day in @known.first..=@known.last {
    every id: Int {
      is_linked(pending, id, day)
        == (is_linked(old pending, id, day)
          or (member.days.has(day) and @history.owner(id, day) == member.id))
    }
  }

  subsidiaries = @subsidiaries.get(member.id) else return
  for at, subsidiary in subsidiaries {
    invariant every day: Int {
      every id: Int {
        is_linked(pending, id, day)
          == (is_linked(old pending, id, day)
            or (member.days.has(day) and is_linked(subsidiaries[..at], id, day)))
      }
    }

    add_link(edit pending, subsidiary.id, subsidiary.days.overlap(member.days))
  }
}

spec fn any_reaches(members: [Link], history: History, market: Int, day: Int) -> Bool {
  any id: Int {
    is_linked(members, id, day) and history.reaches(id, market, day)
  }
}

// Returns the markets that a company is in, itself or through any that it owns.
fn Register.markets_under(self, top: Int) -> List<Link> {
  claim are_markets_under(result, top, @history, @known)

  var found = List<Link>(), pending: List<Link> = [Link { id: top, days: @known }]
  while not pending.is_empty() {
    invariant every day in @known.first..=@known.last {
      every market: Int {
        @history.reaches(top, market, day)
          == (is_linked(found, market, day) or any_reaches(pending, @history, market, day))
      }
    }

    member = pending.remove(pending.size - 1)

    prove every day: Int {
      every market: Int {
        @history.reaches(member.id, market, day)
          == (@history.own_markets(member.id, day).has(market) or any id: Int {
            @history.owner(id, day) == member.id and @history.reaches(id, market, day)
          })
      }
    } by {
      history.reaches_through_subsidiaries(@history, member.id, market, day)
    }

    @add_own_markets(member, edit found)
    @add_subsidiaries(member, edit pending)
  }

  merged(found)
}

// Joins the links to one id whose days overlap or touch.
fn merged(links: [Link]) -> List<Link> {
  claim every id: Int {
    every day: Int { is_linked(result, id, day) == is_linked(links, id, day) }
  }

  sorted = links.sorted_by(link => (link.id, link.days.first))
  var joined = List<Link>()
  for at, link in sorted {
    invariant every id: Int {
      every day: Int {
        is_linked(joined, id, day) == is_linked(sorted[..at], id, day)
      }
    }

    // So a link that's joined to the last one never begins before it.
    invariant if joined.last() is some(last) {
      every later in sorted[at..] { later.id != last.id or last.days.first <= later.days.first }
    }

    if edit joined.last() is some(last)
        and last.id == link.id
        and link.days.first <= last.days.last + 1 {
      last.days.last = max(last.days.last, link.days.last)
    } else {
      joined.push(link)
    }
  }

  joined
}

fn add_stakes(edit stakes: Stakes, group: Link, markets: [Link]) {
  claim every day: Int {
    every market: Int {
      every id: Int {
        has_stake(stakes, market, id, day)
          == (has_stake(old stakes, market, id, day)
            or (id == group.id and group.days.has(day) and is_linked(markets, market, day)))
      }
    }
  }

  for link in markets {
    days = link.days.overlap(group.days)
    if not days.is_empty() {
      stakes.get_or_insert(link.id, []).push(Stake { group: group.id, days })
    }
  }
}

fn Register.stakes_in(edit self, groups: [Link]) -> Stakes {
  claim are_stakes_in(result, groups, @history, @known)

  var stakes: Stakes = Map()
  for at, group in groups {
    invariant are_stakes_in(stakes, groups[..at], @history, @known)

    if not @group_markets.has(group.id) { @group_markets[group.id] = @markets_under(group.id) }
    add_stakes(edit stakes, group, @group_markets[group.id])
  }

  stakes
}

fn Register.stakes(edit self, company_id: Int) -> Frozen<Stakes> {
  claim identical(@history, old @history) and @known == old @known
  claim every day in @known.first..=@known.last { @history.are_stakes_of(result, company_id, day) }

  groups = @groups_of(company_id) else panic("no loop of owners is ever saved")
  if not @stakes_by_groups.has(groups) { @stakes_by_groups[groups] = Frozen.of(@stakes_in(groups)) }
  @stakes_by_groups[groups]
}

pub fn Register.stakes_of_each(edit self, company_ids: [Int]) -> Map<Int, Frozen<Stakes>> {
  claim identical(@history, old @history) and @known == old @known
  claim every id in company_ids {
    result.has(id)
      and every day in @known.first..=@known.last { @history.are_stakes_of(result[id], id, day) }
  }

  var found = Map<Int, Frozen<Stakes>>()
  for company_id in company_ids { found[company_id] = @stakes(company_id) }

  found
}
