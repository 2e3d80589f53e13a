// Follows dated records of ownership and markets, to find a company's groups and stakes. A record
// holds from its day until the company's next record of that kind. Before its first, a company has
// no owner and is in no market.
part register/periods, register/groups, register/markets

import time { DayNumber }
import ./competition { Client, Stakes, has_stake }
import ./history { Dated, History, last_begun, value_on }
import ./links { Link, add_link, are_within, is_linked, merged }
import ./spans { Span }

// It only answers for the days in `known`, so it needs no record that was replaced before them.
pub type Register {
  pub readonly history: ProofOnly<History>,
  pub readonly known: Span,
  owners: Map<Int, List<Period<Int?>>>,
  subsidiaries: Map<Int, List<Link>>,
  markets: Map<Int, List<Period<List<Int>>>>,

  // These are kept once they've been worked out, since many clients may share a large group.
  group_markets: Map<Int, List<Link>> = Map(),
  stakes_by_groups: Map<List<Link>, Frozen<Stakes>> = Map(),
}
  claim @known.first <= @known.last
  claim has_owners(@owners, @history, @known)
  claim has_subsidiaries(@subsidiaries, @history, @known)
  claim has_markets(@markets, @history, @known)
  // What has been kept is never wrong.
  claim every top, links in @group_markets { are_markets_under(links, top, @history, @known) }
  claim every groups, stakes in @stakes_by_groups {
    are_stakes_in(stakes, groups, @history, @known)
  }

spec fn has_owners(owners: Map<Int, List<Period<Int?>>>, history: History, known: Span) -> Bool {
  every company_id: Int {
    every day in known.first..=known.last {
      owner = history.owner(company_id, day)
      if owners.has(company_id) { gives(owners[company_id], day, owner) } else { owner is none }
    }
  }
}

spec fn has_subsidiaries(
  subsidiaries: Map<Int, List<Link>>,
  history: History,
  known: Span,
) -> Bool {
  every owner_id: Int {
    every company_id: Int {
      every day in known.first..=known.last {
        lists(subsidiaries, owner_id, company_id, day)
          == (history.owner(company_id, day) == owner_id)
      }
    }
  }
}

spec fn has_markets(
  markets: Map<Int, List<Period<List<Int>>>>,
  history: History,
  known: Span,
) -> Bool {
  every company_id: Int {
    every day in known.first..=known.last {
      own = history.own_markets(company_id, day)
      if markets.has(company_id) { gives(markets[company_id], day, own) } else { own.is_empty() }
    }
  }
}

// Whether these are just the markets that a company reaches.
spec fn are_markets_under(links: [Link], top: Int, history: History, known: Span) -> Bool {
  every market: Int {
    every day in known.first..=known.last {
      is_linked(links, market, day) == history.reaches(top, market, day)
    }
  }
}

spec fn are_stakes_in(stakes: Stakes, groups: [Link], history: History, known: Span) -> Bool {
  every day in known.first..=known.last {
    every market: Int {
      every group: Int {
        has_stake(stakes, market, group, day)
          == (is_linked(groups, group, day) and history.reaches(group, market, day))
      }
    }
  }
}

pub fn Register.new(
  since: DayNumber,
  owners: [Dated<Int?>],
  markets: [Dated<List<Int>>],
) -> Register {
  claim identical(result.history.owners, owners) and identical(result.history.markets, markets)
  claim result.known.first == since
  claim every day: DayNumber { result.known.has(day) == (day >= since) }

  owner_periods = periods_of<Int?>(owners, none)
  Register {
    history: proof_only(History { owners, markets }),
    known: Span { ..all_time, first: since },
    subsidiaries: subsidiaries_of(owner_periods),
    owners: owner_periods,
    markets: periods_of<List<Int>>(markets, []),
  }
}

fn add_stakes(edit stakes: Stakes, group: Link, markets: [Link]) {
  claim every day: Int {
    every market: Int {
      every id: Int {
        has_stake(stakes, market, id, day)
          == (has_stake(old stakes, market, id, day)
            or (id == group.id and group.days.has(day) and is_linked(markets, market, day)))
      }
    }
  }

  for link in markets {
    days = link.days.overlap(group.days)
    if not days.is_empty() {
      stakes.get_or_insert(link.id, []).push(Link { id: group.id, days })
    }
  }
}

fn Register.stakes_in(edit self, groups: [Link]) -> Stakes {
  claim are_stakes_in(result, groups, @history, @known)

  var stakes: Stakes = Map()
  for at, group in groups {
    invariant are_stakes_in(stakes, groups[..at], @history, @known)

    if not @group_markets.has(group.id) { @group_markets[group.id] = @markets_under(group.id) }
    add_stakes(edit stakes, group, @group_markets[group.id])
  }

  stakes
}

fn Register.client(edit self, id: Int) -> Client {
  claim identical(@history, old @history) and @known == old @known
  claim every day in @known.first..=@known.last { @history.describes(result, id, day) }

  groups = @groups_of(id) else panic("no loop of owners is ever saved")
  if not @stakes_by_groups.has(groups) { @stakes_by_groups[groups] = Frozen.of(@stakes_in(groups)) }
  Client { id, groups, stakes: @stakes_by_groups[groups] }
}

pub fn Register.clients(edit self, company_ids: [Int]) -> Map<Int, Frozen<Client>> {
  claim identical(@history, old @history) and @known == old @known
  claim every id in company_ids {
    result.has(id)
      and every day in @known.first..=@known.last { @history.describes(result[id], id, day) }
  }

  var found = Map<Int, Frozen<Client>>()
  for company_id in company_ids { found[company_id] = Frozen.of(@client(company_id)) }

  found
}

// Returns just each company's groups, for which no record of markets is needed.
pub fn Register.groups_of_each(self, company_ids: [Int]) -> Map<Int, List<Link>> {
  claim every id in company_ids {
    result.has(id)
      and every day in @known.first..=@known.last { @history.are_groups_of(result[id], id, day) }
  }

  var found = Map<Int, List<Link>>()
  for id in company_ids {
    found[id] = @groups_of(id) else panic("no loop of owners is ever saved")
  }

  found
}
