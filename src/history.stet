// What the dated records mean, for one day at a time. This is the standard that register.stet is
// proved against, so it's written to be obvious, and none of it is built.
part history/chains

import ./competition { Client, Scope, Stakes, compete, has_stake, is_off_limits }
import ./links { Link, is_linked }

// A record holds from its day until the company's next record of that kind.
pub data Dated<T> { company_id: Int, since: Int, value: T }

spec fn Dated.has_begun<T>(self, company_id: Int, day: Int) -> Bool {
  @company_id == company_id and @since <= day
}

// Returns the value in the last of the company's records that has begun by this day.
pub spec fn last_begun<T: Copy + Equal>(
  records: [Dated<T>],
  company_id: Int,
  day: Int,
  at_first: T,
) -> T {
  claim (result == at_first and every record in records { not record.has_begun(company_id, day) })
    or any at, record in records {
      record.has_begun(company_id, day)
        and result == record.value
        and every later in at + 1..records.size { not records[later].has_begun(company_id, day) }
    }

  last = records.last() else return at_first
  if last.has_begun(company_id, day) { return last.value }
  last_begun(records[..records.size - 1], company_id, day, at_first)
}

pub spec fn value_on<T: Copy + Equal>(
  records: [Dated<T>],
  company_id: Int,
  day: Int,
  at_first: T,
) -> T {
  // It's that of the latest record which has begun, whatever their order in the list. The tables
  // allow a company one record a day, so there's no tie.
  claim (result == at_first and every record in records { not record.has_begun(company_id, day) })
    or any latest in records {
      latest.has_begun(company_id, day) and result == latest.value and every other in records {
        not other.has_begun(company_id, day) or other.since <= latest.since
      }
    }

  last_begun(records.sorted_by(record => record.since), company_id, day, at_first)
}

pub data History { owners: List<Dated<Int?>>, markets: List<Dated<List<Int>>> }

// Before its first records, a company has no owner and is in no market.
pub spec fn History.owner(self, company_id: Int, day: Int) -> Int? {
  opaque
  value_on<Int?>(@owners, company_id, day, none)
}

// Returns the company that's this many owners up, or none if the chain ends below that.
pub spec fn History.above(self, company_id: Int, levels: Int, day: Int) -> Int? {
  if levels <= 0 { return company_id }
  @owner(try @above(company_id, levels - 1, day), day)
}

pub spec data Levels { count: Int }

// Whether a company is `top`, or is owned by it through any number of others.
pub spec fn History.is_under(self, company_id: Int, top: Int, day: Int) -> Bool {
  any levels: Levels {
    levels.count >= 0 and @above(company_id, levels.count, day) == top
  }
}

// A group goes by the id of its ultimate owner.
pub spec fn History.is_in_group(self, company_id: Int, group: Int, day: Int) -> Bool {
  @is_under(company_id, group, day) and @owner(group, day) is none
}

// It has none if its owners go round in a loop.
pub spec fn History.has_group(self, company_id: Int, day: Int) -> Bool {
  any group: Int { @is_in_group(company_id, group, day) }
}

// The company's own markets, and not those of its subsidiaries.
pub spec fn History.own_markets(self, company_id: Int, day: Int) -> List<Int> {
  opaque
  value_on<List<Int>>(@markets, company_id, day, [])
}

// Whether a company is in a market, itself or through any that it owns.
pub spec fn History.reaches(self, top: Int, market: Int, day: Int) -> Bool {
  opaque
  any member: Int {
    @is_under(member, top, day) and @own_markets(member, day).has(market)
  }
}

// Two companies compete if they're in different groups, and both groups are in one market.
pub spec fn History.are_rivals(self, one: Int, other: Int, day: Int) -> Bool {
  any ours: Int {
    any theirs: Int {
      @is_in_group(one, ours, day)
        and @is_in_group(other, theirs, day)
        and ours != theirs
        and any market: Int {
          @reaches(ours, market, day) and @reaches(theirs, market, day)
        }
    }
  }
}

// Whether the stakes have the company's group in each of that group's markets, and nothing else.
pub spec fn History.are_stakes_of(self, stakes: Stakes, company_id: Int, day: Int) -> Bool {
  every market: Int {
    every group: Int {
      has_stake(stakes, market, group, day)
        == (@is_in_group(company_id, group, day) and @reaches(group, market, day))
    }
  }
}

pub spec fn History.are_groups_of(self, groups: [Link], company_id: Int, day: Int) -> Bool {
  every group: Int {
    is_linked(groups, group, day) == @is_in_group(company_id, group, day)
  }
}

pub spec fn History.describes(self, client: Client, company_id: Int, day: Int) -> Bool {
  client.id == company_id
    and @are_groups_of(client.groups, company_id, day)
    and @are_stakes_of(client.stakes, company_id, day)
}

// Whether the scope has just these markets, and just the groups of these rivals.
pub spec fn History.is_scope_of(
  self,
  scope: Scope,
  market_ids: [Int],
  rival_ids: [Int],
  day: Int,
) -> Bool {
  (every market: Int { scope.market_ids.has(market) == market_ids.has(market) })
    and every group: Int {
      is_linked(scope.rival_groups, group, day)
        == any rival in rival_ids { @is_in_group(rival, group, day) }
    }
}

// The rules about promises only look at stakes. This carries them over to the records.
pub proof fn stakes_show_who_competes(
  history: History,
  one: Int,
  other: Int,
  ours: Stakes,
  theirs: Stakes,
  day: Int,
) {
  require history.are_stakes_of(ours, one, day), history.are_stakes_of(theirs, other, day)
  claim compete(ours, theirs, day) == history.are_rivals(one, other, day)

  // On both sides, each stake's group is the company's own, and is in that market.
  stakes_are_real(history, ours, one, day)
  stakes_are_real(history, theirs, other, day)
}

// Nobody is kept from a client by a promise to that same client, or to one with the same owner.
pub proof fn one_group_never_competes(
  history: History,
  one: Int,
  other: Int,
  owner_id: Int,
  day: Int,
) {
  require history.is_under(one, owner_id, day), history.is_under(other, owner_id, day)
  claim not history.are_rivals(one, other, day)

  share_a_group(history, one, other, owner_id, day)
}

// A client stays protected whoever buys it or its competitor, as long as the buyers differ.
pub proof fn a_sale_is_no_way_out(
  history: History,
  client: Int,
  rival: Int,
  market: Int,
  day: Int,
) {
  require history.own_markets(client, day).has(market), history.own_markets(rival, day).has(market)
  require history.has_group(client, day), history.has_group(rival, day)
  require every id: Int {
    not (history.is_under(client, id, day) and history.is_under(rival, id, day))
  }

  claim history.are_rivals(client, rival, day)
}

// A scope is about any company outside the client's group, whose own group is in a listed market or
// includes a named rival.
pub spec fn History.is_in_scope(
  self,
  client: Int,
  market_ids: [Int],
  rival_ids: [Int],
  other: Int,
  day: Int,
) -> Bool {
  any ours: Int {
    any theirs: Int {
      @is_in_group(client, ours, day)
        and @is_in_group(other, theirs, day)
        and ours != theirs
        and ((any market in market_ids { @reaches(theirs, market, day) })
          or any rival in rival_ids { @is_in_group(rival, theirs, day) })
    }
  }
}

// This carries the test of a scope over to the records.
pub proof fn a_scope_follows_the_records(
  history: History,
  client: Client,
  scope: Frozen<Scope>,
  market_ids: [Int],
  rival_ids: [Int],
  other: Client,
  day: Int,
) {
  require history.describes(client, client.id, day), history.describes(other, other.id, day)
  require history.is_scope_of(scope, market_ids, rival_ids, day)
  claim is_off_limits(client, scope, other, day)
    == history.is_in_scope(client.id, market_ids, rival_ids, other.id, day)
}

// Whatever a scope names, it keeps nobody from the client, or from a company with the same owner.
pub proof fn no_scope_bars_the_clients_group(
  history: History,
  client: Int,
  market_ids: [Int],
  rival_ids: [Int],
  other: Int,
  owner_id: Int,
  day: Int,
) {
  require history.is_under(client, owner_id, day), history.is_under(other, owner_id, day)
  claim not history.is_in_scope(client, market_ids, rival_ids, other, day)

  share_a_group(history, client, other, owner_id, day)
}

// A named rival can't get out of a scope by a change of market, or by a sale to a third party.
pub proof fn a_named_rival_stays_in_scope(
  history: History,
  client: Int,
  market_ids: [Int],
  rival_ids: [Int],
  rival: Int,
  day: Int,
) {
  require rival_ids.has(rival), history.has_group(client, day), history.has_group(rival, day)
  require every id: Int {
    not (history.is_under(client, id, day) and history.is_under(rival, id, day))
  }

  claim history.is_in_scope(client, market_ids, rival_ids, rival, day)
}
