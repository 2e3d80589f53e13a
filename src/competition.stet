// When two companies compete.
import ./spans { Span, covers }

// On these days, a company belongs to this group. A group goes by the id of the company at its top.
pub data Stake { group: Int, days: Span }

// For each market's id, a company's stakes on the days when its group is in that market.
pub type Stakes = Map<Int, List<Stake>>

// `groups` covers every day, whether or not the group is in a market.
pub data Client { id: Int, groups: List<Stake>, stakes: Frozen<Stakes> }

pub spec fn names_group(stakes: [Stake], group: Int, day: Int) -> Bool {
  any stake in stakes {
    stake.group == group and stake.days.first <= day <= stake.days.last
  }
}

pub spec fn has_stake(stakes: Stakes, market: Int, group: Int, day: Int) -> Bool {
  stakes.has(market) and any stake in stakes[market] {
    stake.group == group and stake.days.first <= day <= stake.days.last
  }
}

spec fn are_apart(ours: [Stake], theirs: [Stake], day: Int) -> Bool {
  any our in ours {
    any their in theirs {
      our.group != their.group
        and our.days.first <= day <= our.days.last
        and their.days.first <= day <= their.days.last
    }
  }
}

// Whether the companies that have these stakes are in one market, and in different groups.
pub spec fn compete(ours: Stakes, theirs: Stakes, day: Int) -> Bool {
  any market: Int {
    ours.has(market) and theirs.has(market) and are_apart(ours[market], theirs[market], day)
  }
}

fn days_apart(ours: [Stake], theirs: [Stake], during: Span) -> List<Span> {
  claim every day: Int {
    covers(result, day) == (during.has(day) and are_apart(ours, theirs, day))
  }

  claim every span in result { span.first <= span.last }

  var found = List<Span>()
  for our in ours {
    for their in theirs {
      days = our.days.overlap(their.days).overlap(during)
      if our.group != their.group and not days.is_empty() { found.push(days) }
    }
  }

  found
}

// Returns the days of `during` on which two companies compete.
pub fn rival_days(ours: Stakes, theirs: Stakes, during: Span) -> List<Span> {
  claim every day: Int {
    covers(result, day) == (during.has(day) and compete(ours, theirs, day))
  }

  claim every span in result { span.first <= span.last }

  var found = List<Span>()
  if during.is_empty() { return found }

  // A conglomerate may be in hundreds of markets, so go through those of the narrower company.
  narrower = if ours.size <= theirs.size { ours } else { theirs }
  for market, _ in narrower {
    invariant every day: Int {
      if covers(found, day) { during.has(day) and compete(ours, theirs, day) }
    }

    invariant every done: Int {
      every day: Int {
        if ours.has(done)
            and theirs.has(done)
            and not _rest.has(done)
            and during.has(day)
            and are_apart(ours[done], theirs[done], day) {
          covers(found, day)
        }
      }
    }

    found += days_apart(ours.get(market) else continue, theirs.get(market) else continue, during)
  }

  found
}

// Whom a contract names. A rival is kept as its groups, since the rest of a group counts with it.
pub type Scope { pub readonly market_ids: Set<Int>, pub readonly rival_groups: List<Stake> }
  // They're searched for each pair of a person's bookings, so they're kept in order.
  claim every at, stake in @rival_groups {
    every earlier in 0..at { @rival_groups[earlier].group <= stake.group }
  }

pub fn Scope.new(market_ids: [Int], rival_groups: [Stake]) -> Scope {
  claim every market: Int { result.market_ids.has(market) == market_ids.has(market) }
  claim every group: Int {
    every day: Int {
      names_group(result.rival_groups, group, day) == names_group(rival_groups, group, day)
    }
  }

  Scope {
    market_ids: Set.of(market_ids),
    rival_groups: rival_groups.sorted_by(stake => stake.group),
  }
}

// Adds the days of a stake on which its group includes a named rival.
fn Scope.add_days_with_rival(self, own: Stake, edit found: List<Stake>) {
  claim every group: Int {
    every day: Int {
      names_group(found, group, day)
        == (names_group(old found, group, day)
          or (group == own.group and own.days.has(day) and names_group(@rival_groups, group, day)))
    }
  }

  first = @rival_groups.partition_point(rival => rival.group < own.group)
  for at in first..@rival_groups.size {
    rival = @rival_groups[at]
    if rival.group != own.group { break }
    found.push(Stake { ..own, days: own.days.overlap(rival.days) })
  }
}

// Whether the company is in this group, and that's in a listed market or includes a named rival.
pub spec fn Scope.takes_in(self, other: Client, group: Int, day: Int) -> Bool {
  (any market: Int {
    @market_ids.has(market) and has_stake(other.stakes, market, group, day)
  }) or (names_group(other.groups, group, day) and names_group(@rival_groups, group, day))
}

// Returns a company's stakes in the listed markets.
fn Scope.listed_stakes(self, stakes: Stakes) -> List<Stake> {
  claim every group: Int {
    every day: Int {
      names_group(result, group, day) == any market: Int {
        @market_ids.has(market) and has_stake(stakes, market, group, day)
      }
    }
  }

  var found = List<Stake>()

  // Either may have hundreds of markets, so go through those of the narrower.
  if @market_ids.size <= stakes.size {
    for market in @market_ids {
      invariant every group: Int {
        every day: Int {
          names_group(found, group, day) == any done: Int {
            @market_ids.has(done) and not _rest.has(done) and has_stake(stakes, done, group, day)
          }
        }
      }

      found += stakes.get(market) else continue
    }
  } else {
    for market, held in stakes {
      invariant every group: Int {
        every day: Int {
          names_group(found, group, day) == any done: Int {
            @market_ids.has(done) and not _rest.has(done) and has_stake(stakes, done, group, day)
          }
        }
      }

      if @market_ids.has(market) { found += held }
    }
  }

  found
}

// Returns the company's stakes on the days when the scope takes in its group.
fn Scope.stakes_of(self, other: Client) -> List<Stake> {
  claim every group: Int {
    every day: Int {
      names_group(result, group, day) == @takes_in(other, group, day)
    }
  }

  var found = @listed_stakes(other.stakes)
  spec listed = found
  for at, own in other.groups {
    invariant every group: Int {
      every day: Int {
        names_group(found, group, day)
          == (names_group(listed, group, day)
            or (names_group(other.groups[..at], group, day)
              and names_group(@rival_groups, group, day)))
      }
    }

    @add_days_with_rival(own, edit found)
  }

  found
}

// Whether a promise to `client` is about `other` on this day. A scope replaces the usual test.
pub spec fn is_off_limits(client: Client, scope: Frozen<Scope>?, other: Client, day: Int) -> Bool {
  named = scope else return compete(client.stakes, other.stakes, day)
  any ours: Int {
    any theirs: Int {
      names_group(client.groups, ours, day)
        and ours != theirs
        and named.takes_in(other, theirs, day)
    }
  }
}

// Whether a scope names nothing that the current one doesn't. Having none can't be compared with
// having one.
pub fn is_no_wider(scope: Frozen<Scope>?, current: Frozen<Scope>?) -> Bool {
  new = scope else return current is none
  current is some(named)
    and named.market_ids.has_all(new.market_ids)
    and new.rival_groups.all(stake => named.rival_groups.has(stake))
}

pub fn off_limits_days(
  client: Client,
  scope: Frozen<Scope>?,
  other: Client,
  during: Span,
) -> List<Span> {
  claim every day: Int {
    covers(result, day) == (during.has(day) and is_off_limits(client, scope, other, day))
  }

  claim every span in result { span.first <= span.last }

  named = scope else return rival_days(client.stakes, other.stakes, during)
  theirs = named.stakes_of(other)
  prove every day: Int {
    every their in theirs {
      if their.days.first <= day <= their.days.last { names_group(theirs, their.group, day) }
    }
  }

  prove every day: Int {
    every our in client.groups {
      if our.days.first <= day <= our.days.last { names_group(client.groups, our.group, day) }
    }
  }

  days_apart(client.groups, theirs, during)
}
