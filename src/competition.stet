// When two companies compete.
import ./links { Link, is_linked }
import ./spans { Span, covers }

// A stake is a company's place in a market. For each market's id, these link the company to its
// group, on the days when that group is in the market.
pub type Stakes = Map<Int, List<Link>>

// `groups` covers every day, whether or not the group is in a market.
pub data Client { id: Int, groups: List<Link>, stakes: Frozen<Stakes> }

pub spec fn has_stake(stakes: Stakes, market: Int, group: Int, day: Int) -> Bool {
  stakes.has(market) and is_linked(stakes[market], group, day)
}

spec fn are_apart(ours: [Link], theirs: [Link], day: Int) -> Bool {
  any our in ours {
    any their in theirs {
      our.id != their.id
        and our.days.first <= day <= our.days.last
        and their.days.first <= day <= their.days.last
    }
  }
}

// Whether the companies that have these stakes are in one market, and in different groups.
pub spec fn compete(ours: Stakes, theirs: Stakes, day: Int) -> Bool {
  any market: Int {
    ours.has(market) and theirs.has(market) and are_apart(ours[market], theirs[market], day)
  }
}

fn days_apart(ours: [Link], theirs: [Link], during: Span) -> List<Span> {
  claim every day: Int {
    covers(result, day) == (during.has(day) and are_apart(ours, theirs, day))
  }

  claim every span in result { span.first <= span.last }

  var found = List<Span>()
  for our in ours {
    for their in theirs {
      days = our.days.overlap(their.days).overlap(during)
      if our.id != their.id and not days.is_empty() { found.push(days) }
    }
  }

  found
}

// Returns the days of `during` on which two companies compete.
pub fn rival_days(ours: Stakes, theirs: Stakes, during: Span) -> List<Span> {
  claim every day: Int {
    covers(result, day) == (during.has(day) and compete(ours, theirs, day))
  }

  claim every span in result { span.first <= span.last }

  var found = List<Span>()
  if during.is_empty() { return found }

  // A conglomerate may be in hundreds of markets, so go through those of the narrower company.
  narrower = if ours.size <= theirs.size { ours } else { theirs }
  for market, _ in narrower {
    invariant every day: Int {
      if covers(found, day) { during.has(day) and compete(ours, theirs, day) }
    }

    invariant every done: Int {
      every day: Int {
        if ours.has(done)
            and theirs.has(done)
            and not _rest.has(done)
            and during.has(day)
            and are_apart(ours[done], theirs[done], day) {
          covers(found, day)
        }
      }
    }

    found += days_apart(ours.get(market) else continue, theirs.get(market) else continue, during)
  }

  found
}

// Whom a contract names. A rival is kept as its groups, since the rest of a group counts with it.
pub type Scope { pub readonly market_ids: Set<Int>, pub readonly rival_groups: List<Link> }
  // They're searched for each pair of a person's bookings, so they're kept in order.
  claim every at, rival in @rival_groups {
    every earlier in 0..at { @rival_groups[earlier].id <= rival.id }
  }

pub fn Scope.new(market_ids: [Int], rival_groups: [Link]) -> Scope {
  claim every market: Int { result.market_ids.has(market) == market_ids.has(market) }
  claim every group: Int {
    every day: Int {
      is_linked(result.rival_groups, group, day) == is_linked(rival_groups, group, day)
    }
  }

  Scope { market_ids: Set.of(market_ids), rival_groups: rival_groups.sorted_by(rival => rival.id) }
}

// Adds one of a company's groups, for the days on which that includes a named rival.
fn Scope.add_days_with_rival(self, own: Link, edit found: List<Link>) {
  claim every group: Int {
    every day: Int {
      is_linked(found, group, day)
        == (is_linked(old found, group, day)
          or (group == own.id and own.days.has(day) and is_linked(@rival_groups, group, day)))
    }
  }

  first = @rival_groups.partition_point(rival => rival.id < own.id)
  for at in first..@rival_groups.size {
    rival = @rival_groups[at]
    if rival.id != own.id { break }
    found.push(Link { ..own, days: own.days.overlap(rival.days) })
  }
}

// Whether the company is in this group, and that's in a listed market or includes a named rival.
pub spec fn Scope.takes_in(self, other: Client, group: Int, day: Int) -> Bool {
  (any market: Int {
    @market_ids.has(market) and has_stake(other.stakes, market, group, day)
  }) or (is_linked(other.groups, group, day) and is_linked(@rival_groups, group, day))
}

// Returns a company's stakes in the listed markets.
fn Scope.listed_stakes(self, stakes: Stakes) -> List<Link> {
  claim every group: Int {
    every day: Int {
      is_linked(result, group, day) == any market: Int {
        @market_ids.has(market) and has_stake(stakes, market, group, day)
      }
    }
  }

  var found = List<Link>()

  // Either may have hundreds of markets, so go through those of the narrower.
  if @market_ids.size <= stakes.size {
    for market in @market_ids {
      invariant every group: Int {
        every day: Int {
          is_linked(found, group, day) == any done: Int {
            @market_ids.has(done) and not _rest.has(done) and has_stake(stakes, done, group, day)
          }
        }
      }

      found += stakes.get(market) else continue
    }
  } else {
    for market, held in stakes {
      invariant every group: Int {
        every day: Int {
          is_linked(found, group, day) == any done: Int {
            @market_ids.has(done) and not _rest.has(done) and has_stake(stakes, done, group, day)
          }
        }
      }

      if @market_ids.has(market) { found += held }
    }
  }

  found
}

// Returns the company's groups, for the days on which the scope takes them in.
fn Scope.groups_taken_in(self, other: Client) -> List<Link> {
  claim every group: Int {
    every day: Int {
      is_linked(result, group, day) == @takes_in(other, group, day)
    }
  }

  var found = @listed_stakes(other.stakes)
  spec listed = found
  for at, own in other.groups {
    invariant every group: Int {
      every day: Int {
        is_linked(found, group, day)
          == (is_linked(listed, group, day)
            or (is_linked(other.groups[..at], group, day) and is_linked(@rival_groups, group, day)))
      }
    }

    @add_days_with_rival(own, edit found)
  }

  found
}

// Whether a promise to `client` is about `other` on this day. A scope replaces the usual test.
pub spec fn is_off_limits(client: Client, scope: Frozen<Scope>?, other: Client, day: Int) -> Bool {
  named = scope else return compete(client.stakes, other.stakes, day)
  any ours: Int {
    any theirs: Int {
      is_linked(client.groups, ours, day) and ours != theirs and named.takes_in(other, theirs, day)
    }
  }
}

// Whether a scope names nothing that the current one doesn't. Having none can't be compared with
// having one.
pub fn is_no_wider(scope: Frozen<Scope>?, current: Frozen<Scope>?) -> Bool {
  new = scope else return current is none
  current is some(named)
    and named.market_ids.has_all(new.market_ids)
    and new.rival_groups.all(rival => named.rival_groups.has(rival))
}

pub fn off_limits_days(
  client: Client,
  scope: Frozen<Scope>?,
  other: Client,
  during: Span,
) -> List<Span> {
  claim every day: Int {
    covers(result, day) == (during.has(day) and is_off_limits(client, scope, other, day))
  }

  claim every span in result { span.first <= span.last }

  named = scope else return rival_days(client.stakes, other.stakes, during)
  theirs = named.groups_taken_in(other)
  prove every day: Int {
    every their in theirs {
      if their.days.first <= day <= their.days.last { is_linked(theirs, their.id, day) }
    }
  }

  prove every day: Int {
    every our in client.groups {
      if our.days.first <= day <= our.days.last { is_linked(client.groups, our.id, day) }
    }
  }

  days_apart(client.groups, theirs, during)
}
