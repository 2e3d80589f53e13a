// When two companies compete.
import ./spans { Span, covers }

// On these days, a company belongs to this group. A group goes by the id of the company at its top.
pub data Stake { group: Int, days: Span }

// For each market's id, a company's stakes on the days when its group is in that market.
pub type Stakes = Map<Int, List<Stake>>

// `groups` covers every day, whether or not the group is in a market.
pub data Client { id: Int, groups: List<Stake>, stakes: Frozen<Stakes> }

pub spec fn names_group(stakes: [Stake], group: Int, day: Int) -> Bool {
  any stake in stakes {
    stake.group == group and stake.days.first <= day <= stake.days.last
  }
}

pub spec fn has_stake(stakes: Stakes, market: Int, group: Int, day: Int) -> Bool {
  stakes.has(market) and any stake in stakes[market] {
    stake.group == group and stake.days.first <= day <= stake.days.last
  }
}

spec fn compete_in_market(ours: [Stake], theirs: [Stake], day: Int) -> Bool {
  any our in ours {
    any their in theirs {
      our.group != their.group
        and our.days.first <= day <= our.days.last
        and their.days.first <= day <= their.days.last
    }
  }
}

// Whether the companies that have these stakes are in one market, and in different groups.
pub spec fn compete(ours: Stakes, theirs: Stakes, day: Int) -> Bool {
  any market: Int {
    ours.has(market) and theirs.has(market) and compete_in_market(ours[market], theirs[market], day)
  }
}

fn rival_days_in_market(ours: [Stake], theirs: [Stake], during: Span) -> List<Span> {
  claim every day: Int {
    covers(result, day) == (during.has(day) and compete_in_market(ours, theirs, day))
  }

  claim every span in result { span.first <= span.last }

  var found = List<Span>()
  for our in ours {
    for their in theirs {
      days = our.days.overlap(their.days).overlap(during)
      if our.group != their.group and not days.is_empty() { found.push(days) }
    }
  }

  found
}

// Returns the days of `during` on which two companies compete.
pub fn rival_days(ours: Stakes, theirs: Stakes, during: Span) -> List<Span> {
  claim every day: Int {
    covers(result, day) == (during.has(day) and compete(ours, theirs, day))
  }

  claim every span in result { span.first <= span.last }

  var found = List<Span>()
  if during.is_empty() { return found }

  // A conglomerate may be in hundreds of markets, so go through those of the narrower company.
  narrower = if ours.size <= theirs.size { ours } else { theirs }
  for market, _ in narrower {
    invariant every day: Int {
      if covers(found, day) { during.has(day) and compete(ours, theirs, day) }
    }

    invariant every done: Int {
      every day: Int {
        if ours.has(done)
            and theirs.has(done)
            and not _rest.has(done)
            and during.has(day)
            and compete_in_market(ours[done], theirs[done], day) {
          covers(found, day)
        }
      }
    }

    found += rival_days_in_market(
      ours.get(market) else continue,
      theirs.get(market) else continue,
      during,
    )
  }

  found
}
