// Lemmas about chains of owners, for the proofs in history.stet and register.stet.
part of history

// Nobody is above the end of a chain.
pub proof fn chain_ends(history: History, company_id: Int, end: Int, top: Int, day: Int) {
  require history.above(company_id, end, day) is none
  claim history.is_under(company_id, top, day)
    == any lower in 0..end { history.above(company_id, lower, day) == top }

  prove every levels: Levels {
    if levels.count >= end { history.above(company_id, levels.count, day) is none }
  }
}

proof fn stays_ended(history: History, company_id: Int, end: Int, levels: Int, day: Int) {
  require history.above(company_id, end, day) is none, levels >= end
  claim history.above(company_id, levels, day) is none
}

proof fn is_under_by(history: History, company_id: Int, levels: Levels, top: Int, day: Int) {
  require levels.count >= 0, history.above(company_id, levels.count, day) == top
  claim history.is_under(company_id, top, day)
}

// A chain that's longer than the list of all owned companies has passed one twice, so it never
// ends.
pub proof fn long_chain_is_a_loop(history: History, company_id: Int, owned: [Int], day: Int) {
  require every id: Int { history.owner(id, day) is none or owned.has(id) }
  require history.above(company_id, owned.size + 1, day) is not none
  claim not history.has_group(company_id, day)

  prove every levels: Levels {
    if levels.count >= 0 and history.above(company_id, levels.count, day) is some(top) {
      history.owner(top, day) is not none
    }
  } by {
    chain_is_short(history, company_id, owned, levels.count, day)
  }
}

proof fn chain_is_short(history: History, company_id: Int, owned: [Int], top: Int, day: Int) {
  require every id: Int { history.owner(id, day) is none or owned.has(id) }
  require history.above(company_id, top, day) is not none,
    history.above(company_id, top + 1, day) is none
  claim history.above(company_id, owned.size + 1, day) is none

  prove every level in 0..=top { history.above(company_id, level, day) is not none } by {
    stays_ended(history, company_id, level, top, day)
  }

  prove every level in 0..top { history.above(company_id, level + 1, day) is not none }
  prove every high in 0..top {
    every low in 0..high {
      history.above(company_id, low, day) != history.above(company_id, high, day)
    }
  } by {
    chain_repeats(history, company_id, low, high, top + 1 - high, day)
  }

  pigeonhole(range_list(0, top), level => history.above(company_id, level, day) else 0, owned)
}

proof fn chain_repeats(
  history: History,
  company_id: Int,
  low: Int,
  high: Int,
  more: Int,
  day: Int,
) {
  require low >= 0, high >= 0, more >= 0
  require history.above(company_id, low, day) == history.above(company_id, high, day)
  claim history.above(company_id, low + more, day) == history.above(company_id, high + more, day)
}

pub proof fn reaches_through_subsidiaries(history: History, top: Int, market: Int, day: Int) {
  claim history.reaches(top, market, day)
    == (history.own_markets(top, day).has(market) or any subsidiary: Int {
      history.owner(subsidiary, day) == top and history.reaches(subsidiary, market, day)
    })

  prove every member: Int {
    history.is_under(member, top, day)
      == (member == top or any subsidiary: Int {
        history.owner(subsidiary, day) == top and history.is_under(member, subsidiary, day)
      })
  } by {
    is_under_a_subsidiary(history, member, top, day)
  }
}

proof fn is_under_a_subsidiary(history: History, member: Int, top: Int, day: Int) {
  claim history.is_under(member, top, day)
    == (member == top or any subsidiary: Int {
      history.owner(subsidiary, day) == top and history.is_under(member, subsidiary, day)
    })

  is_under_by(history, member, Levels { count: 0 }, member, day)
  prove every levels: Levels {
    if levels.count > 0 and history.above(member, levels.count - 1, day) is some(subsidiary) {
      history.is_under(member, subsidiary, day)
    }
  } by {
    is_under_by(
      history,
      member,
      Levels { count: levels.count - 1 },
      history.above(member, levels.count - 1, day) else member,
      day,
    )
  }

  prove every levels: Levels {
    if levels.count >= 0
        and history.above(member, levels.count, day) is some(subsidiary)
        and history.owner(subsidiary, day) == top {
      history.is_under(member, top, day)
    }
  } by {
    is_under_by(history, member, Levels { count: levels.count + 1 }, top, day)
  }
}

proof fn chain_joins(
  history: History,
  company_id: Int,
  levels: Int,
  owner_id: Int,
  more: Int,
  day: Int,
) {
  require levels >= 0, more >= 0, history.above(company_id, levels, day) == owner_id
  claim history.above(company_id, levels + more, day) == history.above(owner_id, more, day)
}

proof fn owner_shares_the_group(
  history: History,
  company_id: Int,
  owner_id: Int,
  group: Int,
  day: Int,
) {
  require history.is_under(company_id, owner_id, day), history.is_in_group(company_id, group, day)
  claim history.is_in_group(owner_id, group, day)

  prove every low: Levels {
    every high: Levels {
      if low.count >= 0
          and high.count >= 0
          and history.above(company_id, low.count, day) == owner_id
          and history.above(company_id, high.count, day) == group {
        history.is_under(owner_id, group, day)
      }
    }
  } by {
    if high.count < low.count {
      stays_ended(history, company_id, high.count + 1, low.count, day)
    }

    chain_joins(history, company_id, low.count, owner_id, high.count - low.count, day)
  }
}

proof fn has_one_group(history: History, company_id: Int, day: Int) {
  claim every one: Int {
    every other: Int {
      if history.is_in_group(company_id, one, day) and history.is_in_group(company_id, other, day) {
        one == other
      }
    }
  } by {
    owner_shares_the_group(history, company_id, one, other, day)
    chain_ends(history, one, 1, other, day)
  }
}

proof fn share_a_group(history: History, one: Int, other: Int, owner_id: Int, day: Int) {
  require history.is_under(one, owner_id, day), history.is_under(other, owner_id, day)
  claim every ours: Int {
    every theirs: Int {
      if history.is_in_group(one, ours, day) and history.is_in_group(other, theirs, day) {
        ours == theirs
      }
    }
  }

  // The first company's group is the owner's.
  prove every group: Int {
    if history.is_in_group(one, group, day) { history.is_in_group(owner_id, group, day) }
  } by {
    owner_shares_the_group(history, one, owner_id, group, day)
  }

  // So is the second's, and the owner has only one.
  prove every group: Int {
    if history.is_in_group(other, group, day) { history.is_in_group(owner_id, group, day) }
  }

  has_one_group(history, owner_id, day)
}

proof fn stakes_are_real(history: History, stakes: Stakes, company_id: Int, day: Int) {
  require history.are_stakes_of(stakes, company_id, day)
  claim every market, held in stakes {
    every stake in held {
      if stake.days.first <= day <= stake.days.last {
        has_stake(stakes, market, stake.id, day)
          and history.is_in_group(company_id, stake.id, day)
          and history.reaches(stake.id, market, day)
      }
    }
  }
}
