// Lemmas about chains of owners, for the proofs in register.stet.
part of history

// Nobody is above the end of a chain.
pub proof fn chain_ends(history: History, company_id: Int, end: Int, top: Int, day: Int) {
  require history.above(company_id, end, day) is none
  claim history.is_under(company_id, top, day)
    == any lower in 0..end { history.above(company_id, lower, day) == top }

  prove every levels: Levels {
    if levels.count >= end { history.above(company_id, levels.count, day) is none }
  } by {
    stays_ended(history, company_id, end, levels.count, day)
  }

  prove every lower in 0..end {
    if history.above(company_id, lower, day) == top { history.is_under(company_id, top, day) }
  } by {
    is_under_by(history, company_id, Levels { count: lower }, top, day)
  }
}

proof fn stays_ended(history: History, company_id: Int, end: Int, levels: Int, day: Int) {
  require history.above(company_id, end, day) is none, levels >= end
  claim history.above(company_id, levels, day) is none
}

proof fn is_under_by(history: History, company_id: Int, levels: Levels, top: Int, day: Int) {
  require levels.count >= 0, history.above(company_id, levels.count, day) == top
  claim history.is_under(company_id, top, day)
}

// A chain that's longer than the list of all owned companies has passed one twice, so it never
// ends.
pub proof fn long_chain_is_a_loop(history: History, company_id: Int, owned: [Int], day: Int) {
  require every id: Int { history.owner(id, day) is none or owned.has(id) }
  require history.above(company_id, owned.size + 1, day) is not none
  claim not history.has_group(company_id, day)

  prove every levels: Levels {
    if levels.count >= 0 and history.above(company_id, levels.count, day) is some(top) {
      history.owner(top, day) is not none
    }
  } by {
    chain_is_short(history, company_id, owned, levels.count, day)
  }
}

proof fn chain_is_short(history: History, company_id: Int, owned: [Int], top: Int, day: Int) {
  require every id: Int { history.owner(id, day) is none or owned.has(id) }
  require history.above(company_id, top, day) is not none,
    history.above(company_id, top + 1, day) is none
  claim history.above(company_id, owned.size + 1, day) is none

  prove every level in 0..=top { history.above(company_id, level, day) is not none } by {
    stays_ended(history, company_id, level, top, day)
  }

  prove every level in 0..top { history.above(company_id, level + 1, day) is not none }
  prove every high in 0..top {
    every low in 0..high {
      history.above(company_id, low, day) != history.above(company_id, high, day)
    }
  } by {
    chain_repeats(history, company_id, low, high, top + 1 - high, day)
  }

  pigeonhole(range_list(0, top), level => history.above(company_id, level, day) else 0, owned)
  stays_ended(history, company_id, top + 1, owned.size + 1, day)
}

proof fn chain_repeats(
  history: History,
  company_id: Int,
  low: Int,
  high: Int,
  more: Int,
  day: Int,
) {
  require low >= 0, high >= 0, more >= 0
  require history.above(company_id, low, day) == history.above(company_id, high, day)
  claim history.above(company_id, low + more, day) == history.above(company_id, high + more, day)
}

pub proof fn reaches_through_subsidiaries(history: History, top: Int, market: Int, day: Int) {
  claim history.reaches(top, market, day)
    == (history.own_markets(top, day).has(market) or any subsidiary: Int {
      history.owner(subsidiary, day) == top and history.reaches(subsidiary, market, day)
    })

  prove every member: Int {
    history.is_under(member, top, day)
      == (member == top or any subsidiary: Int {
        history.owner(subsidiary, day) == top and history.is_under(member, subsidiary, day)
      })
  } by {
    is_under_a_subsidiary(history, member, top, day)
  }
}

proof fn is_under_a_subsidiary(history: History, member: Int, top: Int, day: Int) {
  claim history.is_under(member, top, day)
    == (member == top or any subsidiary: Int {
      history.owner(subsidiary, day) == top and history.is_under(member, subsidiary, day)
    })

  is_under_by(history, member, Levels { count: 0 }, member, day)
  prove every levels: Levels {
    if levels.count > 0 and history.above(member, levels.count - 1, day) is some(subsidiary) {
      history.is_under(member, subsidiary, day)
    }
  } by {
    is_under_by(
      history,
      member,
      Levels { count: levels.count - 1 },
      history.above(member, levels.count - 1, day) else member,
      day,
    )
  }

  prove every levels: Levels {
    if levels.count >= 0
        and history.above(member, levels.count, day) is some(subsidiary)
        and history.owner(subsidiary, day) == top {
      history.is_under(member, top, day)
    }
  } by {
    is_under_by(history, member, Levels { count: levels.count + 1 }, top, day)
  }
}
