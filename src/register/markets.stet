// Follows a company's subsidiaries down, and gathers their markets.
part of register

fn Register.add_own_markets(self, member: Link, edit found: List<Link>) {
  claim every day in @known.first..=@known.last {
    every market: Int {
      is_linked(found, market, day)
        == (is_linked(old found, market, day)
          or (member.days.has(day) and @history.own_markets(member.id, day).has(market)))
    }
  }

  periods = @markets.get(member.id) else return
  for at, period in periods {
    invariant every day: Int {
      every market: Int {
        is_linked(found, market, day)
          == (is_linked(old found, market, day)
            or (member.days.has(day)
              and any done in periods[..at] { done.days.has(day) and done.value.has(market) }))
      }
    }

    days = period.days.overlap(member.days)
    if not days.is_empty() { found += period.value.map(id => Link { id, days }) }
  }
}

fn Register.add_subsidiaries(self, member: Link, edit pending: List<Link>) {
  claim every day in @known.first..=@known.last {
    every id: Int {
      is_linked(pending, id, day)
        == (is_linked(old pending, id, day)
          or (member.days.has(day) and @history.owner(id, day) == member.id))
    }
  }

  subsidiaries = @subsidiaries.get(member.id) else return
  for at, subsidiary in subsidiaries {
    invariant every day: Int {
      every id: Int {
        is_linked(pending, id, day)
          == (is_linked(old pending, id, day)
            or (member.days.has(day) and is_linked(subsidiaries[..at], id, day)))
      }
    }

    add_link(edit pending, subsidiary.id, subsidiary.days.overlap(member.days))
  }
}

spec fn any_reaches(members: [Link], history: History, market: Int, day: Int) -> Bool {
  any id: Int {
    is_linked(members, id, day) and history.reaches(id, market, day)
  }
}

// Returns the markets that a company is in, itself or through any that it owns.
fn Register.markets_under(self, top: Int) -> List<Link> {
  claim are_markets_under(result, top, @history, @known)

  var found = List<Link>(), pending: List<Link> = [Link { id: top, days: @known }]
  while not pending.is_empty() {
    invariant every day in @known.first..=@known.last {
      every market: Int {
        @history.reaches(top, market, day)
          == (is_linked(found, market, day) or any_reaches(pending, @history, market, day))
      }
    }

    member = pending.remove(pending.size - 1)

    prove every day: Int {
      every market: Int {
        @history.reaches(member.id, market, day)
          == (@history.own_markets(member.id, day).has(market) or any id: Int {
            @history.owner(id, day) == member.id and @history.reaches(id, market, day)
          })
      }
    } by {
      history.reaches_through_subsidiaries(@history, member.id, market, day)
    }

    @add_own_markets(member, edit found)
    @add_subsidiaries(member, edit pending)
  }

  merged(found)
}
