// Follows a company's owners up to the top.
part of register

// Splits a company's days between its owners, and `groups` for those on which it has none.
fn Register.climb(self, link: Link, edit above: List<Link>, edit groups: List<Link>) {
  claim every day in @known.first..=@known.last {
    every id: Int {
      is_linked(above, id, day)
        == (is_linked(old above, id, day)
          or (link.days.has(day) and @history.owner(link.id, day) == id))
    }
  }

  claim every day in @known.first..=@known.last {
    every id: Int {
      is_linked(groups, id, day)
        == (is_linked(old groups, id, day)
          or (id == link.id and link.days.has(day) and @history.owner(id, day) is none))
    }
  }

  claim if are_within([link], @known) and are_within(old above, @known) {
    are_within(above, @known)
  }

  periods = @owners.get(link.id) else return add_link(edit groups, link.id, link.days)
  for at, period in periods {
    invariant if are_within([link], @known) and are_within(old above, @known) {
      are_within(above, @known)
    }

    invariant every day: Int {
      every id: Int {
        is_linked(above, id, day)
          == (is_linked(old above, id, day)
            or (link.days.has(day)
              and any done in periods[..at] { done.days.has(day) and done.value == id }))
      }
    }

    invariant every day: Int {
      every id: Int {
        is_linked(groups, id, day)
          == (is_linked(old groups, id, day)
            or (id == link.id
              and link.days.has(day)
              and any done in periods[..at] { done.days.has(day) and done.value is none }))
      }
    }

    days = period.days.overlap(link.days)
    match period.value {
      some(owner_id) => add_link(edit above, owner_id, days)
      none => add_link(edit groups, link.id, days)
    }
  }
}

// Returns the owners of the companies in `level`, and adds those that have none to `groups`.
fn Register.owners_of(self, level: [Link], edit groups: List<Link>) -> List<Link> {
  claim every day in @known.first..=@known.last {
    every id: Int {
      is_linked(result, id, day) == any below: Int {
        is_linked(level, below, day) and @history.owner(below, day) == id
      }
    }
  }

  claim every day in @known.first..=@known.last {
    every id: Int {
      is_linked(groups, id, day)
        == (is_linked(old groups, id, day)
          or (is_linked(level, id, day) and @history.owner(id, day) is none))
    }
  }

  claim if are_within(level, @known) { are_within(result, @known) }

  var above = List<Link>()
  for at, link in level {
    invariant every day in @known.first..=@known.last {
      every id: Int {
        is_linked(above, id, day)
          == any done in level[..at] { done.days.has(day) and @history.owner(done.id, day) == id }
      }
    }

    @climb(link, edit above, edit groups)
  }

  above
}

// Returns the company's ultimate owners, or none if on some day its owners go round in a loop.
fn Register.groups_of(self, company_id: Int) -> List<Link>? {
  claim if result is some(groups) {
    every day in @known.first..=@known.last {
      (any group: Int { is_linked(groups, group, day) }) and every group: Int {
        is_linked(groups, group, day) == @history.is_in_group(company_id, group, day)
      }
    }
  }

  claim if result is none {
    any day in @known.first..=@known.last { not @history.has_group(company_id, day) }
  }

  var groups = List<Link>(), level: List<Link> = [Link { id: company_id, days: @known }]

  // Without a loop, a chain passes each owned company once at most.
  for depth in 0..@owners.size + 1 {
    invariant every day in @known.first..=@known.last {
      every id: Int {
        is_linked(level, id, day) == (@history.above(company_id, depth, day) == id)
      }
    }

    invariant every day in @known.first..=@known.last {
      every id: Int {
        is_linked(groups, id, day)
          == (@history.owner(id, day) is none
            and any lower in 0..depth { @history.above(company_id, lower, day) == id })
      }
    }

    invariant every day in @known.first..=@known.last {
      @history.above(company_id, depth, day) is not none
        or any id: Int { is_linked(groups, id, day) }
    }

    level = @owners_of(level, edit groups)
    prove every day in @known.first..=@known.last {
      if @history.above(company_id, depth + 1, day) is some(id) { is_linked(level, id, day) }
    }

    if level.is_empty() {
      prove every day in @known.first..=@known.last {
        @history.above(company_id, depth + 1, day) is none
      }

      prove every day in @known.first..=@known.last {
        every id: Int {
          @history.is_under(company_id, id, day)
            == any lower in 0..depth + 1 { @history.above(company_id, lower, day) == id }
        }
      } by {
        history.chain_ends(@history, company_id, depth + 1, id, day)
      }

      return groups
    }
  }

  spec stuck = level[0]
  prove is_linked(level, stuck.id, stuck.days.first)
  proof history.long_chain_is_a_loop(
    @history,
    company_id,
    @owners.entry_list().map(entry => entry.key),
    stuck.days.first,
  )
  none
}

pub fn Register.has_loop_above(self, company_id: Int) -> Bool {
  claim result == any day in @known.first..=@known.last { not @history.has_group(company_id, day) }

  @groups_of(company_id) is none
}
