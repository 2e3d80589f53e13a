// Reads scopes, and the groups of the rivals that they name.
part of facts

// `groups` has each rival's groups, by its id.
fn build_scope(ids: ScopeIds, groups: Map<Int, List<Link>>) -> Scope {
  proved require every id in ids.rival_ids { groups.has(id) }
  claim every market: Int { result.market_ids.has(market) == ids.market_ids.has(market) }
  claim every group: Int {
    every day: Int {
      is_linked(result.rival_groups, group, day)
        == any id in ids.rival_ids { is_linked(groups[id], group, day) }
    }
  }

  var rival_groups = List<Link>()
  for at, id in ids.rival_ids {
    invariant every group: Int {
      every day: Int {
        is_linked(rival_groups, group, day)
          == any done in ids.rival_ids[..at] { is_linked(groups[done], group, day) }
      }
    }

    rival_groups += groups[id]
  }

  Scope(ids.market_ids, rival_groups)
}

fn rivals_in(named: [ScopeIds]) -> List<Int> {
  claim every ids in named {
    every id in ids.rival_ids { result.has(id) }
  }

  var rivals = Set<Int>()
  for ids in named { rivals.extend(ids.rival_ids) }

  rivals.keys()
}

// Follows each scope's rivals through their groups, from this day on.
pub fn read_scopes_from_ids(edit tx: Tx, named: [ScopeIds], since: Date) -> List<Frozen<Scope>> {
  claim if succeeds {
    result.size == named.size
      and (named.is_empty() or any read_owner_records(_, _, _) returned owners {
        every at, ids in named {
          every day: DayNumber {
            day < since.day_number()
              or History { owners, markets: [] }.is_scope_of(
                result[at],
                ids.market_ids,
                ids.rival_ids,
                day,
              )
          }
        }
      })
  }

  if named.is_empty() { return [] }

  rivals = rivals_in(named)
  owners = read_owner_records(edit tx, read_with_owners(edit tx, rivals, since), since)
  register = Register(since.day_number(), owners, [])
  groups = register.groups_of_each(rivals)
  prove identical(register.history, History { owners, markets: [] })
  var resolved = List<Frozen<Scope>>()
  for at, ids in named {
    invariant resolved.size == at and every done in 0..at {
      every day in register.known.first..=register.known.last {
        register.history.is_scope_of(
          resolved[done],
          named[done].market_ids,
          named[done].rival_ids,
          day,
        )
      }
    }

    scope = build_scope(ids, groups)
    prove every id in ids.rival_ids {
      every day in register.known.first..=register.known.last {
        register.history.are_groups_of(groups[id], id, day)
      }
    }

    prove every day in register.known.first..=register.known.last {
      register.history.is_scope_of(scope, ids.market_ids, ids.rival_ids, day)
    }

    resolved.push(Frozen.of(scope))
  }

  resolved
}

data ScopeRow is Row { id: Int, named: ScopeIds }

// Returns the scope of each of these engagements that has one.
fn read_engagement_scopes(
  edit tx: Tx,
  engagement_ids: [Int],
  since: Date,
) -> Map<Int, Frozen<Scope>> {
  claim if succeeds {
    any Tx.all<ScopeRow> returned rows {
      any read_scopes_from_ids(_, named, from) returned resolved {
        from == since
          and named == rows.map(row => row.named)
          and resolved.size == rows.size
          and (every row in rows { result.has(row.id) })
          and every id, scope in result {
            any at, row in rows { row.id == id and identical(scope, resolved[at]) }
          }
      }
    }
  }

  rows = tx.all<ScopeRow>("""
    select id, market_ids, rival_ids from {access.engagements_for_rules()}
    where id = any({engagement_ids}) and (cardinality(market_ids) > 0 or cardinality(rival_ids) > 0)
    """)
  resolved = read_scopes_from_ids(edit tx, rows.map(row => row.named), since)
  var found = Map<Int, Frozen<Scope>>()
  for at, row in rows {
    invariant every done in rows[..at] { found.has(done.id) }
    invariant every id, scope in found {
      any done in 0..at { rows[done].id == id and identical(scope, resolved[done]) }
    }

    found[row.id] = resolved[at]
  }

  found
}
