// Reads the dated records of owners and markets, and what they say of each client.
part of facts

// Leaves out the records that were replaced by this day.
fn ownerships_since(day: Date) -> sql.Rows<Ownerships> {
  access.ownerships_for_rules().where("""
    not exists (
      select 1 from {access.ownerships_for_rules()} later
      where later.company_id = ownership.company_id
        and later.since > ownership.since and later.since <= {day})
    """)
}

// Returns these companies, and all that own them on or after this day. With a join in place of the
// array, Postgres may scan the whole table for each level of owners.
fn read_with_owners(edit tx: Tx, company_ids: [Int], since: Date) -> List<Int> {
  tx.all<Int>("""
    with recursive above (id) as (
      select unnest({company_ids}::bigint[])
      union
      select unnest(array(select owner_id from {ownerships_since(since)} where company_id = above.id))
      from above)
    select id from above where id is not null
    """)
}

// Returns these companies, and all that they own on or after this day.
fn read_with_subsidiaries(edit tx: Tx, company_ids: [Int], since: Date) -> List<Int> {
  tx.all<Int>("""
    with recursive below (id) as (
      select unnest({company_ids}::bigint[])
      union
      select unnest(array(select company_id from {ownerships_since(since)} where owner_id = below.id))
      from below)
    select id from below
    """)
}

data OwnerRow is Row { company_id: Int, since: Date, owner_id: Int? }

fn read_owner_records(edit tx: Tx, company_ids: [Int], since: Date) -> List<Dated<Int?>> {
  rows = tx.all<OwnerRow>(
    "select * from {ownerships_since(since)} where company_id = any({company_ids})"
  )
  rows.map(row => Dated {
    company_id: row.company_id,
    since: row.since.day_number(),
    value: row.owner_id,
  })
}

// Whether a company's owners go round in a loop, on this day or a later one.
pub fn read_has_loop_above(edit tx: Tx, company_id: Int, since: Date) -> Bool {
  claim if succeeds {
    any read_owner_records(_, _, _) returned owners {
      records = History { owners, markets: [] }
      if result {
        any day: Int {
          day >= since.day_number() and not records.has_group(company_id, day)
        }
      } else {
        every day: DayNumber {
          day < since.day_number() or records.has_group(company_id, day)
        }
      }
    }
  }

  chain = read_with_owners(edit tx, [company_id], since)
  Register(since.day_number(), read_owner_records(edit tx, chain, since), [])
    .has_loop_above(company_id)
}

data MarketRow is Row { company_id: Int, since: Date, market_ids: List<Int> }

fn read_market_records(edit tx: Tx, company_ids: [Int]) -> List<Dated<List<Int>>> {
  rows = tx.all<MarketRow>(
    "select * from {access.presences_for_rules()} where company_id = any({company_ids})"
  )
  rows.map(row => Dated {
    company_id: row.company_id,
    since: row.since.day_number(),
    value: row.market_ids,
  })
}

// Whether the company has a markets record of its own by this day, even one that lists no markets.
pub fn read_is_classified(edit tx: Tx, company_id: Int, day: Date) -> Bool {
  claim if succeeds {
    any read_market_records(_, asked) returned records {
      asked == [company_id]
        and result == any record in records {
          record.company_id == company_id and record.since <= day.day_number()
        }
    }
  }

  records = read_market_records(edit tx, [company_id])
  records.any(record => record.company_id == company_id and record.since <= day.day_number())
}

// Returns each client's groups and stakes, from this day on.
pub fn read_clients(edit tx: Tx, client_ids: [Int], since: Date) -> Map<Int, Frozen<Client>> {
  claim if succeeds {
    any read_owner_records(_, _, _) returned owners {
      any read_market_records(_, _) returned markets {
        every id in client_ids {
          result.has(id) and every day: DayNumber {
            day < since.day_number() or History { owners, markets }.describes(result[id], id, day)
          }
        }
      }
    }
  }

  clients = Set.of(client_ids).keys()
  family = read_with_subsidiaries(edit tx, read_with_owners(edit tx, clients, since), since)
  owners = read_owner_records(edit tx, family, since)
  var register = Register(since.day_number(), owners, read_market_records(edit tx, family))
  register.clients(clients)
}
