// Reads what the rules need. They need other clients' rows whoever is asking, so nothing that's
// returned here may be sent to a scheduler as it is.
import sql { Row }
import time { Date }
import server/db { Tx }
import ./access { Ownerships }
import ./register { Dated, Register }

// Leaves out the records that were replaced by this day.
fn ownerships_since(day: Date) -> sql.Rows<Ownerships> {
  access.ownerships_for_rules().where("""
    not exists (
      select 1 from {access.ownerships_for_rules()} later
      where later.company_id = ownership.company_id
        and later.since > ownership.since and later.since <= {day})
    """)
}

// Returns these companies, and all that own them on or after this day.
fn with_owners(edit tx: Tx, company_ids: [Int], since: Date) -> List<Int> {
  tx.all<Int>("""
    with recursive above (id) as (
      select unnest({company_ids}::bigint[])
      union
      select owner_id from above join {ownerships_since(since)} on company_id = above.id)
    select id from above where id is not null
    """)
}

data OwnerRow is Row { company_id: Int, since: Date, owner_id: Int? }

fn owner_records(edit tx: Tx, company_ids: [Int], since: Date) -> List<Dated<Int?>> {
  rows = tx.all<OwnerRow>(
    "select * from {ownerships_since(since)} where company_id = any({company_ids})"
  )
  rows.map(row => Dated {
    company_id: row.company_id,
    since: row.since.day_number(),
    value: row.owner_id,
  })
}

// Whether a company's owners go round in a loop, on this day or a later one.
pub fn has_loop_above(edit tx: Tx, company_id: Int, since: Date) -> Bool {
  chain = with_owners(edit tx, [company_id], since)
  Register(since.day_number(), owner_records(edit tx, chain, since), []).has_loop_above(company_id)
}
