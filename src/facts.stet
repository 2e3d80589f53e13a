// Reads what the rules need. They need other clients' rows whoever is asking, so nothing that's
// returned here may be sent to a scheduler as it is.
import sql { Row }
import time { Date, DayNumber }
import server/db { Tx }
import ./access { Ownerships }
import ./availability { Booked, Member }
import ./competition { Client }
import ./history { Dated, History }
import ./promises { WaitingDays, Work }
import ./register { Register }
import ./spans { Span }

// Leaves out the records that were replaced by this day.
fn ownerships_since(day: Date) -> sql.Rows<Ownerships> {
  access.ownerships_for_rules().where("""
    not exists (
      select 1 from {access.ownerships_for_rules()} later
      where later.company_id = ownership.company_id
        and later.since > ownership.since and later.since <= {day})
    """)
}

// Returns these companies, and all that own them on or after this day. With a join in place of the
// array, Postgres may scan the whole table for each level of owners.
fn with_owners(edit tx: Tx, company_ids: [Int], since: Date) -> List<Int> {
  tx.all<Int>("""
    with recursive above (id) as (
      select unnest({company_ids}::bigint[])
      union
      select unnest(array(select owner_id from {ownerships_since(since)} where company_id = above.id))
      from above)
    select id from above where id is not null
    """)
}

// Returns these companies, and all that they own on or after this day.
fn with_subsidiaries(edit tx: Tx, company_ids: [Int], since: Date) -> List<Int> {
  tx.all<Int>("""
    with recursive below (id) as (
      select unnest({company_ids}::bigint[])
      union
      select unnest(array(select company_id from {ownerships_since(since)} where owner_id = below.id))
      from below)
    select id from below
    """)
}

data OwnerRow is Row { company_id: Int, since: Date, owner_id: Int? }

fn owner_records(edit tx: Tx, company_ids: [Int], since: Date) -> List<Dated<Int?>> {
  rows = tx.all<OwnerRow>(
    "select * from {ownerships_since(since)} where company_id = any({company_ids})"
  )
  rows.map(row => Dated {
    company_id: row.company_id,
    since: row.since.day_number(),
    value: row.owner_id,
  })
}

// Whether a company's owners go round in a loop, on this day or a later one.
pub fn has_loop_above(edit tx: Tx, company_id: Int, since: Date) -> Bool {
  claim if succeeds {
    any owner_records(_, _, _) returned owners {
      records = History { owners, markets: [] }
      if result {
        any day: Int {
          day >= since.day_number() and not records.has_group(company_id, day)
        }
      } else {
        every day: DayNumber {
          day < since.day_number() or records.has_group(company_id, day)
        }
      }
    }
  }

  chain = with_owners(edit tx, [company_id], since)
  Register(since.day_number(), owner_records(edit tx, chain, since), []).has_loop_above(company_id)
}

data MarketRow is Row { company_id: Int, since: Date, market_ids: List<Int> }

fn market_records(edit tx: Tx, company_ids: [Int]) -> List<Dated<List<Int>>> {
  rows = tx.all<MarketRow>(
    "select * from {access.presences_for_rules()} where company_id = any({company_ids})"
  )
  rows.map(row => Dated {
    company_id: row.company_id,
    since: row.since.day_number(),
    value: row.market_ids,
  })
}

// Whether the company has a markets record of its own by this day, even one that lists no markets.
pub fn is_classified(edit tx: Tx, company_id: Int, day: Date) -> Bool {
  claim if succeeds {
    any market_records(_, asked) returned records {
      asked == [company_id]
        and result == any record in records {
          record.company_id == company_id and record.since <= day.day_number()
        }
    }
  }

  records = market_records(edit tx, [company_id])
  records.any(record => record.company_id == company_id and record.since <= day.day_number())
}

// Returns each client's groups and stakes, from this day on.
pub fn clients_of(edit tx: Tx, client_ids: [Int], since: Date) -> Map<Int, Frozen<Client>> {
  claim if succeeds {
    any owner_records(_, _, _) returned owners {
      any market_records(_, _) returned markets {
        every id in client_ids {
          result.has(id) and every day: DayNumber {
            day < since.day_number() or History { owners, markets }.describes(result[id], id, day)
          }
        }
      }
    }
  }

  clients = Set.of(client_ids).keys()
  family = with_subsidiaries(edit tx, with_owners(edit tx, clients, since), since)
  owners = owner_records(edit tx, family, since)
  var register = Register(since.day_number(), owners, market_records(edit tx, family))
  register.clients(clients)
}

data WorkRow is Row { client_id: Int, first_day: Date, last_day: Date, waiting_days: WaitingDays? }

spec fn is_work_of(work: Work, row: WorkRow, clients: Map<Int, Frozen<Client>>) -> Bool {
  work.days.first == row.first_day.day_number()
    and work.days.last == row.last_day.day_number()
    and work.waiting_days == row.waiting_days
    and clients.has(row.client_id)
    and identical(work.client, clients[row.client_id])
}

fn WorkRow.with_client(self, clients: Map<Int, Frozen<Client>>) -> Work {
  claim is_work_of(result, self, clients)

  Work {
    days: Span { first: @first_day.day_number(), last: @last_day.day_number() },
    waiting_days: @waiting_days,
    client: clients[@client_id],
  }
}

data BookingRow is Row { id: Int, engagement_id: Int, person_id: Int, work: WorkRow }

spec fn is_read_from(booked: Booked, row: BookingRow, clients: Map<Int, Frozen<Client>>) -> Bool {
  booked.booking_id == row.id
    and booked.engagement_id == row.engagement_id
    and is_work_of(booked.work, row.work, clients)
}

// Whether each member has their own rows, with none left out.
spec fn are_read_from(
  members: [Member],
  rows: [BookingRow],
  clients: Map<Int, Frozen<Client>>,
) -> Bool {
  every member in members {
    own = rows.filter(row => row.person_id == member.person_id)
    member.schedule.size == own.size
      and every at, row in own { is_read_from(member.schedule[at], row, clients) }
  }
}

fn members_of(
  person_ids: [Int],
  rows: [BookingRow],
  clients: Map<Int, Frozen<Client>>,
) -> List<Member> {
  claim result.map(member => member.person_id) == person_ids
  claim are_read_from(result, rows, clients)

  by_person = rows.group_by(row => row.person_id)
  person_ids.map(person_id => Member {
    person_id,
    schedule: (by_person.get(person_id) else []).map(row => Booked {
      booking_id: row.id,
      engagement_id: row.engagement_id,
      work: row.work.with_client(clients),
    }),
  })
}

// Returns each person's confirmed work, leaving out any whose wait was over before this day.
pub fn schedules(edit tx: Tx, person_ids: [Int], since: Date) -> List<Member> {
  claim if succeeds { result.map(member => member.person_id) == person_ids }
  claim if succeeds {
    any Tx.all<BookingRow> returned rows {
      any clients_of(_, _, from) returned clients {
        from == since and are_read_from(result, rows, clients)
      }
    }
  }

  rows = tx.all<BookingRow>("""
    select booking.id, engagement_id, person_id, client_id, booking.first_day, booking.last_day, waiting_days
    from {access.bookings_for_rules()} join {access.engagements_for_rules()} on engagement.id = engagement_id
    where person_id = any({person_ids}) and status <> 'canceled'
      and booking.last_day + coalesce(waiting_days, 0) >= {since}
    order by booking.id
    """)
  members_of(person_ids, rows, clients_of(edit tx, rows.map(row => row.work.client_id), since))
}

pub data Opportunity { engagement_id: Int, work: Work }
data OpportunityRow is Row { id: Int, work: WorkRow }

// Returns the open engagements that nobody is booked on, with the days that they have left.
pub fn opportunities(edit tx: Tx, today: Date) -> List<Opportunity> {
  claim if succeeds {
    any Tx.all<OpportunityRow> returned rows {
      any clients_of(_, _, from) returned clients {
        from == today and result.size == rows.size and every at, row in rows {
          result[at].engagement_id == row.id and is_work_of(result[at].work, row.work, clients)
        }
      }
    }
  }

  rows = tx.all<OpportunityRow>("""
    select id, client_id, greatest(first_day, {today}) as first_day, last_day, waiting_days
    from {access.engagements_for_rules()}
    where is_open and last_day >= {today} and not exists (
      select 1 from {access.bookings_for_rules()}
      where engagement_id = engagement.id and status <> 'canceled')
    order by first_day, id
    """)
  clients = clients_of(edit tx, rows.map(row => row.work.client_id), today)
  rows.map(row => Opportunity { engagement_id: row.id, work: row.work.with_client(clients) })
}
