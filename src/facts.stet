// Reads what the rules need. They need other clients' rows whoever is asking, so nothing that's
// returned here may be sent to a scheduler as it is.
import sql { Row }
import time { Date, DayNumber }
import server/db { Tx }
import ./access { Ownerships }
import ./availability { Booked, Member }
import ./competition { Client, Scope, Stake, names_group }
import ./history { Dated, History }
import ./promises { WaitingDays, WaivedDays, Work, is_waived }
import ./register { Register }
import ./scopes { ScopeIds }
import ./spans { Span }

// Leaves out the records that were replaced by this day.
fn ownerships_since(day: Date) -> sql.Rows<Ownerships> {
  access.ownerships_for_rules().where("""
    not exists (
      select 1 from {access.ownerships_for_rules()} later
      where later.company_id = ownership.company_id
        and later.since > ownership.since and later.since <= {day})
    """)
}

// Returns these companies, and all that own them on or after this day. With a join in place of the
// array, Postgres may scan the whole table for each level of owners.
fn with_owners(edit tx: Tx, company_ids: [Int], since: Date) -> List<Int> {
  tx.all<Int>("""
    with recursive above (id) as (
      select unnest({company_ids}::bigint[])
      union
      select unnest(array(select owner_id from {ownerships_since(since)} where company_id = above.id))
      from above)
    select id from above where id is not null
    """)
}

// Returns these companies, and all that they own on or after this day.
fn with_subsidiaries(edit tx: Tx, company_ids: [Int], since: Date) -> List<Int> {
  tx.all<Int>("""
    with recursive below (id) as (
      select unnest({company_ids}::bigint[])
      union
      select unnest(array(select company_id from {ownerships_since(since)} where owner_id = below.id))
      from below)
    select id from below
    """)
}

data OwnerRow is Row { company_id: Int, since: Date, owner_id: Int? }

fn owner_records(edit tx: Tx, company_ids: [Int], since: Date) -> List<Dated<Int?>> {
  rows = tx.all<OwnerRow>(
    "select * from {ownerships_since(since)} where company_id = any({company_ids})"
  )
  rows.map(row => Dated {
    company_id: row.company_id,
    since: row.since.day_number(),
    value: row.owner_id,
  })
}

// Whether a company's owners go round in a loop, on this day or a later one.
pub fn has_loop_above(edit tx: Tx, company_id: Int, since: Date) -> Bool {
  claim if succeeds {
    any owner_records(_, _, _) returned owners {
      records = History { owners, markets: [] }
      if result {
        any day: Int {
          day >= since.day_number() and not records.has_group(company_id, day)
        }
      } else {
        every day: DayNumber {
          day < since.day_number() or records.has_group(company_id, day)
        }
      }
    }
  }

  chain = with_owners(edit tx, [company_id], since)
  Register(since.day_number(), owner_records(edit tx, chain, since), []).has_loop_above(company_id)
}

data MarketRow is Row { company_id: Int, since: Date, market_ids: List<Int> }

fn market_records(edit tx: Tx, company_ids: [Int]) -> List<Dated<List<Int>>> {
  rows = tx.all<MarketRow>(
    "select * from {access.presences_for_rules()} where company_id = any({company_ids})"
  )
  rows.map(row => Dated {
    company_id: row.company_id,
    since: row.since.day_number(),
    value: row.market_ids,
  })
}

// Whether the company has a markets record of its own by this day, even one that lists no markets.
pub fn is_classified(edit tx: Tx, company_id: Int, day: Date) -> Bool {
  claim if succeeds {
    any market_records(_, asked) returned records {
      asked == [company_id]
        and result == any record in records {
          record.company_id == company_id and record.since <= day.day_number()
        }
    }
  }

  records = market_records(edit tx, [company_id])
  records.any(record => record.company_id == company_id and record.since <= day.day_number())
}

// Returns each client's groups and stakes, from this day on.
pub fn clients_of(edit tx: Tx, client_ids: [Int], since: Date) -> Map<Int, Frozen<Client>> {
  claim if succeeds {
    any owner_records(_, _, _) returned owners {
      any market_records(_, _) returned markets {
        every id in client_ids {
          result.has(id) and every day: DayNumber {
            day < since.day_number() or History { owners, markets }.describes(result[id], id, day)
          }
        }
      }
    }
  }

  clients = Set.of(client_ids).keys()
  family = with_subsidiaries(edit tx, with_owners(edit tx, clients, since), since)
  owners = owner_records(edit tx, family, since)
  var register = Register(since.day_number(), owners, market_records(edit tx, family))
  register.clients(clients)
}

fn scope_from(ids: ScopeIds, groups: Map<Int, List<Stake>>) -> Scope {
  proved require every id in ids.rival_ids { groups.has(id) }
  claim every market: Int { result.market_ids.has(market) == ids.market_ids.has(market) }
  claim every group: Int {
    every day: Int {
      names_group(result.rival_groups, group, day)
        == any id in ids.rival_ids { names_group(groups[id], group, day) }
    }
  }

  var rival_groups = List<Stake>()
  for at, id in ids.rival_ids {
    invariant every group: Int {
      every day: Int {
        names_group(rival_groups, group, day)
          == any done in ids.rival_ids[..at] { names_group(groups[done], group, day) }
      }
    }

    rival_groups += groups[id]
  }

  Scope(ids.market_ids, rival_groups)
}

fn rivals_in(named: [ScopeIds]) -> List<Int> {
  claim every ids in named {
    every id in ids.rival_ids { result.has(id) }
  }

  var rivals = Set<Int>()
  for ids in named { rivals.extend(ids.rival_ids) }

  rivals.keys()
}

// Follows each scope's rivals through their groups, from this day on.
pub fn resolve_scopes(edit tx: Tx, named: [ScopeIds], since: Date) -> List<Frozen<Scope>> {
  claim if succeeds {
    result.size == named.size
      and (named.is_empty() or any owner_records(_, _, _) returned owners {
        every at, ids in named {
          every day: DayNumber {
            day < since.day_number()
              or History { owners, markets: [] }.is_scope_of(
                result[at],
                ids.market_ids,
                ids.rival_ids,
                day,
              )
          }
        }
      })
  }

  if named.is_empty() { return [] }

  rivals = rivals_in(named)
  owners = owner_records(edit tx, with_owners(edit tx, rivals, since), since)
  register = Register(since.day_number(), owners, [])
  groups = register.groups_of_each(rivals)
  prove identical(register.history, History { owners, markets: [] })
  var resolved = List<Frozen<Scope>>()
  for at, ids in named {
    invariant resolved.size == at and every done in 0..at {
      every day in register.known.first..=register.known.last {
        register.history.is_scope_of(
          resolved[done],
          named[done].market_ids,
          named[done].rival_ids,
          day,
        )
      }
    }

    scope = scope_from(ids, groups)
    prove every id in ids.rival_ids {
      every day in register.known.first..=register.known.last {
        register.history.are_groups_of(groups[id], id, day)
      }
    }

    prove every day in register.known.first..=register.known.last {
      register.history.is_scope_of(scope, ids.market_ids, ids.rival_ids, day)
    }

    resolved.push(Frozen.of(scope))
  }

  resolved
}

data ScopeRow is Row { id: Int, named: ScopeIds }

// Returns the scope of each of these engagements that has one.
fn scopes_of(edit tx: Tx, engagement_ids: [Int], since: Date) -> Map<Int, Frozen<Scope>> {
  claim if succeeds {
    any Tx.all<ScopeRow> returned rows {
      any resolve_scopes(_, named, from) returned resolved {
        from == since
          and named == rows.map(row => row.named)
          and resolved.size == rows.size
          and (every row in rows { result.has(row.id) })
          and every id, scope in result {
            any at, row in rows { row.id == id and identical(scope, resolved[at]) }
          }
      }
    }
  }

  rows = tx.all<ScopeRow>("""
    select id, market_ids, rival_ids from {access.engagements_for_rules()}
    where id = any({engagement_ids}) and (cardinality(market_ids) > 0 or cardinality(rival_ids) > 0)
    """)
  resolved = resolve_scopes(edit tx, rows.map(row => row.named), since)
  var found = Map<Int, Frozen<Scope>>()
  for at, row in rows {
    invariant every done in rows[..at] { found.has(done.id) }
    invariant every id, scope in found {
      any done in 0..at { rows[done].id == id and identical(scope, resolved[done]) }
    }

    found[row.id] = resolved[at]
  }

  found
}

pub data WaiverRow is Row {
  id: Int,
  engagement_id: Int,
  person_id: Int,
  company_id: Int,
  first_day: Date,
  last_day: Date,
}

// Whether it excuses just what the rows do: each one's person, for its company, on its days.
spec fn is_waived_by(waived: WaivedDays, rows: [WaiverRow]) -> Bool {
  every person_id: Int {
    every company_id: Int {
      every day: Int {
        is_waived(waived, person_id, company_id, day) == any row in rows {
          row.person_id == person_id
            and row.company_id == company_id
            and row.first_day.day_number() <= day <= row.last_day.day_number()
        }
      }
    }
  }
}

fn waived_days(rows: [WaiverRow]) -> WaivedDays {
  claim is_waived_by(result, rows)

  var waived: WaivedDays = Map()
  for row in rows {
    days = Span { first: row.first_day.day_number(), last: row.last_day.day_number() }
    waived.get_or_insert((row.person_id, row.company_id), []).push(days)
  }

  waived
}

fn standing_waivers(
  edit tx: Tx,
  engagement_ids: [Int],
  person_ids: [Int],
  since: Date,
) -> List<WaiverRow> {
  tx.all<WaiverRow>("""
    select id, engagement_id, person_id, company_id, first_day, last_day from {access.waivers_for_rules()}
    where person_id = any({person_ids}) and last_day >= {since}
      and engagement_id = any({engagement_ids}) and not is_withdrawn
    """)
}

// Returns what each engagement has waived for these people, from this day on.
fn waivers_of(
  edit tx: Tx,
  engagement_ids: [Int],
  person_ids: [Int],
  since: Date,
) -> Map<Int, Frozen<WaivedDays>> {
  claim if succeeds {
    any standing_waivers(_, engagements, people, from) returned rows {
      engagements == engagement_ids
        and people == person_ids
        and from == since
        and every id in engagement_ids {
          result.has(id) and is_waived_by(result[id], rows.filter(row => row.engagement_id == id))
        }
    }
  }

  rows = standing_waivers(edit tx, engagement_ids, person_ids, since)
  by_engagement = rows.group_by(row => row.engagement_id)
  var found = Map<Int, Frozen<WaivedDays>>()
  for at, id in engagement_ids {
    invariant every done in engagement_ids[..at] {
      found.has(done) and is_waived_by(found[done], rows.filter(row => row.engagement_id == done))
    }

    found[id] = Frozen.of(waived_days(by_engagement.get(id) else []))
  }

  found
}

// Returns what a waiver's engagement would still excuse for its person without it, from its first
// day on.
pub fn waived_without(edit tx: Tx, waiver: WaiverRow) -> Frozen<WaivedDays> {
  claim if succeeds {
    any standing_waivers(_, engagements, people, from) returned rows {
      engagements == [waiver.engagement_id]
        and people == [waiver.person_id]
        and from == waiver.first_day
        and is_waived_by(result, rows.filter(row => row.id != waiver.id))
    }
  }

  rows = standing_waivers(edit tx, [waiver.engagement_id], [waiver.person_id], waiver.first_day)
  Frozen.of(waived_days(rows.filter(row => row.id != waiver.id)))
}

pub data WorkRow is Row {
  engagement_id: Int,
  client_id: Int,
  first_day: Date,
  last_day: Date,
  waiting_days: WaitingDays?,
}

// What many rows of work may share. Clients are by their own ids, and the rest by engagement.
pub data Background {
  clients: Map<Int, Frozen<Client>>,
  scopes: Map<Int, Frozen<Scope>>,
  waived: Map<Int, Frozen<WaivedDays>>,
}

pub fn background_of(edit tx: Tx, rows: [WorkRow], person_ids: [Int], since: Date) -> Background {
  claim if succeeds {
    any clients_of(_, _, from) returned clients {
      from == since and identical(result.clients, clients)
    }
  }

  claim if succeeds {
    any scopes_of(_, ids, from) returned found {
      from == since
        and identical(result.scopes, found)
        and every row in rows { ids.has(row.engagement_id) }
    }
  }

  claim if succeeds {
    any waivers_of(_, ids, people, from) returned waived {
      people == person_ids
        and from == since
        and identical(result.waived, waived)
        and every row in rows { ids.has(row.engagement_id) }
    }
  }

  engagement_ids = Set.of(rows.map(row => row.engagement_id)).keys()
  Background {
    clients: clients_of(edit tx, rows.map(row => row.client_id), since),
    scopes: scopes_of(edit tx, engagement_ids, since),
    waived: waivers_of(edit tx, engagement_ids, person_ids, since),
  }
}

pub spec fn is_work_of(work: Work, row: WorkRow, background: Background) -> Bool {
  work.days.first == row.first_day.day_number()
    and work.days.last == row.last_day.day_number()
    and work.waiting_days == row.waiting_days
    and background.clients.has(row.client_id)
    and identical(work.client, background.clients[row.client_id])
    and identical(work.scope, background.scopes.get(row.engagement_id))
    and background.waived.has(row.engagement_id)
    and identical(work.waived, background.waived[row.engagement_id])
}

pub fn WorkRow.against(self, background: Background) -> Work {
  claim is_work_of(result, self, background)

  Work {
    days: Span { first: @first_day.day_number(), last: @last_day.day_number() },
    waiting_days: @waiting_days,
    client: background.clients[@client_id],
    scope: background.scopes.get(@engagement_id),
    waived: background.waived[@engagement_id],
  }
}

data BookingRow is Row { id: Int, person_id: Int, work: WorkRow }

spec fn is_read_from(booked: Booked, row: BookingRow, background: Background) -> Bool {
  booked.booking_id == row.id
    and booked.engagement_id == row.work.engagement_id
    and is_work_of(booked.work, row.work, background)
}

// Whether each member has their own rows, with none left out.
spec fn are_read_from(members: [Member], rows: [BookingRow], background: Background) -> Bool {
  every member in members {
    own = rows.filter(row => row.person_id == member.person_id)
    member.schedule.size == own.size
      and every at, row in own { is_read_from(member.schedule[at], row, background) }
  }
}

fn members_of(person_ids: [Int], rows: [BookingRow], background: Background) -> List<Member> {
  claim result.map(member => member.person_id) == person_ids
  claim are_read_from(result, rows, background)

  by_person = rows.group_by(row => row.person_id)
  person_ids.map(person_id => Member {
    person_id,
    schedule: (by_person.get(person_id) else []).map(row => Booked {
      booking_id: row.id,
      engagement_id: row.work.engagement_id,
      work: row.work.against(background),
    }),
  })
}

// Returns each person's confirmed work, leaving out any whose wait was over before this day.
pub fn schedules(edit tx: Tx, person_ids: [Int], since: Date) -> List<Member> {
  claim if succeeds { result.map(member => member.person_id) == person_ids }
  claim if succeeds {
    any Tx.all<BookingRow> returned rows {
      any background_of(_, asked, people, from) returned background {
        from == since
          and people == person_ids
          and asked == rows.map(row => row.work)
          and are_read_from(result, rows, background)
      }
    }
  }

  rows = tx.all<BookingRow>("""
    select booking.id, engagement_id, person_id, client_id, booking.first_day, booking.last_day, waiting_days
    from {access.bookings_for_rules()} join {access.engagements_for_rules()} on engagement.id = engagement_id
    where person_id = any({person_ids}) and status <> 'canceled'
      and booking.last_day + coalesce(waiting_days, 0) >= {since}
    order by booking.id
    """)
  members_of(person_ids, rows, background_of(edit tx, rows.map(row => row.work), person_ids, since))
}

pub data Opportunity { engagement_id: Int, work: Work }

// Returns the open engagements that nobody is booked on, with the days that they have left, and
// what they've waived for these people.
pub fn opportunities(edit tx: Tx, person_ids: [Int], today: Date) -> List<Opportunity> {
  claim if succeeds {
    any Tx.all<WorkRow> returned rows {
      any background_of(_, asked, people, from) returned background {
        from == today
          and people == person_ids
          and asked == rows
          and result.size == rows.size
          and every at, row in rows {
            result[at].engagement_id == row.engagement_id
              and is_work_of(result[at].work, row, background)
          }
      }
    }
  }

  rows = tx.all<WorkRow>("""
    select id as engagement_id, client_id, greatest(first_day, {today}) as first_day, last_day, waiting_days
    from {access.engagements_for_rules()}
    where is_open and last_day >= {today} and not exists (
      select 1 from {access.bookings_for_rules()}
      where engagement_id = engagement.id and status <> 'canceled')
    order by first_day, id
    """)
  background = background_of(edit tx, rows, person_ids, today)
  rows.map(row => Opportunity { engagement_id: row.engagement_id, work: row.against(background) })
}
