// Compliance staff record who owns a company and which markets it's in. A record says what is so
// from its day until the next one, so a sale is one write and leaves no gap. Records are facts, and
// aren't refused for what they do to bookings.
import error
import json { Json }
import sql { Row }
import time { Date }
import server/db { Db, Page, Tx }
import server/http { NoContent }
import server/verbs { Verbs }
import ./access { Compliance, Insider }
import ./facts
import ./fields { Day, Paging }
import ./ids
import ./outcomes { Outcome }

pub fn add_routes(edit router: http.Router<Text>) {
  router.change("PUT /companies/:id/owners/:since", set_owner)
  router.change("DELETE /companies/:id/owners/:since", remove_owner)
  router.query("GET /companies/:id/owners", list_owners)
  router.change("PUT /companies/:id/markets/:since", set_markets)
  router.change("DELETE /companies/:id/markets/:since", remove_markets)
  router.query("GET /companies/:id/markets", list_markets)
}

// A null means that the company is independent.
data NewOwner is Json { owner_id: Int?? }

fn set_owner(staff: Compliance, edit tx: Tx, id: Int, since: Day, new: NewOwner) {
  ids.check_in_path(edit tx, staff.companies(), id)
  owner_id = error.check_field("owner_id", new.owner_id, "is needed, but may be null")
  if owner_id is some(owner) {
    ids.check_company(edit tx, staff.companies().read_only(), "owner_id", owner)
  }

  tx.execute("""
    insert into {staff.ownerships()} (company_id, since, owner_id) values ({id}, {since}, {owner_id})
    on conflict (company_id, since) do update set owner_id = excluded.owner_id
    """)
  refuse_loop(edit tx, id, since)
}

// The record before it then lasts longer, which can make a loop too.
fn remove_owner(staff: Compliance, edit tx: Tx, id: Int, since: Day) {
  tx.must_change("delete from {staff.ownerships()} where company_id = {id} and since = {since}")
  refuse_loop(edit tx, id, since)
}

fn refuse_loop(edit tx: Tx, company_id: Int, since: Date) {
  if facts.read_has_loop_above(edit tx, company_id, since) {
    fail error.conflict("The company would own itself.", code: "ownership_loop")
  }
}

data OwnerRecord is Row { since: Date, owner_id: Int? }
OwnerRecord is Json { writes_null = true }

fn list_owners(insider: Insider, edit tx: Tx, id: Int, paging: Paging) -> Page<OwnerRecord> {
  ids.check_in_path(edit tx, insider.companies(), id)
  tx.page<OwnerRecord>(insider.ownerships().where("company_id = {id}"), "since", paging.page())
}

// These are all of the company's own markets, and not just those that it's entering.
data NewMarkets is Json { market_ids: List<Int>, is_temporary: Bool = false }

data MarketRecord is Json, Row { since: Date, market_ids: List<Int> }

// The markets that a company's own records put it in on some day, and its next record after that.
data OnFile { market_ids: List<Int>, next: MarketRecord? }

fn on_file(edit tx: Tx, staff: Compliance, company_id: Int, day: Date) -> OnFile {
  own = staff.presences().where("company_id = {company_id}")
  current =
    tx.one<MarketRecord>("select * from {own} where since <= {day} order by since desc limit 1")
  OnFile {
    market_ids: current?.market_ids else [],
    next: tx.one<MarketRecord>("select * from {own} where since > {day} order by since limit 1"),
  }
}

// Whether a record that lists this market adds it, only for the next one to end it.
spec fn OnFile.would_end(self, market: Int) -> Bool {
  not @market_ids.has(market) and @next is some(next) and not next.market_ids.has(market)
}

data MarketsRefusal is Json { error: Literal, code: Literal, since: Date, market_ids: List<Int> }

fn OnFile.refusal(self, market_ids: [Int]) -> MarketsRefusal? {
  claim (result is none) == every id in market_ids { not @would_end(id) }
  claim if result is some(refused) {
    @next?.since == refused.since and every id: Int {
      refused.market_ids.has(id) == (market_ids.has(id) and @would_end(id))
    }
  }

  next = try @next
  listed = Set.of(@market_ids + next.market_ids)
  ended = market_ids.filter(id => not listed.has(id))
  if ended.is_empty() { return none }
  MarketsRefusal {
    error: "The company's next record would end markets that this adds. Correct that record first, or send is_temporary as true.",
    code: "later_record",
    since: next.since,
    market_ids: ended,
  }
}

fn set_markets(
  staff: Compliance,
  edit tx: Tx,
  id: Int,
  since: Day,
  new: NewMarkets,
) -> Outcome<NoContent, MarketsRefusal> {
  // It's saved exactly when it's said to be temporary, or the next record ends nothing that it
  // adds.
  claim if succeeds {
    any Tx.all<Int> returned markets {
      any on_file(_, _, company_id, day) returned filed {
        company_id == id
          and day == since
          and if new.is_temporary or every market in markets { not filed.would_end(market) } {
            result is :done(_) and Tx.execute called
          } else {
            result is :refused(_) and Tx.execute never called
          }
      }
    }
  }

  claim never uses Db.write except [Tx.execute]

  ids.check_in_path(edit tx, staff.companies(), id)
  market_ids =
    tx.all<Int>("select id from {staff.markets()} where id = any({new.market_ids}) order by id")
  if market_ids.size != Set.of(new.market_ids).size {
    fail fields.invalid("market_ids", "has an id that isn't a market's")
  }

  if on_file(edit tx, staff, id, since).refusal(market_ids) is some(refused)
      and not new.is_temporary {
    return :refused(refused)
  }

  tx.execute("""
    insert into {staff.presences()} (company_id, since, market_ids)
    values ({id}, {since}, {market_ids}::bigint[])
    on conflict (company_id, since) do update set market_ids = excluded.market_ids
    """)
  :done(())
}

fn remove_markets(staff: Compliance, edit tx: Tx, id: Int, since: Day) {
  tx.must_change("delete from {staff.presences()} where company_id = {id} and since = {since}")
}

fn list_markets(insider: Insider, edit tx: Tx, id: Int, paging: Paging) -> Page<MarketRecord> {
  ids.check_in_path(edit tx, insider.companies(), id)
  tx.page<MarketRecord>(insider.presences().where("company_id = {id}"), "since", paging.page())
}
