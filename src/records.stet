// Compliance staff record who owns a company and which markets it's in. A record says what is so
// from its day until the next one, so a sale is one write and leaves no gap. Records are facts, and
// aren't refused for what they do to bookings.
import error
import json { Json }
import sql { Row }
import time { Date }
import server/db { Page, Tx }
import server/http
import server/verbs { Verbs }
import ./access { Compliance, Insider }
import ./facts
import ./fields { Day, Named, Paging }

pub fn add_routes(edit router: http.Router<Text>) {
  router.change("PUT /companies/:id/owners/:since", set_owner)
  router.change("DELETE /companies/:id/owners/:since", remove_owner)
  router.query("GET /companies/:id/owners", list_owners)
  router.change("PUT /companies/:id/markets/:since", set_markets)
  router.change("DELETE /companies/:id/markets/:since", remove_markets)
  router.query("GET /companies/:id/markets", list_markets)
}

// A null means that the company is independent.
data NewOwner is Json { owner_id: Int?? }

fn set_owner(staff: Compliance, edit tx: Tx, id: Int, since: Day, new: NewOwner) {
  _ = error.found(tx.find<Named>(staff.companies(), id))
  owner_id = error.check_field("owner_id", new.owner_id, "is needed, but may be null")
  if owner_id is some(owner) {
    _ = error.check_field("owner_id", tx.find<Named>(staff.companies(), owner), "isn't a company")
  }

  tx.execute("""
    insert into {staff.ownerships()} (company_id, since, owner_id) values ({id}, {since}, {owner_id})
    on conflict (company_id, since) do update set owner_id = excluded.owner_id
    """)
  refuse_loop(edit tx, id, since)
}

// The record before it then lasts longer, which can make a loop too.
fn remove_owner(staff: Compliance, edit tx: Tx, id: Int, since: Day) {
  tx.must_change("delete from {staff.ownerships()} where company_id = {id} and since = {since}")
  refuse_loop(edit tx, id, since)
}

fn refuse_loop(edit tx: Tx, company_id: Int, since: Date) {
  if facts.has_loop_above(edit tx, company_id, since) {
    fail error.conflict("The company would own itself.", code: "ownership_loop")
  }
}

data OwnerRecord is Row { since: Date, owner_id: Int? }
OwnerRecord is Json { writes_null = true }

fn list_owners(insider: Insider, edit tx: Tx, id: Int, paging: Paging) -> Page<OwnerRecord> {
  _ = error.found(tx.find<Named>(insider.companies(), id))
  tx.page<OwnerRecord>(insider.ownerships().where("company_id = {id}"), "since", paging.page())
}

// These are all of the company's own markets, and not just those that it's entering.
data NewMarkets is Json { market_ids: List<Int> }

fn set_markets(staff: Compliance, edit tx: Tx, id: Int, since: Day, new: NewMarkets) {
  _ = error.found(tx.find<Named>(staff.companies(), id))
  market_ids =
    tx.all<Int>("select id from {staff.markets()} where id = any({new.market_ids}) order by id")
  if market_ids.size != Set.of(new.market_ids).size {
    fail fields.invalid("market_ids", "has an id that isn't a market's")
  }

  tx.execute("""
    insert into {staff.presences()} (company_id, since, market_ids)
    values ({id}, {since}, {market_ids}::bigint[])
    on conflict (company_id, since) do update set market_ids = excluded.market_ids
    """)
}

fn remove_markets(staff: Compliance, edit tx: Tx, id: Int, since: Day) {
  tx.must_change("delete from {staff.presences()} where company_id = {id} and since = {since}")
}

data MarketRecord is Json, Row { since: Date, market_ids: List<Int> }

fn list_markets(insider: Insider, edit tx: Tx, id: Int, paging: Paging) -> Page<MarketRecord> {
  _ = error.found(tx.find<Named>(insider.companies(), id))
  tx.page<MarketRecord>(insider.presences().where("company_id = {id}"), "since", paging.page())
}
