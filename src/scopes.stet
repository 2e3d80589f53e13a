// The markets and rivals that a contract names, as they're sent, saved and shown.
import json { Json }
import sql { Row }
import server/db { Tx }
import ./access { Partner }
import ./fields

pub type Ids = List<Int> where it.size <= 200, "must have up to 200 ids"

pub data ScopeIds is Json, Row { market_ids: Ids, rival_ids: Ids }

// No scope may be empty, so two empty lists are saved for a promise that has none.
pub fn ScopeIds.is_empty(self) -> Bool { @market_ids.is_empty() and @rival_ids.is_empty() }

// Tests what was sent for this client, and returns the ids to save, ascending.
pub fn checked(edit tx: Tx, partner: Partner, client_id: Int, sent: ScopeIds?) -> ScopeIds {
  scope = sent else return ScopeIds { market_ids: [], rival_ids: [] }
  if scope.is_empty() {
    fail fields.invalid("scope", "has to name a market or a rival")
  }

  ScopeIds { market_ids, rival_ids } = scope
  if rival_ids.has(client_id) {
    fail fields.invalid("scope", "has the client as its own rival")
  }

  markets =
    tx.all<Int>("select id from {partner.markets()} where id = any({market_ids}) order by id")
  if markets.size != market_ids.size {
    fail fields.invalid("scope", "has a market twice, or an id that isn't a market's")
  }

  rivals =
    tx.all<Int>("select id from {partner.companies()} where id = any({rival_ids}) order by id")
  if rivals.size != rival_ids.size {
    fail fields.invalid("scope", "has a rival twice, or an id that isn't a company's")
  }

  ScopeIds { market_ids: markets, rival_ids: rivals }
}
