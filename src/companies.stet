// Compliance staff list the companies and the markets. Each name is used once, since records that
// were split between two spellings would hide a competitor. Two names are the same if their keys
// are, after database.stet's fold_i.
import error
import unicode
import server/db { Page, Tx }
import server/http { Created }
import server/verbs { Verbs }
import ./access { Compliance, Insider }
import ./fields { Added, Name, Named, NewName, Paging }

pub fn add_routes(edit router: http.Router<Text>) {
  router.change("POST /companies", add_company)
  router.read("GET /companies", list_companies)
  router.change("POST /markets", add_market)
  router.read("GET /markets", list_markets)
}

fn add_company(staff: Compliance, edit tx: Tx, new: NewName) -> Created<Added> {
  added = tx.execute_one<Added>("""
    insert into {staff.companies()} (name, name_key) values ({new.name}, {unicode.name_key(new.name)})
    on conflict do nothing returning id
    """)
  Created(added else fail error.conflict("A company has that name.", code: "name_taken"))
}

data Search is http.Query { name: Name? = none }

fn list_companies(insider: Insider, search: Search, paging: Paging) -> Page<Named> {
  var rows = insider.companies()
  if search.name is some(part) {
    rows = rows.where("strpos(fold_i(name_key), fold_i({unicode.name_key(part)})) > 0")
  }

  db.page<Named>(rows, "id", paging.page())
}

fn add_market(staff: Compliance, edit tx: Tx, new: NewName) -> Created<Added> {
  added = tx.execute_one<Added>("""
    insert into {staff.markets()} (name, name_key) values ({new.name}, {unicode.name_key(new.name)})
    on conflict do nothing returning id
    """)
  Created(added else fail error.conflict("A market has that name.", code: "name_taken"))
}

fn list_markets(insider: Insider, paging: Paging) -> Page<Named> {
  db.page<Named>(insider.markets(), "id", paging.page())
}
