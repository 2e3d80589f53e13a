// Tests that an id in a request names a row. One in the path gets 404 if it doesn't, and one in the
// body gets 400.
import error
import sql { Row }
import server/db { Tx }
import ./access { Companies, Partner }

data Known is Row { id: Int }

pub fn check_in_path(edit tx: Tx, rows: any sql.Readable, id: Int) {
  _ = error.found(tx.find<Known>(rows, id))
}

pub fn check_company(edit tx: Tx, companies: sql.Rows<Companies>, field: Literal, id: Int) {
  _ = error.check_field(field, tx.find<Known>(companies, id), "isn't a company")
}

pub fn check_person(edit tx: Tx, partner: Partner, id: Int) {
  _ = error.check_field("person_id", tx.find<Known>(partner.people(), id), "isn't a person")
}

pub fn check_scheduler(edit tx: Tx, partner: Partner, id: Int) {
  found = tx.find<Known>(partner.schedulers(), id)
  _ = error.check_field("scheduler_id", found, "isn't a scheduler")
}
