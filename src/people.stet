// The people who lead workshops. They don't sign in.
import server/db { Page, Tx }
import server/http { Created }
import server/row
import server/verbs { Verbs }
import ./access { Partner, Viewer }
import ./fields { Added, Named, NewName, Paging }

pub fn add_routes(edit router: http.Router<Text>) {
  router.change("POST /people", add_person)
  router.read("GET /people", list_people)
}

fn add_person(partner: Partner, edit tx: Tx, new: NewName) -> Created<Added> {
  Created(
    row.required(
      tx.execute_one<Added>(
        "insert into {partner.people()} (name) values ({new.name}) returning id"
      )
    )
  )
}

fn list_people(viewer: Viewer, paging: Paging) -> Page<Named> {
  db.page<Named>(viewer.people(), "id", paging.page())
}
