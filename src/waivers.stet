// A client may excuse one person's work for one company, on some days, from an engagement's
// promise. Withdrawing that can put work in breach, so it's in amendments.stet.
import json { Json }
import sql { Row }
import time { Date }
import server/db { Page, Tx }
import server/http { Created }
import server/row
import server/verbs { Verbs }
import ./access { Insider, Partner }
import ./fields { Added, Day, Name, Paging }
import ./ids

pub fn add_routes(edit router: http.Router<Text>) {
  router.change("POST /engagements/:id/waivers", add_waiver)
  router.query("GET /engagements/:id/waivers", list_waivers)
}

data NewWaiver is Json {
  person_id: Int,
  company_id: Int,
  first_day: Day,
  last_day: Day,
  agreed_by: Name,
}

fn add_waiver(partner: Partner, edit tx: Tx, id: Int, new: NewWaiver) -> Created<Added> {
  NewWaiver { person_id, company_id, first_day, last_day, agreed_by } = new
  ids.check_in_path(edit tx, partner.engagements(), id)
  ids.check_person(edit tx, partner, person_id)
  ids.check_company(edit tx, partner.companies(), "company_id", company_id)
  _ = fields.span_of(first_day, last_day)

  // Being serializable keeps two requests from both finding nothing.
  standing = tx.one<Added>("""
    select id from {partner.waivers()}
    where engagement_id = {id} and person_id = {person_id} and company_id = {company_id}
      and first_day = {first_day} and last_day = {last_day} and not is_withdrawn
    """)
  if standing is some(saved) { return Created(saved) }

  Created(row.required(tx.execute_one<Added>("""
    insert into {partner.waivers()} (engagement_id, person_id, company_id, first_day, last_day, agreed_by)
    values ({id}, {person_id}, {company_id}, {first_day}, {last_day}, {agreed_by})
    returning id
    """)))
}

data Waiver is Json, Row {
  id: Int,
  person_id: Int,
  company_id: Int,
  first_day: Date,
  last_day: Date,
  agreed_by: Text,
  is_withdrawn: Bool,
}

fn list_waivers(insider: Insider, edit tx: Tx, id: Int, paging: Paging) -> Page<Waiver> {
  ids.check_in_path(edit tx, insider.engagements(), id)
  tx.page<Waiver>(insider.waivers().where("engagement_id = {id}"), "id", paging.page())
}
