// A booking is one person's days on an engagement.
import json { Json }
import sql { Row }
import time { Date }
import server/db { Page }
import server/http
import server/verbs { Verbs }
import ./access { Viewer }
import ./fields { Paging }

pub fn add_routes(edit router: http.Router<Text>) { router.read("GET /bookings", list_bookings) }

// Once a booking is `worked`, its days are the actual ones.
type Status = booked | worked | canceled
Status is Json
Status is Row

data Booking is Json, Row {
  id: Int,
  engagement_id: Int,
  person_id: Int,
  first_day: Date,
  last_day: Date,
  status: Status,
}

data Filter is http.Query { engagement_id: Int? = none, person_id: Int? = none }

fn list_bookings(viewer: Viewer, filter: Filter, paging: Paging) -> Page<Booking> {
  var rows = viewer.bookings()
  if filter.engagement_id is some(id) { rows = rows.where("engagement_id = {id}") }
  if filter.person_id is some(id) { rows = rows.where("person_id = {id}") }
  db.page<Booking>(rows, "id", paging.page())
}
