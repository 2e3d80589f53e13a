// Moves a booking to other days, which are judged as a new booking's would be.
import error
import json { Json }
import server/db { Tx }
import server/http
import server/verbs { Verbs }
import ./access { Booker, Viewer }
import ./bookings { Booking, Refusal }
import ./fields { Day }
import ./teams { Team }

pub fn add_routes(edit router: http.Router<Text>) {
  router.change("POST /bookings/:id/move", move_booking)
}

data NewDays is Json { first_day: Day, last_day: Day }

type Outcome = moved(Booking) | refused(Refusal)

Outcome is http.Reply {
  fn respond(take self) -> http.Response {
    match self {
      :moved(booking) => http.json(200, json.encode(booking))
      :refused(refused) => http.json(409, json.encode(refused))
    }
  }
}

// Whether another booking has the same person booked on that engagement, for exactly those days.
fn has_copy(edit tx: Tx, viewer: Viewer, booking: Booking) -> Bool {
  copy_id = tx.one<Int>("""
    select id from {viewer.bookings()}
    where engagement_id = {booking.engagement_id} and person_id = {booking.person_id}
      and first_day = {booking.first_day} and last_day = {booking.last_day}
      and status = 'booked' and id <> {booking.id}
    limit 1
    """)
  copy_id is not none
}

fn move_booking(booker: Booker, edit tx: Tx, id: Int, days: NewDays) -> Outcome {
  booking = error.found(tx.find<Booking>(booker.bookings(), id))
  if booking.status != :booked {
    fail error.conflict("That booking has been worked or canceled.", code: "not_booked")
  }

  // The old days can stay in the schedule, since no promise keeps anyone from its own client.
  NewDays { first_day, last_day } = days
  team = Team { person_ids: [booking.person_id], first_day, last_day }
  today = fields.today()
  proposal = teams.propose(edit tx, booker.viewer, booking.engagement_id, team, today)
  if bookings.refusal(proposal, booker.viewer.role) is some(refused) { return :refused(refused) }

  moved = Booking { ..booking, first_day, last_day }
  if has_copy(edit tx, booker.viewer, moved) {
    fail error.conflict("That person is already booked for those days.", code: "already_booked")
  }

  // A wait may already be owed for the old days, and it would go with them.
  if booking.may_have_begun(today) and moved != booking and booker.viewer.role != :partner {
    fail error.conflict("That work has begun, so only a partner can move it.", code: "begun")
  }

  tx.save(booker.bookings(), booking, moved)
  :moved(moved)
}
