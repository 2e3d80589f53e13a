// Moves a booking to other days, which are judged as a new booking's would be.
import error
import json { Json }
import sql
import time { Date }
import server/db { Db, Tx }
import server/http
import server/verbs { Verbs }
import ./access { Booker, Bookings, Role, Viewer }
import ./availability { Proposal }
import ./bookings { Booking, TeamRefusal, has_begun }
import ./fields { Day }
import ./outcomes { Outcome }
import ./reports
import ./teams { Team }

pub fn add_routes(edit router: http.Router<Text>) {
  router.change("POST /bookings/:id/move", move_booking)
}

data NewDays is Json { first_day: Day, last_day: Day, release_begun_days: Bool = false }

// Whether another booking has the same person booked on that engagement, for exactly those days.
fn has_copy(edit tx: Tx, viewer: Viewer, booking: Booking) -> Bool {
  copy_id = tx.one<Int>("""
    select id from {viewer.bookings()}
    where engagement_id = {booking.engagement_id} and person_id = {booking.person_id}
      and first_day = {booking.first_day} and last_day = {booking.last_day}
      and status = 'booked' and id <> {booking.id}
    limit 1
    """)
  copy_id is not none
}

// Once work has begun, a wait may be owed for the old days, and a move would take it with them.
fn check_begun_days(booking: Booking, days: NewDays, role: Role, today: Date) {
  if not booking.may_have_begun(today) { return }

  moves_first_day = days.first_day != booking.first_day
  if role != :partner and (moves_first_day or days.last_day != booking.last_day) {
    fail error.conflict("That work has begun, so only a partner can move it.", code: "begun")
  }

  if moves_first_day and not days.release_begun_days {
    fail error.conflict(
      "That work has begun. First enter any worked days as unbooked work, and then send release_begun_days as true.",
      code: "begun",
    )
  }
}

spec fn on_days(booking: Booking, days: NewDays) -> Booking {
  Booking { ..booking, first_day: days.first_day, last_day: days.last_day }
}

// Whether this is the proposal that a new booking of that person, engagement and days would get.
spec fn is_proposal_for(proposal: Proposal, booking: Booking) -> Bool {
  any teams.propose(_, _, engagement_id, team, today) returned judged {
    identical(judged, proposal)
      and fields.today returned today
      and engagement_id == booking.engagement_id
      and team.person_ids == [booking.person_id]
      and team.first_day == booking.first_day
      and team.last_day == booking.last_day
  }
}

spec fn keeps_begun_days(was: Booking, now: Booking, today: Date) -> Bool {
  every day in was.first_day.day_number()..=was.last_day.day_number() {
    day > today.day_number() or now.first_day.day_number() <= day <= now.last_day.day_number()
  }
}

fn move_booking(
  booker: Booker,
  edit tx: Tx,
  id: Int,
  days: NewDays,
) -> Outcome<Booking, TeamRefusal> {
  claim before Tx.find<Booking, sql.Writable<Bookings, sql.Everyone>, Int>(_, _, wanted) {
    wanted == id
  }

  // It changes only the days, and only to ones that the person could be booked for.
  claim before Tx.save<Bookings, sql.Everyone, Booking>(_, _, was, now) {
    Tx.find<Booking> returned some(was)
      and was.status == :booked
      and now == on_days(was, days)
      and has_copy(_, _, now) returned false
      and any teams.propose returned proposal {
        is_proposal_for(proposal, now) and proposal.is_allowed()
      }
  }

  // A scheduler can't change what a client is owed for a day that may have been worked.
  claim before Tx.save<Bookings, sql.Everyone, Booking>(_, _, was, now) {
    booker.viewer.role == :partner
      or now == was
      or any fields.today returned today { today.day_number() < was.first_day.day_number() }
  }

  // No day that has come is dropped, unless a partner says so.
  claim before Tx.save<Bookings, sql.Everyone, Booking>(_, _, was, now) {
    (booker.viewer.role == :partner and days.release_begun_days)
      or any fields.today returned today { keeps_begun_days(was, now, today) }
  }

  // A move is saved once, and a refusal of any kind writes nothing.
  claim Tx.save.calls.size == if succeeds and result is :done(_) { 1 } else { 0 }
  claim never uses Db.write except [Tx.save]

  claim if succeeds {
    any Tx.find<Booking> returned some(booking) {
      match result {
        :done(moved) => moved == on_days(booking, days)
        :refused(refused) => booking.status == :booked and any teams.propose returned proposal {
          is_proposal_for(proposal, on_days(booking, days))
            and not proposal.is_allowed()
            and refused.team == reports.on_team(proposal, booker.viewer.role)
        }
      }
    }
  }

  claim if succeeds and booker.viewer.role == :scheduler and result is :refused(refused) {
    every report in refused.team { report.obstacles is none }
  }

  // No other move is refused.
  claim if fails {
    Tx.find<Booking> failed _
      or Tx.find<Booking> returned none
      or teams.propose failed _
      or has_copy failed _
      or any Tx.find<Booking> returned some(booking) {
        booking.status != :booked
          or has_copy(_, _, on_days(booking, days)) returned true
          or any fields.today returned today {
            has_begun(booking, today)
              and if booker.viewer.role == :partner {
                days.first_day != booking.first_day and not days.release_begun_days
              } else {
                on_days(booking, days) != booking
              }
          }
      }
  }

  booking = error.found(tx.find<Booking>(booker.bookings(), id))
  if booking.status != :booked {
    fail error.conflict("That booking has been worked or canceled.", code: "not_booked")
  }

  // The old days can stay in the schedule, since no promise keeps anyone from its own client.
  NewDays { first_day, last_day, .. } = days
  team = Team { person_ids: [booking.person_id], first_day, last_day }
  today = fields.today()
  proposal = teams.propose(edit tx, booker.viewer, booking.engagement_id, team, today)
  if bookings.refusal(proposal, booker.viewer.role) is some(refused) { return :refused(refused) }

  moved = Booking { ..booking, first_day, last_day }
  if has_copy(edit tx, booker.viewer, moved) {
    fail error.conflict("That person is already booked for those days.", code: "already_booked")
  }

  check_begun_days(booking, days, booker.viewer.role, today)
  tx.save(booker.bookings(), booking, moved)
  :done(moved)
}
