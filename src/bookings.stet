// A booking is one person's days on an engagement.
import error
import json { Json }
import sql { Row }
import time { Date }
import server/db { Db, Page, Tx }
import server/http { Created }
import server/verbs { Verbs }
import ./access { Booker, Bookings, Role, Viewer }
import ./availability { Proposal }
import ./fields { Paging }
import ./outcomes { Outcome }
import ./reports { MemberReport }
import ./teams { Team }

pub fn add_routes(edit router: http.Router<Text>) {
  router.change("POST /engagements/:id/bookings", book)
  router.change("POST /bookings/:id/cancel", cancel)
  router.read("GET /bookings", list_bookings)
}

// Once a booking is `worked`, its days are the actual ones.
pub type Status = booked | worked | canceled
pub Status is Json
pub Status is Row

pub data Booking is Json, Row {
  id: Int,
  engagement_id: Int,
  person_id: Int,
  first_day: Date,
  last_day: Date,
  status: Status,
}

pub data TeamRefusal is Json { error: Literal, code: Literal, team: List<MemberReport> }

pub fn refusal(proposal: Proposal, role: Role) -> TeamRefusal? {
  claim (result is none) == proposal.is_allowed()
  claim if result is some(refused) { refused.team == reports.on_team(proposal, role) }

  team = reports.on_team(proposal, role)
  if team.all(member => member.is_free) { return none }
  TeamRefusal { error: "That booking would break a promise.", code: "cooling_off", team }
}

data Confirmed is Json { bookings: List<Booking> }

// Whether these book each of the team in turn, on this engagement and for the team's days.
spec fn are_for(saved: [Booking], engagement_id: Int, team: Team) -> Bool {
  saved.map(booking => booking.person_id) == team.person_ids and every booking in saved {
    booking.engagement_id == engagement_id
      and booking.first_day.day_number() == team.first_day.day_number()
      and booking.last_day.day_number() == team.last_day.day_number()
      and booking.status == :booked
  }
}

// Books the whole team, or none of it. The transaction is serializable, so the schedules that were
// judged are still the current ones when it commits.
fn book(
  booker: Booker,
  edit tx: Tx,
  id: Int,
  team: Team,
) -> Outcome<Created<Confirmed>, TeamRefusal> {
  claim if succeeds {
    any teams.propose(_, _, engagement_id, asked, day) returned proposal {
      engagement_id == id and asked == team and fields.today returned day and match result {
        :done(created) => proposal.is_allowed() and are_for(created.value.bookings, id, team)
        :refused(refused) => not proposal.is_allowed()
          and refused.team == reports.on_team(proposal, booker.viewer.role)
      }
    }
  }

  claim if fails { teams.propose failed _ or save failed _ }

  // A team is saved once, and not at all if it's refused.
  claim if succeeds {
    save.calls.size == if result is :done(_) { 1 } else { 0 }
  }

  claim if succeeds and result is :done(created) { save returned created.value.bookings }
  claim never uses Db.write except [save]

  claim if succeeds and booker.viewer.role == :scheduler and result is :refused(refused) {
    every report in refused.team { report.obstacles is none }
  }

  proposal = teams.propose(edit tx, booker.viewer, id, team, fields.today())
  if refusal(proposal, booker.viewer.role) is some(refused) { return :refused(refused) }
  :done(Created(Confirmed { bookings: save(edit tx, booker, id, proposal) }))
}

// Returns each member's booking, in the team's order. Anyone who already has this one keeps it.
fn save(edit tx: Tx, booker: Booker, engagement_id: Int, proposal: Proposal) -> List<Booking> {
  proved require proposal.is_allowed()

  first_day = Date.from_day_number(proposal.work.days.first)
  last_day = Date.from_day_number(proposal.work.days.last)
  person_ids = proposal.team.map(member => member.person_id)

  // A database may hold copies, so no unique index can do this. Being serializable keeps two
  // requests from both finding nothing.
  existing = tx.all<Booking>("""
    select distinct on (person_id) * from {booker.bookings()}
    where engagement_id = {engagement_id} and person_id = any({person_ids})
      and first_day = {first_day} and last_day = {last_day} and status = 'booked'
    order by person_id, id
    """)
  unbooked = person_ids.filter(id => not existing.any(booking => booking.person_id == id))
  added = tx.execute_all<Booking>("""
    insert into {booker.bookings()} (engagement_id, person_id, first_day, last_day, status)
    select {engagement_id}, unnest({unbooked}::bigint[]), {first_day}::date, {last_day}::date, 'booked'
    returning *
    """)
  saved = (existing + added).sorted_by(
    booking => person_ids.find(booking.person_id) else panic("each row is a member's")
  )

  // A proof can't see what a statement does, so look at the rows before they're committed.
  is_as_judged = saved.map(booking => booking.person_id) == person_ids
    and saved.all(
      booking => booking
        == Booking { ..booking, engagement_id, first_day, last_day, status: :booked }
    )
  if not is_as_judged { panic("the saved rows are the ones that were judged") }
  saved
}

// From its first day on, the person may have heard the client's plans.
pub fn Booking.may_have_begun(self, today: Date) -> Bool {
  match @status {
    :booked => @first_day <= today
    :worked => true
    :canceled => false
  }
}

// Whether work is on record, or the first booked day has come.
pub spec fn has_begun(booking: Booking, today: Date) -> Bool {
  booking.status == :worked
    or (booking.status == :booked and booking.first_day.day_number() <= today.day_number())
}

fn cancel(booker: Booker, edit tx: Tx, id: Int) {
  // It never wipes out a wait that may be owed, and changes nothing but the status.
  claim before Tx.save<Bookings, sql.Everyone, Booking>(_, _, was, now) {
    Tx.find<Booking> returned some(was)
      and (any fields.today returned today { not has_begun(was, today) })
      and now == Booking { ..was, status: :canceled }
  }

  claim before Tx.find<Booking, sql.Writable<Bookings, sql.Everyone>, Int>(_, _, wanted) {
    wanted == id
  }

  claim never uses Db.write except [Tx.save]

  // Any other booking that the caller can reach is canceled.
  claim if succeeds { Tx.save called }
  claim if fails {
    Tx.find<Booking> failed _
      or Tx.find<Booking> returned none
      or any Tx.find<Booking> returned some(booking) {
        any fields.today returned today { has_begun(booking, today) }
      }
  }

  booking = error.found(tx.find<Booking>(booker.bookings(), id))
  if booking.may_have_begun(fields.today()) {
    fail error.conflict(
      "That work has begun, so a partner has to record what was done.",
      code: "begun",
    )
  }

  tx.save(booker.bookings(), booking, Booking { ..booking, status: :canceled })
}

data Filter is http.Query { engagement_id: Int? = none, person_id: Int? = none }

fn list_bookings(viewer: Viewer, filter: Filter, paging: Paging) -> Page<Booking> {
  var rows = viewer.bookings()
  if filter.engagement_id is some(id) { rows = rows.where("engagement_id = {id}") }
  if filter.person_id is some(id) { rows = rows.where("person_id = {id}") }
  db.page<Booking>(rows, "id", paging.page())
}
