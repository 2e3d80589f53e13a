// Partners record the days that people actually worked, which is what a waiting period runs from.
// These are facts, and aren't refused for breaking a promise.
import error
import json { Json }
import sql
import time { Date }
import server/db { Db, Tx }
import server/http { Created }
import server/row
import server/verbs { Verbs }
import ./access { Bookings, Partner }
import ./bookings { Booking }
import ./fields { Added, Day }
import ./ids

pub fn add_routes(edit router: http.Router<Text>) {
  router.change("PUT /bookings/:id/work", record_work)
  router.change("DELETE /bookings/:id/work", record_no_work)
  router.change("POST /engagements/:id/work", add_unbooked_work)
}

// Future days have to be booked, so that they're checked.
fn check_worked_days(first_day: Date, last_day: Date, today: Date) {
  claim succeeds == (first_day.day_number() <= last_day.day_number() <= today.day_number())

  if fields.span_of(first_day, last_day).last > today.day_number() {
    fail fields.invalid("last_day", "is in the future, so that work has to be booked")
  }
}

spec fn is_no_later_than_today(day: Date) -> Bool {
  any fields.today returned today { day.day_number() <= today.day_number() }
}

data WorkedDays is Json { first_day: Day, last_day: Day, is_finished: Bool = false }

// Whether these days include each one that the booking has confirmed, from today on.
spec fn keeps_days_to_come(days: WorkedDays, booking: Booking, today: Date) -> Bool {
  booking.status != :booked
    or every day in booking.first_day.day_number()..=booking.last_day.day_number() {
      day < today.day_number() or days.first_day.day_number() <= day <= days.last_day.day_number()
    }
}

// The refusal for a record that ends a booking early, and doesn't say that the work has ended.
fn unconfirmed_end(booking: Booking, today: Date) -> error.Error {
  ways_out: Literal = "If the work has ended, send is_finished as true. Otherwise enter the days so far as unbooked work."
  if booking.status == :booked and booking.last_day >= today {
    error.conflict("That booking has days to come. {ways_out}", code: "days_to_come")
  } else {
    error.conflict("That would make the booking's last day earlier. {ways_out}", code: "ends_early")
  }
}

// These days replace the booked ones, so with `is_finished` this also ends a booking early.
fn record_work(partner: Partner, edit tx: Tx, id: Int, days: WorkedDays) {
  // It releases no confirmed day that's still to come, unless the partner says that the work has
  // ended.
  claim before Tx.save<Bookings, sql.Everyone, Booking>(_, _, was, _) {
    days.is_finished or any fields.today returned today { keeps_days_to_come(days, was, today) }
  }

  // Nor does it shorten a wait, which runs from the last day of any booking that isn't canceled.
  claim before Tx.save<Bookings, sql.Everyone, Booking>(_, _, was, now) {
    days.is_finished
      or was.status == :canceled
      or (now.status != :canceled and now.last_day.day_number() >= was.last_day.day_number())
  }

  // It saves the days that were sent, on the booking that was asked for.
  claim before Tx.save<Bookings, sql.Everyone, Booking>(_, _, was, now) {
    Tx.find<Booking> returned some(was)
      and is_no_later_than_today(days.last_day)
      and now
        == Booking { ..was, first_day: days.first_day, last_day: days.last_day, status: :worked }
  }

  claim before Tx.find<Booking, sql.Writable<Bookings, sql.Everyone>, Int>(_, _, wanted) {
    wanted == id
  }

  claim never uses Db.write except [Tx.save]
  claim if succeeds { Tx.save called and is_no_later_than_today(days.last_day) }

  // No other record of valid days is refused.
  claim if fails {
    check_worked_days failed _
      or Tx.find<Booking> failed _
      or Tx.find<Booking> returned none
      or any Tx.find<Booking> returned some(booking) {
        not days.is_finished
          and booking.status != :canceled
          and days.last_day.day_number() < booking.last_day.day_number()
      }
  }

  WorkedDays { first_day, last_day, is_finished } = days
  today = fields.today()
  check_worked_days(first_day, last_day, today)
  booking = error.found(tx.find<Booking>(partner.bookings(), id))
  if booking.status != :canceled and last_day < booking.last_day and not is_finished {
    fail unconfirmed_end(booking, today)
  }

  tx.save(partner.bookings(), booking, Booking { ..booking, first_day, last_day, status: :worked })
}

// The person never worked on it, so they have no waiting period.
fn record_no_work(partner: Partner, edit tx: Tx, id: Int) {
  tx.must_change("update {partner.bookings()} set status = 'canceled' where id = {id}")
}

data UnbookedWork is Json { person_id: Int, first_day: Day, last_day: Day }

// For work that had no booking, such as that from before the firm used this service.
fn add_unbooked_work(partner: Partner, edit tx: Tx, id: Int, work: UnbookedWork) -> Created<Added> {
  claim before Tx.execute_one(_, _) { is_no_later_than_today(work.last_day) }
  claim if succeeds { is_no_later_than_today(work.last_day) }

  ids.check_in_path(edit tx, partner.engagements(), id)
  ids.check_person(edit tx, partner, work.person_id)
  check_worked_days(work.first_day, work.last_day, fields.today())

  // As with a booking, a database may hold copies, so no unique index can do this.
  existing = tx.one<Added>("""
    select id from {partner.bookings()}
    where engagement_id = {id} and person_id = {work.person_id}
      and first_day = {work.first_day} and last_day = {work.last_day} and status = 'worked'
    order by id limit 1
    """)
  if existing is some(saved) { return Created(saved) }

  added = tx.execute_one<Added>("""
    insert into {partner.bookings()} (engagement_id, person_id, first_day, last_day, status)
    values ({id}, {work.person_id}, {work.first_day}, {work.last_day}, 'worked')
    returning id
    """)
  Created(row.required(added))
}
