// Partners record the days that people actually worked, which is what a waiting period runs from.
// These are facts, and aren't refused for breaking a promise.
import error
import json { Json }
import sql
import time { Date }
import server/db { Tx }
import server/http { Created }
import server/row
import server/verbs { Verbs }
import ./access { Bookings, Partner }
import ./bookings { Booking }
import ./fields { Added, Day, Named }

pub fn add_routes(edit router: http.Router<Text>) {
  router.change("PUT /bookings/:id/work", record_work)
  router.change("DELETE /bookings/:id/work", record_no_work)
  router.change("POST /engagements/:id/work", add_unbooked_work)
}

// Future days have to be booked, so that they're checked.
fn check_worked_days(first_day: Date, last_day: Date, today: Date) {
  claim succeeds == (first_day.day_number() <= last_day.day_number() <= today.day_number())

  if fields.span_of(first_day, last_day).last > today.day_number() {
    fail fields.invalid("last_day", "is in the future, so that work has to be booked")
  }
}

spec fn is_no_later_than_today(day: Date) -> Bool {
  any fields.today returned today { day.day_number() <= today.day_number() }
}

data WorkedDays is Json { first_day: Day, last_day: Day, is_finished: Bool = false }

// Whether these days include each one that the booking has confirmed, from today on.
spec fn keeps_days_to_come(days: WorkedDays, booking: Booking, today: Date) -> Bool {
  booking.status != :booked
    or every day in booking.first_day.day_number()..=booking.last_day.day_number() {
      day < today.day_number() or days.first_day.day_number() <= day <= days.last_day.day_number()
    }
}

// These days replace the booked ones, so this also ends a booking early.
fn record_work(partner: Partner, edit tx: Tx, id: Int, days: WorkedDays) {
  claim before Tx.must_change(_, _) { is_no_later_than_today(days.last_day) }
  claim if succeeds { is_no_later_than_today(days.last_day) }

  // It releases no confirmed day that's still to come, unless the partner says that the work has
  // ended.
  claim if succeeds and not days.is_finished {
    any Tx.find<Booking, sql.Writable<Bookings, sql.Everyone>, Int>(_, _, wanted) returned some(
      booking
    ) {
      wanted == id and any fields.today returned today { keeps_days_to_come(days, booking, today) }
    }
  }

  check_worked_days(days.first_day, days.last_day, fields.today())
  tx.must_change("""
    update {partner.bookings()}
    set first_day = {days.first_day}, last_day = {days.last_day}, status = 'worked'
    where id = {id}
    """)
}

// The person never worked on it, so they have no waiting period.
fn record_no_work(partner: Partner, edit tx: Tx, id: Int) {
  tx.must_change("update {partner.bookings()} set status = 'canceled' where id = {id}")
}

data UnbookedWork is Json { person_id: Int, first_day: Day, last_day: Day }

// For work that had no booking, such as that from before the firm used this service.
fn add_unbooked_work(partner: Partner, edit tx: Tx, id: Int, work: UnbookedWork) -> Created<Added> {
  claim before Tx.execute_one(_, _) { is_no_later_than_today(work.last_day) }
  claim if succeeds { is_no_later_than_today(work.last_day) }

  _ = error.found(tx.one<Int>("select id from {partner.engagements()} where id = {id}"))
  _ = error.check_field(
    "person_id",
    tx.find<Named>(partner.people(), work.person_id),
    "isn't a person",
  )
  check_worked_days(work.first_day, work.last_day, fields.today())
  added = tx.execute_one<Added>("""
    insert into {partner.bookings()} (engagement_id, person_id, first_day, last_day, status)
    values ({id}, {work.person_id}, {work.first_day}, {work.last_day}, 'worked')
    returning id
    """)
  Created(row.required(added))
}
