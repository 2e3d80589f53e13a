import keys
import tasks
import server/scenarios
import ./firm { Airlines, Firm, conflict, date, day_at, long_ago, with_dates, with_server }

with scenarios
with Keys, keys.KeyChecks = firm.fake_keys()

// Ann's booking is for Acme on days 10 to 11, with a wait of 30. Bolt was promised nothing.
data Diary {
  staff: Firm,
  acme: Int,
  bolt: Int,
  for_acme: Int,
  for_bolt: Int,
  ann: Int,
  bo: Int,
  booking: Int,
}

fn Diary.new(is_with_bo: Bool = false) -> Diary {
  Airlines { staff, acme, bolt, ann, bo, .. } = Airlines()
  (for_acme, for_bolt) = (staff.add_engagement(acme, 30), staff.add_engagement(bolt, none))
  team: List<Int> = if is_with_bo { [ann, bo] } else { [ann] }
  booking = firm.book(staff.scheduler, for_acme, team, 10, 11).int_at("bookings.0.id")
  Diary { staff, acme, bolt, for_acme, for_bolt, ann, bo, booking }
}

test "a move keeps the booking's id, takes its wait along, and can be sent again" {
  with_server(() => {
    Diary { staff, for_bolt, ann, booking, .. } = Diary()
    expect staff.free_from(for_bolt, ann, 42, 43) == 42
    for _ in 0..2 {
      moved = firm.move(staff.scheduler, booking, 20, 22)
      expect moved.status() == 200
      expect moved.body == with_dates(
        `{"id":1,"engagement_id":1,"person_id":1,"first_day":"<day 20>",`
          + `"last_day":"<day 22>","status":"booked"}`
      )
      expect staff.scheduler.get("/bookings").json_at("items") == "[{moved.body}]"
    }

    expect staff.free_from(for_bolt, ann, 10, 11) == 10
    expect staff.free_from(for_bolt, ann, 42, 43) == 53
  })
}

test "a move is refused if confirmed work would break its own promise" {
  with_server(() => {
    Diary { staff, for_bolt, ann, booking, .. } = Diary()
    _ = staff.book_one(for_bolt, ann, 50, 51)

    refused = firm.move(staff.scheduler, booking, 19, 20)
    expect conflict(refused) == "cooling_off"
    expect refused.json_at("team")
      == with_dates(`[{"person_id":1,"is_free":false,"free_from":"<day 52>"}]`)

    explained = firm.move(staff.partner, booking, 19, 20)
    expect conflict(explained) == "cooling_off" and day_at(explained, "team.0.free_from") == 52
    expect explained.json_at("team.0.obstacles")
      == with_dates(`[{"reason":"own_promise","booking_id":2,"engagement_id":2,"day":"<day 50>"}]`)
    expect staff.booking(booking) == ("booked", 10, 11)
    expect firm.move(staff.scheduler, booking, 18, 19).status() == 200
  })
}

test "a move into an earlier promise's wait needs a waiver, and then relies on it" {
  with_server(() => {
    Diary { staff, bolt, for_acme, for_bolt, ann, .. } = Diary()
    later = staff.book_one(for_bolt, ann, 50, 51)
    refused = firm.move(staff.scheduler, later, 41, 42)
    expect conflict(refused) == "cooling_off" and day_at(refused, "team.0.free_from") == 42

    waiver = staff.waive(for_acme, ann, bolt, 41, 41).int_at("id")
    expect firm.move(staff.scheduler, later, 41, 42).status() == 200
    expect conflict(staff.withdraw(waiver)) == "cooling_off"
  })
}

test "a move leaves the rest of the team, makes no copy, and revives nothing" {
  with_server(() => {
    Diary { staff, for_acme, ann, booking, .. } = Diary(is_with_bo: true)
    engagements = staff.partner.get("/engagements").body
    expect firm.move(staff.scheduler, booking, 9, 10).status() == 200
    expect staff.booking(booking) == ("booked", 9, 10)
      and staff.booking(booking + 1) == ("booked", 10, 11)
    expect staff.partner.get("/engagements").body == engagements

    second = staff.book_one(for_acme, ann, 20, 21)
    expect conflict(firm.move(staff.scheduler, booking, 20, 21)) == "already_booked"
    expect staff.booking(booking) == ("booked", 9, 10)
    expect staff.scheduler.post("/bookings/{second}/cancel", "").status() == 204
    expect firm.move(staff.scheduler, booking, 20, 21).status() == 200
    expect conflict(firm.move(staff.scheduler, second, 30, 31)) == "not_booked"
  })
}

test "a booking that differs in any way from the moved one isn't a copy" {
  with_server(() => {
    Diary { staff, acme, for_acme, ann, bo, booking, .. } = Diary()
    _ = staff.book_one(for_acme, ann, 19, 21)
    _ = staff.book_one(for_acme, ann, 20, 22)
    _ = staff.book_one(for_acme, bo, 20, 21)
    _ = staff.book_one(staff.add_engagement(acme, 30), ann, 20, 21)
    expect firm.move(staff.scheduler, booking, 20, 21).status() == 200

    expect staff.add_work(for_acme, ann, 0, 0).status() == 201
    expect firm.move(staff.scheduler, booking, 0, 0).status() == 200
  })
}

test "a move needs valid days, the right caller, an open engagement and a classified client" {
  with_server(() => {
    Diary { staff, acme, for_acme, booking, .. } = Diary()
    for (reply, field) in [
      (firm.move(staff.scheduler, booking, -1, 5), "first_day"),
      (firm.move(staff.scheduler, booking, 21, 20), "last_day"),
      (
        staff.scheduler.post("/bookings/{booking}/move", with_dates(`{"first_day":"<day 20>"}`)),
        "last_day",
      ),
    ] {
      expect reply.status() == 400 and reply.text_at("field") == field
    }

    others = [staff.compliance, firm.admin(), firm.add_account("Sol", "scheduler").1]
    expect others.map(by => firm.move(by, booking, 20, 21).status()) == [403, 403, 404]
    expect firm.move(staff.scheduler, 99, 20, 21).status() == 404

    _ = staff.partner.patch("/engagements/{for_acme}", `{"is_open":false}`)
    expect conflict(firm.move(staff.scheduler, booking, 20, 21)) == "closed"
    _ = staff.partner.patch("/engagements/{for_acme}", `{"is_open":true}`)
    _ = staff.compliance.delete("/companies/{acme}/markets/{date(long_ago)}")
    expect conflict(firm.move(staff.scheduler, booking, 20, 21)) == "unclassified_client"
    expect staff.booking(booking) == ("booked", 10, 11)
  })
}

test "of several reasons to refuse a move, the first in order is given" {
  with_server(() => {
    Diary { staff, acme, bolt, for_acme, ann, .. } = Diary()
    (by, releases) = ([staff.scheduler, staff.partner][each(0, 1)], each(false, true))
    begun = staff.book_one(for_acme, ann, 0, 0)
    expect conflict(firm.move(by, begun, 10, 11, releases)) == "already_booked"
    _ = staff.has_served(ann, bolt)
    expect conflict(firm.move(by, begun, 10, 11, releases)) == "cooling_off"
    _ = staff.compliance.delete("/companies/{acme}/markets/{date(long_ago)}")
    expect conflict(firm.move(by, begun, 10, 11, releases)) == "unclassified_client"
    _ = staff.partner.patch("/engagements/{for_acme}", `{"is_open":false}`)
    expect conflict(firm.move(by, begun, 10, 11, releases)) == "closed"
    _ = staff.record_work(begun, 0, 0)
    expect conflict(firm.move(by, begun, 10, 11, releases)) == "not_booked"
  })
}

test "once work has begun, only a partner who says so can move it and its wait" {
  with_server(() => {
    Diary { staff, for_bolt, ann, booking, .. } = Diary()
    firm.skip_days(each(10, 11, 12))
    expect conflict(firm.move(staff.scheduler, booking, 100, 101)) == "begun"
    expect conflict(firm.move(staff.partner, booking, 100, 101)) == "begun"
    expect staff.free_from(for_bolt, ann, 20) == 42

    expect firm.move(staff.partner, booking, 100, 101, release_begun_days: true).status() == 200
    expect staff.free_from(for_bolt, ann, 20) == 20
  })
}

test "a partner's move doesn't erase a wait that's owed for today, unless they say so" {
  with_server(() => {
    Diary { staff, for_acme, for_bolt, bo, .. } = Diary()
    booking = staff.book_one(for_acme, bo, 0, 1)
    refused = firm.move(staff.partner, booking, 100, 101)
    expect conflict(refused) == "begun"
    expect refused.contains("unbooked work") and refused.contains("release_begun_days")
    expect staff.booking(booking) == ("booked", 0, 1)
    expect staff.free_from(for_bolt, bo, 1, 2) == 32
    expect firm.move(staff.partner, booking, 1, 1, release_begun_days: false).body == refused.body

    for (first, last) in [(100, 101), (0, 3)] {
      reply = firm.move(staff.scheduler, booking, first, last, release_begun_days: true)
      expect conflict(reply) == "begun"
    }

    expect firm.move(staff.partner, booking, 0, 3).status() == 200
    expect firm.move(staff.partner, booking, 100, 101, release_begun_days: true).status() == 200
    expect staff.free_from(for_bolt, bo, 1, 2) == 1
  })
}

test "a scheduler can move a booking to today and send that again, but can't then change its days" {
  with_server(() => {
    Diary { staff, booking, .. } = Diary()
    for first in [1, 0, 0] {
      expect firm.move(staff.scheduler, booking, first, 2).status() == 200
    }

    for (first, last) in [(0, 1), (1, 2), (0, 3)] {
      expect conflict(firm.move(staff.scheduler, booking, first, last)) == "begun"
    }

    expect staff.booking(booking) == ("booked", 0, 2)
  })
}

test "of a move and a competitor's booking that arrive at once, just one succeeds" {
  with_server(() => {
    Diary { staff, for_bolt, ann, booking, .. } = Diary()
    mover = each(0, 1)
    statuses = tasks.map_index(2, i => {
      if i == mover { return firm.move(staff.scheduler, booking, 20, 21).status() }
      firm.book(staff.scheduler, for_bolt, [ann], 45, 46).status()
    })

    expect (statuses[mover], statuses[1 - mover]) is (200, 409) | (409, 201)
    expect staff.breaches().is_empty()
  })
}

test "two bookings can't both be moved to the same days at once" {
  with_server(() => {
    Diary { staff, for_acme, ann, booking, .. } = Diary()
    ids = [booking, staff.book_one(for_acme, ann, 30, 31)]
    statuses = tasks.map_index(2, i => firm.move(staff.scheduler, ids[i], 20, 21).status())
    expect statuses.sorted() == [200, 409]
  })
}

test "a move that arrives with a record of actual work doesn't replace its days" {
  with_server(() => {
    Diary { staff, booking, .. } = Diary()
    mover = each(0, 1)
    replies = tasks.map_index(2, i => {
      if i == mover { return firm.move(staff.scheduler, booking, 20, 21) }
      staff.record_work(booking, -1, 0, is_finished: true)
    })

    expect replies[mover].status() == 200 or conflict(replies[mover]) == "not_booked"
    expect replies[1 - mover].status() == 204 and staff.booking(booking) == ("worked", -1, 0)
  })
}

test "work that's under way can only be moved to days from today on, which releases the rest" {
  with_server(() => {
    Diary { staff, for_acme, for_bolt, bo, .. } = Diary()
    today = 2
    booking = staff.book_one(for_acme, bo, today - 2, today + 5)
    firm.skip_days(today)
    for releases in [false, true] {
      refused = firm.move(staff.partner, booking, today - 2, today + 8, releases)
      expect refused.status() == 400 and refused.text_at("field") == "first_day"
    }

    _ = staff.partner.patch("/engagements/{for_acme}", `{"is_open":false}`)
    expect conflict(firm.move(staff.partner, booking, today - 2, today + 8)) == "closed"
    _ = staff.partner.patch("/engagements/{for_acme}", `{"is_open":true}`)
    expect conflict(firm.move(staff.partner, booking, today, today + 8)) == "begun"
    moved = firm.move(staff.partner, booking, today, today + 8, release_begun_days: true)
    expect moved.status() == 200
    expect staff.free_from(for_bolt, bo, today + 1) == today + 39
  })
}

test "a partner can cut a booking that begins today down to today, since that drops no begun day" {
  with_server(() => {
    Diary { staff, for_acme, for_bolt, bo, .. } = Diary()
    booking = staff.book_one(for_acme, bo, 0, 5)
    expect staff.free_from(for_bolt, bo, 1) == 36
    expect firm.move(staff.partner, booking, 0, 0).status() == 200
    expect staff.free_from(for_bolt, bo, 1) == 31
  })
}

test "a booking that's sent again after a move brings its old days back, unless it has its key" {
  with_server(() => {
    Airlines { staff, acme, bolt, ann, .. } = Airlines()
    (id, rival) = (staff.add_engagement(acme, 30), staff.add_engagement(bolt, none))
    keyed = staff.scheduler.with_header("idempotency-key", "one")
    first = firm.book(keyed, id, [ann], 10, 11)
    expect firm.move(staff.scheduler, first.int_at("bookings.0.id"), 100, 101).status() == 200

    again = firm.book(keyed, id, [ann], 10, 11)
    expect again.status() == 201 and again.body == first.body
    expect staff.partner.get("/bookings").int_at("items.size") == 1
    expect staff.free_from(rival, ann, 20) == 20

    expect firm.book(staff.scheduler, id, [ann], 10, 11).status() == 201
    expect staff.partner.get("/bookings").int_at("items.size") == 2
    expect staff.free_from(rival, ann, 20) == 42
  })
}

test "a move that only lessens a breach is refused, and one that ends it isn't" {
  with_server(() => {
    Airlines { staff, acme, bolt, corn, ann, .. } = Airlines()
    _ = staff.book_one(staff.add_engagement(acme, 30), ann, 10, 11)
    booking = staff.book_one(staff.add_engagement(corn, none), ann, 20, 25)
    _ = staff.set_owner(corn, 15, bolt)
    expect staff.breaches().map(breach => breach.day) == [20]

    refused = firm.move(staff.scheduler, booking, 20, 21)
    expect conflict(refused) == "cooling_off" and day_at(refused, "team.0.free_from") == 42
    expect firm.move(staff.scheduler, booking, 13, 14).status() == 200
    expect staff.breaches().is_empty()
  })
}
