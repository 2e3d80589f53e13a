import keys
import tasks
import server/scenarios
import ./firm { Airlines, Firm, conflict, with_dates, with_server }

with scenarios
with Keys, keys.KeyChecks = firm.fake_keys()

test "work that had no booking can be recorded up to today" {
  with_server(() => {
    staff = Firm()
    (engagement, ann) =
      (staff.add_engagement(staff.add_company("Acme"), 90), staff.add_person("Ann"))
    expect staff.add_work(engagement, ann, -9, 0).status() == 201
    expect staff.add_work(engagement, ann, -9, 1).text_at("field") == "last_day"
    expect staff.add_work(engagement, ann, -9, -10).text_at("field") == "last_day"
    expect staff.add_work(engagement, 99, -9, -9).text_at("field") == "person_id"
    expect staff.add_work(99, ann, -9, -9).status() == 404
    expect staff.compliance.get("/bookings?person_id={ann}").json_at("items") == with_dates(
      `[{"id":1,"engagement_id":1,"person_id":1,"first_day":"<day -9>",`
        + `"last_day":"<day 0>","status":"worked"}]`
    )
    expect staff.compliance.get("/bookings?person_id=99").int_at("items.size") == 0
    expect staff.compliance.get("/bookings?engagement_id=99").int_at("items.size") == 0
  })
}

test "unbooked work is saved once, even if it's sent several times at once" {
  with_server(() => {
    Airlines { staff, acme, ann, bo, .. } = Airlines()
    (id, other) = (staff.add_engagement(acme, 30), staff.add_engagement(acme, 30))
    replies = tasks.map_index(3, _ => staff.add_work(id, ann, -2, -1))
    first = staff.partner.get("/bookings").int_at("items.0.id")
    expect replies.all(reply => reply.status() == 201 and reply.int_at("id") == first)

    // Work that differs in any way is saved, and so is work that was taken back.
    _ = staff.add_work(id, ann, -3, -1)
    _ = staff.add_work(id, ann, -2, 0)
    _ = staff.add_work(id, bo, -2, -1)
    _ = staff.add_work(other, ann, -2, -1)
    _ = staff.partner.delete("/bookings/{first}/work")
    _ = staff.add_work(id, ann, -2, -1)
    expect staff.partner.get("/bookings").int_at("items.size") == 6
  })
}

test "a booking isn't a copy of unbooked work until it's worked, and copies give the lowest id" {
  with_server(() => {
    Airlines { staff, acme, ann, .. } = Airlines()
    id = staff.add_engagement(acme, 30)
    booking = staff.book_one(id, ann, 0, 0)
    expect staff.add_work(id, ann, 0, 0).int_at("id") == booking + 1
    _ = staff.record_work(booking, 0, 0)
    expect staff.add_work(id, ann, 0, 0).int_at("id") == booking
    expect staff.partner.get("/bookings").int_at("items.size") == 2
  })
}

test "a scheduler only sees the work on their own engagements" {
  with_server(() => {
    staff = Firm()
    (engagement, ann) =
      (staff.add_engagement(staff.add_company("Acme"), 90), staff.add_person("Ann"))
    _ = staff.add_work(engagement, ann, -9, -8)
    expect staff.scheduler.get("/bookings").int_at("items.size") == 1
    expect firm.add_account("Sol", "scheduler").1.get("/bookings").int_at("items.size") == 0
  })
}

test "the wait runs from the last day of actual work, whether that's early or late" {
  with_server(() => {
    Airlines { staff, acme, bolt, ann, .. } = Airlines()
    booking = staff.book_one(staff.add_engagement(acme, 30), ann, 1, 9)
    rival = staff.add_engagement(bolt, none)
    expect staff.record_work(booking, 1, 2).text_at("field") == "last_day"

    firm.skip_days(20)
    expect staff.free_from(rival, ann, 20) == 40
    expect staff.record_work(booking, 1, 2, is_finished: true).status() == 204
    expect staff.free_from(rival, ann, 20) == 33
    expect staff.record_work(booking, 1, 19).status() == 204
    expect staff.free_from(rival, ann, 20) == 50

    expect staff.partner.delete("/bookings/{booking}/work").status() == 204
    expect staff.free_from(rival, ann, 20) == 20
    expect staff.record_work(99, 1, 2).status() == 404
  })
}

test "a record of preparation doesn't wipe out the workshop" {
  with_server(() => {
    Airlines { staff, acme, bolt, ann, .. } = Airlines()
    (engagement, rival) = (staff.add_engagement(acme, 30), staff.add_engagement(bolt, none))
    booking = staff.book_one(engagement, ann, 40, 41)

    refused = staff.record_work(booking, -1, -1)
    expect conflict(refused) == "days_to_come"
    expect refused.contains("is_finished") and refused.contains("unbooked work")
    expect staff.record_work(booking, -1, -1, is_finished: false).body == refused.body
    expect staff.booking(booking) == ("booked", 40, 41)
    expect staff.free_from(rival, ann, 40, 41) == 72

    expect staff.add_work(engagement, ann, -1, -1).status() == 201
    expect staff.free_from(rival, ann, 40, 41) == 72
  })
}

test "a booking only ends early if a partner says that the work has ended" {
  with_server(() => {
    Airlines { staff, acme, bolt, ann, .. } = Airlines()
    booking = staff.book_one(staff.add_engagement(acme, 30), ann, 0, 20)
    rival = staff.add_engagement(bolt, none)
    expect conflict(staff.record_work(booking, 0, 0)) == "days_to_come"
    expect staff.free_from(rival, ann, 35, 36) == 51
    expect staff.record_work(booking, 0, 1).status() == 400
    expect staff.record_work(booking, 0, 1, is_finished: true).status() == 400
    expect staff.record_work(99, 0, 1).status() == 400

    expect staff.record_work(booking, 0, 0, is_finished: true).status() == 204
    expect staff.booking(booking) == ("worked", 0, 0)
    expect staff.free_from(rival, ann, 10, 11) == 31
    expect staff.record_work(booking, -1, 0).status() == 204
    expect staff.booking(booking) == ("worked", -1, 0)
  })
}

test "a booking's last day is still to come until that day is over" {
  with_server(() => {
    Airlines { staff, acme, ann, bo, .. } = Airlines()
    engagement = staff.add_engagement(acme, 30)
    anns = staff.book_one(engagement, ann, 0, 0)
    bos = staff.book_one(engagement, bo, 0, 0)
    expect staff.record_work(anns, 0, 0).status() == 204
    expect conflict(staff.record_work(bos, -1, -1)) == "days_to_come"
    for said in [`"yes"`, "null"] {
      body = with_dates(`{"first_day":"<day -1>","last_day":"<day -1>","is_finished":SAID}`)
      expect staff.partner.put("/bookings/{bos}/work", body.replace("SAID", said)).status() == 400
    }

    // Ann's is no longer booked, so it has no days to come.
    expect conflict(staff.record_work(anns, -1, -1)) == "ends_early"
    firm.skip_days(1)
    expect conflict(staff.record_work(bos, -1, -1)) == "ends_early"

    // A canceled booking has no wait to lose.
    expect staff.partner.delete("/bookings/{bos}/work").status() == 204
    expect staff.record_work(bos, -1, -1).status() == 204
  })
}

test "a record of preparation doesn't erase the wait for a workshop that has just ended" {
  with_server(() => {
    Airlines { staff, acme, bolt, ann, bo, .. } = Airlines()
    (engagement, rival) = (staff.add_engagement(acme, 30), staff.add_engagement(bolt, none))
    booking = staff.book_one(engagement, ann, 0, 1)
    today = 2
    firm.skip_days(today)

    prepared = today - 40
    refused = staff.record_work(booking, prepared, prepared)
    expect conflict(refused) == "ends_early"
    expect refused.contains("is_finished") and refused.contains("unbooked work")
    expect staff.booking(booking) == ("booked", 0, 1)
    expect staff.free_from(rival, ann, today) == today + 30

    expect staff.record_work(booking, prepared, today - 1).status() == 204
    expect staff.record_work(booking, prepared, prepared).body == refused.body
    expect staff.record_work(booking, prepared, prepared, is_finished: true).status() == 204
    expect staff.free_from(rival, ann, today) == today

    bos = staff.book_one(engagement, bo, today, today + 5)
    expect conflict(staff.record_work(bos, today, today)) == "days_to_come"
  })
}
