import keys
import tasks
import server/scenarios
import server/test_db
import ./firm { Airlines, conflict, date, day_at, end_of_calendar, with_dates, with_server }

with scenarios
with Keys, keys.KeyChecks = firm.fake_keys()

test "a team is refused whole if one of them would break an earlier promise" {
  with_server(() => {
    Airlines { staff, acme, bolt, ann, bo, .. } = Airlines()
    (first, second) = (staff.add_engagement(acme, 30), staff.add_engagement(bolt, none))
    _ = staff.book_one(first, ann, 0, 1)

    refused = firm.book(staff.scheduler, second, [bo, ann], 31, 32)
    expect refused.status() == 409
    expect refused.body == with_dates(
      `{"error":"That booking would break a promise.","code":"cooling_off","team":[`
        + `{"person_id":2,"is_free":true,"free_from":"<day 31>"},`
        + `{"person_id":1,"is_free":false,"free_from":"<day 32>"}]}`
    )
    expect staff.partner.get("/bookings").int_at("items.size") == 1

    booked = firm.book(staff.scheduler, second, [bo, ann], 32, 33)
    expect booked.status() == 201 and booked.int_at("bookings.size") == 2
    expect booked.json_at("bookings.1") == with_dates(
      `{"id":3,"engagement_id":2,"person_id":1,"first_day":"<day 32>",`
        + `"last_day":"<day 33>","status":"booked"}`
    )
  })
}

test "a booking is refused if confirmed work would break its own promise" {
  with_server(() => {
    Airlines { staff, acme, bolt, corn, ann, .. } = Airlines()
    (early, late) = (staff.add_engagement(acme, 30), staff.add_engagement(bolt, none))
    _ = staff.book_one(late, ann, 61, 62)
    _ = staff.book_one(staff.add_engagement(corn, 30), ann, 40, 40)

    refused = firm.book(staff.partner, early, [ann], 31, 31)
    expect conflict(refused) == "cooling_off" and day_at(refused, "team.0.free_from") == 63
    expect refused.json_at("team.0.obstacles")
      == with_dates(`[{"reason":"own_promise","booking_id":1,"engagement_id":2,"day":"<day 61>"}]`)
    expect firm.book(staff.partner, early, [ann], 30, 30).status() == 201
  })
}

test "a wait that outlasts the calendar has no day to give" {
  with_server(() => {
    Airlines { staff, acme, bolt, ann, .. } = Airlines()
    _ = staff.book_one(staff.add_engagement(acme, 36_500), ann, 0, end_of_calendar)
    refused = firm.book(
      staff.scheduler,
      staff.add_engagement(bolt, 36_500),
      [ann],
      end_of_calendar,
      end_of_calendar,
    )
    expect refused.json_at("team.0") == `{"person_id":1,"is_free":false,"free_from":null}`
  })
}

test "of several bookings for competitors that arrive at once, one client's get through" {
  with_server(() => {
    Airlines { staff, acme, bolt, ann, .. } = Airlines()
    ids = [staff.add_engagement(acme, 30), staff.add_engagement(bolt, 30)]
    statuses = tasks.map_index(4, i => {
      day = 31 + i
      firm.book(staff.scheduler, ids[i % 2], [ann], day, day).status()
    })

    expect statuses == [201, 409, 201, 409] or statuses == [409, 201, 409, 201]
  })
}

test "a retry doesn't book twice, even if a reply is lost" {
  set_time_limit(120s)
  with_server(() => {
    Airlines { staff, acme, ann, .. } = Airlines()
    (id, day) = (staff.add_engagement(acme, 30), 31)
    retrying = staff.scheduler.with_header("idempotency-key", "k")
    _ = simulate(only: [:lost_reply], () => firm.book(retrying, id, [ann], day, day))
    expect firm.book(retrying, id, [ann], day, day).int_at("bookings.size") == 1
    expect staff.partner.get("/bookings").int_at("items.size") == 1
  })
}

test "a booking that's sent twice is saved once, so one cancel frees the person" {
  with_server(() => {
    Airlines { staff, acme, bolt, ann, bo, .. } = Airlines()
    (id, rival) = (staff.add_engagement(acme, 30), staff.add_engagement(bolt, none))
    first = staff.book_one(id, ann, 10, 11)

    team: List<Int> = if each(true, false) { [ann, bo] } else { [bo, ann] }
    again = firm.book(staff.scheduler, id, team, 10, 11)
    expect again.status() == 201 and again.int_at("bookings.size") == 2
    for at, person in team {
      expect again.int_at("bookings.{at}.person_id") == person
      expect (again.int_at("bookings.{at}.id") == first) == (person == ann)
    }

    expect staff.partner.get("/bookings?engagement_id={id}").int_at("items.size") == 2

    expect staff.scheduler.post("/bookings/{first}/cancel", "").status() == 204
    expect staff.free_from(rival, ann, 20, 21) == 20
    expect staff.book_one(id, ann, 10, 11) == 3
    expect staff.book_one(id, ann, 10, 12) == 4
  })
}

test "a booking that's sent again is judged again, and work that's done isn't a copy" {
  with_server(() => {
    Airlines { staff, acme, bolt, corn, ann, bo, .. } = Airlines()
    (id, for_corn) = (staff.add_engagement(acme, 30), staff.add_engagement(corn, none))
    worked = staff.book_one(id, bo, 0, 0)
    _ = staff.record_work(worked, 0, 0)
    expect staff.book_one(id, bo, 0, 0) != worked

    _ = staff.book_one(id, ann, 10, 11)
    _ = staff.book_one(for_corn, ann, 20, 21)
    _ = staff.set_owner(corn, 0, bolt)
    expect conflict(firm.book(staff.scheduler, id, [ann], 10, 11)) == "cooling_off"
  })
}

test "identical bookings that arrive at once are saved once" {
  with_server(() => {
    Airlines { staff, acme, ann, .. } = Airlines()
    id = staff.add_engagement(acme, 30)
    replies = tasks.map_index(8, _ => firm.book(staff.scheduler, id, [ann], 10, 11))

    saved = staff.partner.get("/bookings")
    expect saved.int_at("items.size") == 1
    for reply in replies {
      expect reply.status() == 201 and reply.json_at("bookings") == saved.json_at("items")
    }
  })
}

test "copies that are already saved stay, and sending one again gives the first" {
  with_server(() => {
    Airlines { staff, acme, ann, .. } = Airlines()
    id = staff.add_engagement(acme, 30)
    scenarios.kill()

    // The higher id is stored first.
    with db.Pool = db.new_pool(), db.Db = test_db.of_scene() {
      db.transaction(tx => tx.execute("""
        insert into booking (id, engagement_id, person_id, first_day, last_day, status)
        select unnest(array[9, 8]), {id}, {ann}, {date(10)}::date, {date(11)}::date, 'booked'
        """))
    }

    scenarios.start([])
    expect staff.partner.get("/bookings").int_at("items.size") == 2
    again = firm.book(staff.scheduler, id, [ann], 10, 11)
    expect again.status() == 201 and again.int_at("bookings.size") == 1
    expect again.int_at("bookings.0.id") == 8
    expect staff.partner.get("/bookings").int_at("items.size") == 2
  })
}

test "canceling frees a person, but not once the work may have begun" {
  with_server(() => {
    Airlines { staff, acme, bolt, ann, bo, .. } = Airlines()
    (engagement, rival) = (staff.add_engagement(acme, 30), staff.add_engagement(bolt, none))
    tomorrow = "/bookings/{staff.book_one(engagement, ann, 1, 1)}/cancel"
    expect firm.add_account("Sol", "scheduler").1.post(tomorrow, "").status() == 404
    expect staff.scheduler.post(tomorrow, "").status() == 204
    expect staff.scheduler.post(tomorrow, "").status() == 204
    expect staff.free_from(rival, ann, 1) == 1

    today = staff.book_one(engagement, bo, 0, 0)
    expect conflict(staff.scheduler.post("/bookings/{today}/cancel", "")) == "begun"
    _ = staff.record_work(today, 0, 0)
    expect conflict(staff.partner.post("/bookings/{today}/cancel", "")) == "begun"
    expect staff.free_from(rival, bo, 1) == 31
  })
}

test "a cancel that arrives with a record of actual work doesn't wipe that out" {
  with_server(() => {
    Airlines { staff, acme, bolt, ann, .. } = Airlines()
    booking = staff.book_one(staff.add_engagement(acme, 30), ann, 9, 9)
    canceler = each(0, 1)
    statuses = tasks.map_index(2, i => {
      if i == canceler {
        return staff.scheduler.post("/bookings/{booking}/cancel", "").status()
      }

      staff.record_work(booking, 0, 0, is_finished: true).status()
    })

    expect statuses[1 - canceler] == 204 and statuses[canceler] is 204 | 409
    expect staff.free_from(staff.add_engagement(bolt, none), ann, 0) == 31
  })
}

test "while the database is down, nobody is called free, booked or signed out" {
  with_server(() => {
    Airlines { staff, acme, ann, .. } = Airlines()
    (id, day) = (staff.add_engagement(acme, 30), 31)
    scenarios.set_peer("sql", :down)
    expect firm.check(staff.scheduler, id, [ann], day, day).status() == 503
    expect firm.book(staff.scheduler, id, [ann], day, day).status() == 503
    expect staff.compliance.get("/breaches").status() == 503

    scenarios.set_peer("sql", :ok)
    scenarios.wait(10s)
    expect staff.partner.get("/bookings").int_at("items.size") == 0
    expect firm.book(staff.scheduler, id, [ann], day, day).status() == 201
  })
}
