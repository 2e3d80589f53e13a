import keys
import server/scenarios
import ./firm { Airlines, conflict, day_at, long_ago, with_dates, with_server }

with scenarios
with Keys, keys.KeyChecks = firm.fake_keys()

test "a check says who is free and when the others will be, and tells only insiders why" {
  with_server(() => {
    Airlines { staff, acme, bolt, ann, bo, .. } = Airlines()
    (past, next) = (staff.add_engagement(acme, 30), staff.add_engagement(bolt, 30))
    _ = staff.add_work(past, ann, -19, -17)

    expect firm.check(staff.scheduler, next, [bo, ann], 4, 5).json_at("team") == with_dates(
      `[{"person_id":2,"is_free":true,"free_from":"<day 4>"},`
        + `{"person_id":1,"is_free":false,"free_from":"<day 14>"}]`
    )
    for insider in [staff.partner, staff.compliance] {
      report = firm.check(insider, next, [bo, ann], 4, 5)
      expect report.json_at("can_book") == "false"
      expect report.json_at("team.1.obstacles") == with_dates(
        `[{"reason":"earlier_promise","booking_id":1,"engagement_id":1,"day":"<day 4>"}]`
      )
    }

    expect firm.check(staff.scheduler, next, [bo, ann], 14, 15).json_at("can_book") == "true"
    expect firm.check(staff.scheduler, past, [ann], 4, 5).json_at("can_book") == "true"
  })
}

test "a promise that ends today still holds today" {
  with_server(() => {
    Airlines { staff, acme, bolt, ann, .. } = Airlines()
    _ = staff.add_work(staff.add_engagement(acme, 28), ann, -28, -28)
    expect staff.free_from(staff.add_engagement(bolt, none), ann, 0) == 1
  })
}

test "a promise follows acquisitions and changes of industry" {
  with_server(() => {
    Airlines { staff, acme, bolt, corn, ann, air, .. } = Airlines()
    _ = staff.add_work(staff.add_engagement(acme, 365), ann, -28, -28)
    (holding, for_corn) = (staff.add_company("Holding"), staff.add_engagement(corn, none))
    expect staff.free_from(for_corn, ann, 31) == 31

    // Corn becomes the sister of an airline, until that's sold.
    _ = staff.set_owner(corn, -2616, holding)
    _ = staff.set_owner(bolt, 31, holding)
    expect staff.free_from(for_corn, ann, 30) == 30
    expect staff.free_from(for_corn, ann, 31) == 338
    _ = staff.set_owner(bolt, 92, none)
    expect staff.free_from(for_corn, ann, 31) == 92

    // Then it becomes an airline itself, until it buys the client.
    _ = staff.set_markets(corn, 61, [air])
    expect staff.free_from(for_corn, ann, 31) == 338
    _ = staff.set_owner(acme, 184, corn)
    expect staff.free_from(for_corn, ann, 31) == 184
  })
}

test "an owner counts up to the day before it sells" {
  with_server(() => {
    Airlines { staff, acme, bolt, corn, ann, .. } = Airlines()
    _ = staff.add_work(staff.add_engagement(acme, 365), ann, -28, -28)
    _ = staff.set_owner(corn, -2616, bolt)
    _ = staff.set_owner(corn, 1, none)
    expect staff.free_from(staff.add_engagement(corn, none), ann, 0) == 1
  })
}

test "a check warns of a client that's in no market" {
  with_server(() => {
    Airlines { staff, acme, ann, .. } = Airlines()
    engagement = staff.add_engagement(acme, 30)
    _ = staff.set_markets(acme, 5, [])
    expect firm.check(staff.partner, engagement, [ann], 3, 4).json_at("warnings") == "[]"
    expect firm.check(staff.partner, engagement, [ann], 3, 5).json_at("warnings")
      == `["client_has_no_market"]`
  })
}

test "nobody is checked or booked for a client until compliance has recorded its markets" {
  with_server(() => {
    Airlines { staff, acme, ann, air, .. } = Airlines()
    _ = staff.add_work(staff.add_engagement(acme, 30), ann, -5, -3)
    nova = staff.add_company("Nova")
    (id, stranger) =
      (staff.add_engagement(nova, each(none, 30)), firm.add_account("Sol", "scheduler").1)
    team = firm.team([ann], 11, 12)

    // A record that begins after the first day is no better than none.
    for has_later_record in [false, true] {
      if has_later_record { _ = staff.set_markets(nova, 12, [air]) }
      for path in ["/engagements/{id}/check", "/engagements/{id}/bookings"] {
        for caller in [staff.partner, staff.scheduler] {
          refused = caller.post(path, team)
          expect conflict(refused) == "unclassified_client"
          expect refused.text_at("error")
            == "Compliance staff have to record the client's markets first."
        }

        expect stranger.post(path, team).status() == 404
        expect staff.partner.post(path, firm.team([99], 11, 12)).status() == 400
        expect staff.partner.post(path, firm.team([ann], -1, 12)).status() == 400
      }
    }

    cooling = firm.book(staff.scheduler, id, [ann], 12, 13)
    expect conflict(cooling) == "cooling_off"
    expect day_at(cooling, "team.0.free_from") == 28
    expect staff.partner.get("/bookings?engagement_id={id}").int_at("items.size") == 0
  })
}

test "a client needs a markets record of its own, which may be empty" {
  with_server(() => {
    Airlines { staff, acme, ann, .. } = Airlines()
    cub = staff.add_company("Cub")
    _ = if each(true, false) {
      staff.set_owner(cub, long_ago, acme)
    } else {
      staff.set_owner(acme, long_ago, cub)
    }

    id = staff.add_engagement(cub, 30)
    expect conflict(firm.check(staff.compliance, id, [ann], 11, 12)) == "unclassified_client"
    _ = staff.partner.patch("/engagements/{id}", `{"is_open":false}`)
    expect conflict(firm.check(staff.compliance, id, [ann], 11, 12)) == "closed"
    _ = staff.partner.patch("/engagements/{id}", `{"is_open":true}`)
    expect staff.add_work(id, ann, -5, -3).status() == 201

    _ = staff.set_markets(cub, long_ago, [])
    report = firm.check(staff.compliance, id, [ann], 11, 12)
    expect report.status() == 200 and report.json_at("warnings") == "[]"
  })
}

test "a client that compliance has put in no market can be booked, with a warning" {
  with_server(() => {
    Airlines { staff, ann, .. } = Airlines()
    solo = staff.add_company("Solo")
    _ = staff.set_markets(solo, long_ago, [])
    id = staff.add_engagement(solo, 30)
    report = firm.check(staff.scheduler, id, [ann], 11, 12)
    expect report.status() == 200 and report.json_at("warnings") == `["client_has_no_market"]`
    expect firm.book(staff.scheduler, id, [ann], 11, 12).status() == 201
  })
}

test "a check needs real people, days to come, and an open engagement of the caller's" {
  with_server(() => {
    Airlines { staff, acme, ann, .. } = Airlines()
    (id, day) = (staff.add_engagement(acme, 30), 0)
    expect firm.check(staff.partner, id, [], day, day).text_at("field") == "person_ids"
    expect firm.check(staff.partner, id, [ann, ann], day, day).text_at("field") == "person_ids"
    expect firm.check(staff.partner, id, [ann, 99], day, day).text_at("field") == "person_ids"
    expect firm.check(staff.partner, id, [ann], -1, day).text_at("field") == "first_day"
    expect firm.check(staff.partner, id, [ann], day, -1).text_at("field") == "last_day"
    expect firm.check(firm.add_account("Sol", "scheduler").1, id, [ann], day, day).status() == 404
    _ = staff.partner.patch("/engagements/{id}", `{"is_open":false}`)
    expect conflict(firm.check(staff.partner, id, [ann], day, day)) == "closed"
  })
}

test "a check lists the opportunities that it would close off, and for whom" {
  with_server(() => {
    Airlines { staff, acme, bolt, corn, ann, bo, .. } = Airlines()
    id = staff.add_engagement(acme, 30, 31, 31)
    after = staff.add_engagement(bolt, none, 61, 62)
    under_way = staff.add_engagement(bolt, 60, -28, 1)

    // These are too late, already over, not a competitor's, closed, and staffed.
    _ = staff.add_engagement(bolt, none, 62, 62)
    _ = staff.add_engagement(bolt, 90, -28, -1)
    _ = staff.add_engagement(corn, 90, 32, 32)
    closed = staff.add_engagement(bolt, none, 32, 32)
    _ = staff.partner.patch("/engagements/{closed}", `{"is_open":false}`)
    staffed = staff.add_engagement(bolt, none, 32, 32)
    booking = staff.book_one(staffed, staff.add_person("Cy"), 32, 32)

    // Bo is already kept from Bolt through day 16.
    _ = staff.add_work(staff.add_engagement(acme, 30), bo, -14, -14)

    expect firm.check(staff.scheduler, id, [ann, bo], 31, 31).json_at("closes_off") == with_dates(
      `[{"engagement_id":3,"first_day":"<day 0>","last_day":"<day 1>","person_ids":[1]},`
        + `{"engagement_id":2,"first_day":"<day 61>","last_day":"<day 62>","person_ids":[1,2]}]`
    )

    _ = staff.scheduler.post("/bookings/{booking}/cancel", "")
    report = firm.check(staff.scheduler, id, [ann], 31, 31)
    expect [0, 1, 2].map(at => report.int_at("closes_off.{at}.engagement_id"))
      == [under_way, staffed, after]
  })
}
