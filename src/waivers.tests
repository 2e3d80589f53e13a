import keys
import tasks
import server/scenarios
import ./firm { Airlines, conflict, day_at, long_ago, with_dates, with_server }

with scenarios
with Keys, keys.KeyChecks = firm.fake_keys()

test "a waiver needs a person, a company, days in order and whoever agreed" {
  with_server(() => {
    Airlines { staff, acme, bolt, ann, .. } = Airlines()
    id = staff.add_engagement(acme, 30)
    for (reply, field) in [
      (staff.waive(id, 99, bolt, 1, 2), "person_id"),
      (staff.waive(id, ann, 99, 1, 2), "company_id"),
      (staff.waive(id, ann, bolt, 2, 1), "last_day"),
      (staff.waive(id, ann, bolt, 1, 2, " "), "agreed_by"),
      (staff.waive(id, ann, bolt, 1, 2, "x".repeat(201)), "agreed_by"),
    ] {
      expect reply.status() == 400 and reply.text_at("field") == field
    }

    expect staff.waive(99, ann, bolt, 1, 2).status() == 404
    expect staff.partner.get("/engagements/99/waivers").status() == 404

    // The days are past, the engagement is closed, and Ann isn't on it.
    _ = staff.partner.patch("/engagements/{id}", `{"is_open":false}`)
    expect staff.waive(id, ann, bolt, -2, -1).status() == 201
    expect staff.compliance.get("/engagements/{id}/waivers").json_at("items") == with_dates(
      `[{"id":1,"person_id":1,"company_id":2,"first_day":"<day -2>","last_day":"<day -1>",`
        + `"agreed_by":"Gil","is_withdrawn":false}]`
    )
    expect staff.scheduler.get("/engagements/{id}/waivers").status() == 403
  })
}

test "a waiver is saved once, even if it's sent several times at once" {
  with_server(() => {
    Airlines { staff, acme, bolt, ann, .. } = Airlines()
    id = staff.add_engagement(acme, 30)
    var replies = tasks.map_index(3, _ => staff.waive(id, ann, bolt, 1, 2))
    replies.push(staff.waive(id, ann, bolt, 1, 2, "Someone else"))
    listed = staff.partner.get("/engagements/{id}/waivers")
    expect listed.int_at("items.size") == 1 and listed.text_at("items.0.agreed_by") == "Gil"
    for reply in replies {
      expect reply.status() == 201 and reply.int_at("id") == listed.int_at("items.0.id")
    }
  })
}

test "waivers that differ in any way are all saved, and an engagement's are listed in pages" {
  with_server(() => {
    Airlines { staff, acme, bolt, corn, ann, bo, .. } = Airlines()
    (id, other) = (staff.add_engagement(acme, 30), staff.add_engagement(acme, 30))
    _ = staff.waive(id, ann, bolt, 1, 2)
    _ = staff.waive(other, ann, bolt, 1, 2)
    _ = staff.waive(id, bo, bolt, 1, 2)
    _ = staff.waive(id, ann, corn, 1, 2)
    _ = staff.waive(id, ann, bolt, 2, 2)
    _ = staff.waive(id, ann, bolt, 1, 1)

    first = staff.partner.get("/engagements/{id}/waivers?limit=3")
    rest = staff.partner.get("/engagements/{id}/waivers?after={first.text_at("next")}")
    expect [0, 1, 2].map(at => first.int_at("items.{at}.id")) == [1, 3, 4]
    expect [0, 1].map(at => rest.int_at("items.{at}.id")) == [5, 6] and not rest.contains("next")
  })
}

test "a waiver excuses only its person, for its company, on its days, from its own promise" {
  with_server(() => {
    Airlines { staff, acme, bolt, ann, bo, .. } = Airlines()
    cub = staff.add_company("Cub")
    _ = staff.set_markets(cub, long_ago, [])
    _ = staff.set_owner(cub, long_ago, bolt)
    id = staff.has_served(ann, acme)
    _ = staff.add_work(id, bo, -5, -3)

    _ = staff.waive(id, ann, bolt, 10, 12)
    expect staff.free_for(bolt, ann, 5, 6) == 10
    expect staff.free_for(bolt, bo, 5, 6) == 28
    expect staff.free_for(cub, ann, 10, 11) == 28
    expect staff.free_for(bolt, ann, 12, 13) == 28

    _ = staff.waive(id, ann, bolt, 13, 15)
    expect staff.free_for(bolt, ann, 12, 13) == 12

    _ = staff.add_work(staff.add_engagement(acme, 15), ann, -2, -2)
    expect staff.free_for(bolt, ann, 10, 11) == 14
  })
}

test "a promise can grow over work that it has waived, and its waivers stand" {
  with_server(() => {
    Airlines { staff, acme, corn, ann, .. } = Airlines()
    id = staff.has_served(ann, acme)
    _ = staff.book_one(staff.add_engagement(corn, none), ann, 40, 41)
    wider = firm.scope_of(rivals: [corn])

    _ = staff.waive(id, ann, corn, 39, 40)
    expect day_at(staff.set_promise(id, 60, wider), "breaches.0.day") == 41
    _ = staff.waive(id, ann, corn, 41, 41)
    expect staff.set_promise(id, 60, wider).status() == 204
    expect staff.free_for(corn, ann, 1, 3) == 39
  })
}

test "an opportunity stays open only for someone whom both promises excuse" {
  with_server(() => {
    Airlines { staff, acme, bolt, ann, bo, .. } = Airlines()
    (first, last) = (20, 21)
    (ours, theirs) =
      (staff.add_engagement(acme, 30, first, last), staff.add_engagement(bolt, 30, first, last))

    _ = staff.waive(ours, ann, bolt, 20, 21)
    before = firm.check(staff.partner, ours, [ann, bo], first, last)
    expect before.json_at("closes_off.0.person_ids") == "[{ann},{bo}]"

    waiver = staff.waive(theirs, ann, acme, 20, 21).int_at("id")
    after = firm.check(staff.partner, ours, [ann, bo], first, last)
    expect after.json_at("closes_off.0.person_ids") == "[{bo}]"

    expect firm.book(staff.scheduler, ours, [ann, bo], first, last).status() == 201
    expect staff.free_from(theirs, ann, first, last) == first
    expect staff.free_from(theirs, bo, first, last) == 52

    expect staff.withdraw(waiver).status() == 204
    report = firm.check(staff.partner, theirs, [ann], first, last)
    expect day_at(report, "team.0.free_from") == 52
    expect report.json_at("team.0.obstacles")
      == with_dates(`[{"reason":"own_promise","booking_id":1,"engagement_id":1,"day":"<day 20>"}]`)
  })
}

test "waivers settle a past breach, and one can't be withdrawn while work relies on it" {
  with_server(() => {
    Airlines { staff, acme, bolt, ann, .. } = Airlines()
    (id, rival) = (staff.has_served(ann, acme), staff.add_engagement(bolt, none))
    for _ in 0..2 { expect staff.add_work(rival, ann, -2, -1).int_at("id") == 2 }

    expect staff.breaches(since: -10).map(breach => breach.day) == [-2]

    _ = staff.waive(id, ann, bolt, -2, -2)
    expect staff.breaches(since: -10).map(breach => breach.day) == [-1]
    for _ in 0..2 { expect staff.waive(id, ann, bolt, -1, 20).int_at("id") == 2 }

    refused = staff.withdraw(2)
    expect conflict(refused) == "cooling_off"
    expect refused.int_at("breaches.size") == 1 and day_at(refused, "breaches.0.day") == -1
    expect staff.breaches(since: -10).is_empty()

    _ = staff.waive(id, ann, bolt, -1, -1)
    expect [2, 2, 99].map(waiver => staff.withdraw(waiver).status()) == [204, 204, 404]
    listed = staff.partner.get("/engagements/{id}/waivers")
    expect [0, 1, 2].map(at => listed.json_at("items.{at}.is_withdrawn"))
      == ["false", "true", "false"]
    expect staff.free_for(bolt, ann, 11, 12) == 28
    expect staff.waive(id, ann, bolt, -1, 20).int_at("id") == 4
  })
}

test "a withdrawal is refused for the days that it adds to a breach that's already there" {
  with_server(() => {
    Airlines { staff, acme, bolt, ann, .. } = Airlines()
    id = staff.has_served(ann, acme)
    _ = staff.add_work(staff.add_engagement(bolt, none), ann, -2, 0)
    used = staff.waive(id, ann, bolt, -1, -1).int_at("id")
    unused = staff.waive(id, ann, bolt, 1, 9).int_at("id")
    expect day_at(staff.withdraw(used), "breaches.0.day") == -1
    expect staff.withdraw(unused).status() == 204
  })
}

test "of a withdrawal and a booking that relies on it, which arrive at once, just one succeeds" {
  with_server(() => {
    Airlines { staff, acme, bolt, ann, .. } = Airlines()
    (id, rival) = (staff.has_served(ann, acme), staff.add_engagement(bolt, none))
    waiver = staff.waive(id, ann, bolt, -1, 20).int_at("id")
    statuses = tasks.map_index(2, i => {
      if i == 0 { return staff.withdraw(waiver).status() }
      firm.book(staff.scheduler, rival, [ann], 11, 12).status()
    })

    expect statuses == [204, 409] or statuses == [409, 201]
  })
}

test "two waivers that excuse the same work can't both be withdrawn at once" {
  with_server(() => {
    Airlines { staff, acme, bolt, ann, .. } = Airlines()
    id = staff.has_served(ann, acme)
    ids = [12, 13].map(last => staff.waive(id, ann, bolt, 11, last).int_at("id"))
    _ = staff.book_one(staff.add_engagement(bolt, none), ann, 11, 12)
    expect tasks.map_index(2, i => staff.withdraw(ids[i]).status()).sorted() == [204, 409]
  })
}
