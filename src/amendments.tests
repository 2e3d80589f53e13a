import keys
import tasks
import server/scenarios
import ./firm { Airlines, conflict, day_at, scope_of, with_dates, with_server }

with scenarios
with Keys, keys.KeyChecks = firm.fake_keys()

test "a promise can be lengthened up to a competitor's booking, and no further" {
  with_server(() => {
    Airlines { staff, acme, bolt, ann, .. } = Airlines()
    (id, rival) = (staff.add_engagement(acme, none), staff.add_engagement(bolt, none))
    _ = staff.add_work(id, ann, -28, -28)
    _ = staff.book_one(rival, ann, 31, 31)

    refused = staff.set_promise(id, 59)
    expect conflict(refused) == "cooling_off" and day_at(refused, "breaches.0.day") == 31
    expect staff.free_from(rival, ann, 0) == 0

    expect staff.set_promise(id, 58).status() == 204
    expect staff.free_from(rival, ann, 0) == 31
    expect staff.set_promise(id, none).status() == 204
    expect staff.free_from(rival, ann, 0) == 0

    expect staff.set_promise(99, 1).status() == 404
    expect staff.partner.put("/engagements/{id}/promise", "\{}").text_at("field") == "waiting_days"
  })
}

test "a breach that's already there doesn't stop a promise from changing" {
  with_server(() => {
    Airlines { staff, acme, bolt, ann, .. } = Airlines()
    id = staff.add_engagement(acme, 30)
    _ = staff.add_work(id, ann, -28, -28)
    _ = staff.add_work(staff.add_engagement(bolt, none), ann, -19, -19)
    expect [20, 90, 5, 20].map(days => staff.set_promise(id, days).status()) == [204, 204, 204, 409]
  })
}

test "a longer promise and a competitor's booking that arrive at once aren't both accepted" {
  with_server(() => {
    Airlines { staff, acme, bolt, ann, .. } = Airlines()
    (id, rival) = (staff.add_engagement(acme, 0), staff.add_engagement(bolt, none))
    _ = staff.add_work(id, ann, -28, -28)
    statuses = tasks.map_index(2, i => {
      if i == 0 { return staff.set_promise(id, 365).status() }
      firm.book(staff.scheduler, rival, [ann], 31, 31).status()
    })

    expect statuses == [204, 409] or statuses == [409, 201]
  })
}

test "a promise can't be lengthened if any of its team would break it, whenever they began" {
  with_server(() => {
    Airlines { staff, acme, bolt, ann, bo, .. } = Airlines()
    id = staff.add_engagement(acme, 0)
    _ = staff.book_one(id, ann, 92, 92)
    _ = staff.book_one(id, bo, 31, 31)
    _ = staff.book_one(staff.add_engagement(bolt, none), bo, 40, 42)

    expect staff.set_promise(id, 30).json_at("breaches") == with_dates(
      `[{"person_id":2,"day":"<day 40>","promised":{"booking_id":2,"engagement_id":1},`
        + `"broken_by":{"booking_id":3,"engagement_id":2}}]`
    )
  })
}

test "a wider scope is refused if confirmed work would break it, even with a shorter wait" {
  with_server(() => {
    Airlines { staff, air, acme, bolt, corn, ann, .. } = Airlines()
    id = staff.has_served(ann, acme, scope_of(rivals: [corn]))
    _ = staff.book_one(staff.add_engagement(bolt, none), ann, 11, 12)

    for refused in [staff.set_promise(id, 30, "null"), staff.set_promise(id, 14, scope_of([air]))] {
      expect conflict(refused) == "cooling_off"
      expect refused.int_at("breaches.size") == 1 and day_at(refused, "breaches.0.day") == 11
    }

    expect staff.partner.get("/engagements/{id}").json_at("scope") == scope_of(rivals: [corn])
    expect staff.set_promise(id, 13, scope_of([air])).status() == 204
    expect staff.set_promise(id, 5).status() == 204
    for scope in [
      scope_of(),
      `{"market_ids":[1]}`,
      scope_of([air, air]),
      scope_of(rivals: [99]),
      scope_of(rivals: [acme]),
    ] {
      expect staff.set_promise(id, 5, scope).status() == 400
    }

    expect staff.partner.get("/engagements/{id}").json_at("scope") == scope_of([air])
    expect staff.set_promise(id, 5, "null").status() == 204
    expect staff.partner.get("/engagements/{id}").json_at("scope") == "null"
    expect staff.set_promise(99, 5, scope_of([air])).status() == 404
  })
}

test "work that's in breach on some days can't be put in breach on others" {
  with_server(() => {
    Airlines { staff, acme, bolt, corn, ann, .. } = Airlines()
    id = staff.has_served(ann, acme)
    _ = staff.add_work(staff.add_engagement(corn, none), ann, -2, 0)
    _ = staff.set_owner(corn, -2, bolt)
    _ = staff.set_owner(corn, -1, none)
    expect day_at(staff.set_promise(id, 30, scope_of(rivals: [corn])), "breaches.0.day") == -1
    expect staff.set_promise(id, 1, scope_of(rivals: [corn])).status() == 204
  })
}

test "work that breaks one booking's promise can't be made to break another's" {
  with_server(() => {
    Airlines { staff, acme, bolt, ann, .. } = Airlines()
    id = staff.has_served(ann, acme)
    _ = staff.add_work(id, ann, -50, -50)
    _ = staff.add_work(staff.add_engagement(bolt, none), ann, 0, 0)
    expect [50, 49].map(days => staff.set_promise(id, days).status()) == [409, 204]
  })
}

test "a wider scope and a booking inside it that arrive at once aren't both accepted" {
  with_server(() => {
    Airlines { staff, acme, corn, ann, .. } = Airlines()
    (id, rival) = (staff.has_served(ann, acme), staff.add_engagement(corn, none))
    statuses = tasks.map_index(2, i => {
      if i == 0 {
        return staff.set_promise(id, 30, scope_of(rivals: [corn])).status()
      }

      firm.book(staff.scheduler, rival, [ann], 11, 12).status()
    })

    expect statuses == [204, 409] or statuses == [409, 201]
  })
}

test "a past breach leaves the list with its promise, which then can't be restored" {
  with_server(() => {
    Airlines { staff, acme, bolt, ann, .. } = Airlines()
    id = staff.add_engagement(acme, 30)
    booking = staff.add_work(id, ann, -50, -49).int_at("id")
    _ = staff.add_work(staff.add_engagement(bolt, none), ann, -10, -9)
    expect staff.record_work(booking, -50, -30).status() == 204
    expect staff.breaches().is_empty()
    expect staff.breaches(since: -60).map(breach => breach.day) == [-10]

    expect staff.set_promise(id, none).status() == 204
    expect staff.breaches(since: -60).is_empty()
    refused = staff.set_promise(id, 30)
    expect conflict(refused) == "cooling_off"
  })
}
