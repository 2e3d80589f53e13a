import keys
import tasks
import server/scenarios
import ./firm { Airlines, with_server }

with scenarios
with Keys, keys.KeyChecks = firm.fake_keys()

test "a promise can be lengthened up to a competitor's booking, and no further" {
  with_server(() => {
    Airlines { staff, acme, bolt, ann, .. } = Airlines()
    (id, rival) = (staff.add_engagement(acme, none), staff.add_engagement(bolt, none))
    _ = staff.add_work(id, ann, "2027-02-01", "2027-02-01")
    _ = staff.book_one(rival, ann, "2027-04-01", "2027-04-01")

    refused = staff.set_promise(id, 59)
    expect refused.status() == 409 and refused.text_at("breaches.0.day") == "2027-04-01"
    expect staff.free_from(rival, ann, "2027-03-01") == "2027-03-01"

    expect staff.set_promise(id, 58).status() == 204
    expect staff.free_from(rival, ann, "2027-03-01") == "2027-04-01"
    expect staff.set_promise(id, none).status() == 204
    expect staff.free_from(rival, ann, "2027-03-01") == "2027-03-01"

    expect staff.set_promise(99, 1).status() == 404
    expect staff.partner.put("/engagements/{id}/promise", "\{}").text_at("field") == "waiting_days"
  })
}

test "a breach that's already there doesn't stop a promise from changing" {
  with_server(() => {
    Airlines { staff, acme, bolt, ann, .. } = Airlines()
    id = staff.add_engagement(acme, 30)
    _ = staff.add_work(id, ann, "2027-02-01", "2027-02-01")
    _ = staff.add_work(staff.add_engagement(bolt, none), ann, "2027-02-10", "2027-02-10")
    expect [20, 90, 5, 20].map(days => staff.set_promise(id, days).status()) == [204, 204, 204, 409]
  })
}

test "a longer promise and a competitor's booking that arrive at once aren't both accepted" {
  with_server(() => {
    Airlines { staff, acme, bolt, ann, .. } = Airlines()
    (id, rival) = (staff.add_engagement(acme, 0), staff.add_engagement(bolt, none))
    _ = staff.add_work(id, ann, "2027-02-01", "2027-02-01")
    statuses = tasks.map_index(2, i => {
      if i == 0 { return staff.set_promise(id, 365).status() }
      firm.book(staff.scheduler, rival, [ann], "2027-04-01", "2027-04-01").status()
    })

    expect statuses == [204, 409] or statuses == [409, 201]
  })
}

test "a promise can't be lengthened if any of its team would break it, whenever they began" {
  with_server(() => {
    Airlines { staff, acme, bolt, ann, bo, .. } = Airlines()
    id = staff.add_engagement(acme, 0)
    _ = staff.book_one(id, ann, "2027-06-01", "2027-06-01")
    _ = staff.book_one(id, bo, "2027-04-01", "2027-04-01")
    _ = staff.book_one(staff.add_engagement(bolt, none), bo, "2027-04-10", "2027-04-12")

    expect staff.set_promise(id, 30).json_at("breaches")
      == `[{"person_id":2,"day":"2027-04-10","promised":{"booking_id":2,"engagement_id":1},`
        + `"broken_by":{"booking_id":3,"engagement_id":2}}]`
  })
}
