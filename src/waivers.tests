import keys
import tasks
import server/scenarios
import ./firm { Airlines, with_server }

with scenarios
with Keys, keys.KeyChecks = firm.fake_keys()

test "a waiver needs a person, a company, days in order and whoever agreed" {
  with_server(() => {
    Airlines { staff, acme, bolt, ann, .. } = Airlines()
    id = staff.add_engagement(acme, 30)
    for (reply, field) in [
      (staff.waive(id, 99, bolt, 1, 2), "person_id"),
      (staff.waive(id, ann, 99, 1, 2), "company_id"),
      (staff.waive(id, ann, bolt, 2, 1), "last_day"),
      (staff.waive(id, ann, bolt, 1, 2, " "), "agreed_by"),
      (staff.waive(id, ann, bolt, 1, 2, "x".repeat(201)), "agreed_by"),
    ] {
      expect reply.status() == 400 and reply.text_at("field") == field
    }

    expect staff.waive(99, ann, bolt, 1, 2).status() == 404
    expect staff.partner.get("/engagements/99/waivers").status() == 404

    // The days are past, the engagement is closed, and Ann isn't on it.
    _ = staff.partner.patch("/engagements/{id}", `{"is_open":false}`)
    expect staff.waive(id, ann, bolt, -2, -1).status() == 201
    expect staff.compliance.get("/engagements/{id}/waivers").json_at("items")
      == `[{"id":1,"person_id":1,"company_id":2,"first_day":"2027-02-27","last_day":"2027-02-28",`
        + `"agreed_by":"Gil","is_withdrawn":false}]`
    expect staff.scheduler.get("/engagements/{id}/waivers").status() == 403
  })
}

test "a waiver is saved once, even if it's sent several times at once" {
  with_server(() => {
    Airlines { staff, acme, bolt, ann, .. } = Airlines()
    id = staff.add_engagement(acme, 30)
    var replies = tasks.map_index(3, _ => staff.waive(id, ann, bolt, 1, 2))
    replies.push(staff.waive(id, ann, bolt, 1, 2, "Someone else"))
    listed = staff.partner.get("/engagements/{id}/waivers")
    expect listed.int_at("items.size") == 1 and listed.text_at("items.0.agreed_by") == "Gil"
    for reply in replies {
      expect reply.status() == 201 and reply.int_at("id") == listed.int_at("items.0.id")
    }
  })
}

test "waivers that differ in any way are all saved, and an engagement's are listed in pages" {
  with_server(() => {
    Airlines { staff, acme, bolt, corn, ann, bo, .. } = Airlines()
    (id, other) = (staff.add_engagement(acme, 30), staff.add_engagement(acme, 30))
    _ = staff.waive(id, ann, bolt, 1, 2)
    _ = staff.waive(other, ann, bolt, 1, 2)
    _ = staff.waive(id, bo, bolt, 1, 2)
    _ = staff.waive(id, ann, corn, 1, 2)
    _ = staff.waive(id, ann, bolt, 2, 2)
    _ = staff.waive(id, ann, bolt, 1, 1)

    first = staff.partner.get("/engagements/{id}/waivers?limit=3")
    rest = staff.partner.get("/engagements/{id}/waivers?after={first.text_at("next")}")
    expect [0, 1, 2].map(at => first.int_at("items.{at}.id")) == [1, 3, 4]
    expect [0, 1].map(at => rest.int_at("items.{at}.id")) == [5, 6] and not rest.contains("next")
  })
}
