import keys
import server/scenarios
import ./firm { Airlines, with_server }

with scenarios
with Keys, keys.KeyChecks = firm.fake_keys()

test "an acquisition that puts a booking in breach is listed until that's settled" {
  with_server(() => {
    Airlines { staff, acme, bolt, corn, ann, .. } = Airlines()
    _ = staff.book_one(staff.add_engagement(acme, 90), ann, "2027-03-01", "2027-03-02")
    later = staff.book_one(staff.add_engagement(corn, none), ann, "2027-04-01", "2027-04-09")
    expect staff.compliance.get("/breaches").body == `{"items":[]}`

    expect staff.set_owner(bolt, "2027-04-05", corn).status() == 204
    expect staff.compliance.get("/breaches").json_at("items")
      == `[{"person_id":1,"day":"2027-04-05","promised":{"booking_id":1,"engagement_id":1},`
        + `"broken_by":{"booking_id":2,"engagement_id":2}}]`

    _ = staff.scheduler.post("/bookings/{later}/cancel", "")
    expect staff.partner.get("/breaches").int_at("items.size") == 0
  })
}

test "past breaches are listed when they're asked for" {
  with_server(() => {
    Airlines { staff, acme, bolt, ann, .. } = Airlines()
    _ = staff.add_work(staff.add_engagement(acme, 30), ann, "2026-01-05", "2026-01-05")
    expect staff.add_work(staff.add_engagement(bolt, none), ann, "2026-01-20", "2026-01-20")
        .status()
      == 201
    expect staff.compliance.get("/breaches").int_at("items.size") == 0
    expect staff.compliance.get("/breaches?since=2026-01-20").text_at("items.0.day") == "2026-01-20"
    expect staff.compliance.get("/breaches?since=2026-01-21").int_at("items.size") == 0
  })
}

test "pages of breaches miss nobody" {
  with_server(() => {
    Airlines { staff, acme, bolt, corn, .. } = Airlines()
    people = List.filled_by(120, at => at).map(at => staff.add_person("Leader {at}"))
    for (client, day) in [(acme, "2027-04-01"), (corn, "2027-04-02")] {
      expect firm.book(staff.partner, staff.add_engagement(client, 90), people, day, day).status()
        == 201
    }

    _ = staff.set_owner(corn, "2027-03-01", bolt)
    first = staff.compliance.get("/breaches")
    second = staff.compliance.get("/breaches?after={first.int_at("next")}")
    expect first.int_at("items.size") == 100 and second.int_at("items.size") == 20
    expect second.int_at("items.0.person_id") == people[100] and not second.body.contains("next")
  })
}
