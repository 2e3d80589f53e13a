import keys
import server/scenarios
import ./firm { Airlines, Firm, with_server }

with scenarios
with Keys, keys.KeyChecks = firm.fake_keys()

test "work that had no booking can be recorded up to today" {
  with_server(() => {
    staff = Firm()
    (engagement, ann) =
      (staff.add_engagement(staff.add_company("Acme"), 90), staff.add_person("Ann"))
    expect staff.add_work(engagement, ann, "2027-02-20", "2027-03-01").status() == 201
    expect staff.add_work(engagement, ann, "2027-02-20", "2027-03-02").text_at("field")
      == "last_day"
    expect staff.add_work(engagement, ann, "2027-02-20", "2027-02-19").text_at("field")
      == "last_day"
    expect staff.add_work(engagement, 99, "2027-02-20", "2027-02-20").text_at("field")
      == "person_id"
    expect staff.add_work(99, ann, "2027-02-20", "2027-02-20").status() == 404
    expect staff.compliance.get("/bookings?person_id={ann}").json_at("items")
      == `[{"id":1,"engagement_id":1,"person_id":1,"first_day":"2027-02-20",`
        + `"last_day":"2027-03-01","status":"worked"}]`
    expect staff.compliance.get("/bookings?person_id=99").int_at("items.size") == 0
    expect staff.compliance.get("/bookings?engagement_id=99").int_at("items.size") == 0
  })
}

test "a scheduler only sees the work on their own engagements" {
  with_server(() => {
    staff = Firm()
    (engagement, ann) =
      (staff.add_engagement(staff.add_company("Acme"), 90), staff.add_person("Ann"))
    _ = staff.add_work(engagement, ann, "2027-02-20", "2027-02-21")
    expect staff.scheduler.get("/bookings").int_at("items.size") == 1
    expect firm.add_account("Sol", "scheduler").1.get("/bookings").int_at("items.size") == 0
  })
}

test "the wait runs from the last day of actual work, whether that's early or late" {
  with_server(() => {
    Airlines { staff, acme, bolt, ann, .. } = Airlines()
    booking = staff.book_one(staff.add_engagement(acme, 30), ann, "2027-03-02", "2027-03-10")
    rival = staff.add_engagement(bolt, none)
    expect staff.record_work(booking, "2027-03-02", "2027-03-03").text_at("field") == "last_day"

    firm.skip_days(20)
    expect staff.free_from(rival, ann, "2027-03-21") == "2027-04-10"
    expect staff.record_work(booking, "2027-03-02", "2027-03-03").status() == 204
    expect staff.free_from(rival, ann, "2027-03-21") == "2027-04-03"
    expect staff.record_work(booking, "2027-03-02", "2027-03-20").status() == 204
    expect staff.free_from(rival, ann, "2027-03-21") == "2027-04-20"

    expect staff.partner.delete("/bookings/{booking}/work").status() == 204
    expect staff.free_from(rival, ann, "2027-03-21") == "2027-03-21"
    expect staff.record_work(99, "2027-03-02", "2027-03-03").status() == 404
  })
}
