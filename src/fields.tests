import keys
import server/scenarios
import ./firm { Airlines, date, with_server }

with scenarios
with Keys, keys.KeyChecks = firm.fake_keys()

test "an error gives its field, and then the problem" {
  with_server(() => {
    Airlines { staff, acme, ann, .. } = Airlines()
    id = staff.add_engagement(acme, 30)
    refused = firm.book(staff.scheduler, id, [ann], -1, 1)
    expect refused.status() == 400 and refused.text_at("field") == "first_day"
    expect refused.text_at("error") == "first_day: is in the past"
    expect staff.set_promise(id, 30, firm.scope_of()).text_at("error")
      == "scope: has to name a market or a rival"
  })
}

test "however a field is found to be wrong, its error names it once" {
  with_server(() => {
    Airlines { staff, acme, ann, .. } = Airlines()
    id = staff.add_engagement(acme, 30)
    booking = staff.book_one(id, ann, 5, 5)
    for reply in [
      firm.check(staff.partner, id, [ann], 1, 0),
      firm.check(staff.partner, id, [ann, ann], 0, 0),
      firm.check(staff.partner, id, [], 0, 0),
      staff.partner.post(
        "/engagements/{id}/check",
        firm.team([ann], 0, 1).replace(date(0), "soon"),
      ),
      firm.move(staff.partner, booking, -1, 0),
      staff.record_work(booking, 0, 1),
      staff.add_work(id, 99, 0, 0),
      staff.waive(id, ann, 99, 0, 0),
      staff.set_owner(acme, 0, 99),
      staff.set_markets(acme, 0, [99]),
      staff.set_promise(id, -1),
      staff.set_promise(id, 30, firm.scope_of(markets: [99])),
      staff.set_promise(id, 30, firm.scope_of(rivals: [99])),
      staff.set_promise(id, 30, firm.scope_of(rivals: [acme])),
      staff.partner.put("/engagements/{id}/promise", `{}`),
      staff.partner.patch("/engagements/{id}", `{"scheduler_id":99}`),
      staff.partner.patch("/engagements/{id}", `{"title":""}`),
      staff.partner.post("/people", `{}`),
      staff.partner.get("/people?limit=0"),
      staff.partner.get("/breaches?after=x"),
      staff.partner.get("/breaches?since=x"),
    ] {
      (field, message) = (reply.text_at("field"), reply.text_at("error"))
      expect message.starts_with("{field}: ") and message.count(field) == 1
    }
  })
}
