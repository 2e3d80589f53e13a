import keys
import server/scenarios
import ./firm { Airlines, with_server }

with scenarios
with Keys, keys.KeyChecks = firm.fake_keys()

test "an unknown id gets 404 in the path, and otherwise a 400 that says what it has to be" {
  with_server(() => {
    Airlines { staff, acme, ann, .. } = Airlines()
    id = staff.add_engagement(acme, 30)
    for reply in [
      staff.set_owner(99, 0, 99),
      staff.set_markets(99, 0, [99]),
      staff.partner.get("/companies/99/owners"),
      staff.partner.get("/companies/99/markets"),
      staff.add_work(99, 99, 0, 0),
      staff.waive(99, 99, 99, 0, 0),
    ] {
      expect reply.status() == 404
    }

    for (reply, message) in [
      (staff.set_owner(acme, 0, 99), "owner_id: isn't a company"),
      (staff.waive(id, ann, 99, 0, 0), "company_id: isn't a company"),
      (staff.waive(id, 99, 99, 0, 0), "person_id: isn't a person"),
      (staff.add_work(id, 99, 0, 0), "person_id: isn't a person"),
      (
        staff.partner.patch("/engagements/{id}", `{"scheduler_id":99}`),
        "scheduler_id: isn't a scheduler",
      ),
    ] {
      expect reply.status() == 400 and reply.text_at("error") == message
    }
  })
}
