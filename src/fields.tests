import keys
import server/scenarios
import ./firm { Airlines, date, with_server }

with scenarios
with Keys, keys.KeyChecks = firm.fake_keys()

test "an error gives its field, and then the problem" {
  with_server(() => {
    Airlines { staff, acme, ann, .. } = Airlines()
    id = staff.add_engagement(acme, 30)
    refused = firm.book(staff.scheduler, id, [ann], date(-1), date(1))
    expect refused.status() == 400 and refused.text_at("field") == "first_day"
    expect refused.text_at("error") == "first_day: is in the past"
    expect staff.set_promise(id, 30, firm.scope_of()).text_at("error")
      == "scope: has to name a market or a rival"
  })
}
