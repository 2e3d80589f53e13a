import keys
import server/scenarios
import ./firm { Firm, date, day_at, with_dates, with_server }

with scenarios
with Keys, keys.KeyChecks = firm.fake_keys()

test "an engagement needs a client, days in order, and a word on its promise" {
  with_server(() => {
    staff = Firm()
    _ = staff.add_company("Acme")
    body = with_dates(
      `{"client_id":1,"title":"Plan","first_day":"<day 31>","last_day":"<day 32>","waiting_days":90}`
    )
    id = staff.partner.post("/engagements", body).int_at("id")
    expect staff.compliance.get("/engagements/{id}").body == with_dates(
      `{"id":1,"client_id":1,"client_name":"Acme","title":"Plan","first_day":"<day 31>",`
        + `"last_day":"<day 32>","waiting_days":90,"scheduler_id":null,"is_open":true,"scope":null}`
    )

    for (good, bad, field) in [
      (`"client_id":1`, `"client_id":2`, "client_id"),
      (date(32), date(30), "last_day"),
      (":90", ":-1", "waiting_days"),
      (`,"waiting_days":90`, "", "waiting_days"),
      (":90", `:90,"scheduler_id":2`, "scheduler_id"),  // That's the partner's account.
    ] {
      expect staff.partner.post("/engagements", body.replace(good, bad)).text_at("field") == field
    }

    expect staff.partner.post("/engagements", body.replace(":90", ":null")).status() == 201
  })
}

test "a scheduler sees an engagement only while it's theirs" {
  with_server(() => {
    staff = Firm()
    (other_id, other) = firm.add_account("Sol", "scheduler")
    path = "/engagements/{staff.add_engagement(staff.add_company("Acme"), 90)}"
    expect staff.partner.get("/schedulers").int_at("items.size") == 2
    expect staff.scheduler.get(path).text_at("client_name") == "Acme"
    expect other.get(path).status() == 404 and other.get("/engagements").int_at("items.size") == 0

    expect staff.partner.patch(path, "\{\"scheduler_id\":{other_id}}").status() == 204
    expect staff.scheduler.get(path).status() == 404
    expect other.get("/engagements").int_at("items.size") == 1
  })
}

test "editing an engagement can't change its client or its promise" {
  with_server(() => {
    staff = Firm()
    path = "/engagements/{staff.add_engagement(staff.add_company("Acme"), 90)}"
    for body in [
      `{"client_id":1}`,
      `{"waiting_days":0}`,
      with_dates(`{"last_day":"<day -2616>"}`),
    ] {
      expect staff.partner.patch(path, body).status() == 400
    }

    expect staff.partner.patch(path, with_dates(`{"last_day":"<day 275>"}`)).status() == 204
    expect day_at(staff.partner.get(path), "last_day") == 275
    expect staff.partner.get(path).int_at("waiting_days") == 90
  })
}
