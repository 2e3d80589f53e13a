import keys
import server/scenarios
import ./firm { Firm, with_server }

with scenarios
with Keys, keys.KeyChecks = firm.fake_keys()

test "compliance staff add companies and markets, and partners can look them up" {
  with_server(() => {
    staff = Firm()
    for path in ["/companies", "/markets"] {
      expect staff.compliance.post(path, `{"name":"Café"}`).status() == 201
      expect staff.compliance.post(path, `{"name":" CAFÉ"}`).text_at("code") == "name_taken"
      expect staff.partner.post(path, `{"name":"Tea"}`).status() == 403
      expect staff.partner.get(path).json_at("items") == `[{"id":1,"name":"Café"}]`
      expect staff.scheduler.get(path).status() == 403
    }
  })
}

test "a company is found by part of its name" {
  with_server(() => {
    staff = Firm()
    (_, id) = (staff.add_company("Acme Air"), staff.add_company("Bolt Bank"))
    found = staff.partner.get("/companies?name=BANK")
    expect found.int_at("items.size") == 1 and found.int_at("items.0.id") == id
    expect staff.partner.get("/companies?name=%25").int_at("items.size") == 0
  })
}
