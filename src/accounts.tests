import keys
import server/scenarios { anonymous }
import ./firm { admin, with_server, with_token }

with scenarios
with Keys, keys.KeyChecks = firm.fake_keys()

test "only an admin adds an account, which needs a name and a role" {
  with_server(() => {
    expect admin().post("/accounts", `{"name":"Pat","role":"partner"}`).status() == 201
    expect admin().post("/accounts", `{"name":" ","role":"partner"}`).status() == 400
    expect admin().post("/accounts", `{"name":"Pat"}`).status() == 400
    expect anonymous().post("/accounts", `{"name":"Pat","role":"partner"}`).status() == 401
    for role in ["scheduler", "partner", "compliance"] {
      (id, user) = firm.add_account(role, role)
      expect user.post("/accounts", `{"name":"Me","role":"admin"}`).status() == 403
      expect user.post("/accounts/{id}/token", "").status() == 403
    }
  })
}

test "a token ends when it's replaced or revoked" {
  with_server(() => {
    (id, first) = firm.add_account("Ada", "admin")
    expect first.get("/accounts").json_at("items") == `[{"id":1,"name":"Ada","role":"admin"}]`

    second = with_token("Ada again", admin().post("/accounts/{id}/token", "").text_at("token"))
    expect first.get("/accounts").status() == 401
    expect second.get("/accounts").status() == 200

    expect admin().delete("/accounts/{id}/token").status() == 204
    expect second.get("/accounts").status() == 401
    expect admin().post("/accounts/99/token", "").status() == 404
  })
}

test "an admin sees no client, but can take over a partner's account by replacing its token" {
  with_server(() => {
    staff = firm.Firm()
    path = "/engagements/{staff.add_engagement(staff.add_company("Acme"), 30)}"
    (id, partner) = firm.add_account("Pia", "partner")
    expect admin().get(path).status() == 403

    token = admin().post("/accounts/{id}/token", "").text_at("token")
    expect with_token("admin as Pia", token).get(path).status() == 200
    expect partner.get(path).status() == 401
  })
}
