import keys
import server/scenarios
import ./firm { Firm, admin, with_server }

with scenarios
with Keys, keys.KeyChecks = firm.fake_keys()

test "partners add workshop leaders, and schedulers can list them" {
  with_server(() => {
    staff = Firm()
    expect staff.add_person("Ann") == 1
    expect staff.scheduler.post("/people", `{"name":"Bo"}`).status() == 403
    expect staff.scheduler.get("/people").json_at("items") == `[{"id":1,"name":"Ann"}]`
    expect admin().get("/people").status() == 403
  })
}
