import keys
import server/scenarios { anonymous }
import server/two_worlds
import ./firm { Airlines, admin, with_server }

with scenarios
with Keys, keys.KeyChecks = firm.fake_keys()

// Each route, with the first letters of the roles that may use it.
const permissions: List<(Text, Text)> = [
  ("POST /accounts", "a"),
  ("GET /accounts", "a"),
  ("POST /accounts/99/token", "a"),
  ("DELETE /accounts/99/token", "a"),
  ("POST /companies", "c"),
  ("GET /companies", "pc"),
  ("POST /markets", "c"),
  ("GET /markets", "pc"),
  ("PUT /companies/1/owners/2027-01-01", "c"),
  ("DELETE /companies/1/owners/2027-01-01", "c"),
  ("GET /companies/1/owners", "pc"),
  ("PUT /companies/1/markets/2027-01-01", "c"),
  ("DELETE /companies/1/markets/2027-01-01", "c"),
  ("GET /companies/1/markets", "pc"),
  ("POST /people", "p"),
  ("GET /people", "spc"),
  ("GET /schedulers", "p"),
  ("POST /engagements", "p"),
  ("PATCH /engagements/1", "p"),
  ("PUT /engagements/1/promise", "p"),
  ("GET /engagements", "spc"),
  ("GET /engagements/1", "spc"),
  ("POST /engagements/1/check", "spc"),
  ("POST /engagements/1/bookings", "sp"),
  ("POST /engagements/1/work", "p"),
  ("GET /bookings", "spc"),
  ("POST /bookings/1/cancel", "sp"),
  ("PUT /bookings/1/work", "p"),
  ("DELETE /bookings/1/work", "p"),
  ("GET /breaches", "pc"),
]

test "each route lets in just the roles that it should" {
  with_server(() => {
    Airlines { staff, .. } = Airlines()
    callers = [
      ("s", staff.scheduler),
      ("p", staff.partner),
      ("c", staff.compliance),
      ("a", admin()),
    ]
    for (route, roles) in permissions {
      (method, rest) = route.cut(' ')
      path = rest else panic("each has a path")
      expect anonymous().call(method, path, "").status() == 401
      let_in = callers.filter(caller => caller.1.call(method, path, "").status() != 403)
      expect "{route} {let_in.map(caller => caller.0).join("")}" == "{route} {roles}"
    }
  })
}

test "nothing tells a scheduler which client a promise was made to" {
  set_time_limit(5m)
  two_worlds.run(with_server, worlds => {
    Airlines { staff, acme, bolt, ann, air, .. } = Airlines()
    dart = staff.add_company("Dart")
    _ = staff.set_markets(dart, "2000-01-01", [air])
    own = staff.add_engagement(bolt, 30)
    body = `{"client_id":CLIENT,"title":"For CLIENT","first_day":"2027-06-01",`
      + `"last_day":"2027-06-02","waiting_days":60}`
    other = worlds
      .secretly_either(
        owner: staff.partner,
        outsiders: [staff.scheduler],
        () => staff.partner.post("/engagements", body.replace("CLIENT", "{acme}")),
        () => staff.partner.post("/engagements", body.replace("CLIENT", "{dart}")),
      )
      .int_at("id")

    // It's first an opportunity that would be closed off, and then the reason for a refusal.
    report = firm.check(staff.scheduler, own, [ann], "2027-06-10", "2027-06-11")
    expect report.int_at("closes_off.size") == 1
    expect firm.book(staff.partner, other, [ann], "2027-06-01", "2027-06-02").status() == 201
    expect firm.check(staff.scheduler, own, [ann], "2027-06-10", "2027-06-11").status() == 200
    expect firm.book(staff.scheduler, own, [ann], "2027-06-10", "2027-06-11").status() == 409
    expect firm.book(staff.scheduler, own, [ann], "2027-05-20", "2027-05-21").status() == 409
    expect firm.book(staff.scheduler, other, [ann], "2027-06-10", "2027-06-11").status() == 404
  })
}
