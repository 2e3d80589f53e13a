import json
import keys
import server/scenarios { Reply, anonymous }
import server/two_worlds
import ./firm { Airlines, Firm, admin, date, day_at, long_ago, with_dates, with_server }

with scenarios
with Keys, keys.KeyChecks = firm.fake_keys()

// Each route, with the first letters of the roles that may use it.
const permissions: List<(Text, Text)> = [
  ("POST /accounts", "a"),
  ("GET /accounts", "a"),
  ("POST /accounts/99/token", "a"),
  ("DELETE /accounts/99/token", "a"),
  ("POST /companies", "c"),
  ("GET /companies", "pc"),
  ("POST /markets", "c"),
  ("GET /markets", "pc"),
  ("PUT /companies/1/owners/{date(0)}", "c"),
  ("DELETE /companies/1/owners/{date(0)}", "c"),
  ("GET /companies/1/owners", "pc"),
  ("PUT /companies/1/markets/{date(0)}", "c"),
  ("DELETE /companies/1/markets/{date(0)}", "c"),
  ("GET /companies/1/markets", "pc"),
  ("POST /people", "p"),
  ("GET /people", "spc"),
  ("GET /schedulers", "p"),
  ("POST /engagements", "p"),
  ("PATCH /engagements/1", "p"),
  ("PUT /engagements/1/promise", "p"),
  ("GET /engagements", "spc"),
  ("GET /engagements/1", "spc"),
  ("POST /engagements/1/check", "spc"),
  ("POST /engagements/1/bookings", "sp"),
  ("POST /engagements/1/work", "p"),
  ("POST /engagements/1/waivers", "p"),
  ("GET /engagements/1/waivers", "pc"),
  ("DELETE /waivers/1", "p"),
  ("GET /bookings", "spc"),
  ("POST /bookings/1/cancel", "sp"),
  ("POST /bookings/1/move", "sp"),
  ("PUT /bookings/1/work", "p"),
  ("DELETE /bookings/1/work", "p"),
  ("GET /breaches", "pc"),
]

test "each route lets in just the roles that it should" {
  with_server(() => {
    Airlines { staff, .. } = Airlines()
    callers = [
      ("s", staff.scheduler),
      ("p", staff.partner),
      ("c", staff.compliance),
      ("a", admin()),
    ]
    for (route, roles) in permissions {
      (method, rest) = route.cut(' ')
      path = rest else panic("each has a path")
      expect anonymous().call(method, path, "").status() == 401
      let_in = callers.filter(caller => caller.1.call(method, path, "").status() != 403)
      expect "{route} {let_in.map(caller => caller.0).join("")}" == "{route} {roles}"
    }
  })
}

test "the health check needs no token, and doesn't look at the database" {
  with_server(() => {
    staff = Firm()
    expect anonymous().get("/healthz").status() == 200
    scenarios.set_peer("sql", :down)
    expect staff.compliance.get("/breaches").status() == 503
    expect anonymous().get("/healthz").status() == 200
  })
}

test "nothing tells a scheduler which client a promise was made to" {
  set_time_limit(5m)
  two_worlds.run(with_server, worlds => {
    Airlines { staff, acme, bolt, ann, air, .. } = Airlines()
    dart = staff.add_company("Dart")
    _ = staff.set_markets(dart, long_ago, [air])
    own = staff.add_engagement(bolt, 30)
    body = with_dates(
      `{"client_id":CLIENT,"title":"For CLIENT","first_day":"<day 92>",`
        + `"last_day":"<day 93>","waiting_days":60}`
    )
    other = worlds
      .secretly_either(
        owner: staff.partner,
        outsiders: [staff.scheduler],
        () => staff.partner.post("/engagements", body.replace("CLIENT", "{acme}")),
        () => staff.partner.post("/engagements", body.replace("CLIENT", "{dart}")),
      )
      .int_at("id")

    // It's first an opportunity that would be closed off, and then the reason for a refusal.
    report = firm.check(staff.scheduler, own, [ann], 101, 102)
    expect report.int_at("closes_off.size") == 1
    expect firm.book(staff.partner, other, [ann], 92, 93).status() == 201
    expect firm.check(staff.scheduler, own, [ann], 101, 102).status() == 200
    expect firm.book(staff.scheduler, own, [ann], 101, 102).status() == 409
    expect firm.book(staff.scheduler, own, [ann], 80, 81).status() == 409
    expect firm.book(staff.scheduler, other, [ann], 101, 102).status() == 404
  })
}

// Adds an engagement that isn't any scheduler's.
fn add_hidden_engagement(staff: Firm, client: Int) -> Reply {
  body = json.object()
    .put("client_id", client)
    .put("title", "For {client}")
    .put("first_day", date(31))
    .put("last_day", date(32))
    .put("waiting_days", 60)
  staff.partner.post("/engagements", body.finish())
}

test "nothing tells a scheduler whether a client competes itself or through its group" {
  set_time_limit(5m)
  two_worlds.run(with_server, worlds => {
    Airlines { staff, acme, bolt, corn, ann, bo, air, .. } = Airlines()

    // Bolt competes with Acme as an airline. It competes with Corn because each has a sister in
    // rail, though Corn's changes on the way.
    rail = staff.add_market("Rail")
    [ours, theirs, east, west, north] = ["Ours", "Theirs", "East", "West", "North"].map(
      name => staff.add_company(name)
    ) else panic("there are five")
    for company in [east, west, north] { _ = staff.set_markets(company, long_ago, [rail]) }
    for (company, owner) in [(bolt, ours), (east, ours), (corn, theirs), (west, theirs)] {
      _ = staff.set_owner(company, -6268, owner)
    }

    _ = staff.set_owner(west, 19, none)
    _ = staff.set_owner(north, 19, corn)
    _ = staff.set_markets(acme, 24, [air, rail])

    own = staff.add_engagement(bolt, 30)
    other = worlds
      .secretly_either(
        owner: staff.partner,
        outsiders: [staff.scheduler],
        () => add_hidden_engagement(staff, acme),
        () => add_hidden_engagement(staff, corn),
      )
      .int_at("id")

    // Ann's work had no booking. Bo's overruns, and he's booked again for later.
    report = firm.check(staff.scheduler, own, [ann, bo], 9, 10)
    expect report.json_at("closes_off.0.person_ids") == "[1,2]"
    _ = staff.add_work(other, ann, -28, -27)
    booking = firm.book(staff.partner, other, [bo], 0, 0).int_at("bookings.0.id")
    _ = firm.book(staff.partner, other, [bo], 122, 122)
    scenarios.move_clock(24h * 3)
    _ = staff.record_work(booking, 0, 3)

    for (day, free_from) in [(9, 64), (101, 183)] {
      expect firm.check(staff.scheduler, own, [ann, bo], day, day).status() == 200
      expect day_at(firm.book(staff.scheduler, own, [ann, bo], day, day), "team.1.free_from")
        == free_from
    }

    expect staff.scheduler.post("/bookings/{booking}/cancel", "").status() == 404
    expect firm.move(staff.scheduler, booking, 9, 9).status() == 404
    later = staff.book_one(own, bo, 184, 184)
    expect day_at(firm.move(staff.scheduler, later, 9, 9), "team.0.free_from") == 64
  })
}

test "nothing tells a scheduler which purchase has made a client a competitor" {
  set_time_limit(5m)
  two_worlds.run(with_server, worlds => {
    Airlines { staff, acme, bolt, corn, ann, air, .. } = Airlines()
    dart = staff.add_company("Dart")
    _ = staff.set_markets(dart, long_ago, [air])
    own = staff.add_engagement(bolt, 30)
    _ = staff.add_work(add_hidden_engagement(staff, corn).int_at("id"), ann, -9, -8)
    _ = worlds.secretly_either(
      owner: staff.compliance,
      outsiders: [staff.scheduler],
      () => staff.set_owner(corn, 14, acme),
      () => staff.set_owner(dart, 14, corn),
    )
    worlds.also_get(["/companies/{corn}/owners"])

    expect staff.free_from(own, ann, 14) == 53
    expect firm.book(staff.scheduler, own, [ann], 13, 14).status() == 409
    expect firm.book(staff.scheduler, own, [ann], 12, 13).status() == 201
  })
}

test "nothing tells a scheduler what a scope or a waiver says, even on their own engagement" {
  set_time_limit(5m)
  two_worlds.run(with_server, worlds => {
    Airlines { staff, air, acme, bolt, corn, ann, .. } = Airlines()
    (own, rival) = (staff.has_served(ann, acme), staff.add_engagement(bolt, none))

    // Either way, Ann is kept from Bolt except on days 10 to 12.
    _ = worlds.secretly_either(
      owner: staff.partner,
      outsiders: [staff.scheduler],
      () => {
        _ = staff.set_promise(own, 30, firm.scope_of(markets: [air]))
        staff.waive(own, ann, bolt, 10, 12, "Gil")
      },
      () => {
        _ = staff.set_promise(own, 30, firm.scope_of(rivals: [bolt, corn]))
        staff.waive(own, ann, bolt, 10, 12, "Hal")
      },
    )
    worlds.also_get(["/engagements/{own}", "/engagements/{own}/waivers"])

    expect staff.free_from(rival, ann, 1) == 10
    expect firm.book(staff.scheduler, rival, [ann], 1, 2).status() == 409
    booked = firm.book(staff.scheduler, rival, [ann], 10, 11)
    expect booked.status() == 201
    expect firm.move(staff.scheduler, booked.int_at("bookings.0.id"), 12, 13).status() == 409
    expect firm.move(staff.scheduler, booked.int_at("bookings.0.id"), 11, 12).status() == 200
    expect staff.scheduler.delete("/waivers/1").status() == 403
  })
}
