import keys
import server/scenarios
import ./firm { Airlines, Firm, long_ago, scope_of, with_dates, with_server }

with scenarios
with Keys, keys.KeyChecks = firm.fake_keys()

fn add_company_in(staff: Firm, name: Str, markets: List<Int>) -> Int {
  id = staff.add_company(name)
  expect staff.set_markets(id, long_ago, markets).status() == 204
  id
}

test "a scope of one market leaves out the rest of what the client's group does" {
  with_server(() => {
    Airlines { staff, acme, bolt, ann, bo, .. } = Airlines()
    hotels = staff.add_market("Hotels")
    (hotel, inn) =
      (add_company_in(staff, "Hotel", [hotels]), add_company_in(staff, "Inn", [hotels]))
    cement = add_company_in(staff, "Cement", [staff.add_market("Building")])
    _ = staff.set_owner(hotel, long_ago, acme)
    _ = staff.set_owner(cement, long_ago, bolt)

    _ = staff.has_served(bo, hotel)
    expect staff.free_for(cement, bo, 11, 12) == 28

    _ = staff.has_served(ann, hotel, scope_of(markets: [hotels]))
    expect staff.free_for(cement, ann, 11, 12) == 11
    expect staff.free_for(bolt, ann, 11, 12) == 11
    expect staff.free_for(inn, ann, 11, 12) == 28

    _ = staff.set_owner(inn, 12, bolt)
    expect staff.free_for(cement, ann, 10, 11) == 10
    expect staff.free_for(cement, ann, 11, 12) == 28
  })
}

test "a listed market stays covered after the client has sold its business there" {
  with_server(() => {
    Airlines { staff, air, acme, bolt, ann, bo, .. } = Airlines()
    holding = add_company_in(staff, "Holding", [])
    _ = staff.set_owner(acme, long_ago, holding)
    _ = staff.set_owner(acme, 10, none)

    _ = staff.has_served(bo, holding)
    expect staff.free_for(bolt, bo, 11, 12) == 11

    _ = staff.has_served(ann, holding, scope_of(markets: [air]))
    expect staff.free_for(bolt, ann, 11, 12) == 28
    expect staff.free_for(acme, ann, 8, 9) == 8
    expect staff.free_for(acme, ann, 9, 10) == 28
  })
}

test "a named rival brings in whoever buys it, unless that's the client" {
  with_server(() => {
    Airlines { staff, acme, bolt, corn, ann, .. } = Airlines()
    _ = staff.has_served(ann, acme, scope_of(rivals: [corn]))
    expect staff.free_for(bolt, ann, 11, 12) == 11
    expect staff.free_for(corn, ann, 11, 12) == 28

    _ = staff.set_owner(corn, 12, bolt)
    expect staff.free_for(bolt, ann, 11, 12) == 28

    _ = staff.set_owner(corn, 20, acme)
    expect staff.free_for(bolt, ann, 11, 12) == 20
    expect staff.free_for(corn, ann, 11, 12) == 20
  })
}

test "a scope only binds the work that its own promise covers" {
  with_server(() => {
    Airlines { staff, acme, corn, ann, .. } = Airlines()
    _ = staff.book_one(staff.add_engagement(corn, 30), ann, 20, 21)
    for (wait, free_from) in [(some(30), 22), (none, 10)] {
      id = staff.add_engagement(acme, wait, scope: scope_of(rivals: [corn]))
      expect staff.free_from(id, ann, 10, 20) == free_from
    }
  })
}

test "a scope has to name known markets or rivals, once each, and never the client" {
  with_server(() => {
    Airlines { staff, air, acme, bolt, .. } = Airlines()
    body = with_dates(
      `{"client_id":1,"title":"Plan","first_day":"<day 31>","last_day":"<day 32>","waiting_days":9,"scope":SCOPE}`
    )
    for scope in [
      scope_of(),
      `{"market_ids":[1]}`,
      `{"rival_ids":[2]}`,
      `{"market_ids":[1],"rival_ids":null}`,
      scope_of(markets: [air, air]),
      scope_of(markets: [99]),
      scope_of(rivals: [bolt, bolt]),
      scope_of(rivals: [99]),
      scope_of(rivals: [acme]),
    ] {
      expect staff.partner.post("/engagements", body.replace("SCOPE", scope)).status() == 400
    }

    too_many = scope_of(rivals: List.filled_by(201, at => at + 2))
    refused = staff.partner.post("/engagements", body.replace("SCOPE", too_many))
    expect refused.status() == 400 and refused.contains("up to 200")
    expect staff.partner.post("/engagements", body.replace("SCOPE", "null")).status() == 201
  })
}

test "a scope is shown in order, and not to the engagement's scheduler" {
  with_server(() => {
    Airlines { staff, acme, .. } = Airlines()
    _ = staff.add_engagement(acme, 30, scope: scope_of([2, 1], [3, 2]))
    _ = staff.add_engagement(acme, 30)
    for insider in [staff.partner, staff.compliance] {
      expect insider.get("/engagements/1").json_at("scope") == scope_of([1, 2], [2, 3])
      expect insider.get("/engagements").json_at("items.0.scope") == scope_of([1, 2], [2, 3])
      expect insider.get("/engagements").json_at("items.1.scope") == "null"
    }

    for path in ["/engagements", "/engagements/1", "/engagements/2"] {
      reply = staff.scheduler.get(path)
      expect reply.contains("Acme") and not reply.contains("scope") and not reply.contains("_ids")
    }
  })
}

// On days -5 to -3, Ann served Acme, which competes with Bolt.
const old_rows: Sql = """
  insert into market (name, name_key) values ('Air', 'air');
  insert into company (name, name_key) values ('Acme', 'acme'), ('Bolt', 'bolt');
  insert into presence select id, '2000-01-01', array[1] from company;
  insert into person (name) values ('Ann');
  insert into engagement (client_id, title, first_day, last_day, waiting_days)
    values (1, 'Routes', now()::date - 5, now()::date - 3, 30);
  insert into booking (engagement_id, person_id, first_day, last_day, status)
    values (1, 1, now()::date - 5, now()::date - 3, 'worked')
  """

test "an engagement from before scopes has none, and keeps its rule" {
  firm.with_rows_from_before("add column market_ids", old_rows, () => {
    staff = Firm()
    expect staff.partner.get("/engagements/1").json_at("scope") == "null"
    expect staff.free_for(client: 2, person: 1, 11, 12) == 28
  })
}
