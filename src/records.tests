import keys
import tasks
import server/scenarios
import ./firm { Airlines, Firm, conflict, date, day_at, long_ago, with_dates, with_server }

with scenarios
with Keys, keys.KeyChecks = firm.fake_keys()

test "a company's owners are listed by day, and a record can be replaced or removed" {
  with_server(() => {
    staff = Firm()
    (acme, bolt) = (staff.add_company("Acme"), staff.add_company("Bolt"))
    owners = "/companies/{acme}/owners"
    expect staff.set_owner(acme, 306, bolt).status() == 204
    expect staff.set_owner(acme, 306, none).status() == 204

    // This is before 1900.
    expect staff.set_owner(acme, -46690, bolt).status() == 204
    expect staff.partner.get(owners).json_at("items")
      == with_dates(`[{"since":"<day -46690>","owner_id":2},{"since":"<day 306>","owner_id":null}]`)

    expect staff.compliance.delete("{owners}/{date(306)}").status() == 204
    expect staff.compliance.delete("{owners}/{date(306)}").status() == 404
    expect staff.partner.get(owners).int_at("items.size") == 1

    expect staff.compliance.put("{owners}/{date(306)}", "\{}").text_at("field") == "owner_id"
    expect staff.set_owner(acme, 306, 99).text_at("field") == "owner_id"
    expect staff.set_owner(99, 306, bolt).status() == 404
    expect staff.compliance.put("{owners}/0000-01-01", `{"owner_id":2}`).status() == 404
  })
}

test "a company never owns itself, though two may own each other at different times" {
  with_server(() => {
    staff = Firm()
    (acme, bolt) = (staff.add_company("Acme"), staff.add_company("Bolt"))
    expect conflict(staff.set_owner(acme, -2616, acme)) == "ownership_loop"
    expect staff.set_owner(acme, -789, bolt).status() == 204
    expect conflict(staff.set_owner(bolt, -2616, acme)) == "ownership_loop"

    expect staff.set_owner(acme, -424, none).status() == 204
    expect staff.set_owner(bolt, -424, acme).status() == 204
    expect staff.compliance.delete("/companies/{acme}/owners/{date(-424)}").status() == 409
    expect staff.partner.get("/companies/{acme}/owners").int_at("items.size") == 2
  })
}

test "two records that arrive at once can't make a loop" {
  with_server(() => {
    staff = Firm()
    ids = [staff.add_company("Acme"), staff.add_company("Bolt")]
    statuses = tasks.map_index(2, i => staff.set_owner(ids[i], -789, ids[1 - i]).status())
    expect statuses.sorted() == [204, 409]
  })
}

test "a company's markets are listed by day, and have to exist" {
  with_server(() => {
    staff = Firm()
    (acme, air, rail) =
      (staff.add_company("Acme"), staff.add_market("Air"), staff.add_market("Rail"))
    markets = "/companies/{acme}/markets"
    expect staff.set_markets(acme, -424, []).status() == 204
    expect staff.set_markets(acme, -2616, [rail, air, rail], is_temporary: true).status() == 204
    expect staff.set_markets(acme, -2616, [air, 99]).text_at("field") == "market_ids"
    expect staff.partner.get(markets).json_at("items") == with_dates(
      `[{"since":"<day -2616>","market_ids":[1,2]},{"since":"<day -424>","market_ids":[]}]`
    )

    expect staff.compliance.put("{markets}/{date(-2616)}", "\{}").status() == 400
    expect staff.compliance.delete("{markets}/{date(-424)}").status() == 204
    expect staff.partner.get(markets).int_at("items.size") == 1
  })
}

// Cora is in hotels, and is on record as adding food from day 10. Ann has to avoid airlines through
// day 27.
data Hotelier { staff: Firm, cora: Int, air: Int, food: Int, hotels: Int, ann: Int }

fn Hotelier.new() -> Hotelier {
  Airlines { staff, air, food, acme, ann, .. } = Airlines()
  (cora, hotels) = (staff.add_company("Cora"), staff.add_market("Hotels"))
  expect staff.set_markets(cora, long_ago, [hotels]).status() == 204
  expect staff.set_markets(cora, 10, [hotels, food]).status() == 204
  _ = staff.has_served(ann, acme)
  Hotelier { staff, cora, air, food, hotels, ann }
}

test "a market can't be added until the company's next record has it too" {
  with_server(() => {
    Hotelier { staff, cora, air, food, hotels, ann } = Hotelier()
    on_file = staff.partner.get("/companies/{cora}/markets").body
    refused = staff.set_markets(cora, 0, [hotels, air])
    expect conflict(refused) == "later_record"
    expect day_at(refused, "since") == 10 and refused.json_at("market_ids") == "[{air}]"
    expect staff.partner.get("/companies/{cora}/markets").body == on_file

    expect staff.set_markets(cora, 10, [hotels, food, air]).status() == 204
    expect staff.set_markets(cora, 0, [hotels, air]).status() == 204
    expect staff.free_for(cora, ann, 1, 1) == 28
  })
}

test "a temporary market is saved as it is, and so is a record that adds none" {
  with_server(() => {
    Hotelier { staff, cora, air, food, hotels, ann } = Hotelier()
    expect staff.set_markets(cora, 0, [hotels, air], is_temporary: true).status() == 204
    expect staff.free_for(cora, ann, 1, 1) == 10
    expect staff.set_markets(cora, 0, [hotels, air]).status() == 204

    refused = staff.set_markets(cora, -20, [hotels, food])
    expect conflict(refused) == "later_record"
    expect day_at(refused, "since") == 0 and refused.json_at("market_ids") == "[{food}]"
    expect staff.set_markets(cora, -20, []).status() == 204
  })
}

test "a 400 or a 404 comes before the refusal for a later record" {
  with_server(() => {
    Hotelier { staff, cora, air, .. } = Hotelier()
    expect staff.set_markets(cora, 0, [air, 99]).status() == 400
    year_zero = "/companies/{cora}/markets/0000-01-01"
    expect staff.compliance.put(year_zero, `{"market_ids":[1]}`).status() == 404
    expect staff.set_markets(99, 0, [air]).status() == 404
    body = `{"market_ids":[1],"is_temporary":null}`
    expect staff.compliance.put("/companies/{cora}/markets/{date(0)}", body).status() == 400
  })
}

test "a refused markets record doesn't use up its idempotency key, and a saved one does" {
  with_server(() => {
    Hotelier { staff, cora, air, .. } = Hotelier()
    keyed = Firm {
      ..copy staff,
      compliance: staff.compliance.with_header("idempotency-key", "one"),
    }

    expect keyed.set_markets(cora, 0, [air]).status() == 409
    _ = staff.set_markets(cora, 10, [air])
    expect keyed.set_markets(cora, 0, [air]).status() == 204

    _ = staff.compliance.delete("/companies/{cora}/markets/{date(0)}")
    expect keyed.set_markets(cora, 0, [air]).status() == 204
    expect staff.partner.get("/companies/{cora}/markets").int_at("items.size") == 2
  })
}

test "a record that arrives with the correction of the next one is either saved or refused whole" {
  with_server(() => {
    Hotelier { staff, cora, air, .. } = Hotelier()
    adder = each(0, 1)
    statuses = tasks.map_index(2, i => {
      staff.set_markets(cora, if i == adder { 0 } else { 10 }, [air]).status()
    })

    count = staff.partner.get("/companies/{cora}/markets").int_at("items.size")
    expect statuses[1 - adder] == 204 and (statuses[adder], count) is (204, 3) | (409, 2)
  })
}
