#!/usr/bin/env python3
"""Sends the largest requests to a large firm's service, and prints how long each takes."""
import os
import sys
import time

sys.dont_write_bytecode = True
from support.firms import large_firm
from support.service import all_breaches, call, date, on_day, run_sql, running, token_for

# Every engagement that's still to matter gets the largest scope, and each booking gets a waiver.
CONTRACTS = """
update engagement set
  market_ids = array(select generate_series(id % 9000 + 1, id % 9000 + 200)),
  rival_ids = array(select (client_id + n * 241) % 50000 + 1 from generate_series(1, 200) n order by 1)
  where last_day + waiting_days >= current_date;
insert into waiver (engagement_id, person_id, company_id, first_day, last_day, agreed_by)
  select engagement_id, person_id, 20000, first_day, last_day + 100, id from booking;
analyze engagement, waiver
"""

port = int(os.environ["PORT"])


def timed(what, expected, token, method, path, body=None):
    began = time.monotonic()
    status, reply = call(port, token, method, path, body)
    print(f"{time.monotonic() - began:6.2f} s  {what}", flush=True)
    assert status == expected, (what, status, reply)
    return reply


with running(port):
    run_sql(large_firm(people=2000))
    partner, compliance = token_for(port, "partner"), token_for(port, "compliance")
    everyone = list(range(1, 201))

    timed("a loop through 1,000 owners", 409, compliance, "PUT",
          "/companies/10001/owners/2001-01-01", {"owner_id": 11000})
    timed("a company in 10,000 markets", 204, compliance, "PUT",
          "/companies/20000/markets/2001-01-01", {"market_ids": list(range(1, 10001))})

    for kind, client in [("a small client", 30001), ("a conglomerate", 7), ("every market", 20000)]:
        new = {"client_id": client, "title": kind, "waiting_days": 36500, **on_day(10)}
        path = "/engagements/%d" % timed("an engagement", 201, partner, "POST", "/engagements", new)["id"]
        timed(f"checking 5 for {kind}", 200, partner, "POST", f"{path}/check",
              {"person_ids": everyone[:5], **on_day(10)})
        team = {"person_ids": everyone, **on_day(10)}
        report = timed(f"checking 200 for {kind}", 200, partner, "POST", f"{path}/check", team)
        assert len(report["team"]) == 200 and not report["can_book"]
        timed(f"refusing 200 for {kind}", 409, partner, "POST", f"{path}/bookings", team)

    team = {"person_ids": everyone, **on_day(900)}
    booked = timed("booking 200", 201, partner, "POST", f"{path}/bookings", team)
    assert timed("booking them again", 201, partner, "POST", f"{path}/bookings", team) == booked
    timed("recording work", 204, partner, "PUT", f"/bookings/{booked['bookings'][0]['id']}/work",
          {"is_finished": True, **on_day(-1)})
    timed("a promise over 200", 204, partner, "PUT", f"{path}/promise", {"waiting_days": 36499})
    assert timed("breaches", 200, compliance, "GET", "/breaches")["items"]
    assert timed("past breaches", 200, compliance, "GET", "/breaches?since=0001-01-01")["items"]
    none_left = date(800)
    timed("a search with no breaches", 200, compliance, "GET", f"/breaches?since={none_left}")
    assert all_breaches(port, compliance, since=none_left) == []
    for path in ["/engagements", "/bookings?person_id=7", "/companies?name=4999"]:
        timed(path, 200, partner, "GET", path)

    run_sql(CONTRACTS)
    scope = {"market_ids": everyone, "rival_ids": list(range(10801, 11001))}
    path = "/engagements/%d" % timed("a scope", 201, partner, "POST", "/engagements", {**new, "scope": scope})["id"]
    timed("checking 200 under scopes", 200, partner, "POST", f"{path}/check",
          {"person_ids": everyone, **on_day(10)})
    booked = timed("booking 200 under scopes", 201, partner, "POST", f"{path}/bookings", team)
    move = f"/bookings/{booked['bookings'][0]['id']}/move"
    timed("refusing a move for all time", 409, partner, "POST", move, {**on_day(10), "last_day": "9999-12-31"})
    timed("a move for all time", 200, partner, "POST", move, {**on_day(900), "last_day": "9999-12-31"})
    timed("dropping a scope over 200", 204, partner, "PUT", f"{path}/promise",
          {"waiting_days": 36500, "scope": None})
    timed("a scope over 200", 204, partner, "PUT", f"{path}/promise", {"waiting_days": 36500, "scope": scope})
    waiver = {"person_id": 7, "company_id": 7, "first_day": "0001-01-01", "last_day": "9999-12-31",
              "agreed_by": "x" * 200}
    added = timed("a waiver for all time", 201, partner, "POST", f"{path}/waivers", waiver)
    timed("withdrawing it", 204, partner, "DELETE", f"/waivers/{added['id']}")
    assert timed("breaches under scopes", 200, compliance, "GET", "/breaches")["items"]
    for path in ["/engagements", f"{path}/waivers"]:
        timed(path, 200, partner, "GET", path)
