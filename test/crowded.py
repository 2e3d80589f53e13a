#!/usr/bin/env python3
"""One person has so many bookings that no reply could hold every pair of them."""
import contextlib
import http.client
import json
import os
import select
import sys
import time
import urllib.request

sys.dont_write_bytecode = True
from support.service import call, date, ok, on_day, run_sql, running, token_for

# Acme and Bolt are airlines. Ann is booked 15,000 times for Acme, and as often for Corn, during the
# wait that Acme was promised. Bo is booked once for each. Ann's are copies, which a database may hold.
FIRM = """
insert into market (name, name_key) values ('Air', 'air');
insert into company (name, name_key) values ('Acme', 'acme'), ('Bolt', 'bolt'), ('Corn', 'corn');
insert into presence values (1, '2000-01-01', '{1}'), (2, '2000-01-01', '{1}');
insert into person (name) values ('Ann'), ('Bo');
insert into engagement (client_id, title, first_day, last_day, waiting_days) values
  (1, 'Routes', current_date + 10, current_date + 12, 90),
  (3, 'Crops', current_date + 11, current_date + 11, null);
insert into booking (engagement_id, person_id, first_day, last_day, status)
  select id, case when n = 0 then 2 else 1 end, first_day, last_day, 'booked'
  from engagement, generate_series(0, 15000) n;
analyze engagement, booking
"""

# Each of a dozen more people takes seconds to search, and all of them would outlast a request.
COLLEAGUES = """
insert into person (name) select n from generate_series(3, 14) n;
insert into engagement (client_id, title, first_day, last_day, waiting_days)
  select client_id, title, first_day, last_day, waiting_days from engagement order by id;
insert into booking (engagement_id, person_id, first_day, last_day, status)
  select id, n % 12 + 3, first_day, last_day, 'booked'
  from engagement, generate_series(1, 150000) n where id > 2;
analyze engagement, booking
"""

port = int(os.environ["PORT"])


def stays_healthy_during(token, method, path, body=None):
    """Probes the server until it answers this request, or has worked on it for three seconds."""
    with contextlib.closing(http.client.HTTPConnection("127.0.0.1", port)) as caller:
        headers = {"authorization": f"Bearer {token}", "content-type": "application/json"}
        caller.request(method, path, body and json.dumps(body), headers)
        deadline = time.monotonic() + 3
        while time.monotonic() < deadline and not select.select([caller.sock], [], [], 0.1)[0]:
            # This fails with 503 once any core has been held up for a second.
            urllib.request.urlopen(f"http://127.0.0.1:{port}/healthz", timeout=2).close()


with running(port):
    run_sql(FIRM)
    partner, compliance = token_for(port, "partner"), token_for(port, "compliance")

    ok(port, partner, "PUT", "/engagements/1/promise", {"waiting_days": 60})

    [first] = ok(port, partner, "GET", "/bookings?engagement_id=1&person_id=1&limit=1")["items"]
    again = {"person_ids": [1], "first_day": first["first_day"], "last_day": first["last_day"]}
    assert ok(port, partner, "POST", "/engagements/1/bookings", again)["bookings"] == [first]

    # Once Bolt owns Corn, each booking for Corn breaks each promise to Acme.
    ok(port, compliance, "PUT", "/companies/3/owners/2000-01-01", {"owner_id": 2})
    page = ok(port, compliance, "GET", "/breaches")
    assert len(page["items"]) == 100
    assert len(ok(port, compliance, "GET", f"/breaches?after={page['next']}")["items"]) == 100

    status, refusal = call(port, partner, "PUT", "/engagements/2/promise", {"waiting_days": 30})
    assert status == 409 and len(refusal["breaches"]) == 100, (status, refusal)

    # Without the sale, there's no breach to stop at.
    ok(port, compliance, "DELETE", "/companies/3/owners/2000-01-01")
    run_sql(COLLEAGUES)
    assert ok(port, compliance, "GET", "/breaches?after=3.0.0")["items"] == []

    # These are all the routes that read a schedule.
    team = {"person_ids": [1, 2], **on_day(500)}
    waiver = {"person_id": 1, "company_id": 2, "first_day": "2000-01-01", "last_day": date(500), "agreed_by": "Gil"}
    added = ok(port, partner, "POST", "/engagements/1/waivers", waiver)
    stays_healthy_during(partner, "POST", "/engagements/1/check", team)
    stays_healthy_during(partner, "POST", "/engagements/1/bookings", team)
    stays_healthy_during(partner, "POST", f"/bookings/{first['id']}/move", {"first_day": date(500), "last_day": "9999-12-31"})
    stays_healthy_during(compliance, "GET", "/breaches")
    stays_healthy_during(partner, "PUT", "/engagements/1/promise", {"waiting_days": 120})
    stays_healthy_during(partner, "DELETE", f"/waivers/{added['id']}")
