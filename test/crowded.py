#!/usr/bin/env python3
"""One person has so many bookings that no reply could hold every pair of them."""
import os
import subprocess
import sys

sys.dont_write_bytecode = True
from support.service import call, ok, running, token_for

# Acme and Bolt are airlines. Ann is booked 15,000 times for Acme, and as often for Corn, during the
# wait that Acme was promised. Bo is booked once for each. A scheduler could have made all of these.
FIRM = """
insert into market (name, name_key) values ('Air', 'air');
insert into company (name, name_key) values ('Acme', 'acme'), ('Bolt', 'bolt'), ('Corn', 'corn');
insert into presence values (1, '2000-01-01', '{1}'), (2, '2000-01-01', '{1}');
insert into person (name) values ('Ann'), ('Bo');
insert into engagement (client_id, title, first_day, last_day, waiting_days) values
  (1, 'Routes', current_date + 10, current_date + 12, 90),
  (3, 'Crops', current_date + 11, current_date + 11, null);
insert into booking (engagement_id, person_id, first_day, last_day, status)
  select id, case when n = 0 then 2 else 1 end, first_day, last_day, 'booked'
  from engagement, generate_series(0, 15000) n;
analyze engagement, booking
"""

port = int(os.environ["PORT"])

with running(port):
    subprocess.run(["psql", os.environ["DATABASE_URL"], "-q", "-c", FIRM], check=True)
    partner, compliance = token_for(port, "partner"), token_for(port, "compliance")

    ok(port, partner, "PUT", "/engagements/1/promise", {"waiting_days": 60})

    # Once Bolt owns Corn, each booking for Corn breaks each promise to Acme.
    ok(port, compliance, "PUT", "/companies/3/owners/2000-01-01", {"owner_id": 2})
    page = ok(port, compliance, "GET", "/breaches")
    assert len(page["items"]) == 100
    assert len(ok(port, compliance, "GET", f"/breaches?after={page['next']}")["items"]) == 100

    status, refusal = call(port, partner, "PUT", "/engagements/2/promise", {"waiting_days": 30})
    assert status == 409 and len(refusal["breaches"]) == 100, (status, refusal)
