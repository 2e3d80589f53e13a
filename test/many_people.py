#!/usr/bin/env python3
"""A firm has so many people that one request couldn't search them all for breaches."""
import os
import sys
import time

sys.dont_write_bytecode = True
from support.firms import large_firm
from support.service import all_breaches, run_sql, running, token_for

# Narrow scopes clear the firm's own breaches. Then its first and last people each serve two rivals.
TWO_BREACHES = """
update engagement set rival_ids = array[client_id % 20000 + 30001];
insert into engagement (client_id, title, first_day, last_day, waiting_days) values
  (30002, 'Rival', current_date + 1000, current_date + 1000, 30),
  (30202, 'Rival', current_date + 1001, current_date + 1001, null);
insert into booking (engagement_id, person_id, first_day, last_day, status)
  select id, unnest(array[1, 15000]), first_day, last_day, 'booked' from engagement where title = 'Rival';
analyze engagement, booking
"""

port = int(os.environ["PORT"])

with running(port):
    run_sql(large_firm(people=15000))
    run_sql(TWO_BREACHES)
    compliance = token_for(port, "compliance")

    began = time.monotonic()
    found = all_breaches(port, compliance)
    print(f"{time.monotonic() - began:6.2f} s  every page of breaches")
    assert [breach["person_id"] for breach in found] == [1, 15000], found
