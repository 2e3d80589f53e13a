#!/usr/bin/env python3
"""Two copies of the server book the same people for competitors, all at once."""
import datetime
import os
import sys
from concurrent.futures import ThreadPoolExecutor

sys.dont_write_bytecode = True
from support.service import call, ok, running, token_for

ports = [int(os.environ["PORT"]), int(os.environ["PORT"]) + 1]
day = str(datetime.date.today() + datetime.timedelta(days=30))
days = {"first_day": day, "last_day": day}

with running(ports[0]), running(ports[1]):
    port = ports[0]
    partner, compliance = token_for(port, "partner"), token_for(port, "compliance")
    market = ok(port, compliance, "POST", "/markets", {"name": "Air"})["id"]
    engagements = []
    for name in ["Acme", "Bolt", "Corn", "Dart"]:
        client = ok(port, compliance, "POST", "/companies", {"name": name})["id"]
        ok(port, compliance, "PUT", f"/companies/{client}/markets/2000-01-01", {"market_ids": [market]})
        new = {"client_id": client, "title": name, "waiting_days": 90, **days}
        engagements.append(ok(port, partner, "POST", "/engagements", new)["id"])
    people = [ok(port, partner, "POST", "/people", {"name": f"Leader {n}"})["id"] for n in range(25)]

    def book(person, at):
        path = f"/engagements/{engagements[at]}/bookings"
        return call(ports[at % 2], partner, "POST", path, {"person_ids": [person], **days})[0]

    with ThreadPoolExecutor(12) as pool:
        tries = [[pool.submit(book, person, at) for at in range(4)] for person in people]
    for each_persons in tries:
        statuses = sorted(attempt.result() for attempt in each_persons)
        assert statuses == [201, 409, 409, 409], statuses

    booked = ok(port, partner, "GET", "/bookings?limit=100")["items"]
    assert sorted(booking["person_id"] for booking in booked) == people
    assert ok(port, compliance, "GET", "/breaches")["items"] == []
