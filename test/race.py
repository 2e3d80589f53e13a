#!/usr/bin/env python3
"""Two copies of the server book the same people at once, for competitors, for one client, under a waiver and during a move."""
import datetime
import os
import sys
from concurrent.futures import ThreadPoolExecutor

sys.dont_write_bytecode = True
from support.service import call, ok, running, token_for

ports = [int(os.environ["PORT"]), int(os.environ["PORT"]) + 1]
day = str(datetime.date.today() + datetime.timedelta(days=30))
days = {"first_day": day, "last_day": day}

with running(ports[0]), running(ports[1]):
    port = ports[0]
    partner, compliance = token_for(port, "partner"), token_for(port, "compliance")
    market = ok(port, compliance, "POST", "/markets", {"name": "Air"})["id"]
    engagements = []
    for name in ["Acme", "Bolt", "Corn", "Dart"]:
        client = ok(port, compliance, "POST", "/companies", {"name": name})["id"]
        ok(port, compliance, "PUT", f"/companies/{client}/markets/2000-01-01", {"market_ids": [market]})
        new = {"client_id": client, "title": name, "waiting_days": 90, **days}
        engagements.append(ok(port, partner, "POST", "/engagements", new)["id"])
    people = [ok(port, partner, "POST", "/people", {"name": f"Leader {n}"})["id"] for n in range(25)]

    def book(person, at):
        path = f"/engagements/{engagements[at]}/bookings"
        return call(ports[at % 2], partner, "POST", path, {"person_ids": [person], **days})[0]

    with ThreadPoolExecutor(12) as pool:
        tries = [[pool.submit(book, person, at) for at in range(4)] for person in people]
    for each_persons in tries:
        statuses = sorted(attempt.result() for attempt in each_persons)
        assert statuses == [201, 409, 409, 409], statuses

    booked = ok(port, partner, "GET", "/bookings?limit=100")["items"]
    assert sorted(booking["person_id"] for booking in booked) == people
    assert ok(port, compliance, "GET", "/breaches")["items"] == []

    # Eight teams ask for the same days at once. They're identical in even rounds, and overlap in odd.
    def book_team(team, days, at):
        path = f"/engagements/{engagements[0]}/bookings"
        return ok(ports[at % 2], partner, "POST", path, {"person_ids": team, **days})["bookings"]

    replied = {}
    with ThreadPoolExecutor(8) as pool:
        for turn in range(10):
            later = str(datetime.date.today() + datetime.timedelta(days=500 + turn))
            teams = [people[at * (turn % 2):][:3] for at in range(8)]
            days = {"first_day": later, "last_day": later}
            for team, bookings in zip(teams, pool.map(book_team, teams, [days] * 8, range(8))):
                assert [booking["person_id"] for booking in bookings] == team
                for booking in bookings:
                    assert replied.setdefault((booking["person_id"], later), booking) == booking, booking

    saved = ok(port, partner, "GET", "/bookings?limit=100")["items"][len(booked):]
    assert saved == sorted(replied.values(), key=lambda booking: booking["id"])

    # A booking for Bolt relies on a waiver, which is withdrawn at the same moment.
    def withdraw_and_book(pool, person):
        waiver = {"person_id": person, "company_id": bolt, "agreed_by": "Gil", **days}
        path = "/waivers/%d" % ok(port, partner, "POST", f"/engagements/{engagements[0]}/waivers", waiver)["id"]
        withdrawal = pool.submit(call, ports[0], partner, "DELETE", path)
        booking = pool.submit(book, person, 1)
        return withdrawal.result()[0], booking.result()

    later = str(datetime.date.today() + datetime.timedelta(days=1000))
    days = {"first_day": later, "last_day": later}
    bolt = ok(port, partner, "GET", f"/engagements/{engagements[1]}")["client_id"]
    ok(port, partner, "PUT", f"/engagements/{engagements[1]}/promise", {"waiting_days": None})
    for_acme = book_team(people, days, 0)
    with ThreadPoolExecutor(2) as pool:
        for person in people:
            statuses = withdraw_and_book(pool, person)
            assert statuses in [(204, 409), (409, 201)], statuses
    assert ok(port, compliance, "GET", "/breaches")["items"] == []

    # A booking for Acme is moved to the day before one for Bolt, which arrives at the same moment.
    def move_and_book(pool, booking):
        path = f"/bookings/{booking['id']}/move"
        move = pool.submit(call, ports[0], partner, "POST", path, {"first_day": eve, "last_day": eve})
        rival = pool.submit(book, booking["person_id"], 1)
        return move.result()[0], rival.result()

    eve, later = (str(datetime.date.today() + datetime.timedelta(days=n)) for n in [1999, 2000])
    days = {"first_day": later, "last_day": later}
    with ThreadPoolExecutor(2) as pool:
        for booking in for_acme:
            statuses = move_and_book(pool, booking)
            assert statuses in [(200, 409), (409, 201)], statuses
    assert ok(port, compliance, "GET", "/breaches")["items"] == []
