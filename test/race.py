#!/usr/bin/env python3
"""Two copies of the server get requests at once that would together break a promise, or save a copy."""
import os
import sys
from concurrent.futures import ThreadPoolExecutor

sys.dont_write_bytecode = True
from support.service import all_breaches, call, ok, on_day, running, token_for

# The first copy also gets every request that isn't in a race.
PORT = int(os.environ["PORT"])
PORTS = [PORT, PORT + 1]


class Firm:
    """Has 25 people, and an engagement with a wait of 90 for each of four airlines."""

    def __init__(self):
        self.partner, self.compliance = token_for(PORT, "partner"), token_for(PORT, "compliance")
        market = ok(PORT, self.compliance, "POST", "/markets", {"name": "Air"})["id"]
        self.clients, self.engagements = {}, {}
        for name in ["Acme", "Bolt", "Corn", "Dart"]:
            client = ok(PORT, self.compliance, "POST", "/companies", {"name": name})["id"]
            ok(PORT, self.compliance, "PUT", f"/companies/{client}/markets/2000-01-01", {"market_ids": [market]})
            new = {"client_id": client, "title": name, "waiting_days": 90, **on_day(30)}
            self.clients[name] = client
            self.engagements[name] = ok(PORT, self.partner, "POST", "/engagements", new)["id"]
        self.people = [ok(PORT, self.partner, "POST", "/people", {"name": f"Leader {n}"})["id"] for n in range(25)]

    def book(self, port, client, team, day):
        """Returns the reply's status and its JSON."""
        path = f"/engagements/{self.engagements[client]}/bookings"
        return call(port, self.partner, "POST", path, {"person_ids": team, **on_day(day)})

    def must_book(self, port, client, team, day):
        status, reply = self.book(port, client, team, day)
        assert status == 201, (status, reply)
        return reply["bookings"]

    def bookings(self):
        return ok(PORT, self.partner, "GET", "/bookings?limit=100")["items"]


def race_competitors(firm, day):
    """Each person is booked for all four airlines at once."""
    with ThreadPoolExecutor(12) as pool:
        tries = [
            [pool.submit(firm.book, PORTS[at % 2], client, [person], day) for at, client in enumerate(firm.clients)]
            for person in firm.people
        ]
    for each_persons in tries:
        statuses = sorted(attempt.result()[0] for attempt in each_persons)
        assert statuses == [201, 409, 409, 409], statuses

    assert sorted(booking["person_id"] for booking in firm.bookings()) == firm.people
    assert all_breaches(PORT, firm.compliance) == []


def race_copies(firm, days):
    """Eight teams ask for each of these days at once. They're identical in even rounds, and overlap in odd."""
    already_saved, replied = len(firm.bookings()), {}
    with ThreadPoolExecutor(8) as pool:
        for turn, day in enumerate(days):
            teams = [firm.people[at * (turn % 2):][:3] for at in range(8)]
            tries = [pool.submit(firm.must_book, PORTS[at % 2], "Acme", team, day) for at, team in enumerate(teams)]
            for team, attempt in zip(teams, tries):
                bookings = attempt.result()
                assert [booking["person_id"] for booking in bookings] == team
                for booking in bookings:
                    assert replied.setdefault((booking["person_id"], day), booking) == booking, booking

    assert firm.bookings()[already_saved:] == sorted(replied.values(), key=lambda booking: booking["id"])


def race_withdrawals(firm, day):
    """A booking for Bolt, on a day that's promised to Acme, relies on a waiver that's withdrawn at that moment."""
    with ThreadPoolExecutor(2) as pool:
        for person in firm.people:
            waiver = {"person_id": person, "company_id": firm.clients["Bolt"], "agreed_by": "Gil", **on_day(day)}
            added = ok(PORT, firm.partner, "POST", f"/engagements/{firm.engagements['Acme']}/waivers", waiver)
            withdrawal = pool.submit(call, PORTS[0], firm.partner, "DELETE", f"/waivers/{added['id']}")
            rival = pool.submit(firm.book, PORTS[1], "Bolt", [person], day)
            statuses = withdrawal.result()[0], rival.result()[0]
            assert statuses in [(204, 409), (409, 201)], statuses

    assert all_breaches(PORT, firm.compliance) == []


def race_moves(firm, for_acme, day):
    """A booking for Acme is moved to the day before one for Bolt, which arrives at that moment."""
    with ThreadPoolExecutor(2) as pool:
        for booking in for_acme:
            path = f"/bookings/{booking['id']}/move"
            move = pool.submit(call, PORTS[0], firm.partner, "POST", path, on_day(day - 1))
            rival = pool.submit(firm.book, PORTS[1], "Bolt", [booking["person_id"]], day)
            statuses = move.result()[0], rival.result()[0]
            assert statuses in [(200, 409), (409, 201)], statuses

    assert all_breaches(PORT, firm.compliance) == []


def main():
    firm = Firm()
    race_competitors(firm, day=30)
    race_copies(firm, days=range(500, 510))

    # In the other two, only the promise to Acme is in the way.
    ok(PORT, firm.partner, "PUT", f"/engagements/{firm.engagements['Bolt']}/promise", {"waiting_days": None})
    for_acme = firm.must_book(PORT, "Acme", firm.people, day=1000)
    race_withdrawals(firm, day=1000)
    race_moves(firm, for_acme, day=2000)


with running(PORTS[0]), running(PORTS[1]):
    main()
