# Reviews

## 2027-01-08, at 080e7d0
Two bugs were found. Neither lets a booking break a promise, or shows a scheduler another client.

### Bugs
**1. In a firm with many people, the list of breaches can't be read.**
- *Input:* Load `FIRM` from test/large.py with 15,000 people, by changing `generate_series(1, 2000)` and `% 2000` to 15000. It still has 200,000 bookings. Clear its breaches with `update engagement set rival_ids = array[client_id % 20000 + 30001]; analyze`. Put person 1 in one breach, and send `GET /breaches` as compliance staff.
- *Right answer:* 200 with that breach, in seconds. Nothing limits the number of people, and this list is the only way to learn that an acquisition has put work in breach.
- *What it did:* 504 after 30 s, three times out of three, with no items and no `next` to go on from. The same bookings take 8 s when 2,000 people have them. With 10,000 people, two of four searches got 504. With the ownership records deleted, the 15,000 take 4.5 s.

**2. Turkish names that differ only in case are saved as two companies, or two markets.** This is minor.
- *Input:* `POST /companies` with `Türk Hava Yolları`, and then with `TÜRK HAVA YOLLARI`. Likewise `POST /markets` with `Havacılık` and `HAVACILIK`.
- *Right answer:* 409 `name_taken` for the second. NOTES.md rules out names that differ only in case, and rivals that are split between two such markets wouldn't compete.
- *What it did:* 201 with a new id for each. `GET /companies?name=YOLLARI` finds only the one in capitals.

### Gaps for the owner to decide
Each follows from README.md or NOTES.md, and was tried. Days count from today, day 0. Acme and Bolt compete, and Acme's wait is 30 unless another is given.

1. **A partner's move can erase a wait that's owed** (NOTES.md's second question). Ann is booked for Acme on 0 to 1, and a partner moves that to 100 to 101. A scheduler can then book her for Bolt on 1 to 2. There's no warning, no breach and no trace of the old days.
2. **Work that's under way can't be given a new last day by a move.** For a booking on -2 to 5, even a partner gets 400 for -2 to 8 and for -2 to 2. They have to drop the worked days, and enter those separately. A scheduler can't lengthen 0 to 1 into 0 to 3 either (NOTES.md's first question).
3. **A late repeat of a booking brings its old days back.** After a move from 10 to 11 to 100 to 101, the first request, sent again without an `Idempotency-Key`, gets 201 with a second booking. Ann is then kept from Bolt until day 42.
4. **A move that lessens a breach is refused.** Once an acquisition has put work on 20 to 25 in breach, cutting it to 20 to 21 gets 409 `cooling_off`.

Earlier tickets accepted these, but they can still hurt a client:

5. Past work for a client with no markets record protects nobody, and a check of that person for another client gives no warning.
6. A late record of an overrun can make a breach that's wholly past. The reply doesn't mention it, and nor does `GET /breaches` without `since`. If one partner then withdraws the promise, nothing shows that it was broken.
7. If Bolt buys Acme on day 20 of a 90-day wait, Ann is free for Bolt that day. Bolt's scheduler gets day 20 as `free_from`, which points to Acme, and gives away the day of a sale that may not be public yet.

### What was tried, and held
All of it ran against the built program, on Postgres.
- 64 random histories of 250 steps, against a day-by-day model written for this review. They had owners, markets, scopes, waivers, checks, bookings, moves, cancellations, records of work, changes of promise and breaches. No reply differed.
- Nine races on two copies of the server, 60 times each: a move against a rival's booking, a rival's move, a move or a booking to the same days, a longer promise, a withdrawal, a cancellation and a record of work, and two halves of a loop of owners. Also 200 moves of one team at once.
- A kill during team bookings, then a restart and a repeat of each. No team was half saved, lost or doubled.
- The routes as a stranger, in each role and as another scheduler. A revoked token. Idempotency keys that were repeated, reused and shared between callers.
- The years 0, 1, 9999 and 10000, NULs and other odd names, nulls and unknown fields, bad cursors, and paging through 301 breaches.
- In the large test firm, 30 checks of 200 people at once, 30 bookings and 30 moves. A chain of 20,000 owners.
