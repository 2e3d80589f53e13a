# Reviews

## 2027-01-08, at 080e7d0
Two bugs were found. Neither lets a booking break a promise, or shows a scheduler another client.

### Bugs
**1. In a firm with many people, the list of breaches can't be read.**
- *Input:* Load `FIRM` from test/large.py with 15,000 people, by changing `generate_series(1, 2000)` and `% 2000` to 15000. It still has 200,000 bookings. Clear its breaches with `update engagement set rival_ids = array[client_id % 20000 + 30001]; analyze`. Put person 1 in one breach, and send `GET /breaches` as compliance staff.
- *Right answer:* 200 with that breach, in seconds. Nothing limits the number of people, and this list is the only way to learn that an acquisition has put work in breach.
- *What it did:* 504 after 30 s, three times out of three, with no items and no `next` to go on from. The same bookings take 8 s when 2,000 people have them. With 10,000 people, two of four searches got 504. With the ownership records deleted, the 15,000 take 4.5 s.

**2. Turkish names that differ only in case are saved as two companies, or two markets.** This is minor.
- *Input:* `POST /companies` with `Türk Hava Yolları`, and then with `TÜRK HAVA YOLLARI`. Likewise `POST /markets` with `Havacılık` and `HAVACILIK`.
- *Right answer:* 409 `name_taken` for the second. NOTES.md rules out names that differ only in case, and rivals that are split between two such markets wouldn't compete.
- *What it did:* 201 with a new id for each. `GET /companies?name=YOLLARI` finds only the one in capitals.

### Gaps for the owner to decide
Each follows from README.md or NOTES.md, and was tried. Days count from today, day 0. Acme and Bolt compete, and Acme's wait is 30 unless another is given.

1. **A partner's move can erase a wait that's owed** (NOTES.md's second question). Ann is booked for Acme on 0 to 1, and a partner moves that to 100 to 101. A scheduler can then book her for Bolt on 1 to 2. There's no warning, no breach and no trace of the old days.
2. **Work that's under way can't be given a new last day by a move.** For a booking on -2 to 5, even a partner gets 400 for -2 to 8 and for -2 to 2. They have to drop the worked days, and enter those separately. A scheduler can't lengthen 0 to 1 into 0 to 3 either (NOTES.md's first question).
3. **A late repeat of a booking brings its old days back.** After a move from 10 to 11 to 100 to 101, the first request, sent again without an `Idempotency-Key`, gets 201 with a second booking. Ann is then kept from Bolt until day 42.
4. **A move that lessens a breach is refused.** Once an acquisition has put work on 20 to 25 in breach, cutting it to 20 to 21 gets 409 `cooling_off`.

Earlier tickets accepted these, but they can still hurt a client:

5. Past work for a client with no markets record protects nobody, and a check of that person for another client gives no warning.
6. A late record of an overrun can make a breach that's wholly past. The reply doesn't mention it, and nor does `GET /breaches` without `since`. If one partner then withdraws the promise, nothing shows that it was broken.
7. If Bolt buys Acme on day 20 of a 90-day wait, Ann is free for Bolt that day. Bolt's scheduler gets day 20 as `free_from`, which points to Acme, and gives away the day of a sale that may not be public yet.

### What was tried, and held
All of it ran against the built program, on Postgres.
- 64 random histories of 250 steps, against a day-by-day model written for this review. They had owners, markets, scopes, waivers, checks, bookings, moves, cancellations, records of work, changes of promise and breaches. No reply differed.
- Nine races on two copies of the server, 60 times each: a move against a rival's booking, a rival's move, a move or a booking to the same days, a longer promise, a withdrawal, a cancellation and a record of work, and two halves of a loop of owners. Also 200 moves of one team at once.
- A kill during team bookings, then a restart and a repeat of each. No team was half saved, lost or doubled.
- The routes as a stranger, in each role and as another scheduler. A revoked token. Idempotency keys that were repeated, reused and shared between callers.
- The years 0, 1, 9999 and 10000, NULs and other odd names, nulls and unknown fields, bad cursors, and paging through 301 breaches.
- In the large test firm, 30 checks of 200 people at once, 30 bookings and 30 moves. A chain of 20,000 owners.

## 2027-01-08, at 10894ee
A second review, of what the one above left out. Two more bugs were found, both only at large sizes. Neither loses data, lets a booking break a promise, or shows a scheduler another client. The numbers go on from those above, which are still open.

### Bugs
**3. The promise of a large, long engagement can't be shortened or withdrawn.**
- *Input:* Load `FIRM` and `CONTRACTS` from test/large.py, leaving out `where last_day + waiting_days >= current_date`, so that old engagements have scopes too. Add an engagement for company 30001, with a wait of 30. Enter unbooked work on it for person 1 on day -3600, and for people 2 to 400 on day -5. Send `PUT /engagements/:id/promise` with `{"waiting_days": 29}`, or with `{"waiting_days": null}`.
- *Right answer:* 204. NOTES.md says that any partner may shorten or withdraw any promise at any time. The limit of 200 is on one team, and an engagement may have several.
- *What it did:* 500, "this needs more than a request's memory limit", on every try. The promise stayed as it was.
- *With 300 people,* it gets 204 in 2 s on an idle server. But while one caller booked three people at a time on another engagement, for days from 900 on, with pauses of 0.2 s, five tries of seven got 503 after over 20 s. With 200 people, every try succeeded.

**4. A check of one person times out if the only owner on record has very many subsidiaries.** This is minor, since few firms would have such records.
- *Input:* Start with three companies in one market, an engagement for company 1, and no bookings or owners. Run `insert into company (name, name_key) select n, n from generate_series(4, 25003) n; insert into ownership select n, '2000-01-01', 1 from generate_series(4, 25003) n; analyze company, ownership`. Check one person for that engagement.
- *Right answer:* 200, at once. A group of that size takes 0.2 s once three unrelated companies have other owners on record.
- *What it did:* 504 after 30 s, and booking that person took 23 s. With 5,000 subsidiaries a check takes 2 s, or 16 s if each has ten yearly records.

### Gaps for the owner to decide
Each follows from README.md or NOTES.md, and was tried. Days, Acme and Bolt are as above.

8. **A record of work can erase the wait of a booking that has just ended.** Ann's Acme booking on -2 to -1 is still `booked`. A partner records her preparation of day -40 on it, and gets 204 without `is_finished`. A scheduler can then book her for Bolt today, and no breach is listed.
9. **A markets record for a later day silently undoes one that's entered after it.** Bolt is in Hotels alone, and is on record as adding Food from day 10. Compliance then adds Airlines from today. The record for day 10 still lacks it, so Ann, whose wait for Acme ends on day 27, is free for Bolt from day 10. Nothing warns of the later record.
10. **A scheduler can pick out the other client from among their own.** Ann served Acme on an engagement that Sam can't see. Sam has others for Acme, Bolt and a third airline. His checks show her waiting for every airline but Acme.
11. **`closes_off` can miss a workshop that has no team yet.** Bolt's engagement leaves the list once anyone's day of preparation is entered as unbooked work. One whose client has no markets record isn't listed either, and there's no warning.
12. **Names that look the same can be saved as two markets,** such as `Air Freight` with a plain space and with a no-break space, as pasted text may have.
13. **An admin can act as an existing partner,** by replacing that partner's token. With it they saw every client and withdrew a promise.

Also, `GET /healthz` answers 200 while the database can't be reached and checks get 503. README.md doesn't say what it should answer then.

### What was tried, and held
All of it ran against the built program, on Postgres.
- Database connections cut at random, during 600 bookings of rival teams and 300 engagements that were retried with an `Idempotency-Key`. Nothing was half saved, lost or doubled. The server recovered from a full outage by itself.
- An upgrade from the build before scopes (aa97949), with three new copies starting at once. A check gave the same answer, and the old build then refused to start.
- Six races on two copies, 100 times each: two edits of an engagement's days, an edit and a change of promise, withdrawing two waivers that back each other up, a withdrawal and a longer promise, two new tokens, and two companies of one name.
- 29 odd bodies for `PATCH /engagements/:id`, paging through over 250 owner and market records from the years 1 to 9999, odd query strings, names and searches in other scripts, a subsidiary buying its owner, and servers in time zones far from UTC.
- 100 bookings at a time in a small firm and in the large one, bookings beside 16 searches for breaches, a scheduler's lists in the large firm, and groups in 2,000 markets.
- The example's calls in README.md, which print what it shows.
