# Cooling off between clients

A consulting firm tells its clients that the people who lead their strategy workshops won't serve a rival business soon afterward. This HTTP service, on Postgres, helps the firm keep its word. Given a proposed team, it says who is free, when the others will be, and which upcoming engagements that team could then no longer take.

## The words that it uses
- An **engagement** is a job for one client. A **booking** is one person's days on it, and is `booked`, `worked` or `canceled`. Any that isn't canceled is **confirmed work**.
- A company's **group** is its ultimate owner and everything that this owns. Another company is its **competitor** on any day when they're in different groups, and both groups are in one market, such as airlines.
- An engagement may carry a **promise** that its people won't work for the client's competitors. That holds during each booking, and for the **wait** after it, which is a number of days counted from the person's last day of work.
- A promise may have a **scope**, which lists markets and rival companies. The promise then covers the groups that are in those markets or include those rivals, in place of the usual competitors. It never covers the client's own group.
- A **waiver** is a client's consent for one person to work for one company on certain days, despite an engagement's promise.
- A **breach** is confirmed work that breaks a promise. A booking that would make one is refused, but an acquisition, a change of market or a record of actual work can still cause one.

Partners enter engagements, promises, waivers and actual work. Compliance staff keep dated records of each company's owner and markets. Schedulers check and book teams, and admins manage accounts.

## Booking a team
You need Stet, Postgres 14 or later, openssl, curl and jq. In this folder, start the service on a development database, and wait until it answers. The first build takes a minute or two.

    export ADMIN_TOKEN=$(openssl rand -hex 16)
    stet run &
    SERVER=$!
    until curl -sf 127.0.0.1:8080/healthz || ! kill -0 $SERVER; do sleep 1; done

In the same shell, make accounts for a scheduler, a partner and a member of the compliance staff.

    api() { curl -s -X "$2" "127.0.0.1:8080$3" -H "Authorization: Bearer $1" ${4:+--json} ${4:+"$4"}; echo; }
    add() { api "$1" POST "$2" "$3" | jq .id; }
    token() { api $ADMIN_TOKEN POST /accounts/$1/token | jq -r .token; }
    SAM_ID=$(add $ADMIN_TOKEN /accounts '{"name": "Sam", "role": "scheduler"}')
    PAT_ID=$(add $ADMIN_TOKEN /accounts '{"name": "Pat", "role": "partner"}')
    CAM_ID=$(add $ADMIN_TOKEN /accounts '{"name": "Cam", "role": "compliance"}')
    SAM=$(token $SAM_ID); PAT=$(token $PAT_ID); CAM=$(token $CAM_ID)

Cam records two airlines. A name can only be used once, so these get a random ending, which lets you run the example again.

    RUN=$(openssl rand -hex 4)
    AIR=$(add $CAM /markets '{"name": "Airlines '$RUN'"}')
    ACME=$(add $CAM /companies '{"name": "Acme '$RUN'"}')
    BOLT=$(add $CAM /companies '{"name": "Bolt '$RUN'"}')
    api $CAM PUT /companies/$ACME/markets/2000-01-01 '{"market_ids": ['$AIR']}'
    api $CAM PUT /companies/$BOLT/markets/2000-01-01 '{"market_ids": ['$AIR']}'

Pat enters a workshop leader, Ann, and an engagement for each airline. Acme is promised a wait of 90 days, and Bolt's engagement is handed to Sam.

    MARCH='"first_day": "2040-03-05", "last_day": "2040-03-06"'
    APRIL='"first_day": "2040-04-02", "last_day": "2040-04-03"'
    ANN=$(add $PAT /people '{"name": "Ann"}')
    ROUTES=$(add $PAT /engagements '{"client_id": '$ACME', "title": "Routes", "waiting_days": 90, '"$MARCH}")
    FARES=$(add $PAT /engagements '{"client_id": '$BOLT', "title": "Fares", "waiting_days": 30,
      "scheduler_id": '$SAM_ID', '"$APRIL}")

Pat checks Ann for Acme and books her. Sam then tries to book her for Bolt.

    api $PAT POST /engagements/$ROUTES/check '{"person_ids": ['$ANN'], '"$MARCH}"
    api $PAT POST /engagements/$ROUTES/bookings '{"person_ids": ['$ANN'], '"$MARCH}"
    api $SAM POST /engagements/$FARES/bookings '{"person_ids": ['$ANN'], '"$APRIL}"

The check finds Ann free, and shows that booking her closes off Bolt's engagement. Sam is refused, and is told when she'll be free, but not who the other client is. These replies appear among the server's log lines, with higher ids on a later run:

    {"can_book":true,"team":[{"person_id":1,"is_free":true,"free_from":"2040-03-05","obstacles":[]}],"closes_off":[{"engagement_id":2,"first_day":"2040-04-02","last_day":"2040-04-03","person_ids":[1]}],"warnings":[]}
    {"bookings":[{"id":1,"engagement_id":1,"person_id":1,"first_day":"2040-03-05","last_day":"2040-03-06","status":"booked"}]}
    {"error":"That booking would break a promise.","code":"cooling_off","team":[{"person_id":1,"is_free":false,"free_from":"2040-06-05"}]}

When you've finished, stop the service.

    kill $SERVER

## In production
Create a database with the encoding UTF8, set `DATABASE_URL` and `ADMIN_TOKEN`, and run the program that `stet release` writes to out/. It listens on `HOST` and `PORT`, which are 127.0.0.1 and 8080 by default, and `HOSTS` lists the names that it answers to. Any number of copies can share a database. A build from before scopes would ignore them, so stop those when you upgrade. They won't start on that database again.

`GET /healthz` needs no token. It doesn't look at the database, so it still answers 200 while that's down and other routes get 503.

## Routes
The roles are **a**dmin, **c**ompliance, **p**artner and **s**cheduler. A scheduler only reaches the engagements whose `scheduler_id` is theirs, and the bookings on those. In a body, *days* stands for `first_day` and `last_day`, and fields in brackets may be left out.

| Route | Who | What it does | Body |
|-|-|-|-|
| `POST /accounts` | a | Adds an account | `name`, `role` |
| `POST`, `DELETE /accounts/:id/token` | a | Replaces or revokes its bearer token | |
| `POST /companies`, `/markets` | c | Adds a company or a market | `name` |
| `PUT`, `DELETE /companies/:id/owners/:since` | c | Records its owner from that day | `owner_id`, or null for none |
| `PUT`, `DELETE /companies/:id/markets/:since` | c | Records its markets from that day | `market_ids`, [`is_temporary`] |
| `POST /people` | p | Adds a workshop leader | `name` |
| `POST /engagements` | p | Adds an engagement | `client_id`, `title`, expected *days*, `waiting_days`, [`scope`, `scheduler_id`] |
| `PATCH /engagements/:id` | p | Edits, closes or reopens it | [`title`, *days*, `scheduler_id`, `is_open`] |
| `PUT /engagements/:id/promise` | p | Changes its promise | `waiting_days`, [`scope`] |
| `POST /engagements/:id/waivers` | p | Adds a waiver | `person_id`, `company_id`, *days*, `agreed_by` |
| `DELETE /waivers/:id` | p | Withdraws a waiver | |
| `POST /engagements/:id/check` | c p s | Checks a team, and saves nothing | `person_ids`, *days* |
| `POST /engagements/:id/bookings` | p s | Books a team | `person_ids`, *days* |
| `POST /bookings/:id/move` | p s | Moves a booking | *days*, [`release_begun_days`] |
| `POST /bookings/:id/cancel` | p s | Cancels it, before its first day | |
| `PUT /bookings/:id/work` | p | Records the days actually worked | *days*, [`is_finished`] |
| `DELETE /bookings/:id/work` | p | Records that no work was done | |
| `POST /engagements/:id/work` | p | Records past, unbooked work | `person_id`, *days* |

| `GET` | Who | What it shows |
|-|-|-|
| `/accounts` | a | Accounts |
| `/schedulers` | p | Those whom an engagement can be handed to |
| `/companies?name=`, `/markets` | c p | Companies, by part of a name, and markets |
| `/companies/:id/owners`, `/companies/:id/markets` | c p | A company's dated records |
| `/people` | c p s | Workshop leaders |
| `/engagements`, `/engagements/:id` | c p s | Engagements, with no `scope` for a scheduler |
| `/engagements/:id/waivers` | c p | Waivers, each with `id` and `is_withdrawn` |
| `/bookings?engagement_id=&person_id=` | c p s | Bookings |
| `/breaches?since=` | c p | Breaches from that day on, or from today |

A list has `items`, and has `next` if there may be more. Pass that as `?after=` for the following page. A page has up to 100 breaches, but a long search ends it after about three seconds, so it may be short or even empty. The search is only complete once a page has no `next`.

A write that's repeated with the same `Idempotency-Key` header is done once. The sections below give the main refusals, and NOTES.md has the other rules.

### Checks and bookings
A check, a booking or a move gets 409 `unclassified_client` until compliance staff have recorded the client's own markets, from the proposed first day or earlier. A check warns with `client_has_no_market` if the client's group is in no market on one of the days, whatever the scope.

A booking takes the whole team, or gets 409 `cooling_off`. If someone already has that very booking, the 201 lists it, and no copy is made.

### Moves
The new days are judged as a new booking's would be, and the 200 has the booking, with the same id. A move gets 409 `not_booked` if the booking is worked or canceled, and `already_booked` if it would copy another.

Once the first day has come, a scheduler who changes the days gets 409 `begun`, even if they only add some. So does a partner who changes the first day, unless `release_begun_days` is true. A move releases the old days and their wait, so the partner should first enter any days that were worked as unbooked work.

### Actual work
To make the last day of a `booked` or `worked` booking earlier, send `is_finished` as true. Otherwise the record gets 409 `days_to_come` if it would release booked days from today on, or else `ends_early`.

### Promises and waivers
A null `waiting_days` means that there's no promise. A `scope` looks like `{"market_ids": [1], "rival_ids": [2, 3]}`, where both lists have to be sent, and one may be empty. A null scope covers the client's competitors, and a change of promise that leaves `scope` out keeps the saved one. A waiver's `agreed_by` is the name of whoever consented.

Changing a promise or withdrawing a waiver gets 409 `cooling_off`, with the first 100 `breaches`, if confirmed work would newly break the promise.

### Markets records
A record lists all of a company's own markets, from its day until the company's next record. If that next record lacks a market that this one adds, the reply is 409 `later_record`, with that record's `since` and those `market_ids`, ascending. Correct that record first, or send `is_temporary` as true.

## What to watch for
**A client can have less protection than you'd expect.**
- Past work for a client whose group is in no market protects nobody, unless its promise has a scope. That includes a client whose markets were never recorded, and a check of the same person for another client gives no warning.
- If a competitor buys the client, the client's leaders are free for that competitor from the day of the sale.
- A late record of an overrun can make a breach that's wholly past. The reply doesn't mention it, and nor does `GET /breaches` without an earlier `since`. If a partner then withdraws the promise, nothing shows that it was broken.
- Two markets can have names that look the same, such as `Air Freight` with a plain space and with the no-break space that pasted text may have. Companies that are split between them don't compete.
- `closes_off` can miss a workshop that has no team yet. An engagement leaves that list once anyone has confirmed work on it, even a day of preparation. One whose client has no markets record is usually missing too, with no warning.

**Moves have some awkward cases.**
- A move can't start in the past, so it can't just give a new last day to work that began before today. A partner has to move the booking to start today or later, and enter the worked days separately.
- A move that only lessens a breach is refused with `cooling_off`. It has to end that booking's breach altogether.
- If a booking request is sent again after a move, without its `Idempotency-Key`, it makes a second booking on the old days, with their wait.

**A client's identity can still get out.**
- A scheduler is given exact days. So `free_from` can fall on the day of a sale, or the day that a company leaves a market. That points to the other client, and can give away the day of a sale that isn't public yet.
- A scheduler with engagements for several competitors can check one person for each. The one that the person needn't wait for is the other client. Trying other days and clients can likewise show the effect of a waiver or a scope.
- An admin sees no clients, but can make an account in any role, or act as an existing partner by replacing that partner's token.

## What's proved, and what's only tested
`stet prove` proves the claims in the source, and `stet test --scripts` runs the tests.

### Proved
A proof can't see what a SQL statement does. So these hold for whichever rows the database returned and whichever day was taken as today, and they stop short of the statements and the JSON. They cover the calls that return, and don't rule out a panic, which gets 500 and saves nothing.

- **Who is covered.** On each day that the records were read for, competitors and scopes are exactly as defined above, through chains of owners of any length. A waiver excuses only its person, for its company, on its days, from its engagement's promise.
- **Bookings.** A team is saved only if the client's markets are on record, and nobody in it would break an earlier promise or has confirmed work that would break the new one. That's judged in the transaction that saves it. A `cooling_off` refusal is only given if a promise would be broken.
- **Checks.** A check follows the same rule. A person's `free_from` is the first day, from the one proposed, on which work of that length would break no promise. Of the unstaffed engagements that were read, `closes_off` has just those that someone in the team could take now and couldn't after the booking.
- **What each role is told.** Partners and compliance staff are shown every booking that's in a person's way, and no other. In the `team` of a check or a refusal, what a scheduler is told of a person depends only on how long they have to wait. Neither route that shows engagements gives a scheduler a scope.
- **Moves and cancellations.** A move changes only that booking's days, and only to ones that the person could be booked for. It drops no day that has come, unless a partner sends `release_begun_days`. Once work has begun, a scheduler can't change its days, and the route that cancels refuses it.
- **Actual work.** Only a partner records it, and it never ends after today. Without `is_finished`, a record of the days worked shortens no wait and releases no day to come.
- **Changed promises and withdrawn waivers.** Either is accepted only if it puts none of the work that was read newly in breach. It's refused with a list of breaches only if there would be a new one.
- **Records.** Without `is_temporary`, a markets record is saved only if the next record that was read has every market that it adds. The search for a loop among a company's owners finds one exactly when the records that were read have one.
- **Breaches.** Those that are found for one person are real and have their first day. None between two of their engagements is missed while the page has room.

### Checked on every booking
The rows that a booking request finds or saves have to have the engagement and days that were judged, and each person just once. If they don't, the request panics and is rolled back.

### Only tested
- **The SQL and the JSON.** Tests check that the right rows are read and handed to the rules, that what was judged is saved, and that a repeated request finds what's already there. Random histories compare the whole server with a plain day-by-day model, in src/model.tests.
- **Other refusals.** Tests check the codes, words and order of errors, which names count as the same, and the refusal of a bad scope, a bad waiver or a loop of owners. They also check that a valid change of promise, withdrawal or markets record isn't refused for some other reason.
- **Pages of breaches.** Tests check that following `next` goes through everyone, even when pages end early.
- **Requests that arrive at once.** Serializable transactions keep them from breaking a promise together, or saving something twice. test/race.py tries bookings, moves and withdrawals on two copies of the server.
- **Access.** Tests check signing in, which roles each route asks for, and which rows a scheduler reaches.
- **That no route names another client to a scheduler.** Tests compare a scheduler's replies between worlds that differ in that client, in why it competes, or in the wording of a scope or a waiver. They don't compare how long a reply takes.

## Speed
The scripts in test/ try large firms, but set no target for speed. These times are rough, and some were measured by hand.

- test/large.py has 50,000 companies, 2,000 people, 200,000 bookings and 3,000 unstaffed engagements. A check of 200 people takes about a second, or three if every engagement has the largest scope. A search that finds no breaches takes about five seconds in all, or ten if it goes back ten years.
- test/many_people.py shares those bookings among 15,000 people. Its pages of breaches take about half a minute in all.
- test/crowded.py gives one person 30,000 bookings, and tests that other callers aren't held up. Listing breaches, lengthening or widening a promise and withdrawing a waiver compare every pair of those, which takes five to seven seconds. It takes eleven for the largest scope, and nearly twenty if every pair needs a waiver. With more bookings, it can run out of time.

### Known faults at large sizes
**The promise of a large, long engagement can't be changed, even to shorten or withdraw it.** To reproduce that:
1. Run the SQL of `large_firm(people=2000)`, from test/support/firms.py. Then run `CONTRACTS`, from test/large.py, without its `where last_day + waiting_days >= current_date`, so that old engagements have scopes too.
2. Add an engagement for company 30001, with a wait of 30. Enter a day of unbooked work on it for person 1, 3,600 days ago, and for people 2 to 400, five days ago.
3. Send `PUT /engagements/:id/promise` with a `waiting_days` of 29 or null. It should get 204, but it passes a request's memory limit and gets 500.

With 300 people it works on an idle server, but mostly gets 503 beside a steady stream of bookings. With 200 it has always worked.

**A check times out if the only owner on record has very many subsidiaries.** To reproduce that:
1. Start with three companies in one market, a person, and an engagement for company 1.
2. Give that company 25,000 subsidiaries:

       insert into company (name, name_key) select n, n from generate_series(4, 25003) n;
       insert into ownership select n, '2000-01-01', 1 from generate_series(4, 25003) n;
       analyze company, ownership;

3. Check the person for the engagement. It should get 200 at once, but gets 504 after 30 seconds.

With 5,000 subsidiaries it takes 2 seconds, or 16 if each has ten yearly records. Once three unrelated companies have other owners on record, even 25,000 take 0.2 seconds.
