# Cooling off between clients

An HTTP service on Postgres that keeps workshop leaders away from a recent client's competitors. Partners enter engagements, promises and waivers, compliance staff keep dated records of ownership and markets, and schedulers check and book teams. NOTES.md says who counts as a competitor, and has the other rules.

## Running it
Postgres 14 or later has to be installed. This builds the service, and runs it on a development database:

    export ADMIN_TOKEN=$(openssl rand -hex 16)
    stet build
    kit/bin/with-database tmp/main &

In production, create a database with the encoding UTF8, set `DATABASE_URL` and `ADMIN_TOKEN`, and run the program itself. It listens on `HOST` and `PORT` (127.0.0.1:8080), and `HOSTS` lists the names that it answers to. Any number of copies can share a database. A build from before scopes would ignore them, so stop those when you upgrade. They won't start on that database again.

Once it's ready, this sets up two airlines, books Ann for one, and tries to book her for the other. It needs curl and jq.

    api() { curl -s -X "$2" "127.0.0.1:8080$3" -H "Authorization: Bearer $1" ${4:+--json} ${4:+"$4"}; echo; }
    hire() {
      id=$(api $ADMIN_TOKEN POST /accounts "{\"name\": \"$1\", \"role\": \"$2\"}" | jq .id)
      api $ADMIN_TOKEN POST /accounts/$id/token | jq -r .token
    }
    SAM=$(hire Sam scheduler); PAT=$(hire Pat partner); CAM=$(hire Cam compliance)

    api $CAM POST /markets '{"name": "Airlines"}'
    api $CAM POST /companies '{"name": "Acme Air"}'
    api $CAM POST /companies '{"name": "Bolt Air"}'
    api $CAM PUT /companies/1/markets/2000-01-01 '{"market_ids": [1]}'
    api $CAM PUT /companies/2/markets/2000-01-01 '{"market_ids": [1]}'

    api $PAT POST /people '{"name": "Ann"}'
    api $PAT POST /engagements '{"client_id": 1, "title": "Routes", "waiting_days": 90,
      "first_day": "2040-03-05", "last_day": "2040-03-06"}'
    api $PAT POST /engagements '{"client_id": 2, "title": "Fares", "waiting_days": 30,
      "first_day": "2040-04-02", "last_day": "2040-04-03", "scheduler_id": 1}'

    TEAM='{"person_ids": [1], "first_day": "2040-03-05", "last_day": "2040-03-06"}'
    api $PAT POST /engagements/1/check "$TEAM"
    api $PAT POST /engagements/1/bookings "$TEAM"
    api $SAM POST /engagements/2/bookings '{"person_ids": [1], "first_day": "2040-04-02", "last_day": "2040-04-03"}'

The check finds Ann free, and shows that booking her closes off the second engagement. Sam is then refused, and isn't told for whom:

    {"can_book":true,"team":[{"person_id":1,"is_free":true,"free_from":"2040-03-05","obstacles":[]}],"closes_off":[{"engagement_id":2,"first_day":"2040-04-02","last_day":"2040-04-03","person_ids":[1]}],"warnings":[]}
    {"error":"That booking would break a promise.","code":"cooling_off","team":[{"person_id":1,"is_free":false,"free_from":"2040-06-05"}]}

## Routes
The roles are **a**dmin, **c**ompliance, **p**artner and **s**cheduler. A scheduler only reaches the engagements whose `scheduler_id` is theirs, and the bookings on those.

| Route | Who | Body, or what it does |
|-|-|-|
| `POST`, `GET /accounts` | a | `name`, `role` |
| `POST`, `DELETE /accounts/:id/token` | a | Replaces or revokes the account's bearer token |
| `POST /companies`, `POST /markets` | c | `name` |
| `PUT`, `DELETE /companies/:id/owners/:since` | c | `owner_id` from that day on, or null for independent |
| `PUT`, `DELETE /companies/:id/markets/:since` | c | All of its own `market_ids`, from that day until its next record. If that record lacks a market that this one adds, it's 409 `later_record`, with that record's `since` and those `market_ids`, ascending. Correct that record first, or send `is_temporary` as true |
| `GET /companies?name=`, `/markets`, `/companies/:id/owners`, `/companies/:id/markets` | c p | Lists them |
| `POST /people` | p | `name` of a workshop leader |
| `GET /schedulers` | p | Lists those whom an engagement can be handed to |
| `POST /engagements` | p | `client_id`, `title`, the expected `first_day` and `last_day`, `waiting_days` (null for no promise), and optionally `scope` and `scheduler_id` |
| `PATCH /engagements/:id` | p | Any of `title`, `first_day`, `last_day`, `scheduler_id`, `is_open` |
| `PUT /engagements/:id/promise` | p | `waiting_days`, and `scope` unless that's to stay as it is. It's 409 `cooling_off`, with the first 100 `breaches`, if confirmed work would newly break it |
| `POST /engagements/:id/waivers` | p | `person_id`, `company_id`, `first_day`, `last_day`, and `agreed_by`, the name of whoever consented. Excuses that work from this engagement's promise |
| `GET /engagements/:id/waivers` | c p | Lists them, each with `id` and `is_withdrawn` |
| `DELETE /waivers/:id` | p | Withdraws one, or gets the same 409 as a change of promise |
| `POST /engagements/:id/check` | c p s | `person_ids`, `first_day`, `last_day`. Says who is free, when the others will be and what would be closed off. It saves nothing |
| `POST /engagements/:id/bookings` | p s | The same body. Books the whole team, or is 409 `cooling_off`. For anyone who already has that very booking, the 201 lists it, and no copy is made |
| `POST /bookings/:id/move` | p s | The new `first_day` and `last_day`, which are judged as a new booking's would be. The 200 has the booking, with the same id. It's 409 `not_booked` if that's worked or canceled, and `already_booked` if it would copy another. Once its first day has come, a scheduler who changes its days gets 409 `begun`, even if they only add some. So does a partner who changes its first day, unless `release_begun_days` is true |
| `POST /bookings/:id/cancel` | p s | Cancels a booking before its first day |
| `PUT /bookings/:id/work` | p | The `first_day` and `last_day` actually worked. To make the last day of a `booked` or `worked` booking earlier, `is_finished` has to be true. Otherwise it's 409 `days_to_come` if that would release booked days from today on, or else `ends_early`. `DELETE` records that no work was done |
| `POST /engagements/:id/work` | p | `person_id`, `first_day`, `last_day` of past work that had no booking. It's saved once, however often it's sent |
| `GET /people`, `/engagements`, `/engagements/:id`, `/bookings?engagement_id=&person_id=` | c p s | Shows them |
| `GET /breaches?since=` | c p | Confirmed work that breaks a promise on or after that day, which is today by default, up to 100 to a page |

A `scope` is what the contract names, as in `{"market_ids": [1], "rival_ids": [2, 3]}`. The promise then covers the groups that are in those markets or include those companies, apart from the client's own. With a null scope, it covers whoever competes with the client. Both lists have to be sent, and one may be empty. Partners and compliance staff see `scope` on each engagement, and a scheduler gets no such field.

A check, a booking or a move is 409 `unclassified_client` until compliance staff have recorded the client's own markets, from the proposed first day or earlier. That doesn't cover everything: past work for a client whose group is in no market still protects nobody, unless its promise has a scope. Only a check of that client's own engagement warns of it, with `client_has_no_market`, and it does so whatever the scope.

A move releases the old days and their wait. So before a partner sends `release_begun_days`, they should enter any days that were worked as unbooked work.

A scheduler is never shown the other client, but is given exact days. So `free_from` can fall on the day of a publicly known sale, or on the day that a company leaves a market, from which they might guess who it is. Trying other days and clients can likewise show the effect of a waiver or a scope.

A list has `items`, and `next` if there may be more. Pass that as `?after=` for the following page. A long search for breaches ends its page early, after about three seconds, so a page may be short or even empty and still have a `next`. The search is only complete once a page has no `next`.

A write that's repeated with the same `Idempotency-Key` header is done once. `GET /healthz` needs no token.

## What's proved, and what's tested
A proof can't see what a SQL statement does. So these hold for whichever rows the database returned and whichever day was taken as today, and they stop short of the statements and the JSON. They cover the calls that return, and don't rule out a panic, which gets 500 and saves nothing.

**Who competes** (src/history.stet defines it, for one day at a time)
- On each day that the records were read for, two clients compete exactly when those records put them in different groups that share a market. That follows chains of owners of any length.
- Companies with one owner never compete. Two that are in one market do, whoever buys them, unless one owns the other or they have an owner in common.
- On those days, a scope covers a company exactly when that's outside the client's group, and its own group is in a listed market or includes a named rival.
- No scope covers a company that has the same owner as the client. A named rival stays covered whatever its markets and whoever buys it, unless it comes to share a group with the client.
- The search for a loop among a company's owners finds one exactly when the records that were read have one.

**Checks and bookings**
- What's judged is the people and days that were asked for, with the wait, the scope, the waivers and the client that were read for that engagement. Each person's schedule has all of the bookings that were read for them, and nobody else's.
- Of the waivers that were read, each excuses just its person's work for its company, on its days, from its engagement's promise. Wherever this page speaks of breaking a promise, that follows its scope and its waivers.
- The booking route saves a team only if none of them would break an earlier promise, or has confirmed work that would break the new one. Judging and saving are in one transaction.
- It gives a `cooling_off` refusal only if a promise would be broken, and then writes no booking. Any other error is for a closed engagement, a client with no markets record by the first day, days or people that aren't valid, or a read or a save that failed.
- No team is saved, and no check is answered, unless a markets record of the client's own was read that's dated on or before the first day.
- A check's `can_book` and `is_free` follow the same rule. A person's `free_from` is the first day, from the one proposed, on which work of the same length would break no promise.
- Partners and compliance staff are shown every obstacle and no false one, each with the right reason, booking and first day.
- Of the opportunities that were read, `closes_off` has just those that someone could take now and couldn't after the booking, with just those people. The warning is given exactly when the client's group is in no market on one of the days.
- The order in which two bookings are entered makes no difference, and longer work or a longer wait never frees anyone, with the same scope and waivers.
- In the `team` of a check or a refusal, what a scheduler is told about a person depends only on how long that person has to wait.
- Neither route that shows engagements gives a scheduler a `scope`.

**Later changes**
- Once a booking is found, canceling it is refused exactly when it has been worked, or is booked and its first day has come. Otherwise only its status is changed.
- A move is saved only if the booking is `booked`, that person could be booked on that engagement for the new days, and no other such booking was found for exactly those days. A scheduler's move never changes the days of a booking whose first day has come. Unless a partner sends `release_begun_days`, theirs drops no day that has come. Once a booking is found, nothing else stops a move, unless a read fails.
- A move changes only that one booking's days, and a refusal writes nothing. Its `cooling_off` has the `team` that a new booking would get.
- Apart from booking, moving and canceling, it takes a partner to change a booking.
- A record of actual work that ends after today is refused.
- Once a booking is found, a record of valid days on it is refused exactly when it would make the last day of a `booked` or `worked` booking earlier, and doesn't say that the work has ended. So without that, it shortens no wait and releases no day to come. If it's accepted, the booking is saved as worked, with the days that were sent.
- A markets record is saved only if it has `is_temporary`, or the next record that was read has every market that it adds. It gets `later_record` only if neither is so, and then writes nothing. No other route saves one. That the right two records are read, and that a valid one isn't refused for some other reason, is only tested.
- A change of promise is accepted only if it puts none of the work that was read newly in breach. That this is the whole team's work is only tested.
- A waiver is withdrawn only if, with just the others left, none of the work that was read for its person is newly in breach.
- Either of those is refused with a list of breaches only if there would be a new one, and then writes nothing. So that never happens to a wait that doesn't grow, if no scope is sent. That a valid request isn't refused for some other reason is only tested.
- The breaches that are found for such a refusal are real and new. If there are fewer than 100, none is missed, and each is listed with its first new day.
- The breaches that are found for a person are real and have their first day, and none between two engagements is missed. If a page fills, the rest of theirs come after its last one, provided that their bookings were read in order of id. That `GET /breaches` goes through everyone is only tested.
- No page or refused promise lists more than 100 breaches.
- Each test of a caller's role, such as "partners only", lets in just the roles that it names.

This is checked at run time, on every booking: the bookings that were found and those that the insert returns have the engagement and days that were judged, and between them have each person just once. If they don't, the request panics and is rolled back.

These are only tested:
- Reading the right records, bookings, scopes, waivers and opportunities, and handing the records of owners and markets to the rules unchanged.
- Saving the promise that was judged, withdrawing the right waiver, and refusing a loop of owners, or a scope or a waiver that isn't valid.
- Finding the booking, work or waiver that's already saved, when a request is sent again or a move would make a copy.
- The code and order of the refusals of a move or a record, and gathering breaches into pages and refusals, including pages that end early.
- Which names count as the same, including those that an older build saved.
- The rest of the SQL and the JSON. Random histories compare the whole server's replies and bookings with a plain day-by-day model. They check and book teams in each role that may, send bookings again, move them, add and remove records, edit and close engagements, change waits and scopes, add and withdraw waivers, cancel, and record work or that there was none.
- That requests which arrive at once can't break a promise together, or save a booking, past work or a waiver twice. This rests on serializable transactions, and test/race.py tries bookings, moves and withdrawals on two copies of the server.
- Signing in, which roles each route asks for, and which rows a scheduler reaches.
- That no route tells a scheduler who another client is. Their replies are compared between worlds that differ in the client, in whether it competes itself or through its group, in which purchase made it a competitor, and in how a scope is worded and who agreed to a waiver. How long a reply takes isn't compared.
- Speed, which test/large.py prints but sets no target for. With 50,000 companies, 2,000 people, 200,000 bookings and 3,000 opportunities, a check of 200 people takes about a second, or three if every engagement has the largest scope. Measured by hand, a search of such a firm that finds no breaches takes about five in all, or ten if it goes back ten years. If 15,000 people share those bookings, as in test/many_people.py, its pages take about half a minute in all.
- That a very full schedule doesn't hold up other callers. test/crowded.py gives one person 30,000 bookings. Listing breaches, lengthening or widening a promise and withdrawing a waiver compare every pair of a person's bookings, which takes five to seven seconds for that many. Measured by hand, it takes eleven for the largest scope, and nearly twenty if every pair needs a waiver. It can run out of time for more.

## Known faults at large sizes
These are bugs 3 and 4 in REVIEWS.md, which has their exact inputs. What it calls `FIRM` is in test/support/firms.py.
- **The promise of a large, long engagement can't be changed, even to shorten or withdraw it.** In test/large.py's firm, with the largest scope on every engagement, that gets 500 for an engagement that has had 400 people over ten years. With 300 people it works on an idle server, but mostly gets 503 beside a steady stream of bookings. With 200 it always worked.
- **A check times out if the only owner on record has very many subsidiaries.** With 25,000, a check of one person gets 504. With 5,000 it takes 2 seconds, or 16 if each has ten yearly records. Once three unrelated companies have other owners on record, even 25,000 take 0.2 seconds.
