# Notes

## Rules that must always hold
1. No booking or move breaks an earlier promise, or makes one that the person's confirmed work would break.
2. No change of promise or withdrawal of a waiver puts confirmed work newly in breach.
3. A wait runs from the person's last day of actual work, and only a partner can change that once the work has begun. Unless a partner says so, a record of work never shortens a wait or releases confirmed days to come, and a move never drops a day that has come.
4. A promise follows its client, and its client's competitors, through acquisitions and changes of market. If it has a scope, that says who the competitors are.
5. A waiver excuses only its person, for its company, on its days, from its engagement's promise.
6. Someone who is said to be free can be booked, and the day given for anyone else is the first on which they could start.
7. Nobody is booked for a client before compliance has recorded its markets.
8. A move changes only that booking's days, and only to ones that the person could be booked for.
9. Sending a booking again never adds a copy.
10. A market that compliance adds is never ended by the company's next record, already on file, unless they say that it's temporary.
11. A refusal never tells a scheduler who the other client is, and a scheduler is never shown a scope or a waiver.
12. Only partners change engagements, promises and actual work, and only compliance staff change ownership and markets.
13. A request that's refused changes nothing.
14. However many people there are, following `next` reaches every breach once, in order of person, promised booking and breaking booking.
15. Requests that arrive at once can't break any of these rules together.

## Other rules
README.md explains the words, and gives the rules that aren't here.

### Companies and markets
- A company has one owner at a time, and can never come to own itself. Before its first records, it's independent and in no market. Records may be dated in the past or the future.
- A markets record *adds* each market that the company's own records didn't yet put it in on that day, counting one that it replaces. Only the very next record has to have those too, and a 400 or a 404 comes before `later_record`. Dropping a market, deleting a record and recording an owner are never refused for a later record. `is_temporary` isn't saved.
- Two companies, or two markets, can't be given names that differ only in case or in spaces at the ends. There, and in the search for a company, i, I, ı and İ are one letter. Other accents count, and so do spaces inside a name and invisible characters. A name is shown as it was typed, and an older database may hold two that match.

### Promises and waivers
- Who competes is judged on each day of the later work. A promise with no scope therefore covers a market that the client enters during the wait, and stops covering one that the client has left or sold. So once a holding company sells its airline, such a promise no longer protects that airline.
- A scope is also judged on each day, and applies to its own promise alone. With a null wait, it forbids nothing.
- Each booking has its own wait. So someone is free between two bookings for one client once the first one's wait is over, and later work for that client under no promise doesn't restart it. A wait of 0 only forbids a competitor's work during the booking.
- Work is *newly* in breach exactly when it would break a booking's promise on a day, past or future, on which it doesn't now. Each breach in the refusal has the first such day. So a shorter wait can be refused if its scope is wider. Breaking a second booking's promise on the same day is a new breach, even on the same engagement.
- Any partner may shorten or withdraw any promise at any time. Its breaches then leave the list, even past ones, and the old terms aren't kept.
- A waiver doesn't excuse work for the rest of its company's group, or lift any other promise, even one to the same client or the one that comes with the excused work. Several waivers add up, so `free_from` may fall inside them, with later days barred again.
- A waiver's days may be past, its engagement closed, and its person not yet booked. It stands through any change of promise. Once it's withdrawn, it excuses no day, even a past one.
- A waiver that's sent again, with the same person, company and days as one that stands on that engagement, gets that one's id, and the first `agreed_by` is kept. A withdrawn one isn't revived.

### Checks and bookings
- A check or a booking starts today or later, and needn't keep to the engagement's expected days.
- A closed engagement takes no checks or bookings. Its bookings and its promise still stand.
- A markets record with an empty list is enough to lift `unclassified_client`, and a record of the client's owner or subsidiary isn't. That refusal comes after 400, 404 and `closed`, and before `cooling_off`. Deleting a markets record cancels nothing.
- "Free" is only about promises. A person may have any number of bookings, and they may overlap, since this isn't their calendar.
- `free_from` is null if it would be after the year 9999.
- A booking that's sent again is judged afresh. It only repeats a `booked` booking on that engagement with exactly those first and last days. Different days make a new booking, and so do the days of one that's canceled or worked. If the database holds copies, the reply lists the one with the lowest id.
- `closes_off` draws on *opportunities*, which are the open engagements whose last day isn't past, and that have no confirmed work. Each is judged on the expected days that it has left, for every proposed person, even one who isn't free. An opportunity never blocks a booking.
- A scheduler isn't shown which bookings are in a person's way, even on their own engagements. They see only the id and exact days of an opportunity, so one who once had that engagement can recognize it.

### Moves and actual work
- A booking's days only change by a move or a record of actual work, and the old days aren't kept.
- A move is judged even if its days stay the same. Once its body has been read, the refusals come in this order: 404, `not_booked`, `closed`, 400 for days that are past or out of order, `unclassified_client`, `cooling_off`, `already_booked` and `begun`.
- A move to the same days never gets `begun`, so a move to today can be sent again. `release_begun_days` lifts a partner's `begun`, and changes no other answer.
- Until actual work is recorded, the booked days stand in for it. An overrun only lengthens the wait once a partner records it.
- A record of actual work replaces all of a booking's days. It needs no `is_finished` to make the first day later, or on a canceled booking. A 400 or a 404 comes before `days_to_come` or `ends_early`.
- Unbooked work is saved once. If the person already has a `worked` booking on that engagement with exactly those days, the reply has the lowest such id.
- An acquisition, a change of market or a record of actual work is never refused for causing a breach, and cancels nothing. Nobody is alerted, so partners and compliance staff have to look in `GET /breaches`.

### Days, accounts and limits
- Days are calendar dates, both ends count, and today is the date in UTC.
- An account's role never changes.
- A team has up to 200 people, a scope up to 200 markets and 200 rivals, a wait up to 36,500 days, a name or a title up to 200 characters, and a body up to 64 KiB.
