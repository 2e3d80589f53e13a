# Notes

## Open questions
SPEC.md leaves these open. Each has the answer that the service gives today.

1. **Who is a competitor?** A company's *group* is its ultimate owner and all that this owns. Two companies compete on a day if they're in different groups, and both groups are in one market. So a conglomerate's markets count for every one of its companies, and sister companies never compete.
2. **On which day is that judged?** On each day of the later work. A promise therefore covers a market that the client enters during the wait, and stops covering one that the client has left or sold.
3. **What if nobody records the actual work?** The booked days stand in for it. An overrun only lengthens the wait once a partner records it.
4. **What if a new fact puts confirmed work in breach?** An acquisition, a change of market or a record of actual work is never refused for that, and cancels nothing. The breach is listed for partners and compliance staff to settle.
5. **What if a client has no market on record?** It has no competitors, so nothing is refused. A check warns of it.
6. **Is someone free between two bookings for one client?** Yes, once the first one's wait is over. Each booking has its own waiting period.

## Rules that must always hold
1. Nobody is booked to serve a competitor of a client while a promise to that client covers them.
2. Nobody is booked under a promise that their confirmed work would break, even if two bookings arrive at once.
3. A waiting period runs from the person's last day of actual work, and only a partner can change that once the work has begun.
4. A promise follows its client, and its client's competitors, through acquisitions and changes of market.
5. Someone who is said to be free can be booked, and the day given for anyone else is the first on which they could start.
6. A refusal never tells a scheduler who the other client is.
7. Only partners change engagements, promises and actual work, and only compliance staff change ownership and markets.
