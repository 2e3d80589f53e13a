// Confirmed work can come to break a promise, through an acquisition, a change of market or an
// overrun. This lists such work, for partners and compliance staff to settle.
import json { Json }
import time { Date }
import server/db { Tx }
import server/http
import server/verbs { Verbs }
import ./access { Insider }
import ./availability { Booked, Member }
import ./facts
import ./fields { Day }
import ./promises { breaks, first_breach, first_breaks }
import ./turns { Turn }

pub fn add_routes(edit router: http.Router<Text>) { router.query("GET /breaches", list_breaches) }

pub data Party is Json { booking_id: Int, engagement_id: Int }

// From `day` on, the person's work on `broken_by` breaks the promise that came with `promised`.
pub data Breach is Json { person_id: Int, day: Date, promised: Party, broken_by: Party }

// There can be a breach for each pair of a person's bookings, so no reply lists more than this.
pub const max_listed = 100

pub spec fn Breach.names(self, person_id: Int, promised: Booked, broken_by: Booked) -> Bool {
  @person_id == person_id
    and @promised.booking_id == promised.booking_id
    and @promised.engagement_id == promised.engagement_id
    and @broken_by.booking_id == broken_by.booking_id
    and @broken_by.engagement_id == broken_by.engagement_id
}

pub fn Breach.new(person_id: Int, day: Int, promised: Booked, broken_by: Booked) -> Breach {
  claim result.names(person_id, promised, broken_by) and result.day.day_number() == day

  Breach {
    person_id,
    day: Date.from_day_number(day),
    promised: Party { booking_id: promised.booking_id, engagement_id: promised.engagement_id },
    broken_by: Party { booking_id: broken_by.booking_id, engagement_id: broken_by.engagement_id },
  }
}

// Breaches are listed in this order.
data Place { person_id: Int, promised_id: Int, broken_by_id: Int }
Place is Ordered

Place is Shown {
  fn text(self) -> Text { "{@person_id}.{@promised_id}.{@broken_by_id}" }
}

Place is FromText {
  misfit = "has to be the value of next from an earlier page"

  fn read(text: Str) -> Place? {
    [person, promised, broken_by] = text.split('.').list() else return none
    Place {
      person_id: try person.to_int(),
      promised_id: try promised.to_int(),
      broken_by_id: try broken_by.to_int(),
    }
  }
}

// Ids are numbered from 1.
const start = Place { person_id: 0, promised_id: 0, broken_by_id: 0 }

fn Breach.place(self) -> Place {
  Place {
    person_id: @person_id,
    promised_id: @promised.booking_id,
    broken_by_id: @broken_by.booking_id,
  }
}

// Whether some of the member's work does break this promise, first on the breach's day.
spec fn Breach.is_real(self, promised: Booked, member: Member, since: Int) -> Bool {
  any other in member.schedule {
    @names(member.person_id, promised, other)
      and first_breaks(member.person_id, other.work, promised.work, since, @day.day_number())
  }
}

// Work on one engagement is for one client, so it isn't compared.
spec fn is_broken_by(person_id: Int, promised: Booked, other: Booked, since: Int) -> Bool {
  other.engagement_id != promised.engagement_id and any day: Int {
    day >= since and breaks(person_id, other.work, promised.work, day)
  }
}

spec fn is_by_id(schedule: [Booked]) -> Bool {
  every at, booked in schedule {
    every earlier in 0..at { schedule[earlier].booking_id < booked.booking_id }
  }
}

spec fn are_in_order(breaches: [Breach]) -> Bool {
  every at, breach in breaches {
    every earlier in 0..at { breaches[earlier].place() < breach.place() }
  }
}

fn breaches_of(promised: Booked, member: Member, since: Int) -> List<Breach> {
  claim every breach in result { breach.is_real(promised, member, since) }
  claim every other in member.schedule {
    if is_broken_by(member.person_id, promised, other, since) {
      any breach in result { breach.names(member.person_id, promised, other) }
    }
  }

  claim if is_by_id(member.schedule) { are_in_order(result) }

  var found = List<Breach>()
  for at, other in member.schedule {
    invariant every breach in found {
      any done in 0..at {
        breach.broken_by.booking_id == member.schedule[done].booking_id
      }
    }

    if other.engagement_id == promised.engagement_id { continue }
    day = first_breach(member.person_id, other.work, promised.work, since) else continue
    found.push(Breach(member.person_id, day, promised, other))
  }

  found
}

// Returns as many of the member's breaches after this place as there's room for. They're in order,
// because a schedule is read in the order of its ids.
fn breaches_after(
  edit tx: Tx,
  edit turn: Turn,
  after: Place,
  member: Member,
  since: Int,
  room: Size,
) -> List<Breach> {
  claim if succeeds { result.size <= room } else { Turn.give_way_if_over failed _ }
  claim if succeeds {
    every breach in result {
      breach.place() > after
        and any promised in member.schedule { breach.is_real(promised, member, since) }
    }
  }

  // One is only left out if there's no room, and then it's still to come after those listed.
  claim if succeeds {
    every promised in member.schedule {
      every other in member.schedule {
        place = Place {
          person_id: member.person_id,
          promised_id: promised.booking_id,
          broken_by_id: other.booking_id,
        }

        if place > after and is_broken_by(member.person_id, promised, other, since) {
          (any breach in result { breach.names(member.person_id, promised, other) })
            or (result.size == room
              and (not is_by_id(member.schedule)
                or every breach in result { breach.place() < place }))
        }
      }
    }
  }

  var found = List<Breach>()
  for at, promised in member.schedule {
    invariant every breach in found {
      breach.person_id == member.person_id and any done in 0..at {
        breach.promised.booking_id == member.schedule[done].booking_id
      }
    }

    if (member.person_id, promised.booking_id) < (after.person_id, after.promised_id) { continue }
    found += breaches_of(promised, member, since).filter(breach => breach.place() > after)
    if found.size >= room { return found[..room] }
    turn.give_way_if_over(edit tx)
  }

  found
}

// `after` is the last page's `next`.
data Wanted is http.Query { since: Day? = none, after: Place? = none }

type BreachPage is Json { items: List<Breach>, next: Place? }
  claim @items.size <= max_listed

const people_per_read = 50

// How long a page goes on to further reads, and how long it goes on through one read's people. Each
// has its own clock, so that a slow read isn't thrown away. Both leave most of a request's 30 s for
// the read and the person that are under way.
const patience = 3s

fn ended_after(person_id: Int, take items: List<Breach>) -> BreachPage {
  proved require items.size <= max_listed

  BreachPage { items, next: Place { ..start, person_id: person_id + 1 } }
}

fn list_breaches(insider: Insider, edit tx: Tx, wanted: Wanted) -> BreachPage {
  (since, after) = (wanted.since else fields.today(), wanted.after else start)
  var items = List<Breach>(), first_id = after.person_id, turn = Turn()
  began = Clock.monotonic()
  loop {
    ids = tx.all<Int>(
      "select id from {insider.people()} where id >= {first_id} order by id limit {people_per_read}"
    )
    last_id = ids.last() else return BreachPage { items, next: none }
    members = facts.read_schedules(edit tx, ids, since)
    read_at = Clock.monotonic()
    for member in members {
      items += breaches_after(
        edit tx,
        edit turn,
        after,
        member,
        since.day_number(),
        max_listed - items.size,
      )
      if items.size == max_listed {
        return BreachPage { next: items[max_listed - 1].place(), items }
      }

      if Clock.monotonic() - read_at > patience { return ended_after(member.person_id, items) }
    }

    if Clock.monotonic() - began > patience { return ended_after(last_id, items) }
    first_id = last_id + 1
  }
}
