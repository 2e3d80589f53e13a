// Confirmed work can come to break a promise, through an acquisition, a change of market or an
// overrun. This lists such work, for partners and compliance staff to settle.
import json { Json }
import time { Date }
import server/db { Tx }
import server/http
import server/verbs { Verbs }
import ./access { Insider }
import ./availability { Booked, Member }
import ./facts
import ./fields { Day }
import ./promises { breaks, first_breach, first_breaks }

pub fn add_routes(edit router: http.Router<Text>) { router.query("GET /breaches", list_breaches) }

pub data Party is Json { booking_id: Int, engagement_id: Int }

// From `day` on, the person's work on `broken_by` breaks the promise that came with `promised`.
pub data Breach is Json { person_id: Int, day: Date, promised: Party, broken_by: Party }

// There can be a breach for each pair of a person's bookings, so no reply lists more than this.
pub const max_listed = 100

pub spec fn Breach.names(self, person_id: Int, promised: Booked, broken_by: Booked) -> Bool {
  @person_id == person_id
    and @promised.booking_id == promised.booking_id
    and @promised.engagement_id == promised.engagement_id
    and @broken_by.booking_id == broken_by.booking_id
    and @broken_by.engagement_id == broken_by.engagement_id
}

pub fn Breach.new(person_id: Int, day: Int, promised: Booked, broken_by: Booked) -> Breach {
  claim result.names(person_id, promised, broken_by) and result.day.day_number() == day

  Breach {
    person_id,
    day: Date.from_day_number(day),
    promised: Party { booking_id: promised.booking_id, engagement_id: promised.engagement_id },
    broken_by: Party { booking_id: broken_by.booking_id, engagement_id: broken_by.engagement_id },
  }
}

fn breaches_of(member: Member, since: Int) -> List<Breach> {
  // Each one is real, and has its first day.
  claim every breach in result {
    any promised in member.schedule {
      any other in member.schedule {
        breach.names(member.person_id, promised, other)
          and first_breaks(other.work, promised.work, since, breach.day.day_number())
      }
    }
  }

  // None is left out. Work on one engagement is for one client, so it isn't compared.
  claim every promised in member.schedule {
    every other in member.schedule {
      every day: Int {
        if other.engagement_id != promised.engagement_id
            and day >= since
            and breaks(other.work, promised.work, day) {
          any breach in result {
            breach.names(member.person_id, promised, other) and breach.day.day_number() <= day
          }
        }
      }
    }
  }

  member.schedule.flat_map(promised => member.schedule.filter_map(other => {
    if other.engagement_id == promised.engagement_id { return none }
    Breach(member.person_id, try first_breach(other.work, promised.work, since), promised, other)
  }))
}

// `after` is the last page's `next`, which is a person's id.
data Wanted is http.Query { since: Day? = none, after: Int = 0 }

type BreachPage is Json { items: List<Breach>, next: Int? }
  claim @items.size <= max_listed

const people_per_read = 50

// A page ends between two people, so it may have more than `max_listed`. It's only empty if there
// are no more breaches.
fn list_breaches(insider: Insider, edit tx: Tx, wanted: Wanted) -> BreachPage {
  since = wanted.since else fields.today()
  var items = List<Breach>(), after = wanted.after
  loop {
    ids = tx.all<Int>(
      "select id from {insider.people()} where id > {after} order by id limit {people_per_read}"
    )
    after = ids.last() else return BreachPage { items, next: none }
    for member in facts.schedules(edit tx, ids, since) {
      items += breaches_of(member, since.day_number())
      if items.size >= max_listed { return BreachPage { items, next: member.person_id } }
    }
  }
}
