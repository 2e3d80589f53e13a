// Partners change a promise after its engagement has been entered.
import error
import json { Json }
import time { Date }
import server/db { Db, Tx }
import server/http
import server/verbs { Verbs }
import ./access { Partner }
import ./availability { Booked, Member }
import ./breaches { Breach, max_listed }
import ./facts
import ./promises { WaitingDays, Work, breaks, first_new_breach, is_promised }
import ./turns { Turn }

pub fn add_routes(edit router: http.Router<Text>) {
  router.change("PUT /engagements/:id/promise", change_promise)
}

// A null withdraws the promise.
data NewPromise is Json { waiting_days: WaitingDays?? }

type Refusal is Json { error: Literal, code: Literal, breaches: List<Breach> }
  claim @breaches.size <= max_listed

// Whether `other` would break the promise on this day with this wait, and doesn't with the current
// one.
spec fn newly_breaks(other: Work, promised: Work, waiting_days: WaitingDays?, day: Int) -> Bool {
  breaks(other, Work { ..promised, waiting_days }, day) and not breaks(other, promised, day)
}

// Whether the engagement could have this wait without any of the member's work newly breaking it.
spec fn can_keep(member: Member, engagement_id: Int, waiting_days: WaitingDays?) -> Bool {
  every promised in member.schedule {
    promised.engagement_id != engagement_id or every other in member.schedule {
      every day: Int {
        not newly_breaks(other.work, promised.work, waiting_days, day)
      }
    }
  }
}

// Whether this wait would add that breach of one booking's promise.
spec fn is_new(
  breach: Breach,
  promised: Booked,
  member: Member,
  waiting_days: WaitingDays?,
) -> Bool {
  any other in member.schedule {
    breach.names(member.person_id, promised, other)
      and newly_breaks(other.work, promised.work, waiting_days, breach.day.day_number())
  }
}

// Whether none of those that it would add is left out, or is dated after its first day.
spec fn has_all_new(
  listed: [Breach],
  promised: Booked,
  member: Member,
  waiting_days: WaitingDays?,
) -> Bool {
  every other in member.schedule {
    every day: Int {
      if newly_breaks(other.work, promised.work, waiting_days, day) {
        any breach in listed {
          breach.names(member.person_id, promised, other) and breach.day.day_number() <= day
        }
      }
    }
  }
}

fn new_breaches_of(promised: Booked, member: Member, waiting_days: WaitingDays?) -> List<Breach> {
  claim every breach in result { is_new(breach, promised, member, waiting_days) }
  claim has_all_new(result, promised, member, waiting_days)

  wait = waiting_days else return []
  if promised.work.waiting_days is some(current) and wait <= current { return [] }

  amended = Work { ..copy promised.work, waiting_days }
  var found = List<Breach>()
  for other in member.schedule {
    day = first_new_breach(other.work, promised.work, amended) else continue
    found.push(Breach(member.person_id, day, promised, other))
  }

  found
}

spec fn lengthens(member: Member, engagement_id: Int, waiting_days: WaitingDays?) -> Bool {
  waiting_days is some(wait) and any promised in member.schedule {
    promised.engagement_id == engagement_id
      and not is_promised(promised.work, promised.work.days.last + wait)
  }
}

// Returns the first of the breaches that this wait would add.
fn new_breaches(
  edit tx: Tx,
  team: [Member],
  engagement_id: Int,
  waiting_days: WaitingDays?,
) -> List<Breach> {
  claim if succeeds {
    result.is_empty() == every member in team { can_keep(member, engagement_id, waiting_days) }
  }

  claim if succeeds { result.size <= max_listed } else { Turn.give_way_if_over failed _ }

  // Each one is real.
  claim if succeeds {
    every breach in result {
      any member in team {
        any promised in member.schedule {
          promised.engagement_id == engagement_id and is_new(breach, promised, member, waiting_days)
        }
      }
    }
  }

  // None is left out while there's room.
  claim if succeeds {
    result.size == max_listed or every member in team {
      every promised in member.schedule {
        promised.engagement_id != engagement_id
          or has_all_new(result, promised, member, waiting_days)
      }
    }
  }

  // Unless the wait grows, no work is compared, so a full schedule can't hold up the change.
  claim if succeeds {
    if every member in team { not lengthens(member, engagement_id, waiting_days) } {
      result.is_empty() and promises.first_breach never called
    }
  }

  var found = List<Breach>(), turn = Turn()
  for member in team {
    for promised in member.schedule {
      if promised.engagement_id != engagement_id { continue }
      found += new_breaches_of(promised, member, waiting_days)
      if found.size >= max_listed { return found[..max_listed] }
      turn.give_way_if_over(edit tx)
    }
  }

  found
}

// Returns the confirmed work of everyone on the engagement, from when any of them began on it.
fn team_schedules(edit tx: Tx, partner: Partner, id: Int) -> List<Member> {
  rows = partner.bookings().where("engagement_id = {id} and status <> 'canceled'")
  since = tx.one<Date>("select first_day from {rows} order by first_day limit 1") else return []
  facts.schedules(
    edit tx,
    tx.all<Int>("select distinct person_id from {rows} order by person_id"),
    since,
  )
}

// As with a booking, a promise can't be made if confirmed work would break it.
fn change_promise(partner: Partner, edit tx: Tx, id: Int, new: NewPromise) -> http.Response {
  claim if succeeds {
    new.waiting_days is some(wait) and any team_schedules(_, _, engagement_id) returned team {
      engagement_id == id
        and if every member in team { can_keep(member, id, wait) } {
          result.status == 204 and Tx.must_change called
        } else {
          result.status == 409 and Tx.must_change never called
        }
    }
  }

  claim never uses Db.write except [Tx.must_change]

  waiting_days = error.check_field("waiting_days", new.waiting_days, "is needed, but may be null")
  members = team_schedules(edit tx, partner, id)
  breaches = new_breaches(edit tx, members, id, waiting_days)
  if not breaches.is_empty() {
    refusal = Refusal {
      error: "Confirmed work would break that promise.",
      code: "cooling_off",
      breaches,
    }

    return http.json(409, json.encode(refusal))
  }

  tx.must_change("update {partner.engagements()} set waiting_days = {waiting_days} where id = {id}")
  http.empty(204)
}
