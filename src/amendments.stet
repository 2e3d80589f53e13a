// Partners change a promise after its engagement has been entered.
import error
import json { Json }
import time { Date }
import server/db { Tx }
import server/http
import server/verbs { Verbs }
import ./access { Partner }
import ./availability { Member }
import ./breaches { Breach }
import ./facts
import ./promises { WaitingDays, Work, first_new_breach }

pub fn add_routes(edit router: http.Router<Text>) {
  router.change("PUT /engagements/:id/promise", change_promise)
}

// A null withdraws the promise.
data NewPromise is Json { waiting_days: WaitingDays?? }
data Refusal is Json { error: Literal, code: Literal, breaches: List<Breach> }

fn new_breaches(member: Member, engagement_id: Int, waiting_days: WaitingDays?) -> List<Breach> {
  member.schedule.filter(booked => booked.engagement_id == engagement_id).flat_map(promised => {
    amended = Work { ..copy promised.work, waiting_days }
    member.schedule.filter_map(other => {
      Breach(
        member.person_id,
        try first_new_breach(other.work, promised.work, amended),
        promised,
        other,
      )
    })
  })
}

// Returns the confirmed work of everyone on the engagement, from when any of them began on it.
fn team_schedules(edit tx: Tx, partner: Partner, id: Int) -> List<Member> {
  rows = partner.bookings().where("engagement_id = {id} and status <> 'canceled'")
  since = tx.one<Date>("select first_day from {rows} order by first_day limit 1") else return []
  facts.schedules(
    edit tx,
    tx.all<Int>("select distinct person_id from {rows} order by person_id"),
    since,
  )
}

// As with a booking, a promise can't be made if confirmed work would break it.
fn change_promise(partner: Partner, edit tx: Tx, id: Int, new: NewPromise) -> http.Response {
  waiting_days = error.check_field("waiting_days", new.waiting_days, "is needed, but may be null")
  breaches =
    team_schedules(edit tx, partner, id).flat_map(member => new_breaches(member, id, waiting_days))
  if not breaches.is_empty() {
    refusal = Refusal {
      error: "Confirmed work would break that promise.",
      code: "cooling_off",
      breaches,
    }

    return http.json(409, json.encode(refusal))
  }

  tx.must_change("update {partner.engagements()} set waiting_days = {waiting_days} where id = {id}")
  http.empty(204)
}
