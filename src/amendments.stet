// Partners change a promise after its engagement has been entered, or withdraw a waiver of it.
import error
import json { Json }
import sql
import time { Date }
import server/db { Db, Tx }
import server/http { NoContent }
import server/row_ids
import server/verbs { Verbs }
import ./access { Engagements, Partner }
import ./availability { Booked, Member }
import ./breaches { Breach, max_listed }
import ./competition { Scope, is_no_wider }
import ./facts { WaiverRow }
import ./outcomes { Outcome }
import ./promises { WaitingDays, WaivedDays, Work, breaks, first_new_breach, is_promised }
import ./scopes { ScopeIds }
import ./turns { Turn }

pub fn add_routes(edit router: http.Router<Text>) {
  router.change("PUT /engagements/:id/promise", change_promise)
  router.change("DELETE /waivers/:id", withdraw_waiver)
}

// A null wait withdraws the promise. A scope that's left out stays as it is.
data NewPromise is Json { waiting_days: WaitingDays??, scope: ScopeIds?? }

type BreachRefusal is Json { error: Literal, code: Literal, breaches: List<Breach> }
  claim @breaches.size <= max_listed

// Its fields are private, and the library has to see that they hold no text from a row.
BreachRefusal is row_ids.Searchable { may read }

// What a partner would change about an engagement's promise.
type Change =
  | wait(WaitingDays?)
  | wait_and_scope(WaitingDays?, Frozen<Scope>?)
  | waivers(Frozen<WaivedDays>)

fn Change.applied_to(self, work: Work) -> Work {
  match self {
    :wait(waiting_days) => Work { ..copy work, waiting_days }
    :wait_and_scope(waiting_days, scope) => Work { ..copy work, waiting_days, scope }
    :waivers(waived) => Work { ..copy work, waived }
  }
}

// Whether it could forbid more on a day that the promise already covers.
fn Change.may_widen(self, work: Work) -> Bool {
  match self {
    :wait(_) => false
    :wait_and_scope(_, scope) => not is_no_wider(scope, work.scope)
    :waivers(_) => true
  }
}

// Whether `other` would break the promise on this day after the change, and doesn't now.
spec fn newly_breaks(
  person_id: Int,
  other: Work,
  promised: Work,
  change: Change,
  day: Int,
) -> Bool {
  amended = match change {
    :wait(waiting_days) => Work { ..promised, waiting_days }
    :wait_and_scope(waiting_days, scope) => Work { ..promised, waiting_days, scope }
    :waivers(waived) => Work { ..promised, waived }
  }

  breaks(person_id, other, amended, day) and not breaks(person_id, other, promised, day)
}

// Whether the engagement could have this change without any of the member's work newly breaking it.
spec fn can_keep(member: Member, engagement_id: Int, change: Change) -> Bool {
  every promised in member.schedule {
    promised.engagement_id != engagement_id or every other in member.schedule {
      every day: Int {
        not newly_breaks(member.person_id, other.work, promised.work, change, day)
      }
    }
  }
}

// Whether this change would add that breach of one booking's promise.
spec fn is_new(breach: Breach, promised: Booked, member: Member, change: Change) -> Bool {
  any other in member.schedule {
    breach.names(member.person_id, promised, other)
      and newly_breaks(member.person_id, other.work, promised.work, change, breach.day.day_number())
  }
}

// Whether none of those that it would add is left out, or is dated after its first day.
spec fn has_all_new(listed: [Breach], promised: Booked, member: Member, change: Change) -> Bool {
  every other in member.schedule {
    every day: Int {
      if newly_breaks(member.person_id, other.work, promised.work, change, day) {
        any breach in listed {
          breach.names(member.person_id, promised, other) and breach.day.day_number() <= day
        }
      }
    }
  }
}

fn new_breaches_of(promised: Booked, member: Member, change: Change) -> List<Breach> {
  claim every breach in result { is_new(breach, promised, member, change) }
  claim has_all_new(result, promised, member, change)

  amended = change.applied_to(promised.work)

  // These are the only days on which it could forbid more.
  var at_risk = amended.promised_days() else return []
  if not change.may_widen(promised.work) and promised.work.promised_days() is some(covered) {
    at_risk.first = covered.last + 1
  }

  if at_risk.is_empty() { return [] }

  var found = List<Breach>()
  for other in member.schedule {
    day = first_new_breach(member.person_id, other.work, promised.work, amended, at_risk.first)
      else continue
    found.push(Breach(member.person_id, day, promised, other))
  }

  found
}

spec fn lengthens_or_widens(member: Member, engagement_id: Int, change: Change) -> Bool {
  any promised in member.schedule {
    work = promised.work
    promised.engagement_id == engagement_id and match change {
      :wait(none) | :wait_and_scope(none, _) => false
      :wait(some(wait)) => not is_promised(work, work.days.last + wait)
      :wait_and_scope(some(wait), scope) =>
        not is_promised(work, work.days.last + wait) or not is_no_wider(scope, work.scope)
      :waivers(_) => true
    }
  }
}

// Returns the first of the breaches that this change would add.
fn new_breaches(edit tx: Tx, team: [Member], engagement_id: Int, change: Change) -> List<Breach> {
  claim if succeeds {
    result.is_empty() == every member in team { can_keep(member, engagement_id, change) }
  }

  claim if succeeds { result.size <= max_listed } else { Turn.give_way_if_over failed _ }

  // Each one is real.
  claim if succeeds {
    every breach in result {
      any member in team {
        any promised in member.schedule {
          promised.engagement_id == engagement_id and is_new(breach, promised, member, change)
        }
      }
    }
  }

  // None is left out while there's room.
  claim if succeeds {
    result.size == max_listed or every member in team {
      every promised in member.schedule {
        promised.engagement_id != engagement_id or has_all_new(result, promised, member, change)
      }
    }
  }

  // Unless the promise grows, no work is compared, so a full schedule can't hold up the change.
  claim if succeeds {
    if every member in team { not lengthens_or_widens(member, engagement_id, change) } {
      result.is_empty() and competition.off_limits_days never called
    }
  }

  var found = List<Breach>(), turn = Turn()
  for member in team {
    for promised in member.schedule {
      if promised.engagement_id != engagement_id { continue }
      found += new_breaches_of(promised, member, change)
      if found.size >= max_listed { return found[..max_listed] }
      turn.give_way_if_over(edit tx)
    }
  }

  found
}

fn refusal(take breaches: List<Breach>) -> BreachRefusal {
  proved require breaches.size <= max_listed

  BreachRefusal { error: "Confirmed work would break that promise.", code: "cooling_off", breaches }
}

// An engagement's client, and everyone who has confirmed work on it.
data Staffing is sql.Row {
  client_id: Int,
  person_ids: List<Int>,
  first_day: Date?,  // The first day of that work, or none if there isn't any.
}

fn read_staffing(edit tx: Tx, partner: Partner, id: Int) -> Staffing {
  confirmed = partner.bookings().where("engagement_id = {id} and status <> 'canceled'")
  error.found(tx.one<Staffing>("""
    select client_id,
      array(select distinct person_id from {confirmed} order by person_id) as person_ids,
      (select min(booking.first_day) from {confirmed}) as first_day
    from {partner.engagements()} where id = {id}
    """))
}

// Follows the rivals of any scope that was sent through their groups, from this day on.
fn read_change(edit tx: Tx, waiting_days: WaitingDays?, scope: ScopeIds??, since: Date) -> Change {
  match scope {
    none => :wait(waiting_days)
    some(none) => :wait_and_scope(waiting_days, none)
    some(some(ids)) =>
      :wait_and_scope(waiting_days, facts.read_scopes_from_ids(edit tx, [ids], since)[0])
  }
}

// Without `new_scope`, the one that's saved stays.
fn save_promise(
  edit tx: Tx,
  partner: Partner,
  id: Int,
  waiting_days: WaitingDays?,
  new_scope: ScopeIds?,
) {
  var columns: sql.Assign<Engagements, sql.Everyone> = "waiting_days = {waiting_days}"
  if new_scope is some(ids) {
    columns.add("market_ids = {ids.market_ids}::bigint[], rival_ids = {ids.rival_ids}::bigint[]")
  }

  tx.must_change("update {partner.engagements()} set {columns} where id = {id}")
}

// Whether the change has the wait that was sent, and the scope if there was one.
spec fn is_asked_for(change: Change, new: NewPromise, since: Date) -> Bool {
  match change {
    :wait(wait) => new.waiting_days == some(wait) and new.scope is none
    :wait_and_scope(wait, none) => new.waiting_days == some(wait) and new.scope is some(none)
    :wait_and_scope(wait, some(scope)) => new.waiting_days == some(wait)
      and new.scope is some(some(ids))
      and any facts.read_scopes_from_ids(_, named, from) returned resolved {
        named == [ids] and from == since and resolved.size == 1 and identical(scope, resolved[0])
      }
    :waivers(_) => false
  }
}

// As with a booking, a promise can't be made if confirmed work would break it.
fn change_promise(
  partner: Partner,
  edit tx: Tx,
  id: Int,
  new: NewPromise,
) -> Outcome<NoContent, BreachRefusal> {
  claim if succeeds {
    any read_staffing(_, _, engagement_id) returned staffing {
      engagement_id == id
        and if staffing.first_day is some(since) {
          any facts.read_schedules(_, people, from) returned team {
            any read_change returned change {
              people == staffing.person_ids
                and from == since
                and is_asked_for(change, new, since)
                and if every member in team { can_keep(member, id, change) } {
                  result is :done(_) and Tx.must_change called
                } else {
                  result is :refused(_) and Tx.must_change never called
                }
            }
          }
        } else {
          result is :done(_) and Tx.must_change called
        }
    }
  }

  claim never uses Db.write except [Tx.must_change]

  waiting_days = error.check_field("waiting_days", new.waiting_days, "is needed, but may be null")
  staffing = read_staffing(edit tx, partner, id)
  new_scope = new.scope.map(sent => scopes.checked(edit tx, partner, staffing.client_id, sent))

  if staffing.first_day is some(since) {
    team = facts.read_schedules(edit tx, staffing.person_ids, since)
    change = read_change(edit tx, waiting_days, new.scope, since)
    breaches = new_breaches(edit tx, team, id, change)
    if not breaches.is_empty() { return :refused(refusal(breaches)) }
  }

  save_promise(edit tx, partner, id, waiting_days, new_scope)
  :done(())
}

data SavedWaiver is sql.Row { waiver: WaiverRow, is_withdrawn: Bool }

// It then excuses no day, so even past work can stand in the way.
fn withdraw_waiver(partner: Partner, edit tx: Tx, id: Int) -> Outcome<NoContent, BreachRefusal> {
  claim if succeeds {
    any Tx.find<SavedWaiver> returned some(saved) {
      if saved.is_withdrawn {
        result is :done(_) and Tx.must_change never called
      } else {
        any facts.read_schedules(_, people, since) returned team {
          any facts.read_waived_without(_, waiver) returned left {
            waiver == saved.waiver
              and people == [waiver.person_id]
              and since == waiver.first_day
              and if every member in team {
                can_keep(member, waiver.engagement_id, :waivers(left))
              } {
                result is :done(_) and Tx.must_change called
              } else {
                result is :refused(_) and Tx.must_change never called
              }
          }
        }
      }
    }
  }

  claim before Tx.find<SavedWaiver, sql.Writable<access.Waivers, sql.Everyone>, Int>(_, _, wanted) {
    wanted == id
  }

  claim never uses Db.write except [Tx.must_change]

  SavedWaiver { waiver, is_withdrawn } = error.found(tx.find<SavedWaiver>(partner.waivers(), id))
  if is_withdrawn { return :done(()) }

  members = facts.read_schedules(edit tx, [waiver.person_id], waiver.first_day)
  change = Change.waivers(facts.read_waived_without(edit tx, waiver))
  breaches = new_breaches(edit tx, members, waiver.engagement_id, change)
  if not breaches.is_empty() { return :refused(refusal(breaches)) }

  tx.must_change("update {partner.waivers()} set is_withdrawn = true where id = {id}")
  :done(())
}
