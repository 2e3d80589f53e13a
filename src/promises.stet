// What a promise forbids. Each function here is about one person's work.
import ./competition { Client, Scope, is_off_limits, off_limits_days }
import ./spans { Span, covers, earliest, without }

// A century is longer than any career.
pub type WaitingDays = Int where 0 <= it <= 36_500

// The days that one engagement's waivers excuse, by the ids of the person and the company.
pub type WaivedDays = Map<(Int, Int), List<Span>>

// Days of work for a client, whether done, booked or only proposed.
pub data Work {
  days: Span,
  waiting_days: WaitingDays?,  // None if the client was promised nothing.
  client: Frozen<Client>,
  scope: Frozen<Scope>?,  // None if the promise is about whoever competes with the client.
  waived: Frozen<WaivedDays>,
} where days.first <= days.last

// A promise covers the work itself, and the wait that follows its last day.
pub spec fn is_promised(work: Work, day: Int) -> Bool {
  work.waiting_days is some(wait) and work.days.first <= day <= work.days.last + wait
}

pub spec fn is_waived(waived: WaivedDays, person_id: Int, company_id: Int, day: Int) -> Bool {
  waived.has((person_id, company_id)) and covers(waived[(person_id, company_id)], day)
}

// Whether the promise would keep the person from the client of `other`, if it covered this day.
pub spec fn rules_out(person_id: Int, other: Work, promised: Work, day: Int) -> Bool {
  is_off_limits(promised.client, promised.scope, other.client, day)
    and not is_waived(promised.waived, person_id, other.client.id, day)
}

// Whether doing `other` on this day breaks the promise that came with `promised`.
pub spec fn breaks(person_id: Int, other: Work, promised: Work, day: Int) -> Bool {
  other.days.first <= day <= other.days.last
    and is_promised(promised, day)
    and rules_out(person_id, other, promised, day)
}

// Whether this is the first day, on or after `since`, on which `other` breaks that promise.
pub spec fn first_breaks(
  person_id: Int,
  other: Work,
  promised: Work,
  since: Int,
  day: Int,
) -> Bool {
  day >= since
    and breaks(person_id, other, promised, day)
    and every earlier in since..day { not breaks(person_id, other, promised, earlier) }
}

// Whether one person can't do both, because either breaks the other's promise.
pub spec fn clash(person_id: Int, one: Work, other: Work) -> Bool {
  any day: Int {
    breaks(person_id, one, other, day) or breaks(person_id, other, one, day)
  }
}

pub fn Work.promised_days(self) -> Span? {
  Span { first: @days.first, last: @days.last + try @waiting_days }
}

pub fn ruled_out_days(person_id: Int, other: Work, promised: Work, during: Span) -> List<Span> {
  claim every day: Int {
    covers(result, day) == (during.has(day) and rules_out(person_id, other, promised, day))
  }

  claim every span in result { span.first <= span.last }

  days = off_limits_days(promised.client, promised.scope, other.client, during)
  if days.is_empty() { return [] }
  waived = promised.waived.get((person_id, other.client.id)) else return days
  without(days, waived.filter(span => not span.overlap(during).is_empty()))
}

fn breach_days(person_id: Int, other: Work, promised: Work, since: Int) -> List<Span> {
  claim every day: Int {
    covers(result, day) == (day >= since and breaks(person_id, other, promised, day))
  }

  claim every span in result { span.first <= span.last }

  exposed = Span { first: max(other.days.first, since), last: other.days.last }
  covered = promised.promised_days() else return []
  during = covered.overlap(exposed)
  if during.is_empty() { [] } else { ruled_out_days(person_id, other, promised, during) }
}

// Returns the first day, on or after `since`, on which `other` breaks the promise of `promised`.
pub fn first_breach(person_id: Int, other: Work, promised: Work, since: Int) -> Int? {
  claim if result is some(day) { day >= since and breaks(person_id, other, promised, day) }
  claim every day: Int {
    if day >= since and breaks(person_id, other, promised, day) {
      result is some(first) and first <= day
    }
  }

  claim every day: Int {
    (result == day) == first_breaks(person_id, other, promised, since, day)
  }

  earliest(breach_days(person_id, other, promised, since))
}

pub fn clashes(person_id: Int, one: Work, other: Work) -> Bool {
  claim result == clash(person_id, one, other)

  first_breach(person_id, one, other, one.days.first) is not none
    or first_breach(person_id, other, one, other.days.first) is not none
}

// Returns the first day, on or after `since`, on which `other` breaks the amended promise, and
// didn't break the current one.
pub fn first_new_breach(
  person_id: Int,
  other: Work,
  current: Work,
  amended: Work,
  since: Int,
) -> Int? {
  claim if result is some(day) {
    breaks(person_id, other, amended, day) and not breaks(person_id, other, current, day)
  }

  claim every day: Int {
    if day >= since
        and breaks(person_id, other, amended, day)
        and not breaks(person_id, other, current, day) {
      result is some(first) and first <= day
    }
  }

  broken = breach_days(person_id, other, amended, since)
  if broken.is_empty() { return none }
  earliest(without(broken, breach_days(person_id, other, current, since)))
}

// Returns the days on which `other` would break the promise, for anyone who has no waiver.
pub fn days_to_waive(other: Work, promised: Work) -> List<Span> {
  claim every day: Int {
    covers(result, day)
      == (other.days.has(day)
        and is_promised(promised, day)
        and is_off_limits(promised.client, promised.scope, other.client, day))
  }

  claim every span in result { span.first <= span.last }

  covered = promised.promised_days() else return []
  off_limits_days(promised.client, promised.scope, other.client, covered.overlap(other.days))
}

pub fn Work.waives_all(self, person_id: Int, company_id: Int, days: [Span]) -> Bool {
  proved require every span in days { span.first <= span.last }
  claim result == every day: Int {
    not covers(days, day) or is_waived(@waived, person_id, company_id, day)
  }

  prove every span in days { covers(days, span.first) }
  waived = @waived.get((person_id, company_id)) else return days.is_empty()
  left = without(days, waived)
  prove every span in left { covers(left, span.first) }
  left.is_empty()
}
