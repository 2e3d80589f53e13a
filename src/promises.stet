// What a promise forbids. Each function here is about one person's work.
import ./competition { Client, Scope, is_off_limits, off_limits_days }
import ./spans { Span, covers, earliest, without }

// A century is longer than any career.
pub type WaitingDays = Int where 0 <= it <= 36_500

// Days of work for a client, whether done, booked or only proposed.
pub data Work {
  days: Span,
  waiting_days: WaitingDays?,  // None if the client was promised nothing.
  client: Frozen<Client>,
  scope: Frozen<Scope>?,  // None if the promise is about whoever competes with the client.
} where days.first <= days.last

// A promise covers the work itself, and the wait that follows its last day.
pub spec fn is_promised(work: Work, day: Int) -> Bool {
  work.waiting_days is some(wait) and work.days.first <= day <= work.days.last + wait
}

// Whether doing `other` on this day breaks the promise that came with `promised`.
pub spec fn breaks(other: Work, promised: Work, day: Int) -> Bool {
  other.days.first <= day <= other.days.last
    and is_promised(promised, day)
    and is_off_limits(promised.client, promised.scope, other.client, day)
}

// Whether this is the first day, on or after `since`, on which `other` breaks that promise.
pub spec fn first_breaks(other: Work, promised: Work, since: Int, day: Int) -> Bool {
  day >= since
    and breaks(other, promised, day)
    and every earlier in since..day { not breaks(other, promised, earlier) }
}

// Whether one person can't do both, because either breaks the other's promise.
pub spec fn clash(one: Work, other: Work) -> Bool {
  any day: Int { breaks(one, other, day) or breaks(other, one, day) }
}

pub fn Work.promised_days(self) -> Span? {
  Span { first: @days.first, last: @days.last + try @waiting_days }
}

fn breach_days(other: Work, promised: Work, since: Int) -> List<Span> {
  claim every day: Int {
    covers(result, day) == (day >= since and breaks(other, promised, day))
  }

  claim every span in result { span.first <= span.last }

  exposed = Span { first: max(other.days.first, since), last: other.days.last }
  covered = promised.promised_days() else return []
  off_limits_days(promised.client, promised.scope, other.client, covered.overlap(exposed))
}

// Returns the first day, on or after `since`, on which `other` breaks the promise of `promised`.
pub fn first_breach(other: Work, promised: Work, since: Int) -> Int? {
  claim if result is some(day) { day >= since and breaks(other, promised, day) }
  claim every day: Int {
    if day >= since and breaks(other, promised, day) { result is some(first) and first <= day }
  }

  claim every day: Int { (result == day) == first_breaks(other, promised, since, day) }

  earliest(breach_days(other, promised, since))
}

pub fn clashes(one: Work, other: Work) -> Bool {
  claim result == clash(one, other)

  first_breach(one, other, one.days.first) is not none
    or first_breach(other, one, other.days.first) is not none
}

// Returns the first day, on or after `since`, on which `other` breaks the amended promise, and
// didn't break the current one.
pub fn first_new_breach(other: Work, current: Work, amended: Work, since: Int) -> Int? {
  claim if result is some(day) {
    breaks(other, amended, day) and not breaks(other, current, day)
  }

  claim every day: Int {
    if day >= since and breaks(other, amended, day) and not breaks(other, current, day) {
      result is some(first) and first <= day
    }
  }

  broken = breach_days(other, amended, since)
  if broken.is_empty() { return none }
  earliest(without(broken, breach_days(other, current, since)))
}
