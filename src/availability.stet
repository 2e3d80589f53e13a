// Whether a person is free for some work, and if they aren't, when they will be. A person's
// schedule is their confirmed work, both past and future.
import json { Json }
import ./promises {
  Work, breaks, clash, clashes, days_to_waive, first_breach, first_breaks, is_promised,
  ruled_out_days, rules_out,
}
import ./spans { Span, covers, first_gap }

pub data Booked { booking_id: Int, engagement_id: Int, work: Work }

pub data Member { person_id: Int, schedule: List<Booked> }

// The same work for each member of a team.
pub data Proposal { work: Work, team: List<Member> }

// Whose promise would be broken: that of the work in the schedule, or that of the proposed work.
pub type Reason = earlier_promise | own_promise
pub Reason is Json

pub data Obstacle { reason: Reason, booking_id: Int, engagement_id: Int, day: Int }

pub spec fn is_free(person_id: Int, proposed: Work, schedule: [Booked]) -> Bool {
  every booked in schedule { not clash(person_id, proposed, booked.work) }
}

// Whether the obstacle names this booking, a promise that would be broken, and the first day of
// that.
spec fn is_posed_by(person_id: Int, obstacle: Obstacle, proposed: Work, booked: Booked) -> Bool {
  obstacle.booking_id == booked.booking_id
    and obstacle.engagement_id == booked.engagement_id
    and match obstacle.reason {
      :earlier_promise =>
        first_breaks(person_id, proposed, booked.work, proposed.days.first, obstacle.day)
      :own_promise =>
        first_breaks(person_id, booked.work, proposed, booked.work.days.first, obstacle.day)
    }
}

// Returns what stops this work from being booked.
pub fn obstacles(person_id: Int, proposed: Work, schedule: [Booked]) -> List<Obstacle> {
  claim result.is_empty() == is_free(person_id, proposed, schedule)
  claim every obstacle: Obstacle {
    result.has(obstacle)
      == any booked in schedule { is_posed_by(person_id, obstacle, proposed, booked) }
  }

  var found = List<Obstacle>()
  for at, booked in schedule {
    invariant every obstacle: Obstacle {
      found.has(obstacle)
        == any done in schedule[..at] { is_posed_by(person_id, obstacle, proposed, done) }
    }

    Booked { booking_id, engagement_id, work } = booked
    if first_breach(person_id, proposed, work, proposed.days.first) is some(day) {
      found.push(Obstacle { reason: :earlier_promise, booking_id, engagement_id, day })
    }

    if first_breach(person_id, work, proposed, proposed.days.first) is some(day) {
      found.push(Obstacle { reason: :own_promise, booking_id, engagement_id, day })
    }
  }

  found
}

// Whether the two would clash if all of `proposed` were put off by this many days.
pub spec fn clash_after(person_id: Int, delay: Int, proposed: Work, other: Work) -> Bool {
  any day: Int {
    (proposed.days.first <= day - delay <= proposed.days.last
        and is_promised(other, day)
        and rules_out(person_id, proposed, other, day))
      or (other.days.first <= day <= other.days.last
        and is_promised(proposed, day - delay)
        and rules_out(person_id, other, proposed, day))
  }
}

// Returns the delays that would move part of `moving` onto a day of `fixed` when the terms of
// `promised` rule out the client of `other`.
fn delays_onto(
  person_id: Int,
  moving: Span,
  fixed: Span,
  other: Work,
  promised: Work,
) -> List<Span> {
  require moving.first <= moving.last
  claim every delay: Int {
    covers(result, delay) == any day: Int {
      rules_out(person_id, other, promised, day)
        and fixed.first <= day <= fixed.last
        and moving.first <= day - delay <= moving.last
    }
  }

  rivalry = ruled_out_days(person_id, other, promised, fixed)

  // The first day that's in both is the one that the claim asks for.
  prove every delay: Int {
    every days in rivalry {
      if days.first - moving.last <= delay <= days.last - moving.first {
        covers(rivalry, max(days.first, moving.first + delay))
      }
    }
  }

  rivalry.map(days => Span { first: days.first - moving.last, last: days.last - moving.first })
}

fn barred_delays(person_id: Int, proposed: Work, other: Work) -> List<Span> {
  claim every delay: Int {
    covers(result, delay) == clash_after(person_id, delay, proposed, other)
  }

  var barred = List<Span>()
  if other.promised_days() is some(promised) {
    barred += delays_onto(person_id, proposed.days, promised, proposed, other)
  }

  if proposed.promised_days() is some(promised) {
    barred += delays_onto(person_id, promised, other.days, other, proposed)
  }

  barred
}

// Returns the fewest days by which the work has to be put off before it can be booked. That may be
// past several bookings, if the work and its own wait don't fit between them.
pub fn shortest_delay(person_id: Int, proposed: Work, schedule: [Booked]) -> Int {
  claim result >= 0
    and every booked in schedule { not clash_after(person_id, result, proposed, booked.work) }
  claim every delay in 0..result {
    any booked in schedule { clash_after(person_id, delay, proposed, booked.work) }
  }

  var barred = List<Span>()
  for at, booked in schedule {
    invariant every delay: Int {
      covers(barred, delay)
        == any done in schedule[..at] { clash_after(person_id, delay, proposed, done.work) }
    }

    barred += barred_delays(person_id, proposed, booked.work)
  }

  first_gap(barred, 0)
}

// Nobody is told a day on which they'd then be refused, or is kept waiting when they needn't be.
pub proof fn the_day_given_is_the_first(
  person_id: Int,
  proposed: Work,
  later: Work,
  schedule: [Booked],
) {
  require identical(later, Work { ..proposed, days: later.days })
  require later.days.last - proposed.days.last == later.days.first - proposed.days.first

  spec delay = later.days.first - proposed.days.first
  claim if delay == shortest_delay(person_id, proposed, schedule) {
    obstacles(person_id, later, schedule).is_empty()
  }

  claim if 0 <= delay < shortest_delay(person_id, proposed, schedule) {
    not obstacles(person_id, later, schedule).is_empty()
  }
}

pub spec fn Proposal.is_allowed(self) -> Bool {
  every member in @team { is_free(member.person_id, @work, member.schedule) }
}

// Whether this member could take an opportunity now, and couldn't once the proposal is booked.
pub spec fn Proposal.costs(self, person_id: Int, opportunity: Work) -> Bool {
  clash(person_id, opportunity, @work) and any member in @team {
    member.person_id == person_id and is_free(person_id, opportunity, member.schedule)
  }
}

// Returns the members who would lose an opportunity.
pub fn Proposal.closes_off(self, opportunity: Work) -> List<Int> {
  claim every id: Int { result.has(id) == @costs(id, opportunity) }

  var person_ids = List<Int>()

  // These are the same for everyone, and slow to work out for a conglomerate.
  (ours, theirs) = (days_to_waive(opportunity, @work), days_to_waive(@work, opportunity))
  if ours.is_empty() and theirs.is_empty() { return person_ids }
  for member in @team {
    Member { person_id, schedule } = member
    is_excused = @work.waives_all(person_id, opportunity.client.id, ours)
      and opportunity.waives_all(person_id, @work.client.id, theirs)
    if not is_excused and not schedule.any(booked => clashes(person_id, opportunity, booked.work)) {
      person_ids.push(person_id)
    }
  }

  person_ids
}

// Which of two bookings is entered first makes no difference to whether both can stand.
pub proof fn order_of_entry_is_no_loophole(person_id: Int, one: Booked, other: Booked) {
  claim obstacles(person_id, one.work, [other]).is_empty()
    == obstacles(person_id, other.work, [one]).is_empty()
}

// A client never loses protection because the work ran longer, or because more was promised.
pub proof fn more_never_frees_anyone(person_id: Int, proposed: Work, less: Booked, more: Booked) {
  require identical(more.work.client, less.work.client)
    and identical(more.work.scope, less.work.scope)
    and identical(more.work.waived, less.work.waived)
  require more.work.days.first <= less.work.days.first
    and more.work.days.last >= less.work.days.last
  require (more.work.waiting_days else -1) >= (less.work.waiting_days else -1)
  claim obstacles(person_id, proposed, [less]).is_empty()
    or not obstacles(person_id, proposed, [more]).is_empty()
}
