import ./samples { ann, work }

fn schedule_of(works: [Work]) -> List<Booked> {
  List.filled_by(works.size, at => Booked { booking_id: at, engagement_id: at, work: works[at] })
}

test "an earlier promise holds a person until the day after its wait" {
  (proposed, schedule) = (work(2, 20, 22, none), schedule_of([work(1, 10, 12, 30)]))
  expect obstacles(ann, proposed, schedule)
    == [Obstacle { reason: :earlier_promise, booking_id: 0, engagement_id: 0, day: 20 }]
  expect shortest_delay(ann, proposed, schedule) == 43 - 20
}

test "work can't make a promise that a later booking would break" {
  schedule = schedule_of([work(1, 52, 55, none)])
  expect obstacles(ann, work(2, 20, 22, 30), schedule)
    == [Obstacle { reason: :own_promise, booking_id: 0, engagement_id: 0, day: 52 }]
  expect shortest_delay(ann, work(2, 20, 22, 30), schedule) == 56 - 20
  expect obstacles(ann, work(2, 20, 22, 29), schedule).is_empty()
  expect shortest_delay(ann, work(2, 20, 22, 29), schedule) == 0
}

test "a gap between bookings only counts if the work and its wait fit in it" {
  schedule = schedule_of([work(3, 60, 60, 5), work(1, 10, 12, 30)])
  expect shortest_delay(ann, work(2, 20, 22, 14), schedule) == 43 - 20
  expect shortest_delay(ann, work(2, 20, 22, 15), schedule) == 66 - 20
}

test "someone with no work is free" {
  expect obstacles(ann, work(2, 20, 22, 30), []).is_empty()
  expect shortest_delay(ann, work(2, 20, 22, 30), []) == 0
}

fn closes_off(proposed: Work, opportunity: Work, schedule: List<Booked>) -> Bool {
  proposal = Proposal { work: proposed, team: [Member { person_id: 1, schedule }] }
  proposal.closes_off(opportunity) == [1]
}

test "an opportunity is closed off by either promise, unless it was already out of reach" {
  expect closes_off(work(1, 20, 22, 30), work(2, 52, 52, none), [])
  expect not closes_off(work(1, 20, 22, 30), work(2, 53, 53, none), [])
  expect closes_off(work(1, 20, 22, none), work(2, 10, 10, 10), [])
  expect not closes_off(
    work(1, 20, 22, 30),
    work(2, 52, 52, none),
    schedule_of([work(3, 1, 1, 90)]),
  )
}
