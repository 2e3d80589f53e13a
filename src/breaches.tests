import keys
import random
import server/scenarios
import ./firm { Airlines, Firm, ListedBreach, breaches_in, with_dates, with_server }

with scenarios
with Keys, keys.KeyChecks = firm.fake_keys()

test "an acquisition that puts a booking in breach is listed until that's settled" {
  with_server(() => {
    Airlines { staff, acme, bolt, corn, ann, .. } = Airlines()
    _ = staff.book_one(staff.add_engagement(acme, 90), ann, 0, 1)
    later = staff.book_one(staff.add_engagement(corn, none), ann, 31, 39)
    expect staff.compliance.get("/breaches").body == `{"items":[]}`

    expect staff.set_owner(bolt, 35, corn).status() == 204
    expect staff.compliance.get("/breaches").json_at("items") == with_dates(
      `[{"person_id":1,"day":"<day 35>","promised":{"booking_id":1,"engagement_id":1},`
        + `"broken_by":{"booking_id":2,"engagement_id":2}}]`
    )

    _ = staff.scheduler.post("/bookings/{later}/cancel", "")
    expect staff.partner.get("/breaches").int_at("items.size") == 0
  })
}

test "past breaches are listed when they're asked for" {
  with_server(() => {
    Airlines { staff, acme, bolt, ann, .. } = Airlines()
    _ = staff.add_work(staff.add_engagement(acme, 30), ann, -420, -420)
    expect staff.add_work(staff.add_engagement(bolt, none), ann, -405, -405).status() == 201
    expect staff.breaches().is_empty()
    expect staff.breaches(since: -405).map(breach => breach.day) == [-405]
    expect staff.breaches(since: -404).is_empty()
  })
}

test "pages of breaches miss nobody" {
  with_server(() => {
    Airlines { staff, acme, bolt, corn, .. } = Airlines()
    people = List.filled_by(120, at => at).map(at => staff.add_person("Leader {at}"))
    for (client, day) in [(acme, 31), (corn, 32)] {
      expect firm.book(staff.partner, staff.add_engagement(client, 90), people, day, day).status()
        == 201
    }

    _ = staff.set_owner(corn, 0, bolt)
    first = staff.compliance.get("/breaches")
    second = staff.compliance.get("/breaches?after={first.text_at("next")}")
    expect first.int_at("items.size") == 100 and second.int_at("items.size") == 20
    expect second.int_at("items.0.person_id") == people[100] and not second.body.contains("next")
  })
}

test "a page of breaches starts after a place, or at the beginning" {
  with_server(() => {
    staff = Firm()
    for (after, status) in [("", 200), ("1.2.3", 200), ("1", 400), ("1.2.x", 400)] {
      expect staff.compliance.get("/breaches?after={after}").status() == status
    }
  })
}

test "pages list each breach once, 100 at a time, however they're spread over people and bookings" {
  set_time_limit(120s)

  // The number of people, and how often each is booked for Acme and for Corn.
  (size, for_acme, for_corn) = each((1, 1, 105), (1, 105, 1), (1, 10, 10), (2, 11, 11), (9, 3, 7))
  with_server(() => {
    Airlines { staff, acme, bolt, corn, .. } = Airlines()
    people = List.filled_by(size, at => at).map(at => staff.add_person("Leader {at}"))
    promised = book_often(staff, staff.add_engagement(acme, 90), people, for_acme)
    later = staff.add_engagement(corn, none)
    breaking = book_often(staff, later, people, for_corn)
    _ = staff.set_owner(corn, 0, bolt)

    var expected = List<ListedBreach>()
    for (person, id) in promised.sorted() {
      expected += breaking
        .filter(other => other.0 == person)
        .map(other => ListedBreach { person, promised: id, broken_by: other.1, day: 31 })
    }

    // A full page always has a `next`, so the last one may be empty.
    expect staff.breach_pages()
      == List.filled_by(expected.size / 100 + 1, at => copy expected[at * 100..].first_items(100))

    // A promise to Corn would be broken by the same pairs, the other way round.
    reversed = expected
      .map(breach => ListedBreach {
        ..breach,
        promised: breach.broken_by,
        broken_by: breach.promised,
      })
      .sorted()
    expect breaches_in(staff.set_promise(later, 0), "breaches") == reversed[..100]
  })
}

test "however long the search takes, following next reaches each breach once, in order" {
  set_time_limit(120s)

  // Unless a page fills, either delay makes the whole search outlast a request.
  (delay, drawn) = (each(200ms, 1s), each(0, 3, 40))
  firm.with_saved_rows(
    ["insert into person (name) select n from generate_series(1, 1000) n"],
    () => {
      Airlines { staff, acme, bolt, .. } = Airlines()
      engagements = [staff.add_engagement(acme, 30), staff.add_engagement(bolt, 30)]

      // Those at either end of a read are the likeliest to be skipped or repeated.
      var rng = random.new(drawn), expected = List<ListedBreach>()
      people =
        List.filled_by(drawn, _ => max(1, rng.below(21) * people_per_read + rng.below(4) - 1))
      for person in Set.of(people) {
        ids = engagements.map(id => staff.add_work(id, person, 0, 0).int_at("id"))
        for (promised, broken_by) in [(ids[0], ids[1]), (ids[1], ids[0])] {
          expected.push(ListedBreach { person, promised, broken_by, day: 0 })
        }
      }

      scenarios.set_peer("sql", :slow(delay))
      expect staff.breaches() == expected.sorted()
    },
  )
}

// Returns the person and the id of each booking. They all begin on day 31, and end on different
// ones.
fn book_often(staff: Firm, engagement: Int, people: List<Int>, times: Int) -> List<(Int, Int)> {
  var booked = List<(Int, Int)>()
  for extra_days in 0..times {
    reply = firm.book(staff.scheduler, engagement, people, 31, 31 + extra_days)
    for at, person in people { booked.push((person, reply.int_at("bookings.{at}.id"))) }
  }

  booked
}
