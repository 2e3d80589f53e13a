// Plays random histories on the real server and on the plain model, and compares their answers.
import keys
import random { Rng }
import time { Date }
import server/scenarios
import ./firm { Firm, with_server }
import ./model { Books, Engagement, Job }

with scenarios
with Keys, keys.KeyChecks = firm.fake_keys()

// There are few of each, so that the steps run into one another.
const company_count = 6
const market_count = 3
const person_count = 2

// Day 0 is the day on which the scene starts.
fn date(day: Int) -> Text {
  "{Date { year: 2027, month: 3, day: 1 }.plus_days(day) else panic("it's near 2027")}"
}

type Play { staff: Firm, rng: Rng, books: Books = Books {}, today: Int = 0 }

fn Play.id_up_to(edit self, count: Int) -> Int { @rng.below(count) + 1 }

fn Play.wait(edit self) -> Int? {
  if @rng.below(5) == 0 { none } else { @rng.below(12) }
}

fn Play.job(edit self, earliest: Int, spread: Int) -> Job {
  first = earliest + @rng.below(spread)
  Job {
    engagement: @id_up_to(@books.engagements.size),
    person: @id_up_to(person_count),
    first,
    last: first + @rng.below(3),
  }
}

fn Play.set_markets(edit self, company: Int, day: Int) {
  ids = List.filled_by(@rng.below(3), _ => @id_up_to(market_count))
  expect @staff.set_markets(company, date(day), ids).status() == 204
  @books.records.markets[(company, day)] = ids
}

fn Play.set_owner(edit self, company: Int, day: Int) {
  owner: Int? = if @rng.below(3) == 0 { none } else { @id_up_to(company_count) }
  var changed = copy @books.records
  changed.owners[(company, day)] = owner
  expect @staff.set_owner(company, date(day), owner).status()
    == if changed.has_loop() { 409 } else { 204 }
  if not changed.has_loop() { @books.records = changed }
}

fn Play.add_engagement(edit self) {
  first = @today + @rng.below(20) - 2
  new = Engagement {
    client: @id_up_to(company_count),
    first,
    last: first + @rng.below(4),
    wait: @wait(),
  }

  _ = @staff.add_engagement(new.client, new.wait, date(new.first), date(new.last))
  @books.engagements.push(new)
}

fn Play.check_and_book(edit self) {
  job = @job(@today, 15)
  (first, last) = (date(job.first), date(job.last))
  report = firm.check(@staff.scheduler, job.engagement, [job.person], first, last)
  expect report.json_at("can_book") == "{@books.allows(job)}"
  expect report.text_at("team.0.free_from") == date(@books.free_from(job))
  closed = List.filled_by(
    report.int_at("closes_off.size"),
    at => report.int_at("closes_off.{at}.engagement_id"),
  )
  expect closed.sorted() == @books.closed_off(job, @today)

  status = firm.book(@staff.scheduler, job.engagement, [job.person], first, last).status()
  expect status == if @books.allows(job) { 201 } else { 409 }
  if status == 201 { @books.jobs.push(job) }
}

fn Play.add_past_work(edit self) {
  job = @job(@today - 8, 7)
  expect @staff.add_work(job.engagement, job.person, date(job.first), date(job.last)).status()
    == 201
  @books.jobs.push(job)
}

fn Play.record_work(edit self, id: Int) {
  Job { first, last, .. } = @job(@today - 4, 3)
  expect @staff.record_work(id, date(first), date(last)).status() == 204
  @books.jobs[id - 1] = Job { ..@books.jobs[id - 1], first, last, is_canceled: false }
}

fn Play.cancel(edit self, id: Int) {
  has_begun = @books.jobs[id - 1].first <= @today and not @books.jobs[id - 1].is_canceled
  expect @staff.scheduler.post("/bookings/{id}/cancel", "").status()
    == if has_begun { 409 } else { 204 }
  if not has_begun { @books.jobs[id - 1].is_canceled = true }
}

fn Play.change_promise(edit self) {
  (id, wait) = (@id_up_to(@books.engagements.size), @wait())
  var changed = copy @books
  changed.engagements[id - 1].wait = wait
  is_kept = Set.of(@books.breaches()).has_all(Set.of(changed.breaches()))
  expect @staff.set_promise(id, wait).status() == if is_kept { 204 } else { 409 }
  if is_kept { @books = changed }
}

fn Play.compare_breaches(self, since: Int) {
  listed = @staff.compliance.get("/breaches?since={date(since)}")
  found = List.filled_by(
    listed.int_at("items.size"),
    at => (
      listed.int_at("items.{at}.promised.booking_id"),
      listed.int_at("items.{at}.broken_by.booking_id"),
      listed.text_at("items.{at}.day"),
    ),
  )
  var expected = @books.breaches().filter(breach => breach.2 >= since)
  expected.dedup_by(breach => (breach.0, breach.1))
  expect found.sorted() == expected.map(breach => (breach.0, breach.1, date(breach.2)))
}

fn Play.step(edit self) {
  (company, day) = (@id_up_to(company_count), @today + @rng.below(20) - 6)
  match @rng.below(16) {
    0 => @set_markets(company, day)
    1..=3 => @set_owner(company, day)
    4 | 5 => @add_engagement()
    6 => @add_past_work()
    7 => @record_work(@id_up_to(@books.jobs.size))
    8 => @cancel(@id_up_to(@books.jobs.size))
    9 => @change_promise()
    10 => {
      firm.skip_days(3)
      @today += 3
    }
    else => @check_and_book()
  }
}

test "the server agrees with a model that looks at one day at a time" {
  set_time_limit(5m)
  seed = each(0..20)
  with_server(() => {
    var play = Play { staff: Firm(), rng: random.new(seed) }
    for id in 1..=market_count { _ = play.staff.add_market("Market {id}") }
    for id in 1..=person_count { _ = play.staff.add_person("Leader {id}") }
    for id in 1..=company_count {
      play.set_markets(play.staff.add_company("Company {id}"), -30)
    }

    for _ in 0..3 { play.set_owner(play.id_up_to(company_count), -30) }
    for _ in 0..4 { play.add_engagement() }
    play.add_past_work()

    for _ in 0..60 { play.step() }
    for since in -10..play.today + 15 { play.compare_breaches(since) }
  })
}
