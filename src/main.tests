// Plays random histories on the real server and on the plain model, and compares their answers.
import json
import keys
import random { Rng }
import server/scenarios { Reply, TestClient }
import ./firm { Firm, ListedBreach, breaches_in, conflict, date, day_at, with_server }
import ./model { Books, Engagement, Job, Records, Scope, Waiver }

with scenarios
with Keys, keys.KeyChecks = firm.fake_keys()

// There are few of each, so that the steps run into one another.
const company_count = 6
const market_count = 3
const person_count = 3

type Play { staff: Firm, rng: Rng, books: Books = Books {}, today: Int = 0 }

fn Play.id_up_to(edit self, count: Int) -> Int { @rng.below(count) + 1 }

// It's none for a field that's left out.
fn Play.flag(edit self) -> Bool? {
  if @rng.below(3) == 0 { none } else { @rng.below(2) == 0 }
}

fn Play.wait(edit self) -> Int? {
  if @rng.below(5) == 0 { none } else { @rng.below(12) }
}

fn Play.ids_up_to(edit self, count: Int) -> List<Int> {
  var ids = List.filled_by(count, at => at + 1)
  @rng.shuffle(edit ids)
  ids[..@rng.below(count)]
}

fn Play.scope(edit self, client: Int) -> Scope? {
  market_ids = @ids_up_to(market_count)
  rival_ids = @ids_up_to(company_count).filter(id => id != client)
  if @rng.below(2) == 0 or (market_ids.is_empty() and rival_ids.is_empty()) { return none }
  Scope { market_ids, rival_ids }
}

fn scope_json(scope: Scope?) -> Text {
  named = scope else return "null"
  firm.scope_of(named.market_ids, named.rival_ids)
}

fn Play.job(edit self, earliest: Int, spread: Int) -> Job {
  first = earliest + @rng.below(spread)
  Job {
    engagement: @id_up_to(@books.engagements.size),
    person: @id_up_to(person_count),
    first,
    last: first + @rng.below(3),
  }
}

fn Play.set_markets(edit self, company: Int, day: Int) {
  ids = List.filled_by(@rng.below(3), _ => @id_up_to(market_count))
  var changed = copy @books.records
  changed.markets[(company, day)] = ids
  is_temporary = @flag()
  reply = @staff.set_markets(company, day, ids, is_temporary)
  if is_temporary != true and @books.records.undoes(changed, company, day) is some((next, ended)) {
    expect conflict(reply) == "later_record"
    expect day_at(reply, "since") == next
    expect reply.json_at("market_ids") == json.encode(ended)
  } else {
    expect reply.status() == 204
    @books.records = changed
  }
}

fn Play.compare_markets(self, company: Int) {
  records = @books.records.markets.keys().filter(key => key.0 == company).sorted().map(key => {
    ids = Set.of(@books.records.markets[key]).keys().sorted()
    json.object().put("since", date(key.1)).put("market_ids", ids).finish()
  })

  expect @staff.partner.get("/companies/{company}/markets").json_at("items") == list(records)
}

fn Play.remove_markets(edit self) {
  (company, day) = @rng.choice(@books.records.markets.keys()) else return
  expect @staff.compliance.delete("/companies/{company}/markets/{date(day)}").status() == 204
  _ = @books.records.markets.swap_remove((company, day))
}

fn Play.keep_unless_looped(edit self, changed: Records, reply: Reply) {
  expect reply.status() == if changed.has_loop() { 409 } else { 204 }
  if not changed.has_loop() { @books.records = changed }
}

fn Play.set_owner(edit self, company: Int, day: Int) {
  owner: Int? = if @rng.below(3) == 0 { none } else { @id_up_to(company_count) }
  var changed = copy @books.records
  changed.owners[(company, day)] = owner
  @keep_unless_looped(changed, @staff.set_owner(company, day, owner))
}

fn Play.remove_owner(edit self) {
  (company, day) = @rng.choice(@books.records.owners.keys()) else return
  var changed = copy @books.records
  _ = changed.owners.swap_remove((company, day))
  @keep_unless_looped(changed, @staff.compliance.delete("/companies/{company}/owners/{date(day)}"))
}

fn Play.add_engagement(edit self) {
  (client, first) = (@id_up_to(company_count), @today + @rng.below(20) - 2)
  new = Engagement {
    client,
    first,
    last: first + @rng.below(4),
    wait: @wait(),
    scope: @scope(client),
  }

  _ = @staff.add_engagement(new.client, new.wait, new.first, new.last, scope_json(new.scope))
  @books.engagements.push(new)
}

// Moves an engagement's expected days, and may close or reopen it. Its bookings stay as they are.
fn Play.edit_engagement(edit self) {
  (id, first) = (@id_up_to(@books.engagements.size), @today + @rng.below(20) - 2)
  (last, is_open) = (first + @rng.below(4), @rng.below(2) == 0)
  body =
    json.object().put("first_day", date(first)).put("last_day", date(last)).put("is_open", is_open)
  expect @staff.partner.patch("/engagements/{id}", body.finish()).status() == 204
  @books.engagements[id - 1] = Engagement { ..@books.engagements[id - 1], first, last, is_open }
}

fn list(items: [Text]) -> Text { "[{items.join(",")}]" }

// What a check or a refusal should say of the person who would do this job.
fn Play.member_report(self, job: Job, is_insider: Bool) -> Text {
  report = json.object()
    .put("person_id", job.person)
    .put("is_free", @books.allows(job))
    .put("free_from", date(@books.free_from(job)))
  if not is_insider { return report.finish() }

  obstacles = @books.obstacles(job).map(((reason, id, day)) => {
    json.object()
      .put("reason", reason)
      .put("booking_id", id)
      .put("engagement_id", @books.jobs[id - 1].engagement)
      .put("day", date(day))
      .finish()
  })

  report.raw("obstacles", list(obstacles)).finish()
}

fn Play.closed_off(self, team: [Job]) -> List<Text> {
  @books.opportunities(team[0].person, @today).filter_map(chance => {
    losers = team.filter(job => @books.closes_off(job, Job { ..chance, person: job.person }))
    if losers.is_empty() { return none }
    json.object()
      .put("engagement_id", chance.engagement)
      .put("first_day", date(chance.first))
      .put("last_day", date(chance.last))
      .put("person_ids", losers.map(job => job.person))
      .finish()
  })
}

// These bookings, as the server should show them.
fn Play.bookings(self, ids: [Int]) -> Text {
  list(ids.map(id => {
    job = @books.jobs[id - 1]
    json.object()
      .put("id", id)
      .put("engagement_id", job.engagement)
      .put("person_id", job.person)
      .put("first_day", date(job.first))
      .put("last_day", date(job.last))
      .put("status", job.status.name)
      .finish()
  }))
}

// A job that was booked before, and may have been canceled since, or one that differs in one way.
fn Play.repeated_job(edit self) -> Job? {
  earlier = try @rng.choice(@books.jobs.filter(job => job.first >= @today))
  job = Job { ..earlier, status: :booked }
  match @rng.below(6) {
    0 => Job { ..job, first: job.last }
    1 => Job { ..job, last: job.last + 1 }
    2 => Job { ..job, engagement: @id_up_to(@books.engagements.size) }
    else => job
  }
}

// The same job for some of the people, in any order.
fn Play.team(edit self, job: Job) -> List<Job> {
  var people = List.filled_by(person_count, at => at + 1)
  @rng.shuffle(edit people)
  people[..@id_up_to(person_count)].map(person => Job { ..job, person })
}

fn Play.ask(self, route: Str, team: [Job], by: TestClient) -> Reply {
  body = firm.team(team.map(job => job.person), team[0].first, team[0].last)
  by.post("/engagements/{team[0].engagement}/{route}", body)
}

fn Play.check(edit self, team: [Job]) {
  caller = @rng.below(3)
  report = @ask("check", team, [@staff.scheduler, @staff.partner, @staff.compliance][caller])
  expect report.body
    == json.object()
      .put("can_book", team.all(job => @books.allows(job)))
      .raw("team", list(team.map(job => @member_report(job, is_insider: caller > 0))))
      .raw("closes_off", list(@closed_off(team)))
      .raw(
        "warnings",
        if @books.lacks_a_market(team[0]) { `["client_has_no_market"]` } else { "[]" },
      )
      .finish()
}

fn Play.expect_cooling_off(self, reply: Reply, team: [Job], is_insider: Bool) {
  expect reply.status() == 409
  expect reply.body
    == json.object()
      .put("error", "That booking would break a promise.")
      .put("code", "cooling_off")
      .raw("team", list(team.map(job => @member_report(job, is_insider))))
      .finish()
}

fn Play.book(edit self, team: [Job]) {
  is_insider = @rng.below(2) == 0
  reply = @ask("bookings", team, if is_insider { @staff.partner } else { @staff.scheduler })
  if team.all(job => @books.allows(job)) {
    ids = team.map(job => @books.book(job))
    expect reply.status() == 201 and reply.json_at("bookings") == @bookings(ids)
  } else {
    @expect_cooling_off(reply, team, is_insider)
  }
}

fn Play.expect_refusal(self, team: [Job], code: Str) {
  for route in ["check", "bookings"] {
    for caller in [@staff.partner, @staff.scheduler] {
      reply = @ask(route, team, caller)
      expect conflict(reply) == code
    }
  }
}

fn Play.waive(edit self, waiver: Waiver) {
  Waiver { engagement, person, company, first, last, is_withdrawn: _ } = waiver
  @books.waivers.push_unique(waiver)
  id = @staff.waive(engagement, person, company, first, last).int_at("id")
  expect @books.waivers.find(waiver) == id - 1
}

// Has an engagement excuse some of the days around a job.
fn Play.waive_around(edit self, engagement: Int, job: Job) {
  first = job.first + @rng.below(5) - 2
  company = @books.engagements[job.engagement - 1].client
  @waive(Waiver { engagement, person: job.person, company, first, last: first + @rng.below(5) })
}

// A waiver that's drawn blindly would seldom matter. These are between a job and others that it may
// clash with, in either direction.
fn Play.waive_for(edit self, job: Job) {
  in_the_way = @books.obstacles(job).map(obstacle => @books.jobs[obstacle.1 - 1])
  for other in in_the_way + @books.opportunities(job.person, @today) {
    if @rng.below(3) > 0 { @waive_around(other.engagement, job) }
    if @rng.below(3) > 0 { @waive_around(job.engagement, other) }
  }
}

fn Play.check_and_book(edit self, job: Job) {
  team = @team(job)
  if @rng.below(4) == 0 { @waive_for(team[0]) }
  if not @books.engagements[team[0].engagement - 1].is_open {
    @expect_refusal(team, "closed")
  } else if not @books.is_classified(team[0]) {
    @expect_refusal(team, "unclassified_client")
  } else {
    @check(team)
    @book(team)
  }
}

// The new days may be the job's own, or those of the person's other work on that engagement.
fn Play.move(edit self, id: Int) {
  job = @books.jobs[id - 1]
  fresh = @job(@today, 15)
  taken = @books.jobs.filter(other => {
    (other.engagement, other.person) == (job.engagement, job.person) and other.first >= @today
  })

  days = if @rng.below(2) == 0 { fresh } else { @rng.choice(taken) else fresh }
  moved = Job { ..job, first: days.first, last: days.last }
  if @rng.below(4) == 0 { @waive_for(moved) }

  is_partner = @rng.below(2) == 0
  by = if is_partner { @staff.partner } else { @staff.scheduler }
  releases = @flag()
  reply = firm.move(by, id, moved.first, moved.last, releases)
  if @books.move_refusal(id, moved, is_partner, releases == true, @today) is some(code) {
    expect conflict(reply) == code
    if code == "cooling_off" { @expect_cooling_off(reply, [moved], is_partner) }
  } else {
    @books.jobs[id - 1] = moved
    expect reply.status() == 200 and "[{reply.body}]" == @bookings([id])
  }
}

// It may repeat days that were worked, only booked, or canceled.
fn Play.add_past_work(edit self) {
  fresh = @job(@today - 8, 7)
  earlier = @rng.choice(@books.jobs.filter(job => job.last <= @today)) else fresh
  for days in [fresh, earlier] {
    job = Job { ..days, status: :worked }
    reply = @staff.add_work(job.engagement, job.person, job.first, job.last)
    id = @books.book(job)
    expect reply.status() == 201 and reply.int_at("id") == id
  }
}

fn Play.record_work(edit self, id: Int) {
  Job { first, last, .. } = @job(@today - 4, 3)
  recorded = Job { ..@books.jobs[id - 1], first, last, status: :worked }
  is_finished = @flag()
  reply = @staff.record_work(id, first, last, is_finished)
  if is_finished != true and @books.jobs[id - 1].loses_a_day_to(recorded, @today) {
    expect conflict(reply) == "days_to_come"
  } else if is_finished != true and @books.jobs[id - 1].ends_after(recorded) {
    expect conflict(reply) == "ends_early"
  } else {
    expect reply.status() == 204
    @books.jobs[id - 1] = recorded
  }
}

fn Play.record_no_work(edit self, id: Int) {
  expect @staff.partner.delete("/bookings/{id}/work").status() == 204
  @books.jobs[id - 1].status = :canceled
}

fn Play.cancel(edit self, id: Int) {
  has_begun = @books.jobs[id - 1].first <= @today and @books.jobs[id - 1].status != :canceled
  by = if @rng.below(2) == 0 { @staff.partner } else { @staff.scheduler }
  expect by.post("/bookings/{id}/cancel", "").status() == if has_begun { 409 } else { 204 }
  if not has_begun { @books.jobs[id - 1].status = :canceled }
}

// Keeps the first day for each pair of jobs.
fn Play.first_days(self, take breaches: List<(Int, Int, Int)>) -> List<ListedBreach> {
  breaches.dedup_by(breach => (breach.0, breach.1))
  listed = breaches.map(((promised, broken_by, day)) => {
    ListedBreach { person: @books.jobs[promised - 1].person, promised, broken_by, day }
  })

  listed.sorted()
}

fn Play.keep_unless_breached(edit self, changed: Books, reply: Reply) {
  current = Set.of(@books.breaches())
  added = @first_days(changed.breaches().filter(breach => not current.has(breach)))
  if added.is_empty() {
    expect reply.status() == 204
    @books = changed
  } else {
    expect conflict(reply) == "cooling_off" and breaches_in(reply, "breaches").sorted() == added
  }
}

fn Play.change_promise(edit self) {
  (id, wait) = (@id_up_to(@books.engagements.size), @wait())
  var changed = copy @books
  changed.engagements[id - 1].wait = wait
  if @rng.below(3) == 0 {
    return @keep_unless_breached(changed, @staff.set_promise(id, wait))
  }

  scope = @scope(changed.engagements[id - 1].client)
  changed.engagements[id - 1].scope = scope
  @keep_unless_breached(changed, @staff.set_promise(id, wait, scope_json(scope)))
}

// Withdraws a few waivers, some perhaps for the second time, and sends some of them again.
fn Play.withdraw_waivers(edit self) {
  for _ in 0..min(@books.waivers.size, 3) {
    id = @id_up_to(@books.waivers.size)
    var changed = copy @books
    changed.waivers[id - 1].is_withdrawn = true
    @keep_unless_breached(changed, @staff.withdraw(id))
    if @rng.below(3) == 0 {
      @waive(Waiver { ..changed.waivers[id - 1], is_withdrawn: false })
    }
  }
}

fn Play.compare_breaches(self, since: Int) {
  expect @staff.breaches(since)
    == @first_days(@books.breaches().filter(breach => breach.2 >= since))
}

fn Play.step(edit self) {
  (company, day) = (@id_up_to(company_count), @today + @rng.below(20) - 6)
  match @rng.below(38) {
    0 | 1 => @set_markets(company, day)
    2 => @remove_markets()
    3..=5 => @set_owner(company, day)
    6 => @remove_owner()
    7..=9 => @add_engagement()
    10 => @edit_engagement()
    11 => @add_past_work()
    12 => @record_work(@id_up_to(@books.jobs.size))
    13 => @record_no_work(@id_up_to(@books.jobs.size))
    14 => @cancel(@id_up_to(@books.jobs.size))
    15 | 21 | 22 => @change_promise()
    16 => {
      firm.skip_days(3)
      @today += 3
    }
    17..=20 => if @repeated_job() is some(job) { @check_and_book(job) }
    23 | 24 => @withdraw_waivers()
    25..=30 => @move(@id_up_to(@books.jobs.size))
    else => @check_and_book(@job(@today, 15))
  }
}

test "the server agrees with a model that looks at one day at a time" {
  set_time_limit(5m)
  seed = each(0..20)
  with_server(() => {
    var play = Play { staff: Firm(), rng: random.new(seed) }
    for id in 1..=market_count { _ = play.staff.add_market("Market {id}") }
    for id in 1..=person_count { _ = play.staff.add_person("Leader {id}") }
    for id in 1..=company_count {
      // One company's first record falls among the days that teams are booked for.
      since = if id == 1 { play.rng.below(15) } else { -30 }
      play.set_markets(play.staff.add_company("Company {id}"), since)
    }

    for _ in 0..3 { play.set_owner(play.id_up_to(company_count), -30) }
    for _ in 0..4 { play.add_engagement() }
    play.add_past_work()

    for _ in 0..145 { play.step() }
    ids = List.filled_by(play.books.jobs.size, at => at + 1)
    expect play.staff.partner.get("/bookings?limit=100").json_at("items") == play.bookings(ids)
    for since in -10..play.today + 15 { play.compare_breaches(since) }
  })
}

// The histories above seldom enter one company's records out of order.
test "in whatever order markets are recorded, the next record never silently ends a new one" {
  seed = each(0..3)
  with_server(() => {
    var play = Play { staff: Firm(), rng: random.new(seed) }
    for id in 1..=market_count { _ = play.staff.add_market("Market {id}") }
    for id in 1..=2 { _ = play.staff.add_company("Company {id}") }
    for _ in 0..60 {
      company = play.id_up_to(2)
      if play.rng.below(3) == 0 { play.remove_markets() }
      play.set_markets(company, play.rng.below(6) - 2)
      play.compare_markets(company)
    }
  })
}
