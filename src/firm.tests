// Helpers for tests that run the real server beside an empty database, on a simulated network and
// clock. A day is a number here, counted from day 0, on which the scene starts.
import json
import keys { FakeKeys }
import sql
import time { Date }
import server/db { Schema }
import server/scenarios { Reply, TestClient, as_user }
import server/test_db
import ./database
import ./main

const admin_token: Str = "the admin's token for tests"

// The test database accepts any client, so its password is empty.
pub fn fake_keys() -> FakeKeys {
  FakeKeys.with_keys([("DATABASE_URL", "".bytes), ("ADMIN_TOKEN", admin_token.bytes)])
}

pub fn with_server(scene: fn()) { test_db.run(main.main, database.Migrations.steps, scene) }

pub fn with_saved_rows(inserts: [Sql], scene: fn()) {
  test_db.run(main.main, database.Migrations.steps, inserts: inserts, scene)
}

// Saves these rows before the first migration whose SQL has `words`. The server then runs that one
// and the rest as it starts.
pub fn with_rows_from_before(words: Str, rows: Sql, scene: fn()) {
  steps = database.Migrations.steps
  first_new = steps.find_where(step => step.statement().with_placeholders().contains(words))
    else panic("some migration has those words")
  test_db.run(main.main, steps[..first_new], inserts: [copy rows], scene)
}

const day_zero = Date { year: 2027, month: 3, day: 1 }

// The day of a company's first records.
pub const long_ago = day_of(Date { year: 2000, month: 1, day: 1 })

pub const end_of_calendar = day_of(Date { year: 9999, month: 12, day: 31 })

fn day_of(wanted: Date) -> Int { wanted.day_number() - day_zero.day_number() }

// Spells a day for a path, or for JSON that a scene writes itself.
pub fn date(day: Int) -> Text {
  "{day_zero.plus_days(day) else panic("it's in the calendar")}"
}

expect [date(0), date(31), date(long_ago)] == ["2027-03-01", "2027-04-01", "2000-01-01"]

// Spells each day, such as <day 31>, in JSON that's written out.
pub fn with_dates(text: Str) -> Text {
  (before, marked) = text.cut_text("<day ")
  (day, after) = (marked else return text).cut('>')
  before
    + date(day.to_int() else panic("a day is a number"))
    + with_dates(after else panic("a day ends with >"))
}

expect with_dates(`["<day -1>","<day 31>"]`) == `["2027-02-28","2027-04-01"]`

pub fn day_at(reply: Reply, path: Str) -> Int {
  day_of(Date.parse(reply.text_at(path)) else panic("that field is a date"))
}

// Returns the code of a reply that has to be a 409.
pub fn conflict(reply: Reply) -> Text {
  expect reply.status() == 409
  reply.text_at("code")
}

pub fn with_token(name: Str, token: Str) -> TestClient {
  as_user(name).with_header("authorization", "Bearer {token}")
}

pub fn admin() -> TestClient { with_token("admin", admin_token) }

// Returns the new account's id, and a client who is signed in to it.
pub fn add_account(name: Str, role: Str) -> (Int, TestClient) {
  body = json.object().put("name", name).put("role", role).finish()
  id = admin().post("/accounts", body).int_at("id")
  (id, with_token(name, admin().post("/accounts/{id}/token", "").text_at("token")))
}

// One person in each role.
pub data Firm {
  partner: TestClient,
  compliance: TestClient,
  scheduler: TestClient,
  scheduler_id: Int,
}

pub fn Firm.new() -> Firm {
  (scheduler_id, scheduler) = add_account("Sam", "scheduler")
  Firm {
    partner: add_account("Pat", "partner").1,
    compliance: add_account("Cam", "compliance").1,
    scheduler,
    scheduler_id,
  }
}

pub fn named(name: Str) -> Text { json.object().put("name", name).finish() }

pub fn Firm.add_company(self, name: Str) -> Int {
  @compliance.post("/companies", named(name)).int_at("id")
}

pub fn Firm.add_market(self, name: Str) -> Int {
  @compliance.post("/markets", named(name)).int_at("id")
}

pub fn Firm.set_owner(self, company: Int, since: Int, owner: Int?) -> Reply {
  @compliance.put(
    "/companies/{company}/owners/{date(since)}",
    "\{\"owner_id\":{json.encode(owner)}}",
  )
}

pub fn Firm.set_markets(
  self,
  company: Int,
  since: Int,
  markets: List<Int>,
  is_temporary: Bool? = none,
) -> Reply {
  var body = json.object().put("market_ids", markets)
  if is_temporary is some(said) { body = body.put("is_temporary", said) }
  @compliance.put("/companies/{company}/markets/{date(since)}", body.finish())
}

pub fn Firm.add_person(self, name: Str) -> Int {
  @partner.post("/people", named(name)).int_at("id")
}

pub fn scope_of(markets: List<Int> = [], rivals: List<Int> = []) -> Text {
  json.object().put("market_ids", markets).put("rival_ids", rivals).finish()
}

// Adds an engagement that belongs to the firm's scheduler. The scope is JSON.
pub fn Firm.add_engagement(
  self,
  client: Int,
  waiting_days: Int?,
  first: Int = 0,
  last: Int = 0,
  scope: Str? = none,
) -> Int {
  var body = json.object()
    .put("client_id", client)
    .put("title", "Workshop")
    .put("first_day", date(first))
    .put("last_day", date(last))
    .raw("waiting_days", json.encode(waiting_days))
    .put("scheduler_id", @scheduler_id)
  if scope is some(sent) { body = body.raw("scope", sent) }
  @partner.post("/engagements", body.finish()).int_at("id")
}

fn days(first: Int, last: Int) -> json.Writer {
  json.object().put("first_day", date(first)).put("last_day", date(last))
}

pub fn Firm.add_work(self, engagement: Int, person: Int, first: Int, last: Int) -> Reply {
  body = days(first, last).put("person_id", person).finish()
  @partner.post("/engagements/{engagement}/work", body)
}

// Records work on days -5 to -3 of a new engagement, whose wait ends on day 27. Returns its id.
pub fn Firm.has_served(self, person: Int, client: Int, scope: Str? = none) -> Int {
  id = @add_engagement(client, 30, scope: scope)
  expect @add_work(id, person, -5, -3).status() == 201
  id
}

pub fn team(people: List<Int>, first: Int, last: Int) -> Text {
  days(first, last).put("person_ids", people).finish()
}

pub fn check(by: TestClient, engagement: Int, people: List<Int>, first: Int, last: Int) -> Reply {
  by.post("/engagements/{engagement}/check", team(people, first, last))
}

// When a person could start work of this length, which is one day unless `last` is given.
pub fn Firm.free_from(self, engagement: Int, person: Int, first: Int, last: Int? = none) -> Int {
  day_at(check(@scheduler, engagement, [person], first, last else first), "team.0.free_from")
}

// The same, for a new engagement that has no promise.
pub fn Firm.free_for(self, client: Int, person: Int, first: Int, last: Int) -> Int {
  @free_from(@add_engagement(client, none), person, first, last)
}

// A firm with two workshop leaders. Acme and Bolt are airlines, and Corn sells food.
pub data Airlines {
  staff: Firm,
  air: Int,
  food: Int,
  acme: Int,
  bolt: Int,
  corn: Int,
  ann: Int,
  bo: Int,
}

pub fn Airlines.new() -> Airlines {
  staff = Firm()
  (air, food) = (staff.add_market("Air"), staff.add_market("Food"))
  (acme, bolt, corn) =
    (staff.add_company("Acme"), staff.add_company("Bolt"), staff.add_company("Corn"))
  for (company, market) in [(acme, air), (bolt, air), (corn, food)] {
    expect staff.set_markets(company, long_ago, [market]).status() == 204
  }

  Airlines {
    air,
    food,
    acme,
    bolt,
    corn,
    ann: staff.add_person("Ann"),
    bo: staff.add_person("Bo"),
    staff,
  }
}

pub fn book(by: TestClient, engagement: Int, people: List<Int>, first: Int, last: Int) -> Reply {
  by.post("/engagements/{engagement}/bookings", team(people, first, last))
}

// Has the scheduler book one person, and returns the booking's id.
pub fn Firm.book_one(self, engagement: Int, person: Int, first: Int, last: Int) -> Int {
  book(@scheduler, engagement, [person], first, last).int_at("bookings.0.id")
}

// Returns a booking's status, and its first and last days.
pub fn Firm.booking(self, id: Int) -> (Text, Int, Int) {
  (listed, item) = (@partner.get("/bookings"), "items.{id - 1}")
  expect listed.int_at("{item}.id") == id
  (
    listed.text_at("{item}.status"),
    day_at(listed, "{item}.first_day"),
    day_at(listed, "{item}.last_day"),
  )
}

pub fn move(
  by: TestClient,
  booking: Int,
  first: Int,
  last: Int,
  release_begun_days: Bool? = none,
) -> Reply {
  var body = days(first, last)
  if release_begun_days is some(said) { body = body.put("release_begun_days", said) }
  by.post("/bookings/{booking}/move", body.finish())
}

pub fn Firm.record_work(
  self,
  booking: Int,
  first: Int,
  last: Int,
  is_finished: Bool? = none,
) -> Reply {
  var body = days(first, last)
  if is_finished is some(said) { body = body.put("is_finished", said) }
  @partner.put("/bookings/{booking}/work", body.finish())
}

// Time passes quickest while the server is off.
pub fn skip_days(count: Int) {
  scenarios.kill()
  scenarios.wait(24h * count)
  scenarios.start([])
}

pub fn Firm.set_promise(self, engagement: Int, waiting_days: Int?, scope: Str? = none) -> Reply {
  var body = json.object().raw("waiting_days", json.encode(waiting_days))
  if scope is some(sent) { body = body.raw("scope", sent) }
  @partner.put("/engagements/{engagement}/promise", body.finish())
}

pub fn Firm.waive(
  self,
  engagement: Int,
  person: Int,
  company: Int,
  first: Int,
  last: Int,
  agreed_by: Str = "Gil",
) -> Reply {
  body = days(first, last)
    .put("person_id", person)
    .put("company_id", company)
    .put("agreed_by", agreed_by)
  @partner.post("/engagements/{engagement}/waivers", body.finish())
}

pub fn Firm.withdraw(self, waiver: Int) -> Reply { @partner.delete("/waivers/{waiver}") }

// `promised` and `broken_by` are bookings. These sort in the order that they're listed in.
pub data ListedBreach { person: Int, promised: Int, broken_by: Int, day: Int }
pub ListedBreach is Ordered

pub fn breaches_in(reply: Reply, list: Str) -> List<ListedBreach> {
  List.filled_by(reply.int_at("{list}.size"), at => ListedBreach {
    person: reply.int_at("{list}.{at}.person_id"),
    promised: reply.int_at("{list}.{at}.promised.booking_id"),
    broken_by: reply.int_at("{list}.{at}.broken_by.booking_id"),
    day: day_at(reply, "{list}.{at}.day"),
  })
}

// Follows `next` until a page has none.
pub fn Firm.breach_pages(self, since: Int? = none) -> List<List<ListedBreach>> {
  search = if since is some(day) { "since={date(day)}&" } else { "" }
  var pages = List<List<ListedBreach>>(), after = ""
  loop {
    page = @compliance.get("/breaches?{search}after={after}")
    expect page.status() == 200
    pages.push(breaches_in(page, "items"))
    if not page.body.contains("next") { return pages }
    expect page.text_at("next") != after
    after = page.text_at("next")
  }
}

pub fn Firm.breaches(self, since: Int? = none) -> List<ListedBreach> {
  @breach_pages(since).flat_map(page => page)
}
