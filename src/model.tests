// A slow, plain version of the rules in NOTES.md, which looks at one day at a time. It calls none
// of the program's code.

// Each is keyed by a company and the day on which the record begins.
pub data Records {
  owners: Map<(Int, Int), Int?> = Map(),
  markets: Map<(Int, Int), List<Int>> = Map(),
}

fn latest<T: Copy + Owned>(records: Map<(Int, Int), T>, company: Int, day: Int) -> T? {
  keys = records.keys().filter(key => key.0 == company and key.1 <= day)
  copy records[try keys.max()]
}

// Returns none if the company's owners go round in a loop.
pub fn Records.top(self, company: Int, day: Int) -> Int? {
  var seen: List<Int> = [company], top = company
  while latest(@owners, top, day) is some(some(owner)) {
    if seen.has(owner) { return none }
    seen.push(owner)
    top = owner
  }

  top
}

pub fn Records.has_loop(self) -> Bool {
  @owners.keys().any(key => @owners.keys().any(other => @top(key.0, other.1) is none))
}

fn Records.is_in(self, company: Int, market: Int, day: Int) -> Bool {
  (latest(@markets, company, day) else []).has(market)
}

// The day of the company's next record, and the markets that it would leave then, of those that
// `changed` newly puts it in on this day.
pub fn Records.undoes(self, changed: Records, company: Int, day: Int) -> (Int, List<Int>)? {
  (_, next) = try @markets.keys().filter(key => key.0 == company and key.1 > day).min()
  ended = Set.of(changed.markets[(company, day)]).keys().filter(market => {
    not @is_in(company, market, day) and not changed.is_in(company, market, next)
  })

  if ended.is_empty() { none } else { (next, ended.sorted()) }
}

pub fn Records.group_markets(self, company: Int, day: Int) -> Set<Int> {
  var found = Set<Int>()
  for (member, _) in @markets.keys() {
    if @top(member, day) == @top(company, day) {
      found.extend(latest(@markets, member, day) else [])
    }
  }

  found
}

pub fn Records.compete(self, one: Int, other: Int, day: Int) -> Bool {
  @top(one, day) != @top(other, day)
    and @group_markets(one, day).has_any(@group_markets(other, day))
}

pub data Scope { market_ids: List<Int>, rival_ids: List<Int> }

// Whether a promise to the client, with this scope, forbids work for the other company.
pub fn Records.forbids(self, client: Int, scope: Scope?, other: Int, day: Int) -> Bool {
  named = scope else return @compete(client, other, day)
  @top(client, day) != @top(other, day)
    and (named.market_ids.any(market => @group_markets(other, day).has(market))
      or named.rival_ids.any(rival => @top(rival, day) == @top(other, day)))
}

pub data Engagement {
  client: Int,
  first: Int,
  last: Int,
  wait: Int?,
  scope: Scope?,
  is_open: Bool = true,
}

pub type Status = booked | worked | canceled
pub data Job { engagement: Int, person: Int, first: Int, last: Int, status: Status = :booked }

pub data Waiver {
  engagement: Int,
  person: Int,
  company: Int,
  first: Int,
  last: Int,
  is_withdrawn: Bool = false,
}

// Engagements, jobs and waivers are numbered from 1, as the server's are.
pub data Books {
  records: Records = Records {},
  engagements: List<Engagement> = [],
  jobs: List<Job> = [],
  waivers: List<Waiver> = [],
}

fn Books.excuses(self, promised: Job, company: Int, day: Int) -> Bool {
  @waivers.any(waiver => {
    (waiver.engagement, waiver.person, waiver.company)
        == (promised.engagement, promised.person, company)
      and waiver.first <= day <= waiver.last
      and not waiver.is_withdrawn
  })
}

// The days on which `other` breaks the promise that came with `promised`.
pub fn Books.breach_days(self, promised: Job, other: Job) -> List<Int> {
  if promised.person != other.person or [promised.status, other.status].has(:canceled) { return [] }
  (ours, theirs) = (@engagements[promised.engagement - 1], @engagements[other.engagement - 1])
  wait = ours.wait else return []
  List.filled_by(other.last - other.first + 1, at => other.first + at).filter(day => {
    promised.first <= day <= promised.last + wait
      and @records.forbids(ours.client, ours.scope, theirs.client, day)
      and not @excuses(promised, theirs.client, day)
  })
}

fn Books.clash(self, one: Job, other: Job) -> Bool {
  not @breach_days(one, other).is_empty() or not @breach_days(other, one).is_empty()
}

pub fn Books.allows(self, job: Job) -> Bool { not @jobs.any(other => @clash(job, other)) }

// Returns the id of the job, which is only added if it isn't there yet.
pub fn Books.book(edit self, job: Job) -> Int {
  if @jobs.find(job) is some(at) { return at + 1 }
  @jobs.push(job)
  @jobs.size
}

pub fn Books.free_from(self, job: Job) -> Int {
  var moved = job
  while not @allows(moved) {
    moved = Job { ..moved, first: moved.first + 1, last: moved.last + 1 }
  }

  moved.first
}

// Each is whose promise would be broken, the job that's in the way, and the first day of the
// breach.
pub fn Books.obstacles(self, job: Job) -> List<(Text, Int, Int)> {
  var found = List<(Text, Int, Int)>()
  for at, other in @jobs {
    if @breach_days(other, job).first() is some(day) {
      found.push(("earlier_promise", at + 1, day))
    }

    if @breach_days(job, other).first() is some(day) { found.push(("own_promise", at + 1, day)) }
  }

  found
}

// The jobs that this person would have on the open engagements that nobody is on, soonest first.
pub fn Books.opportunities(self, person: Int, today: Int) -> List<Job> {
  var found = List<Job>()
  for at, engagement in @engagements {
    is_staffed = @jobs.any(job => job.engagement == at + 1 and job.status != :canceled)
    if not engagement.is_open or engagement.last < today or is_staffed { continue }
    found.push(Job {
      engagement: at + 1,
      person,
      first: max(engagement.first, today),
      last: engagement.last,
    })
  }

  found.sorted_by(job => job.first)
}

pub fn Books.closes_off(self, job: Job, opportunity: Job) -> Bool {
  var after = copy self
  after.jobs.push(job)
  @allows(opportunity) and not after.allows(opportunity)
}

// Whether compliance has said which markets the client itself is in on the job's first day.
pub fn Books.is_classified(self, job: Job) -> Bool {
  latest(@records.markets, @engagements[job.engagement - 1].client, job.first) is not none
}

// The code with which a move of job `id` to these days is refused.
pub fn Books.move_refusal(
  self,
  id: Int,
  moved: Job,
  is_partner: Bool,
  releases: Bool,
  today: Int,
) -> Text? {
  job = @jobs[id - 1]
  if job.status != :booked { return "not_booked" }
  if not @engagements[job.engagement - 1].is_open { return "closed" }
  if not @is_classified(moved) { return "unclassified_client" }

  var rest = copy self
  rest.jobs[id - 1].status = :canceled
  if not rest.allows(moved) { return "cooling_off" }
  if rest.jobs.has(moved) { return "already_booked" }
  if job.first <= today and moved != job and not is_partner { return "begun" }
  if job.first <= today and moved.first != job.first and not releases { return "begun" }
  none
}

pub fn Books.lacks_a_market(self, job: Job) -> Bool {
  client = @engagements[job.engagement - 1].client
  any day in job.first..=job.last { @records.group_markets(client, day).is_empty() }
}

// Whether `recorded` lacks a day that this job has confirmed, today or later.
pub fn Job.loses_a_day_to(self, recorded: Job, today: Int) -> Bool {
  @status == :booked and any day in @first..=@last {
    day >= today and not (recorded.first <= day <= recorded.last)
  }
}

pub fn Job.ends_after(self, recorded: Job) -> Bool {
  @status is :booked | :worked and @last > recorded.last
}

// Each is the job whose promise is broken, the job that breaks it, and a day on which it does.
pub fn Books.breaches(self) -> List<(Int, Int, Int)> {
  var found = List<(Int, Int, Int)>()
  for i, promised in @jobs {
    for j, other in @jobs {
      found += @breach_days(promised, other).map(day => (i + 1, j + 1, day))
    }
  }

  found
}
