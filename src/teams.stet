// Checks a proposed team against its past work and its future bookings.
import error
import json { Json }
import sql { Row }
import tasks
import time { Date }
import server/db { Tx }
import server/http
import server/verbs { Verbs }
import ./access { Viewer }
import ./availability { Proposal }
import ./facts { Opportunity }
import ./fields { Day }
import ./promises { WaitingDays, Work }
import ./reports { MemberReport }
import ./spans { first_gap }

pub fn add_routes(edit router: http.Router<Text>) {
  router.query("POST /engagements/:id/check", check_team)
}

type PersonIds = List<Int> where 1 <= it.size <= 200, "must have 1 to 200 ids"

pub data Team is Json { person_ids: PersonIds, first_day: Day, last_day: Day }

data Terms is Row { id: Int, client_id: Int, waiting_days: WaitingDays?, is_open: Bool }

// Tests what the caller sent, and reads all that the rules need to judge it.
pub fn propose(
  edit tx: Tx,
  viewer: Viewer,
  engagement_id: Int,
  team: Team,
  today: Date,
) -> Proposal {
  terms = error.found(tx.find<Terms>(viewer.engagements(), engagement_id))
  if not terms.is_open {
    fail error.conflict("The engagement is closed.", code: "closed")
  }

  days = fields.span_of(team.first_day, team.last_day)
  if team.first_day < today { fail fields.invalid("first_day", "is in the past") }

  known = tx.all<Int>("select id from {viewer.people()} where id = any({team.person_ids})")
  if known.size != team.person_ids.size {
    fail fields.invalid("person_ids", "has an id twice, or one that isn't a person's")
  }

  stakes = facts.stakes_of(edit tx, [terms.client_id], today)[terms.client_id]
  Proposal {
    work: Work { days, waiting_days: terms.waiting_days, stakes },
    team: facts.schedules(edit tx, team.person_ids, today),
  }
}

// A client that's in no market has no competitors, so its records are probably missing.
type Warning = client_has_no_market

// It doesn't name the client, and a scheduler can't look up an engagement that isn't theirs.
data ClosedOff is Json {
  engagement_id: Int,
  first_day: Date,
  last_day: Date,
  person_ids: List<Int>,
}

data Report is Json {
  can_book: Bool,
  team: List<MemberReport>,
  closes_off: List<ClosedOff>,
  warnings: List<Warning>,
}

fn closed_off(proposal: Proposal, opportunity: Opportunity) -> ClosedOff? {
  losers = proposal.closes_off(opportunity.work)
  if losers.is_empty() { return none }
  ClosedOff {
    engagement_id: opportunity.engagement_id,
    first_day: Date.from_day_number(opportunity.work.days.first),
    last_day: Date.from_day_number(opportunity.work.days.last),
    person_ids: losers,
  }
}

fn warnings(work: Work) -> List<Warning> {
  first_without = first_gap(
    work.stakes.values().flat_map(stakes => stakes.map(stake => stake.days)),
    work.days.first,
  )
  if work.days.has(first_without) { [:client_has_no_market] } else { [] }
}

fn check_team(viewer: Viewer, edit tx: Tx, id: Int, team: Team) -> Report {
  claim if succeeds and viewer.role == :scheduler {
    every report in result.team { report.obstacles is none }
  }

  today = fields.today()
  proposal = propose(edit tx, viewer, id, team, today)
  members = reports.on_team(proposal, viewer.role)
  var closes_off = List<ClosedOff>()
  for opportunity in facts.opportunities(edit tx, today) {
    if closed_off(proposal, opportunity) is some(lost) { closes_off.push(lost) }

    // There may be thousands, and other requests share this core.
    if not tasks.yield_now() { fail error.stopped("the check was canceled") }
  }

  Report {
    can_book: members.all(member => member.is_free),
    team: members,
    closes_off,
    warnings: warnings(proposal.work),
  }
}
