// Checks a proposed team against its past work and its future bookings.
import error
import json { Json }
import sql { Row }
import time { Date }
import server/db { Tx }
import server/http
import server/verbs { Verbs }
import ./access { Viewer }
import ./availability { Proposal }
import ./facts { Opportunity, WorkRow }
import ./fields { Day }
import ./promises { WaitingDays, Work }
import ./reports { MemberReport }
import ./spans { first_gap }
import ./turns { Turn }

pub fn add_routes(edit router: http.Router<Text>) {
  router.query("POST /engagements/:id/check", check_team)
}

type PersonIds = List<Int> where 1 <= it.size <= 200, "must have 1 to 200 ids"

pub data Team is Json { person_ids: PersonIds, first_day: Day, last_day: Day }

data Terms is Row { id: Int, client_id: Int, waiting_days: WaitingDays?, is_open: Bool }

fn terms_of(edit tx: Tx, viewer: Viewer, engagement_id: Int) -> Terms {
  claim if succeeds {
    any Tx.find<Terms, sql.Rows<access.Engagements>, Int>(_, _, id) returned some(found) {
      id == engagement_id and found == result
    }
  }

  error.found(tx.find<Terms>(viewer.engagements(), engagement_id))
}

// Tests what the caller sent, and reads all that the rules need to judge it.
pub fn propose(
  edit tx: Tx,
  viewer: Viewer,
  engagement_id: Int,
  team: Team,
  today: Date,
) -> Proposal {
  // It has the people and the days that were asked for.
  claim if succeeds {
    result.team.map(member => member.person_id) == team.person_ids
      and result.work.days.first == team.first_day.day_number()
      and result.work.days.last == team.last_day.day_number()
      and result.work.days.first >= today.day_number()
  }

  // It has that engagement's promise, waivers and client, and that client has been classified.
  claim if succeeds {
    any terms_of(_, _, id) returned terms {
      id == engagement_id
        and terms.is_open
        and facts.read_is_classified(_, terms.client_id, team.first_day) returned true
        and any facts.read_background(_, rows, people, since) returned background {
          since == today
            and people == team.person_ids
            and rows.size == 1
            and rows[0].engagement_id == id
            and rows[0].client_id == terms.client_id
            and rows[0].waiting_days == terms.waiting_days
            and facts.is_work_of(result.work, rows[0], background)
        }
    }
  }

  // It has all of their work that could still matter.
  claim if succeeds {
    any facts.read_schedules(_, _, since) returned members {
      since == today and identical(result.team, members)
    }
  }

  // It fails only if a read does, or for something that's wrong with the request or its client.
  claim if fails {
    terms_of failed _
      or Tx.all<Int> failed _
      or facts.read_is_classified failed _
      or facts.read_background failed _
      or facts.read_schedules failed _
      or (any terms_of returned terms {
        not terms.is_open
          or facts.read_is_classified(_, terms.client_id, team.first_day) returned false
      })
      or not (today.day_number() <= team.first_day.day_number() <= team.last_day.day_number())
      or any Tx.all<Int> returned known { known.size != team.person_ids.size }
  }

  terms = terms_of(edit tx, viewer, engagement_id)
  if not terms.is_open {
    fail error.conflict("The engagement is closed.", code: "closed")
  }

  _ = fields.span_of(team.first_day, team.last_day)
  if team.first_day < today { fail fields.invalid("first_day", "is in the past") }

  known = tx.all<Int>("select id from {viewer.people()} where id = any({team.person_ids})")
  if known.size != team.person_ids.size {
    fail fields.invalid("person_ids", "has an id twice, or one that isn't a person's")
  }

  // With no record it would be nobody's competitor, and so get past every promise.
  if not facts.read_is_classified(edit tx, terms.client_id, team.first_day) {
    fail error.conflict(
      "Compliance staff have to record the client's markets first.",
      code: "unclassified_client",
    )
  }

  row = WorkRow {
    engagement_id,
    client_id: terms.client_id,
    first_day: team.first_day,
    last_day: team.last_day,
    waiting_days: terms.waiting_days,
  }

  Proposal {
    work: row.against(facts.read_background(edit tx, [row], team.person_ids, today)),
    team: facts.read_schedules(edit tx, team.person_ids, today),
  }
}

// A client that's in no market has no competitors, so a promise to it protects nothing.
type Warning = client_has_no_market

// It doesn't name the client, and a scheduler can't look up an engagement that isn't theirs.
data ClosedOff is Json {
  engagement_id: Int,
  first_day: Date,
  last_day: Date,
  person_ids: List<Int>,
}

data Report is Json {
  can_book: Bool,
  team: List<MemberReport>,
  closes_off: List<ClosedOff>,
  warnings: List<Warning>,
}

// Whether `lost` has this opportunity's id and days, and just the people who would lose it.
spec fn tells_of(lost: ClosedOff, proposal: Proposal, opportunity: Opportunity) -> Bool {
  lost.engagement_id == opportunity.engagement_id
    and lost.first_day.day_number() == opportunity.work.days.first
    and lost.last_day.day_number() == opportunity.work.days.last
    and not lost.person_ids.is_empty()
    and every id: Int {
      lost.person_ids.has(id) == proposal.costs(id, opportunity.work)
    }
}

// Whether the list has every opportunity that someone would lose, and nothing else.
spec fn lists_losses(
  listed: [ClosedOff],
  proposal: Proposal,
  opportunities: [Opportunity],
) -> Bool {
  (every lost in listed {
    any opportunity in opportunities { tells_of(lost, proposal, opportunity) }
  })
    and every opportunity in opportunities {
      (every id: Int { not proposal.costs(id, opportunity.work) })
        or any lost in listed { tells_of(lost, proposal, opportunity) }
    }
}

fn closed_off(proposal: Proposal, opportunity: Opportunity) -> ClosedOff? {
  claim match result {
    some(lost) => tells_of(lost, proposal, opportunity)
    none => every id: Int { not proposal.costs(id, opportunity.work) }
  }

  losers = proposal.closes_off(opportunity.work)
  if losers.is_empty() { return none }
  ClosedOff {
    engagement_id: opportunity.engagement_id,
    first_day: Date.from_day_number(opportunity.work.days.first),
    last_day: Date.from_day_number(opportunity.work.days.last),
    person_ids: losers,
  }
}

fn losses(edit tx: Tx, proposal: Proposal, opportunities: [Opportunity]) -> List<ClosedOff> {
  claim if succeeds { lists_losses(result, proposal, opportunities) }

  var listed = List<ClosedOff>(), turn = Turn()
  for opportunity in opportunities {
    if closed_off(proposal, opportunity) is some(lost) { listed.push(lost) }

    // There may be thousands, and other requests share this core.
    turn.give_way_if_over(edit tx)
  }

  listed
}

fn warnings(work: Work) -> List<Warning> {
  claim result.is_empty() == every day in work.days.first..=work.days.last {
    any _, stakes in work.client.stakes {
      any stake in stakes { stake.days.has(day) }
    }
  }

  first_without = first_gap(
    work.client.stakes.values().flat_map(stakes => stakes.map(stake => stake.days)),
    work.days.first,
  )
  if work.days.has(first_without) { [:client_has_no_market] } else { [] }
}

fn check_team(viewer: Viewer, edit tx: Tx, id: Int, team: Team) -> Report {
  claim if succeeds {
    any propose(_, _, engagement_id, asked, day) returned proposal {
      engagement_id == id
        and asked == team
        and fields.today returned day
        and result.can_book == proposal.is_allowed()
        and result.team == reports.on_team(proposal, viewer.role)
        and result.warnings == warnings(proposal.work)
        and any facts.read_opportunities(_, people, from) returned opportunities {
          people == team.person_ids
            and from == day
            and lists_losses(result.closes_off, proposal, opportunities)
        }
    }
  }

  claim if succeeds and viewer.role == :scheduler {
    every report in result.team { report.obstacles is none }
  }

  today = fields.today()
  proposal = propose(edit tx, viewer, id, team, today)
  members = reports.on_team(proposal, viewer.role)
  opportunities = facts.read_opportunities(edit tx, team.person_ids, today)
  Report {
    can_book: members.all(member => member.is_free),
    team: members,
    closes_off: losses(edit tx, proposal, opportunities),
    warnings: warnings(proposal.work),
  }
}
