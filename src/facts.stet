// Reads what the rules need. They need other clients' rows whoever is asking, so nothing that's
// returned here may be sent to a scheduler as it is. A function asks the database exactly when its
// name begins with `read_`.
//
// Each part reads one kind of fact. This file joins a row of work to its client, scope and waivers.
part facts/clients, facts/scopes, facts/waivers, facts/schedules, facts/opportunities

import sql { Row }
import time { Date, DayNumber }
import server/db { Tx }
import ./access { Ownerships }
import ./availability { Booked, Member }
import ./competition { Client, Scope }
import ./history { Dated, History }
import ./links { Link, is_linked }
import ./promises { WaitingDays, WaivedDays, Work, is_waived }
import ./register { Register }
import ./scopes { ScopeIds }
import ./spans { Span }

pub data WorkRow is Row {
  engagement_id: Int,
  client_id: Int,
  first_day: Date,
  last_day: Date,
  waiting_days: WaitingDays?,
}

// What many rows of work may share. Clients are by their own ids, and the rest by engagement.
pub data Background {
  clients: Map<Int, Frozen<Client>>,
  scopes: Map<Int, Frozen<Scope>>,
  waived: Map<Int, Frozen<WaivedDays>>,
}

pub fn read_background(edit tx: Tx, rows: [WorkRow], person_ids: [Int], since: Date) -> Background {
  claim if succeeds {
    any read_clients(_, _, from) returned clients {
      from == since and identical(result.clients, clients)
    }
  }

  claim if succeeds {
    any read_engagement_scopes(_, ids, from) returned found {
      from == since
        and identical(result.scopes, found)
        and every row in rows { ids.has(row.engagement_id) }
    }
  }

  claim if succeeds {
    any read_waived_days(_, ids, people, from) returned waived {
      people == person_ids
        and from == since
        and identical(result.waived, waived)
        and every row in rows { ids.has(row.engagement_id) }
    }
  }

  engagement_ids = Set.of(rows.map(row => row.engagement_id)).keys()
  Background {
    clients: read_clients(edit tx, rows.map(row => row.client_id), since),
    scopes: read_engagement_scopes(edit tx, engagement_ids, since),
    waived: read_waived_days(edit tx, engagement_ids, person_ids, since),
  }
}

pub spec fn is_work_of(work: Work, row: WorkRow, background: Background) -> Bool {
  work.days.first == row.first_day.day_number()
    and work.days.last == row.last_day.day_number()
    and work.waiting_days == row.waiting_days
    and background.clients.has(row.client_id)
    and identical(work.client, background.clients[row.client_id])
    and identical(work.scope, background.scopes.get(row.engagement_id))
    and background.waived.has(row.engagement_id)
    and identical(work.waived, background.waived[row.engagement_id])
}

pub fn WorkRow.against(self, background: Background) -> Work {
  claim is_work_of(result, self, background)

  Work {
    days: Span { first: @first_day.day_number(), last: @last_day.day_number() },
    waiting_days: @waiting_days,
    client: background.clients[@client_id],
    scope: background.scopes.get(@engagement_id),
    waived: background.waived[@engagement_id],
  }
}
