// Reads the waivers that stand, as the days that they excuse.
part of facts

pub data WaiverRow is Row {
  id: Int,
  engagement_id: Int,
  person_id: Int,
  company_id: Int,
  first_day: Date,
  last_day: Date,
}

// Whether it excuses just what the rows do: each one's person, for its company, on its days.
spec fn is_waived_by(waived: WaivedDays, rows: [WaiverRow]) -> Bool {
  every person_id: Int {
    every company_id: Int {
      every day: Int {
        is_waived(waived, person_id, company_id, day) == any row in rows {
          row.person_id == person_id
            and row.company_id == company_id
            and row.first_day.day_number() <= day <= row.last_day.day_number()
        }
      }
    }
  }
}

fn build_waived_days(rows: [WaiverRow]) -> WaivedDays {
  claim is_waived_by(result, rows)

  var waived: WaivedDays = Map()
  for row in rows {
    days = Span { first: row.first_day.day_number(), last: row.last_day.day_number() }
    waived.get_or_insert((row.person_id, row.company_id), []).push(days)
  }

  waived
}

fn read_standing_waivers(
  edit tx: Tx,
  engagement_ids: [Int],
  person_ids: [Int],
  since: Date,
) -> List<WaiverRow> {
  tx.all<WaiverRow>("""
    select id, engagement_id, person_id, company_id, first_day, last_day from {access.waivers_for_rules()}
    where person_id = any({person_ids}) and last_day >= {since}
      and engagement_id = any({engagement_ids}) and not is_withdrawn
    """)
}

// Returns what each engagement has waived for these people, from this day on.
fn read_waived_days(
  edit tx: Tx,
  engagement_ids: [Int],
  person_ids: [Int],
  since: Date,
) -> Map<Int, Frozen<WaivedDays>> {
  claim if succeeds {
    any read_standing_waivers(_, engagements, people, from) returned rows {
      engagements == engagement_ids
        and people == person_ids
        and from == since
        and every id in engagement_ids {
          result.has(id) and is_waived_by(result[id], rows.filter(row => row.engagement_id == id))
        }
    }
  }

  rows = read_standing_waivers(edit tx, engagement_ids, person_ids, since)
  by_engagement = rows.group_by(row => row.engagement_id)
  var found = Map<Int, Frozen<WaivedDays>>()
  for at, id in engagement_ids {
    invariant every done in engagement_ids[..at] {
      found.has(done) and is_waived_by(found[done], rows.filter(row => row.engagement_id == done))
    }

    found[id] = Frozen.of(build_waived_days(by_engagement.get(id) else []))
  }

  found
}

// Returns what a waiver's engagement would still excuse for its person without it, from its first
// day on.
pub fn read_waived_without(edit tx: Tx, waiver: WaiverRow) -> Frozen<WaivedDays> {
  claim if succeeds {
    any read_standing_waivers(_, engagements, people, from) returned rows {
      engagements == [waiver.engagement_id]
        and people == [waiver.person_id]
        and from == waiver.first_day
        and is_waived_by(result, rows.filter(row => row.id != waiver.id))
    }
  }

  rows =
    read_standing_waivers(edit tx, [waiver.engagement_id], [waiver.person_id], waiver.first_day)
  Frozen.of(build_waived_days(rows.filter(row => row.id != waiver.id)))
}
