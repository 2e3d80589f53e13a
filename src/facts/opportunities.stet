// Reads the work that's still to be staffed.
part of facts

pub data Opportunity { engagement_id: Int, work: Work }

// Returns the open engagements that nobody is booked on, with the days that they have left, and
// what they've waived for these people.
pub fn read_opportunities(edit tx: Tx, person_ids: [Int], today: Date) -> List<Opportunity> {
  claim if succeeds {
    any Tx.all<WorkRow> returned rows {
      any read_background(_, asked, people, from) returned background {
        from == today
          and people == person_ids
          and asked == rows
          and result.size == rows.size
          and every at, row in rows {
            result[at].engagement_id == row.engagement_id
              and is_work_of(result[at].work, row, background)
          }
      }
    }
  }

  rows = tx.all<WorkRow>("""
    select id as engagement_id, client_id, greatest(first_day, {today}) as first_day, last_day, waiting_days
    from {access.engagements_for_rules()}
    where is_open and last_day >= {today} and not exists (
      select 1 from {access.bookings_for_rules()}
      where engagement_id = engagement.id and status <> 'canceled')
    order by first_day, id
    """)
  background = read_background(edit tx, rows, person_ids, today)
  rows.map(row => Opportunity { engagement_id: row.engagement_id, work: row.against(background) })
}
