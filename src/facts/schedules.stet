// Reads people's confirmed work.
part of facts

data BookingRow is Row { id: Int, person_id: Int, work: WorkRow }

spec fn is_read_from(booked: Booked, row: BookingRow, background: Background) -> Bool {
  booked.booking_id == row.id
    and booked.engagement_id == row.work.engagement_id
    and is_work_of(booked.work, row.work, background)
}

// Whether each member has their own rows, with none left out.
spec fn are_read_from(members: [Member], rows: [BookingRow], background: Background) -> Bool {
  every member in members {
    own = rows.filter(row => row.person_id == member.person_id)
    member.schedule.size == own.size
      and every at, row in own { is_read_from(member.schedule[at], row, background) }
  }
}

fn build_members(person_ids: [Int], rows: [BookingRow], background: Background) -> List<Member> {
  claim result.map(member => member.person_id) == person_ids
  claim are_read_from(result, rows, background)

  by_person = rows.group_by(row => row.person_id)
  person_ids.map(person_id => Member {
    person_id,
    schedule: (by_person.get(person_id) else []).map(row => Booked {
      booking_id: row.id,
      engagement_id: row.work.engagement_id,
      work: row.work.against(background),
    }),
  })
}

// Returns each person's confirmed work, leaving out any whose wait was over before this day.
pub fn read_schedules(edit tx: Tx, person_ids: [Int], since: Date) -> List<Member> {
  claim if succeeds { result.map(member => member.person_id) == person_ids }
  claim if succeeds {
    any Tx.all<BookingRow> returned rows {
      any read_background(_, asked, people, from) returned background {
        from == since
          and people == person_ids
          and asked == rows.map(row => row.work)
          and are_read_from(result, rows, background)
      }
    }
  }

  rows = tx.all<BookingRow>("""
    select booking.id, engagement_id, person_id, client_id, booking.first_day, booking.last_day, waiting_days
    from {access.bookings_for_rules()} join {access.engagements_for_rules()} on engagement.id = engagement_id
    where person_id = any({person_ids}) and status <> 'canceled'
      and booking.last_day + coalesce(waiting_days, 0) >= {since}
    order by booking.id
    """)
  build_members(
    person_ids,
    rows,
    read_background(edit tx, rows.map(row => row.work), person_ids, since),
  )
}
