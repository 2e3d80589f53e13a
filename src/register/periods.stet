// Turns dated records into runs of days, and indexes companies by their owners.
part of register

// These are far outside the calendar.
const all_time = Span { first: -1_000_000_000, last: 1_000_000_000 }

data Period<T> { days: Span, value: T }

// Whether some period has this day, and each that does has this value.
spec fn gives<T: Copy + Equal>(periods: [Period<T>], day: Int, value: T) -> Bool {
  (any period in periods { period.days.first <= day <= period.days.last })
    and every period in periods {
      if period.days.first <= day <= period.days.last { period.value == value }
    }
}

// Returns each company's periods in order, which cover all time.
fn periods_of<T: Copy + Owned + Equal>(
  records: [Dated<T>],
  at_first: T,
) -> Map<Int, List<Period<T>>> {
  claim every company_id: Int {
    every day in all_time.first..=all_time.last {
      value = value_on(records, company_id, day, at_first)
      if result.has(company_id) { gives(result[company_id], day, value) } else { value == at_first }
    }
  }

  sorted = records.sorted_by(record => record.since)
  prove every company_id: Int {
    every day: Int {
      value_on(records, company_id, day, at_first) == last_begun(sorted, company_id, day, at_first)
    }
  }

  var by_company = Map<Int, List<Period<T>>>()
  for at, record in sorted {
    invariant every company_id: Int {
      every day in all_time.first..=all_time.last {
        value = last_begun(sorted[..at], company_id, day, at_first)
        if by_company.has(company_id) {
          gives(by_company[company_id], day, value)
        } else {
          value == at_first
        }
      }
    }

    // A company's last period is the only one that's still open, so the next record cuts just that.
    invariant every _, periods in by_company {
      periods.size > 0
        and periods[periods.size - 1].days.last == all_time.last
        and every later in sorted[at..] {
          every earlier in periods[..periods.size - 1] { earlier.days.last < later.since }
        }
    }

    edit periods =
      by_company.get_or_insert(record.company_id, [Period { days: all_time, value: at_first }])
    periods[periods.size - 1].days.last = record.since - 1
    periods.push(Period { days: Span { ..all_time, first: record.since }, value: record.value })
  }

  by_company
}

spec fn is_owned(periods: [Period<Int?>], owner_id: Int, day: Int) -> Bool {
  any period in periods {
    period.value == owner_id and period.days.first <= day <= period.days.last
  }
}

spec fn lists(
  subsidiaries: Map<Int, List<Link>>,
  owner_id: Int,
  company_id: Int,
  day: Int,
) -> Bool {
  subsidiaries.has(owner_id) and is_linked(subsidiaries[owner_id], company_id, day)
}

fn add_subsidiary(
  edit subsidiaries: Map<Int, List<Link>>,
  company_id: Int,
  periods: [Period<Int?>],
) {
  claim every owner_id: Int {
    every id: Int {
      every day: Int {
        lists(subsidiaries, owner_id, id, day)
          == (lists(old subsidiaries, owner_id, id, day)
            or (id == company_id and is_owned(periods, owner_id, day)))
      }
    }
  }

  for period in periods {
    add_link(
      edit subsidiaries.get_or_insert(period.value else continue, []),
      company_id,
      period.days,
    )
  }
}

fn subsidiaries_of(owners: Map<Int, List<Period<Int?>>>) -> Map<Int, List<Link>> {
  claim every owner_id: Int {
    every id: Int {
      every day: Int {
        lists(result, owner_id, id, day) == (owners.has(id) and is_owned(owners[id], owner_id, day))
      }
    }
  }

  var subsidiaries = Map<Int, List<Link>>()
  for company_id, periods in owners {
    invariant every owner_id: Int {
      every id: Int {
        every day: Int {
          lists(subsidiaries, owner_id, id, day)
            == (owners.has(id) and not _rest.has(id) and is_owned(owners[id], owner_id, day))
        }
      }
    }

    add_subsidiary(edit subsidiaries, company_id, periods)
  }

  subsidiaries
}
