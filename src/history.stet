// What the dated records mean, for one day at a time. This is the standard that register.stet is
// proved against, so it's written to be obvious, and none of it is built.
part chains

// A record holds from its day until the company's next record of that kind.
pub data Dated<T> { company_id: Int, since: Int, value: T }

spec fn Dated.has_begun<T>(self, company_id: Int, day: Int) -> Bool {
  @company_id == company_id and @since <= day
}

// Returns the value in the last of the company's records that has begun by this day.
pub spec fn last_begun<T: Copy + Equal>(
  records: [Dated<T>],
  company_id: Int,
  day: Int,
  at_first: T,
) -> T {
  claim (result == at_first and every record in records { not record.has_begun(company_id, day) })
    or any at, record in records {
      record.has_begun(company_id, day)
        and result == record.value
        and every later in at + 1..records.size { not records[later].has_begun(company_id, day) }
    }

  last = records.last() else return at_first
  if last.has_begun(company_id, day) { return last.value }
  last_begun(records[..records.size - 1], company_id, day, at_first)
}

pub spec fn value_on<T: Copy + Equal>(
  records: [Dated<T>],
  company_id: Int,
  day: Int,
  at_first: T,
) -> T {
  // It's that of the latest record which has begun, whatever their order in the list. The tables
  // allow a company one record a day, so there's no tie.
  claim (result == at_first and every record in records { not record.has_begun(company_id, day) })
    or any latest in records {
      latest.has_begun(company_id, day) and result == latest.value and every other in records {
        not other.has_begun(company_id, day) or other.since <= latest.since
      }
    }

  last_begun(records.sorted_by(record => record.since), company_id, day, at_first)
}

pub data History { owners: List<Dated<Int?>>, markets: List<Dated<List<Int>>> }

// Before its first records, a company has no owner and is in no market.
pub spec fn History.owner(self, company_id: Int, day: Int) -> Int? {
  opaque
  value_on<Int?>(@owners, company_id, day, none)
}

// Returns the company that's this many owners up, or none if the chain ends below that.
pub spec fn History.above(self, company_id: Int, levels: Int, day: Int) -> Int? {
  if levels <= 0 { return company_id }
  @owner(try @above(company_id, levels - 1, day), day)
}

pub spec data Levels { count: Int }

// Whether a company is `top`, or is owned by it through any number of others.
pub spec fn History.is_under(self, company_id: Int, top: Int, day: Int) -> Bool {
  any levels: Levels {
    levels.count >= 0 and @above(company_id, levels.count, day) == top
  }
}

// A group goes by the id of its ultimate owner.
pub spec fn History.is_in_group(self, company_id: Int, group: Int, day: Int) -> Bool {
  @is_under(company_id, group, day) and @owner(group, day) is none
}

// It has none if its owners go round in a loop.
pub spec fn History.has_group(self, company_id: Int, day: Int) -> Bool {
  any group: Int { @is_in_group(company_id, group, day) }
}

// The company's own markets, and not those of its subsidiaries.
pub spec fn History.own_markets(self, company_id: Int, day: Int) -> List<Int> {
  opaque
  value_on<List<Int>>(@markets, company_id, day, [])
}

// Whether a company is in a market, itself or through any that it owns.
pub spec fn History.reaches(self, top: Int, market: Int, day: Int) -> Bool {
  opaque
  any member: Int {
    @is_under(member, top, day) and @own_markets(member, day).has(market)
  }
}
