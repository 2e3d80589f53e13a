// When two companies compete.
import ./spans { Span, covers }

// On these days, a company belongs to this group, and the group is in this market. A group goes by
// the id of the company at its top.
pub data Stake { group: Int, market: Int, days: Span }

// Whether the companies that have these stakes are in one market, and in different groups.
pub spec fn compete(ours: [Stake], theirs: [Stake], day: Int) -> Bool {
  any our in ours {
    any their in theirs {
      our.market == their.market
        and our.group != their.group
        and our.days.first <= day <= our.days.last
        and their.days.first <= day <= their.days.last
    }
  }
}

// Returns the days of `during` on which two companies compete.
pub fn rival_days(ours: [Stake], theirs: [Stake], during: Span) -> List<Span> {
  claim every day: Int {
    covers(result, day) == (during.has(day) and compete(ours, theirs, day))
  }

  claim every span in result { span.first <= span.last }

  var found = List<Span>()
  if during.is_empty() { return found }
  for our in ours {
    for their in theirs {
      if our.market != their.market or our.group == their.group { continue }
      days = our.days.overlap(their.days).overlap(during)
      if not days.is_empty() { found.push(days) }
    }
  }

  found
}
