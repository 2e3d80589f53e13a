import ./competition { Stake }
import ./promises { WaitingDays, Work }
import ./spans { Span }

// Work for the only company in this group, which is in market 1 from day `entered` on.
pub fn work(
  group: Int,
  first: Int,
  last: Int,
  waiting_days: WaitingDays?,
  entered: Int = 0,
) -> Work {
  stakes = [Stake { group, market: 1, days: Span { first: entered, last: 1_000_000 } }]
  Work { days: Span { first, last }, waiting_days, stakes: Frozen.of(stakes) }
}
