import ./competition { Client, Stakes }
import ./links { Link }
import ./promises { WaitingDays, Work }
import ./spans { Span }

pub const ann = 1

// Work for the only company in this group, which is in market 1 from day `entered` on.
pub fn work(
  group: Int,
  first: Int,
  last: Int,
  waiting_days: WaitingDays?,
  entered: Int = 0,
) -> Work {
  stakes: Stakes =
    Map.of_pairs([(1, [Link { id: group, days: Span { first: entered, last: 1_000_000 } }])])
  groups: List<Link> = [Link { id: group, days: Span { first: 0, last: 1_000_000 } }]
  client = Frozen.of(Client { id: group, groups, stakes: Frozen.of(stakes) })
  Work { days: Span { first, last }, waiting_days, client, scope: none, waived: Frozen.of(Map()) }
}
