// A slow, plain version of the rules in NOTES.md, which looks at one day at a time. It calls none
// of the program's code.

// Each is keyed by a company and the day on which the record begins.
pub data Records {
  owners: Map<(Int, Int), Int?> = Map(),
  markets: Map<(Int, Int), List<Int>> = Map(),
}

fn latest<T: Copy + Owned>(records: Map<(Int, Int), T>, company: Int, day: Int) -> T? {
  keys = records.keys().filter(key => key.0 == company and key.1 <= day)
  copy records[try keys.max()]
}

// Returns none if the company's owners go round in a loop.
pub fn Records.top(self, company: Int, day: Int) -> Int? {
  var seen: List<Int> = [company], top = company
  while latest(@owners, top, day) is some(some(owner)) {
    if seen.has(owner) { return none }
    seen.push(owner)
    top = owner
  }

  top
}

pub fn Records.has_loop(self) -> Bool {
  @owners.keys().any(key => @owners.keys().any(other => @top(key.0, other.1) is none))
}

pub fn Records.group_markets(self, company: Int, day: Int) -> Set<Int> {
  var found = Set<Int>()
  for (member, _) in @markets.keys() {
    if @top(member, day) == @top(company, day) {
      found.extend(latest(@markets, member, day) else [])
    }
  }

  found
}

pub fn Records.compete(self, one: Int, other: Int, day: Int) -> Bool {
  @top(one, day) != @top(other, day)
    and @group_markets(one, day).has_any(@group_markets(other, day))
}
