// Lists of links, which are compared by the days that they cover.
import ./spans { Span }

// The days on which a company is tied to an owner, a subsidiary, a group or a market. A group goes
// by the id of the company at its top.
pub data Link { id: Int, days: Span }

pub spec fn is_linked(links: [Link], id: Int, day: Int) -> Bool {
  any link in links { link.id == id and link.days.first <= day <= link.days.last }
}

// Whether each link has some days, and all of them are in this span.
pub spec fn are_within(links: [Link], span: Span) -> Bool {
  every link in links { span.first <= link.days.first <= link.days.last <= span.last }
}

// Adds a link, unless it has no days.
pub fn add_link(edit links: List<Link>, id: Int, days: Span) {
  claim every other: Int {
    every day: Int {
      is_linked(links, other, day)
        == (is_linked(old links, other, day) or (other == id and days.has(day)))
    }
  }

  if not days.is_empty() { links.push(Link { id, days }) }
}

// Joins the links to one id whose days overlap or touch.
pub fn merged(links: [Link]) -> List<Link> {
  claim every id: Int {
    every day: Int { is_linked(result, id, day) == is_linked(links, id, day) }
  }

  sorted = links.sorted_by(link => (link.id, link.days.first))
  var joined = List<Link>()
  for at, link in sorted {
    invariant every id: Int {
      every day: Int {
        is_linked(joined, id, day) == is_linked(sorted[..at], id, day)
      }
    }

    // So a link that's joined to the last one never begins before it.
    invariant if joined.last() is some(last) {
      every later in sorted[at..] { later.id != last.id or last.days.first <= later.days.first }
    }

    if edit joined.last() is some(last)
        and last.id == link.id
        and link.days.first <= last.days.last + 1 {
      last.days.last = max(last.days.last, link.days.last)
    } else {
      joined.push(link)
    }
  }

  joined
}
