// What several routes share: the types that they read or send, the error for a bad field, and
// today's date.
import error
import json { Json }
import sql { Row }
import time { Date }
import unicode
import server/owned
import ./spans { Span }

pub type Name = Text
  where not unicode.trim(it).is_empty() and it.char_count() <= 200, "must have 1 to 200 characters"

pub data NewName is Json { name: Name }
pub data Named is Json, Row { id: Int, name: Text }

// The reply to a request that adds a row.
pub data Added is Json, Row { id: Int }

// Reads a list's `after` and `limit` from the query string.
pub type Paging = owned.Wanted<100>

// Postgres has no year 0.
pub type Day = Date where it.year >= 1

// The reply puts the field's name before the problem.
pub fn invalid(field: Literal, problem: Literal) -> error.Error {
  error.with_field(error.bad_request("{problem}"), field)
}

// In UTC, so that every copy of the server agrees.
pub fn today() -> Date { time.date(Clock.now()) }

// Reads a request's `first_day` and `last_day`.
pub fn span_of(first_day: Date, last_day: Date) -> Span {
  claim succeeds == (first_day.day_number() <= last_day.day_number())
  claim if succeeds {
    result == Span { first: first_day.day_number(), last: last_day.day_number() }
  }

  days = Span { first: first_day.day_number(), last: last_day.day_number() }
  if days.is_empty() { fail invalid("last_day", "is before first_day") }
  days
}
