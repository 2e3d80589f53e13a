// Types that several routes read or send.
import json { Json }
import sql { Row }
import unicode
import server/owned

pub type Name = Text
  where not unicode.trim(it).is_empty() and it.char_count() <= 200, "must have 1 to 200 characters"

pub data NewName is Json { name: Name }
pub data Named is Json, Row { id: Int, name: Text }

// The reply to a request that adds a row.
pub data Added is Json, Row { id: Int }

// Reads a list's `after` and `limit` from the query string.
pub type Paging = owned.Wanted<100>
