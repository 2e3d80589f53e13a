// Types that several routes read or send.
import json { Json }
import sql { Row }
import unicode

pub type Name = Text
  where not unicode.trim(it).is_empty() and it.char_count() <= 200, "must have 1 to 200 characters"

// The reply to a request that adds a row.
pub data Added is Json, Row { id: Int }
