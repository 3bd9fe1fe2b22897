// Values that several routes read or reply with.
import json { Json }
import sql { Row }
import unicode
import server/owned

pub type Name = Text
  where it.char_count() <= 100 and not unicode.trim(it).is_empty(), "must be 1 to 100 characters"

// Reads a list's `after` and `limit` from the query string.
pub type Paging = owned.Wanted<100>

pub data Added is Json, Row { id: Int }
