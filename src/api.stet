// What the requests and replies of several routes have in common.
import json { Json }
import sql { Row }
import server/owned

pub type Name = Text where 1 <= it.char_count() <= 100
pub data Added is Json, Row { id: Int }

// Reads a list's `after` and `limit` from the query string.
pub type Paging = owned.Wanted<100>
