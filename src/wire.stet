// Types that the requests and replies of several routes share.
import json { Json }
import sql { Row }
import server/owned

pub type Name = Text where not it.is_blank() and it.char_count() <= 100
pub type Reason = Text where not it.is_blank() and it.char_count() <= 2000

// The reply to a request that adds a row.
pub data Added is Json, Row { id: Int }

// Reads a list's `after` and `limit` from the query string.
pub type Paging = owned.Wanted<500>
