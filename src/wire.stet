// Types that the requests and replies of several routes share.
import json { Json }
import sql { Row }
import unicode
import server/owned

pub type Name = Text where not it.is_blank() and it.char_count() <= 100
pub type Reason = Text where not it.is_blank() and it.char_count() <= 2000

// People type one name in several ways, so this ignores case, and spaces at either end.
pub fn is_among(name: Str, names: [Text]) -> Bool {
  key = unicode.name_key(name)
  names.any(other => unicode.name_key(other) == key)
}

// The reply to a request that adds a row.
pub data Added is Json, Row { id: Int }

// Reads a list's `after` and `limit` from the query string.
pub type Paging = owned.Wanted<500>
