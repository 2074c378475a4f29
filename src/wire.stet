// Types that the requests and replies of several routes share.
import error
import format
import json { Json }
import sql { Row }
import unicode
import url
import server/http
import server/owned

pub type Name = Text where not it.is_blank() and it.char_count() <= 100
pub type Explanation = Text where not it.is_blank() and it.char_count() <= 2000

// People type one name in several ways, so this ignores case, and spaces at either end.
pub fn is_among(name: Str, names: [Text]) -> Bool {
  key = unicode.name_key(name)
  names.any(other => unicode.name_key(other) == key)
}

// The reply to a request that adds a row.
pub data Added is Json, Row { id: Int }

// Reads a list's `after` and `limit` from the query string.
pub type Paging = owned.Wanted<500>

const query_names<T: http.Query>: List<Str> = format.names_of<T, http.InQuery>()

// Reads a query, but first refuses any name that isn't one of T's, which the library would ignore.
pub fn read_strict_query<T: http.Query + http.Input>(
  request: http.Request,
  query: http.Later<T>,
) -> T {
  for param in url.parse_query(request.target().cut('?').1 else "") {
    if query_names<T>.has(param.name) { continue }
    refusal = error.bad_request("isn't a name that this route takes", code: "unknown_name")
    fail error.with_field(refusal, param.name)
  }

  query.read()
}
