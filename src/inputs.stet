// Inputs that several routes take.
import error
import format
import url
import server/db
import server/http
import server/owned

pub type Name = Text where 1 <= it.char_count() <= 100

// A list's `after` and `limit`, from the query string.
pub type Paging = owned.Wanted<100>

// The parameters that a list's record of filters is read from. Keep them in a constant, for `page`.
pub fn filter_names<Filter: http.Query>() -> List<Str> { format.names_of<Filter, http.InQuery>() }

// Returns the page that a list is asked for. It fails with 400 if the query has anything but paging
// and the list's own `filters`, since the library would ignore that, and the list would seem to be
// filtered.
pub fn page<most>(
  request: http.Request,
  paging: owned.Wanted<most>,
  filters: [Str] = [],
) -> db.PageRequest {
  (_, query) = request.target().cut('?')
  for param in url.parse_query(query else "") {
    if param.name is "limit" | "after" or filters.has(param.name) { continue }
    fail error.with_field(error.bad_request("isn't a parameter of this list"), param.name)
  }

  paging.page()
}
