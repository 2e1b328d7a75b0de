// The library ignores a query's unknown fields, so a misspelled `known_on` would get today's
// belief. Each GET calls `check_fields` before it answers.
import error
import format
import url
import server/http { Request }

pub const fields<T: http.Query>: List<Str> = format.names_of<T, http.InQuery>()

// Fails with 400 if the query has any field but these.
pub fn check_fields(request: Request, taken: [Str]) {
  query = request.target().cut('?').1 else return
  for param in url.parse_query(query) {
    if not taken.has(param.name) {
      fail error.with_field(error.bad_request("isn't a field that this route takes"), param.name)
    }
  }
}
