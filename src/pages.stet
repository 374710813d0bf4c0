// The query of a route that gives a page of `items`. The library skips a name that it doesn't know,
// so a list that ignored a misspelled condition would look as if it had met it.
import url
import server/db
import server/http
import server/owned
import ./replies

// Fails with 400 if the query has any name but `after`, `limit` and the route's `other_names`.
pub fn wanted<most>(
  request: http.Request,
  paging: owned.Wanted<most>,
  other_names: [Str] = [],
) -> db.PageRequest {
  for param in url.parse_query(request.target().cut('?').1 else "") {
    if param.name is not "after" | "limit" and not other_names.has(param.name) {
      fail replies.bad_field(param.name, "isn't a known field", code: "unknown_name")
    }
  }

  paging.page()
}
