// The server library skips the names in a query that a handler doesn't read. So a mistyped filter
// would get the answer for everything, unless its route checks them.
import error
import url
import server/http { Request }

// Fails with 400 if the request's query has a name that isn't `known`.
pub fn check_names(request: Request, known: [Str]) {
  query = request.target().cut('?').1 else return
  for param in url.parse_query(query) {
    if not known.has(param.name) {
      fail error.with_field(error.bad_request("this route doesn't take it"), param.name)
    }
  }
}
