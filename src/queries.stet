// What the queries about one entity have in common.
import error
import url
import server/http { Request }

// The library ignores an unknown parameter and takes an empty one as left out, so a misspelled
// `as_of` would otherwise be answered for today.
pub fn check_parameters(request: Request, known: [Str]) {
  query = request.target().cut('?').1 else return
  for parameter in url.parse_query(query) {
    if not known.has(parameter.name) { fail error.bad_request("a query parameter is unknown") }
    if parameter.value.is_empty() { fail error.bad_request("a query parameter is empty") }
  }
}
