// What the queries about one entity have in common.
import error
import tasks
import url
import server/http { Request, Response }
import ./ownership { EntityId }
import ./state { database, State }

// The library ignores an unknown parameter and takes an empty one as left out, so a misspelled
// `as_of` would otherwise be answered for today.
pub fn check_parameters(request: Request, known: [Str]) {
  query = request.target().cut('?').1 else return
  for parameter in url.parse_query(query) {
    if not known.has(parameter.name) { fail error.bad_request("a query parameter is unknown") }
    if parameter.value.is_empty() { fail error.bad_request("a query parameter is empty") }
  }
}

// Works out a query's JSON, and refuses it with 422 past `limits`. The route's own limits would end
// it with a 5xx, so they have to leave room for these to come first.
pub fn answer(
  request: Request,
  entity: EntityId,
  limits: tasks.Limits,
  work_out: pure fn(State) -> Text fails error.Error,
) -> Response {
  tasks.isolated(limits: limits, () => database.read(request, state => {
    if not state.entities.has(entity) { fail error.not_found() }
    http.json(200, work_out(state))
  })) catch tasks.StopReport(report) {
    fail refusal(report)
  }
}

fn refusal(report: tasks.StopReport) -> error.Error {
  match report.reason {
    :memory if report.out_of_shared_memory => error.new(503, "other work holds the memory")
    :cpu | :memory => too_large()
    :canceled | :shutdown => error.new(503, "the query was stopped")
    :panic => error.new(500, "the query panicked")
  }
}

pub fn too_large() -> error.Error {
  error.new(422, "this query is too large to answer", code: "query_too_large")
}
