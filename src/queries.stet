// What the three queries about one entity have in common. Each one's route reads a Question, and
// gives `answer` the function that works it out.
import error
import format
import tasks
import time { Date }
import url
import server/http { Request, Response }
import ./ownership { EntityId }
import ./state { database, State }

pub data Question { entity: EntityId, as_of: Date }

// `Q` is the route's query, whose fields are the parameters that it takes. The library ignores an
// unknown parameter and takes an empty one as left out, so a misspelled `as_of` would otherwise be
// answered for today.
pub fn read_question<Q: http.Query>(request: Request, entity: EntityId, as_of: Date?) -> Question {
  if request.target().cut('?').1 is some(query) {
    for parameter in url.parse_query(query) {
      if not parameter_names<Q>.has(parameter.name) {
        fail error.bad_request("a query parameter is unknown")
      }

      if parameter.value.is_empty() { fail error.bad_request("a query parameter is empty") }
    }
  }

  Question { entity, as_of: as_of else time.date(Clock.now()) }
}

const parameter_names<Q: http.Query>: List<Str> = format.names_of<Q, http.InQuery>()

// A query is refused with 422 past these. README.md gives each query's.
pub data Limits { cpu: Duration, memory: Int }

// The route's own limits would end a query with a 5xx, so they leave room for these to come first.
pub fn Limits.for_route(self) -> http.Options {
  http.Options { cpu: @cpu * 2, memory: max(2 * @memory, 1 << 30) }
}

// `work_out` returns the answer's JSON. It's only called if the entity is registered.
pub fn answer(
  request: Request,
  question: Question,
  limits: Limits,
  work_out: pure fn(State) -> Text fails error.Error,
) -> Response {
  for_task = tasks.Limits { cpu: :total(limits.cpu), memory: limits.memory }
  tasks.isolated(limits: for_task, () => database.read(request, state => {
    if not state.entities.has(question.entity) { fail error.not_found() }
    http.json(200, work_out(state))
  })) catch tasks.StopReport(report) {
    fail refusal(report)
  }
}

fn refusal(report: tasks.StopReport) -> error.Error {
  match report.reason {
    :memory if report.out_of_shared_memory => error.new(503, "other work holds the memory")
    :cpu | :memory => too_large()
    :canceled | :shutdown => error.new(503, "the query was stopped")
    :panic => error.new(500, "the query panicked")
  }
}

pub fn too_large() -> error.Error {
  error.new(422, "this query is too large to answer", code: "query_too_large")
}
