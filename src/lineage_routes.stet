// The routes that say whose history an entity carries, and where its own went.
import error
import json { Json }
import tasks
import time { Date }
import server/http { Request, Response, SignedIn }
import server/verbs { Verbs }
import ./experience { Year }
import ./lineage { Question }
import ./ownership { EntityId }
import ./queries
import ./state { State }

// A query is refused past these. README.md gives them.
const limits = tasks.Limits { cpu: :total(5s), memory: 256 << 20 }

pub fn add_routes(edit router: http.Router<Text>) {
  router.with(http.Options { cpu: 10s, memory: 1 << 30 }, group => {
    group.read("GET /entities/:id/sources", show_sources)
    group.read("GET /entities/:id/holders", show_holders)
  })
}

data RatingQuery is http.Query { as_of: Date?, first_year: Year = 1900, last_year: Year = 2199 }

fn read_question(request: Request, entity: EntityId, query: RatingQuery) -> Question {
  queries.check_parameters(request, ["as_of", "first_year", "last_year"])
  RatingQuery { as_of, first_year, last_year } = query
  if first_year > last_year {
    fail error.bad_request("first_year can't be after last_year")
  }

  Question { entity, as_of: as_of else time.date(Clock.now()), first_year, last_year }
}

fn show_sources(_: SignedIn<Text>, request: Request, id: EntityId, query: RatingQuery) -> Response {
  answer(request, read_question(request, id, query), lineage.sources)
}

fn show_holders(_: SignedIn<Text>, request: Request, id: EntityId, query: RatingQuery) -> Response {
  answer(request, read_question(request, id, query), lineage.holders)
}

fn answer<T: Json>(
  request: Request,
  question: Question,
  work_out: pure fn(State, Question) -> T fails error.Error,
) -> Response {
  queries.answer(request, question.entity, limits, state => json.encode(work_out(state, question)))
}
