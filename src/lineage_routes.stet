// The routes that say whose history an entity carries, and where its own went.
import error
import json
import time { Date }
import server/http { Request, Response, SignedIn }
import server/verbs { Verbs }
import ./experience { Year }
import ./lineage { Period }
import ./ownership { EntityId }
import ./queries

const limits = queries.Limits { cpu: 5s, memory: 256 << 20 }

pub fn add_routes(edit router: http.Router<Text>) {
  router.with(limits.for_route(), group => {
    group.read("GET /entities/:id/sources", show_sources)
    group.read("GET /entities/:id/holders", show_holders)
  })
}

data RatingQuery is http.Query { as_of: Date?, first_year: Year = 1900, last_year: Year = 2199 }

fn RatingQuery.period(self) -> Period {
  if @first_year > @last_year {
    fail error.bad_request("first_year can't be after last_year")
  }

  Period { first_year: @first_year, last_year: @last_year }
}

fn show_sources(_: SignedIn<Text>, request: Request, id: EntityId, query: RatingQuery) -> Response {
  question = queries.read_question<RatingQuery>(request, id, query.as_of)
  period = query.period()
  queries.answer(request, question, limits, state => {
    json.encode(lineage.sources(state, question, period))
  })
}

fn show_holders(_: SignedIn<Text>, request: Request, id: EntityId, query: RatingQuery) -> Response {
  question = queries.read_question<RatingQuery>(request, id, query.as_of)
  period = query.period()
  queries.answer(request, question, limits, state => {
    json.encode(lineage.holders(state, question, period))
  })
}
