// The route that says what experience an entity carries, and whose it was.
import time { Date }
import server/http { Request, Response, SignedIn }
import server/verbs { Verbs }
import ./experience_answer
import ./ownership { EntityId }
import ./queries

// The largest answer that's allowed is well within these.
const limits = queries.Limits { cpu: 10s, memory: 1 << 30 }

pub fn add_routes(edit router: http.Router<Text>) {
  router.with(limits.for_route(), group => group.read("GET /entities/:id/experience", show))
}

data AsOf is http.Query { as_of: Date? }

fn show(_: SignedIn<Text>, request: Request, id: EntityId, query: AsOf) -> Response {
  question = queries.read_question<AsOf>(request, id, query.as_of)
  queries.answer(request, question, limits, state => experience_answer.write(state, question))
}
