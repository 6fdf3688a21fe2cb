// The route that says what experience an entity carries, and whose it was.
import json { Json }
import tasks
import time { Date }
import server/http { Request, Response, SignedIn }
import server/verbs { Verbs }
import ./carried
import ./experience { YearView }
import ./ownership { EntityId, Terms }
import ./queries
import ./state { Entry, EntryKey, State }

// A query is refused past these. README.md gives them. The largest answer is well within `limits`.
const max_answer_bytes = 256 << 20
const limits = tasks.Limits { cpu: :total(10s), memory: 1 << 30 }

pub fn add_routes(edit router: http.Router<Text>) {
  router.with(http.Options { cpu: 20s, memory: 2 << 30 }, group => {
    group.read("GET /entities/:id/experience", show)
  })
}

data AsOf is http.Query { as_of: Date? }

data ExperienceView is Json {
  entity: Text,
  as_of: Date,
  carried: List<YearView>,
  inherited: List<Inheritance>,
}

data Inheritance is Json {
  change: Text,
  date: Date,
  rule: Text,
  predecessors: List<EntityId>,
  years: List<YearView>,
}

fn show(_: SignedIn<Text>, request: Request, id: EntityId, query: AsOf) -> Response {
  queries.check_parameters(request, ["as_of"])
  as_of = query.as_of else time.date(Clock.now())
  queries.answer(request, id, limits, state => write_answer(state, id, as_of, max_answer_bytes))
}

// Writes an ExperienceView an item at a time, so that it can stop as soon as it's too large.
fn write_answer(state: State, entity: EntityId, as_of: Date, max_bytes: Int) -> Text {
  years = experience.view(carried.on_date(state, entity, as_of))
  empty = json.encode(ExperienceView { entity, as_of, carried: years, inherited: [] })
  var body: Text = empty.strip_suffix(ending) else panic("`inherited` comes last")
  for row in state.ledger.all().under(entity).through((entity, as_of)) {
    item = inheritance(state, row.key(), row.value()) else continue
    if not body.ends_with("[") { body.push(',') }
    json.encode_to(item, edit body)
    if body.size + ending.size > max_bytes { fail queries.too_large() }
  }

  body.add(ending)
  body
}

const ending = "]}"

fn inheritance(state: State, key: EntryKey, entry: Entry) -> Inheritance? {
  (_, date, change) = key
  years = experience.view(try entry.inherited)
  (rule, predecessors) = state.read_change(change, stored => {
    (rule_name(stored.terms), stored.terms.predecessors().keys().sorted())
  })

  Inheritance { change, date, rule, predecessors, years }
}

fn rule_name(terms: Terms) -> Text {
  match terms {
    :acquisition(_) => "acquisition"
    :merger(_) => "merger"
    :partial_sale(_) => "partial_sale"
    :new_start(_) => "new_start"
  }
}
