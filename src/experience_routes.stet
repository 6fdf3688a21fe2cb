// The route that says what experience an entity carries, and whose it was.
import error
import json { Json }
import time { Date }
import server/http { Request, SignedIn }
import server/verbs { Verbs }
import ./carried
import ./experience { YearView }
import ./ownership { EntityId, Terms }
import ./queries
import ./state { database, State }

pub fn add_routes(edit router: http.Router<Text>) {
  router.read("GET /entities/:id/experience", show)
}

data AsOf is http.Query { as_of: Date? }

data ExperienceView is Json {
  entity: Text,
  as_of: Date,
  carried: List<YearView>,
  inherited: List<Inheritance>,
}

data Inheritance is Json {
  change: Text,
  date: Date,
  rule: Text,
  predecessors: List<EntityId>,
  years: List<YearView>,
}

fn show(_: SignedIn<Text>, request: Request, id: EntityId, query: AsOf) -> ExperienceView {
  queries.check_parameters(request, ["as_of"])
  as_of = query.as_of else time.date(Clock.now())
  database.read(request, state => {
    if not state.entities.has(id) { fail error.not_found() }
    years = experience.view(carried.on_date(state, id, as_of))
    ExperienceView { entity: id, as_of, carried: years, inherited: inheritances(state, id, as_of) }
  })
}

fn inheritances(state: State, entity: EntityId, as_of: Date) -> List<Inheritance> {
  state.ledger.all().under(entity).through((entity, as_of)).filter_map(row => {
    (_, date, change) = row.key()
    years = experience.view(try row.value().inherited)
    terms = state.changes.get(change)?.terms else panic("an entry's change is stored")
    predecessors = terms.predecessors().keys().sorted()
    Inheritance { change, date, rule: rule_name(terms), predecessors, years }
  })
}

fn rule_name(terms: Terms) -> Text {
  match terms {
    :acquisition(_) => "acquisition"
    :merger(_) => "merger"
    :partial_sale(_) => "partial_sale"
    :new_start(_) => "new_start"
  }
}
