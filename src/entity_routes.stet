// The routes for entities, which are the businesses that have experience, and for their own years.
import error
import json { Json }
import server/http { Request, Response, SignedIn }
import server/verbs { Verbs }
import ./experience { Amount, Figures, Year, YearView }
import ./ownership { EntityId }
import ./paging { PageQuery }
import ./refusals
import ./state { database, Entity, Name }

pub fn add_routes(edit router: http.Router<Text>) {
  router.read("GET /entities", list)
  router.read("GET /entities/:id", show)
  router.write("PUT /entities/:id", register)
  router.write("PUT /entities/:id/years/:year", report_year)
  router.write("DELETE /entities/:id/years/:year", remove_year)
}

data EntityView is Json { id: Text, name: Text, own: List<YearView> }

fn view(id: Str, entity: Entity) -> EntityView {
  EntityView { id, name: entity.name, own: experience.view(entity.own) }
}

data EntityPage { entities: List<EntityView>, next: Text? }
EntityPage is Json { writes_null = true }

fn list(_: SignedIn<Text>, request: Request, query: PageQuery) -> EntityPage {
  database.read(request, state => {
    page =
      state.entities.all().page(query.from, query.limit, (id, entity) => some(view(id, entity)))
    EntityPage { entities: page.items, next: page.next }
  })
}

fn show(_: SignedIn<Text>, request: Request, id: EntityId) -> EntityView {
  view(id, error.found(database.read(request, state => state.entities.get(id))))
}

data EntityBody is Json { name: Name }

// Registers an entity, or renames one that's already registered.
fn register(caller: SignedIn<Text>, request: Request, id: Str, body: EntityBody) -> Response {
  entity_id = error.check_field("id", EntityId.of(id), "must be 1 to 64 of a-z, 0-9, - and _")
  database.write(request, caller, (state, _) => {
    existing = state.entities.get(entity_id)
    entity = Entity { name: body.name, own: existing?.own else Map() }
    state.entities.put(entity_id, entity)
    http.json_of(if existing is none { 201 } else { 200 }, view(id, entity))
  })
}

// With `max_entities`, this limit keeps the sum of every entity's figures within an Amount.
type Reported = Amount where it <= 100_000_000_000

data YearBody is Json { payroll: Reported, losses: Reported }

fn report_year(
  caller: SignedIn<Text>,
  request: Request,
  id: EntityId,
  year: Year,
  body: YearBody,
) -> Response {
  database.write(request, caller, (state, _) => {
    var entity = error.found(state.entities.get(id))
    entity.own[year] = Figures { payroll: body.payroll, losses: body.losses }
    refusals.report_or_refuse(edit state, id, entity)
    http.json_of(200, view(id, entity))
  })
}

fn remove_year(caller: SignedIn<Text>, request: Request, id: EntityId, year: Year) -> Response {
  database.write(request, caller, (state, _) => {
    var entity = error.found(state.entities.get(id))
    _ = error.found(entity.own.swap_remove(year))
    state.entities.put(id, entity)
    http.empty(204)
  })
}
