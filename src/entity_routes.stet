// The routes for entities, which are the businesses that have experience.
import error
import json { Json }
import server/http { Request, Response, SignedIn }
import server/verbs { Verbs }
import ./state { database, Entity, EntityId, Name }

pub fn add_routes(edit router: http.Router<Text>) { router.write("PUT /entities/:id", register) }

data EntityBody is Json { name: Name }
data EntityView is Json { id: Text, name: Text }

// Registers an entity, or renames one that's already registered.
fn register(caller: SignedIn<Text>, request: Request, id: Str, body: EntityBody) -> Response {
  entity_id = error.check_field("id", EntityId.of(id), "must be 1 to 64 of a-z, 0-9, - and _")
  database.write(request, caller, (state, _) => {
    is_new = not state.entities.has(entity_id)
    state.entities.put(entity_id, Entity { name: body.name })
    http.json_of(if is_new { 201 } else { 200 }, EntityView { id, name: body.name })
  })
}
