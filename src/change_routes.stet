// The routes for ownership changes.
import codec
import error
import format { Flat }
import json { Json }
import sha256
import time { Date }
import server/http { Request, Response, SignedIn }
import server/verbs { Verbs }
import ./ownership { Change, Terms }
import ./paging { PageQuery }
import ./refusals
import ./state { database, State }

pub fn add_routes(edit router: http.Router<Text>) {
  router.read("GET /changes", list)
  router.read("GET /changes/:id", show)
  router.write("POST /changes", record)
  router.write("PUT /changes/:id", correct)
  router.write("DELETE /changes/:id", withdraw)
}

data ChangeView is Json { id: Text, date: Date, terms: Flat<Terms> }

fn view(id: Str, change: Change) -> ChangeView {
  ChangeView { id, date: change.date, terms: Flat(change.terms) }
}

// An ETag is a hash of the change as it's shown, so nothing is saved for it.
fn version(id: Str, change: Change) -> http.Version {
  http.Version { tag: codec.hex(sha256.sha256(json.encode(view(id, change)))) }
}

fn reply(status: http.Success, id: Str, change: Change) -> Response {
  http.json_of(status, view(id, change)).header("etag", version(id, change).etag())
}

// Fails with 404 if there's no such change, or with 412 if it isn't the version that the request
// asks for. Call this inside the write, so that no other can come between them.
fn check_version(state: State, request: Request, id: Str) {
  stored = error.found(state.changes.get(id))
  if request.header("if-match") is not none
      and request.check_preconditions(version(id, stored)) is :precondition_failed {
    fail error.new(412, "this change is no longer as it was read", code: "precondition_failed")
  }
}

data ChangePage { changes: List<ChangeView>, next: Text? }
ChangePage is Json { writes_null = true }

fn list(_: SignedIn<Text>, request: Request, query: PageQuery) -> ChangePage {
  database.read(request, state => {
    in_order = state.changes.all_by(it => it.order)
    page = in_order.page(query.from, query.limit, (id, change) => some(view(id, change)))
    ChangePage { changes: page.items, next: page.next }
  })
}

fn show(_: SignedIn<Text>, request: Request, id: Str) -> Response {
  reply(200, id, error.found(database.read(request, state => state.changes.get(id))))
}

data ChangeBody is Json { date: Date, terms: Flat<Terms> }

fn record(caller: SignedIn<Text>, request: Request, body: ChangeBody) -> Response {
  change = Change { date: body.date, terms: body.terms.value }
  database.write(request, caller, (state, tx) => {
    refusals.check_fields(change)
    id = tx.new_id()
    state.changes.insert(id, change)
    refusals.check_change(state, id, change)
    reply(201, id, change)
  })
}

fn correct(caller: SignedIn<Text>, request: Request, id: Str, body: ChangeBody) -> Response {
  change = Change { date: body.date, terms: body.terms.value }
  database.write(request, caller, (state, _) => {
    refusals.check_fields(change)
    check_version(state, request, id)
    state.changes.put(id, change)
    refusals.check_change(state, id, change)
    reply(200, id, change)
  })
}

// Corrects a change that should never have been recorded. Removing one can't cause a conflict.
fn withdraw(caller: SignedIn<Text>, request: Request, id: Str) -> Response {
  database.write(request, caller, (state, _) => {
    check_version(state, request, id)
    state.changes.remove(id)
    http.empty(204)
  })
}
