// The routes for ownership changes.
import error
import format { Flat }
import json { Json }
import time { Date }
import server/http { Request, Response, SignedIn }
import server/verbs { Verbs }
import ./ownership { Change, Terms }
import ./paging { PageQuery }
import ./refusals
import ./state { database }

pub fn add_routes(edit router: http.Router<Text>) {
  router.read("GET /changes", list)
  router.read("GET /changes/:id", show)
  router.write("POST /changes", record)
  router.write("PUT /changes/:id", correct)
  router.write("DELETE /changes/:id", withdraw)
}

data ChangeView is Json { id: Text, date: Date, terms: Flat<Terms> }

fn view(id: Str, change: Change) -> ChangeView {
  ChangeView { id, date: change.date, terms: Flat(change.terms) }
}

data ChangePage { changes: List<ChangeView>, next: Text? }
ChangePage is Json { writes_null = true }

fn list(_: SignedIn<Text>, request: Request, query: PageQuery) -> ChangePage {
  database.read(request, state => {
    in_order = state.changes.all_by(it => it.order)
    page = in_order.page(query.from, query.limit, (id, change) => some(view(id, change)))
    ChangePage { changes: page.items, next: page.next }
  })
}

fn show(_: SignedIn<Text>, request: Request, id: Str) -> ChangeView {
  view(id, error.found(database.read(request, state => state.changes.get(id))))
}

data ChangeBody is Json { date: Date, terms: Flat<Terms> }

fn record(caller: SignedIn<Text>, request: Request, body: ChangeBody) -> Response {
  change = Change { date: body.date, terms: body.terms.value }
  database.write(request, caller, (state, tx) => {
    refusals.check_fields(change)
    id = tx.new_id()
    state.changes.insert(id, change)
    refusals.check_change(state, id, change)
    http.json_of(201, view(id, change))
  })
}

fn correct(caller: SignedIn<Text>, request: Request, id: Str, body: ChangeBody) -> Response {
  change = Change { date: body.date, terms: body.terms.value }
  database.write(request, caller, (state, _) => {
    refusals.check_fields(change)
    if not state.changes.has(id) { fail error.not_found() }
    state.changes.put(id, change)
    refusals.check_change(state, id, change)
    http.json_of(200, view(id, change))
  })
}

// Corrects a change that should never have been recorded. Removing one can't cause a conflict.
fn withdraw(caller: SignedIn<Text>, request: Request, id: Str) -> Response {
  database.write(request, caller, (state, _) => {
    if not state.changes.has(id) { fail error.not_found() }
    state.changes.remove(id)
    http.empty(204)
  })
}
