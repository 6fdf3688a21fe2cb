// The routes for ownership changes.
import error
import format { Flat }
import json { Json }
import time { Date }
import server/http { Request, Response, SignedIn }
import server/verbs { Verbs }
import ./change_view { ChangeView, version, view }
import ./ownership { Change, Terms }
import ./paging { PageQuery }
import ./refusals
import ./state { database }

pub fn add_routes(edit router: http.Router<Text>) {
  router.read("GET /changes", list)
  router.read("GET /changes/:id", show)
  router.write("POST /changes", record)
  router.write("PUT /changes/:id", correct)
  router.write("DELETE /changes/:id", withdraw)
}

fn reply(status: http.Success, id: Str, change: Change) -> Response {
  http.json_of(status, view(id, change)).header("etag", version(id, change).etag())
}

data ChangePage { changes: List<ChangeView>, next: Text? }
ChangePage is Json { writes_null = true }

fn list(_: SignedIn<Text>, request: Request, query: PageQuery) -> ChangePage {
  database.read(request, state => {
    in_order = state.changes.all_by(it => it.order)
    page = in_order.page(query.from, query.limit, (id, change) => some(view(id, change)))
    ChangePage { changes: page.items, next: page.next }
  })
}

fn show(_: SignedIn<Text>, request: Request, id: Str) -> Response {
  reply(200, id, error.found(database.read(request, state => state.changes.get(id))))
}

data ChangeBody is Json { date: Date, terms: Flat<Terms> }

fn record(caller: SignedIn<Text>, request: Request, body: ChangeBody) -> Response {
  change = Change { date: body.date, terms: body.terms.value }
  database.write(request, caller, (state, tx) => {
    id = tx.new_id()
    refusals.save_or_refuse(edit state, request, :record, id, change)
    reply(201, id, change)
  })
}

fn correct(caller: SignedIn<Text>, request: Request, id: Str, body: ChangeBody) -> Response {
  change = Change { date: body.date, terms: body.terms.value }
  database.write(request, caller, (state, _) => {
    refusals.save_or_refuse(edit state, request, :correct, id, change)
    reply(200, id, change)
  })
}

// Corrects a change that should never have been recorded.
fn withdraw(caller: SignedIn<Text>, request: Request, id: Str) -> Response {
  database.write(request, caller, (state, _) => {
    refusals.withdraw_or_refuse(edit state, request, id)
    http.empty(204)
  })
}
