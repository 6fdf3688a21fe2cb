// Why a write is refused, and in what order. A route makes its edit through these functions, which
// fail to refuse it, and that discards the edit. They run inside the write, so no other write can
// come between a check and its edit, and a repeated idempotency key gets its first reply.
import error
import json
import server/http { Request, Response }
import ./change_view
import ./conflicts { Conflict, repeats_none }
import ./experience { Year }
import ./ownership { Change, EntityId }
import ./state { ChangeId, Entity, State }

// Whether a change is saved under a new id, or replaces the one that has its id.
pub type Purpose = record | correct

// The first reason that applies is the one that's given. A body that doesn't fit the types in
// ownership.stet has already got 400.
pub fn save_or_refuse(
  edit state: State,
  request: Request,
  purpose: Purpose,
  id: ChangeId,
  change: Change,
) {
  claim if succeeds { repeats_none(state.changes, id, change) }

  refuse_bad_fields(change)  // 400
  match purpose {
    :record => state.changes.insert(id, change)
    :correct => {
      refuse_missing_or_altered(state, request, id)  // 404, and then 412
      state.changes.put(id, change)
    }
  }

  for entity in change.terms.parties() { refuse_conflict(state, entity) }  // 409
  refuse_duplicate(state, id, change)                                      // 409
}

// Removing a change can't cause a conflict.
pub fn withdraw_or_refuse(edit state: State, request: Request, id: Str) {
  refuse_missing_or_altered(state, request, id)
  state.changes.remove(id)
}

// Saves an entity that has reported a year, which may be after its end.
pub fn report_or_refuse(edit state: State, id: EntityId, entity: Entity) {
  state.entities.put(id, entity)
  refuse_conflict(state, id)
}

// The types can't refuse these, since changes that an older release saved may have them.
fn refuse_bad_fields(change: Change) {
  if Year.of(change.date.year) is none {
    fail error.with_field(error.bad_request("must be from 1900-01-01 to 2199-12-31"), "date")
  }

  if change.terms is :partial_sale(sale)
      and sale.last_year is not none
      and not sale.shares.has(sale.predecessor) {
    fail error.with_field(error.bad_request("needs the seller to keep a share"), "last_year")
  }
}

fn refuse_missing_or_altered(state: State, request: Request, id: Str) {
  stored = error.found(state.changes.get(id))
  if request.header("if-match") is not none
      and request.check_preconditions(change_view.version(id, stored)) is :precondition_failed {
    fail error.new(412, "this change is no longer as it was read", code: "precondition_failed")
  }
}

fn refuse_conflict(state: State, entity: EntityId) {
  if conflicts.of_entity(state, entity) is some(conflict) { fail error_for(conflict) }
}

fn refuse_duplicate(state: State, id: ChangeId, change: Change) {
  claim if succeeds { repeats_none(state.changes, id, change) }

  :partial_sale(sale) = change.terms else return
  if conflicts.repeated_sale(state.changes, id, change) is some(other) {
    fail error_for(Conflict { kind: :duplicate_change, entity: sale.predecessor, repeated: other })
  }
}

fn error_for(conflict: Conflict) -> error.Error {
  var values: List<(Text, Text)> = [("entity", conflict.entity)]
  if conflict.ends_on is some(date) { values.push(("ends_on", "{date}")) }
  if conflict.repeated is some(id) { values.push(("change", id)) }
  error.with_sentence(error.conflict(code: "{conflict.kind}"), explanation(conflict.kind), values)
}

table explanation(kind: conflicts.Kind) -> Literal {
  :unknown_entity   => "this entity isn't registered"
  :change_after_end => "this entity would take part in a change after the one that ends it"
  :year_after_end   => "this entity would have figures for a year that begins after it ends"
  :duplicate_change => "this entity already has a sale with the same date and shares"
}

// Makes the response for any failure. It's the library's usual one, plus the values from a 409.
pub fn respond(request: Request, failure: error.Error) -> Response {
  (message, values) = failure.sentence() else return http.coded_errors(request, failure)
  var body = json.object().put("error", failure.client_code()).put("message", message)
  for (name, value) in values { body = body.put(name, value) }
  http.json(failure.status, body.finish())
}
