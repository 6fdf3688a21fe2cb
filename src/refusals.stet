// Refuses a write that would make the records wrong, and says where.
import error
import json
import server/http { Request, Response }
import ./conflicts { repeats_none }
import ./experience { Year }
import ./ownership { Change, EntityId }
import ./state { ChangeId, State }

// Fails with 400 for a bad date or last year. The types can't refuse these, since saved changes may
// have them. Call this inside the write, so that a repeated idempotency key gets its first reply.
pub fn check_fields(change: Change) {
  if Year.of(change.date.year) is none {
    fail error.with_field(error.bad_request("must be from 1900-01-01 to 2199-12-31"), "date")
  }

  if change.terms is :partial_sale(sale)
      and sale.last_year is not none
      and not sale.shares.has(sale.predecessor) {
    fail error.with_field(error.bad_request("needs the seller to keep a share"), "last_year")
  }
}

// Call this after a change is recorded or corrected. It fails with 409 as `check` does for any of
// its parties, or else if it repeats another sale.
pub fn check_change(state: State, id: ChangeId, change: Change) {
  claim if succeeds { repeats_none(state.changes, id, change) }

  for entity in change.terms.parties() { check(state, entity) }
  if conflicts.repeated_sale(state.changes, id, change) is some(other) {
    :partial_sale(sale) = change.terms else panic("only a sale repeats another")
    fail error.with_sentence(
      error.conflict(code: "duplicate_change"),
      "this entity already has a sale with the same date and shares",
      [("entity", sale.predecessor), ("change", other)],
    )
  }
}

// Call this after an edit. It fails with 409, which discards the edit, if the entity's records
// are now in conflict.
pub fn check(state: State, entity: EntityId) {
  conflict = conflicts.of_entity(state, entity) else return
  fail match conflict {
    :unknown_entity => error.with_sentence(
      error.conflict(code: "unknown_entity"),
      "this entity isn't registered",
      [("entity", entity)],
    )
    :change_after_end(ends_on) => error.with_sentence(
      error.conflict(code: "change_after_end"),
      "this entity would take part in a change after the one that ends it",
      [("entity", entity), ("ends_on", "{ends_on}")],
    )
    :year_after_end(ends_on) => error.with_sentence(
      error.conflict(code: "year_after_end"),
      "this entity would have figures for a year that begins after it ends",
      [("entity", entity), ("ends_on", "{ends_on}")],
    )
  }
}

// Makes the response for any failure. It's the library's usual one, plus the values from a 409.
pub fn respond(request: Request, failure: error.Error) -> Response {
  (message, values) = failure.sentence() else return http.coded_errors(request, failure)
  var body = json.object().put("error", failure.client_code()).put("message", message)
  for (name, value) in values { body = body.put(name, value) }
  http.json(failure.status, body.finish())
}
