import json { Json }
import time { Date }
import server/scenarios { checkpoint, kill, set_disk_fault, start }
import ./experience { Figures }
import ./scenes {
  acquisition, add_change, add_entity, analyst, carried, experience_of, rebuilds_logged, report,
  with_server,
}
import ./store_edits { start_after_edits, with_editable_store }

with scenarios

test "each entity that's rebuilt is logged with the cause, and no other is" {
  with_server(() => {
    for id in ["a", "b", "c", "x", "y"] { add_entity(id, [(2020, "10", "1")]) }
    _ = add_change(acquisition("2024-01-01", "b", "c"))
    _ = add_change(acquisition("2024-01-01", "x", "y"))

    before_change = checkpoint()
    id = add_change(acquisition("2022-01-01", "a", "b"))
    expect rebuilds_logged(before_change)
      == ["a", "b", "c"].map(entity => "entity={entity} cause=recorded change={id}")

    before_year = checkpoint()
    _ = report("a", 2021, "5", "0")
    expect rebuilds_logged(before_year)
      == ["b", "c"].map(entity => "entity={entity} cause=own_year of=a year=2021")
  })
}

test "no rebuild is logged for a change that isn't saved, a repeated request or a restart" {
  with_server(() => {
    for id in ["a", "b", "c"] { add_entity(id, [(2020, "10", "1")]) }
    client = analyst().with_header("idempotency-key", "sale-of-a")
    expect client.post("/changes", acquisition("2022-01-01", "a", "b")).status() == 201

    since = checkpoint()
    expect client.post("/changes", acquisition("2022-01-01", "a", "b")).status() == 201
    set_disk_fault(:full)
    expect analyst().post("/changes", acquisition("2023-01-01", "b", "c")).status() == 507
    set_disk_fault(:ok)
    kill()
    start([])
    expect since.was_logged("replayed the stored changes changes=1")
    expect rebuilds_logged(since).is_empty()
  })
}

test "a correction and a withdrawal log the entities that lose experience too" {
  with_server(() => {
    for id in ["a", "b", "c", "x"] { add_entity(id, [(2020, "10", "1")]) }
    id = add_change(acquisition("2022-01-01", "a", "b"))
    _ = add_change(acquisition("2024-01-01", "b", "c"))

    before_correction = checkpoint()
    _ = analyst().put("/changes/{id}", acquisition("2022-01-01", "a", "x"))
    expect rebuilds_logged(before_correction)
      == ["a", "b", "c", "x"].map(entity => "entity={entity} cause=corrected change={id}")

    before_withdrawal = checkpoint()
    _ = analyst().delete("/changes/{id}")
    expect rebuilds_logged(before_withdrawal)
      == ["a", "x"].map(entity => "entity={entity} cause=withdrawn change={id}")
  })
}

// The ways in which a faulty build might leave the ledger wrong.
type Damage = emptied | missing | no_such_change | other_date | no_party

Damage is Json

fn damage(kind: Damage, edit state: State, edit _tx: Tx) {
  for (key, entry) in state.ledger.all().to_list() {
    (entity, date, id) = key
    match kind {
      :emptied => _ = state.ledger.update(key, wrong => wrong.carried.clear())
      :missing => state.ledger.remove(key)
      :no_such_change => state.ledger.put((entity, date, "withdrawn"), entry)
      :other_date => state.ledger.put((entity, date.with_day(2), id), entry)
      :no_party => if entity == "b" { state.ledger.put(("x", date, id), entry) }
    }
  }
}

test "a restart rebuilds a wrong ledger from the stored changes" {
  (kind, mended) = each(
    (Damage.emptied, "b c"),
    (Damage.missing, "a b c"),
    (Damage.no_such_change, "a b c"),
    (Damage.other_date, "a b c"),
    (Damage.no_party, "x"),
  )

  with_editable_store(damage, () => {
    ids = ["a", "b", "c", "x"]
    for id in ids { add_entity(id, [(2020, "10", "1")]) }
    _ = add_change(acquisition("2024-01-01", "b", "c"))
    _ = add_change(acquisition("2022-01-01", "a", "b"))
    before = ids.map(id => experience_of(id, "2025-01-01").body)
    kill()
    since = checkpoint()
    start_after_edits([kind])
    expect carried("c", "2024-01-01") == "2020 30.00 3.00"
    expect ids.map(id => experience_of(id, "2025-01-01").body) == before
    expect rebuilds_logged(since) == mended.words().map(id => "entity={id} cause=startup")
  })
}

// Moves every change some years later, and reports a's 2023. It edits the records as a route that's
// added later might: several at once, and with no thought for the ledger.
fn postpone_and_report(years: Int, edit state: State, edit _tx: Tx) {
  for id in state.changes.all().keys() {
    _ = state.changes.update(id, change => change.date = Date {
      ..change.date,
      year: change.date.year + years,
    })
  }

  _ = state.entities.update("a", entity => entity.own[2023] = Figures { payroll: 5, losses: 0 })
}

test "a write that only edits the records has its successors rebuilt for it" {
  with_editable_store(postpone_and_report, () => {
    for id in ["a", "b", "c"] { add_entity(id, [(2020, "10", "1")]) }
    first = add_change(acquisition("2022-01-01", "a", "b"))
    _ = add_change(acquisition("2023-01-01", "b", "c"))
    kill()
    since = checkpoint()
    start_after_edits([2])  // So the first change moves past where the second was.
    expect carried("c", "2024-12-31") == "2020 10.00 1.00"
    expect carried("c", "2025-01-01") == "2020 30.00 3.00, 2023 5.00 0.00"

    // It was that write that rebuilt them, and not the start that followed.
    expect rebuilds_logged(since) == ["a", "b", "c"].map(
      entity => "entity={entity} cause=corrected change={first} other_edits=2"
    )
  })
}
