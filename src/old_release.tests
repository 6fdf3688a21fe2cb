// Saves changes as an older release did, which accepted some that are refused today.
import format { Flat }
import json { Json }
import time { Date }
import server/saved_state { Tx }
import server/scenarios { kill }
import ./ownership { Change, Terms }
import ./scenes { listed_ids }
import ./state { State }
import ./store_edits { start_after_edits, with_editable_store }

data Body is Json { date: Date, terms: Flat<Terms> }

fn save(body: Body, edit state: State, edit tx: Tx) {
  state.changes.insert(tx.new_id(), Change { date: body.date, terms: body.terms.value })
}

// Like `with_server`, for a scene that calls `add_old_change`.
pub fn with_upgraded_server(scene: fn()) { with_editable_store(save, scene) }

// Stops the server, saves a change, and starts it again. Returns the change's id.
pub fn add_old_change(change: Str) -> Text {
  known = listed_ids()
  kill()
  start_after_edits([json.decode<Body>(change)])
  start_after_edits<Body>([])  // Later starts mustn't save it again.
  [id] = listed_ids().filter(each => not known.has(each)) else panic("one change was saved")
  id
}
