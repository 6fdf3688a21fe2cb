// Lets a scene edit the store just before the server starts, with no route to refuse the edit. A
// setting is the only way to reach `main`, so the edits are sent as JSON.
import json { Json }
import server/rules
import server/saved_state { Tx }
import server/scenarios { start }
import ./main
import ./scenes { analysts_setting }
import ./state { database, State }

// Like `with_server`, for a scene that calls `start_after_edits`. `apply` makes one of its edits.
pub fn with_editable_store<E: Json + Owned>(
  apply: concurrent fn(E, edit State, edit Tx),
  scene: fn(),
) {
  scenarios.run(() => {
    save_edits(json.decode<List<E>>(Env.get("STORE_EDITS") else "[]"), apply) catch _ { return 1 }
    main.main()
  }, settings: [analysts_setting], scene)
}

// Saves each edit in a write of its own, and then starts the server. A setting lasts, so later
// starts make the same edits again, until this is called with others or with none.
pub fn start_after_edits<E: Json>(edits: [E]) { start(["STORE_EDITS={json.encode(edits)}"]) }

fn save_edits<E>(edits: [E], apply: concurrent fn(E, edit State, edit Tx)) {
  if edits.is_empty() { return }
  with saved_state.Store = database.open() {
    for each in edits {
      database.change(rules.no_caller(), (state, tx) => apply(each, edit state, edit tx))
    }

    database.close()
  }
}
