// Saves changes as an older release did, which accepted some that are refused today.
import format { Flat }
import json { Json }
import time { Date }
import server/rules
import server/saved_state
import server/scenarios { kill, start }
import ./main
import ./ownership { Change, Terms }
import ./scenes { analysts_setting, listed_ids }
import ./state { database }

data Body is Json { date: Date, terms: Flat<Terms> }

fn save(body: Str) {
  Body { date, terms } = json.decode<Body>(body)
  with saved_state.Store = database.open() {
    database.change(rules.no_caller(), (state, tx) => {
      state.changes.insert(tx.new_id(), Change { date, terms: terms.value })
    })

    database.close()
  }
}

// If OLD_CHANGE has a change, this first saves it, with no route to refuse it.
fn main_after_old_release() -> u8 {
  if Env.get("OLD_CHANGE") is some(body) and not body.is_empty() {
    save(body) catch _ { return 1 }
  }

  main.main()
}

// Like `with_server`, for a scene that calls `add_old_change`.
pub fn with_upgraded_server(scene: fn()) {
  scenarios.run(main_after_old_release, settings: [analysts_setting], scene)
}

// Stops the server, saves a change, and starts it again. Returns the change's id.
pub fn add_old_change(change: Str) -> Text {
  known = listed_ids()
  kill()
  start(["OLD_CHANGE={change}"])
  start(["OLD_CHANGE="])  // A setting lasts, and later starts mustn't save it again.
  [id] = listed_ids().filter(each => not known.has(each)) else panic("one change was saved")
  id
}
