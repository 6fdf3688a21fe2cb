// A start that has more to mend than any request could write, as after a release that changes how
// experience is worked out.
import time { Date }
import server/rules
import server/saved_state
import server/scenarios { checkpoint, kill, start }
import ./experience { Figures, Year }
import ./main
import ./ownership { Change, Handover }
import ./scenes { carried, rebuilds_logged, token }
import ./state { database, Entity, State }

with scenarios

const years: List<Year> = List.filled_by(300, i => 1900 + i)
const owners = 8_000

// Each owner sells to the next.
fn add_history(edit state: State) {
  date = Date { year: 2200, month: 1, day: 1 }
  for n in 0..=owners { state.entities.insert("e{n}", Entity { name: "A business" }) }
  for n in 0..owners {
    terms = Handover { predecessor: "e{n}", successor: "e{n + 1}" }
    state.changes.insert(n.zero_pad(5), Change { date, terms: :acquisition(terms) })
  }
}

// Saves the history with no ledger. The figures come last, so that these writes are all small.
fn save_without_ledger() {
  most = Figures { payroll: 100_000_000_000, losses: 100_000_000_000 }
  with saved_state.Store = database.open() {
    database.change(rules.no_caller(), (state, _) => add_history(edit state))
    database.change(rules.no_caller(), (state, _) => state.ledger.clear())
    database.change(rules.no_caller(), (state, _) => {
      _ = state.entities.update("e0", entity => entity.own = Map.of(years, year => (year, most)))
    })

    database.close()
  }
}

// With UNBUILT set, this first saves that history.
fn main_after_saving() -> u8 {
  if Env.get("UNBUILT") is not none {
    save_without_ledger() catch _ { return 1 }
  }

  main.main()
}

test "a start rebuilds a ledger of over 64 MiB" {
  set_time_limit(5m)
  scenarios.run(main_after_saving, settings: ["ANALYST_TOKENS=ann:{token}"], () => {
    kill()
    since = checkpoint()
    start(["UNBUILT=1"])
    expect carried("e{owners}", "2200-01-01")
      == years.map(year => "{year} 100000000000.00 100000000000.00").join(", ")
    expect rebuilds_logged(since).count(line => line.ends_with("cause=startup")) == owners + 1
  })
}
