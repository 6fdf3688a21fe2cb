// A start that has more to mend than any request could write, as after a release that changes how
// experience is worked out.
import json { Json }
import time { Date }
import server/scenarios { checkpoint, kill }
import ./experience { Figures, Year }
import ./ownership { Change, Handover, PartialSale, Terms }
import ./scenes { carried, rebuilds_logged }
import ./state { Entity, State }
import ./store_edits { start_after_edits, with_editable_store }

with scenarios

// In `long`, each owner sells to the next. In `wide`, the first is divided among all the others, so
// that a single change has all the entries. Either ledger is over the store's usual 64 MiB.
table History | buyers: Int | last_buyer_gets: Str {
  long        | 8_000       | "100000000000.00"
  wide        | 10_000      | "10000000.00"
}

const years: List<Year> = List.filled_by(300, i => 1900 + i)

fn History.terms(self) -> List<Terms> {
  match self {
    :long => List.filled_by(@buyers, n => {
      :acquisition(Handover { predecessor: "e{n}", successor: "e{n + 1}" })
    })
    :wide => [
      :partial_sale(PartialSale {
        predecessor: "e0",
        shares: Map.of_pairs(List.filled_by(@buyers, n => ("e{n + 1}", 0.01))),
      }),
    ]
  }
}

fn History.add_to(self, edit state: State) {
  for n in 0..=@buyers { state.entities.insert("e{n}", Entity { name: "A business" }) }
  for n, terms in @terms() {
    date = Date { year: 2200, month: 1, day: 1 }
    state.changes.insert(n.zero_pad(5), Change { date, terms })
  }
}

// These save a history without its ledger. The figures come last, so that the writes are all small.
type Step = add_records | clear_ledger | add_figures

Step is Json

fn History.take_step(self, step: Step, edit state: State) {
  most = Figures { payroll: 100_000_000_000, losses: 100_000_000_000 }
  match step {
    :add_records => @add_to(edit state)
    :clear_ledger => state.ledger.clear()
    :add_figures =>
      _ = state.entities.update("e0", entity => entity.own = Map.of(years, year => (year, most)))
  }
}

test "a start rebuilds and saves the whole ledger, however long or wide the history" {
  set_time_limit(5m)
  history = each(History.all)
  figure = history.last_buyer_gets
  with_editable_store<Step>(
    (step, state, _) => history.take_step(step, edit state),
    () => {
      // The first start rebuilds every entity, so the second has nothing to mend.
      for (steps, mended) in [(Step.all[..], history.buyers + 1), ([], 0)] {
        kill()
        since = checkpoint()
        start_after_edits(steps)
        expect carried("e{history.buyers}", "2200-01-01")
          == years.map(year => "{year} {figure} {figure}").join(", ")
        expect rebuilds_logged(since).count(line => line.ends_with("cause=startup")) == mended
      }
    },
  )
}
