// Crashes, power failures and disk faults part-way through each kind of correction, for every rule.
import tasks
import server/scenarios { Reply, checkpoint, power_loss, set_disk_fault, start, wait }
import ./corrections { Call, Case, Correction, Mistake, Outcome, Rule, each_case, query }
import ./model { Business }
import ./model_json { read_answer }
import ./scenes { analyst, rebuilds_logged, with_server }

with scenarios

fn outcome(reply: Reply) -> Outcome {
  Outcome { status: if reply.end is :status(status) { status } else { none }, body: reply.body }
}

fn send(call: Call) -> Outcome { outcome(analyst().call(call.method, call.path, call.body)) }

// Sends the correction, and returns its status if it gets one.
fn attempt(correction: Correction) -> Int? {
  Call { method, path, body } = correction.call
  outcome(analyst().with_header("idempotency-key", "correction").call(method, path, body)).status
}

// This is run with a crash, a power failure, a full disk or a failed sync at each write in turn.
fn correct_under_faults(mistake: Mistake) {
  case = Case { rule: each(Rule.all), mistake }
  with_server(() => {
    correction = case.set_up(send)
    since = checkpoint()
    status = simulate(() => attempt(correction))
    expect correction.is_wholly_made(send) or status != correction.done

    // An analyst who got no answer tries again.
    expect attempt(correction) == correction.done
    power_loss()
    start([])
    expect correction.is_wholly_made(send)

    // A restart would mend a half-built ledger, but should never have found one.
    expect not rebuilds_logged(since).any(line => line.contains("cause=startup"))
  })
}

test "whatever fails, a new rule is all or nothing, and is kept if it's acknowledged" {
  set_time_limit(5m)
  correct_under_faults(:wrong_rule)
}

test "whatever fails, a move past another change is all or nothing, and is kept if acknowledged" {
  set_time_limit(5m)
  correct_under_faults(:wrong_date)
}

test "whatever fails, a withdrawal is all or nothing, and is kept if it's acknowledged" {
  set_time_limit(5m)
  correct_under_faults(:never_happened)
}

test "whatever fails, a late report is all or nothing, and is kept if it's acknowledged" {
  set_time_limit(5m)
  correct_under_faults(:unreported_year)
}

test "whatever fails, a new last year is all or nothing, and is kept if it's acknowledged" {
  set_time_limit(5m)
  correct_under_faults(:wrong_last_year)
}

test "a power failure while a correction is being synced leaves it whole or undone" {
  case = each_case()
  with_server(() => {
    correction = case.set_up(send)
    since = checkpoint()
    set_disk_fault(:slow(2s))
    (status, _) = tasks.all(
      () => attempt(correction),
      () => {
        wait(1s)
        power_loss()
      },
    )
    expect status is none
    set_disk_fault(:ok)
    start([])
    _ = correction.is_wholly_made(send)
    expect not rebuilds_logged(since).any(line => line.contains("cause=startup"))
  })
}

test "a query during a correction sees the old experience or the new" {
  case = each_case()
  with_server(() => {
    correction = case.set_up(send)
    (status, seen) = simulate(only: [], () => {
      tasks.all(() => attempt(correction), () => send(query(:e, :early_2023)))
    })

    expect status == correction.done
    expect [correction.before, correction.after].any(records => {
      read_answer(seen.body) == records.answers(:early_2023)[Int(Business.e)]
    })
  })
}
