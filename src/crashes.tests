// Crashes, power failures and disk faults part-way through a correction, for every rule.
import tasks
import server/scenarios { Reply, checkpoint, power_loss, send_sigterm, set_disk_fault, start, wait }
import ./corrections { Rule, later_change, own_years }
import ./scenes { add_change, add_entity, analyst, carried, rebuilds_logged, with_server }

with scenarios

// Records the change under this rule, and returns its path.
fn set_up(rule: Rule) -> Text {
  for (id, years) in own_years { add_entity(id, years) }
  _ = add_change(later_change())
  "/changes/{add_change(rule.change())}"
}

// Returns the change's stored rule, having checked that all of the experience is that rule's.
fn checked_rule(path: Str) -> Rule {
  rule = Rule.from_name(analyst().get(path).text_at("rule")) else panic("it's one of the rules")
  expect own_years.map(((id, _)) => carried(id, "2024-01-01")) == rule.expected()
  rule
}

fn correct(path: Str, rule: Rule) -> Reply {
  analyst().with_header("idempotency-key", "correction").put(path, rule.change())
}

// This is run with a crash, a power failure, a full disk or a failed sync at each write in turn.
test "whatever fails, a correction is made whole or not at all, and kept if it's acknowledged" {
  set_time_limit(5m)
  rule = each(Rule.all)
  with_server(() => {
    path = set_up(rule.mistaken())
    since = checkpoint()
    reply = simulate(() => correct(path, rule))
    stored = checked_rule(path)
    expect stored == rule or (stored == rule.mistaken() and reply.end is not :status(200))

    // An analyst who got no answer tries again.
    expect correct(path, rule).status() == 200
    power_loss()
    start([])
    expect checked_rule(path) == rule

    // A restart would mend a half-built ledger, but should never have found one.
    expect not rebuilds_logged(since).any(line => line.contains("cause=startup"))
  })
}

test "a power failure while a correction is being synced leaves it whole or undone" {
  rule = each(Rule.all)
  with_server(() => {
    path = set_up(rule.mistaken())
    set_disk_fault(:slow(2s))
    (reply, _) = tasks.all(
      () => correct(path, rule),
      () => {
        wait(1s)
        power_loss()
      },
    )
    expect reply.end is not :status(_)
    set_disk_fault(:ok)
    start([])
    expect [rule, rule.mistaken()].has(checked_rule(path))
  })
}

test "a query during a correction sees the old experience or the new" {
  rule = each(Rule.all)
  with_server(() => {
    path = set_up(rule.mistaken())
    (reply, seen) = simulate(only: [], () => {
      tasks.all(() => correct(path, rule), () => carried("z", "2024-01-01"))
    })

    expect reply.status() == 200
    expect seen == rule.expected().last() or seen == rule.mistaken().expected().last()
  })
}
