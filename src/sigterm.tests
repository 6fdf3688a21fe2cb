// Sends the real `main` a SIGTERM part-way through a correction, restarts it and queries it.
import fake_net
import json
import system { FakeDisk, FakeEnv, FakeLog }
import tasks
import server/fakes { FakeSignal }
import ./corrections { Rule, later_change, own_years }
import ./main
import ./scenes { figures, short_years, token }

fn environment() -> FakeEnv {
  FakeEnv { vars: Map.of_pairs([("ANALYST_TOKENS", "ann:{token}"), ("PORT", "8090")]) }
}

with fake_net,
  Env = environment(),
  Log = FakeLog.new(),
  Fs, Disk, FileInfo, FileControl = FakeDisk.new()

data Answer { status: Int?, body: Text }

fn send(method: Str, path: Str, body: Str = "") -> Answer {
  head = "{method} {path} HTTP/1.1\r\nhost: localhost\r\nauthorization: Bearer {token}\r\n"
    + "content-type: application/json\r\ncontent-length: {body.size}\r\nconnection: close\r\n\r\n"
  (reply, _) = fakes.send_request(8090, head + body, false, 0)
  Answer { status: reply.words().get(1)?.to_int(), body: reply.cut_text("\r\n\r\n").1 else "" }
}

// A disk whose syncs are slow from a given time on, which holds a correction open.
data SlowDisk { from: MonotonicTime, delay: Duration }

SlowDisk is Disk {
  forward open,
    open_like,
    open_to_change,
    open_above,
    save_target,
    draft,
    draft_in_turn,
    draft_like,
    create_to_replace,
    publish,
    copy_range,
    read_at,
    read_at_yielding,
    write_at,
    sync,
    resize,
    reserve,
    truncate_and_reopen,
    size,
    stat_file,
    lock,
    is_locked,
    sync_parent,
    unlink,
    keep_open,
    free_space,
    close,
    real_path

  fn sync_yielding(self, file: system.OpenFile, whole: Bool) -> Disk.sync_yielding {
    if Clock.monotonic() >= @from { _ = tasks.sleep(@delay) }
    Disk.sync_yielding(file, whole)
  }
}

// Starts the server, runs the client a second later, and waits for the server to stop. It's sent
// SIGTERM at `signal_at`, which counts from the start of the test.
fn run_until<T: Owned>(signal_at: Duration, client: concurrent fn() -> T) -> T {
  fakes.reset_process()
  with Signal = FakeSignal { at_ms: signal_at.ms() } {
    tasks.all(
      () => main.main(),
      () => {
        _ = tasks.sleep(1s)
        client()
      },
    ).1
  }
}

// Records the change under this rule, and returns its path.
fn set_up(rule: Rule) -> Text {
  for (id, years) in own_years {
    expect send("PUT", "/entities/{id}", `{"name":"A business"}`).status == 201
    for (year, payroll, losses) in years {
      expect send("PUT", "/entities/{id}/years/{year}", figures(payroll, losses)).status == 200
    }
  }

  expect send("POST", "/changes", later_change()).status == 201
  "/changes/{json.parse(send("POST", "/changes", rule.change()).body).at("id").text()}"
}

// Returns the change's stored rule, having checked that all of the experience is that rule's.
fn checked_rule(path: Str) -> Rule {
  name = json.parse(send("GET", path).body).at("rule").text()
  rule = Rule.from_name(name) else panic("it's one of the rules")
  carried = own_years.map(((id, _)) => {
    answer = send("GET", "/entities/{id}/experience?as_of=2024-01-01")
    short_years(json.parse(answer.body).at("carried").json())
  })

  expect carried == rule.expected()
  rule
}

// Corrects the change to this rule on a disk whose syncs take this long, sends SIGTERM a second
// into that, and restarts. Returns the correction's status, and the rule that's then in force.
fn interrupt_correction(rule: Rule, sync_time: Duration) -> (Int?, Rule) {
  began = Clock.monotonic()
  signal_at = 10s
  sent_at = began + signal_at - 1s
  (path, answer) = with Disk = SlowDisk { from: sent_at, delay: sync_time } {
    run_until(signal_at, () => {
      path = set_up(rule.mistaken())
      _ = tasks.sleep(sent_at - Clock.monotonic())
      answer = send("PUT", path, rule.change())
      expect Clock.monotonic() > began + signal_at  // The signal did come mid-correction.
      (path, answer)
    })
  }

  stored = run_until(Clock.monotonic() - began + 10s, () => checked_rule(path))
  expect not Log.lines.any(line => line.contains("cause=startup"))
  (answer.status, stored)
}

test "a correction that's under way at SIGTERM is finished, acknowledged and kept" {
  rule = each(Rule.all)
  expect interrupt_correction(rule, 2s) == (200, rule)
}

test "a correction that outlasts the shutdown isn't acknowledged, and is whole or undone" {
  rule = each(Rule.all)
  (status, stored) = interrupt_correction(rule, 60s)
  expect status != 200 and [rule, rule.mistaken()].has(stored)
}
