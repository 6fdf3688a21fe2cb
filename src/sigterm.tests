// Sends the real `main` a SIGTERM part-way through a correction, restarts it and queries it.
import fake_net
import system { FakeDisk, FakeEnv, FakeLog }
import tasks
import server/fakes { FakeSignal }
import ./corrections { Call, Case, Outcome, each_case }
import ./main
import ./scenes { token }

fn environment() -> FakeEnv {
  FakeEnv { vars: Map.of_pairs([("ANALYST_TOKENS", "ann:{token}"), ("PORT", "8090")]) }
}

with fake_net,
  Env = environment(),
  Log = FakeLog.new(),
  Fs, Disk, FileInfo, FileControl = FakeDisk.new()

fn send(call: Call) -> Outcome {
  Call { method, path, body } = call
  head = "{method} {path} HTTP/1.1\r\nhost: localhost\r\nauthorization: Bearer {token}\r\n"
    + "content-type: application/json\r\ncontent-length: {body.size}\r\nconnection: close\r\n\r\n"
  (reply, _) = fakes.send_request(8090, head + body, false, 0)
  Outcome { status: reply.words().get(1)?.to_int(), body: reply.cut_text("\r\n\r\n").1 else "" }
}

// A disk whose syncs are slow from a given time on, which holds a correction open.
data SlowDisk { from: MonotonicTime, delay: Duration }

SlowDisk is Disk {
  forward open,
    open_like,
    open_to_change,
    open_above,
    save_target,
    draft,
    draft_in_turn,
    draft_like,
    create_to_replace,
    publish,
    copy_range,
    read_at,
    read_at_yielding,
    write_at,
    sync,
    resize,
    reserve,
    truncate_and_reopen,
    size,
    stat_file,
    lock,
    is_locked,
    sync_parent,
    unlink,
    keep_open,
    free_space,
    close,
    real_path

  fn sync_yielding(self, file: system.OpenFile, whole: Bool) -> Disk.sync_yielding {
    if Clock.monotonic() >= @from { _ = tasks.sleep(@delay) }
    Disk.sync_yielding(file, whole)
  }
}

// Starts the server, runs the client a second later, and waits for the server to stop. It's sent
// SIGTERM at `signal_at`, which counts from the start of the test.
fn run_until<T: Owned>(signal_at: Duration, client: concurrent fn() -> T) -> T {
  fakes.reset_process()
  with Signal = FakeSignal { at_ms: signal_at.ms() } {
    tasks.all(
      () => main.main(),
      () => {
        _ = tasks.sleep(1s)
        client()
      },
    ).1
  }
}

// Sends the correction on a disk whose syncs take this long, sends SIGTERM a second into that, and
// restarts. Returns whether the correction was acknowledged, and whether it's then in force.
fn interrupt_correction(case: Case, sync_time: Duration) -> (Bool, Bool) {
  began = Clock.monotonic()
  signal_at = 10s
  sent_at = began + signal_at - 1s
  (correction, answer) = with Disk = SlowDisk { from: sent_at, delay: sync_time } {
    run_until(signal_at, () => {
      correction = case.set_up(call => send(call))
      _ = tasks.sleep(sent_at - Clock.monotonic())
      answer = send(correction.call)
      expect Clock.monotonic() > began + signal_at  // The signal did come mid-correction.
      (correction, answer)
    })
  }

  is_made =
    run_until(Clock.monotonic() - began + 10s, () => correction.is_wholly_made(call => send(call)))
  expect not Log.lines.any(line => line.contains("cause=startup"))
  (answer.status == correction.done, is_made)
}

test "a correction that's under way at SIGTERM is finished, acknowledged and kept" {
  expect interrupt_correction(each_case(), 2s) == (true, true)
}

test "a correction that outlasts the shutdown isn't acknowledged, and is whole or undone" {
  (is_acknowledged, _) = interrupt_correction(each_case(), 60s)
  expect not is_acknowledged
}
