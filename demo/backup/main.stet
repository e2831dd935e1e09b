// A backup agent. Each night, within half an hour of 02:00 UTC, it copies notes.txt into
// snapshots/, and tries up to three times. It runs until it's stopped, and takes one snapshot for
// any nights that it missed. Only its owner can read a snapshot, and none is ever replaced.

import clock
import io
import recurring { AfterFailure, Controller, Policy, Run }
import zone { Zone }

const state_file: Path = "snapshots/controller.json"
const policy = Policy { max_jitter: 30m, on_overlap: :skip, max_attempts: 3 }

// Only the saved state is ever replaced. Any other file is written under a name that's free, and is
// private from the start.
claim before io.save(path) { path == state_file }
claim never uses files except [files.read, io.make_folders, io.lock, io.save, io.save_new_private]

fn load_or_create() -> Controller {
  saved = io.read(state_file) catch io.Error { reason: :missing, .. } {
    seed = u64(Random.below(1 << 62))
    return Controller.new("nightly snapshot", after: Clock.now(), policy: policy, seed: seed)
  }

  // A save keeps its own policy, except that one from before there were retries has to get them.
  var job = Controller.restore(saved)
  job.set_policy(Policy { ..job.policy, max_attempts: policy.max_attempts }, Clock.now())
  job
}

fn snapshot_path(run: Run) -> Path { "snapshots/notes-{run.scheduled.seconds()}.txt" }

// Says so and returns true if the night has its snapshot already. One only appears once it's whole.
fn keep_finished_snapshot(run: Run) -> Bool {
  if io.stat(snapshot_path(run))?.kind != :file { return false }
  Log.line("kept the finished snapshot for {run.scheduled}")
  true
}

fn write_snapshot(run: Run) {
  if keep_finished_snapshot(run) { return }
  io.save_new_private(snapshot_path(run), io.read("notes.txt"))
}

fn take_snapshot(edit job: Controller, run: Run) {
  if run.attempt == 1 {
    Log.line("taking the snapshot for {run.scheduled}")
  } else {
    Log.line("retrying the snapshot for {run.scheduled} as attempt {run.attempt}")
  }

  write_snapshot(run) catch e {
    Log.line("the snapshot failed: {e}")
    return log_outcome(run, job.report_failure(run.scheduled, Clock.now(), run.attempt))
  }

  job.finish(run.scheduled, Clock.now(), run.attempt)
}

// Ends an attempt that was running when the agent last stopped.
fn recover(edit job: Controller, run: Run) {
  if keep_finished_snapshot(run) {
    // Its real end is unknown, and if it were said to end now, the nights since would be skipped as
    // overlaps. So it's given the time of the last night that it stands for. The controller takes
    // that as a clock stepping back, and forgets the pauses and runs since. That's safe here: the
    // agent never pauses, no other run has started after this one, and no night is ever reopened.
    job.finish(run.scheduled, run.latest, run.attempt)
  } else {
    Log.line("the snapshot for {run.scheduled} may have been interrupted")
    log_outcome(run, job.abandon(run.scheduled, run.attempt))
  }
}

fn log_outcome(run: Run, outcome: AfterFailure) {
  if outcome is :given_up { Log.line("gave up on the snapshot for {run.scheduled}") }
}

fn keep_backups() {
  nightly = zone.parse_cron("0 2 * * *")
  utc = Zone.new_utc()
  var job = load_or_create()
  for run in job.running() { recover(edit job, run) }

  loop {
    tick = job.tick(Clock.now(), after => nightly.next(utc, after))

    // This has to come before the work, or a crash could start the same run again.
    io.save(state_file, job.save())

    var wake = tick.wake
    for decision in tick.decisions {
      match decision {
        :started(run) | :retried(run) => {
          take_snapshot(edit job, run)
          wake = :now  // The next tick saves the completion, and may start another run.
        }
        :merged(scheduled, cause, _) => Log.line("merged {scheduled} because of {cause}")
        :skipped(scheduled, cause) => Log.line("skipped {scheduled} because of {cause}")
        :timed_out(_, _, _) => panic("the agent sets no time limit")
      }
    }

    match wake {
      :now => {}
      :at(time) => if clock.sleep_until(time) is not :woke { return }
      :idle => return
    }
  }
}

fn main() {
  io.make_folders("snapshots")

  // Two agents with the same saved state would each start every run.
  _lock = io.lock("snapshots/", 0s)
  keep_backups()
}
