import file_details
import sim
import system { FakeDisk, FakeLog }
import tasks
import server/scenarios {
  checkpoint, day, kill, move_clock, power_loss, start_command, wait, write_file,
}

// The nights that the log says were started, merged or skipped.
fn reported_nights(lines: [Text]) -> List<Text> {
  lines
    .filter(line => ["taking the snapshot", "merged", "skipped"].any(word => line.contains(word)))
    .filter_map(
      line => line.words()
        .first_where(word => word.ends_with("T02:00:00.000Z"))
        .map(word => "{word[..10]}")
    )
}

test "each night is reported once, through a power cut, downtime and a clock that's set back"
    with scenarios {
  scenarios.run(main, autostart: false, () => {
    write_file("notes.txt", "milk")
    since = checkpoint()
    first = start_command("")
    wait(day)
    expect start_command("").wait_for_exit(1s) == 1  // A second agent is kept out.
    power_loss()

    wait(day * 3)
    second = start_command("")
    wait(1m)
    second.signal(:kill)

    move_clock(day * -2)
    third = start_command("")
    wait(day * 3)
    lines = (first.stderr() + second.stderr() + third.stderr()).lines().map(line => "{line}")
    expect reported_nights(lines)
      == ["2027-03-02", "2027-03-04", "2027-03-05", "2027-03-03", "2027-03-06"]
  })
}

fn disk_with_notes() -> FakeDisk {
  var disk = FakeDisk.new()
  disk.files["notes.txt"] = copy "milk".bytes
  disk
}

test "no night is reported twice, whatever crashes or fails"
    with Log = FakeLog.new(), Fs, Disk, FileInfo, FileControl = disk_with_notes() {
  io.make_folders("snapshots")
  simulate(() => sim.with_crashes(() => {
    _ = tasks.within(50h, () => keep_backups() catch _ {})  // It stops if it can't save.
  }))

  nights = reported_nights(Log.lines)
  expect Set.of(nights).size == nights.size

  // Nor is an attempt made twice, or a fourth one at all.
  tries = attempts(Log.lines)
  expect Set.of(tries).size == tries.size and not tries.any(line => line.ends_with("attempt 4"))
}

// The attempts that the log says were made.
fn attempts(lines: [Text]) -> List<Text> {
  lines.filter(
    line => line.contains("taking the snapshot") or line.contains("retrying the snapshot")
  )
}

fn run_for(time: Duration) {
  io.make_folders("snapshots")
  _ = tasks.within(time, () => keep_backups())
}

test "a night that keeps failing is tried three times, and so is the next"
    with Log = FakeLog.new(), Fs, Disk, FileInfo, FileControl = FakeDisk.new() {
  _ = clock.sleep_until(Clock.now().round_up(24h))
  run_for(48h)
  expect reported_nights(Log.lines).size == 2 and attempts(Log.lines).size == 6
  expect Log.lines.count(line => line.contains("gave up")) == 2
}

test "a save from before retries gets them, even for the night that was interrupted"
    with Log = FakeLog.new(), Fs, Disk, FileInfo, FileControl = disk_with_notes() {
  night = Clock.now().round_down(1s)
  var job = Controller.new("nightly snapshot", after: night - 1s)
  _ = job.tick(night, after => after + 1s)
  io.make_folders("snapshots")
  io.save(state_file, job.save())

  run_for(1m)
  expect attempts(Log.lines).size == 1 and Log.lines.any(line => line.ends_with("as attempt 2"))
  expect io.read("snapshots/notes-{night.seconds()}.txt") == "milk".bytes
}

fn snapshots() -> List<Path> {
  io.list_names("snapshots").filter_map(name => {
    path: Path = "snapshots/{name}"
    if name.starts_with("notes-") { path } else { none }
  })
}

test "only its owner can read a snapshot, whatever the notes' mode"
    with Log = FakeLog.new(), Fs, Disk, FileInfo, FileControl = disk_with_notes() {
  expect Fs.default_umask == 0o022
  file_details.chmod("notes.txt", each(0o600, 0o644))
  _ = clock.sleep_until(Clock.now().round_up(24h))
  run_for(24h)
  paths = snapshots()
  expect paths.size == 1 and io.read_text(paths[0]) == "milk"
  expect file_details.metadata(paths[0], follow: false)?.mode == 0o600
}

type Attempt = Int where 1 <= it <= 3

// Leaves what a kill would, just after this attempt had written tonight's snapshot.
fn interrupt_after_snapshot(attempt: Attempt) -> Path {
  night = Clock.now().round_up(24h) + 2h
  _ = clock.sleep_until(night)
  policy = Policy { on_overlap: :skip, max_attempts: 3 }
  var job = Controller.new("nightly snapshot", after: night - 1s, policy: policy)
  for tried in 0..attempt {
    if tried > 0 { job.abandon(night, tried) }
    _ = job.tick(night, after => (after - 2h).round_down(24h) + 26h)
  }

  io.make_folders("snapshots")
  io.save(state_file, job.save())
  path: Path = "snapshots/notes-{night.seconds()}.txt"
  io.save(path, "milk")
  path
}

test "a snapshot that was finished before a crash is kept, and its night is done"
    with Log = FakeLog.new(), Fs, Disk, FileInfo, FileControl = FakeDisk.new() {
  path = interrupt_after_snapshot(each(1, 2, 3))
  file_details.chmod(path, 0o644)
  if each(true, false) { io.save("notes.txt", "") }
  run_for(12h)
  expect io.read_text(path) == "milk"
  expect file_details.metadata(path, follow: false)?.mode == 0o644
  expect Log.lines.size == 1 and Log.lines[0].contains("kept the finished snapshot")

  io.save("notes.txt", "eggs")
  run_for(24h)
  expect snapshots().map(snapshot => io.read_text(snapshot)) == ["milk", "eggs"]
}

test "the nights after a kept snapshot don't overlap it, however long the agent was down"
    with Log = FakeLog.new(), Fs, Disk, FileInfo, FileControl = FakeDisk.new() {
  _ = interrupt_after_snapshot(1)
  io.save("notes.txt", "eggs")
  _ = clock.sleep_until(Clock.now() + each(24h, 30h, 80h))
  run_for(1h)
  expect snapshots().map(snapshot => io.read_text(snapshot)) == ["milk", "eggs"]
  expect not Log.lines.any(line => line.contains("skipped"))
}

test "a retry keeps the snapshot of an attempt that was thought to have failed"
    with Log = FakeLog.new(), Fs, Disk, FileInfo, FileControl = FakeDisk.new() {
  path = interrupt_after_snapshot(1)
  var job = load_or_create()
  for run in job.running() { job.report_failure(run.scheduled, Clock.now()) }
  io.save(state_file, job.save())
  if each(true, false) { io.save("notes.txt", "") }

  run_for(12h)
  expect io.read_text(path) == "milk"
  expect Log.lines.size == 2 and Log.lines[1].contains("kept the finished snapshot")
}

test "a folder that has a snapshot's name doesn't count as one"
    with Log = FakeLog.new(), Fs, Disk, FileInfo, FileControl = disk_with_notes() {
  path = interrupt_after_snapshot(1)
  io.remove(path)
  io.make_folders(path)
  run_for(12h)
  expect Log.lines.count(line => line.contains("gave up")) == 1
}
