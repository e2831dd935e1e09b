import sim
import system { FakeDisk, FakeLog }
import tasks
import server/scenarios {
  checkpoint, day, kill, move_clock, power_loss, start_command, wait, write_file,
}

// The nights that the log says were started, merged or skipped.
fn reported_nights(lines: [Text]) -> List<Text> {
  lines
    .filter(line => ["taking the snapshot", "merged", "skipped"].any(word => line.contains(word)))
    .filter_map(
      line => line.words()
        .first_where(word => word.ends_with("T02:00:00.000Z"))
        .map(word => "{word[..10]}")
    )
}

test "each night is reported once, through a power cut, downtime and a clock that's set back"
    with scenarios {
  scenarios.run(main, autostart: false, () => {
    write_file("notes.txt", "milk")
    since = checkpoint()
    first = start_command("")
    wait(day)
    expect start_command("").wait_for_exit(1s) == 1  // A second agent is kept out.
    power_loss()

    wait(day * 3)
    second = start_command("")
    wait(1m)
    second.signal(:kill)

    move_clock(day * -2)
    third = start_command("")
    wait(day * 3)
    lines = (first.stderr() + second.stderr() + third.stderr()).lines().map(line => "{line}")
    expect reported_nights(lines)
      == ["2027-03-02", "2027-03-04", "2027-03-05", "2027-03-03", "2027-03-06"]
  })
}

fn disk_with_notes() -> FakeDisk {
  var disk = FakeDisk.new()
  disk.files["notes.txt"] = copy "milk".bytes
  disk
}

test "no night is reported twice, whatever crashes or fails"
    with Log = FakeLog.new(), Fs, Disk, FileInfo, FileControl = disk_with_notes() {
  io.make_folders("snapshots")
  simulate(() => sim.with_crashes(() => {
    _ = tasks.within(50h, () => keep_backups() catch _ {})  // It stops if it can't save.
  }))

  nights = reported_nights(Log.lines)
  expect Set.of(nights).size == nights.size
}
