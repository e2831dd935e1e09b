import server/scenarios { main_host, start_command, wait, write_file }

// Leaves what three days away would, if this many attempts were then killed before their work.
fn interrupt(attempts: Int, max_attempts: recurring.Positive = 3) {
  now = main_host().run_function(() => Clock.now())
  policy = recurring.Policy { max_attempts }
  var job = Controller.new("report", after: now - 72h, policy: policy)
  for _ in 0..attempts {
    for run in job.running() { job.abandon(run.scheduled, run.attempt) }
    _ = job.tick(now, after => after.round_down(1h) + 1h)
  }

  write_file("job.json", job.save())
}

// Runs the program until it's killed, and returns the lines that it printed, without their times.
fn run_for(time: Duration) -> List<Text> {
  program = start_command("")
  wait(time)
  program.signal(:kill)
  program.stdout().lines().map(line => "{line.cut(',').0}")
}

test "an interrupted run is tried again, even if its save allowed one attempt" with scenarios {
  (attempts, max_attempts) = each((1, 1), (1, 3), (2, 3))
  scenarios.run(main, autostart: false, () => {
    interrupt(attempts, max_attempts)
    expect run_for(1s) == ["reporting on 72 hours"]
    expect run_for(1s).is_empty()
  })
}

test "the report demo says that it gave up after three attempts, and carries on" with scenarios {
  scenarios.run(main, autostart: false, () => {
    interrupt(3)
    expect run_for(90m) == ["gave up on 72 hours", "reporting on 1 hours"]
    expect run_for(1s).is_empty()
  })
}

test "whatever crashes or fails, a run that was saved is done or said to be given up"
    with scenarios {
  attempts = each(1, 2, 3)
  scenarios.run(main, autostart: false, () => {
    interrupt(attempts)
    lines = simulate(() => run_for(1s)) + run_for(1s)
    expect lines.has("reporting on 72 hours") or lines.has("gave up on 72 hours")
  })
}
