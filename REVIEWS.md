# Reviews

## 2027-01-06, at e4037a0

One bug. In the cases below, "daily" is at 1:00, "hourly" is on the hour, and the controller is
`Controller.new("snapshot", after: 0:30)` on 1970-01-01, with the default policy but for what's named.

### What was tried
- 40,000 random histories of 50 calls, with ties, clock steps, changes of schedule and policy, the
  smallest and largest limits, and times around the years 0, 1970 and 10000. Their 3 million decisions
  were the same with batches of 1 or 2 and a restore after each step, and with or without a tick before
  each change of schedule. Nothing panicked.
- 100,000 and 400,000 unfinished runs, with as many waiting: starting, saving, restoring, changing the
  schedule, timing out and working them off. The counts added up, and the time was linear, 8 s at most.
- The built backup demo, with a second agent, days of downtime, a kill, and a save that was empty, cut
  short or behind a link. The farm, with its clock turned back.
- The gaps that README.md and NOTES.md name. Those that could hurt are listed below.
- Two slips in a copy of the code, with both of which `stet prove` passed: a tick that panics for one
  seed, and a change of schedule that puts off the new occurrences for a day. The tests catch the
  second. README.md now says that neither is ruled out by a proof.

### Bug
**After a crash, changing the schedule before `abandon` skips all that was missed, as overlaps.**
- Input: daily, with `on_overlap: :skip`. Tick at 1:00, which starts 1:00, save, and crash. At 9:00 on
  January 4, restore, call `change_schedule(now, from: daily)`, abandon the run, and tick with the new
  schedule, 1:00 and 13:00. A program that reads its schedule from its settings as it starts would do
  this.
- The right answer: January 3 and 4 merge into January 2 for downtime, and it starts with count 3, as
  it does if `abandon` comes first. README.md only says to abandon "before you tick or lower
  `max_running`", and that "occurrences that no tick has read yet" then don't count as overlapping. No
  tick had read these.
- What it did: the change skipped all three nights for `overlap`, and the tick started nothing.

### For the owner to decide
Each of these was seen, and may be deliberate.
1. **Jitter lets a change drop a night that both schedules have.** Daily with `max_jitter: 30m`, 1:00 is
   due at 1:08. Change at 1:01 to "1:00 and 13:00", and 1:00 is neither run nor reported. A change can
   also drop an occurrence whose own delay is over, if an earlier one's isn't. With a ten-minute job
   made at 0:00 and an hour of jitter, a change at 1:20 drops five, though the delays of 0:50 and 1:10
   ended at 1:01 and 1:12.
2. **Turning the clock back for a change pays for time that has passed.** In the farm, visit 7h59m
   after planting: 5 wheat. Set the clock to 4h, speed up the field, and put the clock right: 20 wheat,
   for three harvests that never grew. The farm's test expects this. Likewise, after a daily job's tick
   at 23:30, a change to hourly with the clock at 1:30 makes a tick at 23:30 start a run of count 22.
3. **The backup demo can overwrite a finished snapshot.** Kill it just as the snapshot appears, empty
   notes.txt, and start it again. The retry replaces that night's good copy with the empty one.
4. **A change can't bring a future start forward,** even with a true clock. With `after` on January 11,
   a change to hourly on January 1 says to wake on January 11 at 1:00. The ticket asks for the first
   occurrence after the change, and NOTES.md gives only a clock that's set back as the exception.
5. **One call with the clock a year ahead can stop the job for a year.** A second change of schedule, at
   the right time, doesn't undo the first. After such a `report_failure`, the retry keeps the only place,
   and `abandon` is refused.
6. **One call with the clock far behind can skip work for a pause that began later.** Hourly with
   `on_pause: :skip`: pause at 3:30, tick at 0:00, and resume and tick at 3:40. It skips 1:00 to 3:00.
7. **An occurrence can be skipped as an overlap with nothing running.** Hourly with `on_overlap: :skip`:
   a first tick at 3:00:30 skips 3:00 and starts a run of count 2, where one at 3:02 gives count 3. With
   an hour of jitter, a ten-minute job whose runs take no time skipped 2664 of 5663 occurrences.
8. **A replaced `max_jitter` still counts for a new schedule.** With `on_downtime: :skip`, cut it from 6h
   to 0 and change to hourly at 0:40, and make no tick until 4:30. The four missed hours aren't skipped,
   but start as one run, with three merged for `overlap`.
9. **A caller that ignores `:now` may never get a run.** A ten-minute job with `batch_size: 1`, ticked
   every 20 minutes, started nothing in 100 ticks.

## 2027-01-06, at 0c28e5c

A second look, where the review above didn't. One bug, in the backup demo, and none new in the package.
The code hasn't changed, so the bug above is still open. Schedules and the controller are as above.

### What was tried
- Real saves from three earlier versions (d60b696, e2b18e1 and ab80529), 5000 from each, played on for
  30 steps by the old code and by today's. All opened. The answers were the same, also when the schedule
  changed without `change_schedule`, but for the deliberate fix in b1a6239. The first version's replays
  left out `abandon` and `set_policy`, which have been mended since.
- Six cron schedules in three zones with daylight saving, over 800 days, with jitter, failures,
  time-outs, downtime, clock steps and restores. Each of 1.4 million occurrences was counted just once.
- Every change or deletion of one byte in a save with a queue, a pause, a deadline and retries. 3766 of
  362,627 opened, and none of those panicked in later calls.
- The README's first program, in a new project with `stet add`. It builds, releases and runs.
- The built backup demo, with a notes.txt that was private, missing, binary, a link, a folder, a pipe or
  600 MB. It was also stopped during a copy and between retries, and caught up from 1970.
- The gaps in README.md and NOTES.md that the list above leaves out.

### Bug
**The backup demo makes private notes readable by every user of the machine.**
- Input: notes.txt has mode 600, the umask is the usual 022, and the folder is one that others may
  enter. Run the demo until it takes a snapshot.
- The right answer: a snapshot that only the notes' owner can read, as `cp` would make. A backup
  shouldn't show the notes to people who couldn't read them, and nothing warns that this one does.
- What it did: it made snapshots/ with mode 755, and the full copy in it with mode 644.

### For the owner to decide
Each of these was seen, and may be deliberate. The numbers carry on from the list above.

10. **A retry that's waiting turns all downtime into overlap.** Daily with `on_overlap: :skip` and two
    attempts: 1:00 fails at 1:05, and the program is down until 9:00 on January 4. Three nights are
    skipped, though nothing ran, and there's no attempt to `abandon`. The backup demo has this rule. Stopped
    before its third attempt, and started three days later with notes.txt still missing, it skipped three
    nights and gave up after that one try. With notes.txt back, it took no snapshot for those nights.
11. **The README's first program drops an interrupted run without a word.** It saves a run of count 72
    after three days away, and is killed before it does the work. At the next start, `abandon` gives the
    run up, since the default is one attempt. The program ignores that answer, so 72 hours are never
    reported on. It's described as making up "for any downtime", and users will copy it.
12. **Cutting `max_jitter` can skip a run for a pause that's over.** Daily with `on_pause: :skip` and 6h
    of jitter, 1:00 is due at 3:38. Pause from 0:40 to 1:10, and set the jitter to 0 at 1:11. The next
    tick skips 1:00 for the pause. Without the cut, it runs.
13. **A time-out that a late tick finds runs what `on_overlap: :skip` would have dropped.** Hourly with that
    rule, `on_downtime: :wait` and `time_limit: 5h`: 1:00 hangs, and the next tick is at 6:10. Then 2:00 to
    6:00 each get a run. With a tick at 5:59 too, only 6:00 does.
14. **`max_waiting` can skip occurrences that have free places.** Hourly with `on_downtime: :wait`,
    `max_running: 10`, `max_waiting: 1` and `on_full_queue: :skip`: a first tick at 5:30 starts 1:00, and
    skips 2:00 to 5:00 for `full_queue`, with nine places free.
15. **One `resume` ends two pauses.** If an operator and a script each pause the job, whichever resumes
    first lets runs start.
16. **Saves can be large.** Working off a year of hourly runs with `:wait` and `max_waiting: 8760`, saving
    after each tick as the README says, produces 5.4 GB of saves. A job whose schedule has ended keeps
    every pause, which is 5.4 MB after 100,000 of them.
