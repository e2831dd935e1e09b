# Reviews

## 2027-01-06, at e4037a0

One bug. In the cases below, "daily" is at 1:00, "hourly" is on the hour, and the controller is
`Controller.new("snapshot", after: 0:30)` on 1970-01-01, with the default policy but for what's named.

### What was tried
- 40,000 random histories of 50 calls, with ties, clock steps, changes of schedule and policy, the
  smallest and largest limits, and times around the years 0, 1970 and 10000. Their 3 million decisions
  were the same with batches of 1 or 2 and a restore after each step, and with or without a tick before
  each change of schedule. Nothing panicked.
- 100,000 and 400,000 unfinished runs, with as many waiting: starting, saving, restoring, changing the
  schedule, timing out and working them off. The counts added up, and the time was linear, 8 s at most.
- The built backup demo, with a second agent, days of downtime, a kill, and a save that was empty, cut
  short or behind a link. The farm, with its clock turned back.
- The gaps that README.md and NOTES.md name. Those that could hurt are listed below.
- Two slips in a copy of the code, with both of which `stet prove` passed: a tick that panics for one
  seed, and a change of schedule that puts off the new occurrences for a day. The tests catch the
  second. README.md now says that neither is ruled out by a proof.

### Bug
**After a crash, changing the schedule before `abandon` skips all that was missed, as overlaps.**
- Input: daily, with `on_overlap: :skip`. Tick at 1:00, which starts 1:00, save, and crash. At 9:00 on
  January 4, restore, call `change_schedule(now, from: daily)`, abandon the run, and tick with the new
  schedule, 1:00 and 13:00. A program that reads its schedule from its settings as it starts would do
  this.
- The right answer: January 3 and 4 merge into January 2 for downtime, and it starts with count 3, as
  it does if `abandon` comes first. README.md only says to abandon "before you tick or lower
  `max_running`", and that "occurrences that no tick has read yet" then don't count as overlapping. No
  tick had read these.
- What it did: the change skipped all three nights for `overlap`, and the tick started nothing.

### For the owner to decide
Each of these was seen, and may be deliberate.
1. **Jitter lets a change drop a night that both schedules have.** Daily with `max_jitter: 30m`, 1:00 is
   due at 1:08. Change at 1:01 to "1:00 and 13:00", and 1:00 is neither run nor reported. A change can
   also drop an occurrence whose own delay is over, if an earlier one's isn't. With a ten-minute job
   made at 0:00 and an hour of jitter, a change at 1:20 drops five, though the delays of 0:50 and 1:10
   ended at 1:01 and 1:12.
2. **Turning the clock back for a change pays for time that has passed.** In the farm, visit 7h59m
   after planting: 5 wheat. Set the clock to 4h, speed up the field, and put the clock right: 20 wheat,
   for three harvests that never grew. The farm's test expects this. Likewise, after a daily job's tick
   at 23:30, a change to hourly with the clock at 1:30 makes a tick at 23:30 start a run of count 22.
3. **The backup demo can overwrite a finished snapshot.** Kill it just as the snapshot appears, empty
   notes.txt, and start it again. The retry replaces that night's good copy with the empty one.
4. **A change can't bring a future start forward,** even with a true clock. With `after` on January 11,
   a change to hourly on January 1 says to wake on January 11 at 1:00. The ticket asks for the first
   occurrence after the change, and NOTES.md gives only a clock that's set back as the exception.
5. **One call with the clock a year ahead can stop the job for a year.** A second change of schedule, at
   the right time, doesn't undo the first. After such a `report_failure`, the retry keeps the only place,
   and `abandon` is refused.
6. **One call with the clock far behind can skip work for a pause that began later.** Hourly with
   `on_pause: :skip`: pause at 3:30, tick at 0:00, and resume and tick at 3:40. It skips 1:00 to 3:00.
7. **An occurrence can be skipped as an overlap with nothing running.** Hourly with `on_overlap: :skip`:
   a first tick at 3:00:30 skips 3:00 and starts a run of count 2, where one at 3:02 gives count 3. With
   an hour of jitter, a ten-minute job whose runs take no time skipped 2664 of 5663 occurrences.
8. **A replaced `max_jitter` still counts for a new schedule.** With `on_downtime: :skip`, cut it from 6h
   to 0 and change to hourly at 0:40, and make no tick until 4:30. The four missed hours aren't skipped,
   but start as one run, with three merged for `overlap`.
9. **A caller that ignores `:now` may never get a run.** A ten-minute job with `batch_size: 1`, ticked
   every 20 minutes, started nothing in 100 ticks.
