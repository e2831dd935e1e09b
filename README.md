# recurring

This Stet package decides when a recurring job starts, such as a nightly backup or a game's harvest.
It handles pauses, downtime, runs that overlap, retries and time limits, and can spread runs out in
time. It accounts for each scheduled time once, even through downtime or a clock that steps backward.

A `Controller` is a plain value for one job. It reads no clock and runs nothing. You give it the time
and the schedule, and it tells you what to start and when to call again.

## A first example

Make a project, and add this package to it.

```sh
stet new hourly tool empty
cd hourly
stet add PATH/TO/THIS/FOLDER local/recurring
```

Put this in src/main.stet. It has an hourly job, and uses made-up times, so it runs at once.

```stet
import local/recurring { Controller }

fn hourly(after: Moment) -> Moment? { after.round_down(1h) + 1h }

fn do_what_is_due(edit job: Controller, now: Moment) {
  Console.print("It's {now}.")
  loop {
    tick = job.tick(now, hourly)
    var wake = tick.wake
    for decision in tick.decisions {
      if decision is :merged(scheduled, cause, _) {
        Console.print("  Merge {scheduled} because of {cause}.")
      } else if decision is :started(run) {
        Console.print("  Run {run.scheduled}, which stands for {run.count}.")
        job.finish(run.scheduled, now)
        wake = :now  // A run that has ended may let another start.
      }
    }

    if wake is :at(time) { Console.print("  Sleep until {time}.") }
    if wake is not :now { return }
  }
}

fn main() {
  midnight = Moment.epoch()
  var job = Controller.new("report", after: midnight)
  do_what_is_due(edit job, midnight + 1h)        // It's on time.
  do_what_is_due(edit job, midnight + 4h + 30m)  // The program has been down since then.
  do_what_is_due(edit job, midnight + 2h)        // The clock has been set back.
}
```

Then run it.

```sh
stet run
```

```text
It's 1970-01-01T01:00:00.000Z.
  Run 1970-01-01T01:00:00.000Z, which stands for 1.
  Sleep until 1970-01-01T02:00:00.000Z.
It's 1970-01-01T04:30:00.000Z.
  Merge 1970-01-01T03:00:00.000Z because of downtime.
  Merge 1970-01-01T04:00:00.000Z because of downtime.
  Run 1970-01-01T02:00:00.000Z, which stands for 3.
  Sleep until 1970-01-01T05:00:00.000Z.
It's 1970-01-01T02:00:00.000Z.
  Sleep until 1970-01-01T05:00:00.000Z.
```

One run makes up for the three hours that were missed, and setting the clock back repeats nothing. To
see the same without making a project, run `stet run demo/tour/main.stet` in this folder.

## The words that this page uses

- An **occurrence** is one of the times that the schedule gives.
- **Jitter** is a delay that spreads runs out. An occurrence is **due** once its scheduled time and its
  jitter have passed. There's no jitter unless you ask for it.
- A **tick** is a call of `tick`. It **reads** each occurrence that's due, which means that it queues
  it as a run, merges it into a run that's waiting, or skips it.
- The **backlog** is all that's due and hasn't been read. A tick reads at most one **batch** of it, and
  has **caught up** if it leaves none.
- A **run** is the work for one occurrence and any that were merged into it. It waits in the queue
  until a tick starts it. Each try at it is an **attempt**, and any after the first is a **retry**.
- A job has `max_running` **places**, which is one by default. A run takes a place when it starts, and
  keeps it until it has finished or been given up, even while it waits for a retry.

## Running a real job

A real program uses the clock, and saves the controller before it acts. This one does its work once an
hour, and makes up for any downtime with one run. If a crash interrupts a run, it tries again, up to
three attempts in all, and prints a line if it gives up. **The work may then be done twice,** since the
crash may have come after the work and before the next save.

```stet
import clock
import io
import local/recurring { Controller, Policy }

fn load() -> Controller {
  saved = io.read("job.json") catch io.Error { reason: :missing, .. } {
    return Controller.new("report", after: Clock.now())
  }

  Controller.restore(saved)
}

fn main() {
  var job = load()
  job.set_policy(Policy { ..job.policy, max_attempts: 3 }, Clock.now())

  // A crash interrupted these.
  for run in job.running() {
    if job.abandon(run.scheduled, run.attempt) is :given_up {
      io.write_stdout("gave up on {run.count} hours, up to {run.latest}\n")
    }
  }

  loop {
    tick = job.tick(Clock.now(), after => after.round_down(1h) + 1h)
    io.save("job.json", job.save())  // Save first, and then act.

    var wake = tick.wake
    for decision in tick.decisions {
      :started(run) | :retried(run) = decision else continue
      io.write_stdout("reporting on {run.count} hours, up to {run.latest}\n")
      job.finish(run.scheduled, Clock.now(), run.attempt)
      wake = :now
    }

    match wake {
      :now => {}
      :at(time) => if clock.sleep_until(time) is not :woke { return }
      :idle => return
    }
  }
}
```

Put it in src/main.stet, add the line `may edit job.json` under `limits src/main.stet` in package.stet,
and run `stet run`. **At first it prints nothing until the next whole hour** in UTC. It then prints a
line such as `reporting on 1 hours, up to 2027-01-07T10:00:00.000Z`, and carries on until you stop it.

That program is demo/report, and there are two more. demo/backup is a nightly backup agent on a cron
schedule, which tries each night up to three times. Only their owner can read its snapshots, and it
never replaces one. demo/farm is a game that keeps its controller inside its own saved state, and lets
the player speed up the field.

## Calls

| Call | What it does |
|-|-|
| `Controller.new(job, after, policy, seed)` | Starts with the first occurrence after `after`. The last two are optional. |
| `tick(now, next)` | Deals with one batch of what's due. `next(t)` gives the first occurrence strictly after `t`, or none. |
| `finish(scheduled, now, attempt)` | Reports that an attempt has ended its run. A run's id is its `scheduled` time. |
| `report_failure(scheduled, now, attempt)` | Reports that an attempt has failed. It returns `:retry(:at(time))` or `:given_up`. |
| `abandon(scheduled, attempt)` | Reports that an attempt was lost, so occurrences that no tick has read yet don't count as overlapping it. It returns `:retry(:next_tick)` or `:given_up`. |
| `pause(now)`, `resume(now)` | No run or retry starts in between. |
| `set_policy(policy, now)` | Changes the policy for occurrences that no tick has read yet, and for later attempts and failures. |
| `change_schedule(now, from)` | Ends the old schedule, `from`, so that the next one counts from `now`. The old one's occurrences up to `now` still happen. |
| `save()`, `Controller.restore(saved)` | Write and read JSON. A controller can also be a field of your own `Json` type. |
| `waiting()`, `running()`, `retrying()`, `is_paused()`, `accounted_until()`, `jitter(scheduled)` | Read the state. |

Attempts are numbered from 1, and a report that leaves out `attempt` means the first. A report on an
attempt that isn't running fails with `NotRunning`.

A tick returns `decisions`, in this order. Time-outs, occurrences, retries and starts each come oldest
first, by their scheduled times.

- `:timed_out(scheduled, attempt, outcome)`: stop the work. `outcome` is what `report_failure` would
  have returned.
- `:merged(scheduled, cause, into)`: the waiting run `into` will stand for this occurrence too. Or
  `:skipped(scheduled, cause)`: this one won't run.
- `:retried(run)`: do the work again, as attempt `run.attempt`.
- `:started(run)`: do the work now. `run.count` is how many occurrences it stands for.

It also returns `wake`. That's `:now` if there's more to do, or else `:at(time)` for the earliest of the
next occurrence, a deadline and a retry that could start, or `:idle` if there's none of those. Only a
tick starts runs and retries, so **tick again after any report, `resume`, `set_policy` or
`change_schedule`.** Extra ticks do no harm.

## Policy

A rule is `:wait` (get a run of your own, later), `:merge` (join the newest waiting run, or wait if
there's none) or `:skip`. If several rules fit an occurrence, the first in this table applies.

| Field | Default | Meaning |
|-|-|-|
| `on_pause` | `:merge` | The rule for an occurrence that was due during a pause |
| `on_overlap` | `:merge` | The rule for one that was due while `max_running` runs were unfinished |
| `on_downtime` | `:merge` | The rule for one that's first seen more than `grace` after it was due |
| `grace` | `1m` | How late a tick may be. Keep it longer than the time between your ticks, if you poll |
| `max_jitter` | `0s` | An occurrence is due at its scheduled time, plus a delay that's less than this |
| `max_running` | 1 | How many runs may be unfinished at once, counting those that wait for a retry |
| `max_waiting` | 1000 | How many runs `:wait` may queue |
| `on_full_queue` | `:merge` | Whether an occurrence that can't be queued merges or is skipped |
| `batch_size` | 1000 | The most occurrences that a tick reads or a change of schedule leaves outstanding, and the most decisions that a tick returns |
| `max_attempts` | 1 | How many times a run may be tried |
| `first_wait` | `1m` | How long after the first failure a retry is due. It doubles with each failure, and has no jitter |
| `longest_wait` | `1h` | The most that any such wait can be |
| `time_limit` | none | How long after the tick that started it an attempt times out |

The delay is a hash of the seed, the job's name and the scheduled time. Give each machine its own seed
to spread a fleet's runs. A new `max_jitter` can move an occurrence into the past. So until a tick has
caught up after the change, an occurrence is only late once the old `max_jitter` and `grace` have
passed too.

## Retries and time limits

An attempt fails if you report that, abandon it, or let it time out. If the policy at that moment
allows no other, the run is given up and its place is free. Otherwise it's listed in `retrying()`, with
its next attempt's number and due time. It keeps its place, so occurrences that fall meanwhile get
`on_overlap`, even if your program is down. Nothing merges into it, and it's never skipped.

The first tick at or after a deadline reports the time-out, even during a pause. Until then your own
report is accepted. A time-out forgives overlap as `abandon` does. The controller stops no work itself,
so stop a timed-out attempt before you start its retry.

## Changing the schedule

Call `change_schedule` with the time and the **old** schedule. Then save, and tick with the new one.

```stet
import local/recurring { Controller, Decision, NotCaughtUp }

fn daily(after: Moment) -> Moment? { after.round_down(24h) + 24h }

// This fails with WaitingOutJitter if no tick can help. Even then, save and act on `decisions`.
fn stop_being_daily(edit job: Controller, now: Moment, edit decisions: List<Decision>) {
  loop {
    job.change_schedule(now, from: daily) catch NotCaughtUp(_) {
      decisions += job.tick(now, daily).decisions
      continue
    }

    return
  }
}
```

The new schedule begins with its first occurrence that's strictly after `now`, so "an hour after the
time given" counts from the change. The policy, any pause, the waiting and unfinished runs, and their
deadlines and retries all stay. The controller doesn't store schedules, so save your choice of schedule
in the same write as the controller, as demo/farm does.

- **Every old occurrence that's scheduled at or before `now` still happens,** and no later one does.
  The call queues, merges and skips nothing. It *carries* those occurrences over, and ticks deal with them
  ahead of the new schedule's, at the same jittered times and by the same rules as without the change.
- **At most `batch_size` of them can be outstanding,** which means that no tick has read them. That
  counts those from earlier changes. If there are more, the call fails and changes nothing:
  - `NotCaughtUp` says that some are due. Tick with the old schedule and try again, as above. For a huge
    backlog, save and act on each tick, instead of collecting their decisions.
  - `WaitingOutJitter` says that none is due before its `until`, so a tick won't help yet. Raise
    `batch_size`, or carry on with the old schedule and try later. Waiting may never be enough if
    `max_jitter` spans more than a batch of occurrences.
- **The new schedule never counts from before** an occurrence that has been dealt with, an earlier
  change, or the controller's own start, even if that start is in the future. `accounted_until()` is the
  latest of those, and the change moves it up to `now`. So once 4:00 has run, a change with the clock
  set back to 3:50 counts from 4:00.

If you just pass a different schedule to `tick`, it's followed from `accounted_until()`. So a daily job
that's made hourly in that way finds up to 23 occurrences that it "missed".

## Crashes and saves

Save after each tick, **before** you act on its decisions, and let only one process use a saved
controller. Then no decision is made twice. A crash just after the save can lose a tick's decisions
before you've acted on them, but its attempts are still in `running()`. They hold their places until
you report them or they time out, so `abandon` them before you tick or lower `max_running`. Do that
even if you then repeat their work: `finish` and `report_failure` say that an attempt lasted until
now, so the downtime would get the rule for an overlap. Save after a report, `pause`, `resume`,
`set_policy` and `change_schedule` too.

Each save holds the whole queue. So if you save after every run, working off 1000 waiting runs writes
70 MB in all, and 4000 write 1.1 GB.

Saves from earlier releases of this package still open, but going back to an earlier release may not
work:

- A release that has no retries can't read what this one saves. When you open one of its saves, the
  unfinished runs are first attempts with no time limit, and the policy allows one attempt until you set
  another.
- Once you've called `change_schedule` in this release, no earlier one can read that controller's saves.

## A wrong clock

The controller believes every `now` that it's given.

- **Ahead.** A tick deals with all that's due by then, and none of it runs again once the clock is put
  right. After catching up to a clock that's a year ahead, nothing new runs for a year, unless you make
  a new controller. The same goes for changing the schedule by that clock. Every attempt whose deadline
  seems to have passed times out, and a deadline or a retry that's set by the wrong clock stays that far
  ahead, holding its run's place.
- **Behind.** Nothing is reopened, but the job's present state replaces the record of all later times.
  So after one call that's far behind, occurrences that no tick had read can run though they fell in a
  pause, or be skipped for a pause that began after them. Deadlines and retries keep their times, so
  they wait for the clock. One that's set by the wrong clock comes early once it's put right.

## What's proved

The compiler proves these promises for any sequence of calls and any times, forward or backward.

1. **No occurrence is lost or reported twice.** Each one that has been read is waiting, or was started,
   merged or skipped exactly once.
2. **Nothing is early.** No occurrence is read before it's due, no retry starts before it's due, and no
   attempt times out before its deadline.
3. **Your policy is followed.** An occurrence is only merged or skipped if the policy says so, and
   nothing starts during a pause or beyond `max_running`.
4. **A run's count is right,** so paying each run by its count never pays for an occurrence twice.
5. **A run never ends twice or goes missing,** and is never tried more often than you've allowed.
6. **You're never told to sleep through work** that could start.
7. **A change of schedule loses nothing** that was scheduled by then, and the new schedule never reaches
   back before it.
8. **Saving and restoring changes nothing.**

The proofs have limits. They need a schedule function that has no side effects. They're about calls that
return, so it's only tested that no call panics. They don't cover your saving before you act, or a
return to an older save. Of the demos, they cover only what's said of the backup demo below.

The rest of this section gives the exact terms of each promise.

### 1. No occurrence is lost or reported twice

With one schedule, each occurrence up to `accounted_until()` is either waiting or was started, merged or
skipped exactly once, and no other time was. If the schedule changes, with or without `change_schedule`,
still no time is reported twice.

A tick never moves `accounted_until()` back, or forward past `now`. It only fails if the schedule fails
or doesn't move forward, and then it changes nothing.

### 2. Nothing is early

No occurrence is read until `now` has reached its jittered time, by the `max_jitter` then in force. Once
it's waiting, it may start even if the clock is set back. A tick only puts off an occurrence's due time
by jitter, its own or an earlier occurrence's.

`jitter(scheduled)` is within `max_jitter`. It depends only on that limit, the seed, the job's name and
the scheduled time.

No retry starts before it's due. Each attempt's deadline is the `now` of the tick that started it plus
the time limit, and it doesn't time out before that.

### 3. Your policy is followed

Each occurrence that's read is queued, merged or skipped as the policy says for what held it up, and a
merge or a skip gives that cause. This goes by the controller's record of pauses and runs, which a wrong
clock, `abandon` or a time-out can rewrite, as described above.

An occurrence that's on time also counts as an overlap if the runs waiting ahead of it would take every
free place. That can happen with nothing running.

No run or retry starts while the job is paused or has a backlog, or beyond `max_running` attempts. A new
run also needs a place that isn't kept for a retry. Runs start in the order that they were scheduled,
and ahead of all that are still waiting. The queue only grows past `max_waiting` by runs that each have
a free place.

### 4. A run's count is right

A run's `count` is one more than the occurrences that were reported as merged into it. Each `into` names
an earlier run, which is waiting or starts in the tick that reports the merge. A retry is of a run that
has started, and has the same count.

### 5. A run never ends twice or goes missing

Each run that has started is running, is waiting for a retry, or has ended exactly once, as finished or
given up. The attempt that's running is its latest. No run is tried more often than the highest
`max_attempts` that you've set.

A report ends just the attempt that's named, and leaves the queue and the other runs alone. It fails
exactly when that attempt isn't running, and then changes nothing. `finish` ends the run. A failure
gives it up, or sets its retry for the time in the answer, by the policy's attempts and waits.

A tick times out each attempt whose deadline has come, unless time-outs fill the batch, and each gets
the policy's outcome. A run that no decision names stays as it was. `pause`, `resume` and `set_policy`
change no run, deadline or retry.

### 6. You're never told to sleep through work

Unless `wake` is `:now`, no waiting run could start. The time given is in the future, and is exactly the
earliest of the next occurrence, the deadlines and the retries that could start. `:idle` means that
there's none.

Say that a tick leaves the job with a free place and not paused, and your next call is a tick at its
`wake` time or up to `grace` later. Then the next occurrence, if it's due, is neither merged nor skipped.
It starts in that tick, or else `wake` is `:now` and it's still to start.

Nor are you left spinning. If `wake` is `:now`, the tick made a decision or read an occurrence. A tick
ends if the schedule's calls do, and returns at most `batch_size` decisions.

### 7. A change of schedule loses nothing

`change_schedule` loses no run that was waiting, and no unread occurrence that was scheduled at or before
the change. Whatever calls follow, each is still carried over, is waiting, or was started, merged or
skipped exactly once. No later occurrence of the old schedule is carried over. Straight after the change,
each one that's carried is due just when it would have been, and what's proved of ticks holds for it too.

The new schedule gives no run, merge or skip for a time at or before the `now` of the change. It counts
from the change, or from `accounted_until()` if that was later. While you keep to it, each of its
occurrences up to `accounted_until()` is waiting or was reported exactly once. That the change doesn't
delay them is only tested.

The call changes nothing else: no run, deadline or retry, nor the policy or the record of pauses and
runs. It ends if the schedule's calls do, and if it fails, it changes nothing.

Unless the schedule fails or doesn't move forward, the call fails exactly when more than `batch_size`
occurrences are outstanding. That's with `NotCaughtUp` if the first is due, and otherwise with
`WaitingOutJitter` and the time when it will be. On a schedule that moves forward, it never fails with
`NotCaughtUp` straight after a tick at the same time whose `wake` isn't `:now`.

### 8. Saving and restoring changes nothing

Restoring a save gives a controller that's equal to the one that was saved.

### The backup demo

It replaces no file but its saved state, and removes none. It writes any other file by
`io.save_new_private`, which is trusted to refuse a name that's taken, and to use mode 600 from the start.

## What's only tested

**The details of the answers.** All that a tick or a report returns is compared with a slow model. Its
histories have clock steps, restores, pauses, completions, failures, time-outs, refused reports and
schedules that end. They change the policy, the jitter and the schedule, also between the batches of one
backlog. These rest on that comparison, and aren't proved:

- A merge joins the newest waiting run, and `run.latest` is the last occurrence that a run stands for.
- A tick's decisions come in the order given above, and the batch size doesn't change them.
- `running()` has the right order, counts and attempts, and `retrying()` lists each run once and in order.
- A run whose attempt was abandoned or timed out begins to count again at the right time, when the
  controller decides whether to forgive another's overlap.

**Changes and crashes.**

- After any changes of schedule, ticks decide just what they would have if the schedules had been spliced
  together from the start. The example of a change always ends.
- Changing `max_jitter` causes no downtime for a caller who ticks on time.
- The order of your reports after a crash doesn't matter, with one attempt for each run, unless you lower
  `max_running` below the number of unfinished runs.
- Saves from earlier releases open.

**Jitter.** It's evenly spread, and its formula doesn't change.

**Speed.** A tick or a change calls the schedule at most `batch_size + 1` times, and catching up takes
linear time. A year of missed seconds, 31 million, takes about a second, not counting your saves. A tick
doesn't search the unfinished runs, so 200,000 of them start, time out and are retried one at a time in
about three seconds.

**The examples and demos.**

- The first example prints what this page shows.
- demo/report does an interrupted run or says that it gave up, through crashes, disk faults and lost
  output.
- demo/backup tries a failing night three times, and reports no night or attempt twice through crashes
  and disk faults. It counts a night as done if its snapshot was finished before a crash.
- demo/farm pays for each harvest once, in any order of visits. It pays for none that didn't grow when
  the field is sped up, unless the clock is set back then.

## What's checked at run time

Each tick checks that the schedule moves forward, and fails with `BadSchedule` if it doesn't.

`restore` refuses JSON that's cut short, or whose queue, pauses or carried occurrences are out of order.
It also checks that no run is later than the last occurrence that was read, that each carried occurrence
is between that and the change, and that deadlines and retries belong to the right runs. Refusing such
damage is tested. There's no checksum, so other edits may be accepted, and a policy field that's missing
gets its default.

## Working on this package

`stet prove --thorough` checks the proofs, and `stet test --thorough --scripts` runs the tests. The
claims about one call are in recurring.stet, and proved.stet leads to those about several. terms.stet
defines their words, and [AGENTS.md](AGENTS.md) says where the rest of the code is.
