# recurring

Decides when a recurring job starts, with stable jitter, pauses, overlap rules and catch-up. Each
occurrence is accounted for once, even through downtime or a clock that steps backward.

A `Controller` is a plain value for one job. It reads no clock and runs nothing. You give it the time
and the schedule, and it tells you what to start and when to call again.

Add it to a project with `stet add PATH/TO/THIS/FOLDER local/recurring`. This program does its work
once an hour, and makes up for any downtime with one run. It needs the line `may edit job.json` under
its limits in package.stet.

```stet
import clock
import io
import local/recurring { Controller }

fn load() -> Controller {
  saved = io.read("job.json") catch io.Error { reason: :missing, .. } {
    return Controller.new("report", after: Clock.now())
  }

  Controller.restore(saved)
}

fn main() {
  var job = load()
  for run in job.running() { job.abandon(run.scheduled) }  // A crash interrupted these.

  loop {
    tick = job.tick(Clock.now(), after => after.round_down(1h) + 1h)
    io.save("job.json", job.save())  // Save first, and then act.

    var wake = tick.wake
    for decision in tick.decisions {
      :started(run) = decision else continue
      Console.print("reporting on {run.count} hours, up to {run.latest}")
      job.finish(run.scheduled, Clock.now())
      wake = :now
    }

    match wake {
      :now => {}
      :at(time) => if clock.sleep_until(time) is not :woke { return }
      :idle => return
    }
  }
}
```

demo/backup is a nightly backup agent on a cron schedule. demo/farm is a game that keeps its
controller inside its own saved state.

## Calls

| Call | What it does |
|-|-|
| `Controller.new(job, after, policy, seed)` | Starts with the first occurrence after `after`. The last two are optional. |
| `tick(now, next)` | Deals with one batch of what's due. `next(t)` gives the first occurrence strictly after `t`, or none. |
| `finish(scheduled, now)` | Reports that a run has ended. A run's id is its `scheduled` time. |
| `abandon(scheduled)` | Reports that a run was lost, so occurrences that no tick has read yet don't count as overlapping it. |
| `pause(now)`, `resume(now)` | No run starts in between. |
| `set_policy(policy, now)` | Changes the policy for occurrences that no tick has read yet. |
| `save()`, `Controller.restore(saved)` | Write and read JSON. A controller can also be a field of your own `Json` type. |
| `waiting()`, `running()`, `is_paused()`, `accounted_until()`, `jitter(scheduled)` | Read the state. |

A tick returns `decisions`, each about one occurrence:

- `:started(run)`: do the work now. `run.count` is how many occurrences it stands for.
- `:merged(scheduled, cause, into)`: the waiting run `into` will stand for this one too.
- `:skipped(scheduled, cause)`: this one won't run.

It also returns `wake`, which is `:now` if there's more to do, `:at(time)`, or `:idle` if the schedule
has ended. Only a tick starts runs, so **tick again after `finish`, `abandon`, `resume` or
`set_policy`.** Extra ticks do no harm.

## Policy

A rule is `:wait` (get a run of your own, later), `:merge` (join the newest waiting run, or wait if
there's none) or `:skip`. If several rules fit an occurrence, the first in this table applies.

| Field | Default | Meaning |
|-|-|-|
| `on_pause` | `:merge` | The rule for an occurrence that was due during a pause |
| `on_overlap` | `:merge` | The rule for one that was due while `max_running` runs were unfinished |
| `on_downtime` | `:merge` | The rule for one that's first seen more than `grace` after it was due |
| `grace` | `1m` | How late a tick may be. Keep it longer than the time between your ticks, if you poll |
| `max_jitter` | `0s` | An occurrence is due at its scheduled time, plus a delay that's less than this |
| `max_running` | 1 | How many runs may be unfinished at once |
| `max_waiting` | 1000 | How many runs `:wait` may queue |
| `on_full_queue` | `:merge` | Whether an occurrence that can't be queued merges or is skipped |
| `batch_size` | 1000 | The most occurrences that a tick reads, and the most decisions that it returns |

The delay is a hash of the seed, the job's name and the scheduled time. Give each machine its own seed
to spread a fleet's runs. A new `max_jitter` can move an occurrence into the past. So until a tick has
caught up after the change, an occurrence is only late once the old `max_jitter` and `grace` have
passed too.

## Crashes

Save after each tick, **before** you act on its decisions, and let only one process use a saved
controller. Then no decision is made twice. A crash just after the save can lose a tick's decisions
before you've acted on them, but its started runs are still in `running()`. They hold their places
until you report them, so `abandon` them before any other call. Do that even if you then repeat their
work: `finish` says that a run lasted until now, so the downtime would get the rule for an overlap.
Save after `pause`, `resume` and `set_policy` too.

## A wrong clock, or a new schedule

The controller believes every `now` that it's given.

- **Ahead.** A tick deals with all that's due by then, and none of it runs again once the clock is put
  right. After catching up to a clock that's a year ahead, nothing new runs for a year, unless you make
  a new controller.
- **Behind.** Nothing is reopened, but the job's present state replaces the record of all later times.
  So after one call that's far behind, occurrences that no tick had read can run though they fell in a
  pause, or be skipped for a pause that began after them.
- **A new schedule** is followed from the last occurrence that was read, and not from the time of the
  change. A daily job that's changed to hourly finds up to 23 occurrences that it "missed", and a game
  would pay for them. To avoid that, have the schedule return nothing before the time of the change.

## What's proved

These hold for any schedule function that has no side effects, and for any times, forward or backward.
A tick *reads* an occurrence when it queues, merges or skips it.

After any sequence of calls:

- Each occurrence up to `accounted_until()` is either waiting or in exactly one decision, and no other
  time is. If the schedule changes between calls, still no time is reported twice.
- Nothing has been read unless some tick's `now` had reached its jittered time. That's for a fixed
  `max_jitter`. If it changes, each tick keeps to the one in force. A run that's already waiting may
  start at any `now`.
- A run's `count` is one more than the occurrences that were reported as merged into it. Each `into`
  names an earlier run, which is waiting or starts in the tick that reports the merge.
- Runs have started in the order that they were scheduled, and ahead of all that are still waiting.

In each tick:

- The cause that's given for a merge or a skip is the true one, and the policy asks for that outcome.
  An occurrence only gets a run of its own if the policy doesn't say to skip it, or to merge it into a
  run that's waiting. Causes are judged by the controller's record of pauses and runs, and what each
  call does to that is proved too. NOTES.md says where the record can differ from what happened.
- If a job is free and not paused, and your next call is a tick at the time that you were told or up
  to `grace` later, the occurrence that you waited for gets a run. It starts in that tick, or else
  it's waiting and `wake` is `:now`.
- The queue only grows past `max_waiting` by runs that each have a free place.
- Nothing starts while the job is paused, or beyond `max_running`. What starts is added to `running()`.
- `accounted_until()` never moves back, or forward past `now`.
- The tick ends if the schedule's calls do, and returns at most `batch_size` decisions. It succeeds on
  any schedule that moves forward, and if it fails, it changes nothing.
- If `wake` is `:now`, the tick made a decision or read an occurrence.
- Unless `wake` is `:now`, no waiting run could start, and the next occurrence is due at exactly the
  time given, which is in the future, or the schedule has ended. Only jitter puts off a due time.

Of the other calls:

- `finish` and `abandon` end just the run that's named, and fail exactly when it isn't running.
  They leave the queue alone, and so do `pause`, `resume` and `set_policy`.
- Restoring a save gives an equal controller. The delay is within `max_jitter`, and given that, it
  depends only on the seed, the job's name and the scheduled time.

The proofs stop at the controller. They don't cover your saving before you act, a return to an older
save, or the demos. The claims are in recurring.stet and proved.stet, and terms.stet defines their
words.

## What's only tested

- What `run.latest` says, that a merge joins the newest waiting run, the order and the counts in
  `running()`, and that the batch size doesn't change the decisions. These, and all that a tick
  returns, are compared with a slow model. Its histories have clock steps, restores, pauses,
  completions and new policies, jitter and schedules, also between the batches of one backlog, and
  schedules that end.
- That the order of your reports after a crash doesn't matter, unless you lower `max_running` below
  the number of unfinished runs.
- That changing `max_jitter` causes no downtime for a caller who ticks on time.
- That a tick calls the schedule at most `batch_size + 1` times, and that catch-up takes linear time.
  A year of missed seconds, 31 million, takes about a second. That leaves out your saves, each of
  which holds the whole queue.
- That jitter is evenly spread, and that its formula doesn't change.
- That the backup demo reports no night twice through crashes and disk faults, and that the farm pays
  for each harvest once, in any order of visits.

## What's checked at run time

- That the schedule moves forward. If it doesn't, the tick fails with `BadSchedule`.
- That the JSON given to `restore` isn't cut short, that its queue and pauses are in order, and that no
  run is later than `accounted_until()`. Refusing such damage is tested. There's no checksum, so other
  edits may be accepted, and a policy field that's missing gets its default.
