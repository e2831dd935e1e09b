# Notes

## Rules that must always hold
1. No occurrence is lost or reported twice: each one that's due is still waiting, or has been
   reported once as started, merged or skipped. Neither setting the clock back nor a retry brings one
   back.
2. No occurrence is started, queued, merged or skipped until the `now` of a tick has reached its
   jittered time. Once it's queued it has come due for good, even if the clock is then set back.
3. No run or retry starts while I've paused the job, or beside more attempts than I allowed. A new run
   also needs a place that no run is keeping for its retry.
4. Nothing is skipped or merged unless my policy says so for what really held it up. If the job is
   free and not paused, and I tick when I'm told to, the occurrence that I waited for gets a run,
   unless I've changed the schedule before its scheduled time.
5. Saving and restoring changes nothing, and so never moves a run, a deadline or a retry.
6. However long I was away, each call does a bounded amount of work, and catching up takes time in
   proportion to what I missed.
7. If I call when I'm told to, no run or retry that could start is left waiting, and no attempt runs
   past its deadline unreported.
8. A run's count is its own occurrence plus those that were reported as merged into it, and a retry
   never changes it. So paying by count pays for each occurrence once.
9. Runs start in the order that they were scheduled. The queue only grows past `max_waiting` by runs
   that each have a free place.
10. Every run that has started is running, is waiting for a retry, or has ended exactly once, as
    finished or given up. It never has two attempts running, and a report on one attempt never ends
    another.
11. No retry starts before it's due, and no attempt times out before its deadline. Setting the clock
    back never moves either time, or gives a run more attempts.
12. After `change_schedule`, the new schedule never gives me a run, a merge or a skip for a time at or
    before that change, an earlier change, an occurrence that has been dealt with, or the controller's
    own start, even if that start is in the future. It counts from the latest of those.
13. Changing the schedule loses no occurrence that was scheduled at or before the change, and cancels
    no run that's waiting or unfinished. It moves no deadline, retry or time at which one of those
    occurrences is due.
14. demo/backup never replaces a finished snapshot, or lets another user read a new one.
15. demo/report, which users copy from the README, never drops a run without saying so.

## Other rules

### Occurrences
- Jitter never reorders occurrences: one that would overtake comes due with the one before it, and
  overlaps it. So a ten-minute job with an hour of jitter and `on_overlap: :skip` skips half its runs.
  A new schedule's occurrences wait in the same way for those that were carried over.
- A new `max_jitter`, longer or shorter, moves every unread occurrence, including those that were
  carried over, and can move one into a past pause or run.
- Each batch of a backlog is judged by its own tick's `now` and policy.
- If a caller ignores `:now`, and more than a batch falls due between its ticks, nothing ever starts.
- A run that others were merged into keeps the first one's time as its id, and is never dropped.
- An occurrence that's on time and has a place is queued whatever `max_waiting` is.
- A tighter policy keeps the runs that are waiting or unfinished.

### Pauses and overlaps
- A pause or a run includes the moment that it begins, and not the one at which it ends.
- Pauses don't nest: one `resume` ends any number of them.
- A pause, or a time with no free place, is remembered until a tick has caught up and read an
  occurrence that was due after it. So the state grows with the pauses and runs since the last
  occurrence, even once the schedule has ended.
- An attempt that's abandoned or times out is *lost*. That forgives the overlap for all that's still
  unread, even if the run will be retried, a tick saw it unfinished at a later time, or a new schedule
  puts an occurrence in an earlier run.
- An occurrence that's still on time isn't forgiven if the lost run's retry takes the place that it
  needs. So if an attempt is lost at 2:00:30, 2:00 is an overlap, though from 2:01 it would be downtime.
- Forgiving is all or nothing, by the `max_running` in force when the attempt is lost. If the other
  runs still fill every place, what was missed stays an overlap, even from when the limit was higher.
  Runs that have been lost since a tick last caught up don't count among those others.

### Changes of schedule
- If a different schedule is passed without `change_schedule`, those of its past occurrences that
  fell in a pause or a run get the rule for that, and not the one for downtime.
- What one change has carried over still happens, even if the clock is then set back for another
  change, to before those occurrences, or if `batch_size` is lowered below their number.
- A new schedule's occurrence can overlap a run of the old one, or merge into one that's waiting.

### Retries and time-outs
- `first_wait` and `longest_wait` may each be 0, and `longest_wait` caps the first wait too.
- An abandoned attempt's retry is due at every tick from then on, whatever the clock says.
- An older retry that isn't due yet doesn't hold up a newer one that is.
- Time-outs use up the batch, so those that don't fit and the occurrences wait for the next tick.
- A deadline or a retry that would fall after the last time that a Moment can hold falls at that time.

### The demos
- demo/report and demo/backup allow three attempts, also if their save allowed one.
- If demo/report can't print, it stops, and the run counts as interrupted.
- demo/backup counts a night as done if a file has its snapshot's name, even after a third attempt.
  It leaves that file's mode alone. The nights that it missed since are downtime, and get one snapshot.
