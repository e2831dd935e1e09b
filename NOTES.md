# Notes

## Open questions
None.

## Rules that must always hold
1. No occurrence is lost or reported twice: each one that's due is still waiting, or has been
   reported once as started, merged or skipped.
2. Setting the clock back never brings an occurrence back.
3. No occurrence is started, queued, merged or skipped until the `now` of a tick has reached its
   jittered time. Once it's queued it has come due for good, so it may start after the clock has been
   set back to before that time. No run or retry starts while I've paused the job, or beside more
   attempts than I allowed. A new run also needs a place that no run is keeping for its retry.
4. Nothing is skipped or merged unless my policy says so for what really held it up. If the job is
   free and not paused, and I tick when I'm told to, the occurrence that I waited for gets a run,
   unless I've changed the schedule before its scheduled time.
5. Saving and restoring changes nothing, and never moves a run to another time.
6. However long I was away, each call does a bounded amount of work, and catching up takes time in
   proportion to what I missed.
7. If I call when I'm told to, no run or retry that could start is left waiting, and no attempt runs
   past its deadline unreported.
8. A run's count is its own occurrence plus those that were reported as merged into it, so paying by
   count pays for each once.
9. Runs start in the order that they were scheduled. The queue only grows past `max_waiting` by runs
   that each have a free place.
10. Every run that has started is running, is waiting for a retry, or has ended exactly once, as
    finished or given up. It never has two attempts running, and a report on one attempt never ends
    another.
11. A retry never reports an occurrence as started again, or changes a run's count.
12. No retry starts before it's due, and no attempt times out before its deadline. Saving, restoring
    or setting the clock back never moves either time, or gives a run more attempts.
13. Once I've called `change_schedule`, the new schedule never gives me a run, a merge or a skip for a
    time at or before the change, even after saving and restoring.
14. Changing the schedule cancels no run that's waiting or unfinished, and moves no deadline or retry.
15. Changing the schedule loses no occurrence that was scheduled at or before the change, and never
    moves the time at which one is due.
16. A new schedule never counts from before an occurrence that has been dealt with, an earlier change,
    or the controller's own start, even if that start is in the future.
17. The backup demo never replaces a finished snapshot, or lets another user read a new one.
18. The README's first program never drops a run without saying so.

## Other rules
- Jitter never reorders occurrences: one that would overtake comes due with the one before it, and
  overlaps it. So a ten-minute job with an hour of jitter and `on_overlap: :skip` skips half its runs.
- Occurrences that were dealt with while the clock was wrongly ahead don't run again at the right
  time, and there's no limit on how far one tick may jump.
- No run or retry starts until the backlog has been read, so that the batch size doesn't change the
  decisions. If a caller ignores `:now`, and more than a batch falls due between its ticks, none does.
- The time that catching up takes leaves out saving. Each save holds the whole queue, so working off
  runs that `:wait` writes 70 MB in all for 1000 of them, and 1.1 GB for 4000.
- Downtime is a tick that comes more than the grace period after an occurrence was due.
- A run that others were merged into keeps the first one's time as its id, and is never dropped.
- An occurrence that's on time also counts as an overlap if the runs that are waiting ahead of it,
  to start or for a retry, would take every place that's left. If there's a place for it, it's queued
  whatever `max_waiting` is.
- A pause or a run includes the moment that it begins, and not the one at which it ends.
- Pauses don't nest: one `resume` ends any number of them.
- Every `now` is taken as the current time. If it's earlier than the last, the job's present state
  counts from then on, in place of the pauses and runs that were recorded for later times. So
  after one call with the clock far behind, unread occurrences can run though they fell in a pause,
  or be skipped for a pause that began after them. Only `change_schedule` leaves that record alone.
- Each batch of a backlog is judged by its own tick's `now` and policy.
- An attempt that's abandoned or times out is *lost*. That forgives the overlap for all that's still
  unread, even if the run will be retried, a tick saw it unfinished at a later time, or a new schedule
  puts an occurrence in an earlier run.
- An occurrence that's still on time isn't forgiven if the lost run's retry takes the place that it
  needs. So if an attempt is lost at 2:00:30, 2:00 is an overlap, though from 2:01 it would be downtime.
- Forgiving is all or nothing, by the `max_running` in force when the attempt is lost. If the other
  runs still fill every place, what was missed stays an overlap, even from when the limit was higher.
  Runs that have been lost since a tick last caught up don't count among those others.
- The schedule is always asked for what follows the last occurrence that was read, or the last
  `change_schedule` if that's later. So if a different one is passed without that call, its occurrences
  since then count as missed, or get the rule for the pause or the run that they fell in.
- What one change of schedule has carried over still happens, even if the clock is then set back for
  another change, to before those occurrences.
- A new schedule's occurrence is never due before one that's carried over, whatever its own jitter.
- If `batch_size` is lowered below the number that are carried over, they all still happen, but the
  next change is refused until ticks have read enough of them.
- A new schedule's occurrence can overlap a run of the old one, or merge into one that's waiting.
- A tighter policy keeps the runs that are waiting or unfinished. A new `max_jitter`, longer or shorter,
  moves the occurrences that haven't been read, including those that a change of schedule carried
  over, and can move one into a past pause or run.
- A failed, abandoned or timed-out attempt is retried if the policy in force then allows another. A
  later policy doesn't move or cancel that retry, or move the deadline of an attempt that has started.
- A retry is due after the first wait, doubled for each earlier attempt and capped at the longest
  wait, with no jitter. Either wait may be 0, and the cap applies to the first wait too.
- An abandoned attempt's retry is due at every tick from then on, whatever the clock says.
- A run keeps its place while it waits for a retry. Nothing merges into it, it's never skipped, and
  no report on it is accepted. An older retry that isn't due yet doesn't hold up a newer one that is.
- A report is accepted until a tick has reported the time-out, however late it is.
- A tick deals with time-outs, occurrences, retries and then new runs. Time-outs come during a pause
  too, and use up the batch, so those that don't fit and the occurrences wait for the next tick.
- Among the time-outs or retries whose times have come, "oldest first" goes by the run's scheduled
  time, and not by which deadline or retry came first.
- A deadline or a retry that would fall after the last time that a Moment can hold falls at that time.
- The README's first program allows three attempts, also if its save allowed one. If it can't print, it
  stops, and the run counts as interrupted.
- The backup demo tries each night up to three times, also if its save is from before retries.
- The backup demo counts a night as done if a file has its snapshot's name, even after a third attempt.
  It leaves that file's mode alone. The nights that it missed since are downtime, and get one snapshot.
- A pause, or a time with no free place, is remembered until a tick has caught up and read an
  occurrence that was due after it. So the state grows with the pauses and runs since the last
  occurrence, even once the schedule has ended.
