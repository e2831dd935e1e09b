# Notes

## Open questions
- **What if the jitter is longer than the gap between occurrences?** The spec doesn't say whether
  they may change places. Here they don't: one that would overtake comes due with the one before it.
  It then overlaps that one. A ten-minute job with an hour of jitter and `on_overlap: :skip` skips
  half of its runs, however short they are. The alternative is to cap the jitter at the gap.
- **What if the clock was wrongly far ahead, and is put right?** "Never reopens" is taken at its
  word, so occurrences that were dealt with at the wrong time don't run again at the right one.
  After one tick that's a year ahead, nothing new runs for a year, unless the user makes a new
  controller. The alternative is a limit on how far one tick may jump.
- **What if the clock was wrongly far behind for one call?** Here the present state replaces the
  record of all later times. So occurrences that no tick had read can run though they fell in a pause,
  or be skipped for a pause that began after them. The alternative is to keep the record, but then a
  pause that ended while the clock was far ahead would cover all the time until then.
- **May a run start before the backlog has been read?** Here it may not, so that the batch size
  doesn't change the decisions. If a caller ignores `:now`, and more than a batch falls due between
  its ticks, no run ever starts. The alternative gives each batch a merged run of its own.
- **Does a new schedule reach into the past?** Here it starts from the last occurrence that was read.
  So a daily job that's changed to hourly finds up to 23 that it "missed", and a game would pay for
  them. A schedule can avoid that by returning nothing before the time of the change.
- **Does "time proportional to the occurrences missed" include saving?** Here it doesn't. Each save
  holds the whole queue, so working off runs that `:wait` writes 70 MB in all for 1000 of them, and
  1.1 GB for 4000. The alternative is to save only the changes.
- **What is downtime, to a value that only sees calls?** Here it's a call that comes more than a
  grace period after an occurrence was due.
- **What does `abandon` forgive if `max_running` was lowered below the number of unfinished runs?**
  Here it's all or nothing, by the limit in force at the call. If the other runs still fill every
  place, what was missed stays an overlap, even from when the limit was higher. To be exact, the
  saved form would have to record how many runs were unfinished at each time.

## Rules that must always hold
1. No occurrence is lost or reported twice: each one that's due is still waiting, or has been
   reported once as started, merged or skipped.
2. Setting the clock back never brings an occurrence back.
3. No occurrence is started, queued, merged or skipped until a tick's `now` has reached its jittered
   time. Once it's queued it has come due for good, so it may start after the clock has been set back
   to before that time. Nothing starts while I've paused the job, or beside more runs than I allowed.
4. Nothing is skipped or merged unless my policy says so for what really held it up. If the job is
   free and not paused, and I tick when I'm told to, the occurrence that I waited for gets a run.
5. Saving and restoring changes nothing, and never moves a run to another time.
6. However long I was away, each call does a bounded amount of work, and catching up takes time in
   proportion to what I missed.
7. If I call when I'm told to, nothing that could start is left waiting.
8. A run's count is its own occurrence plus those that were reported as merged into it, so paying by
   count pays for each once.
9. Runs start in the order that they were scheduled. The queue only grows past `max_waiting` by runs
   that each have a free place.

## Other rules
- A run that others were merged into keeps the first one's time as its id, and is never dropped.
- An occurrence that's on time also counts as an overlap if the runs that are waiting ahead of it
  would take every free place. If there's a place for it, it's queued whatever `max_waiting` is.
- A pause or a run includes the moment that it begins, and not the one at which it ends.
- Pauses don't nest: one `resume` ends any number of them.
- Every `now` is taken as the current time. If it's earlier than the last, the job's present state
  counts from then on, in place of the pauses and runs that were recorded for later times.
- Each batch of a backlog is judged by its own tick's `now` and policy.
- An `abandon` that leaves a free place forgives the overlap for all that's still unread, even if a
  tick saw the run unfinished at a later time, or a new schedule puts an occurrence in an earlier run.
- The schedule is always asked for what follows the last occurrence that was read. So if it's
  changed, the new schedule's occurrences since then count as missed, or get the rule for the pause
  or the run that they fell in.
- A tighter policy keeps the runs that are waiting or unfinished. A new `max_jitter`, longer or shorter,
  moves the occurrences that haven't been read, and can move one into a past pause or run.
- A run that fails isn't retried, and one that's never reported as ended never times out.
- A pause, or a time with no free place, is remembered until a tick has caught up and read an
  occurrence that was due after it. So the state grows with the pauses and runs since the last
  occurrence, even once the schedule has ended.
