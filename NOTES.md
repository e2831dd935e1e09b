# Notes

## Open questions
- **What if the jitter is longer than the gap between occurrences?** The spec doesn't say whether
  they may change places. Here they don't: one that would overtake comes due with the one before it.
- **What if the clock was wrongly far ahead, and is put right?** "Never reopens" is taken at its
  word, so occurrences that were dealt with at the wrong time don't run again at the right one.
- **What is downtime, to a value that only sees calls?** Here it's a call that comes more than a
  grace period after an occurrence was due.

## Rules that must always hold
1. No occurrence is lost or reported twice: each one that's due is still waiting, or has been
   reported once as started, merged or skipped.
2. Setting the clock back never brings an occurrence back.
3. Nothing runs early, while I've paused the job, or beside more runs than I allowed.
4. Nothing is skipped or merged unless my policy says so.
5. Saving and restoring changes nothing, and never moves a run to another time.
6. However long I was away, each call does a bounded amount of work, and catching up takes time in
   proportion to what I missed.
7. If I call when I'm told to, nothing that could start is left waiting.
