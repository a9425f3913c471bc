# Notes

## Rules that must always hold
1. Every interval starts and ends on a multiple of the configured length, whenever the session
   started.
2. Losses plus received always equal probes sent. A probe is never counted as received twice, and a
   counter that wraps around causes no false loss.
3. Each closed interval reaches the handler exactly once, in the order of closing, which its
   `number` gives. A handler that's free gets it as soon as each of its probes is answered or has
   timed out, and the earlier intervals have been delivered.
4. An interval that started late, lost probes to a restart or saw the clock jump is flagged suspect.
   A restart is a link that broke, or a session that was stopped and run again. Nothing is saved
   between processes.
5. Whatever the network does to probes and answers, an interval that was watched from start to end,
   with no restart, clock jump or holdup, has no flag. That holds on any valid schedule.
6. A pause of more than twice `tolerance`, and more than 5 ms, never adds delay or loss to an
   interval that has no flag.
7. On every valid schedule, each late answer that a session receives is counted exactly once. It's
   never counted as received, and adds to no delay, percentile or jitter.
8. A percentile is never below the true value, nor more than 1% above it, nor above the greatest
   delay.
9. A summary accepts a session's own intervals, in order, and its figures cover every probe that it
   counts. If the intervals are consecutive, it has exactly the counts, delays, percentiles, jitter
   and bursts of one interval that held the same probes.
10. Memory doesn't keep growing with the number of probes or intervals, if the handler keeps up.
    With the default timeout, a month's summary, or a day-long interval at 100 probes a second,
    takes under 1 MB.
11. Intervals that are waiting for a timeout don't slow the session, however many there are. The
    probes go on while the handler catches up on them.
12. An interval may gain fields, but handlers that read, print, store or build intervals keep
    working, though they may have to copy them one by one.

## Other rules
These are the ones that neither SPEC.md nor README.md gives.

### Probes and answers
- Delay is timed on the steady clock, so a clock jump doesn't change it.
- Missed probes are never made up, so `sent` falls short if `probe_every` is finer than the
  machine's timers.
- A probe that's delayed within `tolerance` may cross a boundary. So if `probe_every` is about as
  long as `length`, an interval with no flag can have no probes.
- An answer to a probe that had timed out before a restart can be late, if the next link or run
  brings it.
- Where a late answer counts doesn't depend on how slow the handler is. One that comes at the very
  moment that an interval becomes ready may count in that one or the next.

### The clock
- A jump is a step of more than `tolerance` between two readings of the wall clock, which a check
  for a pause doesn't read.
- If the clock goes back to no more than one length before the open interval's start, that interval
  stays open until its end comes round. If it goes further, the interval closes at once, and that
  counts as a jump however small the last step was.
- No interval is reported for time that the clock jumped over, or that the session spent wholly
  stopped or paused.

### Holdups
- A pause that begins with no probe in flight, and makes the session miss no deadline, sets no
  flag. But the session only knows of a timeout once its timer has fired, about a millisecond later.
- The machine's delay in waking the session is a holdup, so a `tolerance` of a millisecond or less
  can flag most intervals on an idle machine.
- A `send` that blocks is judged as a pause of that length would be. One that takes over a second
  also counts as a broken link.

### Stops and restarts
- A session counts as stopped until a run starts to measure, with a probe if one is due. Until then
  it counts no probe, closes no interval and delivers nothing, unless it's finished.
- A jump that comes after a stop is reported if the session runs again, and not by `finish`.
- A stop that skips a probe, or delays one by `tolerance`, flags the interval that was open as
  restarted. It also flags the interval in which it ends, if that one is partial or had a probe
  skipped. Any other restart that costs no probe doesn't set that flag.
- Intervals queue in memory for a slow handler, with no limit.

### Figures and summaries
- A percentile is the true value rounded up to three significant digits of microseconds, or the
  greatest delay if that's less.
- A summary joins intervals by their numbers alone. So a pair or a burst spans a stop, a pause or a
  jump of the clock, however long, and two sessions' intervals aren't told apart.
- A summary's end can come before its start, after the clock is set far back.
- A summary never reads an interval's `delay`, so changing that field changes nothing in it. An
  interval that's built with another's `round_trips` and `stretch` counts as that one.
