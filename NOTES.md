# Notes

## Open questions about the spec
- Should a probe or a boundary get the extra millisecond that a timeout does? Their timers round up
  too, so a pause of just `tolerance` can flag an interval if it begins in that millisecond. With a
  probe every 1.0005 s from 09:00:00, a pause of 100 ms at 09:01:01.031 does. Loss plays no part in
  it, so I kept their limit at `tolerance`.

## Rules that must always hold
1. Every interval starts and ends on a multiple of the configured length, whenever the session
   started.
2. Losses plus received always equal probes sent.
3. A probe is never counted as received twice, and a counter that wraps around causes no false loss.
4. Each closed interval reaches the handler exactly once, in order. That's the order in which they
   closed, which their `number` gives. A `start` may repeat after the clock is set far back.
5. An interval that started late, lost probes to a restart or saw the clock jump is flagged suspect.
   A restart is a link that broke, or a session that was stopped and run again. Nothing is saved
   between processes.
6. Whatever the network does to probes and answers, an interval that was watched from start to end,
   with no restart, clock jump or holdup, has no flag. That holds on any valid schedule.
7. A handler that's free gets a closed interval as soon as each of its probes is answered or has
   timed out, and the earlier intervals have been delivered.
8. A pause of more than twice `tolerance`, and more than 5 ms, never adds delay or loss to an
   interval that has no flag.
9. A summary of consecutive intervals has exactly the counts, delays, percentiles, jitter and bursts
   of one interval that held the same probes.
10. A percentile is never below the true value, nor more than 1% above it, nor above the greatest
    delay.
11. Memory doesn't keep growing with the number of probes or intervals, if the handler keeps up.
    With the default timeout, a month's summary, or a day-long interval at 100 probes a second,
    takes under 1 MB.
12. Each late answer that a session receives is counted exactly once, on every valid schedule.
13. A late answer is never counted as received, and adds to no delay, percentile or jitter.
14. An interval may gain fields, but handlers that read, print, store or build intervals keep
    working, though they may have to copy them one by one.
15. A summary's figures cover every probe that it counts, and it accepts a session's own intervals,
    in order.
16. Intervals that are waiting for a timeout don't slow the session, however many there are. The
    probes go on while the handler catches up on them.

## Other rules
- Delay is the round trip, timed on the steady clock, so a clock jump doesn't change it.
- A probe belongs to the interval in which it was sent, even if its answer comes after the boundary.
- An answer that comes after `timeout` is a loss. But an answer or a duplicate that's a whole turn
  of the counter late passes for a newer probe's, with no flag. A turn always takes more than two
  timeouts.
- An answer is late if it's its probe's first, and comes more than `timeout` after the probe was
  sent, and no more than twice `timeout`. The probe is still lost and in its burst, and no flag is
  set.
- An answer to a probe that was lost to a restart isn't late. One to a probe that had timed out
  before the restart can be, if the next link or run brings it.
- Where a late answer counts doesn't depend on how slow the handler is. One that comes at the very
  moment that an interval becomes ready may count in that one or the next.
- A run starts to measure, with a probe if one is due, as soon as its first dial has ended or has
  taken 2 s. Until then the session counts as stopped, so it counts no probe and closes no interval.
- Missed probes are never made up, so `sent` falls short if `probe_every` is finer than the
  machine's timers.
- A probe that's late within `tolerance` may cross a boundary. So if `probe_every` is about as long
  as `length`, an interval with no flag can have no probes.
- A jump is a step of more than `tolerance` between two readings of the clock. If a boundary also
  passed between them, both intervals are flagged.
- A stop reads the clock, with or without a link, so it reports a jump that came before it. One that
  comes after is reported if the session runs again, and not by `finish`.
- If the clock goes back to no more than one length before the open interval's start, that interval
  stays open until its end comes round. If it goes further, the interval closes at once, and
  that counts as a jump however small the last step was. Only the intervals on either side of the
  jump are flagged for it, so later ones repeat a `start` with no flag.
- No interval is reported for time that the clock jumped over, or that the session spent wholly
  stopped or paused. The intervals on both sides of such a gap are partial.
- An interval is also partial if the session was held up for more than `tolerance` past something it
  had to do: send a probe, close an interval, or time out any probe of an interval that has closed.
  That flags the open interval, and each closed one that still awaits an answer. Timers round up,
  so a timeout may be a millisecond later than that.
- A probe is in flight from when it's sent until it's answered, times out or loses its link. A pause
  that begins then is a holdup if it lasts more than twice `tolerance`, and more than 5 ms. A
  handler that blocks the core is such a pause. One of no more than `tolerance` isn't a holdup in
  itself, and one in between may go either way.
- A pause that begins with no probe in flight, and makes the session late for nothing, sets no flag.
  But the session only knows of a timeout once its timer has fired, about a millisecond later.
- Watching for pauses changes no count, delay, or time of a probe or a delivery. It doesn't read the
  wall clock, and no `tolerance` makes it keep a core busy.
- The session's own sleeps aren't holdups, however long they are. But the machine's delay in waking
  it is one, so a `tolerance` of a millisecond or less can flag most intervals on an idle machine.
- While there's no link, intervals still close. Each probe that falls due counts as sent and lost,
  and its interval is flagged as restarted. So a peer that can't be dialed is a restart for as long
  as that lasts.
- Probes in flight when a link breaks or a session stops are lost, and flag their interval as
  restarted. A restart that costs no probe doesn't set that flag.
- A stop that skips a probe, or delays one by `tolerance`, flags the interval that was open as
  restarted. It also flags the interval in which it ends, if that one is partial or had a probe
  skipped.
- The session waits for each `send`, so one that blocks is a holdup, if it makes the session late or
  keeps a probe in flight for as long as a pause would have to. One that takes over a second also
  counts as a broken link.
- A handler that a stop cuts short has had its interval. A slow one has to ask for its own time.
- A stopped session delivers nothing. What's left comes at `finish`, or once the next run starts
  to measure.
- Intervals queue in memory for a slow handler, with no limit, and each is handed over.
- A percentile is the true value rounded up to three significant digits of microseconds, or the
  greatest delay if that's less. One that's out of range is refused even if nothing was received.
- A summary joins intervals by their numbers alone. So a pair or a burst spans a stop, a pause or a
  jump of the clock, however long, and two sessions' intervals aren't told apart.
- A summary's start is its first interval's, and its end is its last one's, so the end can come
  before the start after the clock is set far back.
- A summary never reads an interval's `delay`, so changing that field changes nothing in it. An
  interval that's built with another's `round_trips` and `stretch` counts as that one.
