# Notes

## Open questions about the spec
- **What does "in order" mean once the clock has been set back?** Here it's the order in which
  intervals closed, which their `number` gives. After a step back of more than an interval, the
  session follows the new clock, so a `start` can come a second time. The other reading, in which
  `start` always rises, would silence the handler until the clock had caught up, perhaps for years.
- **What is a restart?** Here it's a link that broke and is dialed again, or a session that was
  stopped and is run again. Nothing is saved, so a new process begins with a partial interval.

## Rules that must always hold
1. Every interval starts and ends on a multiple of the configured length, whenever the session
   started.
2. Losses plus received always equal probes sent.
3. A probe is never counted as received twice, and a counter that wraps around causes no false loss.
4. Each closed interval reaches the handler exactly once, in order.
5. An interval that started late, lost probes to a restart or saw the clock jump is flagged suspect.
6. An interval that nothing disturbed isn't flagged.

## Other rules
- Delay is the round trip, timed on the steady clock, so a clock jump doesn't change it.
- A probe belongs to the interval in which it was sent. The interval reaches the handler once all its
  probes are answered or lost, which is at most `timeout` after it closed.
- An answer that comes after `timeout` is a loss.
- The first probe goes out as soon as the first dial has ended. Missed probes are never made up, so
  `sent` falls short if `probe_every` is finer than the machine's timers.
- A jump is a step of more than `tolerance` between two readings of the clock. If a boundary also
  passed between them, both intervals are flagged.
- If the clock goes back to no more than one length before the open interval's start, that interval
  stays open until its end comes round. If it goes further, the interval closes at once, and
  that counts as a jump however small the last step was.
- No interval is reported for time that the clock jumped over, or that the session spent wholly
  stopped or paused. The intervals on both sides of such a gap are partial.
- An interval is also partial if the session was held up for more than `tolerance` past something it
  had to do.
- While there's no link, intervals still close. Each probe that falls due counts as sent and lost,
  and its interval is flagged as restarted. So a handler that skips suspect intervals won't see
  that outage.
- Probes in flight when a link breaks or a session stops are lost, and flag their interval as
  restarted. A restart that costs no probe doesn't set that flag.
- A `send` that takes over a second counts as a broken link.
- Intervals queue in memory for a slow handler, and none is dropped. After a stop, a call of the
  handler that's under way has 5 s before its waits are canceled, and it isn't repeated.
