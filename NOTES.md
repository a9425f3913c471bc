# Notes

## Open questions about the spec
- **Is a `send` that blocks a holdup, or something that the network did?** Here it's a holdup. The
  session waits for each `send`, so a slow one can flag an interval and delay its delivery. That
  matters to a provider whose sends wait on a congested path, as over TCP.
- **Should a pause that makes the session late for nothing flag an interval?** Here it doesn't. A
  pause that falls between two probes of an open interval can't be told from a slow network, so an
  answer that's read after it has too long a delay, or is a loss, with no flag.

## Rules that must always hold
1. Every interval starts and ends on a multiple of the configured length, whenever the session
   started.
2. Losses plus received always equal probes sent.
3. A probe is never counted as received twice, and a counter that wraps around causes no false loss.
4. Each closed interval reaches the handler exactly once, in order. That's the order in which they
   closed, which their `number` gives. A `start` may repeat after the clock is set far back.
5. An interval that started late, lost probes to a restart or saw the clock jump is flagged suspect.
   A restart is a link that broke, or a session that was stopped and run again. Nothing is saved
   between processes.
6. Whatever the network does to probes and answers, an interval that was watched from start to end,
   with no restart, clock jump or holdup, has no flag. That holds on any valid schedule.
7. A handler that's free gets a closed interval as soon as each of its probes is answered or has
   timed out, and the earlier intervals have been delivered.

## Other rules
- Delay is the round trip, timed on the steady clock, so a clock jump doesn't change it.
- A probe belongs to the interval in which it was sent, even if its answer comes after the boundary.
- An answer that comes after `timeout` is a loss. If it's so late that the counter has come round to
  its number again, it passes for an answer to the newer probe.
- The first probe goes out as soon as the first dial has ended. Missed probes are never made up, so
  `sent` falls short if `probe_every` is finer than the machine's timers.
- A jump is a step of more than `tolerance` between two readings of the clock. If a boundary also
  passed between them, both intervals are flagged.
- If the clock goes back to no more than one length before the open interval's start, that interval
  stays open until its end comes round. If it goes further, the interval closes at once, and
  that counts as a jump however small the last step was.
- No interval is reported for time that the clock jumped over, or that the session spent wholly
  stopped or paused. The intervals on both sides of such a gap are partial.
- An interval is also partial if the session was held up for more than `tolerance` past something it
  had to do: send a probe, close an interval, or time out any probe of an interval that has closed.
  That flags the open interval, and each closed one that still awaits an answer. Timers round up,
  so a timeout may be a millisecond late even if `tolerance` is less.
- The session's own sleeps aren't holdups, however long they are. But the machine's delay in waking
  it is one, so a `tolerance` of a millisecond or less can flag most intervals on an idle machine.
- While there's no link, intervals still close. Each probe that falls due counts as sent and lost,
  and its interval is flagged as restarted. So a handler that skips suspect intervals won't see
  that outage.
- Probes in flight when a link breaks or a session stops are lost, and flag their interval as
  restarted. A restart that costs no probe doesn't set that flag.
- A stop that skips a probe, or delays one by `tolerance`, flags the interval that was open as
  restarted. It also flags the interval in which it ends, if that one is partial or had a probe
  skipped.
- A `send` that takes over a second counts as a broken link.
- A stopped session delivers nothing. What's left comes at `finish`, or once the next run's first
  dial has ended.
- Intervals queue in memory for a slow handler, with no limit, and each is handed over.
