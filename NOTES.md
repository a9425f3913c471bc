# Notes

## Open questions about the spec
- **What does "in order" mean once the clock has been set back?** Here it's the order in which
  intervals closed, which their `number` gives. After a step back of more than an interval, the
  session follows the new clock, so a `start` can come a second time. The other reading, in which
  `start` always rises, would silence the handler until the clock had caught up, perhaps for years.
- **What is a restart?** Here it's a link that broke and is dialed again, or a session that was
  stopped and is run again. Nothing is saved, so a new process begins with a partial interval.

## Rules that must always hold
1. Every interval starts and ends on a multiple of the configured length, whenever the session
   started.
2. Losses plus received always equal probes sent.
3. A probe is never counted as received twice, and a counter that wraps around causes no false loss.
4. Each closed interval reaches the handler exactly once, in order.
5. An interval that started late, lost probes to a restart or saw the clock jump is flagged suspect.
6. An interval that nothing disturbed isn't flagged.
