# Reviews

## 2027-01-07, after the count of late answers (a8fb402)
**No bug was found.**

### What was tried
All of it was done from another package that imports this one.
- On real sockets, against a peer that dropped, delayed and duplicated at random, and kept its own
  counts. Sent, received and late matched exactly over 300,000 probes, and memory stayed at 2 MB.
  Also a peer that came up late, a probe every microsecond, a paused process and a SIGTERM.
- On the fake peer: late answers at a boundary, across a wrap, a restart and jumps both ways; a path
  on which every answer is late; 3,000 closed intervals waiting at once; a whole day; dates before
  1970; and `forever` as the timeout and the tolerance.
- `count_losses` at a wrap and at its limit, handlers that build and keep intervals, and README.md's
  sample test. test/long_periods.stet took 3.3 s and 440 KB.

### Gaps for the owner to decide
README.md or NOTES.md allows each of these, but each could mislead a user. Except as stated, the
session has the default schedule, starts at 09:00:00 and has a round trip of 20 ms.

1. **A month's summary can't outlive its process, and rebuilding it gives wrong figures with no
   warning.** A saved record (`is Bytes`) can't hold an `Interval`, and never could, so a handler
   has to save the fields and build one again. Drop probes 59 and 120, and rebuild 09:00 to 09:02
   that way. Their summary has 178 of 180, but no delay and 0 bursts. Rebuild only 09:01, which
   received all 60, and it has 1 burst of 2, where the session's own intervals give 2 bursts of 1.
   Should intervals be savable, or should `add` refuse one that has lost its figures?
2. **A late answer can count in an interval that lost nothing.** If probe 59 takes 2.5 s, 09:00 has
   `lost=1`, which reads as a drop, and 09:01 has `lost=0 late=1`. With a length of 1 s that's the
   usual case: probe 0 takes 3.5 s, and counts in 09:00:03. This is the open question in NOTES.md.
3. **A pause on your own machine can change `late` in an interval with no flag,** and so point to
   the wrong remedy. Both of these have a probe every 10 s.
   - Start at 09:00:07.5 with a round trip of 200 ms, and pause at 09:00:57.51 for 2.55 s. 09:00 is
     partial, but 09:01 has `lost=0 late=1` and no flag, though the network answered in time.
   - Probe 1 takes 3 s, and the process pauses at 09:00:12.5 for 2 s. 09:00 has `lost=1`, no late
     answer and no flag, so it reads as a drop.
4. **A counter that's barely wide enough misses a late answer, and makes a false delay of it.** Use
   8 bits, a probe every 10 ms, a timeout of 1.279 s and a length of 5 s. A pause of 9 ms at
   09:00:00.099 holds up probe 10, which takes 2.555 s. The interval has no late answer, `min=3ms`
   and no flag. With 16 bits it has `late=1 min=20ms`. This is an exception to both of the ticket's
   "must hold" rules (12 and 13 in NOTES.md). Should a schedule this close to the limit be refused?

Two gaps that the owner has already settled were tried too, and are as README.md warns. An answer
that's a whole turn of the counter late makes a slow path look perfect, and a stop can cut a slow
handler short, so that it saves nothing.
