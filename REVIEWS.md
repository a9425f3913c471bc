# Reviews

## 2027-01-07, after the count of late answers (a8fb402)
**No bug was found.**

### What was tried
All of it was done from another package that imports this one.
- On real sockets, against a peer that dropped, delayed and duplicated at random, and kept its own
  counts. Sent, received and late matched exactly over 300,000 probes, and memory stayed at 2 MB.
  Also a peer that came up late, a probe every microsecond, a paused process and a SIGTERM.
- On the fake peer: late answers at a boundary, across a wrap, a restart and jumps both ways; a path
  on which every answer is late; 3,000 closed intervals waiting at once; a whole day; dates before
  1970; and `forever` as the timeout and the tolerance.
- `count_losses` at a wrap and at its limit, handlers that build and keep intervals, and README.md's
  sample test. test/long_periods.stet took 3.3 s and 440 KB.

### Gaps for the owner to decide
README.md or NOTES.md allows each of these, but each could mislead a user. Except as stated, the
session has the default schedule, starts at 09:00:00 and has a round trip of 20 ms.

1. **A month's summary can't outlive its process, and rebuilding it gives wrong figures with no
   warning.** A saved record (`is Bytes`) can't hold an `Interval`, and never could, so a handler
   has to save the fields and build one again. Drop probes 59 and 120, and rebuild 09:00 to 09:02
   that way. Their summary has 178 of 180, but no delay and 0 bursts. Rebuild only 09:01, which
   received all 60, and it has 1 burst of 2, where the session's own intervals give 2 bursts of 1.
   Should intervals be savable, or should `add` refuse one that has lost its figures?
2. **A late answer can count in an interval that lost nothing.** If probe 59 takes 2.5 s, 09:00 has
   `lost=1`, which reads as a drop, and 09:01 has `lost=0 late=1`. With a length of 1 s that's the
   usual case: probe 0 takes 3.5 s, and counts in 09:00:03. This is the open question in NOTES.md.
3. **A pause on your own machine can change `late` in an interval with no flag,** and so point to
   the wrong remedy. Both of these have a probe every 10 s.
   - Start at 09:00:07.5 with a round trip of 200 ms, and pause at 09:00:57.51 for 2.55 s. 09:00 is
     partial, but 09:01 has `lost=0 late=1` and no flag, though the network answered in time.
   - Probe 1 takes 3 s, and the process pauses at 09:00:12.5 for 2 s. 09:00 has `lost=1`, no late
     answer and no flag, so it reads as a drop.
4. **A counter that's barely wide enough misses a late answer, and makes a false delay of it.** Use
   8 bits, a probe every 10 ms, a timeout of 1.279 s and a length of 5 s. A pause of 9 ms at
   09:00:00.099 holds up probe 10, which takes 2.555 s. The interval has no late answer, `min=3ms`
   and no flag. With 16 bits it has `late=1 min=20ms`. This is an exception to both of the ticket's
   "must hold" rules (12 and 13 in NOTES.md). Should a schedule this close to the limit be refused?

Two gaps that the owner has already settled were tried too, and are as README.md warns. An answer
that's a whole turn of the counter late makes a slow path look perfect, and a stop can cut a slow
handler short, so that it saves nothing.

## 2027-01-07, a second review of the same code (e0003fb)
**Two minor bugs were found.** Neither gives a wrong figure without a flag.

### Bugs
1. **With very short intervals and a long timeout, one dropped probe makes thousands of intervals
   suspect.** The schedule is valid, though few would choose it.
   - *Input.* `Schedule { length: 1ms, probe_every: 1ms, timeout: 60s }`, for 70 s in a built
     program, with demo/udp_echo.stet. The peer is on the loopback address, and answers every probe
     at once except probe 100, which it drops.
   - *The right answer.* About 70,000 intervals with 1 probe lost, and no more flags than without
     the drop. Rule 6 in NOTES.md says that loss flags nothing "on any valid schedule".
   - *What it did.* The session kept a core busy and held itself up, most of all from 40 to 60 s
     after the drop. Each row has two runs, and the second was made with no other test running.

     | Peer | Intervals | Partial | Probes sent | CPU |
     |-|-|-|-|-|
     | Drops nothing | 69,999 and 70,000 | 6 and 4 | 69,998 and 70,000 | 4 and 5 s |
     | Drops probe 100 | 67,504 and 65,743 | 4,698 and 7,535 | 67,375 and 67,288 | 50 and 50 s |

     With a timeout of 30 s, the drop gave 30 partial intervals and 21 s of CPU. With the default
     timeout, or a length of 10 ms, only 2 were partial.
2. **A handler that stores intervals with `copy_items` or `copy_from` no longer compiles.**
   - *Input.* This keeps the last five intervals.
     ```stet
     type Recent { last: [Interval?; 5] = [none; 5] }

     fn Recent.add(edit self, interval: Interval) {
       @last.copy_items(1, 0, 4)
       @last[4] = interval
     }
     ```
   - *The right answer.* It builds and runs, as it does against the package from before percentiles
     (98f85cb). Rule 14 says that handlers that store intervals keep working. The owner agreed to
     new fields on that condition, having been told that storing was as it had been.
   - *What it did.* The build fails with "`@last.copy_items` only works on plain values". So does
     any function that asks for `T: Plain`. A loop in place of the call works, so the owner may
     prefer a line in README.md to a change.

### A gap for the owner to decide
NOTES.md allows this, but it could hide an outage.

1. **A peer whose dial hangs is never reported, if each run is shorter than the dial.** Have `dial`
   take 10 s to fail, as a TCP dial does when a firewall drops it. Run a session on the default
   schedule 15 times, for 8 s each, and finish it. The handler gets no interval at all. If the dial
   is refused at once, it gets two minutes with `lost=60`, flagged as restarted. With 4 runs of
   30 s, each minute has only `sent=40`, and is flagged. README.md says that a peer that can't be
   dialed is flagged "for as long as that lasts". Should a run measure during its first dial?

### What else was tried
All of this was done from another program, with just the grants that README.md names, and found
nothing.
- On real sockets, 500 sites in a task each, whose handlers saved files in `cores.without_blocking`,
  and then a SIGTERM. All 2,000 intervals were saved. With two sites, a handler that took 8 s saved
  every interval inside `tasks.uncanceled`, and was cut short without it, as README.md warns.
- A TCP provider, against a peer that closed or reset 25,723 links in 40 s. `received` matched the
  peer's own count, and every loss was flagged. One session was also stopped and run again 20,000
  times. Both stayed under 300 KB of heap, and leaked no socket.
- A flood of 3 million duplicates, and one of oversized datagrams. Neither caused a flag or a loss.
- On the fake peer, 6,000 sessions in which a pause, a broken link, a jump and a stop came at or
  near the same moment, around a boundary. README.md says that its model test leaves those out. No
  unflagged interval had a loss, an added delay or a count that was off by more than one.
- Handlers with time limits and tasks of their own, a day with a tenth of its probes dropped, and
  `count_losses` on 20 million answers across a wrap, which took under a second.
- An `Interval` can't be written as JSON either, and couldn't before percentiles. That belongs with
  the first gap of the review above.
