// When the session has to wake, and whether it has woken in time. Nothing here changes a recorder.

part of recorder

// `tasks.sleep` may add this much to a sleep, unless the sleep is shorter than this.
const timer_rounding = 1ms

// How much longer than `time` a sleep may last, on a machine that isn't busy. Linux adds up to a
// thousandth so that timers can fire together, or half a percent if the process has been niced.
fn overrun(time: Duration) -> Duration {
  if time < timer_rounding { 0s } else { timer_rounding + time / 200 }
}

// While a probe is in flight, a gap between two ticks is a holdup if it's longer than this and than
// twice the tolerance. Timers are too coarse to show a shorter one, short of keeping a core busy.
const finest_gap = 5ms

// Returns when `tick` next has to be called.
pub fn Recorder.next_tick(self) -> MonotonicTime {
  claim result <= @next_due and result <= @latest.steady + (@open.span.end - @latest.wall)
  claim if @is_prompt() { @times_out_from(result) }

  // It's no sooner than it has to be.
  claim result == @next_due
    or result == @latest.steady + (@open.span.end - @latest.wall)
    or not @is_prompt()
    or not @times_out_from(result + 1us)

  // A session that wakes then isn't behind, even if it oversleeps by the tolerance.
  claim every now: MonotonicTime {
    if @is_prompt() and now - result <= @schedule.tolerance { not @is_behind(now) }
  }

  min(@next_probe_or_boundary(), @next_timeout())
}

// Returns how long to sleep from `now` before calling `tick`. If a sleep until `next_tick` could
// overrun by enough to pass for a holdup, this stops short, and leaves the rest for the next one.
pub fn Recorder.next_sleep(self, now: MonotonicTime) -> Duration {
  claim if now < @next_tick() { 0s < result <= @next_tick() - now }

  // The timer alone never puts the session behind, and leaves half of the tolerance for the
  // machine.
  claim every woke: MonotonicTime {
    if @is_prompt()
        and now <= @next_tick()
        and woke - now <= result + overrun(result) + @schedule.tolerance / 2 {
      not @is_behind(woke)
    }
  }

  left = @next_tick() - now
  if overrun(left) <= @schedule.tolerance / 2 { return left }
  max(left - overrun(left), timer_rounding - 1us)
}

// Returns when the session next has to show that it hasn't been paused, by a `tick` with an
// `estimate`. That's never, unless a probe is in flight.
pub fn Recorder.next_check(self) -> MonotonicTime {
  // A session that wakes then hasn't been away, even if its sleep overran and it was then paused
  // for the whole tolerance.
  claim every woke: MonotonicTime {
    if woke - result <= overrun(result - @latest.steady) + @schedule.tolerance {
      not @was_away(woke)
    }
  }

  // It sees each probe time out, so that a pause after that isn't taken for one before it.
  claim every probe in @open.tally.first_probe..@unanswered.sent {
    if @open.tally.awaited(probe) is some(sent_at) { result <= sent_at + @schedule.timeout + 1us }
  }

  // Apart from that, it sleeps for over a millisecond, whatever the tolerance.
  claim result >= @latest.steady + 1250us or result == @open.tally.next_timeout()

  if not @is_waiting() { return MonotonicTime.distant_future() }

  // This is what's left of the longest gap after a pause of the whole tolerance. The sleep takes
  // half of it, and the rest is for its overrun.
  spare = max(@schedule.tolerance, finest_gap - @schedule.tolerance)
  check = @latest.steady + spare / 2
  min(check, @open.tally.next_timeout() else check)
}

// Returns what the clocks would read at `now` if there had been no jump since the last tick. A
// check doesn't read the wall clock, since that would split one jump into two steps, or close an
// interval sooner after one.
pub fn Recorder.estimate(self, now: MonotonicTime) -> Reading {
  claim result.steady == now

  // So a tick with this closes nothing, and leaves the next reading to show the same jump.
  claim if @latest.steady <= now < @next_tick() {
    @latest.wall <= result.wall < @open.span.end and every later: Reading {
      jumps(result, later, @schedule.tolerance) == jumps(@latest, later, @schedule.tolerance)
    }
  }

  Reading { wall: @latest.wall + (now - @latest.steady), steady: now }
}

// Whether a probe was in flight at the last tick, and hasn't been answered or lost its link since.
fn Recorder.is_waiting(self) -> Bool { @closed.is_waiting() or not @open.tally.is_settled() }

fn Recorder.next_probe_or_boundary(self) -> MonotonicTime {
  min(@next_due, @latest.steady + (@open.span.end - @latest.wall))
}

// Any timeout in a closed interval may turn out to be its last, once later probes are answered.
fn Recorder.next_timeout(self) -> MonotonicTime {
  claim every time: MonotonicTime {
    if @is_prompt() { @times_out_from(time) == (time <= result) }
  }

  @closed.next_timeout() else MonotonicTime.distant_future()
}

// Whether the session can have reached `now` from the last tick with no holdup.
fn Recorder.is_on_time(self, now: MonotonicTime) -> Bool {
  claim if @is_prompt() { result == not @is_held_up(now) }
  claim if @was_away(now) { not result }

  // Only a loss makes the session wait out a timeout, so that timer's rounding mustn't use up any
  // of the tolerance.
  has_kept_up = now - @next_probe_or_boundary() <= @schedule.tolerance
    and now - @next_timeout() <= @schedule.tolerance + timer_rounding
  has_gap = @is_waiting() and now - @latest.steady > max(@schedule.tolerance * 2, finest_gap)
  has_kept_up and not has_gap
}
