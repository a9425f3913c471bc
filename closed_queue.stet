// The intervals that are past their boundary and haven't been taken, each known by its number. The
// oldest are ready for the handler, and the rest are waiting for their last answers or an earlier
// interval's. Any number may be waiting, so a call only reaches those that it can change.

import ./bin { Bin, is_abandoned }
import ./interval { Interval }
import ./tally { needs_no_expiry }

pub type ClosedQueue {
  // One timeout can make any number ready, so each stays where it is until it's taken.
  bins: Deque<Bin> = Deque(),
  // How many intervals have been taken, which is also the number of the oldest that's left.
  pub readonly taken: Size = 0,
  // The number of the oldest interval that isn't ready.
  pub readonly first_unready: Size = 0,
  // The number of the next interval to close. Every tick reads it, so it's kept and not worked out.
  pub readonly end: Size = 0,
  // The number of the interval that was open at the latest holdup.
  last_held_up: Size = 0,
}
  claim @end == @taken + @bins.size
  claim @taken <= @first_unready <= @end and @last_held_up <= @end
  claim every number in @taken..@end { @bin(number).number == number }
  claim every number in @taken..@first_unready { @bin(number).tally.is_settled() }

  // So that no holdup has to go back over the intervals that an earlier one flagged.
  claim every number in @first_unready..@last_held_up {
    @bin(number).tally.is_settled() or @bin(number).span.flags.is_partial
  }

  // So that the first interval that isn't ready has the earliest timeout, and a probe is in one.
  claim every later in @first_unready..@end {
    every earlier in @first_unready..later { @bin(earlier).tally.precedes(@bin(later).tally) }
  }

pub fn ClosedQueue.new() -> ClosedQueue { ClosedQueue {} }

fn ClosedQueue.bin(self, number: Int) -> edit Bin { @bins[number - @taken] }

pub spec fn ClosedQueue.get(self, number: Int) -> Bin? { @bins.get(number - @taken) }

// Whether this has the intervals of `earlier`, and the same ones are ready and unchanged.
spec fn ClosedQueue.keeps_ready(self, earlier: ClosedQueue) -> Bool {
  (@taken, @first_unready, @end) == (earlier.taken, earlier.first_unready, earlier.end)
    and every number in @taken..@first_unready { identical(@bin(number), earlier.bin(number)) }
}

pub fn ClosedQueue.has_ready(self) -> Bool { @taken < @first_unready }

pub fn ClosedQueue.is_waiting(self) -> Bool { @first_unready < @end }

// Returns the next timeout of the oldest interval that isn't ready.
pub fn ClosedQueue.next_timeout(self) -> MonotonicTime? {
  if @is_waiting() { @bin(@first_unready).tally.next_timeout() } else { none }
}

// This is `internal` for the same reason as `Tally.send`.
internal fn ClosedQueue.push(edit self, take closed: Bin) {
  proved require closed.number == @end
  proved require every number in @first_unready..@end { @bin(number).tally.precedes(closed.tally) }

  @bins.push_back(closed)
  @end += 1
}

// Makes each interval ready, up to the first that still awaits an answer.
pub fn ClosedQueue.mark_ready(edit self) {
  claim terminates
  claim identical(self, ClosedQueue { ..old self, first_unready: @first_unready })
  claim @first_unready >= old @first_unready
  claim not @is_waiting() or not @bin(@first_unready).tally.is_settled()

  while @is_waiting() and @bin(@first_unready).tally.is_settled() {
    decreases @end - @first_unready

    @first_unready += 1
  }
}

// Removes and returns the oldest interval, if it's ready.
pub fn ClosedQueue.take_ready(edit self) -> Interval? {
  claim @end == old @end
  claim every number in @taken..@end { identical(@bin(number), (old self).bin(number)) }

  if not @has_ready() { return none }
  interval = @bins[0].report()
  @bins.pop_front()
  @taken += 1
  interval
}

pub fn ClosedQueue.reports(self) -> List<Interval> {
  claim result.size == @end - @taken
  claim every at, interval in result {
    @get(@taken + at) is some(closed) and identical(interval, closed.report())
  }

  @bins.map(closed => closed.report())
}

// Makes each interval partial if it still awaits an answer.
pub fn ClosedQueue.flag_holdup(edit self) {
  claim @keeps_ready(old self)
  claim every number in @first_unready..@end { @bin(number).is_held_up((old self).bin(number)) }

  from = max(@last_held_up, @first_unready)
  for number in from..@end {
    invariant every other in @first_unready..@end {
      if other < number {
        @bin(other).is_held_up((old self).bin(other))
      } else {
        identical(@bin(other), (old self).bin(other))
      }
    }

    edit waiting = @bin(number)
    if not waiting.tally.is_settled() { waiting.span.flags.is_partial = true }
  }

  @last_held_up = @end
}

// Loses each probe whose timeout has run out. It stops at the first interval with a probe that
// still has time, since the later intervals' probes do too.
pub fn ClosedQueue.expire(edit self, now: MonotonicTime) {
  claim @keeps_ready(old self)
  claim every number in @first_unready..@end {
    @bin(number).has_expired((old self).bin(number), now)
  }

  // Most ticks find nothing waiting, and this saves them from setting up the loop.
  if not @is_waiting() { return }

  for number in @first_unready..@end {
    invariant every other in @first_unready..@end {
      if other < number {
        @bin(other).has_expired((old self).bin(other), now)
      } else {
        identical(@bin(other), (old self).bin(other))
      }
    }

    // An interval that's skipped has nothing to lose, so it's as if it had been told the time.
    proof needs_no_expiry(@bin(number).tally, now)
    edit tally = @bin(number).tally
    if tally.is_settled() { continue }
    tally.expire(now)
    if tally.is_settled() { continue }

    // The same goes for each that isn't reached.
    prove every later in number + 1..@end { @bin(later).has_expired(@bin(later), now) } by {
      prove @bin(later).tally.is_fresh(now)
      needs_no_expiry(@bin(later).tally, now)
    }

    return
  }
}

// Gives an answer to the waiting interval that has its probe, if one does.
pub fn ClosedQueue.answer(edit self, probe: Int, now: MonotonicTime) {
  claim @keeps_ready(old self)
  claim every number in @first_unready..@end {
    (before, after) = ((old self).bin(number), @bin(number))
    after.is_same_interval(before) and after.tally.has_answered(before.tally, probe, now)
  }

  number = @find_probe(probe)
  if number < @end { @bin(number).tally.answer(probe, now) }
}

// Returns the number of the only waiting interval that could have a probe, or `end` if the probe
// came after them all.
fn ClosedQueue.find_probe(self, probe: Int) -> Int {
  claim terminates
  claim @first_unready <= result <= @end
  claim result == @first_unready or @bin(result - 1).tally.end_probe() <= probe
  claim result == @end or probe < @bin(result).tally.end_probe()

  var low = @first_unready, high = @end
  while low < high {
    invariant @first_unready <= low <= high <= @end

    // The intervals before `low` end by the probe, and those from `high` on end after it.
    invariant low == @first_unready or @bin(low - 1).tally.end_probe() <= probe
    invariant high == @end or probe < @bin(high).tally.end_probe()
    decreases high - low

    middle = (low + high) / 2
    if @bin(middle).tally.end_probe() <= probe { low = middle + 1 } else { high = middle }
  }

  low
}

pub fn ClosedQueue.add_late(edit self, number: Int) {
  require @first_unready <= number < @end

  @bin(number).late += 1
}

// Gives up on every answer that's awaited, which makes each interval ready.
pub fn ClosedQueue.abandon(edit self) {
  claim terminates
  claim @taken == old @taken and @first_unready == @end and @end == old @end
  claim every number in @taken..@end {
    if number < old @first_unready {
      identical(@bin(number), (old self).bin(number))
    } else {
      is_abandoned((old self).bin(number).report(), @bin(number).report())
    }
  }

  while @is_waiting() {
    invariant @first_unready >= old @first_unready
    invariant every number in @taken..@end {
      if old @first_unready <= number < @first_unready {
        is_abandoned((old self).bin(number).report(), @bin(number).report())
      } else {
        identical(@bin(number), (old self).bin(number))
      }
    }

    decreases @end - @first_unready

    @bin(@first_unready).abandon()
    @first_unready += 1
  }
}
