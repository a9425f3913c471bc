// Where each interval lies on the wall clock, and what the clock does to make one suspect.

import ./schedule { ValidSchedule }

// Both clocks, read together. Only `wall` can jump, so comparing the two shows when it has.
pub data Reading { wall: Moment, steady: MonotonicTime }

// The reasons that an interval is suspect.
pub data Flags {
  // The session didn't watch all of it, because it started late, ended early or was held up.
  is_partial: Bool = false,
  // Probes were lost or went unsent because the link or the session restarted.
  was_restarted: Bool = false,
  clock_jumped: Bool = false,
}

internal fn Flags.union(self, other: Flags) -> Flags {
  Flags {
    is_partial: @is_partial or other.is_partial,
    was_restarted: @was_restarted or other.was_restarted,
    clock_jumped: @clock_jumped or other.clock_jumped,
  }
}

// Whether these have every flag that `earlier` has.
pub spec fn Flags.includes(self, earlier: Flags) -> Bool {
  (@is_partial or not earlier.is_partial)
    and (@was_restarted or not earlier.was_restarted)
    and (@clock_jumped or not earlier.clock_jumped)
}

pub type Span { pub readonly start: Moment, pub readonly end: Moment, pub flags: Flags }

pub spec fn is_aligned(start: Moment, end: Moment, length: Duration) -> Bool {
  length > 0s
    and start.micros().floor_mod(length.micros()) == 0
    and end.micros() == start.micros() + length.micros()
}

// Returns the span that `wall` lies in. It's partial unless `wall` is its very start.
pub fn Span.containing(schedule: ValidSchedule, wall: Moment) -> Span {
  claim is_aligned(result.start, result.end, schedule.length)
  claim result.start <= wall < result.end
  claim result.flags == Flags { is_partial: wall != result.start }

  length = schedule.length.micros()
  start_micros = wall.micros() - wall.micros().floor_mod(length)
  start = Moment.checked_from_micros(start_micros) else panic("the date is out of range")
  end = Moment.checked_from_micros(start_micros + length) else panic("the date is out of range")
  Span { start, end, flags: Flags { is_partial: wall != start } }
}

// Whether the wall clock moved differently from the steady one, by more than the tolerance.
pub spec fn jumps(before: Reading, now: Reading, tolerance: Duration) -> Bool {
  shift = (now.wall - before.wall).micros() - (now.steady - before.steady).micros()
  shift > tolerance.micros() or -shift > tolerance.micros()
}

// Whether `now` shows no jump, and isn't too far past this span's end.
pub spec fn Span.is_smooth(self, schedule: ValidSchedule, before: Reading, now: Reading) -> Bool {
  not jumps(before, now, schedule.tolerance)
    and now.wall >= @start - schedule.length
    and now.wall - @end <= schedule.tolerance
    and now.wall - @end < schedule.length
}

// Follows the clock from one reading to the next. If that ends this span, returns the next one.
pub fn Span.follow(edit self, schedule: ValidSchedule, before: Reading, now: Reading) -> Span? {
  claim @start == old @start and @end == old @end
  claim if now.wall >= @end { result is not none }
  claim if @start <= now.wall < @end { result is none }
  claim if result is some(next) {
    is_aligned(next.start, next.end, schedule.length) and next.start <= now.wall < next.end
  }

  // A jump taints both sides of a boundary, since it could have come before it or after.
  claim if jumps(before, now, schedule.tolerance) {
    @flags.clock_jumped and if result is some(next) { next.flags.clock_jumped }
  }

  // Time is never skipped or covered twice without a flag.
  claim if result is some(next) and next.start != @end {
    @flags.is_partial and next.flags.is_partial
  }

  claim if result is some(next) and now.wall - next.start > schedule.tolerance {
    next.flags.is_partial
  }

  // A clock that runs true flags nothing, if it's read soon enough after the boundary.
  claim if is_aligned(@start, @end, schedule.length) and @is_smooth(schedule, before, now) {
    @flags == old @flags
      and if result is some(next) { next.start == @end and next.flags == Flags {} }
  }

  // No flag is taken back.
  claim if old @flags.is_partial { @flags.is_partial }
  claim if old @flags.clock_jumped { @flags.clock_jumped }
  claim @flags.was_restarted == old @flags.was_restarted

  shift = (now.wall - before.wall).micros() - (now.steady - before.steady).micros()

  // After a short step back, the span stays open, so that a boundary isn't crossed twice. After a
  // long one, waiting for the clock to catch up would leave the handler without news.
  is_far_back = now.wall < @start - schedule.length
  has_jumped = shift.abs() > schedule.tolerance.micros() or is_far_back
  if has_jumped { @flags.clock_jumped = true }
  if now.wall < @end and not is_far_back { return none }

  var next = Span.containing(schedule, now.wall)
  is_adjacent = next.start == @end
  if not is_adjacent { @flags.is_partial = true }

  // A timer is never exact, so a boundary that's noticed within the tolerance is on time.
  is_behind = now.wall - next.start > schedule.tolerance
  next.flags = Flags { is_partial: is_behind or not is_adjacent, clock_jumped: has_jumped }
  next
}
