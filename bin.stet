// An interval that hasn't been taken yet, and the report that it gives.

import ./interval { Interval }
import ./round_trips { is_delay }
import ./span { Flags, Span, is_aligned }
import ./tally { Tally }

pub data Bin { number: Size, span: Span, tally: Tally, late: Size = 0 }

pub spec fn Bin.fits(self, length: Duration) -> Bool { is_aligned(@span.start, @span.end, length) }

// Whether the two differ in nothing but their tallies.
pub spec fn Bin.is_same_interval(self, earlier: Bin) -> Bool {
  @number == earlier.number and @span == earlier.span and @late == earlier.late
}

// Whether this is `earlier` with the probes that were overdue at `now` lost.
pub spec fn Bin.has_expired(self, earlier: Bin, now: MonotonicTime) -> Bool {
  @is_same_interval(earlier) and @tally.has_expired(earlier.tally, now)
}

// Whether this is `earlier` after a holdup, which makes it partial if it awaits an answer.
pub spec fn Bin.is_held_up(self, earlier: Bin) -> Bool {
  is_partial = earlier.span.flags.is_partial or not earlier.tally.is_settled()
  identical(self, Bin { ..earlier, span: @span })
    and (@span.start, @span.end) == (earlier.span.start, earlier.span.end)
    and @span.flags == Flags { ..earlier.span.flags, is_partial }
}

// Whether `later` is `earlier` with its awaited probes lost, and flagged just if there were any.
pub spec fn is_abandoned(earlier: Interval, later: Interval) -> Bool {
  was_restarted = earlier.flags.was_restarted or later.lost > earlier.lost
  later.lost == earlier.sent - earlier.received
    and later
      == Interval { ..earlier, lost: later.lost, flags: Flags { ..earlier.flags, was_restarted } }
}

// Gives up on the answers that are awaited, which are lost to a restart.
pub fn Bin.abandon(edit self) {
  claim @tally.is_settled() and is_abandoned((old self).report(), @report())
  claim if @tally.lost > old @tally.lost { @span.flags.was_restarted }

  if not @tally.is_settled() { @span.flags.was_restarted = true }
  @tally.abandon()
}

pub fn Bin.report(self) -> Interval {
  claim never panics
  claim (result.number, result.start, result.end) == (@number, @span.start, @span.end)
  claim (result.sent, result.received, result.lost) == (@tally.sent, @tally.received, @tally.lost)
  claim is_delay(result.delay, @tally.delays) and result.flags == @span.flags
  claim result.late == @late
  claim result.round_trips.holds(@tally.delays) and result.stretch.describes(@tally.outcomes)
  claim if @tally.is_settled() { result.has_figures() }

  Interval {
    number: @number,
    start: @span.start,
    end: @span.end,
    sent: @tally.sent,
    received: @tally.received,
    lost: @tally.lost,
    late: @late,
    delay: @tally.delay(),
    flags: @span.flags,
    round_trips: @tally.round_trips,
    stretch: @tally.stretch(),
  }
}
