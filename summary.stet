// The figures of a period that's longer than one interval.

import ./interval { Interval }
import ./round_trips {
  Delay, InvalidPercentile, Percent, RoundTrips, has_one_percentile, is_percentile, is_delay,
}
import ./span { Flags }
import ./stretch { Bursts, Jitter, Outcome, Stretch, is_bursts, is_jitter, jitters }

// An interval's `number` wasn't above `last`, the number of the last one that was added.
pub data OutOfOrder { number: Size, last: Size }

pub OutOfOrder is Shown {
  fn text(self) -> Text { "interval {@number} can't be added after interval {@last}" }
}

// An interval with probes was built from fields, or its `sent`, `received` or `lost` was changed.
pub data MissingFigures { number: Size }

pub MissingFigures is Shown {
  fn text(self) -> Text {
    "interval {@number} can't be added without the figures of the probes that it counts"
  }
}

// The probes of any of one session's intervals, taken together. It can be read at any time.
pub type Summary {
  pub readonly intervals: Size = 0,
  pub readonly suspect_intervals: Size = 0,
  // Each flag that any of the intervals has.
  pub readonly flags: Flags = Flags {},
  // The first interval's start and the last one's end.
  pub readonly start: Moment? = none,
  pub readonly end: Moment? = none,
  pub readonly sent: Size = 0,
  pub readonly received: Size = 0,
  pub readonly lost: Size = 0,
  pub readonly late: Size = 0,
  last_number: Size? = none,
  round_trips: RoundTrips = RoundTrips.new(),
  stretch: Stretch = Stretch.new(),
}
  // The figures cover every probe that's counted. `stretch` also has an outcome for each hole.
  claim @round_trips.count == @received and @received + @lost == @sent
  claim every method {
    has_hole = old @last_number is some(last) and @last_number is some(next) and next > last + 1
    @stretch.size - @sent == old (@stretch.size - @sent) + Int(has_hole)
  }

pub fn Summary.new() -> Summary {
  claim result.round_trips.holds([]) and result.stretch.describes([])

  Summary {}
}

// A pair or a burst can span two intervals if their numbers are consecutive. A failure changes
// nothing.
pub fn Summary.add(edit self, interval: Interval) fails OutOfOrder | MissingFigures {
  claim (fails OutOfOrder) == (old @last_number is some(previous) and interval.number <= previous)
  claim fails == (fails OutOfOrder or not interval.has_figures())
  claim if fails { identical(self, old self) } else { @has_counted(old self, interval) }

  // Whichever probes the two had, it now has those of both.
  claim every a: [Duration] {
    every b: [Duration] {
      if succeeds and (old @round_trips).holds(a) and interval.round_trips.holds(b) {
        @round_trips.holds(a + b)
      }
    }
  }

  // An `every` only covers lists of up to 2^48 items, and a hole makes one more.
  claim every a: [Outcome] {
    every b: [Outcome] {
      if succeeds
          and a.size < 1 << 48
          and (old @stretch).describes(a)
          and interval.stretch.describes(b) {
        @stretch.describes((old self).leading_to(interval, a) + b)
      }
    }
  }

  if @last_number is some(last) and interval.number <= last {
    fail OutOfOrder { number: interval.number, last }
  }

  if not interval.has_figures() { fail MissingFigures { number: interval.number } }

  if @last_number is some(last) and interval.number > last + 1 { @stretch.add(:hole) }
  @last_number = interval.number
  @intervals += 1
  @suspect_intervals += Int(interval.is_suspect())
  @flags = @flags.union(interval.flags)
  @start = @start else interval.start
  @end = interval.end
  @sent += interval.sent
  @received += interval.received
  @lost += interval.lost
  @late += interval.late
  @round_trips.join(interval.round_trips)
  @stretch.join(interval.stretch)
}

// The outcomes that come before the interval's, which end in a hole if one was left out.
spec fn Summary.leading_to(self, interval: Interval, outcomes: [Outcome]) -> [Outcome] {
  opaque

  if @last_number is some(last) and interval.number != last + 1 {
    outcomes + [:hole]
  } else {
    outcomes
  }
}

// Whether this is `earlier` with the interval's number, counts, flags and times added.
spec fn Summary.has_counted(self, earlier: Summary, interval: Interval) -> Bool {
  @last_number == interval.number
    and @intervals == earlier.intervals + 1
    and @suspect_intervals == earlier.suspect_intervals + Int(interval.flags != Flags {})
    and @flags.is_partial == (earlier.flags.is_partial or interval.flags.is_partial)
    and @flags.was_restarted == (earlier.flags.was_restarted or interval.flags.was_restarted)
    and @flags.clock_jumped == (earlier.flags.clock_jumped or interval.flags.clock_jumped)
    and @start == (earlier.start else interval.start)
    and @end == interval.end
    and @sent == earlier.sent + interval.sent
    and @received == earlier.received + interval.received
    and @lost == earlier.lost + interval.lost
    and @late == earlier.late + interval.late
}

// This is none if no probe was answered.
pub fn Summary.delay(self) -> Delay? {
  claim every delays: [Duration] {
    if @round_trips.holds(delays) { is_delay(result, delays) }
  }

  @round_trips.delay()
}

// Returns the least round trip that at least `percent` of the received probes didn't exceed, or up
// to 1% more. It's none if nothing was received, and fails unless `percent` is from 0.1 to 100.
pub fn Summary.percentile(self, percent: Percent) -> Duration? fails InvalidPercentile {
  claim fails == (percent < 0.1 or percent > 100)
  claim every delays: [Duration] {
    if succeeds and @round_trips.holds(delays) { is_percentile(result, delays, percent) }
  }

  @round_trips.percentile(percent)
}

// This is none if no two probes in a row were received.
pub fn Summary.jitter(self) -> Jitter? {
  claim every outcomes: [Outcome] {
    if @stretch.describes(outcomes) { is_jitter(result, jitters(outcomes)) }
  }

  @stretch.jitter()
}

pub fn Summary.bursts(self) -> Bursts {
  claim every outcomes: [Outcome] {
    if @stretch.describes(outcomes) { is_bursts(result, outcomes) }
  }

  @stretch.bursts()
}

// A summary has exactly the figures of one interval with the same probes, even if their answers
// came in another order.
internal proof fn matches_one_interval(
  summary: Summary,
  interval: Interval,
  outcomes: [Outcome],
  delays: [Duration],
  reordered: [Duration],
  percent: Percent,
) {
  require summary.stretch.describes(outcomes), interval.stretch.describes(outcomes)
  require summary.round_trips.holds(delays), interval.round_trips.holds(reordered)
  require is_permutation(delays, reordered), is_delay(interval.delay, reordered)
  claim summary.delay() == interval.delay
  claim summary.jitter() == interval.jitter() and summary.bursts() == interval.bursts()
  claim if 0.1 <= percent <= 100 { summary.percentile(percent) == interval.percentile(percent) }

  has_one_percentile(summary.round_trips, interval.round_trips, reordered, percent)
}
