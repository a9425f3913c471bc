// The figures of a period that's longer than one interval.

import ./interval { Interval }
import ./round_trips { Delay, InvalidPercentile, Percent, RoundTrips }
import ./span { Flags }
import ./stretch { Bursts, Jitter, Stretch }

// An interval's `number` wasn't above `last`, the number of the last one that was added.
pub data OutOfOrder { number: Size, last: Size }

pub OutOfOrder is Shown {
  fn text(self) -> Text { "interval {@number} can't be added after interval {@last}" }
}

// The probes of any of one session's intervals, taken together. It can be read at any time.
pub type Summary {
  pub readonly intervals: Size = 0,
  pub readonly suspect_intervals: Size = 0,
  // Each flag that any of the intervals has.
  pub readonly flags: Flags = Flags {},
  // The first interval's start and the last one's end.
  pub readonly start: Moment? = none,
  pub readonly end: Moment? = none,
  pub readonly sent: Size = 0,
  pub readonly received: Size = 0,
  pub readonly lost: Size = 0,
  last_number: Size? = none,
  round_trips: RoundTrips = RoundTrips.new(),
  stretch: Stretch = Stretch.new(),
}

pub fn Summary.new() -> Summary { Summary {} }

// A pair or a burst can span two intervals if their numbers are consecutive. A failure changes
// nothing.
pub fn Summary.add(edit self, interval: Interval) fails OutOfOrder {
  if @last_number is some(last) {
    if interval.number <= last { fail OutOfOrder { number: interval.number, last } }
    if interval.number > last + 1 { @stretch.add(:hole) }
  }

  @last_number = interval.number
  @intervals += 1
  @suspect_intervals += Int(interval.is_suspect())
  @flags = @flags.union(interval.flags)
  @start = @start else interval.start
  @end = interval.end
  @sent += interval.sent
  @received += interval.received
  @lost += interval.lost
  @round_trips.join(interval.round_trips)
  @stretch.join(interval.stretch)
}

// This is none if no probe was answered.
pub fn Summary.delay(self) -> Delay? { @round_trips.delay() }

// Returns the least round trip that at least `percent` of the received probes didn't exceed, or up
// to 1% more. It's none if nothing was received, and fails unless `percent` is from 0.1 to 100.
pub fn Summary.percentile(self, percent: Percent) -> Duration? fails InvalidPercentile {
  @round_trips.percentile(percent)
}

// This is none if no two probes in a row were received.
pub fn Summary.jitter(self) -> Jitter? { @stretch.jitter() }

pub fn Summary.bursts(self) -> Bursts { @stretch.bursts() }
