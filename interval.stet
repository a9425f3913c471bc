// What a handler is told about each interval.

import ./round_trips { Delay, InvalidPercentile, Percent, RoundTrips, is_percentile }
import ./span { Flags }
import ./stretch { Bursts, Jitter, Outcome, Stretch, is_bursts, is_jitter, jitters }

// The probes that were sent from `start` up to, but not including, `end`.
pub data Interval {
  // Counts a session's intervals from 0. Unlike `start`, it rises even if the clock is set back.
  number: Size,
  start: Moment,
  end: Moment,
  sent: Size,
  received: Size,
  lost: Size,
  // How many answers came after the timeout, but within twice that. Their probes are still lost,
  // and may be those of an earlier interval that was ready for the handler before they came.
  late: Size = 0,
  // This is none if no probe was answered.
  delay: Delay?,
  flags: Flags,
  // What the methods below read. The defaults are for a program that builds an interval for itself.
  round_trips: RoundTrips = RoundTrips.new(),
  stretch: Stretch = Stretch.new(),
}

// Returns the least round trip that at least `percent` of the received probes didn't exceed, or up
// to 1% more. It's none if nothing was received, and fails unless `percent` is from 0.1 to 100.
pub fn Interval.percentile(self, percent: Percent) -> Duration? fails InvalidPercentile {
  claim fails == (percent < 0.1 or percent > 100)
  claim every delays: [Duration] {
    if succeeds and @round_trips.holds(delays) { is_percentile(result, delays, percent) }
  }

  @round_trips.percentile(percent)
}

// This is none if no two probes in a row were received.
pub fn Interval.jitter(self) -> Jitter? {
  claim every outcomes: [Outcome] {
    if @stretch.describes(outcomes) { is_jitter(result, jitters(outcomes)) }
  }

  @stretch.jitter()
}

pub fn Interval.bursts(self) -> Bursts {
  claim every outcomes: [Outcome] {
    if @stretch.describes(outcomes) { is_bursts(result, outcomes) }
  }

  @stretch.bursts()
}

// Whether the counts are those of the probes that the figures cover. That's false of one that was
// built from fields, unless it has no probes, and of one whose counts have been changed.
internal fn Interval.has_figures(self) -> Bool {
  @stretch.size == @sent and @round_trips.count == @received and @lost == @sent - @received
}

pub fn Interval.is_suspect(self) -> Bool {
  claim result == (@flags != Flags {})

  @flags.is_partial or @flags.was_restarted or @flags.clock_jumped
}

pub Interval is Shown {
  fn text(self) -> Text {
    var line = "{@start} sent={@sent} received={@received} lost={@lost}"
    if @late > 0 { line.add(" late={@late}") }
    if @delay is some(delay) {
      line.add(" min={delay.min} mean={delay.mean} max={delay.max}")
    }

    if @is_suspect() { line.add(" suspect:") }
    if @flags.is_partial { line.add(" partial") }
    if @flags.was_restarted { line.add(" restarted") }
    if @flags.clock_jumped { line.add(" clock-jumped") }
    line
  }
}
