// What a handler is told about each interval.

import ./span { Flags }
import ./tally { Delay }

// The probes that were sent from `start` up to, but not including, `end`.
pub data Interval {
  // Counts a session's intervals from 0. Unlike `start`, it rises even if the clock is set back.
  number: Size,
  start: Moment,
  end: Moment,
  sent: Size,
  received: Size,
  lost: Size,
  // This is none if no probe was answered.
  delay: Delay?,
  flags: Flags,
}

pub fn Interval.is_suspect(self) -> Bool {
  claim result == (@flags != Flags {})

  @flags.is_partial or @flags.was_restarted or @flags.clock_jumped
}

pub Interval is Shown {
  fn text(self) -> Text {
    var line = "{@start} sent={@sent} received={@received} lost={@lost}"
    if @delay is some(delay) {
      line.add(" min={delay.min} mean={delay.mean} max={delay.max}")
    }

    if @is_suspect() { line.add(" suspect:") }
    if @flags.is_partial { line.add(" partial") }
    if @flags.was_restarted { line.add(" restarted") }
    if @flags.clock_jumped { line.add(" clock-jumped") }
    line
  }
}
