// How often a session probes and reports.

import ./sequence { Counter }

// About 9,000 years. The end of a longer interval might not fit in a Moment.
const longest_interval = (1 << 58) * 1us

pub data Schedule {
  // Intervals start and end on multiples of this, counted from the start of 1970 in UTC.
  length: Duration = 1m,
  probe_every: Duration = 1s,
  // A probe is lost unless it's answered within this time.
  timeout: Duration = 2s,
  // Use the widest that the protocol has. An answer that's a whole turn late passes for a newer
  // probe's.
  counter: Counter = :bits32,
  // How far the clock may step, or the session be held up, before an interval is suspect. A pause
  // that makes the session late for nothing may last twice this, or 5 ms, before it's seen.
  tolerance: Duration = 100ms,
  // The pause before each new dial, when a link has broken or a dial has failed.
  redial_after: Duration = 1s,
}

pub table InvalidSchedule | reason: Str {
  length                  | "length must be above zero, and under about 9,000 years"
  probe_every             | "probe_every must be above zero, and at most length"
  timeout                 | "timeout must be above zero"
  tolerance               | "tolerance must be above zero"
  redial_after            | "redial_after must be above zero"
  counter_too_narrow      | "the counter must have one number more than are sent in two timeouts"
}

pub InvalidSchedule is Shown {
  fn text(self) -> Text { @reason }
}

pub type ValidSchedule = Schedule where it.problem() is none

pub fn Schedule.problem(self) -> InvalidSchedule? {
  if not 0s < @length <= longest_interval { return :length }
  if not 0s < @probe_every <= @length { return :probe_every }
  if @timeout <= 0s { return :timeout }
  if @tolerance <= 0s { return :tolerance }
  if @redial_after <= 0s { return :redial_after }

  // Otherwise a number could be used again while an answer to it can still be late. A probe may go
  // out just before the next is due, so a turn of the counter can be one probe short.
  shortest_turn = i128(@probe_every.micros()) * (@counter.size - 1)
  if @timeout.micros() * 2 > shortest_turn { return :counter_too_narrow }
  none
}
