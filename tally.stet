// The probes that were sent in one interval, and what became of them.

import ./sequence { Counter, Counts }

// The round-trip times of the probes that were answered. The mean is rounded down to a microsecond.
pub data Delay { min: Duration, mean: Duration, max: Duration }

// Memory goes by the probes that are in flight, and not by the length of the interval.
pub type Tally {
  counter: Counter,
  timeout: Duration,
  // When each probe was sent, from the oldest that may still be answered to the newest. An entry
  // is none once its probe has been answered.
  window: Deque<MonotonicTime?> = Deque(),
  // The sequence number of the probe at the front of the window.
  front: u32,
  pub readonly sent: Size = 0,
  pub readonly received: Size = 0,
  pub readonly lost: Size = 0,
  min_delay: Duration = 0s,
  max_delay: Duration = 0s,
  // A Duration would be clamped once the sum was large enough, and give too low a mean.
  total_micros: i128 = 0,
  // The round-trip time of each probe that has been received.
  pub readonly delays: ProofOnly<List<Duration>> = proof_only([]),
}
  // Each probe is in exactly one state: received, lost or awaited.
  claim @sent == @received + @lost + @window.count(entry => entry is not none)

  // The running figures are those of `delays`.
  claim @received == @delays.size and @total_micros == @delays.sum(delay => delay.micros())
  claim every delay in @delays { @min_delay <= delay <= @max_delay }
  claim @received == 0 or (@delays.has(@min_delay) and @delays.has(@max_delay))

pub fn Tally.new(counter: Counter, timeout: Duration, first_sequence: u32) -> Tally {
  Tally { counter, timeout, front: first_sequence }
}

pub fn Tally.next_sequence(self) -> u32 { @counter.after(@front, @window.size) }

// Whether every probe has been either received or lost.
pub fn Tally.is_settled(self) -> Bool { @received + @lost == @sent }

// Records a probe as sent, and returns its sequence number.
pub fn Tally.send(edit self, now: MonotonicTime) -> u32 {
  claim @sent == old @sent + 1 and @received == old @received and @lost == old @lost

  sequence = @next_sequence()
  @window.push_back(now)
  @sent += 1
  sequence
}

// Counts an answer, unless it's late, a duplicate or for a probe that isn't in this tally.
pub fn Tally.answer(edit self, sequence: u32, now: MonotonicTime) {
  claim @sent == old @sent and @lost == old @lost
  claim @received == old @received + Int((old self).awaits(sequence, now))
  claim not @awaits(sequence, now)
  claim if (old self).sent_time(sequence) is some(sent_at) and now - sent_at <= @timeout {
    @delays == old @delays + [now - sent_at]
  } else {
    identical(self, old self)
  }

  at = @counter.steps_to(@front, sequence) else return
  if at >= @window.size { return }
  sent_at = @window[at] else return
  delay = now - sent_at
  if delay > @timeout { return }

  @window[at] = none
  if @received == 0 or delay < @min_delay { @min_delay = delay }
  if @received == 0 or delay > @max_delay { @max_delay = delay }
  @received += 1
  @total_micros += delay.micros()
  @delays = proof_only(@delays + [delay])
}

// Whether a probe with this number is unanswered, and was sent no more than the timeout ago.
pub spec fn Tally.awaits(self, sequence: u32, now: MonotonicTime) -> Bool {
  @sent_time(sequence) is some(sent_at) and now - sent_at <= @timeout
}

// When the probe with this number was sent, unless it has been received or lost.
pub spec fn Tally.sent_time(self, sequence: u32) -> MonotonicTime? {
  if @counter.steps_to(@front, sequence) is some(at) and at < @window.size {
    @window[at]
  } else {
    none
  }
}

// Counts as lost each probe whose timeout has run out.
pub fn Tally.expire(edit self, now: MonotonicTime) {
  claim @sent == old @sent and @received == old @received

  while not @window.is_empty() {
    decreases @window.size

    if @window[0] is some(sent_at) and now - sent_at <= @timeout { return }
    @drop_oldest()
  }
}

// Counts as lost each probe that's still awaited.
pub fn Tally.abandon(edit self) {
  claim @is_settled() and @sent == old @sent and @received == old @received

  @front = @next_sequence()
  @lost += @window.count(entry => entry is not none)
  @window.clear()
}

fn Tally.drop_oldest(edit self) {
  require not @window.is_empty()

  if @window[0] is not none { @lost += 1 }
  @window.pop_front()
  @front = @counter.after(@front, 1)
}

// Returns the first time at which the oldest awaited probe is lost, or none if none is awaited.
pub fn Tally.next_timeout(self) -> MonotonicTime? {
  for entry in @window {
    if entry is some(sent_at) { return sent_at + @timeout + 1us }
  }

  none
}

pub fn Tally.counts(self) -> Counts { Counts { sent: @sent, received: @received, lost: @lost } }

pub fn Tally.delay(self) -> Delay? {
  claim never panics
  claim is_summary(result, @delays)
  claim if result is some(delay) { delay.min <= delay.mean <= delay.max }

  if @received == 0 { return none }
  Delay { min: @min_delay, mean: 1us * Int(@total_micros / @received), max: @max_delay }
}

// Whether `summary` has the least, mean and greatest of `delays`, or is none if there are none.
pub spec fn is_summary(summary: Delay?, delays: [Duration]) -> Bool {
  if summary is some(delay) {
    delays.has(delay.min)
      and delays.has(delay.max)
      and every one in delays { delay.min <= one <= delay.max }
      and delay.mean.micros() == delays.sum(one => one.micros()) / delays.size
  } else {
    delays.is_empty()
  }
}
