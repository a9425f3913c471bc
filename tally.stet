// The probes that were sent in one interval, and what became of them.

import ./sequence { Counter, Counts }

// The round-trip times of the probes that were answered. The mean is rounded down to a microsecond.
pub data Delay { min: Duration, mean: Duration, max: Duration }

// Memory goes by the probes that are in flight, and not by the length of the interval.
pub type Tally {
  counter: Counter,
  timeout: Duration,
  // When each probe was sent, from the oldest that may still be answered to the newest. An entry
  // is none once its probe has been answered.
  window: Deque<MonotonicTime?> = Deque(),
  // The sequence number of the probe at the front of the window.
  front: u32,
  pub readonly sent: Size = 0,
  pub readonly received: Size = 0,
  pub readonly lost: Size = 0,
  min_delay: Duration = forever,
  max_delay: Duration = 0s,
  total_delay: Duration = 0s,
}
  // Each probe is in exactly one state: received, lost or awaited.
  claim @sent == @received + @lost + @window.count(entry => entry is not none)

pub fn Tally.new(counter: Counter, timeout: Duration, first_sequence: u32) -> Tally {
  Tally { counter, timeout, front: first_sequence }
}

pub fn Tally.next_sequence(self) -> u32 { @counter.after(@front, @window.size) }

// Whether every probe has been either received or lost.
pub fn Tally.is_settled(self) -> Bool { @received + @lost == @sent }

// Records a probe as sent, and returns its sequence number.
pub fn Tally.send(edit self, now: MonotonicTime) -> u32 {
  claim @sent == old @sent + 1 and @received == old @received and @lost == old @lost

  sequence = @next_sequence()
  @window.push_back(now)
  @sent += 1
  sequence
}

// Counts an answer, unless it's late, a duplicate or for a probe that isn't in this tally.
pub fn Tally.answer(edit self, sequence: u32, now: MonotonicTime) {
  claim @sent == old @sent and @lost == old @lost
  claim @received == old @received + Int((old self).awaits(sequence, now))
  claim not @awaits(sequence, now)

  at = @counter.steps_to(@front, sequence) else return
  if at >= @window.size { return }
  sent_at = @window[at] else return
  delay = now - sent_at
  if delay > @timeout { return }

  @window[at] = none
  @received += 1
  @min_delay = min(@min_delay, delay)
  @max_delay = max(@max_delay, delay)
  @total_delay += delay
}

// Whether a probe with this number is unanswered, and was sent no more than the timeout ago.
pub spec fn Tally.awaits(self, sequence: u32, now: MonotonicTime) -> Bool {
  @counter.steps_to(@front, sequence) is some(at)
    and at < @window.size
    and @window[at] is some(sent_at)
    and now - sent_at <= @timeout
}

// Counts as lost each probe whose timeout has run out.
pub fn Tally.expire(edit self, now: MonotonicTime) {
  claim @sent == old @sent and @received == old @received

  while not @window.is_empty() {
    decreases @window.size

    if @window[0] is some(sent_at) and now - sent_at <= @timeout { return }
    @drop_oldest()
  }
}

// Counts as lost each probe that's still awaited.
pub fn Tally.abandon(edit self) {
  claim @is_settled() and @sent == old @sent and @received == old @received

  @front = @next_sequence()
  @lost += @window.count(entry => entry is not none)
  @window.clear()
}

fn Tally.drop_oldest(edit self) {
  require not @window.is_empty()

  if @window[0] is not none { @lost += 1 }
  @window.pop_front()
  @front = @counter.after(@front, 1)
}

// Returns the first time at which the oldest awaited probe is lost, or none if none is awaited.
pub fn Tally.next_timeout(self) -> MonotonicTime? {
  for entry in @window {
    if entry is some(sent_at) { return sent_at + @timeout + 1us }
  }

  none
}

pub fn Tally.counts(self) -> Counts { Counts { sent: @sent, received: @received, lost: @lost } }

pub fn Tally.delay(self) -> Delay? {
  if @received == 0 { return none }
  Delay { min: @min_delay, mean: @total_delay / @received, max: @max_delay }
}
