// The probes that were sent in one interval, and what became of them. It knows a probe by its
// position, which counts a session's probes from 0 and never wraps.

import ./round_trips { Delay, RoundTrips, is_delay }
import ./stretch { Outcome, Stretch }

// When a probe was sent, or its round trip once it has been answered.
type Entry = awaited(MonotonicTime) | answered(Duration)

// A probe that leaves the window unanswered is lost.
fn Entry.outcome(self) -> Outcome {
  if self is :answered(delay) { :received(delay) } else { :lost }
}

// Memory goes by the probes that are in flight, and not by the length of the interval.
pub type Tally {
  pub readonly first_probe: Size,
  pub readonly timeout: Duration,
  // Each probe, from the oldest that may still be answered to the newest.
  window: Deque<Entry> = Deque(),
  // The probes that have left the window. They do so in the order sent, however the answers came.
  passed: Stretch = Stretch.new(),
  pub readonly sent: Size = 0,
  pub readonly received: Size = 0,
  pub readonly lost: Size = 0,
  pub readonly round_trips: RoundTrips = RoundTrips.new(),
  // The round-trip time of each probe that has been received.
  pub readonly delays: ProofOnly<List<Duration>> = proof_only([]),
  // What became of each probe, in the order sent. One that's still awaited is :lost so far.
  pub readonly outcomes: ProofOnly<List<Outcome>> = proof_only([]),
}
  // Each probe is in exactly one state: received, lost or awaited.
  claim @sent == @received + @lost + @window.count(entry => entry is :awaited(_))

  // The window is in order of time.
  claim @window.size <= @sent
  claim every second in 0..@window.size {
    every first in 0..second {
      if @window[first] is :awaited(earlier) and @window[second] is :awaited(later) {
        earlier <= later
      }
    }
  }

  // The running figures are those of `delays`.
  claim @received == @delays.size and @round_trips.holds(@delays)
  claim @accounts_for_outcomes()

// Whether each of `outcomes` is either in `passed` or in the window, and every loss is among them.
spec fn Tally.accounts_for_outcomes(self) -> Bool {
  opaque

  @outcomes.size == @sent
    and @passed.size == @sent - @window.size
    and @passed.describes(@outcomes[..@passed.size])
    and every at in 0..@window.size { @outcomes[@passed.size + at] == @window[at].outcome() }
    and @outcomes.count(outcome => outcome is :lost) == @sent - @received
}

// When a probe was sent, unless it has been received or lost, or isn't one of this tally's.
pub spec fn Tally.awaited(self, probe: Int) -> MonotonicTime? {
  at = probe - (@end_probe() - @window.size)
  if 0 <= at < @window.size and @window[at] is :awaited(sent_at) { sent_at } else { none }
}

// Whether a probe is unanswered, and was sent no more than the timeout before `now`.
pub spec fn Tally.awaits(self, probe: Int, now: MonotonicTime) -> Bool {
  @awaited(probe) is some(sent_at) and now - sent_at <= @timeout
}

// How many awaited probes were sent more than the timeout before `now`.
pub spec fn Tally.overdue(self, now: MonotonicTime) -> Int {
  @window.count(entry => entry is :awaited(sent_at) and now - sent_at > @timeout)
}

pub spec fn Tally.is_sent_by(self, time: MonotonicTime) -> Bool {
  every probe in @first_probe..@end_probe() {
    if @awaited(probe) is some(sent_at) { sent_at <= time }
  }
}

// Whether this tally's probes come before those of `next`, and none that's awaited times out later.
pub spec fn Tally.precedes(self, next: Tally) -> Bool {
  @end_probe() <= next.first_probe
    and @timeout == next.timeout
    and every probe in next.first_probe..next.end_probe() {
      if next.awaited(probe) is some(sent_at) { @is_sent_by(sent_at) }
    }
}

// Whether each probe that's awaited could still be answered at `now`.
pub spec fn Tally.is_fresh(self, now: MonotonicTime) -> Bool {
  every probe in @first_probe..@end_probe() {
    if @awaited(probe) is some(sent_at) { now - sent_at <= @timeout }
  }
}

pub fn Tally.new(first_probe: Size, timeout: Duration) -> Tally { Tally { first_probe, timeout } }

// The position after that of the last probe.
pub fn Tally.end_probe(self) -> Int { @first_probe + @sent }

// Whether every probe has been either received or lost.
pub fn Tally.is_settled(self) -> Bool { @received + @lost == @sent }

// Records the next probe as sent. If this were `pub`, each program that imports the package would
// have to prove the `proved require` again.
internal fn Tally.send(edit self, now: MonotonicTime) {
  proved require @is_sent_by(now)
  claim @sent == old @sent + 1 and @received == old @received and @lost == old @lost
  claim @awaited((old self).end_probe()) == now
  claim every probe in @first_probe..(old self).end_probe() {
    @awaited(probe) == (old self).awaited(probe)
  }

  claim @outcomes == old @outcomes + [:lost]

  @window.push_back(:awaited(now))
  @sent += 1
  @outcomes = proof_only(@outcomes + [:lost])
}

// Counts an answer, unless it's past the timeout, a duplicate or for a probe of another tally.
pub fn Tally.answer(edit self, probe: Int, now: MonotonicTime) {
  claim @has_answered(old self, probe, now)
  claim @received == old @received + Int((old self).awaits(probe, now))
  claim not @awaits(probe, now)

  // The round trip goes to that probe's place, whenever its answer came.
  claim if (old self).awaits(probe, now) {
    (old self).awaited(probe) is some(time)
      and @outcomes == (old @outcomes).with_item_at(probe - @first_probe, :received(now - time))
  }

  if not @end_probe() - @window.size <= probe < @end_probe() { return }
  at = probe - (@end_probe() - @window.size)
  :awaited(sent_at) = @window[at] else return
  delay = now - sent_at
  if delay > @timeout { return }

  @window[at] = :answered(delay)
  @received += 1
  @round_trips.add(delay)
  @delays = proof_only(@delays + [delay])
  @outcomes = proof_only(@outcomes.with_item_at(@passed.size + at, :received(delay)))
}

// Whether this is `earlier` after an answer, which adds its probe's round trip or else does
// nothing.
pub spec fn Tally.has_answered(self, earlier: Tally, probe: Int, now: MonotonicTime) -> Bool {
  if earlier.awaited(probe) is some(sent_at) and now - sent_at <= earlier.timeout {
    @delays == earlier.delays + [now - sent_at]
      and @lost == earlier.lost
      and @has_same_probes(earlier)
      and @awaited(probe) is none
  } else {
    identical(self, earlier)
  }
}

// Whether this has the probes of `earlier` and no more, though it may await fewer of them.
pub spec fn Tally.has_same_probes(self, earlier: Tally) -> Bool {
  (@first_probe, @timeout, @sent) == (earlier.first_probe, earlier.timeout, earlier.sent)
    and every probe in @first_probe..@end_probe() {
      @awaited(probe) is none or @awaited(probe) == earlier.awaited(probe)
    }
}

// Counts as lost each probe whose timeout has run out.
pub fn Tally.expire(edit self, now: MonotonicTime) {
  claim terminates
  claim @has_expired(old self, now)
  claim @is_settled() or any probe in @first_probe..@end_probe() { @awaits(probe, now) }
  claim @window.is_empty() or @window[0] is :awaited(_)

  while not @window.is_empty() {
    invariant @lost + @overdue(now) == old @lost + (old self).overdue(now)
    invariant every probe in @first_probe..@end_probe() {
      @awaited(probe) == (old self).awaited(probe)
        or (@awaited(probe) is none
          and (old self).awaited(probe) is some(sent_at)
          and now - sent_at > @timeout)
    }

    decreases @window.size

    if @window[0] is :awaited(sent_at) and now - sent_at <= @timeout { return }
    @drop_oldest()
  }
}

// Whether this is `earlier` with the probes that were overdue at `now` lost, and no others.
pub spec fn Tally.has_expired(self, earlier: Tally, now: MonotonicTime) -> Bool {
  @has_same_probes(earlier)
    and @lost == earlier.lost + earlier.overdue(now)
    and @delays == earlier.delays
    and @delay() == earlier.delay()
    and @has_same_figures(earlier)
    and every probe in @first_probe..@end_probe() {
      if earlier.awaited(probe) is some(sent_at) {
        (@awaited(probe) is none) == (now - sent_at > @timeout)
      }
    }
}

// A tally with no overdue probe needn't be told the time.
pub proof fn needs_no_expiry(tally: Tally, now: MonotonicTime) {
  claim if tally.is_settled() { tally.is_fresh(now) }
  claim if tally.is_fresh(now) { tally.has_expired(tally, now) }

  prove every at, entry in tally.window {
    if entry is :awaited(sent_at) {
      tally.awaited(tally.end_probe() - tally.window.size + at) == sent_at
    }
  }
}

// Whether this would report the percentiles, jitter and bursts that `earlier` would.
pub spec fn Tally.has_same_figures(self, earlier: Tally) -> Bool {
  @outcomes == earlier.outcomes
    and @round_trips == earlier.round_trips
    and @stretch() == earlier.stretch()
}

// Counts as lost each probe that's still awaited.
pub fn Tally.abandon(edit self) {
  claim @is_settled() and @sent == old @sent and @received == old @received
  claim @has_same_probes(old self) and @has_same_figures(old self)

  @passed = @stretch()
  @lost += @window.count(entry => entry is :awaited(_))
  @window.clear()
}

fn Tally.drop_oldest(edit self) {
  require not @window.is_empty()

  if @window[0] is :awaited(_) { @lost += 1 }
  prove @outcomes[..@passed.size + 1] == @outcomes[..@passed.size] + [@window[0].outcome()]
  @passed.add(@window[0].outcome())
  @window.pop_front()
  prove every at in 0..@window.size { @window[at] == (old @window)[at + 1] }
}

// Returns the first time at which the oldest awaited probe is lost, or none if none is awaited.
pub fn Tally.next_timeout(self) -> MonotonicTime? {
  claim (result is none) == @is_settled()
  claim every probe in @first_probe..@end_probe() {
    if @awaited(probe) is some(sent_at) {
      result is some(time) and time <= sent_at + @timeout + 1us
    }
  }

  claim if result is some(time) {
    any probe in @first_probe..@end_probe() {
      @awaited(probe) is some(sent_at) and time == sent_at + @timeout + 1us
    }
  }

  for entry in @window {
    if entry is :awaited(sent_at) { return sent_at + @timeout + 1us }
  }

  none
}

pub fn Tally.delay(self) -> Delay? {
  claim never panics
  claim is_delay(result, @delays)
  claim if result is some(delay) { delay.min <= delay.mean <= delay.max }

  @round_trips.delay()
}

// Returns the jitter and bursts of all the probes, with any that's still awaited taken as lost.
internal fn Tally.stretch(self) -> Stretch {
  claim never panics
  claim terminates
  claim result.describes(@outcomes)

  var stretch = copy @passed
  for at, entry in @window {
    invariant stretch.size == @passed.size + at and stretch.describes(@outcomes[..stretch.size])

    prove @outcomes[..stretch.size + 1] == @outcomes[..stretch.size] + [entry.outcome()]
    stretch.add(entry.outcome())
  }

  stretch
}
