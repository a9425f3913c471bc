// The probes that have had no answer, kept for long enough to tell whether the first one is late.
// This is apart from the tallies because a probe's interval may be delivered before that comes.
// It also numbers the probes, and is the one place where a sequence number becomes a position.

import ./sequence { Counter }

// `interval` is the number of the one in which it was sent.
pub data Probe { interval: Size, sent_at: MonotonicTime }

// A probe's position counts a session's probes from 0, and its sequence number is that, wrapped.
pub type Unanswered {
  pub readonly counter: Counter,
  pub readonly timeout: Duration,
  pub readonly sent: Size = 0,
  // Each probe, from the oldest that's kept to the newest, or none for one that isn't kept.
  window: Deque<Probe?> = Deque(),
  // The position of the first probe since a link last went.
  pub readonly first_on_link: Size = 0,
}
  claim @window.size <= @sent and @first_on_link <= @sent

  // The window is in order of time.
  claim every second in 0..@window.size {
    every first in 0..second {
      if @window[first] is some(earlier) and @window[second] is some(later) {
        earlier.sent_at <= later.sent_at
      }
    }
  }

// The probe at a position, unless it has been forgotten.
pub spec fn Unanswered.kept(self, position: Int) -> Probe? {
  at = position - (@sent - @window.size)
  if 0 <= at < @window.size { @window[at] } else { none }
}

// The position of the newest probe with this number, which is below 0 if there's none.
pub spec fn Unanswered.newest(self, sequence: u32) -> Int {
  claim result < @sent
  claim every position in max(@sent - @counter.size, 0)..@sent {
    (position % @counter.size == sequence) == (position == result)
  } by {
    cases @counter
  }

  claim result < 0 or result >= @sent - @counter.size

  if sequence >= @counter.size { return -1 }
  @sent - 1 - (@sent - 1 - sequence).floor_mod(@counter.size)
}

// The probe at a position, if an answer at `now` is its first, after one timeout and within two.
pub spec fn Unanswered.late_probe(self, position: Int, now: MonotonicTime) -> Probe? {
  probe = try @kept(position)
  overdue = (now - probe.sent_at).micros() - @timeout.micros()
  if 0 < overdue <= @timeout.micros() { probe } else { none }
}

pub fn Unanswered.new(counter: Counter, timeout: Duration) -> Unanswered {
  Unanswered { counter, timeout }
}

// Returns the probe's sequence number. This is `internal` for the same reason as `Tally.send`.
internal fn Unanswered.send(edit self, probe: Probe) -> u32 {
  proved require every position in 0..@sent {
    if @kept(position) is some(earlier) { earlier.sent_at <= probe.sent_at }
  }

  claim result == old @sent % @counter.size
  claim @sent == old @sent + 1 and @kept(old @sent) == probe
  claim every position in 0..old @sent { @kept(position) == (old self).kept(position) }

  @window.push_back(probe)
  @sent += 1
  @counter.after(0, @sent - 1)
}

// Returns the position of the probe that an answer is taken to be for, or less than 0 if none is.
pub fn Unanswered.position_of(self, sequence: u32) -> Int {
  claim result == @newest(sequence)

  if sequence >= @counter.size { return -1 }
  @sent - 1 - (@sent - 1 - sequence).floor_mod(@counter.size)
}

// Forgets a probe that has been answered. If the answer is late, returns that probe's interval.
pub fn Unanswered.answer(edit self, position: Int, now: MonotonicTime) -> Size? {
  claim result == (old self).late_probe(position, now)?.interval
  claim @has_answered(old self, position)

  if not @sent - @window.size <= position < @sent { return none }
  at = position - (@sent - @window.size)
  probe = try @window[at].take()
  if @timeout < now - probe.sent_at <= @timeout * 2 { probe.interval } else { none }
}

// Whether this is `earlier` with one probe forgotten, and no other.
pub spec fn Unanswered.has_answered(self, earlier: Unanswered, answered: Int) -> Bool {
  every position in 0..earlier.sent {
    @kept(position) == if position == answered { none } else { earlier.kept(position) }
  }
}

// Forgets the oldest probes, as far as the first whose answer could still count as late.
pub fn Unanswered.expire(edit self, now: MonotonicTime) {
  claim terminates
  claim @has_expired(old self, now)
  claim every position in 0..@sent {
    if @kept(position) is some(probe) { now - probe.sent_at <= @timeout * 2 }
  }

  claim @window.is_empty() or @window[0] is not none

  while not @window.is_empty() {
    decreases @window.size

    if @window[0] is some(probe) and now - probe.sent_at <= @timeout * 2 { return }
    @window.pop_front()
  }
}

// Whether this is `earlier` with no probe forgotten but those over two timeouts old at `now`.
pub spec fn Unanswered.has_expired(self, earlier: Unanswered, now: MonotonicTime) -> Bool {
  every position in 0..earlier.sent {
    @kept(position) == earlier.kept(position)
      or (@kept(position) is none
        and earlier.kept(position) is some(probe)
        and now - probe.sent_at > @timeout * 2)
  }
}

// Forgets the probes that are in flight at `now`, because they're lost to a restart. An outage
// calls this for every probe, so it doesn't go back over those of earlier links.
pub fn Unanswered.abandon(edit self, now: MonotonicTime) {
  claim terminates
  claim every position in 0..@sent {
    was_in_flight = position >= old @first_on_link
      and (old self).kept(position) is some(probe)
      and now - probe.sent_at <= @timeout
    @kept(position) == if was_in_flight { none } else { (old self).kept(position) }
  }

  for at in max(@window.size - (@sent - @first_on_link), 0)..@window.size {
    invariant every other in 0..@window.size {
      was_in_flight = @window.size - (@sent - @first_on_link) <= other < at
        and (old @window)[other] is some(probe)
        and now - probe.sent_at <= @timeout
      @window[other] == if was_in_flight { none } else { (old @window)[other] }
    }

    if @window[at] is some(probe) and now - probe.sent_at <= @timeout { @window[at] = none }
  }

  @first_on_link = @sent
}
