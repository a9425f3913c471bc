// The probes that have had no answer, kept for long enough to tell whether the first one is late.
// This is apart from the tallies because a probe's interval may be delivered before that comes.

import ./sequence { Counter }

// `interval` is the number of the one in which it was sent.
pub data Probe { interval: Size, sent_at: MonotonicTime }

// A probe's position counts a session's probes from 0, and its sequence number is that, wrapped.
pub type Unanswered {
  pub readonly counter: Counter,
  pub readonly timeout: Duration,
  pub readonly sent: Size = 0,
  // Each probe, from the oldest that's kept to the newest, or none for one that isn't kept.
  window: Deque<Probe?> = Deque(),
  // The position of the first probe since a link last went.
  pub readonly first_on_link: Size = 0,
}
  claim @window.size <= @sent and @first_on_link <= @sent

// The probe at a position, unless it has been forgotten.
pub spec fn Unanswered.kept(self, position: Int) -> Probe? {
  at = position - (@sent - @window.size)
  if 0 <= at < @window.size { @window[at] } else { none }
}

// How many of the latest probes it may still keep.
pub spec fn Unanswered.reach(self) -> Int { @window.size }

// The position of the newest probe with this number, which is below 0 if there's none.
pub spec fn Unanswered.newest(self, sequence: u32) -> Int {
  claim result < @sent
  claim every position in max(@sent - @counter.size, 0)..@sent {
    (position % @counter.size == sequence) == (position == result)
  } by {
    cases @counter
  }

  claim result < 0 or result >= @sent - @counter.size

  if sequence >= @counter.size { return -1 }
  @sent - 1 - (@sent - 1 - sequence).floor_mod(@counter.size)
}

// The probe that an answer is the first for, if it comes after one timeout and within two.
pub spec fn Unanswered.late_probe(self, sequence: u32, now: MonotonicTime) -> Probe? {
  probe = try @kept(@newest(sequence))
  overdue = (now - probe.sent_at).micros() - @timeout.micros()
  if 0 < overdue <= @timeout.micros() { probe } else { none }
}

// Whether this would be a late answer to the probe at a position, whatever has been sent since.
pub spec fn Unanswered.is_late_for(self, position: Int, sequence: u32, now: MonotonicTime) -> Bool {
  position % @counter.size == sequence
    and @kept(position) is some(probe)
    and @timeout.micros() < (now - probe.sent_at).micros() <= @timeout.micros() * 2
}

pub fn Unanswered.new(counter: Counter, timeout: Duration) -> Unanswered {
  Unanswered { counter, timeout }
}

pub fn Unanswered.send(edit self, probe: Probe) {
  claim @sent == old @sent + 1 and @kept(old @sent) == probe
  claim every position in 0..old @sent { @kept(position) == (old self).kept(position) }

  @window.push_back(probe)
  @sent += 1
}

// Returns the position of the probe that an answer is taken to be for, or less than 0 if none is.
pub fn Unanswered.position_of(self, sequence: u32) -> Int {
  claim result == @newest(sequence)

  if sequence >= @counter.size { return -1 }
  @sent - 1 - (@sent - 1 - sequence).floor_mod(@counter.size)
}

// Forgets the newest probe with this number. If the answer is late, returns that probe's interval.
pub fn Unanswered.answer(edit self, sequence: u32, now: MonotonicTime) -> Size? {
  claim result == (old self).late_probe(sequence, now)?.interval
  claim @has_answered(old self, sequence)

  at = @position_of(sequence) - (@sent - @window.size)
  if at < 0 { return none }
  probe = try @window[at].take()
  if @timeout < now - probe.sent_at <= @timeout * 2 { probe.interval } else { none }
}

// Whether this is `earlier` with the newest probe of that number forgotten, and no other.
pub spec fn Unanswered.has_answered(self, earlier: Unanswered, sequence: u32) -> Bool {
  every position in 0..earlier.sent {
    @kept(position)
      == if position == earlier.newest(sequence) { none } else { earlier.kept(position) }
  }
}

// Forgets the oldest probes, as far as the first whose answer could still count as late.
pub fn Unanswered.expire(edit self, now: MonotonicTime) {
  claim terminates
  claim @has_expired(old self, now) and @reach() <= (old self).reach()
  claim @reach() == 0
    or (@kept(@sent - @reach()) is some(oldest) and now - oldest.sent_at <= @timeout * 2)

  while not @window.is_empty() {
    decreases @window.size

    if @window[0] is some(probe) and now - probe.sent_at <= @timeout * 2 { return }
    @window.pop_front()
  }
}

// Whether this is `earlier` with no probe forgotten but those over two timeouts old at `now`.
pub spec fn Unanswered.has_expired(self, earlier: Unanswered, now: MonotonicTime) -> Bool {
  every position in 0..earlier.sent {
    @kept(position) == earlier.kept(position)
      or (@kept(position) is none
        and earlier.kept(position) is some(probe)
        and now - probe.sent_at > @timeout * 2)
  }
}

// Forgets the probes that are in flight at `now`, because they're lost to a restart. An outage
// calls this for every probe, so it doesn't go back over those of earlier links.
pub fn Unanswered.abandon(edit self, now: MonotonicTime) {
  claim terminates
  claim every position in 0..@sent {
    was_in_flight = position >= old @first_on_link
      and (old self).kept(position) is some(probe)
      and now - probe.sent_at <= @timeout
    @kept(position) == if was_in_flight { none } else { (old self).kept(position) }
  }

  for at in max(@window.size - (@sent - @first_on_link), 0)..@window.size {
    invariant every other in 0..@window.size {
      was_in_flight = @window.size - (@sent - @first_on_link) <= other < at
        and (old @window)[other] is some(probe)
        and now - probe.sent_at <= @timeout
      @window[other] == if was_in_flight { none } else { (old @window)[other] }
    }

    if @window[at] is some(probe) and now - probe.sent_at <= @timeout { @window[at] = none }
  }

  @first_on_link = @sent
}
