// The probes that have had no answer, kept for long enough to tell whether the first one is late.
// This is apart from the tallies because a probe's interval may be delivered before that comes.

import ./sequence { Counter }

// `interval` is the number of the one in which it was sent.
pub data Probe { interval: Size, sent_at: MonotonicTime }

// A probe's position counts a session's probes from 0, and its sequence number is that, wrapped.
pub type Unanswered {
  pub readonly counter: Counter,
  pub readonly timeout: Duration,
  pub readonly sent: Size = 0,
  // Each probe, from the oldest that's kept to the newest, or none for one that isn't kept.
  window: Deque<Probe?> = Deque(),
  // The position of the first probe since a link last went.
  pub readonly first_on_link: Size = 0,
}

pub fn Unanswered.new(counter: Counter, timeout: Duration) -> Unanswered {
  Unanswered { counter, timeout }
}

pub fn Unanswered.send(edit self, probe: Probe) {
  @window.push_back(probe)
  @sent += 1
}

// Forgets the newest probe with this number. If the answer is late, returns that probe's interval.
pub fn Unanswered.answer(edit self, sequence: u32, now: MonotonicTime) -> Size? {
  if sequence >= @counter.size { return none }
  at = @window.size - 1 - (@sent - 1 - sequence).floor_mod(@counter.size)
  if at < 0 { return none }
  probe = try @window[at].take()
  if @timeout < now - probe.sent_at <= @timeout * 2 { probe.interval } else { none }
}

// Forgets the oldest probes, as far as the first whose answer could still count as late.
pub fn Unanswered.expire(edit self, now: MonotonicTime) {
  while not @window.is_empty() {
    if @window[0] is some(probe) and now - probe.sent_at <= @timeout * 2 { return }
    @window.pop_front()
  }
}

// Forgets the probes that are in flight at `now`, because they're lost to a restart. An outage
// calls this for every probe, so it doesn't go back over those of earlier links.
pub fn Unanswered.abandon(edit self, now: MonotonicTime) {
  for at in max(@window.size - (@sent - @first_on_link), 0)..@window.size {
    if @window[at] is some(probe) and now - probe.sent_at <= @timeout { @window[at] = none }
  }

  @first_on_link = @sent
}
