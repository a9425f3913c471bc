// A session's state: when to probe, which interval each answer belongs to, and which intervals are
// ready for the handler. It's told the time, and never reads a clock or waits.

part recorder_terms, recorder_timers

import ./bin { Bin, is_abandoned }
import ./closed_queue { ClosedQueue }
import ./interval { Interval }
import ./round_trips { is_delay }
import ./schedule { ValidSchedule }
import ./span { Flags, Reading, Span, is_aligned, jumps }
import ./tally { Tally }
import ./unanswered { Probe, Unanswered }

// Each interval is open, then closed and then ready, and none overtakes another.
pub type Recorder {
  schedule: ValidSchedule,
  latest: Reading,
  next_due: MonotonicTime,
  open: Bin,
  closed: ClosedQueue = ClosedQueue.new(),
  unanswered: Unanswered,
}
  claim @open.number == @closed.end
  claim every number in @closed.taken..=@open.number { @bin(number).fits(@schedule.length) }
  claim every number in @first_unready()..=@open.number {
    @bin(number).tally.timeout == @schedule.timeout and @bin(number).tally.is_sent_by(@next_due)
  }

  // No probe is still awaited after a tick that's past its timeout.
  claim every number in @first_unready()..=@open.number {
    @bin(number).tally.is_fresh(@latest.steady)
  }

  // The open interval's probes come after those of the closed ones.
  claim every number in @first_unready()..@open.number { @bin(number).tally.precedes(@open.tally) }

  // `unanswered` agrees with the tallies about each probe that they await.
  claim @unanswered.counter == @schedule.counter and @unanswered.timeout == @schedule.timeout
  claim @unanswered.sent == @open.tally.end_probe()
  claim every number in @first_unready()..=@open.number { agrees(@bin(number).tally, @unanswered) }
  claim every position in 0..@unanswered.sent {
    if @unanswered.kept(position) is some(probe) { probe.interval <= @open.number }
  }

  // No number is used again while an answer to its last probe could still count. This is said of
  // both records, since neither has every such probe: only `unanswered` has those that have timed
  // out, and only a tally has one whose late answer came before the tick that times it out.
  claim every position in 0..@unanswered.sent {
    if @unanswered.kept(position) is some(probe) { @is_recent(position, probe.sent_at) }
  }
  claim every number in @first_unready()..=@open.number {
    tally = @bin(number).tally
    every position in tally.first_probe..tally.end_probe() {
      if tally.awaited(position) is some(sent_at) { @is_recent(position, sent_at) }
    }
  }

  // A probe's answer can be late until it has had one, is lost to a restart or is two timeouts old,
  // and never again after that. `answer` and `drop_link` say which probes they forget.
  claim every pub method except [answer, drop_link] {
    @unanswered.has_expired(old @unanswered, @latest.steady)
  }

  // A probe keeps its number and its time, and once it's received or lost it isn't awaited again.
  claim every method { keeps_probes(old self, self) }

  // This starts out true. It's only false partway through a method.
  claim every pub method {
    if (old self).is_prompt() { @is_prompt() }
  }

  // The session sleeps until `next_tick`, and is taken to be held up if it's behind. So nothing
  // that happens meanwhile may bring that time forward.
  claim every pub method except [tick, resume] {
    if (old self).is_prompt() { @next_tick() >= (old self).next_tick() }
  }

  // Nor may it bring a check forward. A probe does, but it's sent before the sleep begins.
  claim every pub method except [tick, resume, take_due_probe] {
    @next_check() >= (old self).next_check()
  }

  // Only these methods set flags or read the wall clock, and each of them says when.
  claim every pub method except [tick, resume, answer, drop_link] { keeps_flags(old self, self) }
  claim every pub method except [tick, resume] {
    @latest == old @latest and @open.number == old @open.number
  }

  // Only time and a restart lose probes. `tick` and `drop_link` say how many.
  claim every pub method except [tick, resume, drop_link] {
    every number in @closed.taken..=old @open.number {
      @interval(number).lost == (old self).interval(number).lost
    }
  }

  // Only a probe adds to `sent`, and only an answer to `received` or `late`.
  claim every pub method except [take_due_probe] {
    every number in @closed.taken..=old @open.number {
      @interval(number).sent == (old self).interval(number).sent
    }
  }
  claim every pub method except [answer] {
    every number in @closed.taken..=old @open.number {
      @interval(number).received == (old self).interval(number).received
        and @interval(number).late == (old self).interval(number).late
    }
  }
  claim every pub method { @open.number == old @open.number or @open.late == 0 }

  // Nothing is taken back, and an interval that's ready doesn't change.
  claim every method except [take_ready] {
    @closed.taken == old @closed.taken
      and @open.number >= old @open.number
      and @first_unready() >= (old self).first_unready()
      and every number in @closed.taken..=old @open.number {
        follows((old self).interval(number), @interval(number))
      }
      and every number in @closed.taken..(old self).first_unready() {
        identical(@bin(number), (old self).bin(number))
      }
  }

// The first probe is due at once.
pub fn Recorder.new(schedule: ValidSchedule, now: Reading) -> Recorder {
  claim result.closed.taken == 0 and result.open.number == 0 and result.latest == now
  claim result.is_prompt() and result.interval(0).late == 0
  claim result.interval(0).flags == Flags { is_partial: now.wall != result.interval(0).start }

  span = Span.containing(schedule, now.wall)
  open = Bin { number: 0, span, tally: Tally.new(0, schedule.timeout) }
  unanswered = Unanswered.new(schedule.counter, schedule.timeout)
  Recorder { schedule, latest: now, next_due: now.steady, open, unanswered }
}

// Moves on to `now`, which closes the open interval if its boundary has passed.
pub fn Recorder.tick(edit self, now: Reading) {
  claim if now.wall >= old @open.span.end { @open.number == old @open.number + 1 }
  claim @open.number == old @open.number
    or (@open.number == old @open.number + 1 and @open.tally.sent == 0)
  claim @closed.taken == old @closed.taken and @latest == now
  claim if jumps(old @latest, now, @schedule.tolerance) { shows_jump(old self, self) }

  // It loses the probes that are past their timeout, and no others.
  claim every number in @closed.taken..=old @open.number {
    has_expired(old self, self, number, now.steady)
  }

  claim shows_gap(old self, self, now)
  claim if (old self).is_prompt() and (old self).is_held_up(now.steady) {
    shows_holdup(old self, self)
  }

  claim blames_no_pause(old self, self, now.steady)

  // With no holdup and no jump it flags nothing, whichever probes have been answered.
  claim if (old self).is_prompt()
      and not (old self).is_held_up(now.steady)
      and (old @open.span).is_smooth(@schedule, old @latest, now) {
    keeps_flags(old self, self)
      and (@open.number == old @open.number or @open.span.flags == Flags {})
  }

  @notice_holdup(now.steady)
  @follow_clock(now)
  @expire(now.steady)
  @latest = now
  @mark_ready()
}

// If a probe was due at the latest tick, records it as sent and returns its sequence number.
pub fn Recorder.take_due_probe(edit self) -> u32? {
  claim (result is not none) == (old @next_due <= @latest.steady)
  claim if @has_time_left() { @next_due > @latest.steady }
  claim @open.tally.sent == old @open.tally.sent + Int(result is not none)
    and identical(@closed, old @closed)
  claim if result is some(sequence) {
    sequence == old @unanswered.sent % @schedule.counter.size
      and @open.tally.awaited(old @unanswered.sent) == @latest.steady
      and @unanswered.kept(old @unanswered.sent)
        == Probe { interval: @open.number, sent_at: @latest.steady }
  }

  overdue = @latest.steady - @next_due
  if overdue < 0s { return none }
  proof few_in_two_timeouts(@schedule)

  // Probes that were missed are skipped, since a burst would disturb what's being measured.
  @next_due += overdue.round_down(@schedule.probe_every) + @schedule.probe_every
  @open.tally.send(@latest.steady)
  @unanswered.send(Probe { interval: @open.number, sent_at: @latest.steady })
}

// An answer counts in the interval in which its probe was sent, even if that has closed since. A
// late one does too, unless that interval is already ready.
pub fn Recorder.answer(edit self, sequence: u32, now: MonotonicTime) {
  // It's received exactly if a probe with its number is in flight, and then no copy can be.
  claim if @has_time_left() { counts_answer(old self, self, sequence, now) }
  claim if @has_time_left() { times_answer(old self, self, sequence, now) }
  claim if @has_time_left() { not @expects(sequence, now) }

  // It's late exactly if it's the first for a probe that has timed out. Then no copy can be, and it
  // makes no difference to the answers of other probes.
  spec answered = old @unanswered.newest(sequence)
  claim if @has_time_left() { (old self).is_only_probe(answered, sequence) }
  claim counts_late(old self, self, answered, now)
    and @unanswered.has_answered(old @unanswered, answered)

  // It's never received twice, and if it's counted as late it changes no figure.
  claim counts_once(old self, self)

  // It flags intervals exactly if there was a holdup, which is then never blamed on the network.
  claim flags_just_holdup(old self, self, now) and blames_no_pause(old self, self, now)

  proof finds_only_probe(self, sequence, now)

  position = @unanswered.position_of(sequence)
  @notice_holdup(now)
  @count_received(position, now)
  @count_late(position, now)
  @mark_ready()

  // The other steps change no tally, so what `count_received` did is all that happened to them.
  prove receives(old self, self, position, now)
  proof wakes_no_sooner(old self, self)
}

pub fn Recorder.has_ready(self) -> Bool {
  claim result == (@closed.taken < @first_unready())

  @closed.has_ready()
}

// Removes and returns the oldest interval that's ready for the handler.
pub fn Recorder.take_ready(edit self) -> Interval? {
  claim (result is not none) == (old self).has_ready()
  claim if result is some(interval) {
    interval == (old self).interval(old @closed.taken)
      and interval.number == old @closed.taken
      and @closed.taken == old @closed.taken + 1
      and is_sound(interval, @schedule.length)
  } else {
    @closed.taken == old @closed.taken and @first_unready() == @closed.taken
  }

  claim @open.number == old @open.number
  claim every number in @closed.taken..=@open.number {
    @interval(number) == (old self).interval(number)
  }

  @closed.take_ready()
}

// Gives up on the answers that are awaited, because the link that they'd come by has gone.
pub fn Recorder.drop_link(edit self) {
  claim terminates
  claim @first_unready() == @open.number and @open.tally.is_settled()
  claim @open.number == old @open.number and @closed.taken == old @closed.taken
  claim every number in @closed.taken..=@open.number {
    is_abandoned((old self).interval(number), @interval(number))
  }

  claim forgets_awaited(old self, self)

  @closed.abandon()
  @open.abandon()
  @unanswered.abandon(@latest.steady)
}

// Moves on to `now` after the session has been stopped for a while.
pub fn Recorder.resume(edit self, now: Reading) {
  claim every number in @closed.taken..=old @open.number {
    has_expired(old self, self, number, now.steady)
  }

  claim if jumps(old @latest, now, @schedule.tolerance) { shows_jump(old self, self) }

  // A stop that skips a probe flags the interval in which it began, and the one that it's skipped
  // in.
  claim if now.steady - old @next_due >= @schedule.probe_every {
    @interval(old @open.number).flags.was_restarted
  }

  claim if now.steady - old @next_due >= @schedule.probe_every
      and now.wall - @open.span.start >= @schedule.probe_every * 2 {
    @open.span.flags.was_restarted
  }

  overdue = now.steady - @next_due
  has_missed_probe = overdue >= min(@schedule.probe_every, @schedule.tolerance)
  if has_missed_probe { @open.span.flags.was_restarted = true }
  @tick(now)
  if not has_missed_probe { return }

  // The gap may have ended in a later interval than it began in. The last probe that fell due is
  // still sent, so it's the one before that which this interval may have lost.
  last_skipped = now.wall - overdue % @schedule.probe_every - @schedule.probe_every
  has_lost_probe = overdue >= @schedule.probe_every and last_skipped >= @open.span.start
  if has_lost_probe or @open.span.flags.is_partial { @open.span.flags.was_restarted = true }
}

// Returns every interval that hasn't been taken, ending with the open one.
pub fn Recorder.finish(take self) -> List<Interval> {
  claim result.size == old (@open.number + 1 - @closed.taken)
  claim every at, interval in result {
    interval.number == old @closed.taken + at and is_sound(interval, old @schedule.length)
  }

  // Each is as `drop_link` would leave it, except that the last is also partial.
  claim every at in 0..result.size - 1 {
    is_abandoned((old self).interval(old @closed.taken + at), result[at])
  }

  claim result.last()?.flags.is_partial == true
  spec open = old @interval(@open.number)
  claim result.last() is some(last)
    and is_abandoned(Interval { ..open, flags: Flags { ..open.flags, is_partial: true } }, last)

  @drop_link()
  @open.span.flags.is_partial = true
  @closed.reports() + [@open.report()]
}

// The steps of `tick` and `answer`. Each claims what it leaves alone, as well as what it does.

// A process that was paused has missed probes, and reads its answers late, which would pass for
// delay or loss in the network.
fn Recorder.notice_holdup(edit self, now: MonotonicTime) {
  claim identical(self, Recorder { ..old self, open: @open, closed: @closed })
  claim keeps_queue(old self, self) and keeps_timeouts(old self, self)
  claim keeps_tallies(old self, self) and only_gains_flags(old self, self)
  claim flags_just_holdup(old self, self, now)
  claim if (old self).is_prompt() and not (old self).is_held_up(now) { identical(self, old self) }
  claim if (old self).was_away(now) { shows_holdup(old self, self) }

  if @is_on_time(now) { return }
  @open.span.flags.is_partial = true
  @closed.flag_holdup()
}

// Flags a jump of the wall clock, and opens the next interval if that has left the open one.
fn Recorder.follow_clock(edit self, now: Reading) {
  claim identical(self, Recorder { ..old self, open: @open, closed: @closed })
  claim keeps_tallies(old self, self) and only_gains_flags(old self, self)
  claim if jumps(@latest, now, @schedule.tolerance) { shows_jump(old self, self) }
  claim shows_gap(old self, self, now)
  claim if (old @open.span).is_smooth(@schedule, @latest, now) {
    keeps_flags(old self, self)
      and (@open.number == old @open.number or @open.span.flags == Flags {})
  }

  // `follow` only promises to flag nothing if the span is aligned.
  prove @bin(@open.number).fits(@schedule.length)
  span = @open.span.follow(@schedule, @latest, now) else return
  tally = Tally.new(@unanswered.sent, @schedule.timeout)
  @closed.push(replace(edit @open, Bin { number: @open.number + 1, span, tally }))
}

// Loses the probes that have timed out, and forgets those whose answers can no longer be late.
fn Recorder.expire(edit self, now: MonotonicTime) {
  claim every number in @closed.taken..=@open.number { has_expired(old self, self, number, now) }
  claim every number in @first_unready()..=@open.number { @bin(number).tally.is_fresh(now) }
  claim keeps_queue(old self, self) and @open.is_same_interval(old @open)
  claim keeps_flags(old self, self) and keeps_settled(old self, self)
  claim @unanswered.has_expired(old @unanswered, now)

  @closed.expire(now)
  @open.tally.expire(now)
  @unanswered.expire(now)
}

// Counts the probe at a position as received, if it's in flight.
fn Recorder.count_received(edit self, position: Int, now: MonotonicTime) {
  claim every number in @closed.taken..=@open.number {
    @interval(number).lost == (old self).interval(number).lost
      and @interval(number).sent == (old self).interval(number).sent
      and @interval(number).late == (old self).interval(number).late
  }

  claim identical(self, Recorder { ..old self, open: @open, closed: @closed })
  claim keeps_flags(old self, self) and keeps_timeouts(old self, self)
  claim keeps_settled(old self, self)
  claim keeps_queue(old self, self) and receives(old self, self, position, now)
  claim counts_once(old self, self)
  claim if @unanswered.late_probe(position, now) is not none { keeps_figures(old self, self) }

  if position >= @open.tally.first_probe {
    @open.tally.answer(position, now)
  } else {
    @closed.answer(position, now)
  }
}

// No interval waits for a late answer, so the probe's own may be ready by now. The oldest that
// isn't ready then takes the count. That's where a longer interval would have it, which the open
// one may not be.
fn Recorder.count_late(edit self, position: Int, now: MonotonicTime) {
  claim identical(self, Recorder {
    ..old self,
    open: @open,
    closed: @closed,
    unanswered: @unanswered,
  })

  claim keeps_queue(old self, self) and keeps_tallies(old self, self)
  claim keeps_figures(old self, self) and keeps_flags(old self, self)
  claim counts_late(old self, self, position, now) and keeps_timeouts(old self, self)
  claim @unanswered.has_answered(old @unanswered, position)

  sent_in = @unanswered.answer(position, now) else return
  number = max(sent_in, @closed.first_unready)
  if number < @open.number { @closed.add_late(number) } else { @open.late += 1 }
}

fn Recorder.mark_ready(edit self) {
  claim terminates
  claim @is_prompt() and keeps_timeouts(old self, self)
  claim identical(self, Recorder { ..old self, closed: @closed }) and keeps_tallies(old self, self)
  claim every number in @closed.taken..=@open.number {
    @interval(number) == (old self).interval(number)
  }

  @closed.mark_ready()
}
