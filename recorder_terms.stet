// The terms that recorder.stet's claims use. None of this is compiled.

part of recorder

// Where an interval is, and what has been recorded of it.

// The number of the oldest interval that isn't ready.
spec fn Recorder.first_unready(self) -> Int { @closed.first_unready }

spec fn Recorder.bin(self, number: Int) -> Bin { @closed.get(number) else @open }

// What has been recorded of an interval that hasn't been taken, whichever stage it's at.
pub spec fn Recorder.interval(self, number: Int) -> Interval { @bin(number).report() }

pub spec fn is_sound(interval: Interval, length: Duration) -> Bool {
  is_aligned(interval.start, interval.end, length)
    and interval.received + interval.lost == interval.sent
    and interval.has_figures()
    and if interval.delay is some(delay) {
      interval.received > 0 and delay.min <= delay.mean <= delay.max
    } else {
      interval.received == 0
    }
}

// Whether every closed interval is ready, up to the first that still awaits an answer.
pub spec fn Recorder.is_prompt(self) -> Bool {
  @first_unready() == @open.number or not @bin(@first_unready()).tally.is_settled()
}

// How a call may change what has been recorded.

// Whether `later` is the same interval as `earlier`, and still has all that was recorded of it.
spec fn follows(earlier: Interval, later: Interval) -> Bool {
  (later.number, later.start, later.end) == (earlier.number, earlier.start, earlier.end)
    and later.flags.includes(earlier.flags)
    and later.sent >= earlier.sent
    and later.received >= earlier.received
    and later.lost >= earlier.lost
    and later.late >= earlier.late
    and (later.received > earlier.received or later.delay == earlier.delay)
}

// Whether each interval is at the same stage: taken, ready, waiting or open.
spec fn keeps_queue(earlier: Recorder, later: Recorder) -> Bool {
  (later.closed.taken, later.first_unready(), later.open.number)
    == (earlier.closed.taken, earlier.first_unready(), earlier.open.number)
}

spec fn keeps_tallies(earlier: Recorder, later: Recorder) -> Bool {
  every number in earlier.closed.taken..=earlier.open.number {
    identical(later.bin(number).tally, earlier.bin(number).tally)
  }
}

spec fn only_gains_flags(earlier: Recorder, later: Recorder) -> Bool {
  every number in earlier.closed.taken..=earlier.open.number {
    (before, after) = (earlier.interval(number), later.interval(number))
    identical(after, Interval { ..before, flags: after.flags })
      and after.flags.includes(before.flags)
  }
}

spec fn keeps_flags(earlier: Recorder, later: Recorder) -> Bool {
  every number in later.closed.taken..=earlier.open.number {
    later.interval(number).flags == earlier.interval(number).flags
  }
}

// Whether the interval that was open is flagged for a jump, and so is the one that's open now.
spec fn shows_jump(earlier: Recorder, later: Recorder) -> Bool {
  later.interval(earlier.open.number).flags.clock_jumped and later.open.span.flags.clock_jumped
}

// Whether an interval that opened late at `now` is partial, and so are those on both sides of a
// gap.
spec fn shows_gap(earlier: Recorder, later: Recorder, now: Reading) -> Bool {
  (closed, opened) = (later.interval(earlier.open.number), later.open.span)
  if later.open.number <= earlier.open.number { return true }
  if opened.start != earlier.open.span.end {
    return closed.flags.is_partial and opened.flags.is_partial
  }

  now.wall - opened.start <= later.schedule.tolerance or opened.flags.is_partial
}

// Whether each interval that awaited no answer is as it was.
spec fn keeps_settled(earlier: Recorder, later: Recorder) -> Bool {
  every number in earlier.closed.taken..=earlier.open.number {
    if number < earlier.first_unready() or earlier.bin(number).tally.is_settled() {
      later.interval(number) == earlier.interval(number)
    }
  }
}

spec fn keeps_probes(earlier: Recorder, later: Recorder) -> Bool {
  later.first_unready() >= earlier.first_unready()
    and every number in later.first_unready()..=earlier.open.number {
      (before, after) = (earlier.bin(number).tally, later.bin(number).tally)
      after.first_probe == before.first_probe
        and every probe in before.first_probe..before.end_probe() {
          after.awaited(probe) is none or after.awaited(probe) == before.awaited(probe)
        }
    }
}

// Whether an interval's counts changed just by losing its probes that were overdue at `now`.
spec fn has_expired(earlier: Recorder, later: Recorder, number: Int, now: MonotonicTime) -> Bool {
  overdue = if number < earlier.first_unready() {
    0
  } else {
    earlier.bin(number).tally.overdue(now)
  }

  (before, after) = (earlier.interval(number), later.interval(number))
  after.lost == before.lost + overdue
    and after.late == before.late
    and after.sent == before.sent
    and after.received == before.received
}

// Whether an answer counted once in each interval that expected it, and in no other.
spec fn counts_answer(
  earlier: Recorder,
  later: Recorder,
  sequence: u32,
  now: MonotonicTime,
) -> Bool {
  every number in earlier.first_unready()..=earlier.open.number {
    later.interval(number).received
      == earlier.interval(number).received + Int(earlier.expects_in(number, sequence, now))
  }
}

// Whether an interval awaits a probe with that sequence number, whose timeout hasn't run out.
spec fn Recorder.expects_in(self, number: Int, sequence: u32, now: MonotonicTime) -> Bool {
  tally = @bin(number).tally
  any probe in tally.first_probe..tally.end_probe() {
    probe % @schedule.counter.size == sequence and tally.awaits(probe, now)
  }
}

spec fn Recorder.expects(self, sequence: u32, now: MonotonicTime) -> Bool {
  any number in @first_unready()..=@open.number { @expects_in(number, sequence, now) }
}

// Whether an interval that counted an answer added its round trip to the delays that it reports.
spec fn times_answer(
  earlier: Recorder,
  later: Recorder,
  sequence: u32,
  now: MonotonicTime,
) -> Bool {
  every number in earlier.first_unready()..=earlier.open.number {
    tally = earlier.bin(number).tally
    every probe in tally.first_probe..tally.end_probe() {
      if probe % earlier.schedule.counter.size == sequence
          and tally.awaited(probe) is some(sent_at)
          and now - sent_at <= tally.timeout {
        is_delay(later.interval(number).delay, tally.delays + [now - sent_at])
      }
    }
  }
}

// Whether the interval that awaited the probe at a position, if one did, received and timed it.
spec fn receives(earlier: Recorder, later: Recorder, position: Int, now: MonotonicTime) -> Bool {
  every number in earlier.first_unready()..=earlier.open.number {
    (before, after) = (earlier.bin(number).tally, later.bin(number).tally)
    after.has_answered(before, position, now)
      and after.received == before.received + Int(before.awaits(position, now))
  }
}

// Whether at most one interval gained a received probe, and none gained a figure if any gained a
// late answer.
spec fn counts_once(earlier: Recorder, later: Recorder) -> Bool {
  every number in earlier.closed.taken..=earlier.open.number {
    (before, after) = (earlier.interval(number), later.interval(number))
    (after.late == before.late or keeps_figures(earlier, later))
      and every other in number + 1..=earlier.open.number {
        after.received <= before.received
          or later.interval(other).received == earlier.interval(other).received
      }
  }
}

// Late answers.

// Whether a late answer counted once, in its probe's interval or else in the oldest that wasn't
// ready, and any other answer didn't count as late.
spec fn counts_late(earlier: Recorder, later: Recorder, position: Int, now: MonotonicTime) -> Bool {
  every number in earlier.closed.taken..=earlier.open.number {
    counts_here = earlier.unanswered.late_probe(position, now) is some(probe)
      and number == max(probe.interval, earlier.first_unready())
    later.interval(number).late == earlier.interval(number).late + Int(counts_here)
  }
}

// Whether each interval is as it was, apart from its flags and its late answers.
spec fn keeps_figures(earlier: Recorder, later: Recorder) -> Bool {
  every number in earlier.closed.taken..=earlier.open.number {
    (before, after) = (earlier.interval(number), later.interval(number))
    identical(after, Interval { ..before, late: after.late, flags: after.flags })
  }
}

// Whether each awaited probe was sent on the latest link, and is kept as it was sent, if at all.
spec fn agrees(tally: Tally, unanswered: Unanswered) -> Bool {
  every position in tally.first_probe..tally.end_probe() {
    if tally.awaited(position) is some(sent_at) {
      position >= unanswered.first_on_link
        and if unanswered.kept(position) is some(kept) { kept.sent_at == sent_at }
    }
  }
}

// Whether no answer to a probe that was awaited can now be late, while one to a probe that had
// timed out still can.
spec fn forgets_awaited(earlier: Recorder, later: Recorder) -> Bool {
  (before, after) = (earlier.unanswered, later.unanswered)
  every number in earlier.first_unready()..=earlier.open.number {
    tally = earlier.bin(number).tally
    every probe in tally.first_probe..tally.end_probe() {
      if tally.awaited(probe) is not none { after.kept(probe) is none }
    }
  }
    and every position in 0..before.sent {
      after.kept(position) == before.kept(position)
        or (after.kept(position) is none
          and before.kept(position) is some(probe)
          and earlier.latest.steady - probe.sent_at <= earlier.schedule.timeout)
    }
}

// Being on time.

// Whether no probe of a closed interval runs out of time before `time`.
spec fn Recorder.times_out_from(self, time: MonotonicTime) -> Bool {
  every number in @first_unready()..@open.number {
    tally = @bin(number).tally
    every probe in tally.first_probe..tally.end_probe() {
      if tally.awaited(probe) is some(sent_at) { time <= sent_at + @schedule.timeout + 1us }
    }
  }
}

// Whether no timeout of a closed interval has come forward.
spec fn keeps_timeouts(earlier: Recorder, later: Recorder) -> Bool {
  every time: MonotonicTime {
    if earlier.times_out_from(time) { later.times_out_from(time) }
  }
}

// A change that gives the session nothing more to wait for brings no tick or check forward.
proof fn wakes_no_sooner(earlier: Recorder, later: Recorder) {
  require (later.schedule, later.latest, later.next_due, later.open.span.end, later.open.number)
    == (
      earlier.schedule,
      earlier.latest,
      earlier.next_due,
      earlier.open.span.end,
      earlier.open.number,
    )
  require later.is_prompt() and later.first_unready() >= earlier.first_unready()
  require keeps_timeouts(earlier, later) and later.open.tally.has_same_probes(earlier.open.tally)
  claim if earlier.is_prompt() { later.next_tick() >= earlier.next_tick() }
  claim later.next_check() >= earlier.next_check()

  prove if earlier.is_prompt() { later.times_out_from(earlier.next_timeout()) }
}

spec fn Recorder.is_held_up(self, now: MonotonicTime) -> Bool { @is_behind(now) or @was_away(now) }

// Whether a probe is awaited, and `now` is over twice the tolerance and 5 ms after the last tick.
spec fn Recorder.was_away(self, now: MonotonicTime) -> Bool {
  now - @latest.steady > @schedule.tolerance * 2
    and now - @latest.steady > 5ms
    and any number in @first_unready()..=@open.number { not @bin(number).tally.is_settled() }
}

// Whether `now` is too long after a probe, a boundary or a closed interval's timeout fell due.
spec fn Recorder.is_behind(self, now: MonotonicTime) -> Bool {
  now - @next_due > @schedule.tolerance
    or now - (@latest.steady + (@open.span.end - @latest.wall)) > @schedule.tolerance
    or not @times_out_from(now - (@schedule.tolerance + 1ms))
}

// Whether the open interval of `earlier`, and each that awaited an answer, is partial in `later`.
spec fn shows_holdup(earlier: Recorder, later: Recorder) -> Bool {
  every number in earlier.first_unready()..=earlier.open.number {
    if number == earlier.open.number or not earlier.bin(number).tally.is_settled() {
      later.interval(number).flags.is_partial
    }
  }
}

// Whether a holdup by `now` made its intervals partial, and no flag changed if there was none.
spec fn flags_just_holdup(earlier: Recorder, later: Recorder, now: MonotonicTime) -> Bool {
  if not earlier.is_prompt() { return true }
  if earlier.is_held_up(now) { shows_holdup(earlier, later) } else { keeps_flags(earlier, later) }
}

// Whether no interval gained a delay or a loss without a flag, if the time from the last tick until
// `now` could hold a pause of more than twice the tolerance, and more than 5 ms.
spec fn blames_no_pause(earlier: Recorder, later: Recorder, now: MonotonicTime) -> Bool {
  gap = now - earlier.latest.steady
  every number in earlier.closed.taken..=earlier.open.number {
    (before, after) = (earlier.interval(number), later.interval(number))
    if gap > earlier.schedule.tolerance * 2 and gap > 5ms and not after.flags.is_partial {
      (after.received, after.lost, after.delay) == (before.received, before.lost, before.delay)
    }
  }
}

// Sequence numbers.

// Times are clamped at the end of the steady clock's range, 18,000 years from its start.
spec fn Recorder.has_time_left(self) -> Bool { @next_due < MonotonicTime.distant_future() }

// Whether a probe is at most two timeouts old, and so has had too few after it for its number to
// come round. That's because each of those put off the next by `probe_every`.
spec fn Recorder.is_recent(self, position: Int, sent_at: MonotonicTime) -> Bool {
  followers = @unanswered.sent - 1 - position
  sent_at <= @next_due
    and @latest.steady - sent_at <= @schedule.timeout * 2
    and if @has_time_left() {
      followers < @schedule.counter.size
        and followers * @schedule.probe_every.micros() < (@next_due - sent_at).micros()
    }
}

// Whether no probe but the one at `position` has that number and can still be received or late.
spec fn Recorder.is_only_probe(self, position: Int, sequence: u32) -> Bool {
  every other in 0..@unanswered.sent {
    can_count = @unanswered.kept(other) is not none
      or any number in @first_unready()..=@open.number {
        @bin(number).tally.awaited(other) is not none
      }

    if can_count {
      (other % @schedule.counter.size == sequence) == (other == position)
    }
  }
}

// A valid schedule's counter has a number to spare after two timeouts.
proof fn few_in_two_timeouts(schedule: ValidSchedule) {
  claim every count: Int {
    if count * schedule.probe_every.micros() < schedule.timeout.micros() * 2 {
      count < schedule.counter.size - 1
    }
  }
}

// However the counter has wrapped, the newest probe with a number is the one that an answer is for.
proof fn finds_only_probe(recorder: Recorder, sequence: u32, now: MonotonicTime) {
  spec newest = recorder.unanswered.newest(sequence)
  claim if recorder.has_time_left() { recorder.is_only_probe(newest, sequence) }
  claim every number in recorder.first_unready()..=recorder.open.number {
    if recorder.has_time_left() {
      recorder.expects_in(number, sequence, now) == recorder.bin(number).tally.awaits(newest, now)
    }
  }

  claim every number in recorder.first_unready()..=recorder.open.number {
    tally = recorder.bin(number).tally
    every probe in tally.first_probe..tally.end_probe() {
      if recorder.has_time_left() and tally.awaited(probe) is not none {
        (probe % recorder.schedule.counter.size == sequence) == (probe == newest)
      }
    }
  }

  // By `is_recent`, each awaited probe is within one turn of the counter.
  if not recorder.has_time_left() { return }
  spec oldest = max(recorder.unanswered.sent - recorder.schedule.counter.size, 0)
  prove every number in recorder.first_unready()..=recorder.open.number {
    every position: Int {
      if recorder.bin(number).tally.awaited(position) is not none {
        oldest <= position < recorder.unanswered.sent
      }
    }
  }
}
