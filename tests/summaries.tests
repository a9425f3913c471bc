// Summaries of a session's intervals.

import sim
import tasks
import ../probing {
  Bursts, Delay, Flags, Interval, Jitter, MissingFigures, OutOfOrder, Peer, Schedule, Summary,
  fake_start,
}
import ../summary { summary_of }
import ./harness {
  Delivered, Inbox, is_near, measure, measure_with_gap, outline, run_for, with_session,
}
import ./networks { Network, measure_on, usual_except }

with probing, Inbox = Delivered {}

fn lose_ten_probes_across_a_boundary(plan: Schedule) -> List<Interval> {
  Peer.drops = List.filled_by(10, at => 55 + at)
  measure_on(usual_except([(119, 50ms)]), plan)
}

fn expect_three_minutes(summary: Summary) {
  expect summary.start == fake_start and summary.end == fake_start + 3m
  expect (summary.received, summary.sent, summary.lost) == (170, 180, 10)
  expect summary.delay() == Delay { min: 20ms, mean: 20_176us, max: 50ms }
  expect summary.bursts() == Bursts { count: 1, longest: 10 }
  expect summary.jitter() == Jitter { pairs: 168, mean: 357us, max: 30ms }
  expect is_near(summary.percentile(99.4), 20ms) and summary.percentile(99.5) == 50ms
}

test "a summary joins a burst and a pair across boundaries" {
  minutes = lose_ten_probes_across_a_boundary(Schedule {})
  for minute in minutes[..2] {
    expect minute.jitter()?.pairs == 54 and minute.bursts() == Bursts { count: 1, longest: 5 }
  }

  expect minutes[2].jitter() == Jitter { pairs: 59, mean: 0s, max: 0s }
  expect_three_minutes(summary_of(minutes[..3]))
}

test "one long interval has the same figures as that summary" {
  long = lose_ten_probes_across_a_boundary(Schedule { length: 3m })[0]
  summary = summary_of([long])
  expect_three_minutes(summary)
  expect (long.delay, long.jitter(), long.bursts())
    == (summary.delay(), summary.jitter(), summary.bursts())
  expect long.percentile(99.4) == summary.percentile(99.4) and long.percentile(99.5) == 50ms
}

test "a burst spans a dark interval, but not one that's left out" {
  Peer.drops = List.filled_by(70, at => 55 + at)
  minutes = measure(6m)
  expect minutes[1].percentile(50) is none and minutes[1].jitter() is none
  expect minutes[1].bursts() == Bursts { count: 1, longest: 60 }
  whole = summary_of(minutes[..3])
  expect (whole.received, whole.sent) == (110, 180)
  expect whole.bursts() == Bursts { count: 1, longest: 70 }

  var ends = summary_of([minutes[0], minutes[2]])
  for number in [1, 2] {
    expect ends.add(minutes[number]) fails OutOfOrder { number, last: 2 }
  }

  expect (ends.intervals, ends.received, ends.sent) == (2, 110, 120)
  expect ends.jitter()?.pairs == 108 and ends.bursts() == Bursts { count: 2, longest: 5 }
}

test "late answers and restarts make bursts, and a summary has its intervals' flags" {
  Peer.restart_after(20_010ms, down_for: 3500ms)
  minutes = measure_on(usual_except([(10, 2500ms)]))
  expect outline(minutes)[0] == "0: 54/60 restarted" and minutes[0].jitter()?.pairs == 51
  expect minutes[0].bursts() == Bursts { count: 2, longest: 5 }
  expect minutes[0].percentile(100) == 20ms
  summary = summary_of(minutes[..2])
  expect (summary.intervals, summary.suspect_intervals) == (2, 1)
  expect summary.flags == Flags { was_restarted: true }
  expect (summary.received, summary.sent) == (114, 120) and summary.jitter()?.pairs == 111
}

test "intervals of one probe have no jitter, but their summary does" {
  network = usual_except([(1, 30ms), (2, 25ms), (3, 45ms)])
  seconds = measure_on(network, Schedule { length: 1s })[..4]
  var summary = Summary.new()
  expect summary.intervals == 0 and summary.start is none and summary.end is none
  expect summary.percentile(50) is none
  for second in seconds {
    expect second.sent == 1 and second.jitter() is none
    summary.add(second)
  }

  expect summary.jitter() == Jitter { pairs: 3, mean: 11_666us, max: 20ms }
  expect summary.delay()?.mean == 30ms
}

test "a summary joins consecutive intervals across a long stop" {
  Peer.drops = [10, 11]
  intervals = measure_with_gap(10_500ms, 3m, 50s)
  expect outline(intervals)[1] == "3: 49/50 partial restarted"
  expect summary_of(intervals).bursts() == Bursts { count: 1, longest: 2 }
}

// Returns what a handler would log, if the summary refuses the interval.
fn offer(edit summary: Summary, interval: Interval) -> Text? {
  summary.add(interval) catch e { return "{e}" }
  none
}

fn slow_second_minute(probe: u32) -> List<Duration> {
  [if 60 <= probe < 120 { 900ms } else { 20ms }]
}

fn lose_a_probe_on_each_side_of_a_slow_minute() -> List<Interval> {
  Peer.drops = [59, 120]
  measure_on(Network { round_trips: slow_second_minute })
}

test "a summary refuses an interval that was rebuilt from its fields, and takes the real one" {
  minutes = lose_a_probe_on_each_side_of_a_slow_minute()
  Interval { number, start, end, sent, received, lost, late, delay, flags, .. } = minutes[1]
  rebuilt = Interval { number, start, end, sent, received, lost, late, delay, flags }
  var summary = summary_of(minutes[..1])
  expect offer(edit summary, rebuilt)
    == "interval 1 can't be added without the figures of the probes that it counts"

  for minute in minutes[1..3] { summary.add(minute) }
  expect (summary.intervals, summary.received, summary.sent) == (3, 178, 180)
  expect summary.delay()?.max == 900ms and summary.bursts() == Bursts { count: 2, longest: 1 }
  expect summary.add(rebuilt) fails OutOfOrder { number: 1, last: 2 }
}

test "a summary refuses changed counts, but takes other changes and an interval with no probes" {
  minute = lose_a_probe_on_each_side_of_a_slow_minute()[0]
  var summary = Summary.new()
  expect summary.add(Interval { ..minute, received: 60, lost: 0 }) fails MissingFigures {
    number: 0,
  }

  expect summary == Summary.new()

  (start, flags) = (fake_start + 1h, Flags { is_partial: true })
  summary.add(Interval { ..minute, number: 7, flags, late: 3 })
  summary.add(Interval {
    number: 9,
    start,
    end: start + 1m,
    sent: 0,
    received: 0,
    lost: 0,
    delay: none,
    flags,
  })

  expect (summary.intervals, summary.received, summary.sent) == (2, 59, 60)
}

test "a summary doesn't read an interval's delay, and says why it refuses an earlier interval" {
  minutes = measure(3m)
  var summary = summary_of([Interval { ..minutes[1], delay: none }])
  expect summary.received == 60 and summary.delay() == Delay { min: 20ms, mean: 20ms, max: 20ms }
  expect offer(edit summary, minutes[0]) == "interval 0 can't be added after interval 1"
}

shared port Period = Summary { add, jitter }

test "another task can read a summary while the handler adds to it" {
  sim.set_max_delay(0ms)
  simulate(only: [], () => with Period = Summary.new() {
    _ = with_session(
      Schedule { length: 2s },
      closed => Period.add(closed) catch e { panic("{e}") },
      (edit session) => tasks.cancel_when(
        () => run_for(edit session, 7500ms),
        () => for second in 1..=8 {
          if tasks.sleep(1s) is not :woke { return }

          // At a boundary, this may run before the handler or after it.
          probes = if Period.jitter() is some(jitter) { jitter.pairs + 1 } else { 0 }
          expect probes % 2 == 0 and second - 2 <= probes <= second
        },
      ),
    )

    expect Period.jitter()?.pairs == 7
  })
}
