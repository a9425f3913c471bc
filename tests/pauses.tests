// Which pauses make an interval partial, and that the session's own sleeps never do.

import sim
import tasks
import ../probing { FakeLink, Flags, Interval, Peer, Probes, Schedule }
import ../model { pause_limit }
import ./harness {
  Delivered, Inbox, Micros, measure, measure_with_pause, outline, run_for, store, with_session,
}
import ./networks { Fate, Fates, Tens, lose_a_probe_on_a_slow_path, repeating }

with probing, Inbox = Delivered {}

test "a pause near a boundary flags both intervals, despite a loss" {
  lose_a_probe_on_a_slow_path()
  expect outline(measure_with_pause(5m, Schedule {}, 60_200ms, 3500ms))[..3]
    == ["0: 58/60 partial", "1: 57/58 partial", "2: 60/60"]
}

// The pause hides the last answer, at 2:00.03, and a timeout, at 2:00.45. No probe falls due in it.
test "a pause past nothing but a timeout flags both intervals" {
  Clock.ms += 950
  Peer.delay = 80ms
  Peer.drops = [118]
  expect outline(measure_with_pause(5m, Schedule { timeout: 1500ms }, 119_060ms, 690ms))[1..4]
    == ["1: 59/60 partial", "2: 60/60 partial", "3: 60/60"]
}

test "a pause that delays an answer flags its interval" {
  intervals = measure_with_pause(5m, Schedule {}, 70_010ms, 900ms)
  expect outline(intervals)[..3] == ["0: 60/60", "1: 60/60 partial", "2: 60/60"]
  expect intervals[1].delay?.max == 910ms
}

test "a pause that outlasts a timeout flags its interval" {
  expect outline(measure_with_pause(5m, Schedule { probe_every: 10s }, 70_010ms, 3s))[..3]
    == ["0: 6/6", "1: 5/6 partial", "2: 6/6"]
}

test "a pause that delays a closed interval's answer flags the open one too" {
  Clock.ms += 900
  Peer.delay = 300ms
  intervals = measure_with_pause(5m - 900ms, Schedule {}, 119_250ms, 500ms)
  expect outline(intervals)[1..4] == ["1: 60/60 partial", "2: 60/60 partial", "3: 60/60"]
  expect intervals[1].delay?.max == 750ms
}

// The handler gets the first minute just as the second minute's first probe goes out.
test "a handler that blocks the core flags the interval whose answer it delays" {
  intervals = with_session(
    Schedule {},
    closed => {
      if closed.number == 0 { sim.block_core(500ms) }
      store(closed)
    },
    (edit session) => run_for(edit session, 5m),
  )

  expect outline(intervals)[..3] == ["0: 60/60", "1: 60/60 partial", "2: 60/60"]
  expect intervals[1].delay?.max == 500ms
}

test "a pause flags nothing if it comes after the answer, or is within the tolerance" {
  intervals = tasks.cancel_when(
    () => measure(5m),
    () => {
      _ = tasks.sleep(70_050ms)
      sim.block_core(900ms)
      _ = tasks.sleep(59_060ms)
      sim.block_core(90ms)
      _ = tasks.sleep(forever)
    },
  )

  expect outline(intervals)[1..3] == ["1: 60/60", "2: 60/60"]
  expect intervals[1].delay?.max == 20ms and intervals[2].delay?.max == 100ms
}

test "a pause flags nothing if it comes just after a timeout" {
  Peer.drops = [7]
  plan = Schedule { probe_every: 10s, timeout: 2010ms }
  expect outline(measure_with_pause(5m, plan, 72_012ms, 3s))[1] == "1: 5/6"
}

// The last probe of the first minute times out at 1:01, and the timer for that fires at 1:01.001.
test "a pause of the tolerance flags nothing at a timeout, and one of over twice that does" {
  Peer.drops = [59]
  (before, pause, flags) = each((61_001ms, 100ms, ""), (60_900ms, 201ms, " partial"))
  expect outline(measure_with_pause(5m, Schedule {}, before, pause))[..3]
    == ["0: 59/60{flags}", "1: 60/60{flags}", "2: 60/60"]
}

// The probe that's due at 1:01.0305 has a timer that rounds up to 1:01.031.
test "a probe gets no extra millisecond for its timer, as a timeout does" {
  (pause, flags) = each((100ms, " partial"), (99ms, ""))
  intervals = measure_with_pause(5m, Schedule { probe_every: 1_000_500us }, 61_031ms, pause)
  expect outline(intervals)[1] == "1: 60/60{flags}"
  expect not intervals[0].is_suspect() and not intervals[2].is_suspect()
}

test "a long wait for an answer isn't taken for a pause" {
  Peer.delay = 1900ms
  Peer.drops = [7, 8]
  expect outline(measure(5m, Schedule { probe_every: 10s }))[..3] == ["0: 6/6", "1: 4/6", "2: 6/6"]
}

// Holds up the eleventh probe on its way out.
data SlowSend { wait: Duration }

SlowSend is Probes<FakeLink> {
  forward dial, receive

  fn send(self, link: FakeLink, sequence: u32) -> Probes.send<FakeLink> {
    if sequence == 10 { _ = tasks.sleep(@wait) }
    Probes<FakeLink>.send(link, sequence)
  }
}

test "a send that blocks is a holdup, unless it's within the tolerance" {
  (wait, first) = each((400ms, "0: 60/60 partial"), (100ms, "0: 60/60"))
  intervals = with Probes = SlowSend { wait } { measure(3m) }
  expect outline(intervals)[..2] == [first, "1: 60/60"]
}

// Linux lets a sleep overrun by a thousandth, or by half a percent in a process that's been niced.
// A test's sleeps don't, so this clock runs that much fast, which comes to the same.
data SlackClock { began: MonotonicTime }

fn SlackClock.gain(self) -> Duration { (Clock.monotonic() - @began) / 200 }

SlackClock is Clock {
  forward monotonic_micros

  fn now(self) -> Moment { Clock.now() + @gain() }
  fn monotonic(self) -> MonotonicTime { Clock.monotonic() + @gain() }
}

fn measure_with_slack(time: Duration, plan: Schedule) -> List<Interval> {
  with Clock = SlackClock { began: Clock.monotonic() } { measure(time, plan) }
}

test "a long wait between probes isn't taken for a holdup" {
  expect outline(measure_with_slack(190s, Schedule { probe_every: 30s }))
    == ["0: 2/2", "1: 2/2", "2: 2/2", "3: 1/1 partial"]
}

test "no tolerance keeps a core busy while a probe is in flight" {
  tolerance = each(1us, 1ms, 2500us, 5ms, 100ms, forever)
  Peer.copies = 0
  _ = measure(10s, Schedule { tolerance })

  // Each check reads the clock once, and each of the ten probes takes a few more readings.
  expect Clock.monotonic.calls.size <= 10s / max(2ms, tolerance / 2) + 10 * 20
}

// A test's sleeps also round up to a millisecond, so the tolerance has to be more than that.
type Millis = Int where 2 <= it <= 200
type Seconds = Int where 1 <= it <= 3600
type ProbeCount = Int where 1 <= it <= 4

// The peer is silent at times, so that the session waits for timeouts too. It wakes for checks all
// the while, so a timeout is only as long as it takes for a sleep's overrun to pass the tolerance.
test "no schedule is held up by the session's own sleeps" (
  probe_every: Seconds,
  probes_each: ProbeCount,
  timeout: Seconds,
  tolerance: Millis,
  offset_ms: u16,
) {
  plan = Schedule {
    length: 1s * probe_every * probes_each,
    probe_every: 1s * probe_every,
    timeout: min(1s * min(timeout, probe_every * 3), 250ms * tolerance),
    tolerance: 1ms * tolerance,
  }

  Peer.copies = each(0, 1)
  Clock.ms += offset_ms
  intervals = measure_with_slack(plan.length * 5 + plan.timeout, plan)
  for number in 1..5 {
    expect intervals[number].flags == Flags {}
    expect intervals[number].start == intervals[number - 1].end
  }
}

// A pause doesn't begin at a whole ten of milliseconds or just after, where it would tie with an
// answer or a timeout.
type PauseStart = Int where 2 <= it <= 249 and it % 10 >= 2

// There's one probe in each interval, so the pause makes the session late for nothing.
test "no long pause adds delay or loss without a flag, and no harmless one sets a flag" (
  fate: Fate,
  timeout: Tens,
  tolerance_us: Micros,
  start_ms: PauseStart,
) {
  tolerance = each(1us * tolerance_us, 1us * (tolerance_us % 3000 + 1))
  plan = Schedule { length: 2s, probe_every: 2s, timeout: 10ms * timeout, tolerance }
  pause = each(tolerance.round_down(1ms), pause_limit(plan).round_down(1ms) + 1ms, 1s)
  network = repeating([fate])
  intervals = with Probes = network { measure_with_pause(5s, plan, 1ms * start_ms, pause) }

  delay = network.round_trips(0).filter(trip => trip <= plan.timeout).min()
  was_in_flight = 1ms * start_ms < (delay else plan.timeout)
  [paused, next, ..] = intervals else panic("two intervals have passed")
  expect paused.flags == Flags { is_partial: was_in_flight and pause > tolerance }
  expect paused.is_suspect() or pause <= tolerance or paused.delay?.max == delay
  expect next.flags == Flags {} and next.delay?.max == delay
}

// The pause begins at each millisecond around a probe, a boundary or a timeout, where it may tie
// with a timer. An interval is longer than the tolerance, so that the pause can't skip one.
test "whatever is lost, no pause within the tolerance flags an interval" (
  fates: Fates,
  probe_every: Tens,
  timeout: Tens,
  tolerance: Millis,
) {
  plan = Schedule {
    length: 250ms,
    probe_every: 10ms * probe_every,
    timeout: 10ms * timeout,
    tolerance: 1ms * tolerance,
  }

  last_probe = (plan.length - 1ms).round_down(plan.probe_every)
  begins =
    each(plan.length, last_probe + plan.probe_every, last_probe + plan.timeout) + 1ms * each(-1..=2)
  intervals = with Probes = repeating(fates) {
    measure_with_pause(1s, plan, begins, plan.tolerance)
  }

  for closed in intervals[..3] { expect closed.flags == Flags {} }
}
