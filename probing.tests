import sim
import ./model { pause_limit }
import ./sequence { Counter }
import ./summary { summary_of }
import ./tests/harness {
  Delivered, Inbox, Micros, Tenths, came_at, dial, dial_for, is_near, measure, measure_with_gap,
  measure_with_pause, outline, run_for, store, store_after, stored, with_session,
}
import ./tests/networks {
  Fate, Fates, Network, Tens, lose_a_probe_on_a_slow_path, measure_on, repeating, usual_except,
}

with probing, Inbox = Delivered {}

test "a session reports each whole minute, after a partial one" {
  Clock.ms += 45_500
  intervals = measure(150_500ms)
  expect outline(intervals) == ["0: 15/15 partial", "1: 60/60", "2: 60/60", "3: 16/16 partial"]
  expect intervals[1].delay == Delay { min: 20ms, mean: 20ms, max: 20ms }
  expect Peer.dialed == ["site-b.example:862"]
}

test "losses are counted through duplicates and a wrapping counter" {
  Peer.drops = [0, 255, 256, 257]
  Peer.copies = 2
  intervals = measure(60_050ms, Schedule { probe_every: 100ms, counter: :bits8 })
  expect outline(intervals) == ["0: 596/600", "1: 1/1 partial"] and intervals[0].lost == 4
}

test "answers that come after the timeout are losses" {
  Peer.delay = 2001ms
  expect outline(measure(65_500ms))[0] == "0: 0/60"
}

// At 8 bits the counter comes round in 2.56s.
test "an answer that's a whole turn of the counter late passes for a newer probe's" {
  Peer.delay = 2580ms
  (counter, second) = each((Counter.bits8, "0: 500/500"), (Counter.bits16, "0: 0/500"))
  plan = Schedule { length: 5s, probe_every: 10ms, timeout: 1s, counter }
  expect outline(measure(12s, plan))[1] == second
}

test "a loss near a boundary flags nothing, and the last answer delivers its interval" {
  lose_a_probe_on_a_slow_path()
  Peer.copies = each(1, 2)
  intervals = measure(5m)
  expect outline(intervals)[..2] == ["0: 59/60", "1: 60/60"]
  expect intervals[0].lost == 1 and came_at(0, 60_500ms)
}

test "an interval is delivered when a probe before its last one times out" {
  Clock.ms += 950
  Peer.delay = 80ms
  Peer.drops = [118]
  expect outline(measure(5m - 950ms, Schedule { timeout: 1500ms }))[..3]
    == ["0: 60/60 partial", "1: 59/60", "2: 60/60"]
  expect came_at(1, 120_450ms)
}

test "a timeout between a boundary and the last answer flags nothing" {
  Clock.ms += 200
  Peer.delay = 150ms
  Peer.drops = [473]
  expect outline(measure(5m - 200ms, Schedule { probe_every: 250ms, timeout: 1600ms }))[1..3]
    == ["1: 239/240", "2: 240/240"]
  expect came_at(1, 120_100ms)
}

test "a loss flags nothing when the tolerance is finer than the timers" {
  Peer.drops = [59]
  expect outline(measure(3m, Schedule { tolerance: 500us }))[..2] == ["0: 59/60", "1: 60/60"]
}

test "a loss near a boundary adds no flag to a jump's" {
  lose_a_probe_on_a_slow_path()
  Clock.jump_after(90_500ms, 5s)
  expect outline(measure(5m - 5s))[..2] == ["0: 59/60", "1: 55/55 clock-jumped"]
}

test "a loss near a boundary adds no flag to a restart's" {
  lose_a_probe_on_a_slow_path()
  Peer.restart_after(60_800ms)
  expect outline(measure(5m))[..2] == ["0: 59/60", "1: 58/60 restarted"]
}

test "a pause near a boundary flags both intervals, despite a loss" {
  lose_a_probe_on_a_slow_path()
  expect outline(measure_with_pause(5m, Schedule {}, 60_200ms, 3500ms))[..3]
    == ["0: 58/60 partial", "1: 57/58 partial", "2: 60/60"]
}

// The pause hides the last answer, at 2:00.03, and a timeout, at 2:00.45. No probe falls due in it.
test "a pause past nothing but a timeout flags both intervals" {
  Clock.ms += 950
  Peer.delay = 80ms
  Peer.drops = [118]
  expect outline(measure_with_pause(5m, Schedule { timeout: 1500ms }, 119_060ms, 690ms))[1..4]
    == ["1: 59/60 partial", "2: 60/60 partial", "3: 60/60"]
}

test "a pause that delays an answer flags its interval" {
  intervals = measure_with_pause(5m, Schedule {}, 70_010ms, 900ms)
  expect outline(intervals)[..3] == ["0: 60/60", "1: 60/60 partial", "2: 60/60"]
  expect intervals[1].delay?.max == 910ms
}

test "a pause that outlasts a timeout flags its interval" {
  expect outline(measure_with_pause(5m, Schedule { probe_every: 10s }, 70_010ms, 3s))[..3]
    == ["0: 6/6", "1: 5/6 partial", "2: 6/6"]
}

test "a pause that delays a closed interval's answer flags the open one too" {
  Clock.ms += 900
  Peer.delay = 300ms
  intervals = measure_with_pause(5m - 900ms, Schedule {}, 119_250ms, 500ms)
  expect outline(intervals)[1..4] == ["1: 60/60 partial", "2: 60/60 partial", "3: 60/60"]
  expect intervals[1].delay?.max == 750ms
}

// The handler gets the first minute just as the second minute's first probe goes out.
test "a handler that blocks the core flags the interval whose answer it delays" {
  intervals = with_session(
    Schedule {},
    closed => {
      if closed.number == 0 { sim.block_core(500ms) }
      store(closed)
    },
    (edit session) => run_for(edit session, 5m),
  )

  expect outline(intervals)[..3] == ["0: 60/60", "1: 60/60 partial", "2: 60/60"]
  expect intervals[1].delay?.max == 500ms
}

// The intervals queue up behind the lost probe's, and are all ready at once when it times out.
test "a loss flags nothing, however many intervals the handler then has to catch up on" {
  timeout = each(100ms, 1s, 10s)
  Peer.drops = [3]
  _ = with_session(
    Schedule { length: 50ms, probe_every: 50ms, timeout },
    closed => {
      sim.block_core(2ms)
      store(closed)
    },
    (edit session) => {
      run_for(edit session, timeout + 2030ms)
      expect stored().size == (timeout + 2s) / 50ms
      expect stored().count(closed => closed.is_suspect()) == 0
    },
  )
}

test "a pause flags nothing if it comes after the answer, or is within the tolerance" {
  intervals = tasks.cancel_when(
    () => measure(5m),
    () => {
      _ = tasks.sleep(70_050ms)
      sim.block_core(900ms)
      _ = tasks.sleep(59_060ms)
      sim.block_core(90ms)
      _ = tasks.sleep(forever)
    },
  )

  expect outline(intervals)[1..3] == ["1: 60/60", "2: 60/60"]
  expect intervals[1].delay?.max == 20ms and intervals[2].delay?.max == 100ms
}

test "a pause flags nothing if it comes just after a timeout" {
  Peer.drops = [7]
  plan = Schedule { probe_every: 10s, timeout: 2010ms }
  expect outline(measure_with_pause(5m, plan, 72_012ms, 3s))[1] == "1: 5/6"
}

// The last probe of the first minute times out at 1:01, and the timer for that fires at 1:01.001.
test "a pause of the tolerance flags nothing at a timeout, and one of over twice that does" {
  Peer.drops = [59]
  (before, pause, flags) = each((61_001ms, 100ms, ""), (60_900ms, 201ms, " partial"))
  expect outline(measure_with_pause(5m, Schedule {}, before, pause))[..3]
    == ["0: 59/60{flags}", "1: 60/60{flags}", "2: 60/60"]
}

test "a long wait for an answer isn't taken for a pause" {
  Peer.delay = 1900ms
  Peer.drops = [7, 8]
  expect outline(measure(5m, Schedule { probe_every: 10s }))[..3] == ["0: 6/6", "1: 4/6", "2: 6/6"]
}

test "a clock that's set back flags its interval, and doesn't change the delays" {
  Clock.jump_after(61_010ms, -5s)
  intervals = measure(185_500ms)
  expect outline(intervals) == ["0: 60/60", "1: 65/65 clock-jumped", "2: 60/60", "3: 1/1 partial"]
  expect intervals[1].delay == Delay { min: 20ms, mean: 20ms, max: 20ms }
}

// The peer is silent, so the session wakes for checks between the two steps and after the jump.
test "watching for pauses doesn't change how a jump is seen" {
  Peer.copies = 0
  Clock.jump_after(10_200ms, 60ms)
  Clock.jump_after(10_600ms, 60ms)
  Clock.jump_after(115_200ms, 5s)
  expect outline(measure(3m))[..3]
    == ["0: 0/60 clock-jumped", "1: 0/56 clock-jumped", "2: 0/59 partial clock-jumped"]
}

test "minutes that are repeated after the clock is set far back aren't flagged for that" {
  Clock.jump_after(210_500ms, -3m)
  expect outline(measure(360_500ms))[1..7] == [
    "1: 60/60",
    "2: 60/60",
    "3: 31/31 partial clock-jumped",
    "0: 29/29 partial clock-jumped",
    "1: 60/60",
    "2: 60/60",
  ]
}

test "reports go on after the clock jumps by years" {
  days = each(-7300, 7300)
  Clock.jump_after(30_500ms, 24h * days)
  expect outline(measure(120_500ms)) == [
    "0: 31/31 partial clock-jumped",
    "{days * 1440}: 29/29 partial clock-jumped",
    "{days * 1440 + 1}: 60/60",
    "{days * 1440 + 2}: 1/1 partial",
  ]
}

// The second call of the handler is under way at the stop, and has 1.5s to go.
test "a slow handler gets every interval in order, and holds up no probe" {
  expect outline(measure(240_500ms, handling: 91s))
    == ["0: 60/60", "1: 60/60", "2: 60/60", "3: 60/60", "4: 1/1 partial"]
}

// Here it has minutes to go. The runtime gives a package only 5s after a cancel.
test "a handler that outlasts a stop is interrupted, and isn't given its interval again" {
  expect measure(240_500ms, handling: 178s).map(closed => closed.number) == [0, 2, 3, 4]
}

// Each site's task is canceled while its handler is at work, and then calls `finish`.
test "a handler that asks for its own time outlasts a stop, even in a canceled task" {
  sim.set_max_delay(0ms)
  tasks.limit_waits(61s, () => tasks.each_index(2, _ => {
    _ = with_session(
      Schedule {},
      closed => tasks.uncanceled(30s, () => store_after(20s, closed)),
      (edit session) => session.run(dial),
    )
  }))

  expect stored().map(closed => closed.number) == [0, 0, 1, 1]
}

// Holds up the eleventh probe on its way out.
data SlowSend { wait: Duration }

SlowSend is Probes<FakeLink> {
  forward dial, receive

  fn send(self, link: FakeLink, sequence: u32) -> Probes.send<FakeLink> {
    if sequence == 10 { _ = tasks.sleep(@wait) }
    Probes<FakeLink>.send(link, sequence)
  }
}

test "a send that blocks is a holdup, unless it's within the tolerance" {
  (wait, first) = each((400ms, "0: 60/60 partial"), (100ms, "0: 60/60"))
  intervals = with Probes = SlowSend { wait } { measure(3m) }
  expect outline(intervals)[..2] == [first, "1: 60/60"]
}

test "a restart that costs a probe flags its interval" {
  Peer.restart_after(70_010ms)
  expect outline(measure(180_500ms))
    == ["0: 60/60", "1: 58/60 restarted", "2: 60/60", "3: 1/1 partial"]
  expect Peer.dialed.size == 2
}

test "a restart that costs no probe flags nothing" {
  Peer.restart_after(70_100ms)
  expect outline(measure(120_500ms, Schedule { redial_after: 500ms }))
    == ["0: 60/60", "1: 60/60", "2: 1/1 partial"]
  expect Peer.dialed.size == 2
}

// How a link can fail with only one of its two tasks finding out.
type Failure = send_broken | send_malformed | send_stuck | receive_broken

// The first link fails at `fails_at`, and carries nothing after that. Later ones work.
data HalfBroken { failure: Failure, fails_at: MonotonicTime }

HalfBroken is Probes<FakeLink> {
  forward dial

  fn send(self, link: FakeLink, sequence: u32) -> Probes.send<FakeLink> {
    if link.number > 0 or Clock.monotonic() < @fails_at {
      return Probes<FakeLink>.send(link, sequence)
    }

    match @failure {
      :send_broken => :broken
      :send_malformed => :malformed
      :send_stuck => if tasks.sleep(forever) is :timed_out { :timed_out } else { :canceled }
      :receive_broken => :sent
    }
  }

  fn receive(self, link: FakeLink) -> Probes.receive<FakeLink> {
    if link.number > 0 or @failure is not :receive_broken { return Probes<FakeLink>.receive(link) }
    outcome = tasks.limit_waits(@fails_at - Clock.monotonic(), () => Probes<FakeLink>.receive(link))
    if outcome is :answer(sequence) { :answer(sequence) } else { :broken }
  }
}

fn measure_with_failure(failure: Failure, after: Duration) -> List<Interval> {
  with Probes = HalfBroken { failure, fails_at: Clock.monotonic() + after } {
    measure(5m, Schedule { redial_after: 500ms })
  }
}

test "a link that only `send` finds broken is dialed again" {
  expect outline(measure_with_failure(:send_broken, 70s))[..3]
    == ["0: 60/60", "1: 59/60 restarted", "2: 60/60"]
  expect Peer.dialed.size == 2
}

type Minutes = Int where 0 <= it <= 2

test "however a link fails, it's dialed again, and just what it loses is flagged" (
  failure: Failure,
  minutes: Minutes,
  tenths: Tenths,
) {
  // This is within two seconds of a boundary, and never at the moment of a probe or an answer.
  intervals = measure_with_failure(failure, 1m * minutes + 58s + 100ms * tenths + 10ms)
  expect Peer.dialed.size == 2 and intervals.sum(closed => closed.lost) <= 2
  for closed in intervals[..5] { expect closed.flags.was_restarted == (closed.lost > 0) }
  expect outline(intervals)[4] == "4: 60/60"
}

test "a restart flags a closed interval that was waiting for an answer" {
  Peer.delay = 1500ms
  Peer.restart_after(60_200ms)
  expect outline(measure(90s))[0] == "0: 59/60 restarted"
}

test "intervals keep coming while the peer can't be dialed" {
  Peer.restart_after(0s, down_for: 130s)
  expect outline(measure(240_500ms, Schedule { redial_after: 1100ms })) == [
    "0: 0/60 restarted", "1: 0/60 restarted", "2: 49/60 restarted", "3: 60/60", "4: 1/1 partial",
  ]
}

test "a jump just before a stop is reported, even with no link" {
  Peer.restart_after(10_500ms, down_for: 1h)
  Clock.jump_after(30_200ms, 5s)
  intervals = measure(30_500ms)
  expect outline(intervals) == ["0: 11/31 partial restarted clock-jumped"]
  expect intervals[0].lost == 20
}

// The parameters say when the peer goes down, the clock jumps and the session stops. A dial takes
// time, so the stop may find the link up, or a dial awaited or under way. The handler may still be
// at work too.
test "a jump is reported if it comes before the stop, and not if it comes after" (
  breaks: Tenths,
  down_for: Tenths,
  jumps: Tenths,
  stops: Tenths,
) {
  handling = each(0s, 2s)
  Peer.restart_after(300ms + 100ms * breaks, down_for: 100ms * down_for)
  Clock.jump_after(300ms + 100ms * jumps + 30ms, each(5s, -5s, 200ms))
  intervals = with_session(
    Schedule { length: 2s },
    closed => {
      store(closed)
      _ = tasks.sleep(handling)
    },
    (edit session) => run_for(edit session, 300ms + 100ms * stops + 60ms, () => dial_for(300ms)),
  )

  expect intervals.any(closed => closed.flags.clock_jumped) == (jumps <= stops)
}

test "a slow dial holds up no interval" {
  Peer.restart_after(30_500ms)
  _ = with_session(Schedule { length: 5s }, store, (edit session) => {
    run_for(edit session, 39s, () => if Peer.dialed.is_empty() { dial() } else { dial_for(1m) })
    expect outline(stored()).last() == "0: 1/5 restarted"
  })
}

test "a session that's stopped before it has dialed reports nothing" {
  expect measure(0s).is_empty()
}

test "an outage is reported even if each run is shorter than its dial" {
  intervals = with_session(Schedule {}, store, (edit session) => {
    for _ in 0..15 {
      run_for(edit session, 8s, () => dial_for(10s, connects: false))
    }
  })

  expect outline(intervals)
    == ["0: 0/44 partial restarted", "1: 0/46 partial restarted", "2: 0/0 partial"]
  expect intervals.map(closed => closed.lost) == [44, 46, 0]
}

test "a run waits 2 s for its first dial, and uses the link if that comes later" {
  (time, first) = each((3500ms, "0: 56/58 partial restarted"), (1500ms, "0: 59/59 partial"))
  intervals = with_session(Schedule {}, store, (edit session) => {
    run_for(edit session, 130s, () => dial_for(time))
  })

  expect outline(intervals)[..2] == [first, "1: 60/60"] and Peer.dialed.size == 1
}

// The handler has the first interval from 4 s to 14 s, and the dial connects at 5.5 s.
test "a first dial that ends while the handler is at work disturbs neither it nor the probes" {
  intervals = with_session(
    Schedule { length: 4s },
    closed => if closed.number == 0 { store_after(10s, closed) } else { store(closed) },
    (edit session) => run_for(edit session, 15_500ms, () => dial_for(5500ms)),
  )

  expect outline(intervals)
    == ["0: 0/2 partial restarted", "0: 2/4 restarted", "0: 4/4", "0: 4/4 partial"]
}

// How long a run lasts, and how long each of its dials takes, in tenths of a second.
data Attempt { length: Tenths, dialing: Tenths, connects: Bool }
type Attempts = List<Attempt> where it.size <= 4

test "whatever its dials do, a run counts each probe that falls due after its first 2 s" (
  attempts: Attempts,
) {
  Peer.delay = 0s
  var due: Moment? = none, sent = 0, received = 0
  intervals = with_session(Schedule { length: 2s }, store, (edit session) => {
    for at, attempt in attempts {
      // The odd milliseconds keep a stop, the end of a dial and a probe from tying.
      length = 200ms * attempt.length + 1ms
      dialing = 100ms * attempt.dialing + 10ms * at - 50ms
      (began, delivered) = (Clock.now(), stored().size)
      run_for(edit session, length, () => dial_for(dialing, attempt.connects))

      var now = began + min(dialing, 2s)
      if now > began + length { expect stored().size == delivered }
      while max(now, due else now) < began + length {
        next = due else now
        now = max(now, next)
        sent += 1
        received += Int(attempt.connects and now >= began + dialing)
        due = next + (now - next).round_down(1s) + 1s
      }
    }
  })

  summary = summary_of(intervals)
  expect (summary.sent, summary.received) == (sent, received)
  expect (summary.intervals == 0) == (sent == 0)
  for closed in intervals { expect closed.flags.was_restarted or closed.lost == 0 }
}

test "a session that's run again reports the interrupted interval once" {
  expect outline(measure_with_gap(10_500ms, 10s, 100s))
    == ["0: 51/51 partial restarted", "1: 60/60", "2: 1/1 partial"]
}

test "a stop that costs no probe flags nothing" {
  expect outline(measure_with_gap(10_500ms, 200ms, 50s)) == ["0: 60/60", "1: 1/1 partial"]
}

test "a stop loses the probes in flight" {
  expect outline(measure_with_gap(10_010ms, 200ms, 50s)) == ["0: 59/60 restarted", "1: 1/1 partial"]
}

test "a long stop flags the intervals at its ends, and has none in between" {
  expect outline(measure_with_gap(10_500ms, 3m, 50s))
    == ["0: 11/11 partial restarted", "3: 50/50 partial restarted", "4: 1/1 partial"]
}

// Each stop is within the tolerance, so no interval is partial on their account.
test "a short stop across a boundary flags the next interval if it skips a probe of that one" {
  Peer.delay = 1ms
  plan = Schedule { length: 1s, probe_every: 10ms }
  (gap, second) = each(
    (80ms, "0: 95/95 restarted"),
    (35ms, "0: 99/99 restarted"),
    (34ms, "0: 100/100"),
    (30ms, "0: 100/100"),
  )
  expect outline(measure_with_gap(975ms, gap, 2s, plan))[..3]
    == ["0: 98/98 restarted", second, "0: 100/100"]
}

test "an invalid schedule is refused" { expect measure(1m, Schedule { length: 0s }) fails :length }

test "whatever fails, each interval reaches the handler once and in order" {
  Peer.copies = 2
  plan = Schedule { length: 2s, probe_every: 500ms, timeout: 1s }
  simulate(
    () => _ = with_session(
      plan,
      closed => store_after(1s, closed),
      (edit session) => for _ in 0..2 { run_for(edit session, 1ms * (3000 + Sim.below(2000))) },
      is_punctual: false,
    )
  )

  intervals = stored()
  expect intervals.sum(closed => closed.sent) >= Peer.probes.size
  expect intervals.sum(closed => closed.received) <= Peer.probes.size
  for number, closed in intervals {
    expect closed.number == number and closed.received + closed.lost == closed.sent
    expect closed.start.ms() % 2000 == 0 and closed.end == closed.start + 2s
    if number > 0 { expect closed.start > intervals[number - 1].start }
  }
}

test "sessions that run side by side keep their probes apart" {
  sim.set_max_delay(0ms)
  simulate(only: [], () => tasks.each_index(3, site => {
    _ = with_session(
      Schedule { length: 6s, probe_every: 1s * (site + 1) },
      closed => if closed.number == 1 { store(closed) },
      (edit session) => run_for(edit session, 12_500ms),
    )
  }))

  expect outline(stored()).sorted() == ["0: 2/2", "0: 3/3", "0: 6/6"]
}

// Linux lets a sleep overrun by a thousandth, or by half a percent in a process that's been niced.
// A test's sleeps don't, so this clock runs that much fast, which comes to the same.
data SlackClock { began: MonotonicTime }

fn SlackClock.gain(self) -> Duration { (Clock.monotonic() - @began) / 200 }

SlackClock is Clock {
  forward monotonic_micros

  fn now(self) -> Moment { Clock.now() + @gain() }
  fn monotonic(self) -> MonotonicTime { Clock.monotonic() + @gain() }
}

fn measure_with_slack(time: Duration, plan: Schedule) -> List<Interval> {
  with Clock = SlackClock { began: Clock.monotonic() } { measure(time, plan) }
}

test "a long wait between probes isn't taken for a holdup" {
  expect outline(measure_with_slack(190s, Schedule { probe_every: 30s }))
    == ["0: 2/2", "1: 2/2", "2: 2/2", "3: 1/1 partial"]
}

test "no tolerance keeps a core busy while a probe is in flight" {
  tolerance = each(1us, 1ms, 2500us, 5ms, 100ms, forever)
  Peer.copies = 0
  _ = measure(10s, Schedule { tolerance })

  // Each check reads the clock once, and each of the ten probes takes a few more readings.
  expect Clock.monotonic.calls.size <= 10s / max(2ms, tolerance / 2) + 10 * 20
}

// A test's sleeps also round up to a millisecond, so the tolerance has to be more than that.
type Millis = Int where 2 <= it <= 200
type Seconds = Int where 1 <= it <= 3600
type ProbeCount = Int where 1 <= it <= 4

// The peer is silent at times, so that the session waits for timeouts too. It wakes for checks all
// the while, so a timeout is only as long as it takes for a sleep's overrun to pass the tolerance.
test "no schedule is held up by the session's own sleeps" (
  probe_every: Seconds,
  probes_each: ProbeCount,
  timeout: Seconds,
  tolerance: Millis,
  offset_ms: u16,
) {
  plan = Schedule {
    length: 1s * probe_every * probes_each,
    probe_every: 1s * probe_every,
    timeout: min(1s * min(timeout, probe_every * 3), 250ms * tolerance),
    tolerance: 1ms * tolerance,
  }

  Peer.copies = each(0, 1)
  Clock.ms += offset_ms
  intervals = measure_with_slack(plan.length * 5 + plan.timeout, plan)
  for number in 1..5 {
    expect intervals[number].flags == Flags {}
    expect intervals[number].start == intervals[number - 1].end
  }
}

// What follows tests percentiles, jitter and bursts.

fn swinging(probe: u32) -> List<Duration> {
  [if probe % 2 == 0 { 20ms } else { 80ms }]
}

fn rerouted(probe: u32) -> List<Duration> {
  [if probe < 30 { 20ms } else { 80ms }]
}

fn falling(probe: u32) -> List<Duration> {
  [if probe < 600 { 600ms - 1ms * probe } else { 20ms }]
}

fn expect_half_fast_and_half_slow(minute: Interval) {
  expect "{minute}"
    == "2027-03-01T09:00:00.000Z sent=60 received=54 lost=6 min=20ms mean=50ms max=80ms"
  expect is_near(minute.percentile(50), 20ms) and minute.percentile(50.1) == 80ms
}

test "a path that swings has jitter, and scattered losses are bursts of one" {
  Peer.drops = [5, 10, 15, 20, 25, 30]
  minute = measure_on(Network { round_trips: swinging })[0]
  expect_half_fast_and_half_slow(minute)
  expect minute.jitter() == Jitter { pairs: 47, mean: 60ms, max: 60ms }
  expect minute.bursts() == Bursts { count: 6, longest: 1 }
}

test "a path that goes dark and comes back slower has one burst, and no jitter" {
  Peer.drops = [27, 28, 29, 30, 31, 32]
  minute = measure_on(Network { round_trips: rerouted })[0]
  expect_half_fast_and_half_slow(minute)
  expect minute.jitter() == Jitter { pairs: 52, mean: 0s, max: 0s }
  expect minute.bursts() == Bursts { count: 1, longest: 6 }
}

test "pairs go by the order sent, through duplicates, reordering and a wrapping counter" {
  Peer.copies = 2
  minute = measure_on(usual_except([(254, 300ms), (255, 1500ms)]), Schedule { counter: :bits8 })[4]
  expect outline([minute]) == ["4: 60/60"] and minute.bursts() == Bursts { count: 0, longest: 0 }
  expect minute.jitter() == Jitter { pairs: 59, mean: 50_169us, max: 1480ms }
  expect is_near(minute.percentile(95), 20ms) and is_near(minute.percentile(98), 300ms)
  expect minute.percentile(99) == 1500ms
}

test "percentiles run from 0.1 to 100" {
  minute = measure_on(Network { round_trips: falling }, Schedule { probe_every: 100ms })[0]
  expect outline([minute]) == ["0: 600/600"]
  expect minute.jitter() == Jitter { pairs: 599, mean: 1ms, max: 1ms }
  expect is_near(minute.percentile(0.1), 1ms) and is_near(minute.percentile(50), 300ms)
  expect is_near(minute.percentile(95), 570ms)
  for percent in [Percent.units(999), 100] { expect minute.percentile(percent) == 600ms }
  expect minute.percentile(0) fails InvalidPercentile {}
  expect minute.percentile(100.1) fails InvalidPercentile {}
}

// The stop skips the probes from 0:11 to 0:19.
test "skipped probes don't add to a burst, or break a burst or a pair" {
  (drops, pairs, longest) = each((List<Size>(), 50, 0), ([10, 11], 47, 2))
  Peer.drops = drops
  intervals = measure_with_gap(10_500ms, 10s, 100s)
  expect intervals[0].sent == 51 and intervals[0].jitter()?.pairs == pairs
  expect intervals[0].bursts() == Bursts { count: min(longest, 1), longest }
}

test "an interval that a program builds for itself has none of these figures" {
  (start, delay) = (fake_start, Delay { min: 20ms, mean: 20ms, max: 20ms })
  built = Interval {
    number: 0,
    start,
    end: start + 1m,
    sent: 3,
    received: 2,
    lost: 1,
    delay,
    flags: Flags {},
  }

  expect built.percentile(50) is none and built.jitter() is none and built.bursts().count == 0
}

test "an interval that a program builds has no late answer, unless it's given a count" {
  (start, flags) = (fake_start, Flags { is_partial: true })
  built = Interval {
    number: 0,
    start,
    end: start,
    sent: 3,
    received: 0,
    lost: 3,
    delay: none,
    flags,
  }

  expect built.late == 0
  expect "{built}" == "2027-03-01T09:00:00.000Z sent=3 received=0 lost=3 suspect: partial"

  given = Interval { ..built, late: 2 }
  expect "{given}" == "2027-03-01T09:00:00.000Z sent=3 received=0 lost=3 late=2 suspect: partial"
  expect summary_of([Interval { ..given, sent: 0, lost: 0 }]).late == 2
}

// What follows tests summaries of a session's intervals.

fn lose_ten_probes_across_a_boundary(plan: Schedule) -> List<Interval> {
  Peer.drops = List.filled_by(10, at => 55 + at)
  measure_on(usual_except([(119, 50ms)]), plan)
}

fn expect_three_minutes(summary: Summary) {
  expect summary.start == fake_start and summary.end == fake_start + 3m
  expect (summary.received, summary.sent, summary.lost) == (170, 180, 10)
  expect summary.delay() == Delay { min: 20ms, mean: 20_176us, max: 50ms }
  expect summary.bursts() == Bursts { count: 1, longest: 10 }
  expect summary.jitter() == Jitter { pairs: 168, mean: 357us, max: 30ms }
  expect is_near(summary.percentile(99.4), 20ms) and summary.percentile(99.5) == 50ms
}

test "a summary joins a burst and a pair across boundaries" {
  minutes = lose_ten_probes_across_a_boundary(Schedule {})
  for minute in minutes[..2] {
    expect minute.jitter()?.pairs == 54 and minute.bursts() == Bursts { count: 1, longest: 5 }
  }

  expect minutes[2].jitter() == Jitter { pairs: 59, mean: 0s, max: 0s }
  expect_three_minutes(summary_of(minutes[..3]))
}

test "one long interval has the same figures as that summary" {
  long = lose_ten_probes_across_a_boundary(Schedule { length: 3m })[0]
  summary = summary_of([long])
  expect_three_minutes(summary)
  expect (long.delay, long.jitter(), long.bursts())
    == (summary.delay(), summary.jitter(), summary.bursts())
  expect long.percentile(99.4) == summary.percentile(99.4) and long.percentile(99.5) == 50ms
}

test "a burst spans a dark interval, but not one that's left out" {
  Peer.drops = List.filled_by(70, at => 55 + at)
  minutes = measure(6m)
  expect minutes[1].percentile(50) is none and minutes[1].jitter() is none
  expect minutes[1].bursts() == Bursts { count: 1, longest: 60 }
  whole = summary_of(minutes[..3])
  expect (whole.received, whole.sent) == (110, 180)
  expect whole.bursts() == Bursts { count: 1, longest: 70 }

  var ends = summary_of([minutes[0], minutes[2]])
  for number in [1, 2] {
    expect ends.add(minutes[number]) fails OutOfOrder { number, last: 2 }
  }

  expect (ends.intervals, ends.received, ends.sent) == (2, 110, 120)
  expect ends.jitter()?.pairs == 108 and ends.bursts() == Bursts { count: 2, longest: 5 }
}

test "late answers and restarts make bursts, and a summary has its intervals' flags" {
  Peer.restart_after(20_010ms, down_for: 3500ms)
  minutes = measure_on(usual_except([(10, 2500ms)]))
  expect outline(minutes)[0] == "0: 54/60 restarted" and minutes[0].jitter()?.pairs == 51
  expect minutes[0].bursts() == Bursts { count: 2, longest: 5 }
  expect minutes[0].percentile(100) == 20ms
  summary = summary_of(minutes[..2])
  expect (summary.intervals, summary.suspect_intervals) == (2, 1)
  expect summary.flags == Flags { was_restarted: true }
  expect (summary.received, summary.sent) == (114, 120) and summary.jitter()?.pairs == 111
}

test "intervals of one probe have no jitter, but their summary does" {
  network = usual_except([(1, 30ms), (2, 25ms), (3, 45ms)])
  seconds = measure_on(network, Schedule { length: 1s })[..4]
  var summary = Summary.new()
  expect summary.intervals == 0 and summary.start is none and summary.end is none
  expect summary.percentile(50) is none
  for second in seconds {
    expect second.sent == 1 and second.jitter() is none
    summary.add(second)
  }

  expect summary.jitter() == Jitter { pairs: 3, mean: 11_666us, max: 20ms }
  expect summary.delay()?.mean == 30ms
}

test "a summary joins consecutive intervals across a long stop" {
  Peer.drops = [10, 11]
  intervals = measure_with_gap(10_500ms, 3m, 50s)
  expect outline(intervals)[1] == "3: 49/50 partial restarted"
  expect summary_of(intervals).bursts() == Bursts { count: 1, longest: 2 }
}

// Returns what a handler would log, if the summary refuses the interval.
fn offer(edit summary: Summary, interval: Interval) -> Text? {
  summary.add(interval) catch e { return "{e}" }
  none
}

fn slow_second_minute(probe: u32) -> List<Duration> {
  [if 60 <= probe < 120 { 900ms } else { 20ms }]
}

fn lose_a_probe_on_each_side_of_a_slow_minute() -> List<Interval> {
  Peer.drops = [59, 120]
  measure_on(Network { round_trips: slow_second_minute })
}

test "a summary refuses an interval that was rebuilt from its fields, and takes the real one" {
  minutes = lose_a_probe_on_each_side_of_a_slow_minute()
  Interval { number, start, end, sent, received, lost, late, delay, flags, .. } = minutes[1]
  rebuilt = Interval { number, start, end, sent, received, lost, late, delay, flags }
  var summary = summary_of(minutes[..1])
  expect offer(edit summary, rebuilt)
    == "interval 1 can't be added without the figures of the probes that it counts"

  for minute in minutes[1..3] { summary.add(minute) }
  expect (summary.intervals, summary.received, summary.sent) == (3, 178, 180)
  expect summary.delay()?.max == 900ms and summary.bursts() == Bursts { count: 2, longest: 1 }
  expect summary.add(rebuilt) fails OutOfOrder { number: 1, last: 2 }
}

test "a summary refuses changed counts, but takes other changes and an interval with no probes" {
  minute = lose_a_probe_on_each_side_of_a_slow_minute()[0]
  var summary = Summary.new()
  expect summary.add(Interval { ..minute, received: 60, lost: 0 }) fails MissingFigures {
    number: 0,
  }

  expect summary == Summary.new()

  (start, flags) = (fake_start + 1h, Flags { is_partial: true })
  summary.add(Interval { ..minute, number: 7, flags, late: 3 })
  summary.add(Interval {
    number: 9,
    start,
    end: start + 1m,
    sent: 0,
    received: 0,
    lost: 0,
    delay: none,
    flags,
  })

  expect (summary.intervals, summary.received, summary.sent) == (2, 59, 60)
}

shared port Period = Summary { add, jitter }

test "another task can read a summary while the handler adds to it" {
  sim.set_max_delay(0ms)
  simulate(only: [], () => with Period = Summary.new() {
    _ = with_session(
      Schedule { length: 2s },
      closed => Period.add(closed) catch e { panic("{e}") },
      (edit session) => tasks.cancel_when(
        () => run_for(edit session, 7500ms),
        () => for second in 1..=8 {
          if tasks.sleep(1s) is not :woke { return }

          // At a boundary, this may run before the handler or after it.
          probes = if Period.jitter() is some(jitter) { jitter.pairs + 1 } else { 0 }
          expect probes % 2 == 0 and second - 2 <= probes <= second
        },
      ),
    )

    expect Period.jitter()?.pairs == 7
  })
}

// What follows tests the count of late answers.

test "late answers are told from dropped ones, and are still lost" {
  (drops, late, printed) = each((List<Size>(), 3, " late=3"), ([10, 11, 12], 0, ""))
  Peer.drops = drops
  minutes = measure_on(usual_except([(10, 2500ms), (11, 2500ms), (12, 2500ms)]))
  expect (minutes[0].late, minutes[1].late) == (late, 0) and not minutes[0].is_suspect()
  expect minutes[0].bursts() == Bursts { count: 1, longest: 3 }
  expect minutes[0].jitter() == Jitter { pairs: 55, mean: 0s, max: 0s }
  expect minutes[0].percentile(100) == 20ms
  expect "{minutes[0]}"
    == "2027-03-01T09:00:00.000Z sent=60 received=57 lost=3{printed} min=20ms mean=20ms max=20ms"
}

test "an answer is late after one timeout, and up to two" {
  minute = measure_on(usual_except([(10, 2s), (20, 2001ms), (30, 4s), (40, 4001ms)]))[0]
  expect outline([minute]) == ["0: 57/60"] and minute.late == 2
  expect minute.bursts().count == 3 and minute.delay?.max == 2s
}

test "a copy isn't late, whether or not the first answer came in time" {
  minute = measure_on(usual_except([(10, 2500ms), (10, 3s), (20, 20ms), (20, 3s)]))[0]
  expect outline([minute]) == ["0: 59/60"] and minute.late == 1 and minute.delay?.max == 20ms
}

test "late answers are counted where the counter wraps" {
  network = usual_except([(255, 3500ms), (0, 3500ms)])
  minute = measure_on(network, Schedule { counter: :bits8 })[4]
  expect outline([minute]) == ["4: 58/60"] and minute.late == 2
}

// The pause holds up the probe at 1:10, and every answer is as late as one can be and still count.
test "a late answer isn't taken for a newer probe's, even on the narrowest counter" {
  (timeout, round_trip, pause) = each((12_750ms, 25_500ms, 109ms), (12_799ms, 25_590ms, 60ms))
  Peer.delay = round_trip
  plan = Schedule { probe_every: 100ms, timeout, counter: :bits8 }
  minutes = measure_with_pause(200s, plan, 69_990ms, pause) catch :counter_too_narrow {
    expect timeout > 12_750ms
    return
  }

  expect outline(minutes)[1] == "1: 0/600"
  expect minutes[1].late == 600 and minutes[1].delay is none
}

fn answer_three_late_and_drop_one(plan: Schedule) -> List<Interval> {
  Peer.drops = [130]
  measure_on(usual_except([(10, 2500ms), (11, 2500ms), (70, 3s)]), plan)
}

test "a summary has the total of its intervals' late answers" {
  minutes = answer_three_late_and_drop_one(Schedule {})
  (three, two) = (summary_of(minutes[..3]), summary_of(minutes[1..3]))
  expect (three.received, three.sent, three.late) == (176, 180, 3)
  expect (two.received, two.sent, two.late) == (118, 120, 1)
  expect Summary.new().late == 0
}

test "one long interval has the same late answers as that summary" {
  long = answer_three_late_and_drop_one(Schedule { length: 3m })[0]
  expect (long.received, long.sent, long.late) == (176, 180, 3)
}

test "a restart doesn't add to the late answers, or take from them" {
  Peer.restart_after(20_010ms, down_for: 3500ms)
  minutes = measure_on(usual_except([(10, 2500ms)]))
  expect outline(minutes)[0] == "0: 54/60 restarted" and minutes[0].late == 1
}

// The probe at 0:59 times out at 1:01, and its answer comes at 1:01.5.
test "an interval doesn't wait for a late answer, which counts in the next" {
  minutes = measure_on(usual_except([(59, 2500ms)]))
  expect outline(minutes)[..2] == ["0: 59/60", "1: 60/60"] and came_at(0, 61s)
  expect minutes[..3].map(minute => minute.late) == [0, 1, 0]
}

// The answer to the probe at 0:58 comes at 1:00.5, and the next one at 1:00.9.
test "a late answer counts in a closed interval that's still waiting for another" {
  minutes = measure_on(usual_except([(58, 2500ms), (59, 1900ms)]))
  expect outline(minutes)[..2] == ["0: 59/60", "1: 60/60"] and came_at(0, 60_900ms)
  expect minutes[..3].map(minute => minute.late) == [1, 0, 0]
}

// The first minute is ready at 1:01, and the answer to its last probe comes at 1:01.5.
test "a late answer that comes just before a stop is reported by `finish`" {
  Peer.delay = 2500ms
  expect measure(61_600ms).map(closed => closed.late) == [59, 1]
}

// The fake peer's answers go with their link. Here a later link brings one, as a real one might.
data Straggler { sequence: u32, arrives: MonotonicTime }

Straggler is Probes<FakeLink> {
  forward dial, send

  fn receive(self, link: FakeLink) -> Probes.receive<FakeLink> {
    wait = @arrives - Clock.monotonic()
    if link.number == 0 or wait <= 0s { return Probes<FakeLink>.receive(link) }
    outcome = tasks.limit_waits(wait, () => Probes<FakeLink>.receive(link))
    if outcome is :answer(sequence) { :answer(sequence) } else { :answer(@sequence) }
  }
}

// At 0:12.1, probe 10 has timed out and probe 11 is in flight.
test "an answer after a restart is late only if its probe had timed out before that" {
  (sequence, late) = each((u32(10), 1), (u32(11), 0))
  Peer.drops = [10, 11]
  intervals = with Probes = Straggler { sequence, arrives: Clock.monotonic() + 13_500ms } {
    if each(true, false) {
      Peer.restart_after(12_100ms)
      measure(2m, Schedule { redial_after: 200ms })
    } else {
      measure_with_gap(12_100ms, 200ms, 2m)
    }
  }

  expect outline(intervals)[0] == "0: 58/60 restarted" and intervals[0].late == late
}

// Works out from the network alone what the handler should get, and when.
fn expect_undisturbed(network: Network, plan: Schedule) {
  began = Clock.now()
  first_start = began - 1ms * (began.ms() % plan.length.ms())
  time = plan.length * 6 + plan.timeout + 5ms
  intervals = measure_on(network, plan, time)

  var probe = 0, due = began
  for number in 0..6 {
    end = first_start + plan.length * (number + 1)
    due = max(due, end)
    var delays = List<Duration>(), lost = 0
    while began + plan.probe_every * probe < end {
      delay = network.round_trips(u32(probe)).filter(trip => trip <= plan.timeout).min()
      if delay is some(answered) { delays.push(answered) } else { lost += 1 }
      due = max(due, began + plan.probe_every * probe + (delay else plan.timeout))
      probe += 1
    }

    closed = intervals[number]
    expect closed.flags == Flags { is_partial: number == 0 and began != first_start }
    expect came_at(number, due - fake_start)
    expect (closed.end, closed.received, closed.lost) == (end, delays.size, lost)
    expect closed.delay?.min == delays.min() and closed.delay?.max == delays.max()
  }

  // Wherever they count, the late answers that came before the stop are all there, and once each.
  var late = 0
  for sent in 0..=time / plan.probe_every {
    first = network.round_trips(u32(sent)).min() else continue
    if plan.timeout < first <= plan.timeout * 2 and plan.probe_every * sent + first < time {
      late += 1
    }
  }

  expect intervals.sum(closed => closed.late) == late
}

test "no network flags an interval or keeps it from the handler" (
  fates: Fates,
  length: Tens,
  probe_every: Tens,
  timeout: Tens,
  tolerance: Micros,
  offset: u8,
) {
  plan = Schedule {
    length: 10ms * max(length, probe_every),
    probe_every: 10ms * min(length, probe_every),
    timeout: 10ms * timeout,
    tolerance: 1us * tolerance,
  }

  Clock.ms += 10 * Int(offset)
  expect_undisturbed(repeating(fates), plan)
}

test "no flag comes of losing every other probe, with a timeout as long as an interval" {
  plan = Schedule { length: 80ms, probe_every: 70ms, timeout: 80ms, tolerance: 1ms }
  expect_undisturbed(repeating([[], [1]]), plan)
}

test "no flag comes of losing every probe, with the least tolerance" {
  plan = Schedule { length: 10ms, probe_every: 10ms, timeout: 10ms, tolerance: 1us }
  expect_undisturbed(repeating([[]]), plan)
}

// The sessions start 3 ms past a boundary, so that no answer ties with one.
test "however short the intervals, their summary has the late answers of one long one" (
  fates: Fates,
  length: Tens,
  timeout: Tens,
) {
  plan = Schedule { length: 10ms * length, probe_every: 10ms, timeout: 10ms * timeout }
  [short, long] = [1, 3].map(factor => {
    Clock.ms += 3 - Clock.now().ms()
    time = plan.length * 9 + plan.timeout + 5ms
    measure_on(repeating(fates), Schedule { ..plan, length: plan.length * factor }, time)
  }) else panic("there are two sessions")

  for number in 0..3 {
    summary = summary_of(short[number * 3..number * 3 + 3])
    expect (summary.sent, summary.late) == (long[number].sent, long[number].late)
  }
}

// A pause doesn't begin at a whole ten of milliseconds or just after, where it would tie with an
// answer or a timeout.
type PauseStart = Int where 2 <= it <= 249 and it % 10 >= 2

// There's one probe in each interval, so the pause makes the session late for nothing.
test "no long pause adds delay or loss without a flag, and no harmless one sets a flag" (
  fate: Fate,
  timeout: Tens,
  tolerance_us: Micros,
  start_ms: PauseStart,
) {
  tolerance = each(1us * tolerance_us, 1us * (tolerance_us % 3000 + 1))
  plan = Schedule { length: 2s, probe_every: 2s, timeout: 10ms * timeout, tolerance }
  pause = each(tolerance.round_down(1ms), pause_limit(plan).round_down(1ms) + 1ms, 1s)
  network = repeating([fate])
  intervals = with Probes = network { measure_with_pause(5s, plan, 1ms * start_ms, pause) }

  delay = network.round_trips(0).filter(trip => trip <= plan.timeout).min()
  was_in_flight = 1ms * start_ms < (delay else plan.timeout)
  [paused, next, ..] = intervals else panic("two intervals have passed")
  expect paused.flags == Flags { is_partial: was_in_flight and pause > tolerance }
  expect paused.is_suspect() or pause <= tolerance or paused.delay?.max == delay
  expect next.flags == Flags {} and next.delay?.max == delay
}

// The pause begins at each millisecond around a probe, a boundary or a timeout, where it may tie
// with a timer. An interval is longer than the tolerance, so that the pause can't skip one.
test "whatever is lost, no pause within the tolerance flags an interval" (
  fates: Fates,
  probe_every: Tens,
  timeout: Tens,
  tolerance: Millis,
) {
  plan = Schedule {
    length: 250ms,
    probe_every: 10ms * probe_every,
    timeout: 10ms * timeout,
    tolerance: 1ms * tolerance,
  }

  last_probe = (plan.length - 1ms).round_down(plan.probe_every)
  begins =
    each(plan.length, last_probe + plan.probe_every, last_probe + plan.timeout) + 1ms * each(-1..=2)
  intervals = with Probes = repeating(fates) {
    measure_with_pause(1s, plan, begins, plan.tolerance)
  }

  for closed in intervals[..3] { expect closed.flags == Flags {} }
}
