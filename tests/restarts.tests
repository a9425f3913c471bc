// Links that break, and sessions that are stopped and run again.

import sim
import tasks
import ../probing { FakeLink, Interval, Peer, Probes, Schedule }
import ./harness {
  Delivered, Inbox, Tenths, dial, dial_for, measure, measure_with_gap, outline, run_for, store,
  store_after, stored, with_session,
}

with probing, Inbox = Delivered {}

test "a restart that costs a probe flags its interval" {
  Peer.restart_after(70_010ms)
  expect outline(measure(180_500ms))
    == ["0: 60/60", "1: 58/60 restarted", "2: 60/60", "3: 1/1 partial"]
  expect Peer.dialed.size == 2
}

test "a restart that costs no probe flags nothing" {
  Peer.restart_after(70_100ms)
  expect outline(measure(120_500ms, Schedule { redial_after: 500ms }))
    == ["0: 60/60", "1: 60/60", "2: 1/1 partial"]
  expect Peer.dialed.size == 2
}

// How a link can fail with only one of its two tasks finding out.
type Failure = send_broken | send_malformed | send_stuck | receive_broken

// The first link fails at `fails_at`, and carries nothing after that. Later ones work.
data HalfBroken { failure: Failure, fails_at: MonotonicTime }

HalfBroken is Probes<FakeLink> {
  forward dial

  fn send(self, link: FakeLink, sequence: u32) -> Probes.send<FakeLink> {
    if link.number > 0 or Clock.monotonic() < @fails_at {
      return Probes<FakeLink>.send(link, sequence)
    }

    match @failure {
      :send_broken => :broken
      :send_malformed => :malformed
      :send_stuck => if tasks.sleep(forever) is :timed_out { :timed_out } else { :canceled }
      :receive_broken => :sent
    }
  }

  fn receive(self, link: FakeLink) -> Probes.receive<FakeLink> {
    if link.number > 0 or @failure is not :receive_broken { return Probes<FakeLink>.receive(link) }
    outcome = tasks.limit_waits(@fails_at - Clock.monotonic(), () => Probes<FakeLink>.receive(link))
    if outcome is :answer(sequence) { :answer(sequence) } else { :broken }
  }
}

fn measure_with_failure(failure: Failure, after: Duration) -> List<Interval> {
  with Probes = HalfBroken { failure, fails_at: Clock.monotonic() + after } {
    measure(5m, Schedule { redial_after: 500ms })
  }
}

test "a link that only `send` finds broken is dialed again" {
  expect outline(measure_with_failure(:send_broken, 70s))[..3]
    == ["0: 60/60", "1: 59/60 restarted", "2: 60/60"]
  expect Peer.dialed.size == 2
}

type Minutes = Int where 0 <= it <= 2

test "however a link fails, it's dialed again, and just what it loses is flagged" (
  failure: Failure,
  minutes: Minutes,
  tenths: Tenths,
) {
  // This is within two seconds of a boundary, and never at the moment of a probe or an answer.
  intervals = measure_with_failure(failure, 1m * minutes + 58s + 100ms * tenths + 10ms)
  expect Peer.dialed.size == 2 and intervals.sum(closed => closed.lost) <= 2
  for closed in intervals[..5] { expect closed.flags.was_restarted == (closed.lost > 0) }
  expect outline(intervals)[4] == "4: 60/60"
}

test "a restart flags a closed interval that was waiting for an answer" {
  Peer.delay = 1500ms
  Peer.restart_after(60_200ms)
  expect outline(measure(90s))[0] == "0: 59/60 restarted"
}

test "intervals keep coming while the peer can't be dialed" {
  Peer.restart_after(0s, down_for: 130s)
  expect outline(measure(240_500ms, Schedule { redial_after: 1100ms })) == [
    "0: 0/60 restarted", "1: 0/60 restarted", "2: 49/60 restarted", "3: 60/60", "4: 1/1 partial",
  ]
}

test "a slow dial holds up no interval" {
  Peer.restart_after(30_500ms)
  _ = with_session(Schedule { length: 5s }, store, (edit session) => {
    run_for(edit session, 39s, () => if Peer.dialed.is_empty() { dial() } else { dial_for(1m) })
    expect outline(stored()).last() == "0: 1/5 restarted"
  })
}

test "a session that's run again reports the interrupted interval once" {
  expect outline(measure_with_gap(10_500ms, 10s, 100s))
    == ["0: 51/51 partial restarted", "1: 60/60", "2: 1/1 partial"]
}

test "a stop that costs no probe flags nothing" {
  expect outline(measure_with_gap(10_500ms, 200ms, 50s)) == ["0: 60/60", "1: 1/1 partial"]
}

test "a stop loses the probes in flight" {
  expect outline(measure_with_gap(10_010ms, 200ms, 50s)) == ["0: 59/60 restarted", "1: 1/1 partial"]
}

test "a long stop flags the intervals at its ends, and has none in between" {
  expect outline(measure_with_gap(10_500ms, 3m, 50s))
    == ["0: 11/11 partial restarted", "3: 50/50 partial restarted", "4: 1/1 partial"]
}

// Each stop is within the tolerance, so no interval is partial on their account.
test "a short stop across a boundary flags the next interval if it skips a probe of that one" {
  Peer.delay = 1ms
  plan = Schedule { length: 1s, probe_every: 10ms }
  (gap, second) = each(
    (80ms, "0: 95/95 restarted"),
    (35ms, "0: 99/99 restarted"),
    (34ms, "0: 100/100"),
    (30ms, "0: 100/100"),
  )
  expect outline(measure_with_gap(975ms, gap, 2s, plan))[..3]
    == ["0: 98/98 restarted", second, "0: 100/100"]
}

test "whatever fails, each interval reaches the handler once and in order" {
  Peer.copies = 2
  plan = Schedule { length: 2s, probe_every: 500ms, timeout: 1s }
  simulate(
    () => _ = with_session(
      plan,
      closed => store_after(1s, closed),
      (edit session) => for _ in 0..2 { run_for(edit session, 1ms * (3000 + Sim.below(2000))) },
      is_punctual: false,
    )
  )

  intervals = stored()
  expect intervals.sum(closed => closed.sent) >= Peer.probes.size
  expect intervals.sum(closed => closed.received) <= Peer.probes.size
  for number, closed in intervals {
    expect closed.number == number and closed.received + closed.lost == closed.sent
    expect closed.start.ms() % 2000 == 0 and closed.end == closed.start + 2s
    if number > 0 { expect closed.start > intervals[number - 1].start }
  }
}
