// Which answers are late, and where they count.

import tasks
import ../probing {
  Bursts, FakeLink, Flags, Interval, Jitter, Peer, Probes, Schedule, Summary, fake_start,
}
import ../summary { summary_of }
import ./harness {
  Delivered, Inbox, came_at, measure, measure_with_gap, measure_with_pause, outline,
}
import ./networks { Fates, Tens, measure_on, repeating, usual_except }

with probing, Inbox = Delivered {}

test "late answers are told from dropped ones, and are still lost" {
  (drops, late, printed) = each((List<Size>(), 3, " late=3"), ([10, 11, 12], 0, ""))
  Peer.drops = drops
  minutes = measure_on(usual_except([(10, 2500ms), (11, 2500ms), (12, 2500ms)]))
  expect (minutes[0].late, minutes[1].late) == (late, 0) and not minutes[0].is_suspect()
  expect minutes[0].bursts() == Bursts { count: 1, longest: 3 }
  expect minutes[0].jitter() == Jitter { pairs: 55, mean: 0s, max: 0s }
  expect minutes[0].percentile(100) == 20ms
  expect "{minutes[0]}"
    == "2027-03-01T09:00:00.000Z sent=60 received=57 lost=3{printed} min=20ms mean=20ms max=20ms"
}

test "an answer is late after one timeout, and up to two" {
  minute = measure_on(usual_except([(10, 2s), (20, 2001ms), (30, 4s), (40, 4001ms)]))[0]
  expect outline([minute]) == ["0: 57/60"] and minute.late == 2
  expect minute.bursts().count == 3 and minute.delay?.max == 2s
}

test "a copy isn't late, whether or not the first answer came in time" {
  minute = measure_on(usual_except([(10, 2500ms), (10, 3s), (20, 20ms), (20, 3s)]))[0]
  expect outline([minute]) == ["0: 59/60"] and minute.late == 1 and minute.delay?.max == 20ms
}

test "late answers are counted where the counter wraps" {
  network = usual_except([(255, 3500ms), (0, 3500ms)])
  minute = measure_on(network, Schedule { counter: :bits8 })[4]
  expect outline([minute]) == ["4: 58/60"] and minute.late == 2
}

// The pause holds up the probe at 1:10, and every answer is as late as one can be and still count.
test "a late answer isn't taken for a newer probe's, even on the narrowest counter" {
  (timeout, round_trip, pause) = each((12_750ms, 25_500ms, 109ms), (12_799ms, 25_590ms, 60ms))
  Peer.delay = round_trip
  plan = Schedule { probe_every: 100ms, timeout, counter: :bits8 }
  minutes = measure_with_pause(200s, plan, 69_990ms, pause) catch :counter_too_narrow {
    expect timeout > 12_750ms
    return
  }

  expect outline(minutes)[1] == "1: 0/600"
  expect minutes[1].late == 600 and minutes[1].delay is none
}

fn answer_three_late_and_drop_one(plan: Schedule) -> List<Interval> {
  Peer.drops = [130]
  measure_on(usual_except([(10, 2500ms), (11, 2500ms), (70, 3s)]), plan)
}

test "a summary has the total of its intervals' late answers" {
  minutes = answer_three_late_and_drop_one(Schedule {})
  (three, two) = (summary_of(minutes[..3]), summary_of(minutes[1..3]))
  expect (three.received, three.sent, three.late) == (176, 180, 3)
  expect (two.received, two.sent, two.late) == (118, 120, 1)
  expect Summary.new().late == 0
}

test "one long interval has the same late answers as that summary" {
  long = answer_three_late_and_drop_one(Schedule { length: 3m })[0]
  expect (long.received, long.sent, long.late) == (176, 180, 3)
}

test "a restart doesn't add to the late answers, or take from them" {
  Peer.restart_after(20_010ms, down_for: 3500ms)
  minutes = measure_on(usual_except([(10, 2500ms)]))
  expect outline(minutes)[0] == "0: 54/60 restarted" and minutes[0].late == 1
}

// The probe at 0:59 times out at 1:01, and its answer comes at 1:01.5.
test "an interval doesn't wait for a late answer, which counts in the next" {
  minutes = measure_on(usual_except([(59, 2500ms)]))
  expect outline(minutes)[..2] == ["0: 59/60", "1: 60/60"] and came_at(0, 61s)
  expect minutes[..3].map(minute => minute.late) == [0, 1, 0]
  expect minutes[..2].map(minute => "{minute}") == [
    "2027-03-01T09:00:00.000Z sent=60 received=59 lost=1 min=20ms mean=20ms max=20ms",
    "2027-03-01T09:01:00.000Z sent=60 received=60 lost=0 late=1 min=20ms mean=20ms max=20ms",
  ]
}

// The answer to the probe at 0:58 comes at 1:00.5, and the next one at 1:00.9.
test "a late answer counts in a closed interval that's still waiting for another" {
  minutes = measure_on(usual_except([(58, 2500ms), (59, 1900ms)]))
  expect outline(minutes)[..2] == ["0: 59/60", "1: 60/60"] and came_at(0, 60_900ms)
  expect minutes[..3].map(minute => minute.late) == [1, 0, 0]
}

// The first minute is ready at 1:01, and the answer to its last probe comes at 1:01.5.
test "a late answer that comes just before a stop is reported by `finish`" {
  Peer.delay = 2500ms
  expect measure(61_600ms).map(closed => closed.late) == [59, 1]
}

// The fake peer's answers go with their link. Here a later link brings one, as a real one might.
data Straggler { sequence: u32, arrives: MonotonicTime }

Straggler is Probes<FakeLink> {
  forward dial, send

  fn receive(self, link: FakeLink) -> Probes.receive<FakeLink> {
    wait = @arrives - Clock.monotonic()
    if link.number == 0 or wait <= 0s { return Probes<FakeLink>.receive(link) }
    outcome = tasks.limit_waits(wait, () => Probes<FakeLink>.receive(link))
    if outcome is :answer(sequence) { :answer(sequence) } else { :answer(@sequence) }
  }
}

// At 0:12.1, probe 10 has timed out and probe 11 is in flight.
test "an answer after a restart is late only if its probe had timed out before that" {
  (sequence, late) = each((u32(10), 1), (u32(11), 0))
  Peer.drops = [10, 11]
  intervals = with Probes = Straggler { sequence, arrives: Clock.monotonic() + 13_500ms } {
    if each(true, false) {
      Peer.restart_after(12_100ms)
      measure(2m, Schedule { redial_after: 200ms })
    } else {
      measure_with_gap(12_100ms, 200ms, 2m)
    }
  }

  expect outline(intervals)[0] == "0: 58/60 restarted" and intervals[0].late == late
}

// The sessions start 3 ms past a boundary, so that no answer ties with one.
test "however short the intervals, their summary has the late answers of one long one" (
  fates: Fates,
  length: Tens,
  timeout: Tens,
) {
  plan = Schedule { length: 10ms * length, probe_every: 10ms, timeout: 10ms * timeout }
  [short, long] = [1, 3].map(factor => {
    Clock.ms += 3 - Clock.now().ms()
    time = plan.length * 9 + plan.timeout + 5ms
    measure_on(repeating(fates), Schedule { ..plan, length: plan.length * factor }, time)
  }) else panic("there are two sessions")

  for number in 0..3 {
    summary = summary_of(short[number * 3..number * 3 + 3])
    expect (summary.sent, summary.late) == (long[number].sent, long[number].late)
  }
}

test "an interval that a program builds has no late answer, unless it's given a count" {
  (start, flags) = (fake_start, Flags { is_partial: true })
  built = Interval {
    number: 0,
    start,
    end: start,
    sent: 3,
    received: 0,
    lost: 3,
    delay: none,
    flags,
  }

  expect built.late == 0
  expect "{built}" == "2027-03-01T09:00:00.000Z sent=3 received=0 lost=3 suspect: partial"

  given = Interval { ..built, late: 2 }
  expect "{given}" == "2027-03-01T09:00:00.000Z sent=3 received=0 lost=3 late=2 suspect: partial"
  expect summary_of([Interval { ..given, sent: 0, lost: 0 }]).late == 2
}
