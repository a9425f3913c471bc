import clock
import ./schedule { Schedule }
import ./span { Flags }
import ./tally { Delay }

const ten_seconds = Schedule { length: 10s, probe_every: 1s, timeout: 2s, counter: :bits8 }

fn steady(time: Duration) -> MonotonicTime { clock.any_tick(0) + time }

fn at(time: Duration) -> Reading {
  Reading { wall: Moment.epoch() + time, steady: steady(time) }
}

// Ticks whenever the recorder asks, up to `until`, and answers probes at once if `is_answered`.
fn Recorder.run_until(edit self, until: Duration, is_answered: Bool = true) {
  while @next_tick() <= steady(until) {
    now = at(@next_tick() - steady(0s))
    @tick(now)
    if @take_due_probe() is some(sequence) and is_answered { @answer(sequence, now.steady) }
  }
}

fn Recorder.take_all(edit self) -> List<Interval> {
  var intervals = List<Interval>()
  while @take_ready() is some(interval) { intervals.push(interval) }
  intervals
}

test "a shorter first interval is kept and flagged, and the next is whole" {
  var recorder = Recorder.new(ten_seconds, at(6500ms))
  recorder.run_until(20s)
  expect recorder.take_all().map(interval => "{interval}") == [
    "1970-01-01T00:00:00.000Z sent=4 received=4 lost=0 min=0s mean=0s max=0s suspect: partial",
    "1970-01-01T00:00:10.000Z sent=10 received=10 lost=0 min=0s mean=0s max=0s",
  ]
}

test "an interval waits for an answer that crosses its boundary" {
  var recorder = Recorder.new(ten_seconds, at(9900ms))
  recorder.run_until(10s, is_answered: false)
  expect recorder.take_ready() is none
  recorder.answer(0, steady(10_200ms))
  expect recorder.take_ready()?.delay == Delay { min: 300ms, mean: 300ms, max: 300ms }
  expect recorder.open.tally.received == 0
}

test "an interval is ready as soon as its last probe has timed out" {
  var recorder = Recorder.new(ten_seconds, at(0s))
  recorder.run_until(11s, is_answered: false)
  expect recorder.take_ready() is none
  recorder.run_until(11s + 1us, is_answered: false)
  expect "{recorder.take_all()}" == "[1970-01-01T00:00:00.000Z sent=10 received=0 lost=10]"
}

test "an interval doesn't overtake one that's still waiting" {
  var recorder = Recorder.new(Schedule { ..ten_seconds, length: 1s, timeout: 5s }, at(0s))
  recorder.run_until(0s, is_answered: false)
  recorder.run_until(4s)
  expect recorder.take_ready() is none
  recorder.run_until(5500ms)
  expect recorder.take_all().map(interval => (interval.number, interval.lost))
    == [(0, 1), (1, 0), (2, 0), (3, 0), (4, 0)]
}

test "a pause makes its interval partial, and isn't followed by a burst of probes" {
  var recorder = Recorder.new(ten_seconds, at(0s))
  recorder.run_until(2s)
  recorder.tick(at(6500ms))
  expect recorder.take_due_probe() == 3 and recorder.take_due_probe() is none
  expect recorder.next_tick() == steady(7s)
  recorder.run_until(20s)
  expect recorder.take_all().map(interval => (interval.sent, interval.flags))
    == [(7, Flags { is_partial: true }), (10, Flags {})]
}

test "an answer that's read after a pause flags the closed interval that it completes" {
  var recorder = Recorder.new(Schedule { ..ten_seconds, timeout: 5s }, at(0s))
  recorder.run_until(8s)
  recorder.run_until(10s, is_answered: false)
  recorder.answer(9, steady(13s))
  expect recorder.take_ready()?.flags == Flags { is_partial: true }
}
