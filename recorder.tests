import clock
import ./model { Model, expect_as_recorded, pause_limit }
import ./round_trips { Delay }
import ./schedule { Schedule }
import ./span { Flags }

const ten_seconds = Schedule { length: 10s, probe_every: 1s, timeout: 2s, counter: :bits8 }

fn steady(time: Duration) -> MonotonicTime { clock.any_tick(0) + time }

fn at(time: Duration) -> Reading {
  Reading { wall: Moment.epoch() + time, steady: steady(time) }
}

// Ticks whenever the recorder asks, up to `until`, and answers probes at once if `is_answered`.
fn Recorder.run_until(edit self, until: Duration, is_answered: Bool = true) {
  while min(@next_tick(), @next_check()) <= steady(until) {
    now = at(min(@next_tick(), @next_check()) - steady(0s))
    @tick(now)
    if @take_due_probe() is some(sequence) and is_answered { @answer(sequence, now.steady) }
  }
}

fn Recorder.take_all(edit self) -> List<Interval> {
  var intervals = List<Interval>()
  while @take_ready() is some(interval) { intervals.push(interval) }
  intervals
}

test "a shorter first interval is kept and flagged, and the next is whole" {
  var recorder = Recorder.new(ten_seconds, at(6500ms))
  recorder.run_until(20s)
  expect recorder.take_all().map(interval => "{interval}") == [
    "1970-01-01T00:00:00.000Z sent=4 received=4 lost=0 min=0s mean=0s max=0s suspect: partial",
    "1970-01-01T00:00:10.000Z sent=10 received=10 lost=0 min=0s mean=0s max=0s",
  ]
}

test "an interval waits for an answer that crosses its boundary" {
  var recorder = Recorder.new(ten_seconds, at(9900ms))
  recorder.run_until(10s, is_answered: false)
  expect recorder.take_ready() is none
  recorder.answer(0, steady(10_200ms))
  expect recorder.take_ready()?.delay == Delay { min: 300ms, mean: 300ms, max: 300ms }
  expect recorder.open.tally.received == 0
}

test "an interval is ready as soon as its last probe has timed out" {
  var recorder = Recorder.new(ten_seconds, at(0s))
  recorder.run_until(11s, is_answered: false)
  expect recorder.take_ready() is none
  recorder.run_until(11s + 1us, is_answered: false)
  expect "{recorder.take_all()}" == "[1970-01-01T00:00:00.000Z sent=10 received=0 lost=10]"
}

test "an interval doesn't overtake one that's still waiting" {
  var recorder = Recorder.new(Schedule { ..ten_seconds, length: 1s, timeout: 5s }, at(0s))
  recorder.run_until(0s, is_answered: false)
  recorder.run_until(4s)
  expect recorder.take_ready() is none
  recorder.run_until(5500ms)
  expect recorder.take_all().map(interval => (interval.number, interval.lost))
    == [(0, 1), (1, 0), (2, 0), (3, 0), (4, 0)]
}

test "a late answer counts in its probe's interval, or else in the next to be ready" {
  var recorder = Recorder.new(Schedule { ..ten_seconds, length: 1s, timeout: 5s }, at(0s))
  recorder.run_until(6500ms, is_answered: false)
  recorder.answer(0, steady(6500ms))
  recorder.answer(3, steady(8500ms))
  expect recorder.finish().map(interval => interval.late) == [0, 0, 1, 1, 0, 0, 0]
}

test "a pause makes its interval partial, and isn't followed by a burst of probes" {
  var recorder = Recorder.new(ten_seconds, at(0s))
  recorder.run_until(2s)
  recorder.tick(at(6500ms))
  expect recorder.take_due_probe() == 3 and recorder.take_due_probe() is none
  expect recorder.next_tick() == steady(7s)
  recorder.run_until(20s)
  expect recorder.take_all().map(interval => (interval.sent, interval.flags))
    == [(7, Flags { is_partial: true }), (10, Flags {})]
}

test "an answer that's read after a pause flags the closed interval that it completes" {
  var recorder = Recorder.new(Schedule { ..ten_seconds, timeout: 5s }, at(0s))
  recorder.run_until(8s)
  recorder.run_until(10s, is_answered: false)
  recorder.answer(9, steady(13s))
  expect recorder.take_ready()?.flags == Flags { is_partial: true }
}

test "a timeout may be late by the tolerance and a timer's rounding, and no more" {
  (tolerance, allowed) = each((100ms, 101ms), (10us, 1010us))
  excess = each(0s, 1us)
  var recorder = Recorder.new(Schedule { ..ten_seconds, timeout: 1500ms, tolerance }, at(0s))
  recorder.run_until(10_500ms, is_answered: false)
  recorder.tick(at(10_500ms + 1us + allowed + excess))
  expect recorder.take_ready()?.flags == Flags { is_partial: excess > 0s }
}

test "a sleep stops short only if its overrun could use up half of the tolerance" {
  (tolerance, left, sleep) = each(
    (100ms, 1s, 1s),
    (100ms, 30s, 29_849ms),
    (500us, 50ms, 48_750us),
    (500us, 1ms, 999us),
    (500us, 999us, 999us),
    (500us, -1ms, -1ms),
  )

  var recorder = Recorder.new(Schedule { probe_every: 30s, tolerance }, at(0s))
  recorder.run_until(0s)
  expect recorder.next_sleep(steady(30s - left)) == sleep
}

test "a small step is a jump if it takes the clock back far enough to close the interval" {
  var recorder = Recorder.new(busy, at(10ms))
  for wall in [-400ms, -410ms] {
    recorder.tick(Reading { ..at(10ms), wall: Moment.epoch() + wall })
  }

  expect recorder.finish().map(interval => (interval.start.ms(), interval.flags.clock_jumped))
    == [(0, true), (-800, true)]
}

// What follows compares the recorder with the model in model.tests.

const busy = Schedule {
  length: 400ms,
  probe_every: 10ms,
  timeout: 500ms,
  tolerance: 20ms,
  counter: :bits8,
}

// Here a timeout or a boundary is often the next thing that the session has to do.
const sparse = Schedule { ..busy, probe_every: 200ms, timeout: 330ms }

// Here a stop or a pause can skip many probes, and still be within the tolerance.
const lax = Schedule { ..busy, tolerance: 150ms }

// Times are in tens of milliseconds. `run` ticks on time, and `pause` doesn't tick at all. `answer`
// picks a probe by counting back from the newest, and may pick it again.
type Step = run(u8) | pause(u8) | jump(i8) | answer(u8) | drop_link | stop(u8)
type Steps = List<Step> where it.size <= 24

type Trial { recorder: Recorder, model: Model, now: Reading, intervals: List<Interval> = [] }

fn Trial.pass(edit self, time: Duration) {
  @now = Reading { wall: @now.wall + time, steady: @now.steady + time }
}

// Each interval has to be ready at the very step that settles it.
fn Trial.collect(edit self) {
  @intervals.append(@recorder.take_all())
  expect @intervals.size == @model.delivered()
  expect @recorder.next_tick() == @model.next_duty()
}

// A recorder can't see a pause begin, so it takes all the time since its last tick for one.
fn Trial.count_pause(edit self) {
  begins = @model.latest.steady
  if @now.steady - begins > pause_limit(@recorder.schedule) { @model.pause(begins) }
}

fn Trial.tick(edit self) {
  @count_pause()
  @recorder.tick(@now)
  @model.read_clock(@now)
  expect @recorder.take_due_probe() == @model.send().map(position => u32(position % 256))
  @collect()
}

fn Trial.apply(edit self, step: Step) {
  match step {
    :run(tens) => for _ in 0..tens {
      @pass(10ms)
      @tick()
    }
    :pause(tens) => @pass(10ms * tens)
    :jump(tens) => {
      @now.wall += 10ms * tens
      @tick()
    }
    :answer(back) => if Size.of(@model.probe_count - 1 - back) is some(position) {
      @count_pause()
      @recorder.answer(u32(position % 256), @now.steady)
      @model.answer(position, @now.steady)
      @collect()
    }
    :drop_link => @drop_link()
    :stop(tens) => {
      @drop_link()
      @pass(10ms * tens)
      @recorder.resume(@now)
      @model.resume(@now)
      @tick()
    }
  }
}

fn Trial.drop_link(edit self) {
  @tick()
  @recorder.drop_link()
  @model.drop_link()
  @collect()
}

test "it agrees with a plain model" (start_ms: u16, steps: Steps) {
  plan = each(busy, sparse, lax)
  start = at(1ms * start_ms)
  var trial = Trial {
    recorder: Recorder.new(plan, start),
    model: Model.new(plan, start),
    now: start,
  }

  trial.tick()
  for step in steps { trial.apply(step) }
  trial.drop_link()
  rows = trial.model.rows
  intervals = trial.intervals + trial.recorder.finish()
  expected = trial.model.finish()
  expect intervals.size == expected.size
  for number, interval in intervals { expect_as_recorded(interval, expected[number], rows[number]) }

  // These don't go by the model's rules.
  for number, interval in intervals {
    expect interval.start.ms() % 400 == 0 and interval.end - interval.start == 400ms

    // One that isn't flagged can be trusted. Small steps and pauses may shift a few probes.
    if not interval.is_suspect() {
      expect number == 0 or interval.start == intervals[number - 1].end
      if steps.all(step => step is not :jump(_) | :pause(_)) {
        expect interval.sent == 400ms / plan.probe_every
        expect rows[number].sent.all(wall => interval.start <= wall < interval.end)
      }
    }
  }
}

test "only the first interval of an undisturbed run can be suspect" (start_ms: u16) {
  var recorder = Recorder.new(ten_seconds, at(1ms * start_ms))
  recorder.run_until(2m, is_answered: each(true, false))
  for interval in recorder.take_all() {
    expect interval.is_suspect() == (interval.number == 0 and start_ms % 10_000 != 0)
  }
}
