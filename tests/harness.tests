// Runs sessions on the fake peer, for the other tests. `measure` and its variants suit most of
// them, and `with_session` is for one that needs its own handler, dial or runs. Each returns the
// intervals that the handler stored. networks.tests has `measure_on`, for round trips that vary.

import runs
import sim
import tasks
import ../probing { FakeLink, Interval, Probes, Schedule, Session, fake_start }

pub shared port Inbox = Delivered { add }
pub data Delivered { intervals: List<Interval> = [], times: List<Moment> = [] }

pub fn Delivered.add(edit self, interval: Interval) {
  @intervals.push(interval)
  @times.push(Clock.now())
}

with probing, Inbox = Delivered {}

pub fn store(closed: Interval) { Inbox.add(closed) }

// A handler that takes `time`, and stores nothing if it's cut short.
pub fn store_after(time: Duration, closed: Interval) {
  if tasks.sleep(time) is :woke { store(closed) }
}

// The intervals that have been stored so far.
pub fn stored() -> List<Interval> { Inbox.intervals }

pub fn stored_at(number: Size) -> Moment { Inbox.times[number] }

// Whether an interval reached the handler `time` after the fake clock's start. A test's timers
// round up to a millisecond.
pub fn came_at(number: Size, time: Duration) -> Bool {
  0s <= stored_at(number) - (fake_start + time) <= 1ms
}

pub fn dial() -> Probes.dial<FakeLink> { Probes<FakeLink>.dial("site-b.example", 862) }

// A dial that takes `time` to connect, or to fail.
pub fn dial_for(time: Duration, connects: Bool = true) -> Probes.dial<FakeLink> {
  if tasks.sleep(time) is :woke and connects { dial() } else { :unreachable }
}

// Starts a session, lends it to `steps` and finishes it. Returns what was stored meanwhile. Tasks
// are resumed on time, unless `is_punctual` is false.
pub fn with_session(
  plan: Schedule,
  handler: concurrent fn(Interval),
  steps: fn(edit Session),
  is_punctual: Bool = true,
) -> List<Interval> {
  if is_punctual { sim.set_max_delay(0ms) }
  earlier = stored().size
  runs.keeping(() => {
    var session = Session.new(plan, closed => handler(closed))
    steps(edit session)
    session.finish()
  })

  stored()[earlier..]
}

pub fn run_for(
  edit session: Session,
  time: Duration,
  dialer: fn() -> Probes.dial<FakeLink> = dial,
) {
  tasks.limit_waits(time, () => session.run(dialer))
}

// Runs a session for `time`, with a handler that takes `handling` to store each interval.
pub fn measure(
  time: Duration,
  plan: Schedule = Schedule {},
  handling: Duration = 0s,
) -> List<Interval> {
  with_session(
    plan,
    closed => store_after(handling, closed),
    (edit session) => run_for(edit session, time),
  )
}

// Runs a session for `time`, in a process that's paused for `pause` once `before` has passed.
pub fn measure_with_pause(
  time: Duration,
  plan: Schedule,
  before: Duration,
  pause: Duration,
) -> List<Interval> {
  tasks.cancel_when(
    () => measure(time, plan),
    () => {
      _ = tasks.sleep(before)
      sim.block_core(pause)
      _ = tasks.sleep(forever)
    },
  )
}

// Runs a session for `before`, leaves it stopped for `gap`, and then runs it for `after`.
pub fn measure_with_gap(
  before: Duration,
  gap: Duration,
  after: Duration,
  plan: Schedule = Schedule {},
) -> List<Interval> {
  with_session(plan, store, (edit session) => {
    run_for(edit session, before)
    _ = tasks.sleep(gap)
    run_for(edit session, after)
  })
}

// Gives the minutes from the fake clock's start, the counts and the flags of each interval.
pub fn outline(intervals: [Interval]) -> List<Text> {
  intervals.map(closed => {
    (_, flags) = "{closed}".cut_text(" suspect:")
    "{(closed.start - fake_start) / 1m}: {closed.received}/{closed.sent}{flags else ""}"
  })
}

// Whether a percentile is from `exact` to 1% above it.
pub fn is_near(answer: Duration?, exact: Duration) -> Bool {
  answer is some(delay) and exact <= delay <= exact + exact / 100
}

// Times to generate, in tenths of a second and in microseconds.
pub type Tenths = Int where 1 <= it <= 40
pub type Micros = Int where 1 <= it <= 100_000
