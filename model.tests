// A plain model of what NOTES.md says that a session records, for tests to compare with. It keeps
// every interval in one list, knows a probe by its position and not by its sequence number, and
// calls none of the package's code.

import ./interval { Interval }
import ./round_trips { Delay, InvalidPercentile, Percent }
import ./schedule { Schedule }
import ./span { Flags, Reading }
import ./stretch { Bursts, Jitter }

data Probe { position: Size, interval: Size, place: Size, sent: MonotonicTime }

// `probes` has each one's round trip, in the order sent, or none if it hasn't been received.
pub data Row {
  start: Moment,
  flags: Flags,
  sent: List<Moment> = [],
  probes: List<Duration?> = [],
  late: Size = 0,
}

pub type Model {
  plan: Schedule,
  pub readonly latest: Reading,
  due: MonotonicTime,
  // There's a row for each interval, and the last is the open one.
  pub readonly rows: List<Row>,
  awaited: List<Probe> = [],
  // Every probe that has had no answer and wasn't lost to a restart, however old it is.
  unanswered: List<Probe> = [],
  pub readonly probe_count: Size = 0,
}

fn boundary_before(wall: Moment, plan: Schedule) -> Moment {
  wall - 1us * wall.micros().floor_mod(plan.length.micros())
}

pub fn Model.new(plan: Schedule, now: Reading) -> Model {
  start = boundary_before(now.wall, plan)
  first = Row { start, flags: Flags { is_partial: start != now.wall } }
  Model { plan, latest: now, due: now.steady, rows: [first] }
}

fn Model.open(self) -> Size { @rows.size - 1 }

fn Model.probe_or_boundary(self) -> MonotonicTime {
  min(@due, @latest.steady + (@rows[@open()].start + @plan.length - @latest.wall))
}

// The first moment at which a probe of a closed interval is past its timeout.
fn Model.timeout(self) -> MonotonicTime {
  closed = @awaited.filter(probe => probe.interval < @open())
  closed.map(probe => probe.sent + @plan.timeout + 1us).min() else MonotonicTime.distant_future()
}

// When the session next has something to do.
pub fn Model.next_duty(self) -> MonotonicTime { min(@probe_or_boundary(), @timeout()) }

// How many intervals a handler that's free has had.
pub fn Model.delivered(self) -> Size { @awaited.map(probe => probe.interval).min() else @open() }

fn Model.hold_up(edit self) {
  @rows[@open()].flags.is_partial = true
  for probe in @awaited { @rows[probe.interval].flags.is_partial = true }
}

fn Model.look_for_holdup(edit self, now: MonotonicTime) {
  if now > @probe_or_boundary() + @plan.tolerance or now > @timeout() + @plan.tolerance + 1ms {
    @hold_up()
  }
}

// The longest pause that may go unflagged while a probe is in flight.
pub fn pause_limit(plan: Schedule) -> Duration { max(plan.tolerance * 2, 5ms) }

// A pause that's long enough to count is a holdup if a probe is in flight as it begins.
pub fn Model.pause(edit self, begins: MonotonicTime) {
  if @awaited.any(probe => begins <= probe.sent + @plan.timeout) { @hold_up() }
}

pub fn Model.read_clock(edit self, now: Reading) {
  @look_for_holdup(now.steady)
  open = @open()
  start = @rows[open].start
  step = (now.wall - @latest.wall) - (now.steady - @latest.steady)
  is_far_back = start - now.wall > @plan.length
  clock_jumped = step.abs() > @plan.tolerance or is_far_back
  if clock_jumped { @rows[open].flags.clock_jumped = true }

  if now.wall - start >= @plan.length or is_far_back {
    next = boundary_before(now.wall, @plan)
    has_gap = next - start != @plan.length
    if has_gap { @rows[open].flags.is_partial = true }
    is_partial = has_gap or now.wall - next > @plan.tolerance
    @rows.push(Row { start: next, flags: Flags { is_partial, clock_jumped } })
  }

  @latest = now
  @awaited.retain(probe => now.steady <= probe.sent + @plan.timeout)
}

// Returns the probe's position, if one was due.
pub fn Model.send(edit self) -> Size? {
  if @latest.steady < @due { return none }
  while @due <= @latest.steady { @due += @plan.probe_every }
  place = @rows[@open()].probes.size
  probe = Probe { position: @probe_count, interval: @open(), place, sent: @latest.steady }
  @awaited.push(probe)
  @unanswered.push(probe)
  @rows[@open()].probes.push(none)
  @rows[@open()].sent.push(@latest.wall)
  @probe_count += 1
  @probe_count - 1
}

fn Model.look_for_lateness(edit self, position: Size, now: MonotonicTime) {
  probe = @unanswered.remove(@unanswered.find_where(one => one.position == position) else return)
  timed_out = probe.sent + @plan.timeout
  if timed_out < now <= timed_out + @plan.timeout {
    @rows[max(probe.interval, @delivered())].late += 1
  }
}

pub fn Model.answer(edit self, position: Size, now: MonotonicTime) {
  @look_for_holdup(now)
  @look_for_lateness(position, now)
  at = @awaited.find_where(probe => probe.position == position) else return
  if now > @awaited[at].sent + @plan.timeout { return }
  probe = @awaited.remove(at)
  @rows[probe.interval].probes[probe.place] = now - probe.sent
}

pub fn Model.drop_link(edit self) {
  for probe in @awaited { @rows[probe.interval].flags.was_restarted = true }
  @unanswered.retain(probe => not @awaited.has(probe))
  @awaited.clear()
}

pub fn Model.resume(edit self, now: Reading) {
  stopped_in = @open()
  @read_clock(now)

  // When each probe fell due, by the clock as it is now. All but the last are skipped.
  var missed = List<Moment>(), due = @due
  while due <= now.steady {
    missed.push(now.wall - (now.steady - due))
    due += @plan.probe_every
  }

  if missed.size < 2 and now.steady < @due + @plan.tolerance { return }
  @rows[stopped_in].flags.was_restarted = true
  edit row = @rows[@open()]
  if row.flags.is_partial or missed.count(wall => wall >= row.start) >= 2 {
    row.flags.was_restarted = true
  }
}

// Returns every interval, as if the session finished now.
pub fn Model.finish(take self) -> List<Interval> {
  @drop_link()
  @rows[@open()].flags.is_partial = true
  List.filled_by(@rows.size, number => {
    Row { start, flags, sent, probes, late } = @rows[number]
    delays = received(probes)
    Interval {
      number,
      start,
      end: start + @plan.length,
      sent: sent.size,
      received: delays.size,
      lost: sent.size - delays.size,
      late,
      delay: plain_delay(delays),
      flags,
    }
  })
}

pub fn received(probes: [Duration?]) -> List<Duration> { probes.filter_map(probe => probe) }

pub fn plain_delay(delays: [Duration]) -> Delay? {
  least = try delays.min()
  mean = 1us * (delays.sum(delay => delay.micros()) / delays.size)
  Delay { min: least, mean, max: try delays.max() }
}

// Each run has probes that were sent one after another, and nothing joins one run to the next.
pub fn plain_jitter(runs: [List<Duration?>]) -> Jitter? {
  var jitters = List<Duration>()
  for probes in runs {
    for at in 1..probes.size {
      if probes[at - 1] is some(a) and probes[at] is some(b) { jitters.push(max(a, b) - min(a, b)) }
    }
  }

  figures = try plain_delay(jitters)
  Jitter { pairs: jitters.size, mean: figures.mean, max: figures.max }
}

pub fn plain_bursts(runs: [List<Duration?>]) -> Bursts {
  lengths =
    runs.flat_map(probes => probes.split_where(probe => probe is not none).map(run => run.size))
  Bursts { count: lengths.count(length => length > 0), longest: lengths.max() else 0 }
}

// Compares an interval with one from `Model.finish`, and with the probes of its row.
pub fn expect_as_recorded(closed: Interval, expected: Interval, row: Row) {
  expect Interval { ..closed, round_trips: expected.round_trips, stretch: expected.stretch }
    == expected
  expect closed.jitter() == plain_jitter([row.probes])
  expect closed.bursts() == plain_bursts([row.probes])
  expect_percentiles(received(row.probes), percent => closed.percentile(percent))
}

// Tries the least and the greatest percentile that each of the delays is the true value of.
pub fn expect_percentiles(
  delays: [Duration],
  percentile: fn(Percent) -> Duration? fails InvalidPercentile,
) {
  if delays.is_empty() { expect percentile(50) is none }
  sorted = delays.sorted()
  for at, exact in sorted {
    (least, greatest) = (at * 1000 / delays.size + 1, (at + 1) * 1000 / delays.size)
    if least > greatest { continue }
    for tenths in [least, greatest] {
      expect percentile(Percent.units(tenths)) is some(answer)
        and exact <= answer <= min(exact + exact / 100, sorted[delays.size - 1])
    }
  }
}
