// Disturbs a session with jumps, restarts, pauses and stops, and compares it with the model in
// model.tests. `World` works out what to tell that model, and calls none of the package's code.

import sim
import tasks
import ../probing { FakeLink, Interval, Peer, Probes, Schedule }
import ../model { Model, expect_as_recorded, pause_limit }
import ../span { Reading }
import ../summary { summary_of }
import ./harness { Delivered, Inbox, Micros, dial_for, store, stored_at, with_session }
import ./networks { Fates, Network, Tens, repeating }

with probing, Inbox = Delivered {}

// A restart's number is how long the peer stays down. The numbers are tens of milliseconds.
type Upset = jump(i8) | restart(Tens) | pause(Tens) | stop(Tens)
data Event { wait: Tens, upset: Upset }
type Events = List<Event> where it.size <= 6

// Tasks that wake at the same moment may run in any order, so each kind of happening has its own
// last digit of the milliseconds. Probes, answers and boundaries are at 0, and upsets begin at 3. A
// pause or a stop ends at 5, and a link breaks at 7.
const dial_time = 1ms
const break_after = 4ms

fn Upset.time_away(self) -> Duration {
  if self is :pause(tens) | :stop(tens) { 10ms * tens + 2ms } else { 0s }
}

// The wait before the next upset, which makes up for where this one left the last digit.
fn Event.time_after(self) -> Duration { 10ms * @wait - @upset.time_away() % 10ms }

// Plays events from `next` on. Returns the one that stops the session, or none at the end.
fn play_until_stop(events: [Event], edit next: Size) -> Event? {
  while events.get(next) is some(event) {
    next += 1
    match event.upset {
      :jump(tens) => Clock.ms += 10 * Int(tens)
      :restart(tens) => Peer.restart_after(break_after, down_for: 10ms * tens - 9ms)
      :pause(_) => sim.block_core(event.upset.time_away())
      :stop(_) => return event
    }

    _ = tasks.sleep(event.time_after())
  }

  none
}

// A session may read the clock more often than it has to, and then sees a jump sooner. Whether it
// does can depend on the order of its tasks, so the model is told of each reading. That order also
// decides where a late answer counts if it ties with a boundary, so each says how many came first.
shared port Readings = ReadingLog { add, count_answer }
data Glance { time: MonotonicTime, earlier_answers: Size }
type ReadingLog { glances: List<Glance> = [], answers: Size = 0 }

fn ReadingLog.add(edit self, time: MonotonicTime) {
  @glances.push(Glance { time, earlier_answers: @answers })
}

fn ReadingLog.count_answer(edit self) { @answers += 1 }

with Readings = ReadingLog {}

data WatchedClock {}

WatchedClock is Clock {
  forward monotonic, monotonic_micros

  fn now(self) -> Moment {
    Readings.add(Clock.monotonic())
    Clock.now()
  }
}

data WatchedProbes {}

WatchedProbes is Probes<FakeLink> {
  forward dial, send

  fn receive(self, link: FakeLink) -> Probes.receive<FakeLink> {
    outcome = Probes<FakeLink>.receive(link)
    if outcome is :answer(_) { Readings.count_answer() }
    outcome
  }
}

fn run_session_through(
  plan: Schedule,
  lead_in: Duration,
  events: [Event],
  lead_out: Duration,
) -> List<Interval> {
  with_session(plan, store, (edit session) => {
    var next: Size = 0, calm = lead_in
    while tasks.cancel_when_with(
      edit session,
      () => {
        _ = tasks.sleep(dial_time + calm)
        stop = play_until_stop(events, edit next)
        if stop is none { _ = tasks.sleep(lead_out) }
        stop
      },
      (edit lent) => with Clock = WatchedClock {}, Probes = WatchedProbes {} {
        lent.run(() => dial_for(dial_time))
      },
    ) is some(stop) {
      _ = tasks.sleep(stop.upset.time_away() - dial_time)
      calm = stop.time_after()
    }
  })
}

data Arrival { time: MonotonicTime, position: Size }

// A link is :pausing before a dial, and each time is when that state ends.
type LinkState = up(MonotonicTime) | pausing(MonotonicTime) | dialing(MonotonicTime)

// Works out when a session has to wake and what it sees, and tells that to the model.
type World {
  plan: Schedule,
  network: Network,
  model: Model,
  now: Reading,
  readings: Deque<Glance>,
  // A pause that's longer than this counts, if a probe is in flight.
  ignored_pause: Duration,
  link: LinkState = :up(MonotonicTime.distant_future()),
  outages: List<(MonotonicTime, MonotonicTime)> = [],
  // These are in order of time.
  arrivals: List<Arrival> = [],
  answer_count: Size = 0,
  deliveries: List<Moment> = [],
}

fn World.pass(edit self, time: Duration) {
  @now = Reading { wall: @now.wall + time, steady: @now.steady + time }
}

fn World.deliver(edit self) { @deliveries.grow_to(@model.delivered(), @now.wall) }

fn World.next_reading(self) -> MonotonicTime {
  duty = @now.steady + (@model.next_duty() - @now.steady).round_up(1ms)
  min(duty, @readings.first()?.time else duty)
}

fn World.end_dial(edit self) {
  is_down = @outages.any(((begins, ends)) => begins <= @now.steady < ends)
  breaks = @outages.map(outage => outage.0).filter(begins => begins > @now.steady).min()
  @link = if is_down {
    :pausing(@now.steady + @plan.redial_after)
  } else {
    :up(breaks else MonotonicTime.distant_future())
  }
}

fn World.close_link(edit self) {
  if @link is not :up(_) { return }
  @model.read_clock(@now)
  @model.drop_link()
  @arrivals.clear()
  @link = :pausing(@now.steady + @plan.redial_after)
}

// A session sees all that happened up to its stop, whether or not it has a link.
fn World.stop(edit self) {
  @close_link()
  @model.read_clock(@now)
}

// Gives the model the answers that have come, until it has had `limit` of them in all.
fn World.receive(edit self, limit: Int = Int.max_value()) {
  while @answer_count < limit and @arrivals.first() is some(next) and next.time <= @now.steady {
    @model.answer(@arrivals.remove(0).position, @now.steady)
    @answer_count += 1
  }
}

// Does all that's due by now.
fn World.wake(edit self) {
  now = @now.steady
  match @link {
    :up(breaks) => if breaks <= now { @close_link() }
    :pausing(ends) => if ends <= now { @link = :dialing(now + dial_time) }
    :dialing(ends) => if ends <= now { @end_dial() }
  }

  if @next_reading() <= now {
    @receive(limit: @readings.first()?.earlier_answers else 0)
    @model.read_clock(@now)
    if @model.send() is some(position) {
      if @link is :up(_) {
        for trip in @network.round_trips(u32(position % 256)) {
          @arrivals.push(Arrival { time: now + trip, position })
        }

        @arrivals.sort_with((a, b) => a.time < b.time)
      } else {
        @model.drop_link()
      }
    }

    while @readings.first() is some(glance) and glance.time <= now { @readings.pop_front() }
  }

  @receive()
  @deliver()
}

fn World.run(edit self, time: Duration) {
  end = @now.steady + time
  while @now.steady < end {
    @wake()
    (:up(link_changes) | :pausing(link_changes) | :dialing(link_changes)) = @link
    arrives = @arrivals.map(arrival => arrival.time).min() else end
    @pass(min(min(end, arrives), min(@next_reading(), link_changes)) - @now.steady)
  }
}

fn World.suffer(edit self, upset: Upset) {
  match upset {
    :jump(tens) => @now.wall += 10ms * tens
    :restart(tens) => {
      begins = @now.steady + break_after
      @outages.push((begins, begins + 10ms * tens - 9ms))
      if @link is :up(breaks) { @link = :up(min(breaks, begins)) }
    }
    :pause(_) => {
      if upset.time_away() > @ignored_pause { @model.pause(@now.steady) }
      @pass(upset.time_away())
    }
    :stop(_) => {
      @stop()
      @pass(upset.time_away())
      @end_dial()
      @model.resume(@now)
    }
  }
}

fn World.run_through(edit self, lead_in: Duration, events: [Event], lead_out: Duration) {
  @run(lead_in)
  for event in events {
    @suffer(event.upset)
    @run(event.time_after())
  }

  @run(lead_out)
  @stop()
  @deliveries.grow_to(@model.rows.size, @now.wall)
}

// The events begin after `calm_probes`, and the counter has 8 bits.
fn expect_as_modeled(network: Network, plan: Schedule, calm_probes: Int, events: [Event]) {
  lead_in = plan.probe_every * calm_probes + 3ms
  lead_out = plan.length * 2 + plan.timeout
  now = Reading { wall: Clock.now() + dial_time, steady: Clock.monotonic() + dial_time }
  intervals = with Probes = network { run_session_through(plan, lead_in, events, lead_out) }

  // A pause between these two lengths may go either way, so they give the fewest flags and the
  // most.
  worlds = [pause_limit(plan), plan.tolerance].map(ignored_pause => {
    readings = Deque.of(Readings.glances)
    var world = World { plan, network, model: Model.new(plan, now), now, readings, ignored_pause }
    world.run_through(lead_in, events, lead_out)
    world
  })

  (fewest, most) = (worlds[0].model.finish(), worlds[1].model.finish())
  expect intervals.size == fewest.size
  for number, closed in intervals {
    expected = if closed.flags == most[number].flags { most[number] } else { fewest[number] }
    expect_as_recorded(closed, expected, worlds[0].model.rows[number])
    expect stored_at(number) == worlds[0].deliveries[number]
  }

  probes = worlds[0].model.rows.flat_map(row => row.probes)
  summary = summary_of(intervals)
  expect summary.late == worlds[0].model.rows.sum(row => row.late)
  expect summary.jitter() == model.plain_jitter([probes])
  expect summary.bursts() == model.plain_bursts([probes])
  model.expect_percentiles(model.received(probes), percent => summary.percentile(percent))
}

test "whatever disturbs a session, the handler gets what the model says, and when" (
  fates: Fates,
  length: Tens,
  probe_every: Tens,
  timeout: Tens,
  redial_after: Tens,
  tolerance: Micros,
  offset: u8,
  events: Events,
) {
  plan = Schedule {
    length: 10ms * max(length, probe_every),
    probe_every: 10ms * min(length, probe_every),
    timeout: 10ms * timeout,
    counter: :bits8,
    tolerance: 1us * tolerance,
    redial_after: 10ms * redial_after - dial_time,
  }

  Clock.ms += 10 * Int(offset) - dial_time.ms()

  // The longer start has the counter wrap among the upsets.
  expect_as_modeled(repeating(fates), plan, each(3, 254), events)
}
