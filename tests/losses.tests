// Loss alone flags no interval, and keeps none from the handler for longer than a timeout.

import sim
import ../probing { Flags, Peer, Schedule, fake_start }
import ./harness {
  Delivered, Inbox, Micros, came_at, measure, outline, run_for, store, stored, with_session,
}
import ./networks { Fates, Network, Tens, lose_a_probe_on_a_slow_path, measure_on, repeating }

with probing, Inbox = Delivered {}

test "a loss near a boundary flags nothing, and the last answer delivers its interval" {
  lose_a_probe_on_a_slow_path()
  Peer.copies = each(1, 2)
  intervals = measure(5m)
  expect outline(intervals)[..2] == ["0: 59/60", "1: 60/60"]
  expect intervals[0].lost == 1 and came_at(0, 60_500ms)
}

test "an interval is delivered when a probe before its last one times out" {
  Clock.ms += 950
  Peer.delay = 80ms
  Peer.drops = [118]
  expect outline(measure(5m - 950ms, Schedule { timeout: 1500ms }))[..3]
    == ["0: 60/60 partial", "1: 59/60", "2: 60/60"]
  expect came_at(1, 120_450ms)
}

test "a timeout between a boundary and the last answer flags nothing" {
  Clock.ms += 200
  Peer.delay = 150ms
  Peer.drops = [473]
  expect outline(measure(5m - 200ms, Schedule { probe_every: 250ms, timeout: 1600ms }))[1..3]
    == ["1: 239/240", "2: 240/240"]
  expect came_at(1, 120_100ms)
}

test "a loss flags nothing when the tolerance is finer than the timers" {
  Peer.drops = [59]
  expect outline(measure(3m, Schedule { tolerance: 500us }))[..2] == ["0: 59/60", "1: 60/60"]
}

test "a loss near a boundary adds no flag to a jump's" {
  lose_a_probe_on_a_slow_path()
  Clock.jump_after(90_500ms, 5s)
  expect outline(measure(5m - 5s))[..2] == ["0: 59/60", "1: 55/55 clock-jumped"]
}

test "a loss near a boundary adds no flag to a restart's" {
  lose_a_probe_on_a_slow_path()
  Peer.restart_after(60_800ms)
  expect outline(measure(5m))[..2] == ["0: 59/60", "1: 58/60 restarted"]
}

// The intervals queue up behind the lost probe's, and are all ready at once when it times out.
test "a loss flags nothing, however many intervals the handler then has to catch up on" {
  timeout = each(100ms, 1s, 10s)
  Peer.drops = [3]
  _ = with_session(
    Schedule { length: 50ms, probe_every: 50ms, timeout },
    closed => {
      sim.block_core(2ms)
      store(closed)
    },
    (edit session) => {
      run_for(edit session, timeout + 2030ms)
      expect stored().size == (timeout + 2s) / 50ms
      expect stored().count(closed => closed.is_suspect()) == 0
    },
  )
}

// Works out from the network alone what the handler should get, and when.
fn expect_undisturbed(network: Network, plan: Schedule) {
  began = Clock.now()
  first_start = began - 1ms * (began.ms() % plan.length.ms())
  time = plan.length * 6 + plan.timeout + 5ms
  intervals = measure_on(network, plan, time)

  var probe = 0, due = began
  for number in 0..6 {
    end = first_start + plan.length * (number + 1)
    due = max(due, end)
    var delays = List<Duration>(), lost = 0
    while began + plan.probe_every * probe < end {
      delay = network.round_trips(u32(probe)).filter(trip => trip <= plan.timeout).min()
      if delay is some(answered) { delays.push(answered) } else { lost += 1 }
      due = max(due, began + plan.probe_every * probe + (delay else plan.timeout))
      probe += 1
    }

    closed = intervals[number]
    expect closed.flags == Flags { is_partial: number == 0 and began != first_start }
    expect came_at(number, due - fake_start)
    expect (closed.end, closed.received, closed.lost) == (end, delays.size, lost)
    expect closed.delay?.min == delays.min() and closed.delay?.max == delays.max()
  }

  // Wherever they count, the late answers that came before the stop are all there, and once each.
  var late = 0
  for sent in 0..=time / plan.probe_every {
    first = network.round_trips(u32(sent)).min() else continue
    if plan.timeout < first <= plan.timeout * 2 and plan.probe_every * sent + first < time {
      late += 1
    }
  }

  expect intervals.sum(closed => closed.late) == late
}

test "no network flags an interval or keeps it from the handler" (
  fates: Fates,
  length: Tens,
  probe_every: Tens,
  timeout: Tens,
  tolerance: Micros,
  offset: u8,
) {
  plan = Schedule {
    length: 10ms * max(length, probe_every),
    probe_every: 10ms * min(length, probe_every),
    timeout: 10ms * timeout,
    tolerance: 1us * tolerance,
  }

  Clock.ms += 10 * Int(offset)
  expect_undisturbed(repeating(fates), plan)
}

test "no flag comes of losing every other probe, with a timeout as long as an interval" {
  plan = Schedule { length: 80ms, probe_every: 70ms, timeout: 80ms, tolerance: 1ms }
  expect_undisturbed(repeating([[], [1]]), plan)
}

test "no flag comes of losing every probe, with the least tolerance" {
  plan = Schedule { length: 10ms, probe_every: 10ms, timeout: 10ms, tolerance: 1us }
  expect_undisturbed(repeating([[]]), plan)
}
