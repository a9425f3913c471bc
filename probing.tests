// A session's basic behavior. tests/ has a file for each of its other rules, and
// tests/harness.tests has the helpers.

import sim
import ./sequence { Counter }
import ./tests/harness { Delivered, Inbox, measure, outline, run_for, store, stored, with_session }

with probing, Inbox = Delivered {}

test "a session reports each whole minute, after a partial one" {
  Clock.ms += 45_500
  intervals = measure(150_500ms)
  expect outline(intervals) == ["0: 15/15 partial", "1: 60/60", "2: 60/60", "3: 16/16 partial"]
  expect intervals[1].delay == Delay { min: 20ms, mean: 20ms, max: 20ms }
  expect Peer.dialed == ["site-b.example:862"]
}

test "losses are counted through duplicates and a wrapping counter" {
  Peer.drops = [0, 255, 256, 257]
  Peer.copies = 2
  intervals = measure(60_050ms, Schedule { probe_every: 100ms, counter: :bits8 })
  expect outline(intervals) == ["0: 596/600", "1: 1/1 partial"] and intervals[0].lost == 4
}

test "answers that come after the timeout are losses" {
  Peer.delay = 2001ms
  expect outline(measure(65_500ms))[0] == "0: 0/60"
}

// At 8 bits the counter comes round in 2.56s.
test "an answer that's a whole turn of the counter late passes for a newer probe's" {
  Peer.delay = 2580ms
  (counter, second) = each((Counter.bits8, "0: 500/500"), (Counter.bits16, "0: 0/500"))
  plan = Schedule { length: 5s, probe_every: 10ms, timeout: 1s, counter }
  expect outline(measure(12s, plan))[1] == second
}

test "an invalid schedule is refused" { expect measure(1m, Schedule { length: 0s }) fails :length }

test "a counter that's too narrow is refused, with the reason" {
  _ = measure(1m, Schedule { counter: :bits8, probe_every: 100ms, timeout: 13s }) catch e {
    expect "{e}" == "the counter must have one number more than are sent in two timeouts"
    return
  }

  panic("the schedule was accepted")
}

test "sessions that run side by side keep their probes apart" {
  sim.set_max_delay(0ms)
  simulate(only: [], () => tasks.each_index(3, site => {
    _ = with_session(
      Schedule { length: 6s, probe_every: 1s * (site + 1) },
      closed => if closed.number == 1 { store(closed) },
      (edit session) => run_for(edit session, 12_500ms),
    )
  }))

  expect outline(stored()).sorted() == ["0: 2/2", "0: 3/3", "0: 6/6"]
}
