// How long a run waits for its first dial, and what it records meanwhile.

import ../probing { Peer, Schedule }
import ../summary { summary_of }
import ./harness {
  Delivered, Inbox, Tenths, dial_for, measure, outline, run_for, store, store_after, stored,
  with_session,
}

with probing, Inbox = Delivered {}

test "a session that's stopped before it has dialed reports nothing" {
  expect measure(0s).is_empty()
}

test "an outage is reported even if each run is shorter than its dial" {
  intervals = with_session(Schedule {}, store, (edit session) => {
    for _ in 0..15 {
      run_for(edit session, 8s, () => dial_for(10s, connects: false))
    }
  })

  expect outline(intervals)
    == ["0: 0/44 partial restarted", "1: 0/46 partial restarted", "2: 0/0 partial"]
  expect intervals.map(closed => closed.lost) == [44, 46, 0]
}

test "a run waits 2 s for its first dial, and uses the link if that comes later" {
  (time, first) = each((3500ms, "0: 56/58 partial restarted"), (1500ms, "0: 59/59 partial"))
  intervals = with_session(Schedule {}, store, (edit session) => {
    run_for(edit session, 130s, () => dial_for(time))
  })

  expect outline(intervals)[..2] == [first, "1: 60/60"] and Peer.dialed.size == 1
}

// The handler has the first interval from 4 s to 14 s, and the dial connects at 5.5 s.
test "a first dial that ends while the handler is at work disturbs neither it nor the probes" {
  intervals = with_session(
    Schedule { length: 4s },
    closed => if closed.number == 0 { store_after(10s, closed) } else { store(closed) },
    (edit session) => run_for(edit session, 15_500ms, () => dial_for(5500ms)),
  )

  expect outline(intervals)
    == ["0: 0/2 partial restarted", "0: 2/4 restarted", "0: 4/4", "0: 4/4 partial"]
}

test "a later run sees a jump during its first dial only if it lasts long enough to measure" {
  (time, only) =
    each((1500ms, "0: 31/31 partial"), (4200ms, "0: 31/34 partial restarted clock-jumped"))
  intervals = with_session(Schedule {}, store, (edit session) => {
    run_for(edit session, 30_500ms)
    Clock.jump_after(500ms, 5s)
    run_for(edit session, time, () => dial_for(10s, connects: false))
  })

  expect outline(intervals) == [only]
}

// The dial ends just as the wait for it does, and the stop may come then too.
test "a run starts to measure once, whichever of its tasks wakes first" {
  time = each(2s, 4500ms)
  simulate(only: [], () => _ = with_session(Schedule {}, store, (edit session) => {
    run_for(edit session, time, () => dial_for(2s))
  }))

  summary = summary_of(stored())
  expect if time > 2s { summary.sent == 3 and summary.received >= 2 } else { summary.sent <= 1 }
}

// How long a run lasts, and how long each of its dials takes, in tenths of a second.
data Attempt { length: Tenths, dialing: Tenths, connects: Bool }
type Attempts = List<Attempt> where it.size <= 4

test "whatever its dials do, a run counts each probe that falls due after its first 2 s" (
  attempts: Attempts,
) {
  Peer.delay = 0s
  var due: Moment? = none, sent = 0, received = 0
  intervals = with_session(Schedule { length: 2s }, store, (edit session) => {
    for at, attempt in attempts {
      // The odd milliseconds keep a stop, the end of a dial and a probe from tying.
      length = 200ms * attempt.length + 1ms
      dialing = 100ms * attempt.dialing + 10ms * at - 50ms
      (began, delivered) = (Clock.now(), stored().size)
      run_for(edit session, length, () => dial_for(dialing, attempt.connects))

      var now = began + min(dialing, 2s)
      if now > began + length { expect stored().size == delivered }
      while max(now, due else now) < began + length {
        next = due else now
        now = max(now, next)
        sent += 1
        received += Int(attempt.connects and now >= began + dialing)
        due = next + (now - next).round_down(1s) + 1s
      }
    }
  })

  summary = summary_of(intervals)
  expect (summary.sent, summary.received) == (sent, received)
  expect (summary.intervals == 0) == (sent == 0)
  for closed in intervals { expect closed.flags.was_restarted or closed.lost == 0 }
}
