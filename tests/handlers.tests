// Each interval reaches the handler once and in order, however slow that is.

import sim
import tasks
import ../probing { Schedule }
import ./harness { Delivered, Inbox, dial, measure, outline, store_after, stored, with_session }

with probing, Inbox = Delivered {}

// The second call of the handler is under way at the stop, and has 1.5s to go.
test "a slow handler gets every interval in order, and holds up no probe" {
  expect outline(measure(240_500ms, handling: 91s))
    == ["0: 60/60", "1: 60/60", "2: 60/60", "3: 60/60", "4: 1/1 partial"]
}

// Here it has minutes to go. The runtime gives a package only 5s after a cancel.
test "a handler that outlasts a stop is interrupted, and isn't given its interval again" {
  expect measure(240_500ms, handling: 178s).map(closed => closed.number) == [0, 2, 3, 4]
}

// Each site's task is canceled while its handler is at work, and then calls `finish`.
test "a handler that asks for its own time outlasts a stop, even in a canceled task" {
  sim.set_max_delay(0ms)
  tasks.limit_waits(61s, () => tasks.each_index(2, _ => {
    _ = with_session(
      Schedule {},
      closed => tasks.uncanceled(30s, () => store_after(20s, closed)),
      (edit session) => session.run(dial),
    )
  }))

  expect stored().map(closed => closed.number) == [0, 0, 1, 1]
}
