// Runs README.md's example of a summary for each quarter of an hour, on the fake peer.

import sim
import system { FakeStdout }
import tasks
import acme/probing { FakeLink, Peer }

with probing, Console = FakeStdout.new(), Quarters = Quarter {}

test "each quarter is printed as it ends, or once the clock has jumped out of it" {
  sim.set_max_delay(0ms)
  Peer.drops = [58, 59, 60]
  Clock.jump_after(20m + 30_500ms, 30m)
  runs.keeping(() => {
    var session = Session.new(Schedule {}, interval => Quarters.add(interval))
    tasks.limit_waits(30m + 500ms, () => {
      session.run(() => Probes<FakeLink>.dial("site-b.example", 7))
    })

    expect Console.out.utf8_lossy().count("\n") == 3
    session.finish()
  })

  Quarters.flush()
  expect Console.out.utf8_lossy().lines() == [
    "2027-03-01T09:00:00.000Z received=897/900 p99=20ms jitter=0s longest_burst=3 suspect=0/15",
    "2027-03-01T09:15:00.000Z received=331/331 p99=20ms jitter=0s longest_burst=0 suspect=1/6",
    "2027-03-01T09:50:00.000Z received=569/569 p99=20ms jitter=0s longest_burst=0 suspect=1/10",
    "2027-03-01T10:00:00.000Z received=1/1 p99=20ms longest_burst=0 suspect=1/1",
  ]
}
