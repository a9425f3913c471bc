// Checks that a recorder's work doesn't grow with the number of intervals that are waiting. It
// records the same probes with room for 10 to wait and for 10,000, on each kind of path, and
// compares the processor time.

import unix { Process }
import ../recorder { Recorder }
import ../schedule { Schedule, ValidSchedule }
import ../span { Reading }

const probes = 30_000

// A large backlog takes more memory, which costs something. Going through it costs far more.
const allowed_ratio = 10

type Route = one_drop | scattered_drops | silent | slow | late | copies | flapping

// After how many probes the answer to this one comes, if it does. `timeout` is in probes too.
fn Route.lag(self, probe: Int, timeout: Int) -> Int? {
  match self {
    :one_drop | :copies | :flapping => if probe % (timeout * 2) == 1 { none } else { 0 }
    :scattered_drops => if probe % 3 == 0 { none } else { 0 }
    :silent => none
    :slow => timeout / 2
    :late => timeout * 3 / 2
  }
}

// Makes each call that a session would, and wakes `behind` after each probe and boundary.
fn record(route: Route, timeout: Int, behind: Duration) {
  schedule: ValidSchedule = Schedule {
    length: 1ms,
    probe_every: 1ms,
    timeout: 1ms * timeout,
    tolerance: 100us,
  }

  began = Clock.monotonic()
  var recorder = Recorder.new(schedule, Reading { wall: Moment.epoch(), steady: began })
  var answers = Deque<(u32, Int)>(), delivered = 0
  for probe in 0..probes {
    time = 1ms * probe + behind
    now = began + time
    if recorder.next_sleep(now) > 1ms or recorder.next_check() < began { panic("it overslept") }
    recorder.tick(Reading { wall: Moment.epoch() + time, steady: now })
    sequence = recorder.take_due_probe() else panic("a probe is due")
    if route.lag(probe, timeout) is some(lag) { answers.push_back((sequence, probe + lag)) }
    while answers.first() is some((answered, due)) and due <= probe {
      recorder.answer(answered, now)
      if route is :copies { recorder.answer(answered / 2, now) }
      answers.pop_front()
    }

    if route is :flapping and probe % timeout == timeout - 1 { recorder.drop_link() }
    while recorder.take_ready() is not none { delivered += 1 }
  }

  if delivered + recorder.finish().size != probes { panic("an interval is missing") }
}

// The least of three tries, in microseconds, since a busy machine can only add to it.
fn cost(route: Route, timeout: Int, behind: Duration) -> Int {
  var least = Int.max_value()
  for _ in 0..3 {
    before = Process.read_clock(:thread)
    record(route, timeout, behind)
    least = min(least, (Process.read_clock(:thread) - before) / 1000)
  }

  least
}

fn main() {
  for route in Route.all {
    // The second makes every tick a holdup.
    for behind in [0s, 500us] {
      (few, many) = (cost(route, 10, behind), cost(route, 10_000, behind))
      Console.print("{route.name}, {behind} behind: {few} us with few waiting, {many} us with many")
      if many > few * allowed_ratio { panic("waiting intervals slow the recorder") }
    }
  }
}
