// Records a day-long interval at 100 probes a second, and a month of minutes for a summary. It
// tells a recorder the time, since a session would take that long. To see the memory that it needs,
// build it and run it under `time -v`.

import ../interval { Interval }
import ../recorder { Recorder }
import ../schedule { Schedule, ValidSchedule }
import ../span { Reading }
import ../summary { Summary }

// Of each thousand probes, the last three are lost, and the very last is answered late. The
// round trips of the others are spread over the whole timeout, and their answers overtake one
// another.
fn round_trip(probe: Int) -> Duration? {
  if probe % 1000 == 999 { return 2500ms }
  if probe % 1000 >= 997 { none } else { 1us * (probe * 1_234_567 % 2_000_000) }
}

data Answer { sequence: u32, arrives: Duration }

fn is_sooner(a: Answer, b: Answer) -> Bool { a.arrives < b.arrives }

// Hands over each interval that's ready by `time`.
fn record(schedule: ValidSchedule, time: Duration, handler: fn(Interval)) {
  began = Clock.monotonic()
  var recorder = Recorder.new(schedule, Reading { wall: Moment.epoch(), steady: began })
  var answers = Heap<Answer>(), now = 0s
  while now <= time {
    while answers.peek() is some(next) and next.arrives <= now {
      recorder.answer(next.sequence, began + next.arrives)
      _ = answers.pop(is_sooner)
    }

    recorder.tick(Reading { wall: Moment.epoch() + now, steady: began + now })
    if recorder.take_due_probe() is some(sequence) and round_trip(sequence) is some(delay) {
      answers.push(Answer { sequence, arrives: now + delay }, is_sooner)
    }

    while recorder.take_ready() is some(interval) { handler(interval) }
    now += min(schedule.probe_every, schedule.tolerance)
  }
}

fn summarize(schedule: ValidSchedule, time: Duration) -> Summary {
  var summary = Summary.new()
  record(schedule, time + 3s, interval => summary.add(interval) catch e { panic("{e}") })
  summary
}

fn check(summary: Summary, intervals: Int, probes: Int) {
  thousands = probes / 1000
  median = summary.percentile(50) else panic("nothing was received")
  Console.print("{summary.received}/{summary.sent} median={median} {summary.bursts()}")
  is_right = (summary.intervals, summary.suspect_intervals) == (intervals, 0)
    and (summary.sent, summary.lost) == (probes, thousands * 3)
    // The last late answer comes after the last interval is ready.
    and summary.late == thousands - 1
    and (summary.bursts().count, summary.bursts().longest) == (thousands, 3)
    and summary.jitter()?.pairs == thousands * 996
    and summary.jitter()?.max == 1_234_567us
    and 999ms <= median <= 1010ms
  if not is_right { panic("the figures are wrong") }
}

fn main() {
  check(summarize(Schedule { length: 24h, probe_every: 10ms }, 24h), 1, 8_640_000)
  check(summarize(Schedule {}, 24h * 30), 43_200, 2_592_000)
}
