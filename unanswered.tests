import clock

fn at(ms: Int) -> MonotonicTime { clock.any_tick(ms) }

// Sends a probe at each of the times, and puts each in an interval of its own.
fn sent_at(times_ms: [Int], timeout: Duration = 2s) -> Unanswered {
  var probes = Unanswered.new(:bits8, timeout)
  for interval, ms in times_ms { _ = probes.send(Probe { interval, sent_at: at(ms) }) }
  probes
}

fn Unanswered.answer_number(edit self, sequence: u32, now: MonotonicTime) -> Size? {
  @answer(@position_of(sequence), now)
}

test "an answer is late from just after the timeout until twice the timeout" {
  (delay, is_late) = each((2s, false), (2s + 1us, true), (4s, true), (4s + 1us, false))
  var probes = sent_at([0])
  if each(true, false) { probes.expire(at(0) + delay) }
  expect (probes.answer_number(0, at(0) + delay) == 0) == is_late
}

test "only a probe's first answer can be late" {
  var probes = sent_at([0, 0])
  expect probes.answer_number(0, at(20)) is none and probes.answer_number(1, at(2500)) == 1
  expect probes.answer_number(each(0, 1), at(3000)) is none
}

test "a number that no probe has had is ignored" {
  var probes = sent_at([0, 0])
  expect probes.answer_number(each(2, 255, 256, 257, u32.max_value()), at(3000)) is none
}

test "a restart forgets the probes in flight, but not those that had timed out" {
  var probes = sent_at([0, 1, 1000])
  for ms in [2001, 2500] { probes.abandon(at(ms)) }
  expect [0, 1, 2].map(sequence => probes.answer_number(u32(sequence), at(3500))) == [0, none, none]
}

// No valid schedule brings a number round this soon, but this type doesn't rely on that.
test "a number that has been used again is the newer probe's" {
  var probes = sent_at(List.filled_by(257, probe => max(probe * 10, 9)), timeout: 1279ms)
  for ms in [2561, 2562] { expect probes.answer_number(0, at(ms)) is none }
  expect probes.answer_number(1, at(2562)) == 1
}

test "no answer is late if the timeout never runs out" {
  var probes = sent_at([0], timeout: forever)
  expect probes.answer_number(0, MonotonicTime.distant_future()) is none
}

test "the counter may wrap many times, and only the probes of two timeouts are kept" {
  var probes = Unanswered.new(:bits8, 10ms)
  for ms in 0..1000 {
    probes.expire(at(ms))
    expect probes.send(Probe { interval: ms, sent_at: at(ms) }) == ms % 256
    expect probes.window.size <= 21
    if ms >= 20 and ms % 2 == 0 {
      expect probes.answer_number(u32((ms - 20) % 256), at(ms)) == ms - 20
    }
  }

  probes.expire(at(1020))
  expect probes.window.is_empty()
}
