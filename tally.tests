import clock

fn at(ms: Int) -> MonotonicTime { clock.any_tick(ms) }

test "answers give the least, mean and greatest delay" {
  var tally = Tally.new(0, 2s)
  for ms in [0, 10, 20] { tally.send(at(ms)) }
  expect tally.delay() is none
  tally.answer(2, at(30))
  tally.answer(0, at(40))
  expect not tally.is_settled()
  tally.answer(1, at(50))
  expect tally.is_settled() and tally.next_timeout() is none
  expect tally.delay() == Delay { min: 10ms, mean: 30ms, max: 40ms }
}

test "the mean is right when the delays add up to more than a Duration holds" {
  years = 24h * 365 * 10_000
  var tally = Tally.new(0, years)
  for _ in 0..5 { tally.send(at(0)) }
  for probe in 0..5 { tally.answer(probe, at(0) + years) }
  expect tally.delay() == Delay { min: years, mean: years, max: years }
}

test "an answer counts up to its timeout, and not after" {
  var tally = Tally.new(0, 2s)
  for _ in 0..2 { tally.send(at(0)) }
  expect tally.next_timeout() == at(2000) + 1us
  tally.expire(at(2000))
  tally.answer(0, at(2000))
  tally.answer(1, at(2001))
  tally.expire(at(2001))
  expect (tally.sent, tally.received, tally.lost) == (2, 1, 1)
}

test "the next timeout is that of the oldest probe that's awaited" {
  var tally = Tally.new(0, 2s)
  for ms in [0, 10, 20] { tally.send(at(ms)) }
  expect tally.next_timeout() == at(2000) + 1us
  tally.answer(0, at(30))
  expect tally.next_timeout() == at(2010) + 1us
}

test "a duplicate changes neither the count nor the delay" {
  var tally = Tally.new(255, 2s)
  for _ in 0..2 { tally.send(at(0)) }
  for ms in [5, 900] { tally.answer(256, at(ms)) }
  tally.abandon()
  expect (tally.sent, tally.received, tally.lost) == (2, 1, 1)
  expect tally.delay() == Delay { min: 5ms, mean: 5ms, max: 5ms }
  expect tally.end_probe() == 257
}

test "an answer to another tally's probe changes nothing" {
  var tally = Tally.new(10, 2s)
  tally.send(at(0))
  tally.answer(each(-1, 0, 9, 11), at(5))
  expect tally.received == 0 and not tally.is_settled()
}

test "however long an interval is, only probes in flight are kept" {
  var tally = Tally.new(0, 10ms)
  for ms in 0..1000 {
    tally.expire(at(ms))
    tally.send(at(ms))
    expect tally.window.size <= 11
    if ms % 10 != 0 { tally.answer(ms, at(ms)) }
  }

  tally.expire(at(2000))
  expect (tally.sent, tally.received, tally.lost) == (1000, 900, 100)
}
