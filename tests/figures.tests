// An interval's percentiles, jitter and bursts.

import ../probing {
  Bursts, Delay, Flags, Interval, InvalidPercentile, Jitter, Peer, Percent, Schedule, fake_start,
}
import ./harness { Delivered, Inbox, is_near, measure, measure_with_gap, outline }
import ./networks { Network, measure_on, usual_except }

with probing, Inbox = Delivered {}

fn swinging(probe: u32) -> List<Duration> {
  [if probe % 2 == 0 { 20ms } else { 80ms }]
}

fn rerouted(probe: u32) -> List<Duration> {
  [if probe < 30 { 20ms } else { 80ms }]
}

fn falling(probe: u32) -> List<Duration> {
  [if probe < 600 { 600ms - 1ms * probe } else { 20ms }]
}

fn expect_half_fast_and_half_slow(minute: Interval) {
  expect "{minute}"
    == "2027-03-01T09:00:00.000Z sent=60 received=54 lost=6 min=20ms mean=50ms max=80ms"
  expect is_near(minute.percentile(50), 20ms) and minute.percentile(50.1) == 80ms
}

test "a path that swings has jitter, and scattered losses are bursts of one" {
  Peer.drops = [5, 10, 15, 20, 25, 30]
  minute = measure_on(Network { round_trips: swinging })[0]
  expect_half_fast_and_half_slow(minute)
  expect minute.jitter() == Jitter { pairs: 47, mean: 60ms, max: 60ms }
  expect minute.bursts() == Bursts { count: 6, longest: 1 }
}

test "a path that goes dark and comes back slower has one burst, and no jitter" {
  Peer.drops = [27, 28, 29, 30, 31, 32]
  minute = measure_on(Network { round_trips: rerouted })[0]
  expect_half_fast_and_half_slow(minute)
  expect minute.jitter() == Jitter { pairs: 52, mean: 0s, max: 0s }
  expect minute.bursts() == Bursts { count: 1, longest: 6 }
}

test "pairs go by the order sent, through duplicates, reordering and a wrapping counter" {
  Peer.copies = 2
  minute = measure_on(usual_except([(254, 300ms), (255, 1500ms)]), Schedule { counter: :bits8 })[4]
  expect outline([minute]) == ["4: 60/60"] and minute.bursts() == Bursts { count: 0, longest: 0 }
  expect minute.jitter() == Jitter { pairs: 59, mean: 50_169us, max: 1480ms }
  expect is_near(minute.percentile(95), 20ms) and is_near(minute.percentile(98), 300ms)
  expect minute.percentile(99) == 1500ms
}

test "percentiles run from 0.1 to 100" {
  minute = measure_on(Network { round_trips: falling }, Schedule { probe_every: 100ms })[0]
  expect outline([minute]) == ["0: 600/600"]
  expect minute.jitter() == Jitter { pairs: 599, mean: 1ms, max: 1ms }
  expect is_near(minute.percentile(0.1), 1ms) and is_near(minute.percentile(50), 300ms)
  expect is_near(minute.percentile(95), 570ms)
  for percent in [Percent.units(999), 100] { expect minute.percentile(percent) == 600ms }
  expect minute.percentile(0) fails InvalidPercentile {}
  expect minute.percentile(100.1) fails InvalidPercentile {}
}

test "a percentile of 0 is refused, with the reason" {
  minute = measure(1m)[0]
  _ = minute.percentile(0) catch e {
    expect "{e}" == "a percentile must be from 0.1 to 100"
    return
  }

  panic("the percentile was accepted")
}

// The stop skips the probes from 0:11 to 0:19.
test "skipped probes don't add to a burst, or break a burst or a pair" {
  (drops, pairs, longest) = each((List<Size>(), 50, 0), ([10, 11], 47, 2))
  Peer.drops = drops
  intervals = measure_with_gap(10_500ms, 10s, 100s)
  expect intervals[0].sent == 51 and intervals[0].jitter()?.pairs == pairs
  expect intervals[0].bursts() == Bursts { count: min(longest, 1), longest }
}

test "an interval that a program builds for itself has none of these figures" {
  (start, delay) = (fake_start, Delay { min: 20ms, mean: 20ms, max: 20ms })
  built = Interval {
    number: 0,
    start,
    end: start + 1m,
    sent: 3,
    received: 2,
    lost: 1,
    delay,
    flags: Flags {},
  }

  expect built.percentile(50) is none and built.jitter() is none and built.bursts().count == 0
}
