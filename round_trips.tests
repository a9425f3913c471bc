import ./model { expect_percentiles }

fn round_trips_of(delays: [Duration]) -> RoundTrips {
  var round_trips = RoundTrips.new()
  for delay in delays { round_trips.add(delay) }
  round_trips
}

test rounded_up {
  0us       => 0us
  999us     => 999us
  1000us    => 1000us
  1001us    => 1010us
  9991us    => 10ms
  20ms      => 20ms
  20_001us  => 20_100us
  100_001us => 101ms
}

test "a percentile is rounded up, but not past the greatest delay" {
  round_trips = round_trips_of([30_001us, 10_001us, 20_001us, 10_001us])
  expect round_trips.percentile(each(0.1, 50)) == 10_100us
  expect round_trips.percentile(each(50.1, 75)) == 20_100us
  expect round_trips.percentile(each(75.1, 100)) == 30_001us
}

test "there's no percentile if nothing was received" {
  expect RoundTrips.new().percentile(each(0.1, 100)) is none
}

test "a percentile that's out of range is refused, whatever was received" {
  round_trips = round_trips_of([20ms][..each(0, 1)])
  expect round_trips.percentile(each(-50, 0, 100.1)) fails InvalidPercentile {}
}

type Elapsed = Duration where it >= 0s

test "every percentile is within 1% of the true one" (delays: List<Elapsed>) {
  plain = delays.map(delay => delay + 0s)
  round_trips = round_trips_of(plain)
  expect_percentiles(plain, percent => round_trips.percentile(percent))
}

test "the default timeout has room for only so many buckets" {
  var round_trips = RoundTrips.new()
  for micros in 0..=2_000_000 { round_trips.add(1us * micros) }
  expect round_trips.buckets.size == 3801
}
