// The round-trip times of any number of probes, in memory that doesn't grow with that number.

// The round-trip times of the probes that were answered. The mean is rounded down to a microsecond.
pub data Delay { min: Duration, mean: Duration, max: Duration }

// A share of the received probes, in hundredths, such as 99.9.
pub type Percent = Decimal(1)

pub data InvalidPercentile {}

pub InvalidPercentile is Shown {
  fn text(self) -> Text { "a percentile must be from 0.1 to 100" }
}

// How many round trips round up to `top`.
data Bucket { top: Duration, count: Size }

internal type RoundTrips {
  count: Size = 0,
  min: Duration = 0s,
  max: Duration = 0s,
  // A Duration would be clamped once the sum was large enough, and give too low a mean.
  total_micros: i128 = 0,
  // These are in order, and none is empty. There are at most 900 for each power of ten.
  buckets: List<Bucket> = [],
}

RoundTrips is Equal

internal fn RoundTrips.new() -> RoundTrips { RoundTrips {} }

// Rounds up to three significant digits, which adds less than 1%.
fn rounded_up(delay: Duration) -> Duration {
  var step = 1us
  while delay > step * 1000 { step *= 10 }
  delay.round_up(step)
}

internal fn RoundTrips.add(edit self, delay: Duration) {
  if @count == 0 or delay < @min { @min = delay }
  if @count == 0 or delay > @max { @max = delay }
  @count += 1
  @total_micros += delay.micros()
  add_bucket(edit @buckets, Bucket { top: rounded_up(delay), count: 1 })
}

internal fn RoundTrips.join(edit self, other: RoundTrips) {
  if other.count == 0 { return }
  if @count == 0 or other.min < @min { @min = other.min }
  if @count == 0 or other.max > @max { @max = other.max }
  @count += other.count
  @total_micros += other.total_micros
  for bucket in other.buckets { add_bucket(edit @buckets, bucket) }
}

fn add_bucket(edit buckets: List<Bucket>, added: Bucket) {
  at = buckets.partition_point(bucket => bucket.top < added.top)
  if at < buckets.size and buckets[at].top == added.top {
    buckets[at].count += added.count
  } else {
    buckets.insert(at, added)
  }
}

internal fn RoundTrips.delay(self) -> Delay? {
  if @count == 0 { return none }
  Delay { min: @min, mean: 1us * Int(@total_micros / @count), max: @max }
}

internal fn RoundTrips.percentile(self, percent: Percent) -> Duration? fails InvalidPercentile {
  if not 0.1 <= percent <= 100 { fail InvalidPercentile {} }

  var seen: i128 = 0
  for bucket in @buckets {
    seen += bucket.count
    if seen * 1000 >= i128(@count) * percent.units { return min(bucket.top, @max) }
  }

  none
}

// What follows is for claims, and isn't compiled.

// Whether these are the figures of `delays`.
internal spec fn RoundTrips.holds(self, delays: [Duration]) -> Bool {
  @count == delays.size
    and @total_micros == delays.sum(delay => delay.micros())
    and every delay in delays { @min <= delay <= @max }
    and (@count == 0 or (delays.has(@min) and delays.has(@max)))
}

// Whether `summary` has the least, mean and greatest of `delays`, or is none if there are none.
pub spec fn is_summary(summary: Delay?, delays: [Duration]) -> Bool {
  if summary is some(delay) {
    delays.has(delay.min)
      and delays.has(delay.max)
      and every one in delays { delay.min <= one <= delay.max }
      and delay.mean.micros() == delays.sum(one => one.micros()) / delays.size
  } else {
    delays.is_empty()
  }
}
