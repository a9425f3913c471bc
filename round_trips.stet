// The round-trip times of any number of probes, in memory that doesn't grow with that number.

part round_trips_terms

// The round-trip times of the probes that were answered. The mean is rounded down to a microsecond.
pub data Delay { min: Duration, mean: Duration, max: Duration }

// A percentage in tenths, such as 99.9.
pub type Percent = Decimal(1)

pub data InvalidPercentile {}

pub InvalidPercentile is Shown {
  fn text(self) -> Text { "a percentile must be from 0.1 to 100" }
}

// How many round trips round up to `top`.
data Bucket { top: Duration, count: Size }

internal type RoundTrips {
  pub readonly count: Size = 0,
  min: Duration = 0s,
  max: Duration = 0s,
  // A Duration would be clamped once the sum was large enough, and give too low a mean.
  total_micros: i128 = 0,
  // There are at most 900 for each power of ten.
  buckets: List<Bucket> = [],
}
  claim is_tidy(@buckets)
  claim -@count * (1 << 60) <= @total_micros <= @count * (1 << 60)

RoundTrips is Equal

internal fn RoundTrips.new() -> RoundTrips {
  claim result.holds([])

  RoundTrips {}
}

// Rounds up to three significant digits, which adds less than 1%.
fn rounded_up(delay: Duration) -> Duration {
  claim never panics
  claim terminates
  claim delay <= result <= one_percent_above(delay)

  var step = 1us
  while delay > step * 1000 {
    // A step is under 1% of the delay, unless it's too fine to round anything.
    invariant step == 1us or (step > 1us and step.micros() * 100 < delay.micros())
    decreases delay.micros() - step.micros()

    step *= 10
  }

  delay.round_up(step)
}

internal fn RoundTrips.add(edit self, delay: Duration) {
  claim every delays: [Duration] {
    if (old self).holds(delays) { @holds(delays + [delay]) }
  }

  if @count == 0 or delay < @min { @min = delay }
  if @count == 0 or delay > @max { @max = delay }
  @count += 1
  @total_micros += delay.micros()
  add_bucket(edit @buckets, Bucket { top: rounded_up(delay), count: 1 })
}

internal fn RoundTrips.join(edit self, other: RoundTrips) {
  claim every a: [Duration] {
    every b: [Duration] {
      if (old self).holds(a) and other.holds(b) { @holds(a + b) }
    }
  }

  if other.count == 0 { return }
  if @count == 0 or other.min < @min { @min = other.min }
  if @count == 0 or other.max > @max { @max = other.max }
  @count += other.count
  @total_micros += other.total_micros
  add_buckets(edit @buckets, other.buckets)
}

fn add_buckets(edit buckets: List<Bucket>, added: [Bucket]) {
  claim if is_tidy(old buckets) and is_tidy(added) { is_tidy(buckets) }
  claim every limit: Duration {
    count_up_to(buckets, limit) == count_up_to(old buckets, limit) + count_up_to(added, limit)
  }

  for bucket in added { add_bucket(edit buckets, bucket) }
}

fn add_bucket(edit buckets: List<Bucket>, added: Bucket) {
  claim if is_tidy(old buckets) and added.count > 0 { is_tidy(buckets) }
  claim every limit: Duration {
    count_up_to(buckets, limit)
      == count_up_to(old buckets, limit) + if added.top <= limit { added.count } else { 0 }
  }

  at = buckets.partition_point(bucket => bucket.top < added.top)
  if at < buckets.size and buckets[at].top == added.top {
    buckets[at].count += added.count
  } else {
    buckets.insert(at, added)
  }
}

internal fn RoundTrips.delay(self) -> Delay? {
  claim never panics
  claim every delays: [Duration] {
    if @holds(delays) { is_delay(result, delays) }
  }

  if @count == 0 { return none }
  Delay { min: @min, mean: 1us * Int(@total_micros / @count), max: @max }
}

internal fn RoundTrips.percentile(self, percent: Percent) -> Duration? fails InvalidPercentile {
  claim fails == (percent < 0.1 or percent > 100)
  claim every delays: [Duration] {
    if succeeds and @holds(delays) {
      is_rounded_percentile(result, delays, percent) and is_percentile(result, delays, percent)
    }
  } by {
    if succeeds and @holds(delays) {
      spec longest = 1us * (1 << 60)
      prove delays.count(delay => rounded_up(delay) <= longest) == delays.size
      rounding_is_close(result, delays, percent)
    }
  }

  if not 0.1 <= percent <= 100 { fail InvalidPercentile {} }
  if @count == 0 { return none }
  rank = Int((i128(@count) * percent.units + 999) / 1000)
  min(try top_at_rank(@buckets, rank), @max)
}

// Returns the least `top` that at least `rank` of the round trips don't exceed.
fn top_at_rank(buckets: [Bucket], rank: Int) -> Duration? {
  claim every limit: Duration {
    if rank > 0 and is_tidy(buckets) {
      (result is some(top) and top <= limit) == (count_up_to(buckets, limit) >= rank)
    }
  }

  var seen = 0
  for at, bucket in buckets {
    invariant seen == buckets[..at].sum(passed => passed.count) and (rank <= 0 or seen < rank)

    seen += bucket.count
    if seen >= rank { return bucket.top }
  }

  none
}
