// What the figures of a list of delays are. None of this is compiled.

part of round_trips

// Whether these are the figures of `delays`.
internal spec fn RoundTrips.holds(self, delays: [Duration]) -> Bool {
  opaque

  @count == delays.size
    and @total_micros == delays.sum(delay => delay.micros())
    and every delay in delays { @min <= delay <= @max }
    and (@count == 0 or (delays.has(@min) and delays.has(@max)))
    and every limit: Duration {
      count_up_to(@buckets, limit) == delays.count(delay => rounded_up(delay) <= limit)
    }
}

// Whether the buckets are in order, and none is empty.
spec fn is_tidy(buckets: [Bucket]) -> Bool {
  opaque

  every second in 0..buckets.size {
    buckets[second].count > 0
      and every first in 0..second { buckets[first].top < buckets[second].top }
  }
}

spec fn count_up_to(buckets: [Bucket], limit: Duration) -> Int {
  buckets.sum(bucket => if bucket.top <= limit { bucket.count } else { 0 })
}

spec fn one_percent_above(delay: Duration) -> Duration { delay + max(delay, 0s) / 100 }

// Whether at least `percent` of `delays` don't exceed `limit`. The true value of a percentile is
// the least such limit.
spec fn covers(limit: Duration, delays: [Duration], percent: Percent) -> Bool {
  delays.count(delay => delay <= limit) * 1000 >= delays.size * percent.units
}

// Whether `answer` is from the true value to 1% above it, and isn't above the greatest delay.
internal spec fn is_percentile(answer: Duration?, delays: [Duration], percent: Percent) -> Bool {
  if answer is some(value) {
    covers(value, delays, percent)
      and every limit: Duration {
        if covers(limit, delays, percent) { value <= one_percent_above(limit) }
      }
      and any delay in delays { value <= delay }
  } else {
    delays.is_empty()
  }
}

// Whether `answer` is the true percentile of the rounded delays, or the greatest delay if that's
// less. Only one answer is, whatever order the delays came in.
internal spec fn is_rounded_percentile(
  answer: Duration?,
  delays: [Duration],
  percent: Percent,
) -> Bool {
  if answer is some(value) {
    not delays.is_empty() and every limit: Duration {
      (value <= limit)
        == (delays.count(delay => rounded_up(delay) <= limit) * 1000 >= delays.size * percent.units
          or every delay in delays { delay <= limit })
    }
  } else {
    delays.is_empty()
  }
}

proof fn rounding_is_close(answer: Duration?, delays: [Duration], percent: Percent) {
  require 0.1 <= percent <= 100, is_rounded_percentile(answer, delays, percent)
  claim is_percentile(answer, delays, percent)

  // No delay is rounded down, so the answer isn't below the true value.
  prove every limit: Duration {
    delays.count(delay => rounded_up(delay) <= limit) <= delays.count(delay => delay <= limit)
  }

  // None is rounded up by more than 1%, so the answer isn't either.
  prove every limit: Duration {
    delays.count(delay => delay <= limit)
      <= delays.count(delay => rounded_up(delay) <= one_percent_above(limit))
  }

  if answer is some(value) {
    prove not every delay in delays { delay < value } or value - 1us == value
  }
}

// Whether `answer` has the least, mean and greatest of `delays`, or is none if there are none.
pub spec fn is_delay(answer: Delay?, delays: [Duration]) -> Bool {
  if answer is some(delay) {
    delays.has(delay.min)
      and delays.has(delay.max)
      and every one in delays { delay.min <= one <= delay.max }
      and delay.mean.micros() == delays.sum(one => one.micros()) / delays.size
  } else {
    delays.is_empty()
  }
}

internal proof fn has_one_percentile(
  a: RoundTrips,
  b: RoundTrips,
  delays: [Duration],
  percent: Percent,
) {
  require a.holds(delays), b.holds(delays)
  claim if 0.1 <= percent <= 100 { a.percentile(percent) == b.percentile(percent) }
}
