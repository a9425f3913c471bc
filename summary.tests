import ./model
import ./stretch { Outcome }

// Builds an interval as a session would, from each probe's round trip.
fn interval_of(number: Size, probes: [Duration?], flags: Flags = Flags {}) -> Interval {
  var round_trips = RoundTrips.new(), stretch = Stretch.new()
  for probe in probes {
    if probe is some(delay) { round_trips.add(delay) }
    stretch.add(if probe is some(delay) { Outcome.received(delay) } else { :lost })
  }

  (start, received) = (Moment.epoch() + 1m * number, probes.count(probe => probe is not none))
  Interval {
    number,
    start,
    end: start + 1m,
    sent: probes.size,
    received,
    lost: probes.size - received,
    delay: round_trips.delay(),
    flags,
    round_trips,
    stretch,
  }
}

pub fn summary_of(intervals: [Interval]) -> Summary {
  var summary = Summary.new()
  for interval in intervals { summary.add(interval) }
  summary
}

test "an empty summary has nothing to report" {
  empty = Summary.new()
  expect (empty.intervals, empty.suspect_intervals, empty.flags) == (0, 0, Flags {})
  expect (empty.sent, empty.received, empty.lost, empty.late) == (0, 0, 0, 0)
  expect empty.start is none and empty.end is none
  expect empty.delay() is none and empty.percentile(50) is none and empty.jitter() is none
  expect empty.bursts() == Bursts { count: 0, longest: 0 }
  expect empty.percentile(0) fails InvalidPercentile {}
}

test "an interval with no probes is spanned, but doesn't bridge a hole" {
  (second, third, joins) = each((1, 2, 1), (2, 3, 0), (1, 3, 0))
  around = [(0, 1), (second, 0), (third, 1)]
  answered =
    summary_of(around.map(((number, sent)) => interval_of(number, List.filled(sent, some(20ms)))))
  expect (answered.jitter()?.pairs else 0) == joins
  dark = summary_of(
    around.map(((number, sent)) => interval_of(number, List<Duration?>.filled(sent, none)))
  )
  expect dark.bursts() == Bursts { count: 2 - joins, longest: 1 + joins }
}

test "the times are the first and the last interval's, even if the clock went back" {
  (first, last) = (interval_of(5, []), Interval { ..interval_of(0, []), number: 6 })
  summary = summary_of([first, last])
  expect summary.start == first.start and summary.end == last.end
}

// An interval's number is that of the last one added plus its `step`, but can't be below 0.
type NumberStep = Int where -1 <= it <= 2
type Probes = List<u16?> where it.size <= 5
data Offer { step: NumberStep, probes: Probes, late: u8, flags: Flags }
type Offers = List<Offer> where it.size <= 12

test "after each interval, a summary has the figures of a plain list of probes" (offers: Offers) {
  var summary = Summary.new(), added = List<Interval>(), runs = List<List<Duration?>>()
  for offer in offers {
    last = added.last()?.number else 1
    probes = offer.probes.map(probe => probe.map(micros => 7us * micros))
    number = max(last + offer.step, 0)
    interval = Interval { ..interval_of(number, probes, offer.flags), late: offer.late }
    if offer.step < 1 and not added.is_empty() {
      before = summary
      expect summary.add(interval) fails OutOfOrder { number: interval.number, last }
      expect summary == before
      continue
    }

    summary.add(interval)
    if offer.step > 1 or added.is_empty() { runs.push([]) }
    runs[runs.size - 1].extend(probes)
    added.push(interval)
    expect_plain(summary, added, runs)
  }
}

// How far a count has been changed.
type Slip = Int where -1 <= it <= 1

test "a summary has the figures of all that it counts, or else refuses and is unchanged" (
  probes: Probes,
  a: Slip,
  b: Slip,
) {
  own = interval_of(each(1, 2), probes.map(probe => probe.map(micros => 7us * micros)))
  empty = interval_of(own.number, [])
  (sent, received, lost) = each((a, b, a - b), (a, b, 0), (0, 0, a))

  // An interval that's built from fields has the figures of one with no probes.
  figures = each(own, empty)
  offered = Interval {
    ..figures,
    sent: max(own.sent + sent, 0),
    received: max(own.received + received, 0),
    lost: max(own.lost + lost, 0),
  }

  first = interval_of(0, [none])
  var summary = summary_of([first])
  summary.add(offered) catch _ {
    expect offered != own and offered != empty and summary == summary_of([first])
    return
  }

  expect summary == summary_of([first, figures])
}

fn expect_plain(summary: Summary, added: [Interval], runs: [List<Duration?>]) {
  expect summary.intervals == added.size
  expect summary.suspect_intervals == added.count(one => one.flags != Flags {})
  expect summary.flags == Flags {
    is_partial: added.any(one => one.flags.is_partial),
    was_restarted: added.any(one => one.flags.was_restarted),
    clock_jumped: added.any(one => one.flags.clock_jumped),
  }

  expect summary.start == added.first()?.start and summary.end == added.last()?.end
  (sent, delays) = (runs.sum(probes => probes.size), runs.flat_map(model.received))
  expect (summary.sent, summary.received, summary.lost) == (sent, delays.size, sent - delays.size)
  expect summary.late == added.sum(one => one.late)
  expect summary.delay() == model.plain_delay(delays)
  expect summary.jitter() == model.plain_jitter(runs)
  expect summary.bursts() == model.plain_bursts(runs)
  model.expect_percentiles(delays, percent => summary.percentile(percent))

  if runs is [probes] {
    whole = interval_of(0, probes)
    expect summary.round_trips == whole.round_trips and summary.stretch == whole.stretch
  }
}
