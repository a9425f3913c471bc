// Jitter and bursts, which depend on the order in which probes were sent.

part stretch_terms

// A pair is two probes that were sent one straight after the other, and were both received. Its
// jitter is the difference between their round trips. The mean is rounded down to a microsecond.
pub data Jitter { pairs: Size, mean: Duration, max: Duration }

// A burst is an unbroken run of lost probes. `longest` is in probes.
pub data Bursts { count: Size, longest: Size }

// What became of a probe. A :hole stands for any that were left out, and nothing joins across it.
internal type Outcome = received(Duration) | lost | hole

// The figures of some outcomes in a row, with enough about its two ends to join it to another.
internal type Stretch {
  pub readonly size: Size = 0,
  first: Outcome = :hole,
  last: Outcome = :hole,
  // How many losses it begins with, and how many it ends with.
  leading: Size = 0,
  trailing: Size = 0,
  pairs: Size = 0,
  max_jitter: Duration = 0s,
  total_jitter_micros: i128 = 0,
  burst_count: Size = 0,
  longest_burst: Size = 0,
}
  // So that nothing overflows before the size does.
  claim @leading <= @size and @trailing <= @size and @longest_burst <= @size
  claim Int(@trailing > 0) <= @burst_count <= @size
  claim @pairs < @size or (@pairs == 0 and @first is :hole and @last is :hole)
  claim @max_jitter >= 0s and 0 <= @total_jitter_micros <= @pairs * (1 << 60)

Stretch is Equal

internal fn Stretch.new() -> Stretch {
  claim result.describes([])

  Stretch {}
}

internal fn Stretch.add(edit self, outcome: Outcome) {
  claim every earlier: [Outcome] {
    if (old self).describes(earlier) { @describes(earlier + [outcome]) }
  }

  @join(Stretch.of(outcome))
}

fn Stretch.of(outcome: Outcome) -> Stretch {
  claim result.describes([outcome])

  losses = Int(outcome is :lost)
  Stretch {
    size: 1,
    first: outcome,
    last: outcome,
    leading: losses,
    trailing: losses,
    burst_count: losses,
    longest_burst: losses,
  }
}

// Adds the outcomes that came straight after these.
internal fn Stretch.join(edit self, next: Stretch) {
  claim every a: [Outcome] {
    every b: [Outcome] {
      if (old self).describes(a) and next.describes(b) { @describes(a + b) }
    }
  } by {
    spec between = pair(a.last() else :hole, b.first() else :hole)
    bursts_join(a, b)
    jitters_join(a, b)
    greatest_joins(jitters(a), between)
    greatest_joins(jitters(a) + between, jitters(b))
  }

  if next.size == 0 { return }

  @pairs += next.pairs
  @max_jitter = max(@max_jitter, next.max_jitter)
  @total_jitter_micros += next.total_jitter_micros
  if @last is :received(earlier) and next.first is :received(later) {
    jitter = (later - earlier).abs()
    @pairs += 1
    @max_jitter = max(@max_jitter, jitter)
    @total_jitter_micros += jitter.micros()
  }

  // A burst that spans the join has been counted on both sides of it.
  @burst_count += next.burst_count - Int(@trailing > 0 and next.leading > 0)
  @longest_burst = max(max(@longest_burst, next.longest_burst), @trailing + next.leading)

  if @size == 0 { @first = next.first }
  @last = next.last
  if @leading == @size { @leading += next.leading }
  @trailing = if next.trailing == next.size { @trailing + next.size } else { next.trailing }
  @size += next.size
}

internal fn Stretch.jitter(self) -> Jitter? {
  claim every outcomes: [Outcome] {
    if @describes(outcomes) { is_jitter(result, jitters(outcomes)) }
  } by {
    greatest_is_a_pair(outcomes)
  }

  if @pairs == 0 { return none }
  Jitter { pairs: @pairs, mean: 1us * Int(@total_jitter_micros / @pairs), max: @max_jitter }
}

internal fn Stretch.bursts(self) -> Bursts {
  claim every outcomes: [Outcome] {
    if @describes(outcomes) { is_bursts(result, outcomes) }
  } by {
    longest_is_an_outage(outcomes)
  }

  Bursts { count: @burst_count, longest: @longest_burst }
}
