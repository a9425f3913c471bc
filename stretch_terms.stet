// What jitter and bursts mean, for a list of outcomes in the order sent. None of this is compiled.

part of stretch

// The jitter of a pair, or nothing if these two aren't one.
spec fn pair(earlier: Outcome, later: Outcome) -> [Duration] {
  if earlier is :received(a) and later is :received(b) { [max(a, b) - min(a, b)] } else { [] }
}

// The jitter of each pair.
internal spec fn jitters(outcomes: [Outcome]) -> [Duration] {
  last = outcomes.size - 1
  if last < 1 {
    []
  } else {
    jitters(outcomes[..last]) + pair(outcomes[last - 1], outcomes[last])
  }
}

// Whether `jitter` has the number, the mean and the greatest of `pairs`, or is none if there's
// none.
internal spec fn is_jitter(jitter: Jitter?, pairs: [Duration]) -> Bool {
  if jitter is some(figures) {
    figures.pairs == pairs.size
      and pairs.has(figures.max)
      and every one in pairs { one <= figures.max }
      and figures.mean.micros() == pairs.sum(one => one.micros()) / pairs.size
  } else {
    pairs.is_empty()
  }
}

internal spec fn is_bursts(bursts: Bursts, outcomes: [Outcome]) -> Bool {
  bursts.count == burst_count(outcomes) and is_longest_outage(bursts.longest, outcomes)
}

// Whether some run of losses has this length, and none is longer.
spec fn is_longest_outage(length: Int, outcomes: [Outcome]) -> Bool {
  any to in 0..=outcomes.size { is_outage(outcomes, to - length, to) }
    and every from in 0..=outcomes.size {
      every to in from..=outcomes.size {
        if is_outage(outcomes, from, to) { to - from <= length }
      }
    }
}

spec fn is_outage(outcomes: [Outcome], from: Int, to: Int) -> Bool {
  0 <= from <= to <= outcomes.size and every at in from..to { outcomes[at] is :lost }
}

// Each burst begins with a loss that doesn't follow another.
spec fn burst_count(outcomes: [Outcome]) -> Int {
  last = outcomes.size - 1
  if last < 0 { return 0 }
  begins = outcomes[last] is :lost and (last == 0 or outcomes[last - 1] is not :lost)
  burst_count(outcomes[..last]) + Int(begins)
}

spec fn longest_burst(outcomes: [Outcome]) -> Int {
  claim result >= trailing(outcomes)

  last = outcomes.size - 1
  if last < 0 { 0 } else { max(longest_burst(outcomes[..last]), trailing(outcomes)) }
}

spec fn trailing(outcomes: [Outcome]) -> Int {
  claim 0 <= result <= outcomes.size

  last = outcomes.size - 1
  if last >= 0 and outcomes[last] is :lost { trailing(outcomes[..last]) + 1 } else { 0 }
}

spec fn leading(outcomes: [Outcome]) -> Int {
  claim 0 <= result <= outcomes.size

  last = outcomes.size - 1
  if last < 0 { return 0 }
  if trailing(outcomes) == outcomes.size { outcomes.size } else { leading(outcomes[..last]) }
}

spec fn greatest(pairs: [Duration]) -> Duration {
  claim result >= 0s

  last = pairs.size - 1
  if last < 0 { 0s } else { max(greatest(pairs[..last]), pairs[last]) }
}

// Whether these are the figures of `outcomes`.
internal spec fn Stretch.describes(self, outcomes: [Outcome]) -> Bool {
  opaque

  @size == outcomes.size
    and @first == (outcomes.first() else :hole)
    and @last == (outcomes.last() else :hole)
    and @leading == leading(outcomes)
    and @trailing == trailing(outcomes)
    and @pairs == jitters(outcomes).size
    and @max_jitter == greatest(jitters(outcomes))
    and @total_jitter_micros == jitters(outcomes).sum(one => one.micros())
    and @burst_count == burst_count(outcomes)
    and @longest_burst == longest_burst(outcomes)
}

proof fn longest_is_an_outage(outcomes: [Outcome]) {
  claim is_longest_outage(longest_burst(outcomes), outcomes)

  trailing_is_an_outage(outcomes)
  if outcomes.size > 0 { longest_is_an_outage(outcomes[..outcomes.size - 1]) }
}

proof fn trailing_is_an_outage(outcomes: [Outcome]) {
  spec from = outcomes.size - trailing(outcomes)
  claim is_outage(outcomes, from, outcomes.size) and (from == 0 or outcomes[from - 1] is not :lost)
}

proof fn bursts_join(a: [Outcome], b: [Outcome]) {
  claim trailing(a + b) == if trailing(b) == b.size { trailing(a) + b.size } else { trailing(b) }
  claim leading(a + b) == if leading(a) == a.size { a.size + leading(b) } else { leading(a) }
  claim burst_count(a + b)
    == burst_count(a) + burst_count(b) - Int(trailing(a) > 0 and leading(b) > 0)
  claim longest_burst(a + b)
    == max(max(longest_burst(a), longest_burst(b)), trailing(a) + leading(b))

  if b.size > 0 { bursts_join(a, b[..b.size - 1]) }
}

proof fn jitters_join(a: [Outcome], b: [Outcome]) {
  claim jitters(a + b) == jitters(a) + pair(a.last() else :hole, b.first() else :hole) + jitters(b)

  if b.size > 0 { jitters_join(a, b[..b.size - 1]) }
}

proof fn greatest_joins(a: [Duration], b: [Duration]) {
  claim greatest(a + b) == max(greatest(a), greatest(b))

  if b.size > 0 { greatest_joins(a, b[..b.size - 1]) }
}

proof fn greatest_is_a_pair(outcomes: [Outcome]) {
  claim every one in jitters(outcomes) { 0s <= one <= greatest(jitters(outcomes)) }
  claim jitters(outcomes).is_empty() or jitters(outcomes).has(greatest(jitters(outcomes)))
}
