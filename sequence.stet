// Sequence numbers that wrap around, and counting losses from them.

pub module

// The width of the counter that numbers the probes. It goes back to 0 after `size - 1`.
pub table Counter | size: Int {
  bits8           | 256
  bits16          | 65_536
  bits32          | 4_294_967_296
}

// Returns the number of the probe that's sent `steps` probes after the one numbered `first`.
pub fn Counter.after(self, first: u32, steps: Size) -> u32 {
  claim result == (first + steps) % @size

  u32((first + steps) % @size)
}

// Returns how many probes after `first` the number `sequence` next comes up, or none if it's too
// large for this counter.
pub fn Counter.steps_to(self, first: u32, sequence: u32) -> Size? {
  claim (result is none) == (sequence >= @size)
  claim if result is some(steps) { steps < @size and (first + steps) % @size == sequence }

  claim every steps in 0..@size {
    if (first + steps) % @size == sequence { result == steps }
  }

  if sequence >= @size { return none }
  (Int(sequence) - Int(first)).floor_mod(@size)
}

pub data Counts { sent: Size, received: Size, lost: Size }

// `too_many_probes` means that two probes had the same number, so an answer to the second couldn't
// be told from a duplicate.
pub type CountError = first_out_of_range | too_many_probes

pub CountError is Shown {
  fn text(self) -> Text {
    match self {
      :first_out_of_range => "the first sequence number is too large for the counter"
      :too_many_probes => "more probes were sent than the counter has numbers"
    }
  }
}

// Counts the losses among `sent` probes that were numbered upward from `first`. The answers may be
// in any order. Repeats are ignored, and so are numbers that none of these probes had.
pub fn count_losses(first: u32, sent: Size, answers: [u32], counter: Counter = :bits32) -> Counts
    fails CountError {
  claim fails == (first >= counter.size or sent > counter.size)
  claim if succeeds {
    result.sent == sent and result.received + result.lost == sent
  }

  // Each probe counts once if its number came back, however often that happened.
  claim if succeeds {
    result.received == range_list(0, sent).count(steps => {
      any answer in answers { answer == (first + steps) % counter.size }
    })
  }

  if first >= counter.size { fail :first_out_of_range }
  if sent > counter.size { fail :too_many_probes }

  spec probes = range_list(0, sent)
  var answered = Set<Int>()
  for at, answer in answers {
    invariant answered.size == probes.count(probe => answered.has(probe))
    invariant every probe in 0..sent {
      answered.has(probe) == any seen in answers[..at] { seen == (first + probe) % counter.size }
    }

    steps = counter.steps_to(first, answer) else continue
    if steps >= sent { continue }
    spec before = answered
    answered.add(steps)
    proof count_differs_at(probes, steps, probe => before.has(probe), probe => answered.has(probe))
  }

  proof count_same(
    probes,
    probe => answered.has(probe),
    probe => {
      any answer in answers { answer == (first + probe) % counter.size }
    },
  )

  Counts { sent, received: answered.size, lost: sent - answered.size }
}
