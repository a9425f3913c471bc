import ./model { plain_bursts, plain_jitter }

fn stretch_of(probes: [Duration?]) -> Stretch {
  var stretch = Stretch.new()
  for probe in probes {
    stretch.add(if probe is some(delay) { :received(delay) } else { :lost })
  }

  stretch
}

test "a loss breaks a pair, and an answer breaks a burst" {
  stretch = stretch_of([none, 20ms, 30ms, 25ms, none, none, 90ms, none])
  expect stretch.jitter() == Jitter { pairs: 2, mean: 7500us, max: 10ms }
  expect stretch.bursts() == Bursts { count: 3, longest: 2 }
}

test "the mean jitter is right when the pairs add up to more than a Duration holds" {
  years = 24h * 365 * 10_000
  stretch = stretch_of([0s, years, 0s, years, 0s, years])
  expect stretch.jitter() == Jitter { pairs: 5, mean: years, max: years }
}

test "every short run has the plain figures, wherever it's cut and joined" {
  fates: List<Duration?> = [none, 1us, 4us]
  for size in 0..=6 {
    for choice in 0..3.pow(size) {
      probes = List.filled_by(size, at => fates[choice / 3.pow(at) % 3])
      whole = stretch_of(probes)
      expect whole.jitter() == plain_jitter([probes]) and whole.bursts() == plain_bursts([probes])
      for cut in 0..=size {
        var joined = stretch_of(probes[..cut])
        joined.join(stretch_of(probes[cut..]))
        expect joined == whole
      }
    }
  }
}
