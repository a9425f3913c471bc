// What another package can do with this one's types. Its own tests are allowed more than that.

import acme/probing { Flags, Interval, MissingFigures, OutOfOrder, Summary }

test "a program can still build intervals, compare them and keep them in a set" {
  (start, flags) = (Moment.epoch(), Flags {})
  built = Interval {
    number: 0,
    start,
    end: start,
    sent: 1,
    received: 0,
    lost: 1,
    delay: none,
    flags,
  }

  expect Set.of([built, built]).size == 1 and built != Interval { ..built, number: 1 }
}

test "a program can tell a summary's two refusals apart" {
  (start, flags) = (Moment.epoch(), Flags {})
  empty = Interval {
    number: 0,
    start,
    end: start,
    sent: 0,
    received: 0,
    lost: 0,
    delay: none,
    flags,
  }

  var summary = Summary.new(), refusals = List<Text>()
  summary.add(empty)
  for number in [0, 1] {
    summary.add(Interval { ..empty, number, sent: 1, lost: 1 }) catch e {
      refusals.push(match e {
        OutOfOrder(early) => "after {early.last}"
        MissingFigures(built) => "built {built.number}"
      })
    }
  }

  expect refusals == ["after 0", "built 1"]
}
