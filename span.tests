import clock
import ./schedule { Schedule }

fn wall(time: Duration) -> Moment { Moment.epoch() + time }

fn reading(time: Duration, steady: Duration) -> Reading {
  Reading { wall: wall(time), steady: clock.any_tick(0) + steady }
}

fn minute(n: Int, flags: Flags = Flags {}) -> Span {
  Span { start: wall(1m * n), end: wall(1m * (n + 1)), flags }
}

// Starts at minute 10, and reads the clock again after `elapsed`, when it has also jumped by
// `jump`.
fn follow(elapsed: Duration, jump: Duration = 0s) -> (Span, Span?) {
  var span = minute(10)
  next = span.follow(Schedule {}, reading(10m, 0s), reading(10m + elapsed + jump, elapsed))
  (span, next)
}

const partial = Flags { is_partial: true }
const jumped = Flags { clock_jumped: true }
const displaced = Flags { is_partial: true, clock_jumped: true }

test "the first span is partial unless it starts on a boundary" {
  expect Span.containing(Schedule {}, wall(10m)) == minute(10)
  expect Span.containing(Schedule {}, wall(10m + 1us)) == minute(10, partial)
  expect Span.containing(Schedule {}, wall(-1s)) == minute(-1, partial)
  expect Span.containing(Schedule { length: 7s }, wall(20s)).start == wall(14s)
}

test "a span ends at its boundary" {
  expect follow(1m - 1us) == (minute(10), none)
  expect follow(1m) == (minute(10), minute(11))
  expect follow(1m + 100ms) == (minute(10), minute(11))
  expect follow(1m + 101ms) == (minute(10), minute(11, partial))
}

test "a step is a jump only if it's beyond the tolerance" {
  expect follow(1s, each(100ms, -100ms)) == (minute(10), none)
  expect follow(1s, each(101ms, -101ms)) == (minute(10, jumped), none)
}

test "a jump over a boundary flags both sides" {
  expect follow(59s, 1s) == (minute(10, jumped), minute(11, jumped))
  expect follow(0s, 1h) == (minute(10, displaced), minute(70, displaced))
}

test "a short step back keeps the span open, and a long one starts another" {
  expect follow(0s, -1m) == (minute(10, jumped), none)
  expect follow(0s, -61s) == (minute(10, displaced), minute(8, displaced))
}
