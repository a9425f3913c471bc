// What a jump of the wall clock flags, and which intervals are reported around it.

import tasks
import ../probing { Delay, Peer, Schedule }
import ./harness {
  Delivered, Inbox, Tenths, dial_for, measure, outline, run_for, store, with_session,
}

with probing, Inbox = Delivered {}

test "a clock that's set back flags its interval, and doesn't change the delays" {
  Clock.jump_after(61_010ms, -5s)
  intervals = measure(185_500ms)
  expect outline(intervals) == ["0: 60/60", "1: 65/65 clock-jumped", "2: 60/60", "3: 1/1 partial"]
  expect intervals[1].delay == Delay { min: 20ms, mean: 20ms, max: 20ms }
}

test "a clock that's set back to before the open interval's start keeps that interval open" {
  Clock.jump_after(70_500ms, -30s)
  expect outline(measure(210_500ms))
    == ["0: 60/60", "1: 90/90 clock-jumped", "2: 60/60", "3: 1/1 partial"]
}

// The peer is silent, so the session wakes for checks between the two steps and after the jump.
test "watching for pauses doesn't change how a jump is seen" {
  Peer.copies = 0
  Clock.jump_after(10_200ms, 60ms)
  Clock.jump_after(10_600ms, 60ms)
  Clock.jump_after(115_200ms, 5s)
  expect outline(measure(3m))[..3]
    == ["0: 0/60 clock-jumped", "1: 0/56 clock-jumped", "2: 0/59 partial clock-jumped"]
}

test "minutes that are repeated after the clock is set far back aren't flagged for that" {
  Clock.jump_after(210_500ms, -3m)
  expect outline(measure(360_500ms))[1..7] == [
    "1: 60/60",
    "2: 60/60",
    "3: 31/31 partial clock-jumped",
    "0: 29/29 partial clock-jumped",
    "1: 60/60",
    "2: 60/60",
  ]
}

test "reports go on after the clock jumps by years" {
  days = each(-7300, 7300)
  Clock.jump_after(30_500ms, 24h * days)
  expect outline(measure(120_500ms)) == [
    "0: 31/31 partial clock-jumped",
    "{days * 1440}: 29/29 partial clock-jumped",
    "{days * 1440 + 1}: 60/60",
    "{days * 1440 + 2}: 1/1 partial",
  ]
}

test "a jump just before a stop is reported, even with no link" {
  Peer.restart_after(10_500ms, down_for: 1h)
  Clock.jump_after(30_200ms, 5s)
  intervals = measure(30_500ms)
  expect outline(intervals) == ["0: 11/31 partial restarted clock-jumped"]
  expect intervals[0].lost == 20
}

// The parameters say when the peer goes down, the clock jumps and the session stops. A dial takes
// time, so the stop may find the link up, or a dial awaited or under way. The handler may still be
// at work too.
test "a jump is reported if it comes before the stop, and not if it comes after" (
  breaks: Tenths,
  down_for: Tenths,
  jumps: Tenths,
  stops: Tenths,
) {
  handling = each(0s, 2s)
  Peer.restart_after(300ms + 100ms * breaks, down_for: 100ms * down_for)
  Clock.jump_after(300ms + 100ms * jumps + 30ms, each(5s, -5s, 200ms))
  intervals = with_session(
    Schedule { length: 2s },
    closed => {
      store(closed)
      _ = tasks.sleep(handling)
    },
    (edit session) => run_for(edit session, 300ms + 100ms * stops + 60ms, () => dial_for(300ms)),
  )

  expect intervals.any(closed => closed.flags.clock_jumped) == (jumps <= stops)
}
