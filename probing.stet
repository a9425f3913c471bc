// Runs delay and loss sessions, and hands the statistics of each interval to a handler.

pub module

import net { Host, Port }
import tasks
import ./interval
import ./recorder { Recorder }
import ./recorder_slot { RecorderSlot }
import ./round_trips
import ./schedule { ValidSchedule }
import ./span { Reading }
import ./stretch
import ./summary

pub type Schedule = schedule.Schedule
pub type InvalidSchedule = schedule.InvalidSchedule
pub type Interval = interval.Interval
pub type Flags = span.Flags
pub type Delay = round_trips.Delay
pub type Percent = round_trips.Percent
pub type InvalidPercentile = round_trips.InvalidPercentile
pub type Jitter = stretch.Jitter
pub type Bursts = stretch.Bursts
pub type Summary = summary.Summary
pub type OutOfOrder = summary.OutOfOrder
pub type MissingFigures = summary.MissingFigures

// A probe protocol, which the program provides. A Link is whatever it keeps for one peer, such as
// a socket. One task sends on a link while another is waiting in `receive`.
pub port Probes<Link> {
  dial(host: Host, port: Port) dials host within 10s -> connected(Link) | unreachable

  // A probe that the network drops or refuses has still been sent, and will be counted as lost.
  // :broken means that the link is of no more use. This mustn't wait on the path, since a send that
  // blocks is a holdup, and flags its interval.
  send(link: Link, sequence: u32) within 1s -> sent | broken

  // Waits for the next answer, and returns the sequence number of the probe that it answers.
  receive(link: Link) within forever -> answer(u32) | broken
}

// The measurement of one path. It has to be finished, so that no interval is left undelivered.
pub unique type Session {
  schedule: ValidSchedule,
  handler: later fn(Interval),
  // This is none until the session first measures.
  recorder: Recorder? = none,
} must finish

// How long a run waits for its first dial, before it measures as with no link.
const first_dial_wait = 2s

// A running session's tasks share its recorder through this port.
shared port SharedRecorder = RecorderSlot {
  start,
  is_measuring,
  tick,
  next_sleep,
  next_check,
  estimate,
  take_due_probe,
  answer,
  drop_link,
  has_ready,
  take_ready,
  snapshot,
}

// So that the claims of `deliver` and `finish` cover every interval that leaves the recorder.
claim never uses SharedRecorder.take_ready except [deliver]
claim never uses Recorder.take_ready except [RecorderSlot.take_ready]
claim never uses hand_over except [deliver, Session.finish]

// The handler is given one interval at a time. It may wait, which doesn't hold up the probes.
pub fn Session.new(schedule: Schedule, take handler: later fn(Interval)) -> Session
    fails InvalidSchedule {
  if schedule.problem() is some(problem) { fail problem }
  Session { schedule, handler }
}

// Measures until the task is canceled or reaches its deadline. `dial` calls `Probes.dial`, since
// only the program may choose a host. It's called again whenever there's no link. A session that
// has stopped can be run again, and carries on with the interval that was open.
pub fn Session.run<Link: Owned>(edit self, dial: fn() -> Probes.dial<Link>)
    uses Probes, Clock, tasks {
  // One task delivers, and what it leaves is kept for the next run or for `finish`.
  claim deliver.calls.size <= 1
  claim before RecorderSlot.new(_, kept) { identical(kept, old @recorder) }
  claim last RecorderSlot.snapshot returned kept and identical(@recorder, kept)

  changed = tasks.Notify.new()
  with SharedRecorder = RecorderSlot.new(@schedule, @recorder.take()) {
    tasks.cancel_when(
      () => stay_connected(dial, @schedule.redial_after, changed),
      () => deliver(changed, @handler),
    )

    @recorder = SharedRecorder.snapshot()
  }
}

// Hands over the intervals that are left, ending with the one that was open, which is partial.
pub fn Session.finish(take self) uses tasks {
  claim before hand_over(_, interval) {
    any Recorder.finish(_) returned left { left.get(hand_over.calls.size) == interval }
  }

  claim every Recorder.finish(_) returned left { hand_over.calls.size == left.size }
  claim Recorder.finish.calls.size == Int(old @recorder is not none)
  claim before Recorder.finish(stopped) { old @recorder is some(kept) and identical(stopped, kept) }

  Session { handler, recorder, .. } = take self
  if take recorder is some(stopped) {
    for left in stopped.finish() { hand_over(handler, left) }
  }
}

fn read_clocks() -> Reading { Reading { wall: Clock.now(), steady: Clock.monotonic() } }

fn deliver(changed: tasks.Notify, handler: later fn(Interval)) {
  // Each interval that's taken is handed over once, before the next is taken.
  claim before hand_over(_, interval) {
    last SharedRecorder.take_ready returned some(interval)
      and hand_over.calls.size == taken_count() - 1
  }

  claim before SharedRecorder.take_ready() { hand_over.calls.size == taken_count() }
  claim hand_over.calls.size == taken_count()

  // What an earlier run left isn't delivered until this one measures.
  if not changed.wait_until(forever, () => SharedRecorder.is_measuring()) { return }

  while changed.wait_until(forever, () => SharedRecorder.has_ready()) and not tasks.is_canceled() {
    if SharedRecorder.take_ready() is some(ready) { hand_over(handler, ready) }

    // One timeout can make any number of intervals ready, and the probes mustn't wait for them all.
    // `yield_now` would keep the core for a millisecond, which is enough to skip a short interval.
    if SharedRecorder.has_ready() { _ = tasks.sleep(0s) }
  }
}

spec fn taken_count() -> Int {
  SharedRecorder.take_ready.calls.count(call => call.result is some(some(_)))
}

// An interval is never offered again, so a stop shouldn't cut its handler off halfway. This gives
// all of a task's calls 5 s after a cancel, which is the most that a package can ask for.
fn hand_over(handler: later fn(Interval), interval: Interval) {
  as_cleanup(() => handler(interval))
}

// Probes over one link after another, until the task is canceled.
fn stay_connected<Link: Owned>(
  dial: fn() -> Probes.dial<Link>,
  redial_after: Duration,
  changed: tasks.Notify,
) {
  // However a wait ends, the recorder is shown the clocks afterward, so no jump goes unseen. Only
  // a run that never measured has nothing to show them to.
  claim after wait_for_tick returned _ {
    any read_clocks returned now { SharedRecorder.tick(now) called }
      or SharedRecorder.is_measuring returned false
  }

  first = connect_first(dial, changed)
  if not SharedRecorder.is_measuring() { return }

  if not tasks.is_canceled() {
    if take first is some(link) { probe(link, changed) }

    // Intervals go on closing while there's no link, so that the handler hears of the outage.
    while tasks.cancel_when(() => redial(dial, redial_after), () => lose_probes(changed))
        is some(link) {
      probe(link, changed)
    }
  }

  // The stop may have come with no link to close, and after a jump that no tick has seen.
  SharedRecorder.tick(read_clocks())
}

// Measuring waits for this dial, or every session would start by losing a probe. But it doesn't
// wait for long, or a dial that hangs would hide an outage. Once this returns, the run is measuring
// unless it was stopped first.
fn connect_first<Link: Owned>(dial: fn() -> Probes.dial<Link>, changed: tasks.Notify) -> Link? {
  link = tasks.cancel_when(
    () => connect(dial),
    () => if tasks.sleep(first_dial_wait) is :woke {
      start_measuring(changed)
      lose_probes(changed)
    },
  )

  if not SharedRecorder.is_measuring() and not tasks.is_canceled() { start_measuring(changed) }
  link
}

fn start_measuring(changed: tasks.Notify) {
  SharedRecorder.start(read_clocks())
  changed.wake_all()
}

fn connect<Link: Owned>(dial: fn() -> Probes.dial<Link>) -> Link? {
  if dial() is :connected(link) { link } else { none }
}

// Returns none if the task is canceled.
fn redial<Link: Owned>(dial: fn() -> Probes.dial<Link>, pause: Duration) -> Link? {
  while tasks.sleep(pause) is :woke {
    if connect(dial) is some(link) { return link }
  }

  none
}

// Counts each probe that falls due as lost to the restart.
fn lose_probes(changed: tasks.Notify) {
  keep_time(changed, _ => {
    SharedRecorder.drop_link()
    true
  })
}

// Returns when the link breaks or the task is canceled.
fn probe<Link: Owned>(take link: Link, changed: tasks.Notify) {
  // A link that has failed one probe is given no more, and its probes are lost to a restart.
  claim before Probes<Link>.send(_, _) {
    every Probes<Link>.send returned outcome { outcome is :sent }
  }

  claim after Probes<Link>.send returned _ { SharedRecorder.drop_link called }

  tasks.cancel_when(
    () => keep_time(changed, sequence => Probes<Link>.send(link, sequence) is :sent),
    () => receive_answers(link, changed),
  )

  // The tick comes first, so that a probe which has timed out isn't blamed on the restart.
  SharedRecorder.tick(read_clocks())
  SharedRecorder.drop_link()
  changed.wake_all()
}

// Closes intervals and sends probes as they fall due, until `send` returns false or the task is
// canceled.
fn keep_time(changed: tasks.Notify, send: fn(u32) -> Bool) {
  while wait_for_tick() {
    SharedRecorder.tick(read_clocks())
    changed.wake_all()
    if SharedRecorder.take_due_probe() is some(sequence) and not send(sequence) { return }
  }
}

// Returns false if the task is canceled. While a probe is in flight this wakes for checks too,
// since a pause that fell within one long sleep would pass for the network's delay.
fn wait_for_tick() -> Bool {
  var now = Clock.monotonic()
  ends = now + SharedRecorder.next_sleep(now)
  while tasks.sleep(min(ends, SharedRecorder.next_check()) - now) is :woke {
    now = Clock.monotonic()
    if now >= ends { return true }
    SharedRecorder.tick(SharedRecorder.estimate(now))
  }

  false
}

fn receive_answers<Link: Owned>(link: Link, changed: tasks.Notify) {
  while Probes<Link>.receive(link) is :answer(sequence) {
    SharedRecorder.answer(sequence, Clock.monotonic())
    changed.wake_all()

    // A flood of answers mustn't keep the other tasks from running.
    if not tasks.yield_now() { return }
  }
}
