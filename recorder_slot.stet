// Holds a session's recorder for the tasks of one run. They can't share the recorder itself, since
// they begin with the first dial, and a new session has no recorder until it starts to measure.

import ./interval { Interval }
import ./recorder { Recorder }
import ./schedule { ValidSchedule }
import ./span { Reading }

// While it's stopped, it has what the last run left, or none if the session has never measured.
type Stage = stopped(Recorder?) | measuring(Recorder)

pub type RecorderSlot { schedule: ValidSchedule, stage: Stage }
  // A run that's stopped before it measures records nothing, and one that measures goes on doing
  // so.
  claim every pub method except [start] {
    if (old self).is_measuring() { @is_measuring() } else { identical(self, old self) }
  }

pub fn RecorderSlot.new(schedule: ValidSchedule, take recorder: Recorder?) -> RecorderSlot {
  claim identical(result.snapshot(), old recorder) and not result.is_measuring()

  RecorderSlot { schedule, stage: :stopped(recorder) }
}

pub fn RecorderSlot.is_measuring(self) -> Bool { @stage is :measuring(_) }

pub fn RecorderSlot.start(edit self, now: Reading) {
  require not @is_measuring()
  claim @is_measuring()
  claim if old @stage is :stopped(some(_)) { Recorder.new never called }

  :stopped(left) = replace(edit @stage, :stopped(none)) else panic("a run starts only once")
  var kept = take left
  if edit kept is some(recorder) { recorder.resume(now) }
  @stage = :measuring(kept else Recorder.new(@schedule, now))
}

// A port owns the slot while the session runs, and this is how the session gets its recorder back.
pub fn RecorderSlot.snapshot(self) -> Recorder? {
  claim if @stage is :stopped(left) { identical(result, left) }
  claim if @stage is :measuring(recorder) { result is some(kept) and identical(kept, recorder) }

  match @stage {
    :stopped(left) => left
    :measuring(recorder) => recorder
  }
}

// A port can't lend what it holds, so the rest pass their calls on. None may come before `start`.

fn RecorderSlot.recorder(self) -> edit Recorder {
  if edit @stage is :measuring(recorder) { return recorder }
  panic("the run hasn't started to measure")
}

pub fn RecorderSlot.tick(edit self, now: Reading) {
  claim Recorder.tick(_, now) called

  @recorder().tick(now)
}

pub fn RecorderSlot.drop_link(edit self) {
  claim Recorder.drop_link called

  @recorder().drop_link()
}

pub fn RecorderSlot.take_ready(edit self) -> Interval? {
  claim Recorder.take_ready.calls.size == 1
    and every Recorder.take_ready returned ready { result == ready }

  @recorder().take_ready()
}

pub fn RecorderSlot.has_ready(self) -> Bool { @recorder().has_ready() }
pub fn RecorderSlot.next_sleep(self, now: MonotonicTime) -> Duration { @recorder().next_sleep(now) }
pub fn RecorderSlot.next_check(self) -> MonotonicTime { @recorder().next_check() }
pub fn RecorderSlot.estimate(self, now: MonotonicTime) -> Reading { @recorder().estimate(now) }
pub fn RecorderSlot.take_due_probe(edit self) -> u32? { @recorder().take_due_probe() }

pub fn RecorderSlot.answer(edit self, sequence: u32, now: MonotonicTime) {
  @recorder().answer(sequence, now)
}
