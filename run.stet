// What the tasks of one run share. They begin before the run measures, since its first dial may
// outlast the wait for it. So this holds the recorder back until `start`.

import ./interval { Interval }
import ./recorder { Recorder }
import ./schedule { ValidSchedule }
import ./span { Reading }

pub type Run {
  schedule: ValidSchedule,
  // This is none until the session first measures.
  recorder: Recorder?,
  is_measuring: Bool = false,
}
  // A run that's stopped before it measures records nothing.
  claim every pub method except [start] {
    if not old @is_measuring { identical(self, old self) }
  }

pub fn Run.new(schedule: ValidSchedule, take recorder: Recorder?) -> Run {
  claim identical(result.recorder, old recorder) and not result.is_measuring

  Run { schedule, recorder }
}

// Starts to measure at `now`, unless the run already has.
pub fn Run.start(edit self, now: Reading) {
  claim @is_measuring and if old @is_measuring { identical(self, old self) }
  claim if old @recorder is not none { Recorder.new never called }

  if @is_measuring { return }
  if edit @recorder is some(stopped) { stopped.resume(now) }
  if @recorder is none { @recorder = Recorder.new(@schedule, now) }
  @is_measuring = true
}

// A port owns this while the session runs, and this is how the session gets its recorder back.
pub fn Run.snapshot(self) -> Recorder? {
  claim identical(result, @recorder)

  @recorder
}

// What an earlier run left isn't delivered until this one measures.
pub fn Run.has_ready(self) -> Bool { @is_measuring and @active().has_ready() }

fn Run.active(self) -> edit Recorder {
  require @is_measuring

  @recorder else panic("a run that measures has a recorder")
}

// The rest pass their calls on to the recorder. The session's claims rely on the first three.

pub fn Run.tick(edit self, now: Reading) {
  claim if @is_measuring { Recorder.tick(_, now) called }

  if @is_measuring { @active().tick(now) }
}

pub fn Run.drop_link(edit self) {
  claim Recorder.drop_link called

  @active().drop_link()
}

pub fn Run.take_ready(edit self) -> Interval? {
  claim Recorder.take_ready.calls.size == 1
    and every Recorder.take_ready returned ready { result == ready }

  @active().take_ready()
}

pub fn Run.next_sleep(self, now: MonotonicTime) -> Duration { @active().next_sleep(now) }
pub fn Run.next_check(self) -> MonotonicTime { @active().next_check() }
pub fn Run.estimate(self, now: MonotonicTime) -> Reading { @active().estimate(now) }
pub fn Run.take_due_probe(edit self) -> u32? { @active().take_due_probe() }
pub fn Run.answer(edit self, sequence: u32, now: MonotonicTime) { @active().answer(sequence, now) }
