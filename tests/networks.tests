// Paths whose round trips differ from probe to probe, for the other tests.

import ../probing { FakeLink, Interval, Peer, Probes, Schedule }
import ./harness { Delivered, Inbox, measure }

with probing, Inbox = Delivered {}

// Answers a probe once for each round trip that's given for its sequence number. So with none it's
// dropped, and with two it's duplicated.
pub data Network { round_trips: fn(u32) -> List<Duration> }

pub Network is Probes<FakeLink> {
  forward dial, receive

  fn send(self, link: FakeLink, sequence: u32) -> Probes.send<FakeLink> {
    if Clock.monotonic() >= Peer.breaks_at(link) { return :broken }
    for round_trip in @round_trips(sequence) {
      Peer.delay = round_trip
      Peer.accept(link, sequence)
    }

    :sent
  }
}

// Runs a session on a network, by default for long enough to have five whole minutes.
pub fn measure_on(
  network: Network,
  plan: Schedule = Schedule {},
  time: Duration = 6m,
) -> List<Interval> {
  with Probes = network { measure(time, plan) }
}

// Answers a probe once for each time that its sequence number is listed, or else after 20 ms.
pub fn usual_except(answers: [(u32, Duration)]) -> Network {
  Network { round_trips: listed_or_usual(answers, _) }
}

fn listed_or_usual(answers: [(u32, Duration)], sequence: u32) -> List<Duration> {
  listed = answers.filter(answer => answer.0 == sequence).map(answer => answer.1)
  if listed.is_empty() { [20ms] } else { listed }
}

// Times are in tens of milliseconds, and are few so that they often tie.
pub type Tens = Int where 1 <= it <= 24

// The round trip of each answer to one probe. With none it's dropped, and with two it's duplicated.
pub type Fate = List<Tens> where it.size <= 2
pub type Fates = List<Fate> where 1 <= it.size <= 8

// Gives each probe the next fate, and starts again when they run out.
pub fn repeating(fates: Fates) -> Network { Network { round_trips: next_fate(fates, _) } }

fn next_fate(fates: Fates, sequence: u32) -> List<Duration> {
  fates[sequence % fates.size].map(tens => 10ms * tens)
}

// The probe at 0:58 times out at 1:00, while the one at 0:59 is on its way until 1:00.5.
pub fn lose_a_probe_on_a_slow_path() {
  Peer.delay = 1500ms
  Peer.drops = [58]
}
