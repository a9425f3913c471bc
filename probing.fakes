// A fake probe peer and clock. A test that says `with probing` gets both, and can change them as it
// goes, as in `Peer.drops = [3, 4]` or `Clock.jump_after(90s, -5s)`. Time is simulated, and the
// clock starts at `fake_start`.

import clock { FakeClock }
import net { Host, Port }
import sim
import tasks

// 2027-03-01 at 09:00 UTC.
pub const fake_start = Moment.from_seconds(1_803_891_600)

with Clock = replaceable(FakeClock { ms: fake_start.ms() })
with Peer = replaceable(FakePeer.new())
with Probes = replaceable(FakeProbes {})

pub type FakeLink { number: Size, opened: MonotonicTime }

type Answer { link: Size, sequence: u32, arrives: MonotonicTime }
type Outage { begins: MonotonicTime, ends: MonotonicTime, earlier_dials: Size }

// Time stands still between calls, so it can't tell a dial just before a restart from one after it.
fn Outage.breaks(self, link: FakeLink) -> Bool {
  link.opened < @begins or link.number < @earlier_dials
}

// The far end of every link.
pub shared type FakePeer {
  // The round-trip time of the probes that are sent from now on.
  pub delay: Duration = 20ms,
  // The positions in `probes` of those that get no answer.
  pub drops: List<Size> = [],
  // How many times each other probe is answered. 0 loses them all, and 2 sends duplicates.
  pub copies: Size = 1,
  // The sequence number of each probe so far.
  pub probes: List<u32> = [],
  // Each "host:port" that was dialed.
  pub dialed: List<Text> = [],
  on_the_way: List<Answer> = [],
  outages: List<Outage> = [],
  changed: tasks.Notify,
}

pub fn FakePeer.new() -> FakePeer { FakePeer { changed: tasks.Notify.new() } }

// Breaks every link once `time` has passed from now, and then refuses new ones for `down_for`.
pub fn FakePeer.restart_after(edit self, time: Duration, down_for: Duration = 0s) {
  begins = Clock.monotonic() + time
  @outages.push(Outage { begins, ends: begins + down_for, earlier_dials: @dialed.size })
  @changed.wake_all()
}

// What FakeProbes asks of the peer.
pub port Peer {
  connect(address: Str) -> FakeLink?
  breaks_at(link: FakeLink) -> MonotonicTime
  accept(link: FakeLink, sequence: u32)
  next_arrival(link: FakeLink) -> MonotonicTime?
  take_answer(link: FakeLink) -> u32?
  changes() -> tasks.Notify
}

pub FakePeer is Peer {
  fn connect(edit self, address: Str) -> FakeLink? {
    @dialed.push(address)
    now = Clock.monotonic()
    if @outages.any(outage => outage.begins <= now < outage.ends) { return none }
    FakeLink { number: @dialed.size - 1, opened: now }
  }

  fn breaks_at(self, link: FakeLink) -> MonotonicTime {
    later = @outages.filter(outage => outage.breaks(link)).map(outage => outage.begins)
    later.min() else MonotonicTime.distant_future()
  }

  fn accept(edit self, link: FakeLink, sequence: u32) {
    if not @drops.has(@probes.size) {
      answer = Answer { link: link.number, sequence, arrives: Clock.monotonic() + @delay }
      for _ in 0..@copies { @on_the_way.push(answer) }
      @on_the_way.sort_with((a, b) => a.arrives < b.arrives)
    }

    @probes.push(sequence)
    @changed.wake_all()
  }

  fn next_arrival(self, link: FakeLink) -> MonotonicTime? {
    @on_the_way.first_where(answer => answer.link == link.number)?.arrives
  }

  fn take_answer(edit self, link: FakeLink) -> u32? {
    now = Clock.monotonic()
    at = try @on_the_way.find_where(answer => answer.link == link.number and answer.arrives <= now)
    @on_the_way.remove(at).sequence
  }

  fn changes(self) -> tasks.Notify { @changed }
}

// This is apart from FakePeer because a shared type's methods can't wait.
pub data FakeProbes {}

pub FakeProbes is Probes<FakeLink> {
  fn dial(self, host: Host, port: Port) -> Probes.dial<FakeLink> {
    if sim.should_fail("dial") { return :unreachable }
    :connected(Peer.connect("{host}:{port.number()}") else return :unreachable)
  }

  fn send(self, link: FakeLink, sequence: u32) -> Probes.send<FakeLink> {
    if Clock.monotonic() >= Peer.breaks_at(link) or sim.should_fail("send") { return :broken }
    Peer.accept(link, sequence)
    :sent
  }

  fn receive(self, link: FakeLink) -> Probes.receive<FakeLink> {
    while not tasks.is_canceled() {
      if Clock.monotonic() >= Peer.breaks_at(link) { return :broken }
      if Peer.take_answer(link) is some(sequence) { return :answer(sequence) }
      arrives = Peer.next_arrival(link) else MonotonicTime.distant_future()
      _ = Peer.changes().wait(min(arrives, Peer.breaks_at(link)) - Clock.monotonic())
    }

    :canceled
  }
}
