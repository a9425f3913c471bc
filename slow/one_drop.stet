// The two ends of slow/one_drop.sh. `peer all|drop|none` prints its port and echoes probes, and
// `measure PORT` prints what a session saw and the processor time that it took.

import net { LocalPort, Port, Socket, Udp }
import probing { Interval, Probes, Schedule, Session, Summary }
import runs
import tasks
import unix { Process }
import ../demo/udp_echo { UdpEcho }

const run_time = 70s

shared port Totals = RunningTotals { add, line }
type RunningTotals { summary: Summary = Summary.new(), partial: Size = 0, lost: Size = 0 }

// The stop may cost the probes in flight, which isn't the peer's doing.
fn RunningTotals.add(edit self, interval: Interval) {
  @summary.add(interval) catch e { panic("{e}") }
  @partial += Int(interval.flags.is_partial)
  if not interval.flags.was_restarted { @lost += interval.lost }
}

fn RunningTotals.line(self) -> Text {
  "sent={@summary.sent} received={@summary.received} lost={@lost} partial={@partial}"
}

fn measure(port: Port) {
  schedule = Schedule { length: 1ms, probe_every: 1ms, timeout: 60s }
  with Probes = UdpEcho {}, Totals = RunningTotals {} {
    runs.keeping(() => {
      var session = Session.new(schedule, interval => Totals.add(interval))
      tasks.limit_waits(run_time, () => session.run(() => Probes<Socket>.dial("127.0.0.1", port)))
      session.finish()
    })

    Console.print("{Totals.line()} cpu_ms={Process.read_clock(:thread) / 1_000_000}")
  }
}

fn echo(answers: fn(u32) -> Bool) {
  socket = net.listen_udp("127.0.0.1", 0)
  Console.print("{LocalPort.of_socket(socket) else panic("an open socket has a port")}")
  tasks.limit_waits(run_time + 3s, () => {
    var datagram = List<u8>()
    while Udp.receive(socket, edit datagram, 64) is :ok(_, sender) {
      if datagram.be32(0) is some(sequence) and answers(sequence) {
        _ = Udp.reply(socket, sender, datagram)
      }

      datagram.clear()
    }
  })
}

fn main() {
  match Env.args() {
    ["peer", "all"] => echo(_ => true)
    ["peer", "drop"] => echo(sequence => sequence != 100)
    ["peer", "none"] => echo(_ => false)
    ["measure", number] => measure(Port.of(number.to_int() else 0) else panic("that isn't a port"))
    else => panic("the arguments are wrong")
  }
}
