// Measures a lossy echo service on this machine for five seconds, and prints each second's
// interval.

import net { LocalPort, Port, Socket, Udp }
import probing { Probes, Schedule, Session }
import runs
import tasks
import ./udp_echo { UdpEcho }

fn measure(port: Port) {
  schedule = Schedule { length: 1s, probe_every: 50ms, timeout: 500ms }
  with Probes = UdpEcho {} {
    runs.keeping(() => {
      var session = Session.new(schedule, interval => Console.print("{interval}"))
      tasks.limit_waits(5s, () => session.run(() => Probes<Socket>.dial("127.0.0.1", port)))
      session.finish()
    })
  }
}

// Stands in for the far site. It drops every tenth probe, and answers each of the others twice.
fn echo_badly(socket: Socket) {
  var datagram = List<u8>(), count = 0
  while Udp.receive(socket, edit datagram, 64) is :ok(_, sender) {
    count += 1
    if count % 10 != 0 {
      for _ in 0..2 { _ = Udp.reply(socket, sender, datagram) }
    }

    datagram.clear()
  }
}

fn main() {
  socket = net.listen_udp("127.0.0.1", 0)
  number = LocalPort.of_socket(socket) else panic("an open socket has a port")
  port = Port.of(number) else panic("the system picks a valid port")
  tasks.cancel_when(() => measure(port), () => echo_badly(socket))
}
