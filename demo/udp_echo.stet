// A probe protocol to start from. A probe is a datagram that holds its sequence number, and the
// peer sends it back unchanged, as the echo service of RFC 862 does.

import net { Host, Port, Socket, Udp }
import probing { Probes }
import tasks

const probe_bytes = 4

pub data UdpEcho {}

pub UdpEcho is Probes<Socket> {
  fn dial(self, host: Host, port: Port) -> Probes.dial<Socket> {
    match Udp.connect(host, port) {
      :ok(socket) => :connected(socket)
      :refused(_) | :denied | :too_many | :malformed => :unreachable
      :timed_out | :canceled => :canceled
    }
  }

  fn send(self, socket: Socket, sequence: u32) -> Probes.send<Socket> {
    match Udp.write(socket, sequence.be_bytes()) {
      // A refusal means that nothing listens at the peer, which is a loss like any other.
      :sent | :refused => :sent
      :closed | :malformed => :broken
      :timed_out | :canceled => :canceled
    }
  }

  fn receive(self, socket: Socket) -> Probes.receive<Socket> {
    while tasks.yield_now() {
      var datagram = List<u8>()
      match Udp.receive(socket, edit datagram, probe_bytes) {
        :ok(_, _) => if datagram.be32(0) is some(sequence) { return :answer(sequence) }
        :refused => {}
        :closed | :malformed => return :broken
        :timed_out | :canceled => break
      }
    }

    :canceled
  }
}
