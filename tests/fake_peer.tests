// The fake peer in probing.fakes, which users rely on too.

import sim
import tasks
import ../probing { FakeLink, Peer, Probes }
import ./harness { dial }

with probing

test "the fake peer can break a link the moment that it's dialed" {
  sim.set_max_delay(0ms)
  :connected(link) = dial() else panic("the peer is up")
  Peer.restart_after(0s, down_for: 1m)
  expect Probes<FakeLink>.send(link, 0) is :broken
}

// Times are few, so that dials and restarts often come at the same moment.
type Brief = Int where 0 <= it <= 2
type PeerStep = connect | wait(Brief) | restart(Brief, Brief)
type PeerSteps = List<PeerStep> where it.size <= 12

test "the fake peer breaks the links that it has at a restart, and no others" (steps: PeerSteps) {
  sim.set_max_delay(0ms)
  var links = List<FakeLink>(), broken_count = 0
  var second = 0, down_until = 0, restarts = List<(Int, Int)>()
  for step in steps {
    match step {
      :connect => {
        link = if dial() is :connected(opened) { some(opened) } else { none }
        expect (link is none) == (second < down_until)
        if link is some(opened) { links.push(opened) }
      }
      :wait(seconds) => {
        _ = tasks.sleep(1s * seconds)
        second += seconds
      }
      :restart(after, down_for) => {
        Peer.restart_after(1s * after, 1s * down_for)
        restarts.push((second + after, second + after + down_for))
      }
    }

    for (begins, ends) in restarts {
      if begins > second { continue }
      broken_count = links.size
      down_until = max(down_until, ends)
    }

    restarts.retain(((begins, _)) => begins > second)
    for at, link in links {
      expect (Probes<FakeLink>.send(link, 0) is :broken) == (at < broken_count)
    }
  }
}
