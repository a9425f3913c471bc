#!/bin/sh
set -e

# Adds the package to a new program with just the grants that README.md names, and builds the first
# two examples there. The package's own tests can't show that its users needn't trust it.
package=$PWD
app=$(mktemp -d)
trap 'rm -rf "$app"' EXIT
cd "$app"

mkdir src
head -n 1 "$package/package.stet" > package.stet
sed 's|^import probing|import acme/probing|' "$package/demo/udp_echo.stet" > src/udp_echo.stet
awk '/^```/ { fences += 1; next } fences == 1' "$package/README.md" > src/main.stet

# Exit code 3 asks for grants, and the build fails if it needs any beyond these.
stet add "$package" acme/probing || [ $? -eq 3 ]
echo '  may use Clock, tasks' >> package.stet
stet build src/main.stet --dev -o app

# The second example prints a summary for each quarter of an hour, and it's run on the fake peer.
awk '/^```/ { fences += 1; next } fences == 3' "$package/README.md" > src/main.stet
cat > src/main.tests <<'END'
import acme/probing { FakeLink, Flags, MissingFigures, OutOfOrder, Peer }
import sim
import system { FakeStdout }
import tasks

with probing, Console = FakeStdout.new(), Quarters = Quarter {}

test "each quarter is printed as it ends, or once the clock has jumped out of it" {
  sim.set_max_delay(0ms)
  Peer.drops = [58, 59, 60]
  Clock.jump_after(20m + 30_500ms, 30m)
  runs.keeping(() => {
    var session = Session.new(Schedule {}, interval => Quarters.add(interval))
    tasks.limit_waits(30m + 500ms, () => {
      session.run(() => Probes<FakeLink>.dial("site-b.example", 7))
    })

    expect Console.out.utf8_lossy().count("\n") == 3
    session.finish()
  })

  Quarters.flush()
  expect Console.out.utf8_lossy().lines() == [
    "2027-03-01T09:00:00.000Z received=897/900 p99=20ms jitter=0s longest_burst=3 suspect=0/15",
    "2027-03-01T09:15:00.000Z received=331/331 p99=20ms jitter=0s longest_burst=0 suspect=1/6",
    "2027-03-01T09:50:00.000Z received=569/569 p99=20ms jitter=0s longest_burst=0 suspect=1/10",
    "2027-03-01T10:00:00.000Z received=1/1 p99=20ms longest_burst=0 suspect=1/1",
  ]
}

test "a program can still build intervals, compare them and keep them in a set" {
  (start, flags) = (Moment.epoch(), Flags {})
  built =
    Interval { number: 0, start, end: start, sent: 1, received: 0, lost: 1, delay: none, flags }
  expect Set.of([built, built]).size == 1 and built != Interval { ..built, number: 1 }
}

test "a program can tell a summary's two refusals apart" {
  (start, flags) = (Moment.epoch(), Flags {})
  empty =
    Interval { number: 0, start, end: start, sent: 0, received: 0, lost: 0, delay: none, flags }
  var summary = Summary.new(), refusals = List<Text>()
  summary.add(empty)
  for number in [0, 1] {
    summary.add(Interval { ..empty, number, sent: 1, lost: 1 }) catch e {
      refusals.push(match e {
        OutOfOrder(early) => "after {early.last}"
        MissingFigures(built) => "built {built.number}"
      })
    }
  }

  expect refusals == ["after 0", "built 1"]
}
END
stet build src/main.stet --dev -o app
stet test src/main.tests
