#!/bin/sh
set -e

# Runs the demo, which uses real sockets and the real clock. A busy machine may hold it up, so an
# interval's counts are only judged if it isn't flagged.
mkdir -p tmp
stet build demo/main.stet -o tmp/demo
tmp/demo > tmp/demo.txt
cat tmp/demo.txt

awk '
  function check(holds, problem) { if (!holds) { print "line " NR ": " problem; failed = 1 } }
  {
    sent = substr($2, 6) + 0; received = substr($3, 10) + 0; lost = substr($4, 6) + 0
    check($1 ~ /\.000Z$/, "not on a whole second")
    check($1 > previous, "out of order")
    check(received + lost == sent, "the counts do not add up")
    if (NR == 1) check(/partial/, "the first interval is not partial")

    # The peer drops each probe whose position is a multiple of ten.
    dropped = int((total + sent) / 10) - int(total / 10)
    if (!/suspect/) check(lost == dropped, "expected " dropped " losses")
    previous = $1; last = $0; total += sent; answered += received
  }
  END {
    check(last ~ /partial/, "the last interval is not partial")
    check(answered > 0, "no probe was answered")
    exit failed
  }
' tmp/demo.txt
