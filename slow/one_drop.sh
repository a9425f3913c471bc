#!/bin/sh
set -e

# Runs 1 ms intervals with a timeout of 60 s on real sockets, against a peer that answers every
# probe, one that drops probe 100 and one that answers none. Each takes 73 s. Run it from the top of
# the project, on a machine that isn't busy.
mkdir -p tmp
stet build slow/one_drop.stet -o tmp/one_drop
for peer in all drop none; do
  tmp/one_drop peer $peer | { read -r port; echo "$peer $(tmp/one_drop measure "$port")"; }
done | awk -F '[ =]' '
  function check(holds, problem) { if (!holds) { print "  " problem; failed = 1 } }
  {
    print
    if ($1 == "all") { check($7 == 0, "expected no loss"); usual = $11 }
    if ($1 == "drop") check($7 == 1, "expected one loss")
    if ($1 == "none") check($3 > 0 && $5 == 0, "expected no answer")
    check($11 < 2 * usual, "took twice the processor time or more")
  }
  END { exit failed || NR != 3 }
'
