#!/bin/sh
# The forty panels of test/large.sh at 10%, in the ways that take longest. Each should take about
# a minute at most. Run it in an empty folder, with the built program's path in PROGRAM.
set -eu

sh "$(dirname "$0")/../test/large.sh"

# Two wings could curl toward each other in too many ways to settle every start.
"$PROGRAM" large.json large.svg --tolerance 10 --motors 40 > out
grep -F 'Clear: it opens in at most 11.1667 s with 40 motors.' out

# The shortest timer gives the most starts to try, and here they fall between samples.
"$PROGRAM" uneven.json large.svg --tolerance 10 --motors 40 --timer 0.01 > out
grep -F 'Every start is on a tick of the 0.01 s timer.' out

# One hinge is 100 times as fast as the rest, so they're sampled 100 times as often.
sed 's/"name": "-y 10",/& "degrees_per_second": 3000,/' large.json > fast.json
"$PROGRAM" fast.json fast.svg --tolerance 10 > out
grep -F 'Nothing overlaps at any of 19,000,001 steps' out
