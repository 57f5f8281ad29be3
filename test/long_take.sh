#!/bin/sh
# Three hours of speech with 108,000 brief closures: none is lost, and the end is still in sync.
set -eu

printf 'MBP (closed): P\nAI: AA\n' > table
awk 'BEGIN {
  for (ms = 0; ms < 10800000; ms += 100) {
    printf "%.3f %.3f P\n%.3f %.3f AA\n", ms / 1000, (ms + 5) / 1000, (ms + 5) / 1000, (ms + 100) / 1000
  }
}' > line

"$PROGRAM" line --shapes table --fps 30 > out 2> err
test ! -s err
test "$(grep -c borrowed out)" = 108000
test "$(sed -n 3p out)" = " Frame       Time  Shape  Sounds"
test "$(tail -n 1 out)" = "324000  10799.967  AI"

# On twos at 10 fps there's one drawing for every two closures, so most of them can't fit.
"$PROGRAM" line --shapes table --fps 10 --on twos > out 2> err
test "$(tail -n +4 out | wc -l)" -eq 108000
test $(($(grep -c 'MBP  *P' out) + $(grep -c 'left out' err))) = 108000
