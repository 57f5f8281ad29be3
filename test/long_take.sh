#!/bin/sh
# Three hours of speech with 108,000 brief closures: none is lost, and the end is still in sync.
set -eu

printf 'MBP (closed): P\nAI: AA\n' > table
awk 'BEGIN {
  for (ms = 0; ms < 10800000; ms += 100) {
    printf "%.3f %.3f P\n%.3f %.3f AA\n", ms / 1000, (ms + 5) / 1000, (ms + 5) / 1000, (ms + 100) / 1000
  }
}' > line

"$PROGRAM" line --shapes table --fps 30 > out 2> err
test ! -s err
test "$(grep -c borrowed out)" = 108000
test "$(sed -n 3p out)" = " Frame       Time  Shape  Sounds"
test "$(tail -n 1 out)" = "324000  10799.967  AI"

# With a lead, every frame shows what came that much later, to the very end. The first 100 frames
# have 34 closures, which are left out.
tail -n +104 out | awk '{ print $3 }' > later
"$PROGRAM" line --shapes table --fps 30 --lead 100 > out 2> err
test "$(head -n 1 out)" = "324,000 frames at 30 fps, on ones, 100 frames ahead"
tail -n +4 out | head -n 323900 | awk '{ print $3 }' | cmp - later
test "$(tail -n 100 out | grep -c rest)" = 100
test "$(grep -c 'before frame 1' err)" = 34
test "$(wc -l < err)" -eq 34

# That's so even if a frame isn't a whole number of microseconds.
printf '0 10799.9 AA\n10799.9 10800 P\n' > two_sounds
"$PROGRAM" two_sounds --shapes table --fps 23.976 > plain
"$PROGRAM" two_sounds --shapes table --fps 23.976 --lead 7 > out
test "$(awk '$4 == "P" { print $1 - 7 }' plain)" = "$(awk '$4 == "P" { print $1 }' out)"
test "$(wc -l < plain)" -eq "$(wc -l < out)"

# On twos at 10 fps there's one drawing for every two closures, so most of them can't fit.
"$PROGRAM" line --shapes table --fps 10 --on twos > out 2> err
test "$(tail -n +4 out | wc -l)" -eq 108000
test $(($(grep -c 'MBP  *P' out) + $(grep -c 'left out' err))) = 108000

# On mixed, that splits every pair, and each closure is still either shown or warned of.
"$PROGRAM" line --shapes table --fps 10 --on mixed > out 2> err
test "$(head -n 1 out)" = "108,000 frames at 10 fps, on twos, with 54,000 pairs on ones"
test "$(tail -n +4 out | wc -l)" -eq 108000
test $(($(grep -c 'MBP  *P' out) + $(grep -c 'left out' err))) = 108000

# Here every vowel is too brief for a drawing, and is followed by one that takes no time.
awk 'BEGIN {
  for (ms = 0; ms < 10800000; ms += 100) {
    vowel = (ms + 95) / 1000; end = (ms + 100) / 1000
    printf "%.3f %.3f P\n%.3f %.3f AA\n%.3f %.3f AA\n", ms / 1000, vowel, vowel, end, end, end
  }
}' > shut

"$PROGRAM" shut --shapes table --fps 30 > out 2> err
test "$(grep -c 'run together' err)" = 107999
test "$(grep -c 'takes no time' err)" = 108000
test "$(wc -l < err)" -eq 215999

# At 40 fps each closure has four frames, so on mixed every vowel but the last can part two of them.
"$PROGRAM" shut --shapes table --fps 40 --on mixed > out 2> err
test "$(head -n 1 out)" = "432,000 frames at 40 fps, on twos, with 107,999 pairs on ones"
test "$(grep -c 'AA (borrowed from MBP)' out)" = 107999
test "$(grep -c 'takes no time' err)" = 108000
test "$(wc -l < err)" -eq 108000

# Here each word is a brief vowel between two pauses, and every one is lost with a warning.
awk 'BEGIN {
  for (ms = 0; ms < 10800000; ms += 100) printf "%.3f %.3f AA\n", (ms + 95) / 1000, (ms + 100) / 1000
  print "10800.1 10801 P"
}' > words

"$PROGRAM" words --shapes table --fps 40 --on mixed > out 2> err
test "$(grep -c "don't open" err)" = 108000
test "$(wc -l < err)" -eq 108000

# Finding the warnings doesn't visit every drawing, so a sheet of any length starts at once.
printf '0 1 P\n9e9 9e9 P\n' > vast
test "$("$PROGRAM" vast --shapes table --fps 24 | head -n 1)" = "216,000,000,000 frames at 24 fps, on ones"

# Nor does mixed, even to find which of two vast closures has more frames.
printf '0 4e9 P\n4e9 4000000000.01 AA\n4000000000.01 9e9 P\n' > vast
test "$("$PROGRAM" vast --shapes table --fps 24 --on mixed | head -n 1)" = "216,000,000,000 frames at 24 fps, on twos, with 1 pair on ones"

# With a lead, the last frame may end later than any time that a file could give.
printf '0 9223372036854 P\n' > vast
test "$("$PROGRAM" vast --shapes table --fps 0.000001 --lead 1 | head -n 1)" = "9,223,373 frames at 0.000001 fps, on ones, 1 frame ahead"
