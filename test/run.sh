#!/bin/sh
# Runs the built program, $PROGRAM, on real files. It starts in an empty folder.
set -eu

printf 'MBP (closed): P\nAI: AA\n' > table
printf '0.5 0.75 P\n0.75 1 AA\n' > line
"$PROGRAM" line --shapes table --fps 4 > out
diff - out <<'END'
4 frames at 4 fps, on ones

Frame   Time  Shape  Sounds
    1  0.000  rest
    2  0.250  rest
    3  0.500  MBP    P
    4  0.750  AI     AA
END
