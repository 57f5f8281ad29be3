#!/bin/sh
# If the sheet or a warning can't be written, the exit code says so.
set -eu

if [ ! -c /dev/full ]; then
  echo "there's no /dev/full" > "$SKIP_FILE"
  exit 0
fi

printf 'F (closed): F\nMBP (closed): P\n' > table
printf '0 0.09 F\n0.09 0.1 P\n' > line

# At 10 fps there's no room for the P, and only a warning tells of it.
code=0
"$PROGRAM" line --shapes table --fps 10 > out 2> /dev/full || code=$?
test "$code" = 3
test "$(tail -n 1 out)" = "    1  0.000  F      F"

# At 100 fps there's nothing to warn about.
"$PROGRAM" line --shapes table --fps 100 > out 2> /dev/full

code=0
"$PROGRAM" line --shapes table --fps 100 > /dev/full 2> err || code=$?
test "$code" = 3
grep -q '^lipsync: the sheet is incomplete: ' err
