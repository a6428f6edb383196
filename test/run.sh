#!/bin/sh
# Runs the built program, $PROGRAM, on real files.
set -eu

cat > tally.py <<'END'
open("was_run", "w")
print("was run")
boxes = 3
END
"$PROGRAM" tally.py > out
diff - out <<'END'
<script>, line 1
  at the end, after line 3
    boxes == 3
END
test ! -e was_run

code=0
"$PROGRAM" tally.py > /dev/full 2> err || code=$?
test "$code" = 3
grep -q 'the output is incomplete' err
