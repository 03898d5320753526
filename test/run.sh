#!/bin/sh
# Tests the output and exit codes of the built program, $PROGRAM. It runs in an empty folder.
set -eu

"$PROGRAM" g4 c5 e5:2 > out 2> err
grep -qx 'tune: g4 c5 e5:2' err

code=0
"$PROGRAM" d4 > out 2> err || code=$?
test "$code" = 2
test ! -s out
