#!/bin/sh
# Tests the output and exit codes of the built program, $PROGRAM. It runs in an empty folder.
set -eu

"$PROGRAM" g4 c5 e5:2 > out 2> err
grep -qx 'tune: g4 c5 e5:2' err

code=0
"$PROGRAM" d4 > out 2> err || code=$?
test "$code" = 2
test ! -s out

# The sound doesn't replace a picture that was printed into the same file.
"$PROGRAM" c4 e4 > picture 2> err
code=0
"$PROGRAM" c4 e4 --wav both > both 2> err || code=$?
cmp picture both
test "$code" = 1
