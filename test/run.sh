#!/bin/sh
# Runs the built program, $PROGRAM, in an empty folder.
set -eu

"$PROGRAM" --help | grep -q usage

code=0
"$PROGRAM" --buoy missing --winds w --currents c --coast l --ship s 2> err || code=$?
test "$code" = 2
grep -q 'no such file or folder' err
