#!/bin/sh
set -eu
# Runs the built program, $PROGRAM, on the examples.
examples=$(dirname "$0")/../examples

"$PROGRAM" "$examples/two-boats.json" > out
grep -q 'Meringue  Petrel  *6108-7200' out

"$PROGRAM" "$examples/cove.json" > out
grep -q 'Kittiwake  *drags' out

"$PROGRAM" "$examples/wind-shift.json" > out
grep -q 'On the forecast alone: 130 m east, 37 m north' out
