#!/bin/sh
# Runs the built program, $PROGRAM, on a copy of example/. It starts in an empty folder.
set -eu
cp -R "$(dirname "$0")/../example/." .

"$PROGRAM" releases releases > out
grep -qx '3.0: 2 changes, 5 factory files' out
