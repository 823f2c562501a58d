#!/bin/sh
# Tests that the built program, $PROGRAM, starts. It runs in an empty folder.
set -eu
"$PROGRAM" --help | grep -q -e --threshold
