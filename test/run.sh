#!/bin/sh
# Runs the built program, $PROGRAM, in an empty folder.
set -eu

"$PROGRAM" < /dev/null > out
grep -qF "The miller's daughter got the crown." out
