#!/bin/sh
# Nothing is saved, so a reader gets a tale back by piping in its numbers. That takes seconds.
set -eu

echo > numbers
for _ in 1 2 3 4 5 6 7 8 9 10; do
  awk '{ print $0 1; print $0 2; print $0 3 }' numbers > longer
  mv longer numbers
done

{ cat numbers; sed 's/^/fold /' numbers; } | timeout 60 "$PROGRAM" > out

# Each of the 59,049 is shown when it's opened and when it's folded, and its three parts once.
[ "$(grep -cE '^([123]\.){9}[123]  ' out)" = 118098 ]
[ "$(grep -cE '^  ([123]\.){10}[123]  ' out)" = 177147 ]

# Nor do these commands on one sentence slow down with half a million showing elsewhere. If any of
# them went through the rest of the tale, this would take many minutes.
{
  yes more | head -n 12
  awk '{ print "fold " $0; print "facts " $0; print $0; print "more " $0 }' numbers
  echo 'fold 0'
} | timeout 60 "$PROGRAM" | tail -n 2 > out
[ "$(cat out)" = "0  The miller's daughter got the crown." ]
