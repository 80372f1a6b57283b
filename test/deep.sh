#!/bin/sh
# The tale has no bottom, so a sentence 100,000 levels down opens and folds like any other.
set -eu

deep=$(yes 2123 | head -n 25000 | tr -d '\n')
printf '%s\nfold\nfold 0\nprint\n' "$deep" | "$PROGRAM" > out

# A long number has a line to itself. These are the sentence, its three parts and the sentence.
depths=$(grep -E '^ *[123.]+$' out | tr -d '. ' | awk '{ printf "%d ", length }')
[ "$depths" = "100000 100001 100001 100001 100000 " ]
[ "$(tail -n 2 out)" = "The miller's daughter got the crown." ]
