#!/bin/sh
# Runs the built program, $PROGRAM, in an empty folder.
set -eu

# Prints what follows the reply to the last "help".
last_reply() { "$PROGRAM" | awk '/^that you opened last/ { text = ""; next } { text = text $0 "\n" } END { printf "%s", text }'; }

# The order of opening makes no difference.
printf '1.2.3\n3\n2.2.2.2\nhelp\nprint\n' | last_reply > forward
printf '2.2.2.2\n3\n1.2.3\nhelp\nprint\n' | last_reply > backward
[ "$(wc -w < forward)" -gt 100 ]
diff forward backward

# Bytes that aren't text are just a mistake, and a last line needs no newline.
printf '\377\376\nfold 1' | "$PROGRAM" > out
grep -qF "That isn't a command." out
grep -qF "1 isn't open." out
