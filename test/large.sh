#!/bin/sh
# Opens the tale very widely, and then very deeply.
set -eu

# Nine levels have 3^9 sentences, and only those have a number with nine digits.
yes more | head -n 9 | "$PROGRAM" > wide
[ "$(grep -cE '^([123]\.){8}[123]  ' wide)" = 19683 ]

# Opening one sentence 2,000 levels down leaves two more at each level, and three at the bottom.
deep=$(yes 2123 | head -n 500 | tr -d '\n')
printf '%s\nprint\nfold 0\nprint\n' "$deep" | "$PROGRAM" > deep
[ "$(wc -w < deep)" -gt 20000 ]
[ "$(tail -n 2 deep)" = "The miller's daughter got the crown." ]

# Loans are followed through both tales. Each person's is listed once, however far it's opened.
{ yes more | head -n 9; printf '%s\nloans\n' "$deep"; } | "$PROGRAM" > loans
[ "$(grep -c "The eel-catcher's boathook, back in" loans)" = 1 ]
[ "$(grep -c "The sign painter's paintbrush, back in" loans)" = 1 ]
[ "$(grep -c "The weevil's bodkin, back in" loans)" -gt 1 ]

# The short tale has a gesture once, and far fewer words.
{ yes more | head -n 9; printf '%s\nhelp\nprint\n' "$deep"; } | "$PROGRAM" | sed '1,/^that you opened last/d' > full
{ yes more | head -n 9; printf '%s\nhelp\nprint short\n' "$deep"; } | "$PROGRAM" | sed '1,/^that you opened last/d' > short
[ "$(tr '\n' ' ' < full | grep -o 'She counted to three\.' | wc -l)" -gt 100 ]
[ "$(tr '\n' ' ' < short | grep -o 'She counted to three\.' | wc -l)" = 1 ]
[ "$(wc -w < short)" -gt 20000 ]
[ "$(wc -w < short)" -lt "$(($(wc -w < full) * 2 / 3))" ]
