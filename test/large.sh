#!/bin/sh
# Opens the tale very widely, and then very deeply.
set -eu

# Nine levels have 3^9 sentences, and only those have a number with nine digits.
yes more | head -n 9 | "$PROGRAM" > wide
[ "$(grep -cE '^([123]\.){8}[123]  ' wide)" = 19683 ]

# Opening one sentence 2,000 levels down leaves two more at each level, and three at the bottom.
deep=$(yes 2123 | head -n 500 | tr -d '\n')
printf '%s\nprint\nfold 0\nprint\n' "$deep" | "$PROGRAM" > deep
[ "$(wc -w < deep)" -gt 20000 ]
[ "$(tail -n 2 deep)" = "The miller's daughter got the crown." ]

# Loans are followed through both tales. Each person's is listed once, however far it's opened.
{ yes more | head -n 9; printf '%s\nloans\n' "$deep"; } | "$PROGRAM" > loans
[ "$(grep -c "The eel-catcher's boathook, back in" loans)" = 1 ]
[ "$(grep -c "The sign painter's paintbrush, back in" loans)" = 1 ]
[ "$(grep -c "The weevil's bodkin, back in" loans)" -gt 1 ]
