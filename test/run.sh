#!/bin/sh
# Runs the built program, $PROGRAM, in an empty folder.
set -eu

printf 'account,amount,reason,fee\n10001111,1200.00,A,25.00\n' > returns.csv
printf 'account,customer,name,email\n10001111,C1,Ann Lee,ann@example.com\n' > customers.csv
"$PROGRAM" preview --day 2027-01-07 --returns returns.csv --customers customers.csv --union Elm > out
grep -qF 'Total fees: $25.00' out
"$PROGRAM" --help > out
grep -q usage out
