#!/bin/sh
# Runs the built program, $PROGRAM, in an empty folder.
set -eu

printf 'account,amount,reason,fee\n10001111,1200.00,A,25.00\n' > returns.csv
"$PROGRAM" preview returns.csv | grep -qF 'Fee: $25.00'
"$PROGRAM" --help | grep -q usage
