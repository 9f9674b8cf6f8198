#!/bin/sh
# Runs the built program, $PROGRAM, with its output going to a full disk.
set -eu

printf 'account,amount,reason,fee\n10001111,1200.00,A,25.00\n20002222,80.10,D,15.00\n' > returns.csv
printf 'account,customer,name,email\n10001111,C1,Ann,ann@example.com\n20002222,C2,Bo,\n' > customers.csv
mkdir records

day="--day 2027-01-07"
inputs="$day --returns returns.csv --customers customers.csv --union Elm"
send="send $inputs --from office@union.example --relay 127.0.0.1:1 --no-tls --records records"

# Takes the exit code that's expected, and the arguments.
expect_code() {
  expected=$1
  shift
  code=0
  "$PROGRAM" "$@" > /dev/full 2> errors || code=$?
  if [ "$code" != "$expected" ] || [ ! -s errors ]; then
    echo "expected $expected and a message, but got $code from: $*" >&2
    exit 1
  fi
}

# The relay is down, so a notice is left to send, and is open.
expect_code 101 $send
expect_code 101 open --records records

# It's the same for every command, whatever it would have exited with.
expect_code 101 preview $inputs
expect_code 101 post $day --union Elm --records records
expect_code 101 settle $day --customer C1 --as handled --by Jo --records records
expect_code 101 open --records records
expect_code 101 $send
expect_code 101 settle $day --customer C1 --undo handled --by Jo --records records

# A refusal has no report to lose.
expect_code 2 open --records .

# Nor is one lost when it's larger than a pipe holds, and its reader is slow.
seq 5000 | sed 's/$/,1.00,A,1.00/' >> returns.csv
{ "$PROGRAM" $send || echo "exit code $?"; } | { sleep 3; tail -n 2; } > out
printf '1 notice left to send. Run the command again.\nexit code 1\n' | cmp - out
