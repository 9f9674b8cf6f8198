# notices

Emails each customer of a credit union one notice of the day's returned checks, with the reasons
and fees. It's safe to rerun after a dropped connection or a crash: nobody gets a notice twice.

## Running it

Build it with `stet release`, which writes the program to `out/main`. Ship that whole folder.

It reads two UTF-8 CSV files. Columns are found by name, and others are ignored. `returns.csv` is
the day's returns. `reason` is the bank's letter code (src/reasons.stet), and `check` is optional.

    account,check,amount,reason,fee
    10001111,501,1200.00,A,25.00
    20001111,77,80.10,D,15.00

`customers.csv` has a row for each account. `email` may be blank.

    account,customer,name,email
    10001111,C1,Ann Lee,ann@example.com
    20001111,C2,Bo Diaz,

To read the notices without sending them, or to print one for the post:

    out/main preview --day 2027-01-07 --returns returns.csv --customers customers.csv \
      --union "Elm Credit Union"

To send them, make a records folder once, and use the same one for every run. It's all that stops a
second notice, so don't edit it or restore an older copy. It holds account numbers.

    mkdir -m 700 records
    out/main send --day 2027-01-07 --returns returns.csv --customers customers.csv \
      --union "Elm Credit Union" --from office@union.example --relay localhost:2525 --records records

Repeat the command until it says that nothing is left:

    Notices for 2027-01-07: 1 sent now, 0 sent earlier.

    Customers without an address:
      Customer C2, Bo Diaz: no address is on file
        Account 20001111, check 77, $80.10, fee $15.00: The account is closed

    Nothing left to send.

A notice whose fate is unknown is listed too, with the time and message id to look for in the
relay's log. The exit code is 0 if nothing is left to send, 1 if something is, and 2 if a bad input,
another run or a disk error stopped it.

The relay has to offer STARTTLS, unless you pass `--no-tls`. If its certificate is from the union's
own authority, name that authority's PEM file in `SSL_CERT_FILE`. `send --help` has the other
options, and NOTES.md has the rules for unusual cases.

## What's proved

- A notice's fee total is the sum of its checks' fees. Printing them is only tested.
- Every check is grouped into exactly one notice, which has only its owner's checks. Looking up an
  account's owner, and turning each notice into an email or an entry in the report, are only tested.
- A body goes to the relay only after its notice has been recorded as started.
- A notice is recorded as sent only after the SMTP client has read the relay's acceptance.
- A notice that's recorded as started, sent or uncertain isn't sent, and one that was started is
  released for another try only if its end never left, or the relay refused it. That records survive
  a crash and are read back, and that two runs can't overlap, are only tested.
- A rerun's files pass their check only if they give each notice that may have gone the same checks
  as before.

The compiler also checks that a started notice is always handed on to be recorded as sent, released
or uncertain. If that record can't be written, the notice stays started, and is listed as unknown.

## What's only tested

Reading the files, the wording, the report, TLS, and refusing one file under two days. The tests
kill the program, cut the power and fail the disk as it sends, run several copies at once, and run
the built program against a relay that drops connections at every stage.
