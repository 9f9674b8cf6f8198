# notices

Emails each customer of a credit union one notice of the day's returned checks, with the reasons
and fees. It's safe to rerun after a dropped connection or a crash: nobody gets a notice twice.

## Running it

Build it with `stet release`, which writes the program to `out/main`. Ship that whole folder.

It reads two UTF-8 CSV files. Columns are found by name, and others are ignored. `returns.csv` is
the day's returns. `reason` is the bank's letter code (src/reasons.stet), and `check` is optional.

    account,check,amount,reason,fee
    10001111,501,1200.00,A,25.00
    20001111,77,80.10,D,15.00

`customers.csv` has a row for each account. `email` may be blank.

    account,customer,name,email
    10001111,C1,Ann Lee,ann@example.com
    20001111,C2,Bo Diaz,

Each file has to end with a line break, or it's refused as one that may have been cut short. A cut
between two rows can't be seen: checks after it are in no notice or list, and accounts after it count
as not being in the customers file.

To read the notices without sending them, or to print one for the post:

    out/main preview --day 2027-01-07 --returns returns.csv --customers customers.csv \
      --union "Elm Credit Union"

To send them, make a records folder once, and use the same one for every run. It's all that stops a
second notice, so don't edit it or restore an older copy. It holds account numbers.

    mkdir -m 700 records
    out/main send --day 2027-01-07 --returns returns.csv --customers customers.csv \
      --union "Elm Credit Union" --from office@union.example --relay localhost:2525 --records records

Repeat the command until it says that nothing is left:

    Notices for 2027-01-07: 1 sent now, 0 sent earlier.

    Customers without an address:
      Customer C2, Bo Diaz: no address is on file
        Account 20001111, check 77, $80.10, fee $15.00: The account is closed

    Nothing left to send.

A notice whose fate is unknown is listed too, with the time and message id to look for in the
relay's log. The exit code is 0 if nothing is left to send, 1 if something is, and 2 if a bad input,
another run or a disk error stopped it. It's 101 if the report couldn't be written, and a rerun
prints it again.

The relay has to offer STARTTLS, unless you pass `--no-tls`. If its certificate is from the union's
own authority, name that authority's PEM file in `SSL_CERT_FILE`. `send --help` has the other
options, and NOTES.md has the rules for unusual cases.

### Returns that repeat another day's

The returns file has no date, so `send` compares it with each other day that has a notice that may
have gone: one that's recorded as started, sent or uncertain. It refuses the file, with exit code 2
and the latest such day, if either is true:
- The file has exactly the same returns as one that was run under that day, however long ago, and at
  least one of the checks in that day's notices that may have gone.
- That day is at most 14 days before or after `--day`, and the file has more than half of the checks
  in its notices that may have gone. A check is known by its account, number and amount, whatever
  its reason and fee.

So if you gave the wrong `--day` and nothing went, just run the right one. If the same checks really
have come back, pass `--returned-again`, and keep passing it until one of the day's notices has gone.

These repeats still get through, and give their customers a second notice:
- A file that has half or fewer of the other day's checks, even if it has nothing else. A check
  whose account, number or amount was corrected counts as another check.
- A file that differs at all, under a day that's more than 14 days off, as after a slip in the month.
- A run with `--returned-again`.
- A rerun of returns that were already run under this `--day`, once one of this day's notices may
  have gone. It isn't compared again, whatever other days have sent since.
- A run with another records folder.

## What's proved

The proofs start from the rows of the two files, and end at the calls to the disk and to the SMTP
client. They take Stet's own libraries as given.

**Who is told what**
- Notices are made only from files that end with a line break.
- An account's owner, name and address are the ones in the customers file, and an account that
  isn't there is nobody's. That file's rows are refused just when two contradict each other.
- Every check is grouped into exactly one notice, which has only its owner's checks.
- A notice's fee total is the sum of its checks' fees. Its text has that total, and each check's
  reason and fee. That it has no other lines, and how an amount is spelled, are only tested.
- One email is written for each notice that's due, with that notice's own address and text. When it
  goes, the relay is given that one recipient and that body, and the record has that notice's checks.

**Nobody is told twice**
- A body goes to the relay only after its notice has been recorded as started.
- A notice is recorded as sent only after the SMTP client has read the relay's acceptance.
- A run tries each customer at most once. It doesn't send a notice that's recorded as started, sent
  or uncertain, or replace that record. One that it started is released for another try only if its
  end never left, or the relay refused it.
- A record counts as saved only once it has been durably written, as JSON that means that record,
  to its customer's file for that day. A run reads every such file before it sends, or else stops.
  That the disk keeps them through a crash, that a file's name is the same from run to run and
  differs between customers, and that two runs can't overlap, are only tested. That no customer has
  two records is checked on every run.
- A rerun's files pass their check if, and only if, they give each notice that may have gone the
  same checks as before. Nothing is sent unless they pass.

**No day's returns go out under another day**
- Nothing is sent until the returns have been compared with every other day in the records folder,
  by the rule above, unless they're empty, `--returned-again` is given, or they've been run under
  this day and one of its notices may have gone. The records that the rule needs are all read, or
  else the run stops.
- Returns are refused as a repeat only for another day that meets the rule, so never for one on which
  no notice can have gone. A run that's refused doesn't mark them as its day's.
- Returns are known to have been run under a day by a marker in its folder. That a run leaves one,
  that it matches just the same returns, and that a refusal names the latest day, are only tested.

**What the operator is told**
- Each notice is either counted as sent, or in exactly one of the report's three lists. The lists of
  unknown fates and of customers without an address print every check of each notice. What a
  check's line says, the printed counts of notices sent, and that nothing is printed twice or under
  the wrong heading, are only tested.
- A notice is listed as without an address only if it can't have gone, and its account is unlisted,
  its address isn't one, or a refusal of that very address is recorded. One is recorded only for a
  5xx reply to the recipient whose status starts with 5.1 or 5.2. Which of those statuses count is
  only tested.
- A `send` that gets as far as its report says "Nothing left to send" and exits with 0 if no notice
  is due. Otherwise it gives the number that are due, which leaves out those of unknown fate, says
  to run again, and exits with 1.

The compiler also checks that a started notice is always handed on to be recorded as sent, released
or uncertain. If that record can't be written, the notice stays started, and is listed as unknown.
It checks too that no other code sends a body or writes a record, and that `preview` sends and
saves nothing.

## What's only tested

Besides the above: reading the command line and the CSV, the wording and the reason codes, TLS,
which troubles with the relay stop a run early, noticing that it hung up before a body's end, and
that a run gets to the end when the disk and the relay work.

The tests kill the program, cut the power and fail the disk as it sends, and as it retries a body
that the relay refused. They run several copies at once, try each kind of reply at each stage of
SMTP, with and without pipelining, and run the built program against a relay that drops connections
in place of each reply.
