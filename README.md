# notices

Emails each customer of a credit union one notice of the day's returned checks, with the reasons
and fees. It's safe to rerun after a dropped connection or a crash: nobody gets a notice twice. It
also prints letters for those whom email can't reach, and follows every notice until it's closed.

## Running it

Build it with `stet release`, which writes the program to `out/main`. Ship that whole folder.

It reads two UTF-8 CSV files. Columns are found by name, and others are ignored. `returns.csv` is
the day's returns. `reason` is the bank's letter code (src/reasons.stet), and `check` is optional.
Returns that have that heading only in another case, such as `Check`, are refused. Other spellings,
such as `check_number`, are ignored, so those notices go without check numbers.

    account,check,amount,reason,fee
    10001111,501,1200.00,A,25.00
    20001111,77,80.10,D,15.00

`customers.csv` has a row for each account. `email` may be blank.

    account,customer,name,email
    10001111,C1,Ann Lee,ann@example.com
    20001111,C2,Bo Diaz,

Each file has to end with a line break, or it's refused as one that may have been cut short. A cut
between two rows can't be seen: checks after it are in no notice or list, and accounts after it count
as not being in the customers file.

To read the notices without sending or recording them:

    out/main preview --day 2027-01-07 --returns returns.csv --customers customers.csv \
      --union "Elm Credit Union"

To send them, make a records folder once, and use the same one for every run. It's all that stops a
second notice, so don't edit it or restore an older copy. It holds account numbers, names and
addresses. Every command refuses a folder that's neither empty nor already used as the records. A
wrong folder that's empty can't be caught, and from then on it counts as used. So does a wrong one
that an earlier release was run on, unless it's a day's folder, or has no days and holds the records.

    mkdir -m 700 records
    out/main send --day 2027-01-07 --returns returns.csv --customers customers.csv \
      --union "Elm Credit Union" --from office@union.example --relay localhost:2525 --records records

Repeat the command until it says that nothing is left:

    Notices for 2027-01-07: 1 sent now, 0 sent earlier.

    Customers without an address:
      Customer C2, Bo Diaz: no address is on file
        Account 20001111, check 77, $80.10, fee $15.00: The account is closed

    Nothing left to send.

A notice whose fate is unknown is listed too, with the time and message id to look for in the
relay's log. The exit code is 0 if nothing is left to send, 1 if something is, and 2 if a bad input,
another run or a disk error stopped it. It's 101 if the report couldn't be written, and a rerun
prints it again.

For notices that can't have gone, a rerun may add checks, correct fees and reasons, and change the
customers file. But it's refused if its returns lack a check that's in the day's saved notices, as
when a new file is run under yesterday's `--day`. A check is known by its account, number and amount,
and two alike need two rows. If the check really shouldn't be there, pass `--drop-checks`, which
overrides no other refusal. A day whose saved notices are missing or damaged isn't compared like this.

The relay has to offer STARTTLS, unless you pass `--no-tls`. If its certificate is from the union's
own authority, name that authority's PEM file in `SSL_CERT_FILE`. `send --help` has the other
options, and NOTES.md has the rules for unusual cases.

### Following notices to their end

"Nothing left to send" is only about one day's email. These three commands deal with the rest. They
need neither input file, since they go by the notices that were saved by each day's latest `send`
that wasn't refused. Like `send`, they exit with 2 if the records are missing, busy or damaged, and
with 101 if their output couldn't be written.

    out/main open --records records

lists every day's notices that are neither sent nor closed. It exits with 1, or says "Nothing is
open." and exits with 0.

    2027-01-07 Customer C2, Bo Diaz: needs a letter, 1 check, fees $15.00

| Standing | What to do |
|-|-|
| not sent yet | Rerun that day's `send` |
| fate unknown | Look for it in the relay's log, and `settle` it as `arrived` or `lost` |
| needs a letter | `post` it. Or correct the address and rerun `send`, unless its email was lost |
| not in the customers file | Correct the file and rerun `send`, or deal with it by hand |

To clear a day that was run by mistake, rerun it with `--drop-checks`, and either its own returns or
a file of no rows.

    out/main settle --day 2027-01-07 --customer C1 --as lost --by "Jo Park" --records records

records a finding, with the time and the name, which can't be blank or only white space. For an
unlisted account, pass `--account NUMBER` in place of `--customer`. `arrived` closes a notice of
unknown fate, and `lost` leaves it open, to get a letter. `handled` closes any other open notice,
which the office has dealt with by hand. Repeating a notice's latest finding changes nothing, and
anything else is refused with exit code 2.

    out/main settle --day 2027-01-07 --customer C1 --undo lost --by "Jo Park" --records records

takes back the notice's latest finding, which you have to name. The notice then stands as it did
before that finding, except that taking back `handled` also forgets a refusal of its address. You can
then take back the finding before it, or record any afresh. The record keeps the finding, with who
took it back and when. Any other finding is refused with exit code 2, and so is `lost` once its
letter has been posted. Don't go back to an earlier release after an `--undo`: it would drop the
findings that were taken back from any record that it rewrote.

    out/main post --day 2027-01-07 --union "Elm Credit Union" --records records > letters.txt

prints the day's letters, with a form feed between two, for customers who have no address or whose
email was lost. Each is recorded as posted, which closes it, before it's printed. So if the run or
the printer fails, add `--reprint`, which prints all of the day's posted letters and changes nothing.
Use `post`, and not `preview`, for a letter that you'll mail, or a rerun may email it too.

While a notice is closed or lost, it isn't emailed, and a rerun can't change or move its checks.
`send` counts the closed ones in its first line, and lists the lost ones among the customers without
an address.

**A day that was last run by an earlier release has no saved notices.** `open`, `arrived`, `lost` and
`--undo` go by its records alone, without names. So there `open` misses every notice with no record:
customers with a blank or malformed address, unlisted accounts, and notices that were never tried or
whose tries all ended before the body. It may also list a refused notice that has since been
corrected. Rerun that day's `send` to save its notices, which `post` and `handled` need. That also
emails any that are due, even one that you've since posted by hand, so leave that address blank, and
then record the notice as `handled`.

### Returns that repeat another day's

The returns file has no date, so `send` compares it with each other day that has a notice that may
have gone: one that's recorded as started, sent, uncertain, lost or closed. It refuses the file, with
exit code 2 and the latest such day, if either is true:
- The file has exactly the same returns as one that was run under that day, however long ago, and at
  least one of the checks in that day's notices that may have gone.
- That day is at most 14 days before or after `--day`, and the file has more than half of the checks
  in its notices that may have gone. A check is known by its account, number and amount, whatever
  its reason and fee.

Only in the first case does it say that the returns were already run. In the second it says how many
of the file's rows match a check in those notices, since it may be a new file and not a corrected one.

So if you gave the wrong `--day` and nothing went, just run the right one. If the same checks really
have come back, pass `--returned-again`, and keep passing it until one of the day's notices has gone.
`post` and `handled` are refused just when a rerun of their day would be, and take the same option.

These repeats still get through, and give their customers a second notice:
- A file that has half or fewer of the other day's checks, even if it has nothing else. A check
  whose account, number or amount was corrected counts as another check.
- A file that differs at all, under a day that's more than 14 days off, as after a slip in the month.
- A run with `--returned-again`.
- A rerun of returns that were already run under this `--day`, once one of this day's notices may
  have gone. It isn't compared again, whatever other days have sent since.
- A run with another records folder, or with an empty folder.

## Limits

- An email that the relay accepts, and that bounces later, can't be recorded as lost or get a letter
  from `post`.
- An unsent check that's carried into the next day's file goes twice if its first day is then rerun.
- A file that's deleted from the records isn't noticed. Deleting a record, or `lock` during a run,
  can send a notice twice.
- Once a file that was cut between rows has gone, the whole file can be refused under its day.
- A `--day` in the future is accepted.
- `open` knows nothing of a day whose every `send` was refused.
- `--reprint` doesn't tell new letters from those already mailed.
- A `--union` that's only white space is accepted.

## What's proved

The proofs start from the rows of the two files, and end at the calls to the disk and to the SMTP
client. They take Stet's own libraries as given. A notice "may have gone" if it's recorded as
started, sent, uncertain, lost or closed.

**Who is told what**
- Notices are made only from files that end with a line break.
- An account's owner, name and address are the ones in the customers file, and an account that
  isn't there is nobody's. That file's rows are refused just when two contradict each other.
- Every check is grouped into exactly one notice, which has only its owner's checks.
- A notice's fee total is the sum of its checks' fees. Its text has that total, and each check's
  reason and fee. That it has no other lines, and how an amount is spelled, are only tested.
- One email is written for each notice that's due, with that notice's own address and text. When it
  goes, the relay is given that one recipient and that body, and the record has that notice's checks.

**Nobody is emailed twice for one day**
- A body goes to the relay only after its notice has been recorded as started.
- A notice is recorded as sent only after the SMTP client has read the relay's acceptance.
- A `send` tries each customer at most once. It doesn't email a notice that may have gone, or
  replace its record. One that it started can be tried again only if the end of its body never
  left, or the relay refused it.
- A record counts as saved only once it has been durably written to its notice's file. A `send`
  reads all of the day's records first, or else stops. It can't tell that one has been deleted.
  That the disk keeps them through a crash, that a file's name is the same from run to run and
  differs between notices, and that two runs can't overlap, are only tested. That no notice has
  two records is checked on every run.
- A folder's lock file, which every command needs before it writes, is made only once the folder has
  passed as the records. Which folders pass is only tested.
- A rerun sends nothing if its files would change the checks in a notice that may have gone. No
  other files are refused for that reason.

**Returns that repeat another day's are refused,** apart from the repeats above that get through
- Nothing is sent until the returns have been compared with every other day, by the rule above. The
  records that the rule needs are all read, or else the run stops. The comparison is skipped only
  for a file of no rows, with `--returned-again`, or for returns that have been run under this day,
  once one of its notices may have gone.
- Returns are refused as a repeat only for another day that meets the rule, so never unless they
  share a check with one of its notices that may have gone. A run that's refused doesn't mark them as
  its day's.
- A refusal is for returns that were already run just when that day has their marker. Otherwise it
  has the count of the file's rows that match a check in that day's notices that may have gone.
  The words of both messages are only tested.
- `post` and `handled` put all of their day's saved checks through that same comparison first.
- Returns are known to have been run under a day by a marker in its folder. That a run leaves one,
  that it matches just the same returns, and that a refusal names the latest day, are only tested.

**What the operator is told**
- Each notice is counted as sent, counted as closed, or in exactly one of the report's three lists.
  The lists of unknown fates and of customers without an address print every check of each notice.
  What a check's line says, the printed counts of notices sent and closed, and that nothing is
  printed twice or under the wrong heading, are only tested.
- A notice is listed as without an address only if its email was lost, or if it can't have gone and
  has nowhere to go: its account is unlisted, or its address is blank, malformed or refused.
- An address is recorded as refused only for a 5xx reply to the recipient whose status starts with
  5.1 or 5.2. Which of those statuses count is only tested.
- A `send` that gets as far as its report says "Nothing left to send" and exits with 0 if no notice
  is due. Otherwise it gives the number that are due, which leaves out those of unknown fate, says
  to run again, and exits with 1.
- Any command that finishes exits with 101, in place of its own code, if its output was lost, as on
  a full disk. A pipe that's closed early ends it before that, with 141.

**Every saved notice is followed to its end**
- `send` durably saves all of its notices before it mails any, and saves none if it's refused as a
  repeat or for changing a notice. They replace the day's earlier ones.
- Without `--drop-checks`, no check leaves a day's saved notices, unless those are damaged: they
  can't be decoded, have two notices for one owner, or disagree with the day's records. A run is
  refused for this only if it lacks one of their checks, and it then saves nothing.
- `open`, `settle` and `post` read just those notices back, or stop if they can't. That they agree
  with the day's records is checked each time. But if the day's file of notices is missing, the day
  is taken for an earlier release's, and `open` misses the notices that have no record.
- `open` reads every day in the folder, and prints an entry with the day and the addressee for each
  of those notices that's neither sent nor closed. It exits with 0 just when there's no entry. The
  order, the rest of each entry, the count, and that it prints no others, are only tested.
- `settle` records `arrived` or `lost` only for a notice of unknown fate, and `handled` only for
  another that's open, with that notice's checks and the person's name. Repeating the latest finding
  saves nothing, and it's never wrong in saying that a finding doesn't fit. Which finding is the
  latest is only tested.
- `post` records a letter only for a customer whose email can't have gone, or is recorded as lost. It
  prints a letter only after it's recorded as posted, and one that finishes has printed every letter
  that's needed. A reprint saves no record. That it records no other notice as posted, and prints no
  letter twice in a run, are only tested.

**A finding can be taken back, and is never erased**
- A command that rewrites a record keeps every finding, with who made it, who took it back, and when.
- `--undo` changes that notice's record alone, and records the person's name. If it refuses, it
  changes none.
- It takes a finding back just when you name the latest one, and the notice hasn't been sent or
  posted since.
- After `arrived` or `lost` is taken back, the notice's fate is unknown. That its "To …" line, and
  the reason for the doubt, are the same as before the finding is only tested.
- After `handled` is taken back, the notice is open. If an earlier finding still stands, such as
  `lost`, it can't be emailed. Otherwise it counts as not yet emailed, and it's only tested that no
  email had gone.

The compiler also checks that a started notice is always handed on to be recorded as sent, released
or uncertain. If that record can't be written, the notice stays started, and is listed as unknown.
It checks too that only `send` sends a body or saves notices, that only `send`, `settle` and `post`
write a record, that `--undo` never compares days, and that `preview` sends and saves nothing.

## What's only tested

Besides the above: reading the command line and the CSV, the wording and the reason codes, the times
that are recorded, TLS, which troubles with the relay stop a run early, noticing that it hung up
before a body's end, and that a run gets to the end when the disk and the relay work.

The tests kill the program, cut the power and fail the disk as it sends, and as it retries a body
that the relay refused. They run several copies at once, try each kind of reply at each stage of
SMTP, with and without pipelining, and run the built program against a relay that drops connections
in place of each reply. They also kill, cut the power and fail the disk as `settle`, `--undo` and
`post` run, race `settle` and `post` against `send` and `--undo` against `post`, and check long
series of all of these and `open` against a plain model. They try every command on each kind of wrong
folder, and with its output on a full disk.
