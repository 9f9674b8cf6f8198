# notices

This program is for a credit union's back office. Each morning it reads the file of checks that
bounced overnight, and writes each customer one notice that lists their checks, the reasons and the
fees. It emails the notices through the union's mail relay, and prints letters for those whom email
can't reach. You can rerun it after a dropped connection or a crash, and it won't send a day's
notice twice.

It has five commands. `preview` shows the notices, `send` emails them, `open` lists those that still
need something done, `post` prints the letters, and `settle` records what a person has found out.

## Words that it uses

- The **records** are a folder in which the program keeps what has become of each notice.
- A day's **saved notices** are the copy that `send` keeps in the records, from its latest run that
  wasn't refused. `open`, `settle` and `post` go by these, and need no input files.
- A notice's **fate is unknown** if its email had started to go, and the relay's answer was never
  recorded. The program doesn't send it again, so a person has to look in the relay's log.
- A **finding** is what a person records about a notice. It's `arrived` or `lost` for an email of
  unknown fate, and `handled` for any other open notice that the office has dealt with by hand.
- A notice is **closed** once it's posted as a letter, or recorded as `arrived` or `handled`. It's
  **open** until it's sent or closed.
- A notice **may have gone** if it's sent, closed, lost or of unknown fate. Such a notice is never
  emailed, and a rerun can't change its checks.

## A morning's notices

Only `send` talks to the relay. This example starts with the relay down, so you need one only for
step 6. Build the program, and go to an empty folder:

    stet release -o out/notices
    PATH="$PWD/out:$PATH"
    cd "$(mktemp -d)"

To install it elsewhere, copy the whole of `out/`.

**1. Get the two files.** One has the day's returns, and the other has a row for each account.

```sh
cat > returns.csv <<END
account,check,amount,reason,fee
10001111,501,1200.00,A,25.00
20002222,77,80.10,D,15.00
END
cat > customers.csv <<END
account,customer,name,email
10001111,C1,Ann Lee,ann@example.com
20002222,C2,Bo Diaz,
END
```

Both are UTF-8 CSV, and have to end with a line break. Columns are found by name, and others are
ignored. `reason` is the bank's code (src/reasons.stet), `check` is optional, and `email` may be
blank.

**2. Read the notices.** `preview` sends and records nothing. Its output begins with Ann's notice.

```sh
notices preview --day 2027-01-07 --returns returns.csv --customers customers.csv \
  --union "Elm Credit Union" | head -n 13
```
```text
----- Customer C1, Ann Lee
Dear Ann Lee,

The following check was returned unpaid, as reported to us on 2027-01-07.

Check 501 for $1,200.00, account ending in 1111
  There was not enough money in the account. Fee: $25.00

Total fees: $25.00

If you have any questions, please contact us.

Elm Credit Union
```

**3. Send them.** Make the records folder once, and use the same one every day. It's all that stops
a second notice, so never edit it or restore an older copy. It holds account numbers, names and
addresses.

```sh
mkdir -m 700 records
notices send --day 2027-01-07 --returns returns.csv --customers customers.csv \
  --union "Elm Credit Union" --from office@union.example --records records \
  --relay localhost:2525 --no-tls
```
```text
Notices for 2027-01-07: 0 sent now, 0 sent earlier.

Customers without an address:
  Customer C2, Bo Diaz: no address is on file
    Account 20002222, check 77, $80.10, fee $15.00: The account is closed

Not sent yet:
  Customer C1, Ann Lee: couldn't connect to the relay: connection refused

1 notice left to send. Run the command again.
```

Leave out `--no-tls` if your relay offers STARTTLS. If its certificate is from the union's own
authority, name that authority's PEM file in `SSL_CERT_FILE`.

**4. See what's open, and print the letters.** `open` lists the open notices of every day.

```sh
notices open --records records
notices post --day 2027-01-07 --union "Elm Credit Union" --records records > letters.txt
```
```text
2027-01-07 Customer C1, Ann Lee: not sent yet, 1 check, fees $25.00
2027-01-07 Customer C2, Bo Diaz: needs a letter, 1 check, fees $15.00

2 notices open.
```

`post` has recorded Bo's letter as posted, and written it to `letters.txt`. If the run or the
printer fails, add `--reprint` to get all of the day's posted letters again.

| If `open` says | Do this |
|-|-|
| not sent yet | Rerun that day's `send`. |
| fate unknown | Look in the relay's log for the time and message id that it gives, and record `arrived` or `lost`. |
| needs a letter | Run `post`. Or correct the address and rerun `send`, unless the email was lost. |
| not in the customers file | Correct the file and rerun `send`, or deal with it by hand and record `handled`. |

**5. Record any findings.** This records one, and then takes it back as a mistake. For an account
that isn't in the customers file, pass `--account NUMBER` in place of `--customer`.

```sh
notices settle --day 2027-01-07 --customer C1 --as handled --by "Jo Park" --records records
notices settle --day 2027-01-07 --customer C1 --undo handled --by "Jo Park" --records records
```
```text
2027-01-07 Customer C1, Ann Lee: recorded as handled.
2027-01-07 Customer C1, Ann Lee: handled is taken back.
```

**6. Rerun `send` until nothing is left.** This step needs a relay at `localhost:2525`.

```sh
notices send --day 2027-01-07 --returns returns.csv --customers customers.csv \
  --union "Elm Credit Union" --from office@union.example --records records \
  --relay localhost:2525 --no-tls
notices open --records records
```
```text
Notices for 2027-01-07: 1 sent now, 0 sent earlier, 1 closed.

Nothing left to send.
Nothing is open.
```

`send` exits with 1 while a notice is left to send, and `open` does while one is open. Otherwise a
command exits with 0, or with 2 if it's refused or stopped by an error, or with 101 if its output
couldn't be written. Each command has `--help`, and NOTES.md has the rules for unusual cases.

## When a file is refused

**It lacks a check.** A rerun may add checks and make corrections, for notices that can't have gone.
But it's refused if it lacks a check that's in the day's saved notices, as when a new file is run
under yesterday's `--day`. If the check shouldn't be there, pass `--drop-checks`. To clear a day
that was run by mistake, use that option with the day's own returns, or with a file of no rows.

**It repeats another day's.** The returns file has no date, so `send` compares it with the notices
of other days that may have gone. A check is known by its account, number and amount. The file is
refused in either of these cases:
- The very same returns were run under another day, however long ago, and they have at least one of
  the checks in those notices.
- Another day is at most 14 days before or after `--day`, and the file has more than half of the
  checks in those notices.

If you gave the wrong `--day`, run the right one. If the same checks really have come back, pass
`--returned-again`, and keep passing it until one of the day's notices has gone.

## Limits

**The input**
- A file that's cut between two rows looks whole. Checks after the cut are in no notice or list, and
  accounts after it count as not being in the customers file. Once such a file has gone, the whole
  file can be refused under its day.
- A heading such as `check_number` is ignored, so the notices go without check numbers.
- A `--day` in the future is accepted, and so is a `--union` that's only white space.

**A customer can get a second notice** in these cases:
- A file has half or fewer of the checks that may have gone on another day, even if it has no
  others. A check whose account, number or amount was corrected counts as another check.
- A file that differs at all is run under a day that's more than 14 days off.
- The run has `--returned-again`, or uses another records folder or an empty one.
- Returns are rerun under a day that they were already run under, once one of its notices may have
  gone. They aren't compared again, whatever other days have sent since.
- An unsent check is carried into the next day's file, and its first day is then rerun.
- You mail a notice that `preview` printed. Use `post`, or a rerun may email it too.

**Following up**
- An email that the relay accepts, and that bounces later, can't be recorded as lost or get a letter
  from `post`.
- `open` knows nothing of a day whose every `send` was refused.
- `--reprint` doesn't tell new letters from those already mailed.
- If output goes to a pipe that's closed early, the command ends with 141, and not 101.

**The records**
- A file that's deleted from the records isn't noticed. Deleting a record, or `lock` during a run,
  can send a notice twice. A day whose saved notices are deleted is taken for an earlier release's.
- If a day's saved notices are missing or damaged, a rerun can drop checks without `--drop-checks`.
- A wrong folder is refused, unless it's empty, and from then on that one counts as the records. So
  does a wrong one that an earlier release was run on, unless it's a day's folder, or has no days
  and holds the records.

**Earlier releases**
- Don't go back to an earlier release after an `--undo`. It would drop the findings that were taken
  back from any record that it rewrote.
- A day that was last run by a release that saved no notices has only its records, without names.
  There `open` misses every notice with no record: those with a blank or malformed address, unlisted
  accounts, and emails that never started to go. It may also list a refused notice that has since
  been corrected.
- `post` and `handled` need you to rerun such a day's `send` first. That emails any notice that's
  due, so if you've posted one by hand, leave its address blank, and then record it as `handled`.

## What's proved, and what's only tested

The proofs start from the rows of the two files, and end at the calls to the disk and to the SMTP
client. They take Stet's own libraries as given, and the limits above still apply.

**Who is told what.** Notices are made only from files that end with a line break. Every check is in
exactly one notice, which has only its owner's checks, and is emailed only to that owner's address.
Its text has each check's reason and fee, and a total that's the sum of those fees. The rest of its
wording, and how an amount is spelled, are only tested.

**Nobody is emailed twice for one day.** An email's body leaves only after its notice is durably
recorded as started, and it's recorded as sent only after the relay accepts it. `send` reads all of
the day's records first. It doesn't email a notice that may have gone, and sends nothing if its
files would change that notice's checks. It's only tested that the disk keeps records through a
crash, that each notice always has a file name of its own, and that two runs can't overlap.

**Repeats are refused.** `send`, `post` and `handled` first compare the day's checks with the other
days, by the rule above. They skip that only for a file of no rows, with `--returned-again`, or for
the reruns that the limits name. Returns are refused as a repeat only if they meet the rule.
Recognizing the very same returns, and naming the latest such day, are only tested.

**No notice is overlooked.** `send` saves its notices before it mails any. Without `--drop-checks`,
no check leaves saved notices that are undamaged. In the report, each notice is counted as sent or
closed, or is in exactly one list, and `send` exits with 0 only if none is left to send. `open`
prints an entry for each saved notice that's open. The layout of both, and their other details, are
only tested.

**Letters and findings.** `post` records a letter only for a customer whose email can't have gone or
was lost, and prints it only after it's recorded. One that finishes has printed every letter that's
needed. `settle` records only a finding that fits the notice, and no command erases one. `--undo`
changes that notice's record alone, and never reopens one that was sent or posted. It's only tested
that a run prints no letter twice, and that no email had gone when taking back `handled` lets a
notice be emailed.

**These are only tested, too:** reading the command line and the CSV, the reason codes, the recorded
times, which folders pass as the records, TLS, most of the handling of the relay's replies, and that
a run gets to its end when the disk and the relay work. The tests kill the program, cut the power,
fail the disk, run several commands at once, and compare long series of commands with plain models.

## Changing it

src/main.stet is the command line, and hands each command to a module of its own. Each module begins
by saying what it's for. The tests of the whole program are in src/scenes/, by subject, and share
the helpers in `back_office.tests`. The scripts in test/ run the built program, on this page's
example too. Before you land a change, run `stet prove --thorough` and
`stet test --thorough --scripts`.
