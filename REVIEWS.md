# Reviews

## 2027-01-07, at 98874cb

One small bug. I found no second notice, lost finding, wrong total or panic, beyond the gaps that
README.md and NOTES.md name. Those that could hurt someone are listed below for the owner.

### What I tried, on the built program
- About 25 replies, sound and malformed, at each stage of SMTP, with and without TLS. A relay that
  takes 100 to 570 seconds to answer. Signals as it sends, a second run during the first, and a kill
  or a disk error at its writes, syncs and renames.
- CSV with a byte-order mark, stray commas and quotes, a second header and the largest amounts. Odd
  and very long names and addresses. Records that are cut short, missing or behind a link.
- 250 random series of 40 commands over two days, with corrected files and a failing relay. Nobody
  was emailed or posted twice, no finding was erased, `--undo` changed one record at most, and
  `open` was as before once a finding was taken back, apart from a forgotten refusal.
- 10,000 emails (55 s), 10,000 letters (7 s), 600,000 checks (3 s), and `open` on 1,500 days (0.4 s).

### Bug
**1. `send` exits with 1, not 101, if it can't write its report and a notice is left to send.** Minor.
- Input: README.md's two files and its `send` command, with the relay down and `> /dev/full`.
- Right answer: exit code 101. README.md says "It's 101 if the report couldn't be written", and 1 is
  what an ordinary run gives, so a script can't tell that this report is missing.
- What it did: it said "The program couldn't write its standard output." on standard error, and
  exited with 1. With nothing left to send, it does exit with 101. No record is harmed.

### For the owner to decide
I saw each of these. None breaks a rule as it's written. The worst are first.

1. **Today's file under yesterday's `--day` silently drops yesterday's notices, if none has gone.**
   Run the 6th with the relay down, or with only customers who need letters. Then run the 7th's file
   with `--day` still the 6th. It's mailed as the 6th's, and `open` says "Nothing is open.", though
   the 6th's customers were never told. The 6th's own file is then refused under its day. A rerun
   with a file that has lost some rows drops their unsent notices in the same way. Should a rerun
   say which open notices it drops, or need an option to drop them?
2. **A returns file that was cut between rows can't always be put right.** Send just Ann's first
   check. The whole file, with her second check and other customers', is refused under that day, as
   it changes her notice. Under the next day it's refused with "Use that --day". `open` says
   "Nothing is open." Likewise, an account that was missing from the customers file can't join its
   owner's notice once that has gone, though `open` does list it.
3. **These repeats mail customers twice, with no warning.**
   - Two checks go on the 6th. One amount is corrected, and the file is run as the 7th. Both
     customers get a second notice.
   - A file goes as 2026-01-07, by a slip in the year. One fee is corrected, and it's run as
     2027-01-07. Everyone gets a second notice.
   - One of the 6th's notices is deferred, and its check is carried into the 7th's file, and goes.
     `open` still lists it under the 6th as "not sent yet". Rerunning the 6th, as README.md says to,
     sends it again.
4. **Any folder that exists is taken for the records.** `open --records .` and
   `open --records records/2027-01-07` say "Nothing is open." and exit with 0 while a letter is
   needed. `send` with the second of those mails everyone again.
5. **A file that's deleted from the records isn't noticed,** though a damaged one is. README.md says
   not to edit the folder, but the messages don't say what to do instead.
   - Delete a record that's said to be damaged, and its notice is sent again.
   - Delete a `notices` file that's said to be damaged, and `open` says "Nothing is open." while a
     letter is needed. It takes the day for an earlier release's, and doesn't say so.
   - Delete `lock` after "another run is using the records", while that run waits for the relay,
     and both runs mail everyone.
6. **`--reprint` doesn't tell new letters from those already mailed.** Post Bo's letter, record Ann's
   email as lost, and have the second `post` fail to print. `--reprint` gives both letters, unmarked.
7. **Slips in `settle` that it accepts.** `--by " "` records a finding, or takes one back, under a
   blank name. `--customer C1 --customer C3` settles C3 alone. A mistaken `lost` can't be taken back
   once its letter is posted, which is the open question in NOTES.md.

## 2027-01-07, at 07852b3

No new bug. The code is as it was for the review above, so its bug and its gaps still stand. I looked
where that review didn't, and found five more gaps for the owner.

### What I tried, on the built program
- Records that four earlier builds wrote (d753cae, 5ea54f5, 7ac958f and b8e95c8), followed by today's
  `open`, `settle`, `--undo` and `send`. Repeats were still refused, and nobody was mailed twice.
- 1,000 notices over TLS, to a relay that splits its replies and closes or resets connections at
  random, in the handshake and the body too. After 167 runs, each had arrived just once.
- Replies of several lines, of 70,000 bytes, and with a 421 straight after. 19 refusals of a recipient.
- Nearly all of Unicode in names, checked against the decoded emails. 31 odd addresses, 8 senders,
  and customer ids that look like options.
- 29 spellings of an amount and a fee, 14 of `--day`, and values given to flags. Files with no header
  or other headings, an error page in place of a file, and input from pipes.
- Odd paths to the records, stray files and backups among them, and a day that's moved behind a link.
- `post` with its output closed or full, and stopped by four kinds of signal partway through 4,000
  letters. `--reprint` and another `post` gave all 4,000 between them.
- A customers file of 2,000,000 rows (2 s), and one email of 100,000 checks (0.5 s).

### For the owner to decide
I saw each of these. None breaks a rule as it's written. The worst are first. They start from
README.md's two files, with Cy added as a third customer who has an address.

1. **One check that bounces again can get a new file called a repeat, and the advice loses notices.**
   Send the returns as the 5th, so that Ann is emailed and Bo needs a letter. The 7th's file has Ann's
   check 501 again, and a new one of Cy's. It's refused with "these returns were already run as
   2027-01-05. Use that --day, or add --returned-again if the very same checks have come back". It's
   the same with ten new checks. They aren't the very same checks, so the operator uses that day.
   - That run exits with 0, and Cy's notice is dated the 5th.
   - Ann is never told of her second return and fee.
   - Bo's letter is dropped, and `open` says "Nothing is open."

   `--returned-again` was the right choice. Should the message say how many of the file's checks
   match, and offer the other day only when the whole file does?
2. **An email that the relay accepts, and that bounces later, can't get a letter.** Once Ann's is
   sent, `lost` and `handled` are both refused with "it's already recorded as sent". Blanking her
   address and rerunning changes nothing, and `post` leaves her out. A relay often learns of a dead
   mailbox only after it has accepted the email. Should `lost` be allowed for a notice that's sent?
3. **A `--day` in the future is accepted, and then blocks that day's real file.** On the 7th, send
   the returns as the 8th. Ann's notice says "as reported to us on 2027-01-08". If the 8th's real file
   has a new check of hers, it's refused under the 8th, even with `--returned-again` or with both
   files joined. It goes only under another wrong date. Should a day after today be refused?
4. **`open` knows nothing of a day whose `send` was refused.** With the 6th finished, run the 7th
   with one bad reason code, which exits with 2. `open` then says "Nothing is open." and exits with 0,
   though none of the 7th's customers has been told. Should it name the latest day that it has?
5. **Some input is ignored with no warning.**
   - A column that's headed `Check`, `number` or `check_number` is taken for another column, so each
     notice says "A check for …" with no number. Mend the heading and run the file under the next
     day, and it isn't seen as a repeat, so Ann is mailed twice.
   - `--returns a.csv --returns b.csv` reads b.csv alone, and says "Nothing left to send." The checks
     in a.csv are in no notice or list.
