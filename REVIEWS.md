# Reviews

## 2027-01-07, at 98874cb

One small bug. I found no second notice, lost finding, wrong total or panic, beyond the gaps that
README.md and NOTES.md name. Those that could hurt someone are listed below for the owner.

### What I tried, on the built program
- About 25 replies, sound and malformed, at each stage of SMTP, with and without TLS. A relay that
  takes 100 to 570 seconds to answer. Signals as it sends, a second run during the first, and a kill
  or a disk error at its writes, syncs and renames.
- CSV with a byte-order mark, stray commas and quotes, a second header and the largest amounts. Odd
  and very long names and addresses. Records that are cut short, missing or behind a link.
- 250 random series of 40 commands over two days, with corrected files and a failing relay. Nobody
  was emailed or posted twice, no finding was erased, `--undo` changed one record at most, and
  `open` was as before once a finding was taken back, apart from a forgotten refusal.
- 10,000 emails (55 s), 10,000 letters (7 s), 600,000 checks (3 s), and `open` on 1,500 days (0.4 s).

### Bug
**1. `send` exits with 1, not 101, if it can't write its report and a notice is left to send.** Minor.
- Input: README.md's two files and its `send` command, with the relay down and `> /dev/full`.
- Right answer: exit code 101. README.md says "It's 101 if the report couldn't be written", and 1 is
  what an ordinary run gives, so a script can't tell that this report is missing.
- What it did: it said "The program couldn't write its standard output." on standard error, and
  exited with 1. With nothing left to send, it does exit with 101. No record is harmed.

### For the owner to decide
I saw each of these. None breaks a rule as it's written. The worst are first.

1. **Today's file under yesterday's `--day` silently drops yesterday's notices, if none has gone.**
   Run the 6th with the relay down, or with only customers who need letters. Then run the 7th's file
   with `--day` still the 6th. It's mailed as the 6th's, and `open` says "Nothing is open.", though
   the 6th's customers were never told. The 6th's own file is then refused under its day. A rerun
   with a file that has lost some rows drops their unsent notices in the same way. Should a rerun
   say which open notices it drops, or need an option to drop them?
2. **A returns file that was cut between rows can't always be put right.** Send just Ann's first
   check. The whole file, with her second check and other customers', is refused under that day, as
   it changes her notice. Under the next day it's refused with "Use that --day". `open` says
   "Nothing is open." Likewise, an account that was missing from the customers file can't join its
   owner's notice once that has gone, though `open` does list it.
3. **These repeats mail customers twice, with no warning.**
   - Two checks go on the 6th. One amount is corrected, and the file is run as the 7th. Both
     customers get a second notice.
   - A file goes as 2026-01-07, by a slip in the year. One fee is corrected, and it's run as
     2027-01-07. Everyone gets a second notice.
   - One of the 6th's notices is deferred, and its check is carried into the 7th's file, and goes.
     `open` still lists it under the 6th as "not sent yet". Rerunning the 6th, as README.md says to,
     sends it again.
4. **Any folder that exists is taken for the records.** `open --records .` and
   `open --records records/2027-01-07` say "Nothing is open." and exit with 0 while a letter is
   needed. `send` with the second of those mails everyone again.
5. **A file that's deleted from the records isn't noticed,** though a damaged one is. README.md says
   not to edit the folder, but the messages don't say what to do instead.
   - Delete a record that's said to be damaged, and its notice is sent again.
   - Delete a `notices` file that's said to be damaged, and `open` says "Nothing is open." while a
     letter is needed. It takes the day for an earlier release's, and doesn't say so.
   - Delete `lock` after "another run is using the records", while that run waits for the relay,
     and both runs mail everyone.
6. **`--reprint` doesn't tell new letters from those already mailed.** Post Bo's letter, record Ann's
   email as lost, and have the second `post` fail to print. `--reprint` gives both letters, unmarked.
7. **Slips in `settle` that it accepts.** `--by " "` records a finding, or takes one back, under a
   blank name. `--customer C1 --customer C3` settles C3 alone. A mistaken `lost` can't be taken back
   once its letter is posted, which is the open question in NOTES.md.
