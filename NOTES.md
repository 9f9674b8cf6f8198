# Notes

README.md explains the words that are used here.

## Rules that must always hold
1. The fee total in a notice equals the sum of the fees on its lines.
2. No customer gets more than one notice for a day's file, by email or by letter, however many times
   the commands run. The one exception is a letter in place of an email that a person has recorded
   as lost, and `lost` can't be taken back once that letter is posted.
3. A notice is recorded as started before its body leaves the machine.
4. A notice is recorded as sent only after the relay accepts it.
5. A letter is printed only after it's recorded as posted.
6. A notice that may have gone isn't emailed, and no rerun changes its checks or moves them to
   another notice. That includes one that's closed, lost or of unknown fate.
7. Every returned check is in exactly one notice, or in the list of customers without an address.
8. Nobody is told about another customer's checks.
9. No notice is written from a file whose last line is unfinished.
10. A notice stays in `open` until it's sent, closed, or corrected out of its day's files. One whose
    fate is unknown is listed as such until a person settles it.
11. No check leaves a day's undamaged saved notices without `--drop-checks`.
12. Returns that repeat another day's, as README.md defines it, aren't emailed, posted or recorded as
    handled without `--returned-again`.
13. A file never repeats a day if it has none of the checks in that day's notices that may have gone.
    So a day on which no notice can have gone never holds up another.
14. No finding is ever erased: the record keeps who made it, and who took it back.
15. Taking back a finding changes no other notice's record.
16. Nothing is written in a folder that's refused as the records.

## Other rules

### The input files and options
- The reason codes are the letters A to Z of the check image standard, X9.100-188. A file with any
  other code is refused.
- One bad row in either file stops the run before anything is sent. So does a customer with two
  different names or addresses, or an account that's listed under two customers, even a joint one.
- Returns that have the heading `check` only in another case, such as `Check`, are refused.
- Accounts and customer ids are compared as text, so leading zeros and case count.
- Two rows of returns that are alike are two checks, so a rerun needs both.
- A command refuses an option that it has no use for, such as `open --day`. It also refuses one that
  takes a value and is given twice, even with the same value.

### Notices and addresses
- A notice shows only the last four characters of an account, counting a character and its accents as
  one. The operator's report shows all of it.
- Customers who share an email address each get their own notice there.
- A customer is without an address if it's blank, isn't a plain ASCII email address, or was refused
  for good by the relay. `send` lists unlisted accounts and lost notices with them.
- An address is refused for good by a 5xx reply to the recipient whose status blames that address
  or its mailbox: 5.1.1 to 5.1.4, 5.1.6, 5.1.10, 5.2.1 or 5.2.2.
- An address with a recorded refusal is tried again only if it changes, or with `--retry-refused`.
  That option lasts for one run, so keep passing it until nothing is left to send. To `open` and
  `post`, the notice needs a letter until a retry gets as far as its body.

### The relay
- The program doesn't sign in to the relay. Without `--no-tls`, it sends nothing to one that lacks
  STARTTLS.
- The relay has 5 minutes to get ready for a body, and 10 to accept it, by a reply of 250, 251 or 252.
- After a refusal that isn't for good, including every one with no status, the notice is still left
  to send, with the relay's words. If the relay will never take it, blank the address to move it to
  the list of customers without one.
- If the relay is seen to hang up or speak before a body's end has left, the notice is still left to
  send. A connection that drops after that leaves its fate unknown, and so does an outcome that can't
  be recorded. Such a notice doesn't count as left to send.
- A run stops early if the relay fails before it's told a recipient, or a notice's fate becomes
  unknown. After any other trouble with the relay, it goes on to the next notice.

### Reruns and repeats
- An unlisted account can't be added to a notice that may have gone, or be listed while it's handled.
  That day's reruns have to leave it out of the customers file.
- `--drop-checks` overrides no other refusal.
- A refusal as a repeat names the latest day that's repeated. It says that the returns were already
  run only if they're the very same, and otherwise says how many of the file's rows match.
- A run that's refused as a repeat makes no difference to any later run.
- `post` and `handled` are refused as a repeat just when a rerun of their day would be, and take
  `--returned-again`. That goes for `post` even with `--reprint` or no letters. `arrived`, `lost` and
  `--undo` never are.
- A day whose only notices that may have gone were handled, and have all been taken back, is again
  one on which nothing has gone. It holds up no other day, and its reruns are compared afresh.

### Findings and letters
- A finding is recorded with its time and the name in `--by`, which can't be only white space.
- Repeating a notice's latest finding changes nothing, and any other that doesn't fit is refused.
  Posting isn't a finding, so `lost` can still be repeated once its letter is posted.
- `--undo` takes back only a notice's latest finding that hasn't been taken back, which you have to
  name. So unlike `--as`, it's refused if it's run a second time.
- The notice then stands as it did before that finding, so one whose email was lost is lost again.
  The exception is that taking back `handled` also forgets a refusal of its address.
- `post` puts a form feed between two letters. A reprint changes nothing, and has the name from the
  day's latest `send`, and the `--union` that it's given.

### The records
- Every command refuses a records folder that's missing, or that's neither empty nor already used. A
  folder with only a hidden file isn't empty.
- A folder has been used as the records if it has the empty file `lock`, or a day's folder with a
  marker of returns, whose name begins with `returns-`. Other files beside those don't matter.
- Even with a `lock`, a day's own folder is refused, and so is one that has no days and holds a
  records folder. An earlier release left a `lock` wherever it was pointed.
- A second run of any command on the same records folder is refused while the first is going.
- A damaged record stops any command on its day, and stops `open`, which then lists nothing. It stops
  a run on another day only if the comparison for repeats needs it. A file with no returns repeats
  nothing, so it needs none.
- Saved notices are damaged if they can't be decoded, have two notices for one owner, or disagree with
  their day's records. They then stop `open`, and that day's `settle` and `post`, until a rerun of
  `send` replaces them. Ones that the disk won't read stop that rerun, unless it has `--drop-checks`.
- `arrived`, `lost` and `--undo` work on a day that has no saved notices, by its records alone.
