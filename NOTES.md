# Notes

## Open questions
- **Should a file that was tried under a wrong day, and never sent, still match that day exactly?**
  Say that the 7th's file is run as the 6th with the relay down, and then the 6th's own file is
  sent. The 7th's is now refused as the 6th's, and needs `--returned-again`, since "exactly" takes
  in every file that was run under a day. We could count only a file that the day's notices agree
  with.

## Rules that must always hold
1. The fee total in a notice equals the sum of the fees on its lines.
2. No customer gets more than one notice for a day's file, however many times the command runs.
3. A notice is recorded as started before its body leaves the machine.
4. A notice is recorded as sent only after the relay accepts it.
5. A notice whose fate is unknown is listed for a person to check, and isn't sent again.
6. Every returned check is in exactly one notice, or in the list of customers without an address.
7. Nobody is told about another customer's checks.
8. Returns that repeat another day's, as README.md defines it, mail nobody without `--returned-again`.
9. A day on which no notice can have gone never holds up another day.
10. No notice is written from a file whose last line is unfinished.

## Other rules
- The inputs are two CSV files: the day's returns, and a list of whose each account is.
- The reason codes are the letters A to Z of the check image standard, X9.100-188. A file with any
  other code is refused.
- Each account is listed under one customer, even a joint account.
- Customers who share an email address each get their own notice there.
- One bad row in either file stops the run before anything is sent. So does a customer with two
  different names or addresses.
- Accounts and customer ids are compared as text, so leading zeros and case count.
- Two rows of returns that are alike are two checks.
- A notice shows only the last four characters of an account. The operator's report shows all of it.
- A customer is without an address if it's blank, isn't a plain ASCII email address, or was refused
  for good by the relay. An account that isn't in the customers file is listed with them. A rerun
  sends the notice once the file is corrected, unless that customer's has already gone.
- An address is refused for good by a 5xx reply to the recipient whose status blames that address
  or its mailbox: 5.1.1 to 5.1.4, 5.1.6, 5.1.10, 5.2.1 or 5.2.2.
- An address with a recorded refusal is tried again only if it changes, or with `--retry-refused`.
  That option lasts for one run, so keep passing it until nothing is left to send.
- After any other refusal, including every one with no status, the notice is still left to send,
  with the relay's words. If the relay will never take it, blank the address to move it to the list
  of customers without one.
- If the relay is seen to hang up or speak before a body's end has left, the notice is still left to
  send. A connection that drops after that leaves its fate unknown.
- No command sends a notice of unknown fate again, and it doesn't count as left to send.
- A run stops early if the relay fails before it's told a recipient, or a notice's fate becomes
  unknown. After any other trouble with the relay, it goes on to the next notice.
- The program doesn't sign in to the relay.
- A reply of 251 or 252 after a body is acceptance, as 250 is.
- The report's "Not sent yet" names customers, and doesn't list their checks.
- The relay has 5 minutes to get ready for a body, and 10 to accept it.
- A rerun is refused if its files would change which checks are in a notice that may have gone.
  Other corrections are taken up.
- So an unlisted account can't be added to a notice that may have gone. Its checks stay in the list,
  and that day's other notices go only with the account left out of the customers file.
- A run that's refused as a repeat makes no difference to any later run.
- Another day's record that can't be read stops the run, if the comparison needs it. A file with no
  returns repeats nothing, so it needs none.
- A second run on the same records folder is refused while the first is going.
