# Notes

## Open questions
- **What do the files look like?** SPEC.md gives no layout, and doesn't say where addresses come
  from. We read two CSV files: the day's returns, and a list of whose each account is.
- **Which reason codes does the bank use?** We take the letters A to Z of the check image standard,
  X9.100-188. A file with any other code is refused, since a notice can't be corrected once it's sent.
- **Who is told about a joint account?** A check may be in only one notice, so each account has to
  be listed under one customer.
- **Does the relay need a login?** We assume that it knows the back office's machine, and don't sign in.

## Rules that must always hold
1. The fee total in a notice equals the sum of the fees on its lines.
2. No customer gets more than one notice for a day's file, however many times the command runs.
3. A notice is recorded as started before its body leaves the machine.
4. A notice is recorded as sent only after the relay accepts it.
5. A notice whose fate is unknown is listed for a person to check, and isn't sent again.
6. Every returned check is in exactly one notice, or in the list of customers without an address.
7. Nobody is told about another customer's checks.
