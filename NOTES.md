# Notes

## Rules that must always hold
1. No gift pays for a service outside its purpose, or in a month in which it has no day. Where there's no invoice, no gift pays for the usage of a day outside its dates, and no day's usage is paid twice.
2. No gift pays out more than its amount, over closed months, invoices and plans together.
3. Beyond what invoices say, we're asked for cash only when no reassignment of eligible credits, day by day, could reduce the total owed.
4. Invoices aside, a close never spends a later gift where an earlier one could have paid, with the same cash and the same waste.
5. An invoice is planned and closed exactly as entered. Until it's replaced, no later gift, amendment, estimate, proposal or rename changes its usage or who paid.
6. Once every figure is in, `month` shows just the lines that `close` would freeze.
7. A closed month never changes, whatever gift arrives or service is renamed later, and no amendment puts one of its payments outside the gift's terms.
8. A proposal changes nothing until it's accepted.
9. A rename loses no usage. In every open month, with or without any proposal, the new name uses just what the old one did, and every other service uses what it did before.
10. A change is made whole or not at all. One that the server has confirmed is never lost, and one that it has refused changes nothing.
11. Nobody without the administrator's token can read or change the books.
12. After some other command is refused, that connection closes no month without a warning.

## Other rules
These are the ones that neither SPEC.md nor README.md gives.

### Plans and proposals
- To free an earlier gift for the open month, a service's cash may fall on any days of its month. Nothing fixes which of the open month's gifts pays for which service, or who pays in later months.
- `month` shows any open month up to ten years and a month ahead, even past the end of what `plan` prints.
- A proposal is always weighed against the books as they are now, and never against other open proposals. If its service has been removed, accepting it adds the service again.
- A change isn't marked as not counting just because a later one in the same proposal overrides it.

### Figures and closing
- A service whose figure is above 0 can't be removed until the month closes. A figure of 0 goes with its service if that's removed.
- An invoice for no usage has no line, but is enough for `reconcile` and `close`.
- A month may be closed whatever the calendar says. Only closing a month moves the books forward.
- A close keeps nothing back for open proposals or other services that aren't in the books. So it may spend a `*/*` gift where a `clinic/*` one would do.

### Gifts
- A gift may be entered or amended even after it has expired.
- Days that an amendment adds to a closed month pay for nothing there, and can be taken away again.
- A gift that paid for a service in a closed month has to go on covering the name that the service had then. A name that's only in closed months is free to take.
- Older books that have more than 200 unexpired gifts refuse only a command that would add to a month's count beyond 200.

### Which error is given
- An invoice with several faults is refused for the first of these: its syntax, over 32 gifts, its month, its service, an unknown gift, draws over its usage, and then each gift's terms in the order given.
- A rename is refused for the first of these: its syntax, an old name that isn't in the books (`error missing`, even before `begin`), and then `error conflict` for a new name that's a service, that an open proposal names, or that a gift on the service's invoice doesn't cover.
- When an invoice stops a gift from being removed or amended, that's `error conflict`, unless `error closed` applies too.
- Before `begin`, `plan` and `reconcile` are `error conflict`.

### Connections
- Any error but a well-formed `close`'s own calls for the warning, including a query's, a malformed `close`'s and a failed save's. A `close` is well formed if its month can be read, even if that isn't the open one.
- The token is all that follows `login`, and may have spaces inside. It has to fit in a line of 4,096 bytes.
- A connection is dropped after a minute of silence before it logs in, and after half an hour of silence from then on. A half-sent line gets one minute, even after logging in.
