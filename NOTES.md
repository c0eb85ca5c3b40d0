# Notes

## Open questions about the spec
None.

## Rules that must always hold
1. No gift pays for a service outside its purpose, or in a month in which it has no day. Where there's no invoice, no gift pays for the usage of a day outside its dates, and no day's usage is paid twice.
2. No gift pays out more than its amount, over closed months, invoices and plans together.
3. Beyond what invoices say, we're asked for cash only when no reassignment of eligible credits, day by day, could reduce the total owed.
4. A closed month never changes, whatever gift arrives or service is renamed later, and no amendment puts one of its payments outside the gift's terms.
5. A proposal changes nothing until it's accepted.
6. What the server has confirmed is never lost, and a refused command changes nothing.
7. Nobody without the administrator's token can read or change the books.
8. An invoice is planned and closed exactly as entered. Until it's replaced, no later gift, amendment, estimate, proposal or rename changes its usage or who paid.
9. A rename loses no usage. In every open month, with or without any proposal, the new name uses just what the old one did, and every other service uses what it did before.
10. A rename is made whole or not at all.
11. Invoices aside, a close never spends a later gift where an earlier one could have paid, with the same cash and the same waste.
12. Once every figure is in, `month` shows just the lines that `close` would freeze.
13. After some other command is refused, that connection closes no month without a warning.

## Other rules
- A service's usage is spread evenly over its month, whether it's estimated, proposed or actual, unless it has an invoice. In a month of D days, days 1 through K use the month's usage times K divided by D, rounded down to the cent. A later run of days has the difference of two such figures.
- A gift may pay for any day within its dates, both included. A statement's line names a gift once, with all that it paid for that service in that month.
- An invoice may draw on a gift that has any day in the month, for any part of the usage. What it doesn't draw is cash, even if credit is left. All other usage is planned and closed from what the invoices leave, by the rules below.
- Among plans with equal cash, we take the one that puts cash off longest. So credit is never held back while an earlier month's bill that it could pay goes to cash.
- No gift is left with credit that reassigning could have spent in place of a gift that expires later, or on the same day with a later name. That never changes the plan's cash. Within a month, services get credit in order of name.
- Among the plans in which each service owes that cash in each month, and each gift has that waste, the open month takes all that it can from the first gift by expiry and then name, then from the next, and so on. A service's cash may fall on any days of its month. Nothing fixes which of those gifts pays for which service, or who pays in later months.
- A close keeps nothing back for open proposals or other services that aren't in the books. So it may spend a `*/*` gift where a `clinic/*` one would do.
- Any error but a well-formed `close`'s own calls for the warning, including a query's, a malformed `close`'s and a failed save's. A `close` is well formed if its month can be read, even if that isn't the open one.
- A month may be closed whatever the calendar says. Only closing a month moves the books forward.
- A gift that expired before the open month is accepted, and all of it is wasted.
- A gift counts among the 200 unexpired gifts until the month of its expiry has closed. Older books that have more than 200 still open, plan and close, and refuse only a command that would add to a month's count beyond 200.
- `month` shows any open month up to ten years and a month ahead, even past the end of what `plan` prints.
- A proposal is always weighed against the books as they are now, and never against other open proposals. If its service has been removed, accepting it adds the service again. If some of its months have closed, it applies to the rest. A change isn't marked as not counting just because a later one in the same proposal overrides it.
- Until the close, an `actual` or an invoice replaces the service's earlier one of either kind. A service that has some usage by either can't be removed before that.
- An invoice for no usage takes the place of the month's estimate, and is enough for `reconcile` and `close`. It has no line, and goes with its service if that's removed.
- An invoice with several faults is refused for the first of these: its syntax, over 32 gifts, its month, its service, an unknown gift, draws over its usage, and then each gift's terms in the order given.
- A gift that an invoice draws on can't be removed, or amended so that the invoice would be refused. That's `error conflict`, unless `error closed` applies too. Until the close it needs only one day of the month, and from then on it keeps the days that it had at the close.
- `reconcile` uses the same usage in both columns: a service's invoice or `actual`, or else its estimate. Before `begin` it's `error conflict`, as `plan` is.
- A gift can be amended, even after it has expired, but only to terms that allow all that it has paid in closed months. If it paid anything in a closed month, it has to keep every day of that month that its dates included at the close. Days that are added to a closed month pay for nothing there, and can be taken away again.
- A rename moves a service's estimates, its `actual` or invoice, and the changes that open proposals make to it. Gifts' patterns stay as they are, so the plan goes by the new name. The old name is free again, and two services are never merged.
- A rename is refused for the first of these: its syntax, an old name that isn't in the books (`error missing`, even before `begin`), and then `error conflict` for a new name that's a service, that an open proposal names, or that a gift on the service's invoice doesn't cover.
- Closed months keep the name that a service had at the close. So a gift that paid for it there has to go on covering that name, and a name that's only in closed months is free to take.
- A month that was closed before part months were prorated stays as it is, even where a part month went to cash.
- The token is all that follows `login`, and may have spaces inside. It has to fit in a line of 4,096 bytes.
- A connection is dropped after a minute of silence before it logs in, and after half an hour of silence from then on.
