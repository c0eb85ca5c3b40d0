# Notes

## Open questions about the spec
- **May a gift pay for a month that it covers only in part?** Usage is known by the month, so nothing shows which days it fell on. We took the reading that can't break a donor's terms: a gift pays only for months that lie wholly within its dates. One that expires on 15 March pays through February. If providers prorate, the plan shows cash a little early.
- **Which plan is wanted when several owe the same total?** We take the one that puts cash off longest, so credit is never held back while an earlier bill that it could pay goes to cash.
- **May a month be closed before it has ended?** It may. The server never looks at the calendar, and only closing a month moves the books forward.
- **Should a close keep flexible credit back for services that aren't in the books yet?** It doesn't. It goes by expiry and then by name, and ignores open proposals. So it may spend a `*/*` gift where a `clinic/*` one would do, and a web service that's proposed or added later then costs cash. Spending the narrowest gift first would avoid that, but could let one that expires sooner lapse.

## Rules that must always hold
1. No credit is spent outside its gift's dates or purpose.
2. No gift pays out more than its amount, over closed and planned months together.
3. We're asked for cash only when no reassignment of eligible credits could reduce the total owed.
4. A closed month never changes, whatever gift arrives later.
5. A proposal changes nothing until it's accepted.
6. What the server has confirmed is never lost, and a refused command changes nothing.
7. Nobody without the administrator's token can read or change the books.

## Other rules
- No gift is left with credit that reassigning could have spent in place of a gift that expires later, or on the same day with a later name. That never changes the plan's cash. Within a month, services get credit in order of name.
- A gift that has already expired, or that spans no whole month, is accepted, and all of it is wasted.
- `month` shows any open month up to ten years and a month ahead, even past the end of what `plan` prints.
- A proposal is always weighed against the books as they are now, and never against other open proposals. If its service has been removed, accepting it adds the service again. If some of its months have closed, it applies to the rest.
- Actual usage doesn't affect the plan until its month is closed, and can be entered again until then. A service that has some can't be removed before that.
- A gift can be amended, even after it has expired, but only to terms that allow all that it has paid in closed months.
- The token is all that follows `login`, and may have spaces inside. It has to fit in a line of 4,096 bytes.
- A connection is dropped after a minute of silence before it logs in, and after half an hour of silence from then on.
