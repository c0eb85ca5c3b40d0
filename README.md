# Donated Credit Runway Console

A TCP console that matches a charity's computing services to restricted, expiring donations. It finds the plan that owes the least cash, reports the first cash bill and the credit that will be wasted, and shows when a proposed service would begin to cost real money.

## Running it

    stet build
    export RUNWAY_TOKEN=$(openssl rand -hex 16); echo $RUNWAY_TOKEN
    tmp/main --listen 127.0.0.1:7300 --data data

Connect with any line client, such as `nc 127.0.0.1 7300`, and send `login TOKEN` first. The connection isn't encrypted, so reach it from another machine through an SSH tunnel. The books are saved in the `--data` folder.

In this session, the lines that you type are marked with `>`.

    > begin 2027-01
    ok
    > gift add cloud 1000 2027-01-01 2027-11-30 */*
    ok
    > gift add health 400 2027-01-01 2027-03-31 clinic/*
    ok
    > service set web/site 100 2027-01
    ok
    > propose pilot clinic/video 100 2027-02 2027-06
      add clinic/video at 100.00 a month from 2027-02 through 2027-06
      it begins to cost real money in 2027-08

                                      current           proposed   change
      first cash bill       100.00 in 2027-11  100.00 in 2027-08
      cash through 2027-12             200.00             500.00  +300.00
      credit wasted                    400.00             200.00  -200.00
    ok
    > accept pilot
      (the same review, as the books stand now)
    ok
    > actual 2027-01 web/site 112.40
    ok
    > close 2027-01
      2027-01 is closed
      service    usage  credit  cash  gifts
      web/site  112.40  112.40  0.00  cloud 112.40
      total     112.40  112.40  0.00
    ok

The video service has a gift of its own until March. After that it uses up credit that the web site needed, so the cost shows in August, two months after the pilot has ended.

## Commands

| Command | What it does |
|-|-|
| `begin MONTH` | Chooses the first month of the books. It can be corrected until anything else is entered. |
| `gift add NAME AMOUNT STARTS EXPIRES PATTERN...` | Enters a gift. Both dates are included. |
| `gift amend NAME AMOUNT STARTS EXPIRES PATTERN...` | Replaces its terms. The amount includes what it has already paid. |
| `gift remove NAME` | Removes a gift that has paid nothing in a closed month, and that no invoice draws on. |
| `service set SERVICE AMOUNT FROM [THROUGH]` | Sets the expected monthly usage for those months, or from FROM on. |
| `service remove SERVICE` | Drops a service from the open months. |
| `service rename OLD NEW` | Gives a service another project or name. It keeps its estimates, its `actual` or `invoice`, and its place in open proposals. NEW can't be a service already, or be named by an open proposal. OLD is then free again. |
| `plan [PROPOSAL]` | Shows the first cash bill, each gift's waste and each month's totals. |
| `month MONTH [PROPOSAL]` | Shows which gift pays for what, in a planned or a closed month. |
| `propose PROPOSAL SERVICE AMOUNT FROM [THROUGH]` | Opens a proposal to add or resize a service, or adds to one, and reviews it. |
| `review PROPOSAL` | Compares it with the current plan. It begins to cost money in the first month whose cash bill it raises. |
| `accept PROPOSAL`, `discard PROPOSAL` | Puts it in the books, or forgets it. `accept` replies with what `review` would have printed the moment before. |
| `actual MONTH SERVICE AMOUNT` | Enters what a service really used in the earliest open month. |
| `invoice MONTH SERVICE USAGE [GIFT AMOUNT]...` | Enters that usage along with what the provider drew from each gift. The rest is cash. An `invoice` or an `actual` replaces the service's earlier one of either kind. |
| `reconcile` | Compares the current plan with the one in which we pick every payer for the same usage, to show what the provider's choices cost. |
| `close MONTH` | Settles that month by its invoices and actual usage, **for good**. Every service that was expected to cost something needs a figure first, even if it's 0. |
| `gifts`, `services`, `proposals`, `history` | List the gifts, services, open proposals and closed months. |
| `help`, `quit` | List the commands, or disconnect. |

- A name is 1 to 40 of `a-z 0-9 - _ .`, and a service is `project/name`. Amounts are in one currency, with up to two decimal places and no sign or separators.
- A gift covers the services that match any of its patterns: `clinic/db`, `clinic/*`, `*/db` or `*/*`.
- **A gift pays for the days that are within its dates, and part months are prorated.** In a month of D days, days 1 through K use the month's usage times K / D, rounded down to the cent, and a later run of days uses the difference of two such amounts. So of 400.00 in March, a gift that expires on the 14th can pay 180.64, and its renewal from the 15th the other 219.36.
- **Cash is put off as long as it can be.** Within a month, services get credit in order of name. No gift lapses with credit that could have been spent in place of a gift that expires later, or on the same day with a later name.
- **The open month takes all that it can from the gift that expires first,** then from the next, with ties going by name. But it never changes a service's cash in any month, or a gift's waste, to do so.
- **The even spread is an assumption.** We can't know on which days the usage really fell, so a provider's invoice for a part month may differ. An invoice may draw any part of the usage from a gift that has any day in the month.
- **An `actual` counts at once,** even if it's 0. It's the service's usage for that whole month in every plan and review, and the console picks its payers. An estimate or a proposal is still accepted, but doesn't change that month. So once every figure is in, `month` shows what `close` would freeze.
- **An invoice counts at once, and is closed as entered,** even where other payers would have left less cash. All else is planned from what the invoices leave. Draws show as `planned` until the close, and a statement ends by listing its invoiced services. A gift can't be amended so that an invoice would be refused.
- **A proposal's change doesn't count in a closed month,** or in one for which its service has an `actual` or an invoice. In a review and in `proposals`, its line then ends `(counts from MONTH)` or `(counts in no month)`.
- **A rename changes neither gifts' patterns nor closed months.** The plan pays for the service from the gifts that cover its new name. If its invoice draws on a gift that doesn't, the rename is refused: close the month first, replace the invoice, or amend the gift to cover both names.
- **After any other line gets an error, that connection's next `close` is refused with a warning,** in case the two were pasted together. Send it again to go ahead. Nothing else clears the warning, and other connections aren't affected.
- An amendment has to allow all that the gift has paid in closed months. If it paid anything in a closed month, it has to keep every day of that month that its dates included at the close.
- A plan covers at least a year, and goes on until every gift has expired and no estimate changes. Wasted credit is whatever is left at expiry, and includes gifts that have already expired.
- A reply is any number of indented lines, and then `ok` or `error CODE: message`. A change is on disk before its `ok`. An error changes nothing in the books, except that after `error uncertain`, or no reply, you should look before you repeat the command.

The books hold up to 200 services, 200 unexpired gifts (5,000 in all), 100 proposals of 50 changes and 1,200 closed months. A gift has up to 32 patterns, an invoice draws on up to 32 gifts, an amount is at most ten billion, and dates reach ten years past the earliest open month. A gift counts as unexpired until the month of its expiry has closed. At those sizes a plan takes a second or two.

Books that were saved before part months were prorated still open, and their closed months stay as they are. They may have more than 200 unexpired gifts until their open month closes, and with thousands, a plan or a close can take a minute or two. Once a month has been closed with credit, the earlier program can't open the books. Books from before invoices open too, and the program from then can't open books that hold an invoice or an invoiced month.

## What's proved, checked and tested

**Proved of the saved books,** after any series of commands
- No command changes or removes a closed month's statement. Months close in order, and none is skipped.
- A close bills each service once, for just the actual usage that was last entered. That it's refused while a figure is missing is only tested.
- A close freezes just the statement that was planned for that month, with no proposal.
- A close freezes each invoice as entered, with its gifts in order. For any other service, it pays no day's usage twice.
- Every payment in a closed month is within its gift's purpose. The gift keeps the days of that month that it had at the close, even after it's amended. A gift's `spent` is the sum of those payments.
- Each gift has just the terms that were last entered for it, until it's removed.
- An invoice stays as it was entered, under its service's current name, until it's replaced or its month closes. One for no usage also goes if its service is removed.
- A gift that an invoice draws on is in the books, covers the service and has a day in the open month, even after it's amended or the service is renamed. Closed months and invoices together take no more than its amount.
- `service set` replaces that service's estimate for the months given, and no other estimate.
- Opening, adding to or discarding a proposal edits nothing but the proposals. Accepting one sets just the estimates that its review uses.
- A rename loses no usage. The new name has just the old one's estimates and `actual` or invoice, and the same usage in every open month with any open proposal. Other services and the gifts are as they were.
- A rename never takes a name that's a service, or that an open proposal names. Proposals that named the old one name the new one, and are otherwise the same. A refused rename edits nothing.

**Proved of a plan**
- Any run of days is charged just its prorated share of the month, and a whole month loses no cent.
- A gift may pay for a service on a run of days exactly when all of them are within its dates, and one of its patterns allows both the project and the name.
- A plan leaves out no gift that can still pay, and no usage. It goes on until after every gift has expired.
- Each month's statement bills each service once, for just its invoice or `actual`, or else its estimate. A line names each gift once.
- An invoiced service's line in the open month is its invoice, whatever is estimated or proposed, and no other line is marked as invoiced.
- The `ours` column of `reconcile` is planned from the same gifts and usage as the current plan, but without the invoices' draws.
- Each gift's amount is what it has spent, plus what the plan's statements draw from it, plus its waste.
- The month that a proposal's change counts from is the first of its months that's open, and in which its service has no `actual` or invoice. It counts in the rest of its months too, and in none if there's no such month.
- The first cash bill is in the earliest month whose statement owes cash. A proposal begins to cost money in the earliest month that owes more with it than without. The totals of cash and waste are the sums of their parts.

**Proved of a connection**
- Nothing on it reads or changes the books until its token has been accepted.
- An error for anything but a well-formed `close` leaves a warning owed. No `close` is carried out while one is, and only a well-formed `close` clears it. That each connection keeps its own from line to line, and the warning's words, are only tested.

**Checked on every call**
- No plan spends credit outside a gift's purpose, in a month in which it has no day, or beyond what it has left. Where there's no invoice, none pays for a day outside a gift's dates, or pays a day's usage twice.
- No other way of spending what the invoices leave would owe less cash, in total or up to any month. So none would put the first cash bill later, or leave less cash in a month that's being closed.
- Putting the open month on the first gifts changes no service's cash in any month, and no gift's waste.
- A gift's `spent` never passes its amount.
- Each change is checked before it's saved: closed months are as they were, their payments keep to the gifts' terms, and each gift's `spent` agrees with them.

The solver, which picks the gift that pays each charge, isn't proved, and nor are the trades between gifts that follow it. Their answers are checked instead, and it's proved that answers that pass give a plan with the first two of those properties. The proofs above about gifts' terms and amounts rest on the same checks. If a check failed, the request would fail with nothing shown or saved.

**Where the proofs stop**
- They cover the figures, and not the text that's read or printed.
- They don't cover the step from a request to the code that carries it out, except for `gift`, `actual` and `invoice`.
- They don't show that estimates and proposals are kept from one command to the next. That `propose` records what you typed, or that a close or `service remove` leaves other estimates and proposals alone, is only tested.
- They say what's true if a command succeeds, and not that it does.
- They trust the library that saves the books, and the one that compares tokens. They start from empty books, and old books aren't examined again when the server starts.

**Only tested**
- That the solver and the trades always pass their checks, that fair commands are accepted, and that others are refused with the right code.
- That each report is made from the right plan and prints its figures, and that closing a month costs the later ones nothing. Random histories are compared with an independent model that goes day by day, line by line. They have cents, gifts for part of a month, invoices, amendments, removals, renames, and proposals of several changes that stay open across a close.
- That, invoices aside, no gift lapses while one that expires later is spent in its place, and that within a month services get credit in order of name.
- That the open month takes all that it can from each gift in turn. The model looks for a plan that takes a cent more, and the trades are also compared with the graph library's cheapest flow.
- That `month` prints the lines that `close` then does, and that `accept` replies with the review of the moment before, even when clients accept at once.
- That books saved by the earlier programs open, and that replies on the largest books come within ten seconds, with or without an invoice for every service.
- That every kind of change is kept once it's confirmed, and made whole or not at all, through crashes and disk faults. That a refused command changes nothing.
- That a wrong token is refused, in words that depend on neither the books nor the guess.
- Parsing, quotas, and clients that act at once.

## The code

In src/, talk and protocol read a line, and commands and queries carry it out on the books in state. forecast sets the invoices aside and turns the rest into charges, proration cuts those into runs of days, allocation pays them with the help of solver, and reports prints the result. For a statement, trades then puts the open month on the first gifts. It and solver keep their payments in a ledger. least_cash has the proof that the solver's checks are enough, and src/proofs/ has the other long proofs. The random histories are in forecast.tests, and their model is in model.tests. NOTES.md has the rules that must always hold, and the finer points that this page leaves out.
