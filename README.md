# Donated Credit Runway Console

This is a server for a charity that runs its systems on donated computing credits. The administrator connects over TCP, and enters each gift, with its dates and purpose, and each service's expected usage. The console finds the plan that owes the least cash, reports the first cash bill and the credit that will be wasted, and shows when a proposed service would begin to cost real money.

## Trying it

Build the server, and start it on some trial books.

    stet build
    RUNWAY_TOKEN=only-for-trying-it-out tmp/main --listen 127.0.0.1:7300 --data tmp/trial

In another terminal, connect with any line client, such as `nc 127.0.0.1 7300`, and log in within a minute. The lines that you type are marked with `>`.

    > login only-for-trying-it-out
    ok
    > begin 2027-01
    ok
    > gift add cloud 1000 2027-01-01 2027-11-30 */*
    ok
    > gift add health 400 2027-01-01 2027-03-31 clinic/*
    ok
    > service set web/site 100 2027-01
    ok
    > propose pilot clinic/video 100 2027-02 2027-06
      add clinic/video at 100.00 a month from 2027-02 through 2027-06
      it begins to cost real money in 2027-08

                                      current           proposed   change
      first cash bill       100.00 in 2027-11  100.00 in 2027-08
      cash through 2027-12             200.00             500.00  +300.00
      credit wasted                    400.00             200.00  -200.00
    ok
    > accept pilot
      add clinic/video at 100.00 a month from 2027-02 through 2027-06
      it begins to cost real money in 2027-08

                                      current           proposed   change
      first cash bill       100.00 in 2027-11  100.00 in 2027-08
      cash through 2027-12             200.00             500.00  +300.00
      credit wasted                    400.00             200.00  -200.00
    ok
    > actual 2027-01 web/site 112.40
    ok
    > close 2027-01
      2027-01 is closed
      service    usage  credit  cash  gifts
      web/site  112.40  112.40  0.00  cloud 112.40
      total     112.40  112.40  0.00
    ok

The video service has a gift of its own until March. After that it uses up credit that the web site needed, so the cost shows in August, two months after the pilot has ended.

## Keeping real books

Choose a token that nobody can guess, and a folder for the books.

    export RUNWAY_TOKEN=$(openssl rand -hex 16); echo $RUNWAY_TOKEN
    tmp/main --listen 127.0.0.1:7300 --data data

- **A mistyped `--data` starts empty books,** unless `DATA_THERE=1` is set. So set that after the first start, and the server will refuse to run without its books.
- **To back up the books,** stop the server and copy the `--data` folder.
- The connection isn't encrypted, so reach it from another machine through an SSH tunnel.

At the end of each month, enter what each service really used, which is called its *figure*. Use `actual` to have the console pick the gifts that pay, or `invoice` if the provider has picked them. Then check the result with `month`, and freeze it with `close`. **A close is for good.**

## Commands

| Command | What it does |
|-|-|
| `login TOKEN` | Begins every connection. |
| `begin MONTH` | Chooses the first month of the books. It can be corrected until anything else is entered. |
| `gift add NAME AMOUNT STARTS EXPIRES PATTERN...` | Enters a gift. Both dates are included. |
| `gift amend NAME AMOUNT STARTS EXPIRES PATTERN...` | Replaces its terms. The amount includes what it has already paid. |
| `gift remove NAME` | Removes a gift that has paid nothing in a closed month, and that no invoice draws on. |
| `service set SERVICE AMOUNT FROM [THROUGH]` | Sets the expected monthly usage for those months, or from FROM on. |
| `service remove SERVICE` | Drops a service from the open months. |
| `service rename OLD NEW` | Gives a service another project or name. |
| `plan [PROPOSAL]` | Shows the first cash bill, each gift's waste and each month's totals. |
| `month MONTH [PROPOSAL]` | Shows which gift pays for what, in a planned or a closed month. |
| `propose PROPOSAL SERVICE AMOUNT FROM [THROUGH]` | Opens a proposal to add or resize a service, or adds to one, and reviews it. |
| `review PROPOSAL` | Compares it with the current plan. |
| `accept PROPOSAL`, `discard PROPOSAL` | Puts it in the books, or forgets it. |
| `actual MONTH SERVICE AMOUNT` | Enters what a service really used in the open month, which is the earliest that isn't closed. |
| `invoice MONTH SERVICE USAGE [GIFT AMOUNT]...` | Enters that usage along with what the provider drew from each gift. The rest is cash. |
| `reconcile` | Shows what the provider's choices cost, against our own choice of payers for the same usage. |
| `close MONTH` | Settles the open month by its figures. |
| `gifts`, `services`, `proposals`, `history` | List the gifts, services, open proposals and closed months. |
| `help`, `quit` | List the commands, or disconnect. |

A name is 1 to 40 of `a-z 0-9 - _ .`, and a service is `project/name`. Amounts are in one currency, with up to two decimal places and no sign or separators.

A reply is any number of indented lines, and then `ok` or `error CODE: message`. A change is on disk before its `ok`. An error changes nothing in the books, except that after `error uncertain`, or no reply, you should look before you repeat the command.

## How it works

### Gifts
- A gift covers the services that match any of its patterns: `clinic/db`, `clinic/*`, `*/db` or `*/*`.
- It pays for the days that are within its dates, and we assume that usage is spread evenly. In a month of D days, days 1 through K use the month's usage times K / D, rounded down to the cent, and a later run of days uses the difference of two such amounts. So of 400.00 in March, a gift that expires on the 14th can pay 180.64, and its renewal the other 219.36.
- An amendment has to allow the invoices' draws, and all that the gift has paid in closed months. If it paid anything in a closed month, it has to keep every day that it had there at the close.

### Plans and proposals
- A plan covers at least a year, and goes on until every gift has expired and no estimate changes. Wasted credit is whatever is left at expiry, and includes gifts that have already expired.
- Cash is put off as long as it can be. Within a month, services get credit in order of name.
- Gifts go in order of expiry, and then of name. None lapses with credit that could have been spent in place of a later one. The open month takes all that it can from each in turn, short of changing a service's cash in any month, or a gift's waste.
- A proposal begins to cost money in the first month whose cash bill it raises. `accept` replies with what `review` would have printed the moment before.
- A proposal's change doesn't count in a closed month, or in one for which its service has a figure. Its line then ends `(counts from MONTH)` or `(counts in no month)`.

### Figures and closing
- A figure counts at once, even if it's 0, and replaces the service's earlier one of either kind. An estimate or a proposal is still accepted, but doesn't change that month.
- An invoice may draw any part of the usage from a gift that covers the service and has any day in the month. It's closed as entered, even where other payers would have left less cash, and all else is planned from what the invoices leave. Draws show as `planned` until the close, and a statement ends by listing its invoiced services.
- Before a close, every service that was expected to cost something needs a figure. `month` then shows what `close` would freeze.
- After any other line gets an error, that connection's next `close` is refused with a warning, in case the two were pasted together. Send it again to go ahead. Nothing else clears the warning.

### Renames
- A renamed service keeps its estimates, its figure and its place in open proposals, and its old name is free again. The new name can't be a service already, or be named by an open proposal.
- Gifts' patterns and closed months stay as they are, so the plan pays for the service from the gifts that cover its new name.
- If its invoice draws on a gift that doesn't cover the new name, the rename is refused. You can close the month first, replace the invoice, or amend the gift to cover both names. Only closing first keeps both the provider's figures and the donor's words.

### Limits
The books hold up to 200 services, 200 unexpired gifts (5,000 in all), 100 proposals of 50 changes and 1,200 closed months. A gift counts as unexpired until the month of its expiry has closed. A gift has up to 32 patterns, an invoice draws on up to 32 gifts, an amount is at most ten billion, and dates reach ten years past the open month.

At those sizes a plan takes a second or two. The fullest books, with 200 invoices in each of 1,200 closed months, took about 0.9 GB of memory and 0.7 GB of disk.

### Older books
Books from earlier versions still open, with their closed months as they were. Those from before part months were prorated may have more than 200 unexpired gifts until their open month closes, and with thousands, a plan or a close can take a minute or two.

You can't always go back. The version from before prorating can't open books in which a month has since been closed with credit, and the one from before invoices can't open books that hold an invoice or an invoiced month.

## What's proved, and what's only tested

`stet prove --thorough` proves the claims, and `stet test --thorough --scripts` runs the tests.

### Proved
**Of the saved books,** after any series of commands:
- Months close in order, and no command changes or removes a closed one.
- A close freezes just the statement that was planned for that month. It bills each service once, for the figure that was last entered, and keeps each invoice as entered.
- Every payment in a closed month is within its gift's purpose, and the gift keeps the days that it had at that close. A gift's `spent` is the sum of those payments.
- A gift's terms stay as they were last entered, until it's removed. An invoice stays as entered until it's replaced or closed, though one for no usage also goes with its service.
- A gift that an invoice draws on covers the service and has a day in the open month. Closed months and invoices together take no more than its amount.
- `service set` replaces just that service's estimates for the months given. Opening, adding to or discarding a proposal edits nothing but the proposals, and accepting one sets just the estimates that its review uses.
- A rename loses no usage, with or without any open proposal, and leaves other services and the gifts as they were. It never takes a name that's a service or is in an open proposal, and a refused one edits nothing.

**Of a plan:**
- A gift may pay for a run of days exactly when they're all within its dates and one of its patterns matches. The run is charged just its prorated share, and a whole month loses no cent.
- A plan leaves out no usage, and no gift that can still pay. Each statement bills each service once, for its figure or else its estimate, and names a gift once on a line. An invoiced service's line is its invoice.
- Each gift's amount is what it has spent, plus what the plan draws from it, plus its waste.
- The first cash bill is in the earliest month that owes cash, and a proposal begins to cost money in the earliest that owes more with it than without. The totals of cash and waste are the sums of their parts.
- A proposal's change counts from the first of its months that's open and has no figure for its service, or else in no month.
- The `ours` column of `reconcile` has the same gifts and usage as the current plan, without the invoices' draws.

**Of a connection:**
- Nothing on it reads or changes the books until its token has been accepted.
- An error for anything but a well-formed `close` leaves a warning owed. No `close` is carried out while one is, and only a well-formed `close` clears it.

### Checked on every call
The solver, which picks the gifts that pay, isn't proved, and nor are the trades that then put the open month on the first gifts. Their answers are checked instead, and it's proved that those which pass keep the first two rules below. The proofs above about gifts' terms and amounts rest on the same checks. If a check failed, the request would fail with nothing shown or saved.
- No plan spends credit outside a gift's purpose, in a month in which it has no day, or beyond what it has left. Where there's no invoice, none pays for a day outside a gift's dates, or pays a day's usage twice.
- No other way of spending what the invoices leave would owe less cash, in total or up to any month.
- The trades change no service's cash in any month, and no gift's waste.
- Before a change is saved, closed months are as they were, their payments keep to the gifts' terms, and each gift's `spent` agrees with them and is within its amount.

### Only tested
The proofs cover the amounts, and not the text that's read or printed. They say what's true if a command succeeds, and not that it does. They start from empty books, and old books aren't examined again when the server starts. They trust the library that saves the books, and the one that compares tokens. So these are only tested:
- The solver and the trades always pass their checks, and gifts and services go in the order given above.
- Fair commands are accepted, and others are refused with the right code, including a close that lacks a figure.
- Lines are parsed correctly, and each request reaches the right code. That last step is proved only for `gift`, `actual` and `invoice`.
- `propose` records what you typed, and estimates and proposals are kept from one command to the next.
- Each report is made from the right plan and prints its amounts, and closing a month costs the later ones nothing. Random histories of commands are compared with an independent model that goes day by day.
- `month` prints the lines that `close` then does, and `accept` replies with the review of the moment before, even when clients act at once.
- Each connection keeps its own warning from line to line. A wrong token is refused, in words that depend on neither the books nor the guess.
- Through crashes and disk faults, a change is made whole or not at all, a confirmed one is kept, and a refused one changes nothing.
- Older books open, and replies on the largest plans come within ten seconds.

## The code

A request goes through the files in src/ from the top of this table to the bottom.

| Files | What they do |
|-|-|
| main, talk, protocol | They start the server, handle a connection, and parse its lines. |
| commands, queries, reports | They carry out a request, and lay out its reply. |
| state, state/ | They hold the saved books, with a part for each kind of change, and one for the rules that every change has to keep. |
| outlooks, plans, plan_rules | They define what a plan is made from, what it holds, and what it has to be. |
| forecast, forecast/ | They make a plan. The parts set the figures aside, list the charges, and turn the payments into lines. |
| proration, allocation | They cut each month's charges into runs of days, have those paid, and check the payments. |
| solver, trades, ledger | They find the payments, put the open month on the first gifts, and keep track of who pays what. |

The other modules define values such as gifts, invoices and statements. least_cash has the proof that the solver's checks are enough, and src/proofs/ has the other long proofs.

Most tests are in the .tests file that's named for their subject. histories.tests has the random histories, and model.tests has their model. src/scenes/ tests the whole server on a simulated network and disk, and test/run.stet runs the built one on its largest plans. NOTES.md has the rules that must always hold, and the finer points that this page leaves out.
