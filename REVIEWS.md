# Reviews

## 2027-01-08, at 9f27ce1 (a second look, where the review below didn't go)

**One bug found.**

### Bug: a close can spend the gift that expires last, where the first to expire would do

    begin 2027-01
    gift add april 400 2027-01-01 2027-04-30 */*
    gift add may 500 2027-01-01 2027-05-31 */*
    gift add september 300 2027-01-01 2027-09-30 web/*
    service set clinic/db 100 2027-01
    service set school/db 100 2027-01
    service set web/site 100 2027-01
    propose p clinic/db 0 2027-02
    propose p school/db 0 2027-02
    actual 2027-01 clinic/db 100
    actual 2027-01 school/db 100
    actual 2027-01 web/site 100
    review p
    close 2027-01
    review p

**The right answer** is that `april` pays all 300.00 of January. NOTES.md says "A close goes by expiry and then by name", and `april` expires first, covers all three services and has enough. No later month needs it kept back: with `invoice 2027-01 SERVICE 100 april 100` in place of each `actual`, every month's cash and every gift's waste in `plan` are the same, and `reconcile` shows no change. After that close, p still has its first cash bill in 2027-09, and wastes 200.00.

**The program** closes January with web/site paid by `september`, for good. Though January came in just as estimated, p's first cash bill moves from 2027-09 to 2027-08, and its waste from 200.00 to 300.00. If the two services do stop, the charity owes 100.00 more, and 100.00 more of `may` lapses. Nothing warns of it.

The order of names fails too: with all three gifts expiring on 2027-12-31, `september` still pays. This isn't gap 2 below, where the close does follow the written order. It isn't rare, either. In 24 of 1,500 small random books, with two to four gifts and two or three services, the close spent a later gift that could simply have traded places with an earlier one in a later month.

### What else was tried, on the built server
- All 1,200 closed months, each with 200 invoices on 32 gifts, and 5,000 gifts. The closes that were timed, and the queries at the end, took half a second or less. The 1,201st close was refused, and a restart after a kill took 3 seconds. Those books take 0.9 GB of memory and 0.7 GB of disk.
- 126 books of the largest size, random or built to make the solver reassign as much as it can. The slowest plan took 2 seconds, and its review 4.
- Eight clients racing closes, figures, amendments and proposals, and then a kill. All 4,665 confirmed closes were kept as printed, none twice, and each gift's `spent` agreed. A stop, a kill or a hang-up during a slow close left it whole or not made.
- Writes that fail and then work again. Each refused change was absent after a restart, and each confirmed one was there.
- Going back to the programs from before prorating and before invoices, and forward again. Each showed the same books or refused to start, as README.md says, and nothing was lost.
- Replies piped back in as commands, a client that closes its sending side, one that doesn't read 13 MB replies, names whose order depends on punctuation, and a data folder that holds other files or other books.
- Both silences, in real time. They're as NOTES.md says, except that a half-sent line gets one minute even after logging in.

### More gaps for the owner to decide
Neither breaks a written rule. Each begins with `begin 2027-01`.

1. **A pasted `close` goes ahead after an earlier line was refused.** Send `service set web/site 100 2027-01`, `gift add g 1,200 2027-01-01 2027-12-31 */*`, `actual 2027-01 web/site 100` and `close 2027-01` together. The gift is refused for its comma, and January closes with 100.00 of cash, for good. Should a close need confirming, as gap 3 below also asks?
2. **A proposal for months that no longer count looks free.** `propose late web/video 500 2027-01 2027-01` costs money. After `close 2027-01`, its review still begins "add web/video at 500.00 a month", but says "it never raises a cash bill", and `accept late` adds a service with no usage. Resizing a service in its invoiced month looks free too. Should a review say which changes have no effect?

## 2027-01-08, at 87a0fe5 (after renames)

**No bug found.**

### What was tried, on the built server
- 972 random histories of 110 steps, against a new model that goes day by day. They had part months, amounts from a cent to billions, amendments, invoices, proposals, renames, closes, kills and restarts. Refusal codes, each service's credit, each gift's waste, reviews and `reconcile` all agreed, and no closed month changed.
- Odd input: the years 0000 and 9999, overlong amounts, bad UTF-8, lines at and over the limit, a line cut off by a disconnect, 2,000 commands sent at once, and odd or wrong tokens.
- Six clients renaming one invoiced and proposed service at once, through 40 stops and kills. No rename was lost, repeated or half made.
- The data folder opened twice, through a link, replaced while in use, and with each file removed, cut short or corrupted. The server kept the books, refused to start or replied `error uncertain`, except as in 7 below.
- Thirteen shapes of books with 200 gifts and 200 services: each plan, review and close took under a second. So did queries on 5,000 gifts with 200 fully invoiced closed months. All 1,200 months weren't tried.
- Books that the program from before prorating saved, with 5,000 gifts that last into the open month. `plan` and `close` took about 17 seconds each until that month closed, as README.md warns.

### Gaps for the owner to decide
None of these breaks a written rule, but each could hurt a user. The likeliest come first. Each begins with `begin 2027-01`.

1. **A plan ignores a plain `actual`, and doesn't say so.** Enter `gift add g 300 2027-01-01 2027-12-31 */*`, `service set web/site 100 2027-01 2027-03` and `actual 2027-01 web/site 500`. `plan` still says `first cash bill none`, and `month 2027-01` shows 100.00 used. Then `close 2027-01` owes 200.00, for good. So a close can't be previewed, and proposals are weighed against credit that's known to be gone. Should an `actual` count at once, as an invoice does?
2. **A close can make a free proposal cost money.** Enter `gift add any 100 2027-01-01 2027-12-31 */*`, `gift add health 100 2027-01-01 2027-12-31 clinic/*`, `service set clinic/db 100 2027-01 2027-01` and `propose p web/site 100 2027-02 2027-02`, which "never raises a cash bill". After `actual 2027-01 clinic/db 100`, `close 2027-01` spends `any`, just because of its name. Now p costs 100.00, while all of `health` is wasted. Between gifts that expire on the same day, should the narrower go first?
3. **A month can be closed for good with nothing entered, even a future one.** With a gift and no services yet, `close 2027-01` and `close 2027-02` both succeed on 8 January. `begin 2027-01` is then refused, and so is any usage for those months. Also, after `service set web/db 100 2027-01` and `service remove web/db`, a close doesn't ask what web/db used before it was removed. Should such a close need confirming?
4. **Two proposals can each look free on the same credit.** With one `*/*` gift of 100, `propose a web/a 100 2027-01 2027-01` and `propose b web/b 100 2027-01 2027-01` each say "it never raises a cash bill". `accept a` and `accept b` each reply with a plain `ok`, and 100.00 is then owed. Should `accept` print the review as it stands?
5. **An invoice can draw a whole month from a gift that had one day of it.** Enter `gift add g 400 2026-01-01 2027-01-01 */*` and `service set web/site 310 2027-01 2027-01`. The plan gives g 10.00, but `invoice 2027-01 web/site 310 g 310` is accepted and closes with no warning. Naming an expired gift in place of its renewal would go unnoticed. Should it warn?
6. **The way past a refused rename can change who paid** (the open question in NOTES.md). With gifts of 100 for `web/*` (g) and `clinic/*` (h), and `invoice 2027-01 web/db 100 g 100`, renaming web/db to clinic/db is refused. If the invoice is replaced with `actual 2027-01 web/db 100`, the rename works, and the close charges h for what the provider drew from g. Of the three ways that README.md offers, only closing first keeps both the provider's figures and the donor's words. Should the refusal say to close first?
7. **Books that are missing or cut short can open, with only a line in the log.** A `--data` folder that isn't there starts empty books. And after a kill, cutting 30 bytes off the last record in state.1 undid a confirmed close, since that looks like a write that never finished. After a clean stop, the same cut is refused. This is the store's way, but README.md mentions neither backups nor `DATA_THERE=1`, which the log recommends. Should it?
