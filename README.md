# Pencils Down Until Paid

A work queue for a freelance illustrator and her bookkeeper. She divides commissions into stages, and says how much unpaid work she'll risk for each client. A stage that would go over that is put on hold, and the bookkeeper sees the smallest payment that would release it.

- **Queue** has the stages that are ready, on hold and in progress. She starts and delivers them there, or overrides a hold.
- **To chase** lists the held stages by due date, each with its payment and what it takes with the stages before it, and drafts a reminder to the client.
- **Coming up** has every client's scheduled payments, unpaid finished commissions and balances: what's overdue, and then each month's.
- **Clients** shows where each stands against their limit, with their commissions, payment schedule, payments and history. The schedule says what to ask for and when, so that no hold strikes, and drafts a message from that. What's owed for a finished commission keeps its own date there. The form for a new commission shows it as it would be.
- **Payments** is where money is recorded, corrected, voided, moved to the client who really paid it, and downloaded. The form asks before it saves a possible repeat.
- **Studio** is where she invites and names people, and chooses the currency until the first payment.

NOTES.md has who may do what, the rules, and what was decided where the brief is silent.

## Starting it
    ADMIN_EMAIL=you@example.com ADMIN_PASSWORD=… stet run --watch

Open http://127.0.0.1:8081 and sign in with those, as the illustrator. Invitations go by mail, which `stet run` prints. That and the tests need Node 22.15 or later, the tests of layout and of time zones need Chromium, and `stet test --scripts` needs Python 3.9 too.

Start reading at share/limit.stet, which has the rule, and src/state.stet, which holds every change to it. share/schedule.stet works out a schedule from the rule, and src/access.stet says who may do what. The other files in src/ export what the screens in site/src/ call.

## What's proved
The proofs are about what the server saves and sends. How the page reads what's typed, what it shows, and the spreadsheet are only tested. `stet prove` trusts the store to keep its rows, and sign-in to say who has which role.

A payment is a *possible repeat* if there's another of the same amount, dated at most five days before or after it, that counts for its client, or was moved away from them and still counts for someone else.

**For every change,** including any kind that's added later. Each of these is also checked as a change is saved (src/state.stet), apart from the comparison with payments that were moved away.
- No stage starts, and no started stage's fee goes up, unless that leaves the client within their limit. The one exception is a start with an override.
- Only the illustrator overrides a hold. The override is saved in her name, and says just how far over the limit it went, which is at least a cent. It stays as it was saved until the stage is put back.
- Only she changes clients, limits, commissions, stages and anyone's name, and the currency until the first payment. A viewer changes no payment.
- No stage is given a planned start after its due date, or a due date before its planned start.
- A change to a payment never changes a stage, so it never cancels work.
- A client's totals are always the sums of their started fees, their delivered fees, and their payments that aren't void.
- A payment's row is never deleted or given to another client, even by a move, and nor is a stage while it's started or delivered. No commission, stage or payment loses its client, and no stage its commission.
- A move is whole. In the one change, a payment that counted becomes void, and another client gets a new one with the same amount, date and reference. The total that the studio has received stays as it was.
- A move adds a line to both clients' histories, each with the payment and the name that the other client had then.
- A void payment is never changed again, and that includes the row that a move leaves.
- A payment always names whoever recorded it or moved it there. It's never given a future date, which is one that hasn't begun in any time zone.
- A possible repeat that's recorded, moved in, or given a new amount or date is marked as separate from each payment that it resembles. That includes any that had left its client, however many times it has been moved since, and by whichever release. That a person confirmed this is proved only for today's calls, below.
- A change that touches a payment adds at least one line to that client's history. A line has who made the change and when, and is never edited.
- A new limit adds a line with that limit. A start, a delivery, the undoing of either and a new fee for started work each add a line of that kind, with the stage's title and any amounts. If one change ever did the same to two stages with the same titles, the proof would accept one line for both.
- A client is only deleted if their history has nothing but limits.
- No client is given another's name, no person another's, and neither is given a blank one. Which spellings count as the same name, or as blank, is only tested.

These are about changes, so they don't vouch for rows that an earlier release saved. Of those, the totals and the references between rows are checked when a new release starts.

**For the queue that the server sends,** which is also the bookkeeper's list (src/queue.stet).
- Each stage that isn't delivered is in it once, in the right lane, and nothing else is. A waiting stage is ready just when it fits its client's limit.
- A held stage has the smallest payment that would release it: that's enough, and a cent less isn't. Given a client's totals, a further payment or a delivery never makes it larger.
- Each lane is in order of due date, and then of id. That ids are in the order that stages were added is only tested.
- Each card has its stage's own title, fee, due date, planned start and client. Its commission's title, the address that a reminder goes to, and the client's limit and unpaid work on it are only tested.

**For a client's schedule,** as the server sends it (src/schedules.stet).
- It has each of their waiting stages once, with its own title, fee and dates, and no other. They go by planned start or else due date, then by due date, and then by id.
- Each running total is the sum of the payments down to its row. With that paid and the stages above started, the stage fits the limit. With a cent less it doesn't, unless the total is nothing.
- It has each of their finished commissions once, with its own title, its stages' fees and their latest due date, and no other. They go by date, and then by id.
- A finished commission that's dated before the balance gets just what's unpaid of it, once their payments have gone to those before it, and as far as the balance goes. Any other gets nothing.
- The payments, the finished commissions' lines and the balance add up to exactly the fees of all their stages, less what they've paid. The balance is dated by the latest due date of any of their stages.
- It's only a forecast. The queries that work it out can't save anything, and an edit to a stage that leaves its fee alone never starts, holds or releases any stage.
- To chase gets the queue's held stages, and their clients' schedules. A stage's running total is never less than its smallest payment. The amounts that a reminder lists add up to that running total, but the date and the stage beside each are only tested.
- Coming up is in order of date, and has no row for zero or less. The rest of it is only tested: that no payment, finished commission or balance is missing, that each has the right client, date and amount, and the order within a day.

**For particular calls,** from someone whose role allows them and whose screen isn't out of date. Noticing that a screen is out of date is only tested.
- A stage that's ready can be started, a hold can be overridden, and work in progress can be delivered. Each changes that one stage, and an override saves the amount that she was shown.
- A payment can be recorded for any client, and one that isn't void can be corrected or voided. It's only refused for a future date, a possible repeat that isn't confirmed, or an exact repeat (below). It's saved as it was typed, and no other payment changes.
- A payment that isn't void can be moved to any other client, and is only refused for those same reasons. It goes to the client who was chosen, who gains just what the first one loses. No other payment changes, nor what any other client has paid. Both lines of history have the reason that was typed.
- A possible repeat is only recorded, or made by a correction or a move, if the call names every payment that it resembles, with the amount, date and reference that each has now. The list that the form is sent has just those payments, and names the client who now has each that was moved away. That the form shows each once, with who recorded each, and waits for an answer, is only tested.
- Recording, correcting or voiding a payment saves a line of history with that payment, as it was and as it is, and an override saves one with the stage's fee and how far over it went. Each has any reason that was typed.
- Anyone in the studio who asks for a client's history gets a row for every line. That the row gives the saved person, time and reason, and describes the change rightly, is only tested.
- An edit to a stage or a client, if it's accepted, is saved as it was typed.

**For visitors.** The compiler checks that only someone who is signed in can be shown a saved payment or a line of history. That check doesn't cover clients, limits, totals, commissions or stages, whose privacy is only tested. The one query that a visitor can call today, `account.has_anyone`, is proved to tell them nothing of the books.

## What's checked on every change, but not proved
A payment, a correction or a move is refused if it would leave a client with two payments that aren't void, and have the same amount, date and reference. No confirmation gets past that.

## Which repeats still go unnoticed
The form only asks about the same amount from the same client, dated at most five days apart. So one transfer is credited twice, with no warning and even under the same reference, if it's entered again:
- with a date six or more days away;
- with another amount, as after a typo or a bank's fee, or in parts;
- under another client, including one who was saved under two spellings, unless it was once theirs.

Correcting a payment that was moved doesn't compare it with the payments of the clients it left. Nor does anything point out a repeat that an earlier release saved, or that someone wrongly confirmed. The bookkeeper has to spot those, and void them.

## Limits
- A matching reference alone brings no question.
- A client can work out their limit from a schedule's message. Whenever a stage needs a payment, the balance and any finished commissions add up to it.
- Paying a finished commission's line may not clear it, if the line was cut to what the balance has. With a limit of $100, an unpaid $800 poster and a waiting $50 stage, the poster's line is $100. Paying that lowers the stage's $750 to $650, and the line stays.
- The spreadsheet puts an apostrophe before a reference such as 004512. It leaves one such as MAR12 alone, though the program that opens it may take that for a date.
- Refunds aren't recorded.
- A lowered fee for work that has started can only go back up within the limit.
- Renaming a person, or deleting a waiting commission, isn't in the history.
- The history of a client whom an earlier release deleted isn't shown, though its lines are still saved.
- A voided payment still fixes the currency.

## What's only tested
- That the other valid calls are accepted and do what was asked: adding, editing and deleting clients, commissions and stages, and undoing a start or a delivery. So are the figures and lists in Clients and on a client's page (apart from the schedule), the list of payments, the name after "Moved to", and which stages a payment or a move is said to release.
- src/model.tests compares most of that with a plain notebook, src/notebook.tests, over generated steps by all three roles. That includes each schedule and Coming up, and at the end it pays each schedule out, a cent short and then in full. Two more runs pass payments among three clients, and check that later work never takes a debt out of both Overdue and To chase. It leaves renaming, and deleting a client, to other tests.
- That a new stage has the planned start that was typed, and keeps it when it's put back. That the form for a new commission shows the schedule that saving gives. The groups and totals in Coming up, and the words of each message, which leave out the limit.
- That each role is refused the rest, that no reply to a visitor depends on the books, and that only the illustrator can tell someone's address.
- Screens that are out of date, two people acting at once, a failing disk and restarts, and that a save whose reply was lost is made once.
- That a form keeps what's typed in it while other people's changes move its row, and that a search finds whatever a table shows.
- That Escape or a click outside asks before it closes any form or message that has been changed.
- That a payment's form starts from the day it's opened, and accepts that day, at midnight and when the clock jumps. The jumps are simulated.
- That the longest titles, names and references push nothing out of view, at 1,280 and 390 pixels wide. That a schedule's balance lines up with its columns, and that Save and Cancel stay in view in the form for a new commission.
- The spreadsheet, and the page, whose figures and lists are read back and compared with sums done by hand.

Every list is sent whole, which suits one studio. test/large_studio.py runs the server with 7,000 stages. test/data_before_schedules.py opens data that the release before schedules saved, test/data_before_moves.py does the same for the release before moves, and test/data_first_with_moves.py for the first with moves.

## Stet's parts
The page uses the look, data_table, dialog, menus, tabs, toasts and icons. It leaves out sortable, since the rule and the due dates decide where a card goes, combobox, since one illustrator's clients fit in a plain select, and relative_time, since books need exact dates. A commission's stages are a list inside its card and not a data_table, since there are only a few, with no headings to sort by. Coming up has a data_table for each group and not one GroupedTable, which scrolls in a box of its own and has no pages. The question before discarding is an AlertDialog and not `dialog.confirm`, so that it goes with its form and can handle Escape itself.

## Putting it online
Stet's pages are experimental, and `stet doc KNOWN.pages` lists their known bugs.

For a hosting service, run `stet release --verify --target x86_64-linux-gnu` and then `stet deploy docker`, which adds a Dockerfile and out/backup. Ship everything in out/, and give it these settings. `stet doc DEPLOY BACKUPS` has the rest.
- HOST=0.0.0.0 serves other machines, and PORT is 8080 by default. HOSTS lists the names that people call it by, separated by commas, such as notes.example.com or a router's nas.lan or nas.fritz.box. The server refuses any other, apart from an address or a local name such as localhost.
- STET_BEHIND_PROXY=https says that a proxy in front of it handles TLS. With no proxy, as on a local network, set it to `none`. Passwords and cookies then travel unencrypted.
- DATA is the folder that it saves in, which has to be on a disk that lasts. After the first start, set DATA_THERE=1, so that it won't start empty if that disk is missing. Back it up with `out/backup --from FOLDER --to NEW_FOLDER`, and never with cp.
- ADMIN_EMAIL and ADMIN_PASSWORD add the illustrator. Use an address that's hers, since its mail can reset the password. If no illustrator can sign in, a new address adds another. Anyone who is given that role can demote or disable the others who have it.
- SMTP is the mail relay's HOST:PORT, and SMTP_LOGIN is user:password@HOST if it needs a login. MAIL_FROM is the sender's address, and SITE_URL is where a mail's links lead.
