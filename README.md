# Pencils Down Until Paid

This is a work queue for a freelance illustrator and her bookkeeper. She divides commissions into stages, and gives each client a limit, which is how much unpaid work she'll risk for them. A stage that would go over the limit is put on hold, and the bookkeeper sees the smallest payment that would release it.

## Trying it
You need Stet, and Node 22.15 or later. Start the app from this folder:

    ADMIN_EMAIL=ida@example.com ADMIN_PASSWORD=a-password stet run --watch

1. Open http://127.0.0.1:8081, and sign in with that address and password. You're the illustrator.
2. Go to **Clients**, and press **Add client**. Enter the name Fox and a limit of 1000, and press **Save client**.
3. Press **New commission**, and enter the title Book. Give Sketches a fee of 600 and Final art a fee of 900, pick a due date for each, and press **Save commission**.
4. Go to **Queue**. Both stages are ready, since either fits the limit by itself. Press **Start** on Sketches. Final art goes on hold, since $600 and $900 come to $500 over the limit.
5. Go to **To chase**, where Final art's smallest payment is $500.00. Press **Record payment**. The form has that amount, and says "It lets Final art start." Press **Save payment**.
6. Go back to **Queue**, and press **Start** on Final art. Both stages are now in progress.

In place of step 5, the illustrator could have overridden the hold with **Start anyway…**.

There's more on the other screens.
- A client's page, under **Clients**, has their commissions, payments and history. Its schedule says what to ask for and when, so that no stage is held.
- **Coming up** has what's overdue in all of the schedules, and then each month's payments.
- **Payments** is where a payment is corrected, voided or moved to the client who really paid it. The list can be downloaded as a spreadsheet.
- **Studio** is where the illustrator invites her bookkeeper or a viewer, and chooses the currency until the first payment. Invitations go by mail, which `stet run` prints.

NOTES.md says who may do what, and has the rest of the rules.

## What's proved
The proofs are about what the server saves and sends. They trust Stet's store to keep its rows, and its sign-in to say who has which role.

These hold for every change, though they don't vouch for rows that an earlier release saved.
- A stage only starts within its client's limit, unless the illustrator overrides the hold in her own name. A started stage's fee only goes up within the limit.
- Only the illustrator changes clients, commissions and stages, and a viewer changes no payment.
- A change to a payment never changes a stage, so it never cancels work.
- A client's totals are the sums of their own stages and payments.
- No payment or started stage is deleted, and a void payment is never changed again. A move is made whole, and leaves the studio's total as it was.
- Changes to payments, limits and started work's status or fee add to the client's history, which says who made them and when, and is never edited.
- A possible repeat (see Limits) is only recorded, or made by a correction or a move, if it's marked as separate from each payment that it resembles. Today's calls also need the caller to name each of those.

These hold for what the server works out.
- The queue has each undelivered stage once, in the right lane, by due date. A held stage's smallest payment is enough to release it, and a cent less isn't.
- A schedule has each of the client's waiting stages once. Each running total is the least that lets its stage start in its turn. The whole schedule, with its finished commissions' lines and its balance, adds up to the client's fees less their payments.
- A ready stage can be started, a hold overridden, and work in progress delivered. A payment can be recorded, and one that isn't void can be corrected, voided or moved, unless it has a future date or is an exact or unconfirmed repeat. That takes the right role and a screen that's up to date.

The compiler also checks that only someone who is signed in can be shown a payment or a line of history.

## What's only tested
- The whole page is only tested, including how it reads what's typed, the figures that it shows and the messages that it drafts. So is the spreadsheet.
- The lists of clients and payments, the words of the history, and which rows Coming up has are only tested.
- Only tests show that the other valid calls succeed, that an out-of-date screen is noticed, and that a visitor can't see clients, limits or stages.
- The tests also cover two people acting at once, lost replies, a failing disk, restarts, and data that earlier releases saved.
- An exact repeat, which is a client's second payment with the same amount, date and reference, is refused by a check on every save. That isn't proved. Which spellings of a name or a reference count as the same is only tested.

## Limits
The form asks about a *possible repeat*, which is the same amount from the same client, dated at most five days apart. A matching reference alone brings no question. So one transfer is credited twice, with no warning, if it's entered again:
- with a date six or more days away;
- with another amount, as after a typo or a bank's fee, or in parts;
- under another client, including one who was saved under two spellings, unless it was once theirs.

Correcting a payment that was moved doesn't compare it with the payments of the clients it left. Nor does anything point out a repeat that an earlier release saved, or that someone wrongly confirmed. The bookkeeper has to spot those, and void them.

There are other limits too.
- One server is one studio, and everyone in it sees all of the clients. Every list is sent whole, and the largest test has about 7,000 stages.
- A client can work out their limit from a schedule's message. Whenever a stage needs a payment, the balance and any finished commissions add up to it.
- Paying a finished commission's line may not clear it, if the line was cut to what the balance has. With a limit of $100, an unpaid $800 poster and a waiting $50 stage, the poster's line is $100. Paying that lowers the stage's $750 to $650, and the line stays.
- The spreadsheet puts an apostrophe before a reference such as 004512. It leaves one such as MAR12 alone, though the program that opens it may take that for a date.
- Refunds aren't recorded.
- A lowered fee for work that has started can only go back up within the limit.
- Renaming a person, or deleting a waiting commission, isn't in the history.
- The history of a client whom an earlier release deleted isn't shown, though its lines are still saved.
- A voided payment still fixes the currency.

## Working on it
Start reading at share/limit.stet, which has the rule about limits, and src/state.stet, which holds every change to the rules in src/rules/. share/schedule.stet works out a schedule, and src/access.stet says who may do what. The screens are in site/src/, and call what the files in src/ export.

`stet prove` checks the proofs, and `stet test --scripts` runs the tests, which need Chromium and Python 3.9. src/model.tests compares the server with a plain notebook over generated steps.

The page uses Stet's own parts, with three exceptions. A commission's few stages are a plain list, Coming up has a table for each group since a GroupedTable has no pages, and the question before discarding isn't `dialog.confirm`, since it has to handle Escape itself.

## Putting it online
Stet's pages are experimental.

For a hosting service, run `stet release --verify --target x86_64-linux-gnu` and then `stet deploy docker`, which adds a Dockerfile and out/backup. Ship everything in out/, and give it these settings.
- HOST=0.0.0.0 serves other machines, and PORT is 8080 by default. HOSTS lists the names that people call it by, separated by commas, such as notes.example.com or a router's nas.lan or nas.fritz.box. The server refuses any other, apart from an address or a local name such as localhost.
- STET_BEHIND_PROXY=https says that a proxy in front of it handles TLS. With no proxy, as on a local network, set it to `none`. Passwords and cookies then travel unencrypted.
- DATA is the folder that it saves in, which has to be on a disk that lasts. After the first start, set DATA_THERE=1, so that it won't start empty if that disk is missing. Back it up with `out/backup --from FOLDER --to NEW_FOLDER`, and never with cp.
- ADMIN_EMAIL and ADMIN_PASSWORD add the illustrator. Use an address that's hers, since its mail can reset the password. If no illustrator can sign in, a new address adds another. Anyone who is given that role can demote or disable the others who have it.
- SMTP is the mail relay's HOST:PORT, and SMTP_LOGIN is user:password@HOST if it needs a login. MAIL_FROM is the sender's address, and SITE_URL is where a mail's links lead.
