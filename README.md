# Pencils Down Until Paid

A work queue for a freelance illustrator and her bookkeeper. She divides commissions into stages, and says how much unpaid work she'll risk for each client. A stage that would go over that is put on hold, and the bookkeeper sees the smallest payment that would release it.

- **Queue** has the stages that are ready, on hold and in progress. She starts and delivers them there, or overrides a hold.
- **To chase** lists the held stages by due date, each with its payment, and drafts a reminder to the client.
- **Clients** shows where each stands against their limit, with their commissions, payments and history.
- **Payments** is where money is recorded, corrected, voided and downloaded.
- **Studio** is where she invites people and chooses the currency.

NOTES.md has who may do what, the rules, and what was decided where the brief is silent.

## Starting it
    ADMIN_EMAIL=you@example.com ADMIN_PASSWORD=… stet run --watch

Open http://127.0.0.1:8081 and sign in with those, as the illustrator. Invitations go by mail, which `stet run` prints. That and the tests need Node 22.15 or later, and `stet test --scripts` needs Python 3.9 too.

Start reading at share/limit.stet, which has the rule, and src/state.stet, which holds every change to it. src/access.stet says who may do what. The other files in src/ export what the screens in site/src/ call.

## What's proved
`stet prove` shows these for every mutation, taking the store's word for how it keeps rows, and sign-in's for who has which role. Each is also checked as a change is saved.
- No stage starts, and no started stage's fee goes up, unless that leaves the client within their limit. The one exception is a start with an override.
- Only the illustrator overrides a hold, and it's saved in her name. Only she changes clients, limits, commissions and stages, and a viewer changes no payment.
- A change to a payment never changes a stage, so it never cancels work.
- A client's totals move by exactly as much as their stages' fees and their payments do.
- A payment is never deleted or moved to another client, and nor is a stage while it's started or delivered.
- Each override, and each change to a payment, adds a line to that client's history, and no line is ever edited. What the line says is only tested.

Given a client's totals and limit, it's also proved that the payment worked out for a stage is the smallest that releases it, and is 0 just when the stage fits. A further payment or a delivery never makes it larger. Finding those totals and showing the answer are only tested.

The compiler checks that a saved payment or a line of history is only opened by the rules, or for someone who is signed in. That doesn't cover a client's totals.

## What's only tested
- That what's allowed is accepted, such as a stage that fits, that the amount saved is the one typed, and that the lists are in order of due date. src/model.tests compares these with a plain notebook, over generated steps.
- That each role is refused the rest, and that a visitor sees nothing of the books.
- That a payment is refused if another of that client's, which isn't void, has the same amount, date and reference. This is checked on every change, including a correction, but not proved. It doesn't catch one that's entered again in any other way, such as "INV 7" for "INV-7", or with no reference.
- That the currency is fixed by the first payment, and that no row loses its client or commission. These are checked on every change, but not proved.
- Screens that are out of date, two people acting at once, lost replies, a failing disk and restarts.
- The page, whose figures and lists are read back and compared with sums done by hand. Nothing about it is proved.

Every list is sent whole, which suits one studio. test/large_studio.py runs the server with 2,000 stages.

## Stet's parts
The page uses the look, data_table, dialog, menus, tabs, toasts and icons. It leaves out sortable, since the rule and the due dates decide where a card goes, combobox, since one illustrator's clients fit in a plain select, and relative_time, since books need exact dates. A commission's stages are a list inside its card and not a data_table, since there are only a few, with no headings to sort by.

## Putting it online
Stet's pages are experimental, and `stet doc KNOWN.pages` lists their known bugs.

For a hosting service, run `stet release --verify --target x86_64-linux-gnu` and then `stet deploy docker`, which adds a Dockerfile and out/backup. Ship everything in out/, and give it these settings. `stet doc DEPLOY BACKUPS` has the rest.
- HOST=0.0.0.0 serves other machines, and PORT is 8080 by default. HOSTS lists the names that people call it by, separated by commas, such as notes.example.com or a router's nas.lan or nas.fritz.box. The server refuses any other, apart from an address or a local name such as localhost.
- STET_BEHIND_PROXY=https says that a proxy in front of it handles TLS. With no proxy, as on a local network, set it to `none`. Passwords and cookies then travel unencrypted.
- DATA is the folder that it saves in, which has to be on a disk that lasts. After the first start, set DATA_THERE=1, so that it won't start empty if that disk is missing. Back it up with `out/backup --from FOLDER --to NEW_FOLDER`, and never with cp.
- ADMIN_EMAIL and ADMIN_PASSWORD add the illustrator. Use an address that's hers, since its mail can reset the password. If no illustrator can sign in, a new address adds another. Anyone who is given that role can demote or disable the others who have it.
- SMTP is the mail relay's HOST:PORT, and SMTP_LOGIN is user:password@HOST if it needs a login. MAIL_FROM is the sender's address, and SITE_URL is where a mail's links lead.
