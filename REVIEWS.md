# Reviews

## 2027-01-09, at 6d99678
**No bug found.**

### What was tried
Most of this was on the built server, by direct calls and in Chromium. Lost replies were tried in scenes.
- **Strangers:** a move by a viewer and a visitor, the spreadsheet for a visitor and for someone disabled, and inviting an address that has an account.
- **Two at once:** four moves of one payment, and two illustrators who demote each other. A client renamed or deleted, a stage started, or a payment recorded while a form for it was open.
- **Twice:** double clicks and a second Enter on Start, and a double click on a save that brings the question about repeats. Saving again after a lost reply and a two-minute outage, both as it was and edited. A reload with a form half typed, and then another client's form.
- **Restarts:** the server killed between calls, just after a move, and while a form was waiting to be sent.
- **Odd input:** amounts such as "1,500", "1.500" and "12,50", in English and German browsers. Two-digit and five-digit years, half-typed dates, names that look alike, and formulas and line breaks in references.
- **Size:** a commission of 5,000 stages, and the five main screens with 2,000 stages and 3,000 payments. Each opened within two seconds.

### For the owner to decide
Each of these follows README.md or NOTES.md, and each was seen. The worst is first.

1. **A payment that was moved can be entered again under its first client, with no question.** Record $500 for Fox, on January 5 with INV-7, and move it to Owl. Record the very same for Fox again, as someone would who reads the parent company's name on the statement. It's saved, the studio has received $1,000, and one transfer has released a stage for each client. Fox's "Moved to Owl" row has the same amount, date and reference, but counts as void. Should it bring the question?
2. **Moving that second entry is refused with advice that would keep the double.** The form says "If this is a second one, give it a different reference", and has no field for one. It doesn't say that Owl is the one who has it, or that the cure for a repeat is to void it.
3. **The same reference is credited again with no question** if the date is six days away, the amount is a cent less, or the client is another. With Owl's $500 of January 5 saved as INV-7, all three were accepted as INV-7: $500 on December 30, $499.99 on January 5, and $500 for Hare. Should a matching reference bring the question?
4. **New work takes an old debt out of Overdue.** Elk has a limit of $1,000, and hasn't paid for an $800 poster that's delivered and was due on October 1, 2026. Coming up has it as overdue. Add a $50 stage that's due on December 1, 2027. Nothing is overdue now, all $850 is under December 2027, and Elk isn't in To chase either.
5. **A schedule's message gives the limit away, though it doesn't name it.** With a limit of $1,234 and one stage of $3,000, it asks for $1,766, and then "$1,234.00 for the balance of your account". The balance is the limit whenever a stage needs a payment. Is that what rule 17 intends?
6. **The spreadsheet alters some references.** A check number of 004512 is written as `'004512`, which keeps its zeros but won't match the statement in a program that reads the file as it is. "4512" and "MAR12" are unchanged.

One that's only untidy: with 78 ready stages of $100 and a limit of $150, each card in the queue names the other 77 after "Starting this puts".

## 2027-01-09, second review, at 17484ac
**No bug confirmed.** There's one suspect, which was only seen with a faked clock.

### What was tried
This looked where the review above didn't, on the built server, by direct calls and in Chromium.
- **Accounts:** inviting someone again in another role, and the links of invitations that were replaced, disabled or withdrawn. A changed password with a second session open, and a restart with the old ADMIN_PASSWORD or with the bookkeeper's address as ADMIN_EMAIL. An invitation made while the mail relay was down, and then a restart.
- **Strangers:** the pages that the server draws for a visitor, calls from another site's page, and signing in with the scripts blocked. Being disabled or demoted with a form open, and then someone else signing in on that tab.
- **Two at once:** 30 rounds of six starts and a void, with room for one start. A stage added while "Delete commission" was asking, two corrections that together make a possible repeat, and a list that shrinks while its last page is open.
- **Stored data:** a journal that was cut short, emptied or had a bit changed, a missing folder, one reached through a link, and a second server on the same folder. Each kept the books or refused to start, but for a journal cut in half. That starts with what's left, and says so in the log.
- **Forms:** Back and Forward between clients with a form open, removing a middle stage, a form left open over midnight, and pasted amounts such as "$1,501.00", "(505)" and "504-". Mail links with "&", "#", "%" and "+" in them, or with no address. Up to 1,800 random steps in scenes, by two people on five screens.
- **Screens:** searches and their totals, six browser languages, time zones from UTC−12 to UTC+14, dates in the years 0 and 9999, twelve widths from 320 to 1,160 pixels, and eight tabs. A queue of 1,000 ready stages for one client opened in three seconds.

**Not tried:** backing up and restoring. `stet release` builds, but `stet deploy docker`, which writes out/backup, needs a tool that this copy of Stet lacks.

### The suspect
**For up to a minute after the clock jumps, as when a laptop wakes, the page keeps the old "today".** Open To chase on January 6, and move the page's clock to January 9. Five seconds later, choose "Record payment", type a reference and save. It should be dated January 9, and was saved as January 6, which the form had filled in. Typing January 9 was refused with "Value must be 01/06/2027 or earlier", though NOTES.md says that the page stops at the reader's own today. The jump was made by replacing the browser's `Date`, so try it on a laptop that has really slept.

### For the owner to decide
Each was seen, and none breaks a rule in README.md or NOTES.md. The worst is first. The six above are still open.

1. **A refund can't be recorded.** Owl has a limit of $500, pays a deposit of $900, cancels, and gets it back. A payment of −$900 is refused, so Owl is still $900 ahead, and a new $1,400 stage is ready. Voiding the deposit mends that, but the spreadsheet then has neither the money that came in nor the money that went out.
2. **A slip in the fee of overridden work can't be typed back.** Fox has a limit of $1,000, and a $1,500 Cover that was overridden and delivered. Change its fee to $150 by mistake. That's saved with no question, and releases Fox's $800 Poster. Changing it back is refused with "Add the extra work as a stage of its own". Reopening it, putting it back, editing, overriding and delivering again works, and leaves two overrides in the history.
3. **Renaming can put an override under the bookkeeper's name.** The illustrator overrides a hold, and then swaps her name with the bookkeeper's in Studio, by way of a third name. The history now says that "bea" set the limit and overrode the hold, and no screen shows that anyone was renamed.
4. **Any first payment fixes the currency for good.** If the bookkeeper tries the app with $1 and voids it before the illustrator has chosen euros, the studio stays in US dollars.
5. **An edited reminder is lost by one click outside its dialog,** and a half-typed commission by one Escape. Neither asks first, and each starts afresh when it's opened again.
6. **Deleting a waiting commission leaves no trace.** After the $900 Atlas is deleted, Owl's history has the deposit, but nothing on what was agreed or who removed it.
