# Reviews

## 2027-01-09, at 6d99678
**No bug found.**

### What was tried
Most of this was on the built server, by direct calls and in Chromium. Lost replies were tried in scenes.
- **Strangers:** a move by a viewer and a visitor, the spreadsheet for a visitor and for someone disabled, and inviting an address that has an account.
- **Two at once:** four moves of one payment, and two illustrators who demote each other. A client renamed or deleted, a stage started, or a payment recorded while a form for it was open.
- **Twice:** double clicks and a second Enter on Start, and a double click on a save that brings the question about repeats. Saving again after a lost reply and a two-minute outage, both as it was and edited. A reload with a form half typed, and then another client's form.
- **Restarts:** the server killed between calls, just after a move, and while a form was waiting to be sent.
- **Odd input:** amounts such as "1,500", "1.500" and "12,50", in English and German browsers. Two-digit and five-digit years, half-typed dates, names that look alike, and formulas and line breaks in references.
- **Size:** a commission of 5,000 stages, and the five main screens with 2,000 stages and 3,000 payments. Each opened within two seconds.

### For the owner to decide
Each of these follows README.md or NOTES.md, and each was seen. The worst is first.

1. **A payment that was moved can be entered again under its first client, with no question.** Record $500 for Fox, on January 5 with INV-7, and move it to Owl. Record the very same for Fox again, as someone would who reads the parent company's name on the statement. It's saved, the studio has received $1,000, and one transfer has released a stage for each client. Fox's "Moved to Owl" row has the same amount, date and reference, but counts as void. Should it bring the question?
2. **Moving that second entry is refused with advice that would keep the double.** The form says "If this is a second one, give it a different reference", and has no field for one. It doesn't say that Owl is the one who has it, or that the cure for a repeat is to void it.
3. **The same reference is credited again with no question** if the date is six days away, the amount is a cent less, or the client is another. With Owl's $500 of January 5 saved as INV-7, all three were accepted as INV-7: $500 on December 30, $499.99 on January 5, and $500 for Hare. Should a matching reference bring the question?
4. **New work takes an old debt out of Overdue.** Elk has a limit of $1,000, and hasn't paid for an $800 poster that's delivered and was due on October 1, 2026. Coming up has it as overdue. Add a $50 stage that's due on December 1, 2027. Nothing is overdue now, all $850 is under December 2027, and Elk isn't in To chase either.
5. **A schedule's message gives the limit away, though it doesn't name it.** With a limit of $1,234 and one stage of $3,000, it asks for $1,766, and then "$1,234.00 for the balance of your account". The balance is the limit whenever a stage needs a payment. Is that what rule 17 intends?
6. **The spreadsheet alters some references.** A check number of 004512 is written as `'004512`, which keeps its zeros but won't match the statement in a program that reads the file as it is. "4512" and "MAR12" are unchanged.

One that's only untidy: with 78 ready stages of $100 and a limit of $150, each card in the queue names the other 77 after "Starting this puts".
