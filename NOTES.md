# Notes

## Rules that must always hold
| Who may | Illustrator | Bookkeeper | Viewer | Anyone else |
|-|-|-|-|-|
| See clients, stages, payments, history, schedules and Coming up | yes | yes | yes | no |
| Record, correct, void and move payments, and draft messages to clients | yes | yes | no | no |
| Change clients, limits, commissions and stages, including a planned start | yes | no | no | no |
| Start and deliver stages, and override a hold | yes | no | no | no |
| Invite people, see their addresses, give roles and choose the currency | yes | no | no | no |
| Change anyone's name, even their own | yes | no | no | no |

1. A stage starts only if its fee, plus the client's started and delivered fees, less their payments, is within the client's limit, or if the illustrator overrides the hold. Exactly at the limit is within it. Raising the fee of a stage that has started has to fit within the limit too.
2. An override is saved in the illustrator's name, with just how far over the limit it went, and stays as it is until the stage is put back.
3. Held stages are listed by how soon they're due, each with the smallest payment that would release it. A cent less wouldn't.
4. Recording, correcting, voiding or moving a payment never changes a stage, so it never cancels work that has started.
5. A client's totals are the sums of their own stages and payments.
6. Work that has started can't be deleted, and nor can a payment. A void payment is never changed again.
7. A move is made whole or not at all, and never changes the total that the studio has received.
8. A save that the page sends again because its reply was lost is credited once.
9. No client has an *exact repeat*: two payments that count, with the same amount, date and reference, whether they were entered that way, corrected to it or moved there. References are compared as names are, and two blank ones are the same. No confirmation gets past this, though a pair that an earlier release saved stays.
10. A *possible repeat* is never credited unless someone was shown the payments that it resembles, and confirmed that it's separate. That goes for a new payment, a correction of the amount or the date, and a move, and the line in the credited client's history says that it was confirmed. A payment resembles each other one that is or ever was that client's, still counts for someone, and now has the same amount and a date at most five days before or after its own, whatever the references. It's never a repeat of itself, even when it's moved back.
11. Every change to a payment or a limit, and every start, delivery, undoing of either and change of a started stage's fee, adds a line to that client's history. A move adds one for both clients. A line says who made the change and when, and is never edited.
12. Once work for a client has started, their history can always be read. They can't be deleted, even after that work is put back and deleted.
13. A stage's planned start is never after its due date.
14. If a client pays as their schedule says, each stage can start in its turn with no override. A cent less than a stage's running total wouldn't do.
15. A schedule's payments, finished commissions' lines and balance add up to exactly the client's fees, less what they've paid.
16. A schedule is only a forecast. Neither it nor a planned start ever starts, holds or releases a stage.
17. No message that's drafted for a client mentions their limit.
18. Escape or a click outside never discards typing without asking.

## Other rules

### People, clients and the currency
- Nobody joins by themselves, and clients don't sign in.
- No two clients have the same name, and nor do two people, so a second account from ADMIN_EMAIL may start as "Illustrator 2". A name has to have something in it that can be seen. An edit that leaves a client's name alone is never refused for that name.
- Names are the same if they differ only in case, in spaces at their ends, in the kind or number of spaces between words, in the kind of hyphen or dash, in whether apostrophes and double quotes are straight or curly, or in characters that can't be seen.
- The history and the list of payments show the name that each person has now. A line of history keeps the title that a stage had at the time, and the name that the other client of a move had.
- A client can't be deleted while they have a commission or a payment, even one that was voided or moved away.
- The studio has one currency, which starts as US dollars. Changing it relabels every amount, in the history too. Once a payment has fixed it, Studio says so, and no longer offers to change it.
- No amount is over 999,999,999.99.

### Work
- Any stage that fits may start, in any order. One with no fee is held too, while its client is over their limit.
- An override starts one stage, at once. It doesn't raise the limit, and that stage's fee counts against the client's other stages.
- Work that has started can always be delivered, and its fee can always be lowered.
- The illustrator can undo a delivery or a start. A stage that she puts back has to fit the limit again.
- A new commission needs a stage, but stays if its last one is deleted. A commission can be deleted while all of its stages are waiting.
- Stages that are due on the same day are listed in the order that they were added.
- A planned start is optional, and may be in the past. It only shows on a stage that's waiting, but is kept and can be edited once the stage has started.

### Payments
- A payment is credited to its client, and not to one stage or one row of Coming up, so it may lower another of their rows first. A client may pay ahead, and has to if a fee is more than their limit.
- A payment can't be dated in the future. The server accepts any date that has begun somewhere. The page stops at the reader's own today, but a correction may keep a later date that's already saved.
- A void payment stays in the list.
- A move leaves a void row with the first client, and gives the other a new row with the same amount, date and reference. Only that one can be changed or moved on, and moving it back adds a third. On screen, the void row has the present name of the client it went to next, whatever became of it there.
- A payment is listed under whoever recorded it, and the row that a move adds under whoever moved it.
- A correction that changes nothing adds nothing to the history, so its reason isn't kept. Correcting only the reference brings no question, and its line says nothing of a confirmation.
- A move that would make an exact repeat is refused with the name of the client who has the payment. It says to void this one if it's the same transfer, or else to correct its reference first.
- The question about a possible repeat says who now has each payment that was moved away. Those only bring the question, even with the same date and reference.
- A confirmation covers the payments as they were shown. If another has arrived since, or one of them has been corrected or moved and still resembles this one, the person is asked again. They aren't if one has only been voided.

### Schedules, To chase and Coming up
- A schedule lists a client's waiting stages by planned start, or else due date, then by due date, and then in the order of adding. Each has the smallest further payment that lets it start, once those above have been paid and started.
- The balance comes last, and is dated by the latest due date of any of the client's stages, even a delivered one. One that's negative is shown as a credit, which has no date if the client has no stages.
- A commission is finished if it has stages and all are delivered, and is dated by their latest due date. A client's payments count toward their finished commissions by date, and then in the order of adding.
- Each finished commission that isn't fully paid, and is dated before the balance, has a line for what's unpaid. Those are taken out of the balance in that order, as far as it goes, and one that gets nothing has no line.
- Those lines and then the balance end every page of a long schedule, under "Date" and "Payment", with no running total.
- The smallest payment for a held stage is for that stage by itself, so a client's amounts don't add up. Where its running total is larger, To chase shows that too, and the reminder asks for it and lists the payments in it. "Record payment" there starts from the smallest.
- Coming up has every scheduled payment, finished commission's line and balance that's above zero, by date, then in the order that clients were added, and then in the schedule's order. Those before the reader's today are overdue, and the rest are grouped by month.
- "Record payment" in Coming up starts from the row's amount, or from a blank one if the row is over the largest amount.

### Forms and messages
- The form for a new payment starts from the reader's date at the moment it's opened, and keeps that date if the day changes while it's open.
- The form for a new commission shows the schedule as it would be. It counts a stage once that could be saved, with a title, a fee, a due date and no later planned start. Its Save and Cancel stay in view while the rest scrolls.
- A reminder follows its stage, and a schedule's message its schedule, until it's edited. After that its words stay, with a warning if what it was drafted from changes. A reminder closes once its stage is no longer held.
- A schedule's message lists everything by date, and then in the schedule's order. It leaves out the stages that need nothing, and any credit. If nothing is left to pay, it says so, and stays open.
- A form or a message counts as changed once anything is typed or chosen in it, even if that's then put back, and so does a new commission once a stage is added or removed. Enter or Escape at the question before discarding keeps it. An untouched one closes at once, and Cancel and Close never ask. A click outside a new commission does nothing.
- Long titles, names and references wrap. Only a person's own name in the top bar is cut short, and their account shows all of it.
