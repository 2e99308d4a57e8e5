# Notes

## Open questions about the spec
- Should paying a finished commission's line always clear it? A line is cut to what the balance has, so it doesn't when the client owes more than their limit. With a limit of $100, an unpaid $800 poster and a waiting $50 stage, Overdue has $100 for the poster. Paying that lowers the stage's $750 to $650, and the $100 stays overdue. The app follows the rule as it was given.

## Rules that must always hold
Who may do what:

| | Illustrator | Bookkeeper | Viewer | Anyone else |
|-|-|-|-|-|
| See clients, stages, payments, history, schedules and Coming up | yes | yes | yes | no |
| Record, correct, void and move payments, and draft messages to clients | yes | yes | no | no |
| Change clients, limits, commissions and stages, including a planned start | yes | no | no | no |
| Start and deliver stages, and override a hold | yes | no | no | no |
| Invite people, see their addresses, give roles and choose the currency | yes | no | no | no |
| Change anyone's name, even their own | yes | no | no | no |

1. A stage starts only if its fee, plus the client's started and delivered fees, less their payments, is within the client's limit, or if the illustrator overrides the hold. Exactly at the limit is within it.
2. Raising the fee of a stage that has started has to fit within the limit too.
3. Only the illustrator can override a hold. The override is saved in her name, with just how far over the limit it went, and stays as it is until the stage is put back.
4. Recording, correcting, voiding or moving a payment never changes a stage, so it never cancels work that has started.
5. The payment shown for a held stage is the smallest that would release it. A cent less wouldn't.
6. Held stages are listed by how soon they're due.
7. A client's totals are the sums of their own stages and payments.
8. Work that has started can't be deleted, and nor can a payment. A void payment is never changed again. Every change to a payment is added to the client's history, which says who made it and when, and is never edited.
9. A save that the page sends again because its reply was lost is credited once. And no client has two payments that count with the same amount, date and reference, whether they were entered that way, corrected to it or moved there. References are compared as names are, and two blank ones are the same. No confirmation gets past this, though a pair that an earlier release saved stays.
10. Every change of a client's limit, and every start, delivery, undoing of either and change of a started stage's fee, adds a line to that client's history.
11. Once work for a client has started, their history can always be read. They can't be deleted, even after that work is put back and deleted.
12. A possible repeat is never credited unless someone was shown the payments that it resembles, and confirmed that it's separate. It resembles each other payment that is or ever was that client's, still counts for someone, and now has the same amount and a date at most five days before or after its own, whatever the references. A payment is never a repeat of itself, even when it's moved back. A correction of the amount or the date is asked about in the same way, and so is a move, against the payments of the client it goes to. That client's line of history says that it was confirmed.
13. A stage's planned start is never after its due date.
14. If a client pays as their schedule says, each stage can start in its turn with no override. A cent less than a stage's running total wouldn't do.
15. A schedule's payments, finished commissions and balance add up to exactly the client's fees, less what they've paid.
16. A schedule is only a forecast. Neither it nor a planned start ever starts, holds or releases a stage.
17. No message that's drafted for a client mentions their limit.
18. A move is made whole or not at all, and never changes the total that the studio has received.
19. A move can be read in both clients' histories, with who made it and when.
20. Moving a payment never lets it be credited again to a client it left, unless someone was shown it and confirmed.
21. Escape or a click outside never discards typing without asking.

## Other rules
- One server is one studio. Everyone whom the illustrator invites sees all of her clients, and clients don't sign in.
- Nobody joins by themselves. The illustrator invites each person by email.
- The illustrator may record payments, as well as her bookkeeper.
- Any stage that fits may start, in any order.
- An override starts one stage, at once. It doesn't raise the limit, and that stage's fee counts against the client's other stages.
- A payment can't be dated in the future. The server has no time zone, so it accepts any date that has begun somewhere. The page stops at the reader's own today, but a correction may keep a later date that's already saved.
- The form for a new payment starts from the reader's date at the moment it's opened, and keeps that date if the day changes while it's open.
- A confirmation covers the payments as they were shown. If another has arrived since, or one of them has been corrected or moved and still resembles this one, the person is asked again. They aren't if one has only been voided.
- The question says who now has each payment that was moved away. Those only bring the question, even with the same date and reference.
- Correcting only a payment's reference brings no question, and its line says nothing of a confirmation.
- A payment is credited to its client, and not to one stage. A client may pay ahead, and has to if a fee is more than their limit.
- A payment that bounced is voided. It stays in the list.
- A payment that went to the wrong client is moved. The first client's row stays and is void, and the other gets a new row with the same amount, date and reference. Only that one can be changed or moved on, and moving it back adds a third.
- A move is refused if the other client already has that very payment (rule 9). The refusal names that client, and says to void this one if it's the same transfer, or else to correct its reference first.
- On screen, a row that was moved has the present name of the client it went to next, whatever became of it there. In the spreadsheet it's like any void row. A line of history keeps the name that the other client had at the time, as it does a stage's title.
- A payment is listed under whoever recorded it, and the row that a move adds under whoever moved it. The history says who corrected or voided it.
- A correction that changes nothing adds nothing to the history, so its reason isn't kept.
- A reminder follows its stage until it's edited. After that its words stay, with a warning if the amount or the stage changes. It closes once the stage is no longer held.
- A message from a schedule follows that schedule in the same way. It lists everything by date, and then in the schedule's order. It leaves out the stages that need nothing, and any credit. If nothing is left to pay, it says so, and stays open.
- A form or a message counts as changed once anything is typed or chosen in it, even if that's then put back, and so does a new commission once a stage is added or removed. Escape or a click outside then asks, and Enter or Escape at the question keeps it. An untouched one closes at once, and Cancel and Close never ask. A click outside a new commission does nothing.
- The illustrator can undo a delivery or a start. A stage that she puts back loses its override, and has to fit the limit again.
- No two clients have the same name. Nor can someone be given the name of another person in the studio, so a second account from ADMIN_EMAIL may start as "Illustrator 2".
- The history and the list of payments show the name that each person has now.
- A client's or a person's name has to have something in it that can be seen.
- Names are the same if they differ only in case, in spaces at their ends, in the kind or number of spaces between words, in the kind of hyphen or dash, in whether apostrophes and double quotes are straight or curly, or in characters that can't be seen. What an earlier release saved stays as it is, and an edit that leaves a client's name alone is never refused for that name.
- The history of a client whom an earlier release deleted isn't shown, though its lines are still saved. Rule 11 is about the clients who exist.
- A new commission needs a stage, but stays if its last one is deleted.
- Only a stage that's waiting can be deleted, and only a commission whose stages all are. Only a client with no commissions and no payments, and for whom no work has ever started, can be. A payment that was voided or moved away still stops that.
- The fee of work that has started can always be lowered, as for a discount.
- The studio has one currency, which starts as US dollars and is fixed by the first payment, even if that's voided. Studio then says so, and no longer offers to change it. Until then, changing it relabels every amount, in the history too. No amount is over 999,999,999.99.
- The smallest payment for a held stage is for that stage by itself, so a client's amounts don't add up. Where its running total is larger, To chase shows that too, and the reminder asks for it and lists the payments in it. "Record payment" there still starts from the smallest.
- A planned start is optional, and may be in the past. It only shows on a stage that's waiting, but is kept and can be edited once the stage has started, so a due date can't be moved before it then either.
- A schedule lists a client's waiting stages by planned start, or else due date, then by due date, and then in the order of adding. Each has the smallest further payment that lets it start, once those above have been paid and started.
- The balance comes last, and is dated by the latest due date of any of the client's stages, even a delivered one. One that's negative is shown as a credit, which has no date if the client has no stages. It's on every page of a long schedule, under "Date" and "Payment", and has no running total.
- A commission is finished if it has stages and all are delivered, and is dated by their latest due date. A client's payments count toward their finished commissions by date, and then in the order of adding.
- Each finished commission that isn't fully paid, and is dated before the balance, has a line for what's unpaid. Those are taken out of the balance in that order, as far as it goes, and one that gets nothing isn't shown. They're just above the balance on every page, with no running total. They don't affect the stages' payments, To chase or a reminder.
- Coming up has every scheduled payment, finished commission's line and balance that's above zero, by date, then in the order that clients were added, and then in the schedule's order. Those before the reader's today are overdue, and the rest are grouped by month.
- A payment that's recorded from a row of Coming up is credited to the client like any other, and not to that row, so it may lower another of theirs first. If the row is over the largest amount, the form's amount starts blank, and it's recorded in parts.
- The form for a new commission counts a stage in its schedule once that stage could be saved, with a title, a fee, a due date and no later planned start. Its Save and Cancel stay in view while the rest scrolls.
- A stage with no fee is held too, while its client is over their limit. Work that has started can always be delivered.
- Stages that are due on the same day are listed in the order that they were added.
- The spreadsheet has a reference such as "MAR12" as it is, though the program that opens it may take that for a date.
- Long titles, names and references wrap. Only a person's own name in the top bar is cut short, and their account shows all of it.
