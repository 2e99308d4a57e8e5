# Notes

## Open questions about the spec
- **Should the history of a client whom an earlier release deleted be shown?** Its lines are still saved, but the client's name isn't, so here no screen shows them. Rule 11 holds for every client who still exists.

## Rules that must always hold
Who may do what:

| | Illustrator | Bookkeeper | Viewer | Anyone else |
|-|-|-|-|-|
| See clients, stages, payments and history | yes | yes | yes | no |
| Record, correct and void payments | yes | yes | no | no |
| Change clients, limits, commissions and stages | yes | no | no | no |
| Start and deliver stages, and override a hold | yes | no | no | no |
| Invite people, see their addresses, give roles and choose the currency | yes | no | no | no |
| Change anyone's name, even their own | yes | no | no | no |

1. A stage starts only if its fee, plus the client's started and delivered fees, less their payments, is within the client's limit, or if the illustrator overrides the hold. Exactly at the limit is within it.
2. Raising the fee of a stage that has started has to fit within the limit too.
3. Only the illustrator can override a hold. The override is saved in her name, with just how far over the limit it went, and stays as it is until the stage is put back.
4. Recording, correcting or voiding a payment never changes a stage, so it never cancels work that has started.
5. The payment shown for a held stage is the smallest that would release it. A cent less wouldn't.
6. Held stages are listed by how soon they're due.
7. A client's totals are the sums of their own stages and payments.
8. Work that has started can't be deleted, and nor can a payment. A void payment is never changed again. Every change to a payment is added to the client's history, which says who made it and when, and is never edited.
9. A save that the page sends again because its reply was lost is credited once. And no client has two payments that count with the same amount, date and reference, whether they were entered that way or corrected to it. References are compared as names are, and two blank ones are the same. No confirmation gets past this, though a pair that an earlier release saved stays.
10. Every change of a client's limit, and every start, delivery, undoing of either and change of a started stage's fee, adds a line to that client's history.
11. Once work for a client has started, their history can always be read. They can't be deleted, even after that work is put back and deleted.
12. A possible repeat is never credited unless someone was shown the payments that it resembles, and confirmed that it's separate. It resembles each other payment of that client's that isn't void, has the same amount, and is dated at most five days before or after it, whatever the references. A correction of the amount or the date is asked about in the same way, and the line of history says that it was confirmed.

## Other rules
- One server is one studio. Everyone whom the illustrator invites sees all of her clients, and clients don't sign in.
- Nobody joins by themselves. The illustrator invites each person by email.
- The illustrator may record payments, as well as her bookkeeper.
- Any stage that fits may start, in any order.
- An override starts one stage, at once. It doesn't raise the limit, and that stage's fee counts against the client's other stages.
- A payment can't be dated in the future. The server has no time zone, so it accepts any date that has begun somewhere. The page stops at the reader's own today, but a correction may keep a later date that's already saved.
- A confirmation covers the payments as they were shown. If another has arrived since, or one of them has been corrected and still resembles this one, the person is asked again. They aren't if one has only been voided.
- Correcting only a payment's reference brings no question, and its line says nothing of a confirmation.
- A payment is credited to its client, and not to one stage. A client may pay ahead, and has to if a fee is more than their limit.
- A payment that bounced, or went to the wrong client, is voided. It stays in the list.
- A payment is listed under whoever recorded it. The history says who corrected or voided it.
- A correction that changes nothing adds nothing to the history, so its reason isn't kept.
- A reminder follows its stage until it's edited. After that its words stay, with a warning if the amount or the stage changes. It closes once the stage is no longer held.
- The illustrator can undo a delivery or a start. A stage that she puts back loses its override, and has to fit the limit again.
- No two clients have the same name. Nor can someone be given the name of another person in the studio, so a second account from ADMIN_EMAIL may start as "Illustrator 2".
- The history and the list of payments show the name that each person has now.
- A client's or a person's name has to have something in it that can be seen.
- Names are the same if they differ only in case, in spaces at their ends, in the kind or number of spaces between words, in the kind of hyphen or dash, in whether apostrophes and double quotes are straight or curly, or in characters that can't be seen. What an earlier release saved stays as it is, and an edit that leaves a client's name alone is never refused for that name.
- A new commission needs a stage, but stays if its last one is deleted.
- Only a stage that's waiting can be deleted, and only a commission whose stages all are. Only a client with no commissions and no payments, and for whom no work has ever started, can be.
- The fee of work that has started can always be lowered, as for a discount.
- The studio has one currency, which starts as US dollars and is fixed by the first payment, even if that's voided. Until then, changing it relabels every amount, in the history too. No amount is over 999,999,999.99.
- The payment shown for a held stage is for that stage by itself, so a client's amounts don't add up.
- A stage with no fee is held too, while its client is over their limit. Work that has started can always be delivered.
- Stages that are due on the same day are listed in the order that they were added.
- The spreadsheet has a reference such as "MAR12" as it is, though the program that opens it may take that for a date.
- Long titles, names and references wrap. Only a person's own name in the top bar is cut short, and their account shows all of it.
