// What a client's schedule asks for, up to and including a held stage.
import ../../share/money { Money }
import ../../share/schedule { Installment }
import ../../src/cards { Card }
import ../../src/schedules { Chase }

// `payments` add up to `amount`, which is never less than the stage's smallest payment.
pub data RunningTotal { payments: List<Installment>, amount: Money, is_over_smallest: Bool }

pub fn RunningTotal.new(chase: Chase, card: Card) -> RunningTotal {
  payments = chase.schedules[card.client_id].to_pay_through(card.terms.id)
  amount = payments.sum(it => it.amount)
  RunningTotal { payments, amount, is_over_smallest: amount > card.payment_to_release }
}
