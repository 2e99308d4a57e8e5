const fox = Account { limit: 1000, in_progress: 300, delivered: 900, paid: 450 }

test "a stage that reaches the limit exactly can start, and a cent more can't" {
  expect fox.unpaid() == 750 and fox.room() == 250
  expect fox.can_start(250) and fox.payment_to_release(250) == 0
  expect not fox.can_start(250.01) and fox.payment_to_release(250.01) == 0.01
}

test "a fee that's over the whole limit needs some paid in advance" {
  newcomer = Account { limit: 500 }
  expect newcomer.payment_to_release(1200) == 700
}

test "paying ahead makes more room than the limit" {
  expect Account { limit: 0, paid: 400 }.can_start(400)
}

test "even a free stage waits while the client is over their limit" {
  expect Account { ..fox, limit: 700 }.payment_to_release(0) == 50
}
