// Amounts of money, which are exact to the cent, and how they're written.

pub type Money = Decimal(2)

// A fee or a limit. The upper bound is only there so that no total can overflow.
pub type Amount = Money where 0 <= it <= 999_999_999.99, "Enter an amount from 0 to 999,999,999.99."

pub fn at_least_zero(amount: Money) -> Money {
  if amount > 0 { amount } else { 0 }
}

// Each of these has a hundred cents to its unit.
pub table Currency | label: Str           | symbol: Str {
  usd              | "US dollar"          | "$"
  eur              | "Euro"               | "€"
  gbp              | "Pound sterling"     | "£"
  cad              | "Canadian dollar"    | "CA$"
  aud              | "Australian dollar"  | "A$"
  nzd              | "New Zealand dollar" | "NZ$"
  chf              | "Swiss franc"        | "CHF "
  inr              | "Indian rupee"       | "₹"
}

// The page and the server's refusals both use this, so an amount reads the same in each.
pub fn Currency.format(self, amount: Money) -> Text {
  sign = if amount < 0 { "−" } else { "" }
  "{sign}{@symbol}{amount.abs().text().with_commas()}"
}

expect Currency.usd.format(1234.5) == "$1,234.50"
expect Currency.gbp.format(-0.05) == "−£0.05"
