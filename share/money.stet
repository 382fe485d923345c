// Sums of money. A case keeps all of its sums in one currency.

pub type Money = Decimal(2)

// The upper limit keeps an offer's total from overflowing.
pub type Amount = Money
  where 0.01 <= it <= 999_999_999_999.99, "Enter an amount above zero, and under a trillion."

// Returns none if the total is too large to hold.
pub fn add_up(sums: [Money]) -> Money? {
  var total: Money = 0
  for sum in sums { total = try total.checked_add(sum) }
  total
}

// Each of these has two decimal places.
pub table Currency | code: Str | title: Str {
  gbp              | "GBP"     | "Pound sterling"
  eur              | "EUR"     | "Euro"
  usd              | "USD"     | "US dollar"
  aud              | "AUD"     | "Australian dollar"
  cad              | "CAD"     | "Canadian dollar"
  chf              | "CHF"     | "Swiss franc"
  hkd              | "HKD"     | "Hong Kong dollar"
  inr              | "INR"     | "Indian rupee"
  nzd              | "NZD"     | "New Zealand dollar"
  sgd              | "SGD"     | "Singapore dollar"
  zar              | "ZAR"     | "South African rand"
}
