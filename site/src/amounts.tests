test "a sum has commas between its thousands, and a point before any pence" {
  expect format_money(0, :gbp) == "£0" and format_money(0.05, :usd) == "US$0.05"
  expect format_money(1_234_567.50, :inr) == "₹1,234,567.50"
  expect format_money(12_500, :zar) == "ZAR\u{a0}12,500"
}

test "a round sum is shortened from a thousand up" {
  sums: [Money] = [0, 800, 1_000, 1_500, 250_000, 2_500_000, 40_000_000_000, 150_000_000_000_000]
  expect sums.map(sum => format_round_sum(sum, :gbp))
    == ["£0", "£800", "£1K", "£1.5K", "£250K", "£2.5M", "£40B", "£150T"]
}

test "an amount may have its currency's sign or code, on either side" {
  for typed in ["£5,000", " £ 5000 ", "5,000£", "GBP 5,000", "5000 GBP"] {
    expect read_amount(typed, :gbp) == 5_000
  }

  expect read_amount("₹12,34,567.5", :inr) == 1_234_567.50
  expect read_amount("$0.01", :cad) == 0.01 and read_amount("5 CA$", :cad) == 5
}

test "another currency's sign, or a figure that could be misread, is turned down" {
  misfits: [Str] = ["$5,000", "££5", "£", "£5,00", "£5.000", "£0,500", "£,500", "£1.2,3", "£5,000,"]
  for typed in misfits { expect read_sum(typed, :gbp) is none }
  for typed in ["£5", "US$5", "A$5", "USD 5"] { expect read_sum(typed, :cad) is none }
}

test "a sign that's used at home is read, but only for its own currency" {
  expect read_amount("Fr. 1,250.50", :chf) == 1_250.50 and read_amount("$5", :chf) is none
  expect format_money(1_250.50, :chf) == "CHF\u{a0}1,250.50"
  expect read_amount(each("S$5", "$5"), :sgd) == 5 and read_amount("US$5", :sgd) is none
  expect format_money(5, :sgd) == "SGD\u{a0}5"
  expect read_amount("AU$5", :aud) == 5 and read_amount("S$5", :aud) is none
  expect format_money(5, :aud) == "A$5"
}

test "full-width digits are only read without a sign" {
  expect read_amount("５０", :gbp) == 50 and read_amount("£５０", :gbp) is none
}

// A total may be zero, or larger than any one amount.
test "whatever the page writes reads back" (units: u64, currency: Currency) {
  sum = Money.units(Int(units / 2))
  expect read_sum(format_money(sum, currency), currency) == sum
  expect read_sum(format_figure(sum), currency) == sum
}

// These are the answers of Stet's own field, in a British browser.
test "an amount is read as a British browser reads it" {
  readings: [(Str, Amount)] = [
    ("1,250", 1_250),
    (" 5.50 ", 5.50),
    (".5", 0.50),
    ("+123,456", 123_456),
    ("1,23,456,789", 123_456_789),
    ("1,250.5E+1", 12_505),
    ("٥٫٥", 5.50),
    ("５．５", 5.50),
    ("\u{200e} 1,250\u{200f}", 1_250),
    ("£1,250.5", 1_250.50),
    ("999999999999.99", 999_999_999_999.99),
  ]
  for (typed, sum) in readings { expect read_amount(typed, :gbp) == sum }

  misfits = "|0|-20|£-20|$50|5,50|£5,50|1.250|1.250,50|1 250|1'250|+,250|1,2e3|1234,567|1,123,12,123|1000000000000"
  for typed in misfits.split('|') { expect read_amount(typed, :gbp) is none }
}
