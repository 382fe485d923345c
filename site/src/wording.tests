test "a sum has commas between its thousands, and a point before any pence" {
  expect format_money(0, :gbp) == "£0" and format_money(0.05, :usd) == "US$0.05"
  expect format_money(1_234_567.50, :inr) == "₹1,234,567.50"
  expect format_money(12_500, :zar) == "ZAR\u{a0}12,500"
}

test "a round sum is shortened from a thousand up" {
  sums: [Money] = [0, 800, 1_000, 1_500, 250_000, 2_500_000, 40_000_000_000, 150_000_000_000_000]
  expect sums.map(sum => format_round_sum(sum, :gbp))
    == ["£0", "£800", "£1K", "£1.5K", "£250K", "£2.5M", "£40B", "£150T"]
}
