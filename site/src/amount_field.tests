import messages
import ./wording

test "an amount may have its currency's sign or code, on either side" {
  for typed in ["£5,000", " £ 5000 ", "5,000£", "GBP 5,000", "5000 GBP"] {
    expect without_sign(typed, :gbp) == "5000"
  }

  expect without_sign("₹12,34,567.5", :inr) == "1234567.5"
  expect without_sign("$0.01", :cad) == "0.01" and without_sign("5 CA$", :cad) == "5"
}

test "another currency's sign, or a figure that could be misread, is turned down" {
  misfits: [Str] = ["$5,000", "££5", "£", "£5,00", "£5.000", "£0,500", "£,500", "£1.2,3", "£5,000,"]
  for typed in misfits { expect without_sign(typed, :gbp) is none }
  for typed in ["£5", "US$5", "A$5", "USD 5"] { expect without_sign(typed, :cad) is none }
}

test "whatever the page writes reads back" (sum: Amount, currency: Currency)
    with messages.Intl = messages.English {} {
  plain = without_sign(wording.format_money(sum, currency), currency) else panic("it was refused")
  expect money.Money.read(plain) == sum
}

test "an amount outside a field goes by the browser's decimal mark, unless it has a sign" {
  readings: [(Str, Amount?, Amount?)] = [
    ("1,250", 1_250, none),
    ("5,50", none, 5.50),
    (" 5.50 ", 5.50, 5.50),
    ("٥٫٥", 5.50, 5.50),
    ("£1,250.5", 1_250.50, 1_250.50),
    ("999999999999.99", 999_999_999_999.99, 999_999_999_999.99),
  ]
  for (typed, with_point, with_comma) in readings {
    expect read_amount(typed, :gbp, :point) == with_point
    expect read_amount(typed, :gbp, :comma) == with_comma
  }

  for typed in ["", "0", "-20", "£-20", "$50", "£5,50", "1.250", "1000000000000"] {
    expect read_amount(typed, :gbp, each(DecimalMark.point, :comma)) is none
  }
}
