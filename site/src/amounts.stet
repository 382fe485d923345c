// How a sum of money is written and read, which is the same in any browser's language.
import decimal
import unicode
import ../../share/money { Amount, Currency, Money }

// `written` is what a British browser puts before a sum, where a code is followed by a no-break
// space. `others` are used at home, and are only read.
data Signs { written: Str, others: [Str] = [] }

table signs_of(currency: Currency) -> Signs {
  :gbp => Signs { written: "£" }
  :eur => Signs { written: "€" }
  :usd => Signs { written: "US$", others: ["$"] }
  :aud => Signs { written: "A$", others: ["AU$", "$"] }
  :cad => Signs { written: "CA$", others: ["C$", "$"] }
  :chf => Signs { written: "CHF\u{a0}", others: ["Fr."] }
  :hkd => Signs { written: "HK$", others: ["$"] }
  :inr => Signs { written: "₹" }
  :nzd => Signs { written: "NZ$", others: ["$"] }
  :sgd => Signs { written: "SGD\u{a0}", others: ["S$", "$"] }
  :zar => Signs { written: "ZAR\u{a0}", others: ["R"] }
}

// ## Writing

pub fn format_money(sum: Money, currency: Currency) -> Text {
  "{signs_of(currency).written}{format_figure(sum)}"
}

// As in "1,250.50". It leaves out the decimals of a whole sum.
pub fn format_figure(sum: Money) -> Text {
  if sum.units % 100 == 0 { (sum.units / 100).with_commas() } else { sum.text().with_commas() }
}

// As in "£1.5K". It's for a round sum, such as one on a chart's axis, since it keeps one decimal.
pub fn format_round_sum(sum: Money, currency: Currency) -> Text {
  var tenths = sum.units / 10, power = 0
  while tenths >= 10_000 and power < 4 {
    tenths /= 1_000
    power += 1
  }

  figure = "{tenths / 10}.{tenths % 10}".replace(".0", "")
  "{signs_of(currency).written}{figure}{["", "K", "M", "B", "T"][power]}"
}

pub fn format_total(total: Money?, currency: Currency) -> Text {
  total.map(sum => format_money(sum, currency)) else "Too much to show"
}

// Rounds down, so that "100%" is never said of less than the whole.
pub fn format_share(part: Money, whole: Amount) -> Text {
  "{i128(part.units) * 100 / whole.units}%"
}

// ## Reading

pub const how_to_write = "Write an amount like 1,250.50, with up to two digits after the point."

// Reads an amount that isn't in a field, as a field would.
pub fn read_amount(typed: Str, currency: Currency) -> Amount? {
  Amount.of(try read_sum(typed, currency))
}

// This may be out of an amount's range, for which a field has a message of its own.
pub fn read_sum(typed: Str, currency: Currency) -> Money? {
  text = unicode.trim(typed)
  Signs { written, others } = signs_of(currency)
  for sign in [currency.code, written] + others {
    number = text.strip_prefix(sign) else text.strip_suffix(sign) else continue
    if read_number(number) is some(sum) { return sum }
  }

  // A bare number is read as Stet's own field reads it in a British browser, which takes other
  // scripts' digits. That field takes no sign, and a number with one has only ever been read in
  // plain digits. So "５０" is 50, and "£５０" is refused.
  read_number(respelled(text))
}

fn read_number(typed: Str) -> Money? {
  number = unicode.trim(typed)
  if not is_well_grouped(number) { return none }
  Money.units(try decimal.read_entered(number.replace(",", ""), 2))
}

// Turns other scripts' digits and points into plain ones, and drops marks of the text's direction.
fn respelled(number: Str) -> Text {
  var plain = ""
  for char in number.chars {
    match char {
      '\u{200e}' | '\u{200f}' | '\u{61c}' => {}
      '٫' | '．' => plain.push('.')
      else => if unicode.digit_value(char) is some(digit) {
        plain.add("{digit}")
      } else {
        plain.push_char(char)
      }
    }
  }

  plain
}

// A comma anywhere else may be a slip or a decimal mark, so "5,00" isn't taken for 500. India has
// groups of two, as in "12,34,567".
fn is_well_grouped(number: Str) -> Bool {
  unsigned = number.strip_prefix("+") else number.strip_prefix("-") else number
  (whole, rest) = unicode.split_prefix_where(unsigned, char => char is '0'..='9' | ',')
  if rest.has(',') { return false }
  sizes = whole.split(',').list().map(group => group.size)
  if sizes.size < 2 { return true }
  (first, later) = (sizes[0], sizes[1..])
  1 <= first <= 3
    and not whole.starts_with("0")
    and later.last() == 3
    and later.min() is some(2 | 3)
    and later == later.sorted()
}
