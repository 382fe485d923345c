// The field for a sum of money, which reads and shows one as the rest of the page writes it.
import decimal
import editing { Draft }
import unicode
import ../../share/money { Amount, Currency, Money }
import ./wording

pub const how_to_write = "Write an amount like 1,250.50, with up to two digits after the point."

// Stet reads a tied number in the browser's language, so this replaces its reading and its message.
// There's no `inputmode`, since a phone's decimal keypad may have a comma and no point.
pub view AmountInput(currency: Currency, edit amount: Draft<Amount>, ...input) {
  live is_unreadable = not @amount.text().is_blank() and read_sum(@amount.text(), currency) is none

  <input
    required
    value={edit @amount}
    form-problem={if @is_unreadable { how_to_write }}
    on.input={
      typed = copy @amount.text()
      if read_sum(typed, currency) is some(sum) {
        editing.enter(edit @amount, "{sum}", shown: typed)
      } else if not typed.is_blank() {
        editing.enter_invalid(edit @amount, typed)
      }
    }
    ...
  />
}

pub view AmountField(label: Str, currency: Currency, edit amount: Draft<Amount>, ...input) {
  <div>
    <label>
      "{label} ({currency.code})" <AmountInput currency={currency} amount={edit @amount} .../>
    </label>
  </div>
}

// Call this in a draft's preset, so that the form doesn't take it for an edit.
pub fn add_separators(edit amount: Draft<Amount>) {
  sum = amount.value() else return
  editing.enter(edit amount, "{sum}", shown: wording.format_figure(sum))
}

// Reads an amount that isn't in a field, as a field would.
pub fn read_amount(typed: Str, currency: Currency) -> Amount? {
  Amount.of(try read_sum(typed, currency))
}

// This may be out of an amount's range, for which a field has a message of its own.
fn read_sum(typed: Str, currency: Currency) -> Money? {
  text = unicode.trim(typed)
  for sign in [Text(currency.code)] + signs_of(currency) {
    number = text.strip_prefix(sign) else text.strip_suffix(sign) else continue
    if read_number(number) is some(sum) { return sum }
  }

  read_number(respelled(text))
}

fn read_number(typed: Str) -> Money? {
  number = unicode.trim(typed)
  if not is_well_grouped(number) { return none }
  Money.units(try decimal.read_entered(number.replace(",", ""), 2))
}

// Turns other scripts' digits and points into plain ones, and drops marks of the text's direction.
fn respelled(number: Str) -> Text {
  var plain = ""
  for char in number.chars {
    match char {
      '\u{200e}' | '\u{200f}' | '\u{61c}' => {}
      '٫' | '．' => plain.push('.')
      else => if unicode.digit_value(char) is some(digit) {
        plain.add("{digit}")
      } else {
        plain.push_char(char)
      }
    }
  }

  plain
}

// Each list has the sign that the page writes, and those that are used at home.
fn signs_of(currency: Currency) -> List<Text> {
  match currency {
    :gbp => ["£"]
    :eur => ["€"]
    :usd => ["US$", "$"]
    :aud => ["A$", "AU$", "$"]
    :cad => ["CA$", "C$", "$"]
    :chf => ["Fr."]
    :hkd => ["HK$", "$"]
    :inr => ["₹"]
    :nzd => ["NZ$", "$"]
    :sgd => ["S$", "$"]
    :zar => ["R"]
  }
}

// A comma anywhere else may be a slip or a decimal mark, so "5,00" isn't taken for 500. India has
// groups of two, as in "12,34,567".
fn is_well_grouped(number: Str) -> Bool {
  unsigned = number.strip_prefix("+") else number.strip_prefix("-") else number
  (whole, rest) = unicode.split_prefix_where(unsigned, char => char is '0'..='9' | ',')
  if rest.has(',') { return false }
  sizes = whole.split(',').list().map(group => group.size)
  if sizes.size < 2 { return true }
  (first, later) = (sizes[0], sizes[1..])
  1 <= first <= 3
    and not whole.starts_with("0")
    and later.last() == 3
    and later.min() is some(2 | 3)
    and later == later.sorted()
}
