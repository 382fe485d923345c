// The field for a sum of money, which reads and shows one as the rest of the page writes it.
import decimal
import editing { Draft }
import locale
import unicode
import ../../share/money { Amount, Currency, Money }
import ./wording

// Stet reads a number by itself, in the person's own digits. This steps in when there's a sign.
pub view AmountInput(currency: Currency, edit amount: Draft<Amount>, ...input) {
  <input
    inputmode="decimal"
    required
    value={edit @amount}
    on.input={
      typed = copy @amount.text()
      if without_sign(typed, currency) is some(plain) {
        editing.enter(edit @amount, plain, shown: typed)
      }
    }
    ...
  />
}

pub view AmountField(label: Str, currency: Currency, edit amount: Draft<Amount>, ...input) {
  <div>
    <label>
      "{label} ({currency.code})" <AmountInput currency={currency} amount={edit @amount} .../>
    </label>
  </div>
}

// Call this in a draft's preset, so that the form doesn't take it for an edit.
pub fn add_separators(edit amount: Draft<Amount>) {
  sum = amount.value() else return
  shown = locale.number(sum, decimals: wording.decimals_for(sum))
  editing.enter(edit amount, "{sum}", shown: shown)
}

// The mark that the browser's language has. A field takes a point in any language.
pub type DecimalMark = point | comma

// Reads an amount that isn't in a field, as a field would.
pub fn read_amount(typed: Str, currency: Currency, mark: DecimalMark) -> Amount? {
  plain = without_sign(typed, currency) else try respelled(unicode.trim(typed), mark)
  Amount.of(Money.units(try decimal.read_entered(plain, 2)))
}

// Stet does this for a field, but has no function for it. "٫" is the Arabic decimal mark.
fn respelled(number: Str, mark: DecimalMark) -> Text? {
  var plain = ""
  for char in number.replace("٫", ".").chars {
    if unicode.digit_value(char) is some(digit) {
      plain.add("{digit}")
    } else {
      plain.push_char(char)
    }
  }

  if mark is :comma { return plain.replace(",", ".") }
  is_scientific = plain.has(',') and plain.lower_ascii().has('e')
  if is_well_grouped(plain) and not is_scientific { plain.replace(",", "") } else { none }
}

// Each list has the sign that the page writes, and those that are used at home.
fn signs_of(currency: Currency) -> List<Text> {
  match currency {
    :gbp => ["£"]
    :eur => ["€"]
    :usd => ["US$", "$"]
    :aud => ["A$", "AU$", "$"]
    :cad => ["CA$", "C$", "$"]
    :chf => ["Fr."]
    :hkd => ["HK$", "$"]
    :inr => ["₹"]
    :nzd => ["NZ$", "$"]
    :sgd => ["S$", "$"]
    :zar => ["R"]
  }
}

// Turns "£5,000" into "5000". It's none unless that's an amount with the currency's sign or code.
fn without_sign(typed: Str, currency: Currency) -> Text? {
  text = unicode.trim(typed)
  for sign in [Text(currency.code)] + signs_of(currency) {
    number = unicode.trim(text.strip_prefix(sign) else text.strip_suffix(sign) else continue)
    plain = number.replace(",", "")
    if is_well_grouped(number) and decimal.read_entered(plain, 2) is not none { return plain }
  }

  none
}

// A comma anywhere else may be a slip or a decimal mark, so "5,00" isn't taken for 500. India has
// groups of two, as in "12,34,567".
fn is_well_grouped(number: Str) -> Bool {
  (whole, fraction) = number.cut('.')
  if fraction?.has(',') == true { return false }
  groups = whole.split(',').list()
  if groups.size < 2 { return true }
  (first, middle, last) = (groups[0], groups[1..groups.size - 1], groups[groups.size - 1])
  1 <= first.size <= 3
    and not first.starts_with("0")
    and last.size == 3
    and (middle.all(it => it.size == 3) or middle.all(it => it.size == 2))
}
