// The field for a sum of money, which reads and shows one as the rest of the page writes it.
import editing { Draft }
import ../../share/money { Amount, Currency }
import ./amounts { format_figure, how_to_write, read_sum }

// Stet reads a tied number in the browser's language, so this replaces its reading and its message.
// There's no `inputmode`, since a phone's decimal keypad may have a comma and no point.
pub view AmountInput(currency: Currency, edit amount: Draft<Amount>, ...input) {
  live is_unreadable = not @amount.text().is_blank() and read_sum(@amount.text(), currency) is none

  <input
    required
    value={edit @amount}
    form-problem={if @is_unreadable { how_to_write }}
    on.input={
      typed = copy @amount.text()
      if read_sum(typed, currency) is some(sum) {
        editing.enter(edit @amount, "{sum}", shown: typed)
      } else if not typed.is_blank() {
        editing.enter_invalid(edit @amount, typed)
      }
    }
    ...
  />
}

pub view AmountField(label: Str, currency: Currency, edit amount: Draft<Amount>, ...input) {
  <div>
    <label>
      "{label} ({currency.code})" <AmountInput currency={currency} amount={edit @amount} .../>
    </label>
  </div>
}

// Call this in a draft's preset, so that the form doesn't take it for an edit.
pub fn add_separators(edit amount: Draft<Amount>) {
  sum = amount.value() else return
  editing.enter(edit amount, "{sum}", shown: format_figure(sum))
}
