// How sums and dates are written, so that every screen agrees.
import locale
import messages
import ../../share/coverage { GeneralLine }
import ../../share/money { Amount, Currency, Money }
import ../../share/support { Schedule, Term }

pub fn format_money(sum: Money, currency: Currency) -> Text {
  locale.money(sum, currency.code, decimals: decimals_for(sum))
}

// Leaves out the decimals of a whole sum.
pub fn decimals_for(sum: Money) -> messages.Decimals {
  if sum.units % 100 == 0 { 0 } else { 2 }
}

pub fn format_total(total: Money?, currency: Currency) -> Text {
  total.map(sum => format_money(sum, currency)) else "Too much to show"
}

pub fn format_term(term: Term, currency: Currency) -> Text {
  "{format_money(term.sum, currency)} by {locale.date(term.deadline)}"
}

pub fn format_line(line: GeneralLine, currency: Currency) -> Text {
  "For debts of up to {format_money(line.limit, currency)}, at least {line.percent}% within {line.months.with_noun("month", "months")}"
}

// Rounds down, so that "100%" is never said of less than the whole.
pub fn format_share(part: Money, whole: Amount) -> Text {
  "{i128(part.units) * 100 / whole.units}%"
}

// As in "£800 in 2 installments, by Sep 1, 2027".
pub fn format_offer(schedule: Schedule, currency: Currency) -> Text {
  total = format_money(support.total(schedule), currency)
  end = locale.date(schedule.map(it => it.due).max() else panic("an offer has an installment"))
  if schedule.size == 1 {
    "{total} on {end}"
  } else {
    "{total} in {schedule.size} installments, by {end}"
  }
}
