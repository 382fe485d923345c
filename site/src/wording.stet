// How sums and dates are written, so that every screen agrees.
import locale
import ../../share/money { Currency, Money }
import ../../share/support { Term }

// Leaves out the decimals of a whole sum.
pub fn format_money(sum: Money, currency: Currency) -> Text {
  locale.money(sum, currency.code, decimals: if sum.units % 100 == 0 { 0 } else { 2 })
}

pub fn format_term(term: Term, currency: Currency) -> Text {
  "{format_money(term.sum, currency)} by {locale.date(term.deadline)}"
}
