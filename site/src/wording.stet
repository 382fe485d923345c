// The phrases for a term, a line and an offer, so that every screen agrees.
import locale
import ../../share/coverage { GeneralLine }
import ../../share/money { Currency }
import ../../share/support { Schedule, Term }
import ./amounts { format_money }

pub fn format_term(term: Term, currency: Currency) -> Text {
  "{format_money(term.sum, currency)} by {locale.date(term.deadline)}"
}

pub fn format_line(line: GeneralLine, currency: Currency) -> Text {
  "For debts of up to {format_money(line.limit, currency)}, at least {line.percent}% within {line.months.with_noun("month", "months")}"
}

// As in "£800 in 2 installments, by Sep 1, 2027".
pub fn format_offer(schedule: Schedule, currency: Currency) -> Text {
  total = format_money(support.total(schedule), currency)
  end = locale.date(schedule.map(it => it.due).max() else panic("an offer has an installment"))
  if schedule.size == 1 {
    "{total} on {end}"
  } else {
    "{total} in {schedule.size} installments, by {end}"
  }
}
