// How sums and dates are written, so that every screen agrees. Sums are the same in any language.
import locale
import ../../share/coverage { GeneralLine }
import ../../share/money { Amount, Currency, Money }
import ../../share/support { Schedule, Term }

// What a British browser writes before a sum. A code is followed by a no-break space.
table sign_of(currency: Currency) -> Str {
  :gbp => "£"
  :eur => "€"
  :usd => "US$"
  :aud => "A$"
  :cad => "CA$"
  :chf => "CHF\u{a0}"
  :hkd => "HK$"
  :inr => "₹"
  :nzd => "NZ$"
  :sgd => "SGD\u{a0}"
  :zar => "ZAR\u{a0}"
}

pub fn format_money(sum: Money, currency: Currency) -> Text {
  "{sign_of(currency)}{format_figure(sum)}"
}

// As in "1,250.50". It leaves out the decimals of a whole sum.
pub fn format_figure(sum: Money) -> Text {
  if sum.units % 100 == 0 { (sum.units / 100).with_commas() } else { sum.text().with_commas() }
}

// As in "£1.5K". It's for a round sum, such as one on a chart's axis, since it keeps one decimal.
pub fn format_round_sum(sum: Money, currency: Currency) -> Text {
  var tenths = sum.units / 10, power = 0
  while tenths >= 10_000 and power < 4 {
    tenths /= 1_000
    power += 1
  }

  figure = "{tenths / 10}.{tenths % 10}".replace(".0", "")
  "{sign_of(currency)}{figure}{["", "K", "M", "B", "T"][power]}"
}

pub fn format_total(total: Money?, currency: Currency) -> Text {
  total.map(sum => format_money(sum, currency)) else "Too much to show"
}

pub fn format_term(term: Term, currency: Currency) -> Text {
  "{format_money(term.sum, currency)} by {locale.date(term.deadline)}"
}

pub fn format_line(line: GeneralLine, currency: Currency) -> Text {
  "For debts of up to {format_money(line.limit, currency)}, at least {line.percent}% within {line.months.with_noun("month", "months")}"
}

// Rounds down, so that "100%" is never said of less than the whole.
pub fn format_share(part: Money, whole: Amount) -> Text {
  "{i128(part.units) * 100 / whole.units}%"
}

// As in "£800 in 2 installments, by Sep 1, 2027".
pub fn format_offer(schedule: Schedule, currency: Currency) -> Text {
  total = format_money(support.total(schedule), currency)
  end = locale.date(schedule.map(it => it.due).max() else panic("an offer has an installment"))
  if schedule.size == 1 {
    "{total} on {end}"
  } else {
    "{total} in {schedule.size} installments, by {end}"
  }
}
