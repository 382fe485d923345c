// Equal installments at a regular interval, which is how most offers are made.
import time
import ../../share/money { Amount }
import ../../share/support { Installment, max_installments }

pub table Interval | label: Str {
  month            | "Month"
  quarter          | "Quarter"
  week             | "Week"
}

pub type Count = Int where 1 <= it <= max_installments, "Enter a number from 1 to 120."

pub data Series { amount: Amount, count: Count, interval: Interval, first: time.Date }

// Each date is counted from the first, so a series from January 31 goes back to the 31st after
// February. It's none if that would pass the end of the calendar.
pub fn Series.installments(self) -> List<Installment>? {
  var installments = List<Installment>()
  for step in 0..@count {
    due = try match @interval {
      :month => @first.plus_months(step)
      :quarter => @first.plus_months(step * 3)
      :week => @first.plus_days(step * 7)
    }

    installments.push(Installment { amount: @amount, due })
  }

  installments
}
