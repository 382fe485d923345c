// A member's general instructions for a whole case, and the sums that they come to on one debt.
import time
import ./money { Amount, Money }
import ./support { Term, Terms }

pub const max_lines = 8

pub type Percent = Int where 1 <= it <= 100, "Enter a whole number from 1 to 100."
pub type Months = Int where 1 <= it <= 60, "Enter a whole number from 1 to 60."

// For debts of up to `limit`, at least `percent` of the debt within `months`.
pub data GeneralLine { limit: Amount, percent: Percent, months: Months }

pub type Lines = List<GeneralLine> where it.size <= max_lines, "Give up to 8 lines."

// What one seat would accept for a debt. `lines` has the line that each term came from, or is empty
// if they're the member's own.
pub data Sums { terms: Terms = [], lines: Lines = [] }

pub fn Sums.are_from_lines(self) -> Bool { not @lines.is_empty() }

// The sum that a line asks of a debt that it covers.
pub fn GeneralLine.term_for(self, owed: Amount, today: time.Date) -> Term {
  // It's never less than the percentage, and a penny less would be.
  claim result.sum.units * 100 >= owed.units * @percent
  claim (result.sum.units - 1) * 100 < owed.units * @percent
  claim is_months_after(result.deadline, @months, today)

  sum = Amount(Money.units((owed.units * @percent).ceil_div(100)))
  Term { sum, deadline: today.plus_months(@months) else panic("the calendar ends in 9999") }
}

// That's the same day of a later month, or else that month's last.
pub spec fn is_months_after(day: time.Date, months: Int, today: time.Date) -> Bool {
  day.year * 12 + day.month == today.year * 12 + today.month + months
    and day.day <= today.day
    and (day.day == today.day or time.Date.of(day.year, day.month, day.day + 1) is none)
}
