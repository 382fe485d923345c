// A member's general instructions for a whole case, and the sums that they come to on one debt.
import ./money { Amount }

pub const max_lines = 8

pub type Percent = Int where 1 <= it <= 100, "Enter a whole number from 1 to 100."
pub type Months = Int where 1 <= it <= 60, "Enter a whole number from 1 to 60."

// For debts of up to `limit`, at least `percent` of the debt within `months`.
pub data GeneralLine { limit: Amount, percent: Percent, months: Months }

pub type Lines = List<GeneralLine> where it.size <= max_lines, "Give up to 8 lines."
