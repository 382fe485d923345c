import ./support { by, day }

pub fn up_to(limit: Amount, percent: Percent, months: Months) -> GeneralLine {
  GeneralLine { limit, percent, months }
}

test "a line's sum is rounded up to the penny, even on the least and the largest debts" {
  (today, largest) = (day("2027-03-01"), Amount(999_999_999_999.99))
  expect up_to(5_000, 70, 3).term_for(1_000, today) == by(700, "2027-06-01")
  expect up_to(5_000, 70, 3).term_for(1_000.01, today) == by(700.01, "2027-06-01")
  expect up_to(1, 1, 1).term_for(0.01, today) == by(0.01, "2027-04-01")
  expect up_to(largest, 100, 60).term_for(largest, today) == by(largest, "2032-03-01")
}

test "a line's deadline is the last day of a month that's too short" {
  line = up_to(100, 100, 1)
  expect line.term_for(1, day("2027-01-31")).deadline == day("2027-02-28")
  expect line.term_for(1, day("2028-01-31")).deadline == day("2028-02-29")
  expect line.term_for(1, day("2027-02-28")).deadline == day("2027-03-28")
  expect line.term_for(1, day("2027-12-31")).deadline == day("2028-01-31")
}
