pub fn day(text: Str) -> time.Date { time.Date.parse(text) else panic("that isn't a date") }

pub fn by(sum: Amount, deadline: Str) -> Term { Term { sum, deadline: day(deadline) } }

pub fn on(amount: Amount, due: Str) -> Installment { Installment { amount, due: day(due) } }

const soon_or_later: List<Term> = [by(600, "2027-04-01"), by(900, "2028-03-01")]

test "installments are added up to the deadline, and on it" {
  expect satisfies([on(200, "2027-03-10"), on(400, "2027-04-01")], soon_or_later)
  expect not satisfies([on(200, "2027-03-10"), on(400, "2027-04-02")], soon_or_later)
  expect not satisfies([on(200, "2027-03-10"), on(399.99, "2027-04-01")], soon_or_later)
}

test "any one of a member's sums is enough, but only by its own deadline" {
  expect satisfies([on(100, "2027-03-10"), on(800, "2028-03-01")], soon_or_later)
  expect not satisfies([on(600, "2028-03-01")], soon_or_later)
  expect not satisfies([on(5_000, "2028-03-02")], soon_or_later)
}

test "installments may be out of order, share a date or be far in the future" {
  schedule: Schedule = [on(1, "9999-12-31"), on(300, "2027-04-01"), on(300, "2027-04-01")]
  expect satisfies(schedule, soon_or_later)
  expect paid_by(schedule, day("9999-12-30")) == 600 and total(schedule) == 601
}

fn committee_of(in_favor: Size, silent: Size) -> List<Position> {
  List.filled(in_favor, Position { creditor: "For", terms: soon_or_later })
    + List.filled(silent, Position { creditor: "Silent", terms: [] })
}

test "a majority is more than half of every seat, so a tie or an empty committee has none" {
  schedule: Schedule = [on(600, "2027-03-10")]
  for (in_favor, silent) in [(1, 0), (2, 1), (3, 1), (3, 2)] {
    expect has_majority(schedule, committee_of(in_favor, silent))
  }

  for (in_favor, silent) in [(0, 0), (0, 1), (1, 1), (2, 2), (2, 3)] {
    expect not has_majority(schedule, committee_of(in_favor, silent))
  }
}

test "an offer lapses on the day after its earliest installment" {
  schedule: Schedule = [on(1, "2027-06-01"), on(1, "2027-03-10")]
  expect not has_lapsed(schedule, day("2027-03-10"))
  expect has_lapsed(schedule, day("2027-03-11"))
}

test "the largest offer adds up" {
  largest: Schedule = List.filled(max_installments, on(999_999_999_999.99, "2027-03-10"))
  expect total(largest) == 119_999_999_999_998.80
}
