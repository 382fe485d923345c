import ../../share/support { Installment, Terms, by, day }

const today = day("2027-03-01")

fn member(terms: Terms) -> Position { Position { creditor: "Someone", terms } }

test "each term is what the last member who is needed asks for by then" {
  committee = [
    member([by(900, "2028-03-01"), by(500, "2027-04-01")]),
    member([by(100, "2027-02-28"), by(700, "2027-09-01")]),
    member([by(650, "2027-06-01"), by(950, "2027-12-01")]),
  ]

  expect majority_terms(committee, today)
    == [by(650, "2027-04-01"), by(700, "2027-06-01"), by(900, "2027-09-01"), by(950, "2027-12-01")]
}

test "there are none until more than half have stated a sum" {
  expect majority_terms([], today).is_empty()
  expect majority_terms([member([by(1, "2027-04-01")]), member([])], today).is_empty()
}

// Small numbers make ties likely.
type Small = Int where 0 <= it <= 5

fn small_term(sum: Small, days: Small) -> Term {
  amount = Amount.of(money.Money.units(sum + 1)) else panic("that's in range")
  Term { sum: amount, deadline: today.plus_days(days - 1) else panic("that's in range") }
}

test "a single payment has a majority just when it meets one of the terms" (
  asks: List<List<(Small, Small)>>,
) {
  committee = asks.map(
    pairs => member(pairs[..min(pairs.size, 8)].map(((sum, days)) => small_term(sum, days)))
  )
  terms = majority_terms(committee, today)
  for sum in 0..=5 {
    for days in 1..=5 {
      payment = small_term(sum, days)
      schedule: Schedule = [Installment { amount: payment.sum, due: payment.deadline }]
      expect support.satisfies(schedule, terms) == support.has_majority(schedule, committee)
    }
  }

  expect every i in 1..terms.size {
    terms[i - 1].sum < terms[i].sum and terms[i - 1].deadline < terms[i].deadline
  }
}
