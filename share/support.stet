// Whether an offer has the committee's support. The server decides by these functions, and the page
// uses the same ones to show a count while an offer is being typed.
import time
import ./coverage { Lines }
import ./money { Amount, Money }

pub const max_terms = 8
pub const max_installments = 120

// One thing that a member would accept: at least this sum, in total, by this date.
pub data Term { sum: Amount, deadline: time.Date }

pub type Terms = List<Term> where it.size <= max_terms, "State up to 8 sums."

pub data Installment { amount: Amount, due: time.Date }

// An offer's installments, in any order.
pub type Schedule = List<Installment>
  where 1 <= it.size <= max_installments, "Enter from 1 to 120 installments."

// Whether a seat has been taken, and if so, whether its holder's account is disabled.
pub type Tenure = invited | active | disabled

pub data Occupant { email: Text, tenure: Tenure }

// Where one seat on the committee stands on a debt. `terms` are the sums that count, so a seat
// has none if it has no instructions, or its holder's account is disabled. Only an older
// settlement's record has no `occupant`. If the sums come from general instructions, `lines` has
// the line for each.
pub data Position { creditor: Text, terms: Terms, occupant: Occupant? = none, lines: Lines = [] }

pub fn total(schedule: Schedule) -> Money {
  // The history and its rules share this and `count_satisfied`, so each has a claim of its own.
  claim every day: time.Date {
    if (every installment in schedule { installment.due <= day }) {
      result == paid_by(schedule, day)
    }
  }

  schedule.sum(installment => installment.amount)
}

// An installment that's due on `day` itself counts.
pub fn paid_by(schedule: Schedule, day: time.Date) -> Money {
  claim result == schedule.filter(it => it.due <= day).sum(it => it.amount)

  schedule.sum(installment => if installment.due <= day { installment.amount } else { 0 })
}

pub fn meets(schedule: Schedule, term: Term) -> Bool {
  paid_by(schedule, term.deadline) >= term.sum
}

pub fn satisfies(schedule: Schedule, terms: [Term]) -> Bool {
  claim result == (any term in terms {
    schedule.filter(it => it.due <= term.deadline).sum(it => it.amount) >= term.sum
  })

  // Nobody is taken to agree to less than the least that they asked for, or without asking at all.
  claim if result {
    any term in terms { term.sum <= total(schedule) }
  }

  terms.any(term => meets(schedule, term))
}

pub fn count_satisfied(schedule: Schedule, committee: [Position]) -> Size {
  claim result == committee.filter(it => satisfies(schedule, it.terms)).size

  committee.count(position => satisfies(schedule, position.terms))
}

// The names of the creditors whom an offer satisfies.
pub fn supporters(schedule: Schedule, committee: [Position]) -> List<Text> {
  claim every name: Text {
    result.has(name) == committee.any(it => it.creditor == name and satisfies(schedule, it.terms))
  }

  committee
    .filter(position => satisfies(schedule, position.terms))
    .map(position => position.creditor)
}

// The fewest members who are more than half of a committee.
pub fn majority_of(seats: Size) -> Int {
  claim result * 2 > seats and (result - 1) * 2 <= seats

  seats / 2 + 1
}

pub fn has_majority(schedule: Schedule, committee: [Position]) -> Bool {
  // Those who are satisfied outnumber all the rest, including everyone who has said nothing.
  claim result
    == (committee.count(it => satisfies(schedule, it.terms))
      > committee.count(it => not satisfies(schedule, it.terms)))

  count_satisfied(schedule, committee) >= majority_of(committee.size)
}

// Once one of an offer's dates has passed, the debtor can no longer pay as it says.
pub fn has_lapsed(schedule: Schedule, today: time.Date) -> Bool {
  claim result == not (every installment in schedule { installment.due >= today })

  schedule.any(installment => installment.due < today)
}

// A deadline that has passed never gives its support to an offer that can still be accepted.
pub proof fn expired_terms_are_never_met(schedule: Schedule, term: Term, today: time.Date) {
  claim if not has_lapsed(schedule, today) and term.deadline < today { not meets(schedule, term) }
}

// An offer that's `carried` has a majority and can be accepted, and one that's `short` hasn't.
pub type OfferStatus = carried | short | lapsed | withdrawn

pub fn OfferStatus.is_live(self) -> Bool { self is :carried | :short }

pub fn status_of(
  schedule: Schedule,
  is_withdrawn: Bool,
  committee: [Position],
  today: time.Date,
) -> OfferStatus {
  claim (result is :carried)
    == (has_majority(schedule, committee)
      and not is_withdrawn
      and (every installment in schedule { installment.due >= today }))

  if is_withdrawn { return :withdrawn }
  if has_lapsed(schedule, today) { return :lapsed }
  if has_majority(schedule, committee) { :carried } else { :short }
}
