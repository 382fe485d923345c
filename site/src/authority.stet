// What the accountant can ask a debtor for, knowing that a majority would accept it.
import time
import ../../share/money { Amount }
import ../../share/support { Position, Schedule, Term }

// Whether this member would take `sum`, if it were all paid on `day`.
fn would_take(position: Position, sum: Amount, day: time.Date) -> Bool {
  position.terms.any(term => term.sum <= sum and day <= term.deadline)
}

fn would_carry(committee: [Position], sum: Amount, day: time.Date) -> Bool {
  committee.count(position => would_take(position, sum, day)) >= support.majority_of(committee.size)
}

// The least single payment on `day` that has a majority. It's always one of the stated sums.
fn least_payment(committee: [Position], day: time.Date) -> Amount? {
  claim if result is some(sum) { would_carry(committee, sum, day) }

  sums = committee.flat_map(position => position.terms.map(term => term.sum))
  sums.sorted().first_where(sum => would_carry(committee, sum, day))
}

// The committee's instructions as if it were one member, with the earliest deadline first.
pub fn majority_terms(committee: [Position], today: time.Date) -> List<Term> {
  claim every term in result {
    would_carry(committee, term.sum, term.deadline) and term.deadline >= today
  }

  deadlines = committee.flat_map(position => position.terms.map(term => term.deadline))
  var terms = List<Term>()
  for deadline in deadlines.sorted() {
    if deadline < today { continue }
    sum = least_payment(committee, deadline) else break

    // If a later date costs no more, the earlier one isn't worth showing.
    if terms.last()?.sum == sum { _ = terms.pop() }
    terms.push(Term { sum, deadline })
  }

  terms
}

// An accountant who gets a debtor to meet one of those terms is never left without a majority,
// however the payments are split up.
pub proof fn meeting_one_is_enough(committee: [Position], term: Term, schedule: Schedule) {
  require would_carry(committee, term.sum, term.deadline) and support.meets(schedule, term)
  claim support.has_majority(schedule, committee)

  prove every day: time.Date {
    if term.deadline <= day {
      support.paid_by(schedule, day) >= support.paid_by(schedule, term.deadline)
    }
  }

  prove every position in committee {
    if would_take(position, term.sum, term.deadline) { support.satisfies(schedule, position.terms) }
  }
}
