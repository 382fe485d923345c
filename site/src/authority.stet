// What the accountant can ask a debtor for, knowing that a majority would accept it.
import time
import ../../share/money { Amount }
import ../../share/support { Installment, Position, Schedule, Term }

// Whether this member would take `sum`, if it were all paid on `day`.
fn would_take(position: Position, sum: Amount, day: time.Date) -> Bool {
  position.terms.any(term => term.sum <= sum and day <= term.deadline)
}

fn would_carry(committee: [Position], sum: Amount, day: time.Date) -> Bool {
  committee.count(position => would_take(position, sum, day)) >= support.majority_of(committee.size)
}

// The least single payment on `day` that has a majority. It's always one of the stated sums.
fn least_payment(committee: [Position], day: time.Date) -> Amount? {
  claim if result is some(sum) { would_carry(committee, sum, day) }
  claim every sum: Amount {
    if would_carry(committee, sum, day) { result is some(least) and least <= sum }
  }

  sums = committee.flat_map(position => position.terms.map(term => term.sum)).sorted()
  prove every sum: Amount {
    if would_carry(committee, sum, day) {
      any stated in sums { stated <= sum and would_carry(committee, stated, day) }
    }
  } by {
    rounds_down_to_a_stated_sum(committee, sums, sum, day)
  }

  sums.first_where(sum => would_carry(committee, sum, day))
}

// Whether a payment of `sum` on `day` meets one of `terms`.
spec fn is_listed(terms: [Term], sum: Amount, day: time.Date) -> Bool {
  any term in terms { term.sum <= sum and day <= term.deadline }
}

// The committee's instructions as if it were one member, with the earliest deadline first.
pub fn majority_terms(committee: [Position], today: time.Date) -> List<Term> {
  claim every term in result {
    would_carry(committee, term.sum, term.deadline) and term.deadline >= today
  }

  // Nothing less would do by that date.
  claim every term in result {
    every sum: Amount {
      if would_carry(committee, sum, term.deadline) { term.sum <= sum }
    }
  }

  // And no cheaper or later way to a majority is left out.
  claim every sum: Amount, day: time.Date {
    if today <= day and would_carry(committee, sum, day) { is_listed(result, sum, day) }
  }

  deadlines = committee.flat_map(position => position.terms.map(term => term.deadline)).sorted()
  var terms = List<Term>()
  for at, deadline in deadlines {
    invariant every term in terms {
      any i in 0..at { term.deadline == deadlines[i] }
    }

    invariant every i in 0..at {
      every sum: Amount {
        if today <= deadlines[i] and would_carry(committee, sum, deadlines[i]) {
          is_listed(terms, sum, deadlines[i])
        }
      }
    }

    if deadline < today { continue }
    sum = least_payment(committee, deadline) else {
      prove every sum: Amount, later: time.Date {
        if deadline <= later { not would_carry(committee, sum, later) }
      } by {
        paying_sooner_loses_nobody(committee, sum, deadline, later)
      }

      break
    }

    // If a later date costs no more, the earlier one isn't worth showing.
    if terms.last()?.sum == sum { _ = terms.pop() }
    terms.push(Term { sum, deadline })
  }

  prove every sum: Amount, day: time.Date {
    if today <= day and would_carry(committee, sum, day) { is_listed(terms, sum, day) }
  } by {
    rounds_up_to_a_deadline(committee, deadlines, sum, day)
  }

  terms
}

// ## What those terms mean for an offer

// The claims above share `would_carry` with the code, so this ties it to the count that decides.
pub proof fn would_carry_is_the_real_count(
  committee: [Position],
  offer: Schedule,
  sum: Amount,
  day: time.Date,
) {
  require offer.size == 1 and offer[0] == Installment { amount: sum, due: day }
  claim would_carry(committee, sum, day) == support.has_majority(offer, committee)

  prove every position in committee {
    would_take(position, sum, day) == support.satisfies(offer, position.terms)
  }
}

// An accountant never holds out for more than is needed: however its payments are split up, no
// offer that can be accepted comes to less than the lowest sum that's listed.
pub proof fn no_offer_undercuts_the_lowest(
  committee: [Position],
  schedule: Schedule,
  today: time.Date,
) {
  require support.has_majority(schedule, committee) and not support.has_lapsed(schedule, today)
  claim every sum: Amount {
    if support.total(schedule) <= sum { would_carry(committee, sum, today) }
  }

  prove every term: Term {
    if support.meets(schedule, term) {
      term.sum <= support.total(schedule) and today <= term.deadline
    }
  } by {
    support.expired_terms_are_never_met(schedule, term, today)
  }

  prove every sum: Amount {
    if support.total(schedule) <= sum { would_carry(committee, sum, today) }
  } by {
    prove every position in committee {
      if support.total(schedule) <= sum and support.satisfies(schedule, position.terms) {
        would_take(position, sum, today)
      }
    }
  }
}

// An accountant who gets a debtor to meet one of those terms is never left without a majority,
// however the payments are split up.
pub proof fn meeting_one_is_enough(committee: [Position], term: Term, schedule: Schedule) {
  require would_carry(committee, term.sum, term.deadline) and support.meets(schedule, term)
  claim support.has_majority(schedule, committee)

  prove every day: time.Date {
    if term.deadline <= day {
      support.paid_by(schedule, day) >= support.paid_by(schedule, term.deadline)
    }
  }

  prove every position in committee {
    if would_take(position, term.sum, term.deadline) { support.satisfies(schedule, position.terms) }
  }
}

// ## Lemmas

// Paying the next stated sum down loses nobody.
proof fn rounds_down_to_a_stated_sum(
  committee: [Position],
  sums: [Amount],
  sum: Amount,
  day: time.Date,
) {
  require every position in committee {
    every term in position.terms { sums.has(term.sum) }
  }

  claim if would_carry(committee, sum, day) {
    any stated in sums { stated <= sum and would_carry(committee, stated, day) }
  }

  if sums.filter(stated => stated <= sum).max() is some(stated) {
    prove every position in committee {
      if would_take(position, sum, day) { would_take(position, stated, day) }
    }
  } else {
    prove every position in committee { not would_take(position, sum, day) }
  }
}

// Nor does paying as late as the next stated deadline.
proof fn rounds_up_to_a_deadline(
  committee: [Position],
  deadlines: [time.Date],
  sum: Amount,
  day: time.Date,
) {
  require every position in committee {
    every term in position.terms { deadlines.has(term.deadline) }
  }

  claim if would_carry(committee, sum, day) {
    any stated in deadlines { day <= stated and would_carry(committee, sum, stated) }
  }

  if deadlines.filter(stated => day <= stated).min() is some(stated) {
    prove every position in committee {
      if would_take(position, sum, day) { would_take(position, sum, stated) }
    }
  } else {
    prove every position in committee { not would_take(position, sum, day) }
  }
}

proof fn paying_sooner_loses_nobody(
  committee: [Position],
  sum: Amount,
  sooner: time.Date,
  later: time.Date,
) {
  claim if sooner <= later and would_carry(committee, sum, later) {
    would_carry(committee, sum, sooner)
  }

  if sooner <= later {
    prove every position in committee {
      if would_take(position, sum, later) { would_take(position, sum, sooner) }
    }
  }
}
