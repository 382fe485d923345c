// Entering a debtor's offers, and marking those that have been withdrawn.
import calls
import time
import server/backend { Tx, User }
import ../share/support { Schedule }
import ./access { Viewer }
import ./history
import ./rows { Note, Offer }
import ./state { State }

pub data NewOffer { schedule: Schedule, note: Note = "" }

// Returns the offer's number.
export mutation enter(
  user: User,
  edit db: State,
  edit tx: Tx,
  case_id: Text,
  debt_id: Text,
  details: NewOffer,
) -> Int {
  add(edit db, edit tx, access.accountant_for(db, user, case_id), debt_id, details)
}

// An offer never changes, so this withdraws it, and returns the number of the one that replaces it.
export mutation revise(
  user: User,
  edit db: State,
  edit tx: Tx,
  case_id: Text,
  debt_id: Text,
  number: Int,
  details: NewOffer,
) -> Int {
  viewer = access.accountant_for(db, user, case_id)
  mark_withdrawn(edit db, edit tx, viewer, debt_id, number)
  spec halfway = db
  replacement = add(edit db, edit tx, viewer, debt_id, details)

  // For the history's rule: the withdrawal is told by the first change, and not by the second.
  prove history.times_told(old db, halfway, tx, case_id, :withdrew_offer(number), debt_id) == 1
  prove history.times_told(halfway, db, tx, case_id, :withdrew_offer(number), debt_id) == 0
  replacement
}

export mutation withdraw(
  user: User,
  edit db: State,
  edit tx: Tx,
  case_id: Text,
  debt_id: Text,
  number: Int,
) {
  mark_withdrawn(edit db, edit tx, access.accountant_for(db, user, case_id), debt_id, number)
}

fn add(edit db: State, edit tx: Tx, viewer: Viewer, debt_id: Str, details: NewOffer) -> Int {
  _ = access.open_debt(db, viewer, debt_id)
  schedule = checked_and_sorted(details.schedule, viewer.case.today(tx.now))
  number = db.offers.count_under(viewer.key(debt_id)) + 1
  offer = Offer { schedule, note: details.note, entered_at: tx.now }
  db.offers.insert((viewer.case_id, debt_id, number), viewer.own(offer))
  total = support.total(schedule)
  history.record(edit db, edit tx, viewer.case_id, :entered_offer(number, total), debt_id: debt_id)
  number
}

fn checked_and_sorted(typed: Schedule, today: time.Date) -> Schedule {
  claim succeeds == not support.has_lapsed(typed, today)
  claim if succeeds {
    is_permutation(result, typed) and not support.has_lapsed(result, today)
  }

  if typed.find_where(installment => installment.due < today) is some(i) {
    fail calls.invalid("That date has passed.", field: "schedule[{i}].due")
  }

  typed.sorted_by(installment => installment.due)
}

fn mark_withdrawn(edit db: State, edit tx: Tx, viewer: Viewer, debt_id: Str, number: Int) {
  _ = access.open_debt(db, viewer, debt_id)
  _ = access.offer(db, viewer, debt_id, number)
  if access.is_withdrawn(db, viewer, debt_id, number) {
    fail calls.invalid("Offer {number} has already been withdrawn.")
  }

  db.withdrawals.insert((viewer.case_id, debt_id, number), tx.now)
  history.record(edit db, edit tx, viewer.case_id, :withdrew_offer(number), debt_id: debt_id)
}
