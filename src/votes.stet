// Which proposals are open, and whether the committee has agreed to one.
import server/members { Members }
import server/private_rows { Reader }
import ../share/agreement { Vote }
import ./holders { tenure_of }
import ./rows { Proposal }
import ./state { State, opened }

// A proposal, unless it has been carried out or withdrawn, its seat or its debt has gone, or that
// debt has another debtor or amount.
pub fn open_proposal(db: State, reader: Reader, number: Int) -> Proposal? {
  spec key = (reader.owner, number)
  claim if result is not none { identical(result, opened(db.proposals.row(key), reader)) }
  claim (result is not none) == is_pending(db, reader, number)

  case_id = reader.owner
  if db.endings.has((case_id, number)) { return none }
  proposal = try opened(db.proposals.get((case_id, number)), reader)
  is_open = match proposal {
    :appoint(_, _) => true
    :remove(seat_id, creditor, _) => db.seats.get((case_id, seat_id))?.creditor == creditor
    :close(debt_id, _) => opened(db.debts.get((case_id, debt_id)), reader) is some(debt)
      and debt.outcome is :open
      and number > debt.earlier_proposals
  }

  if is_open { proposal } else { none }
}

// This and `has_majority_for` are opaque, or they would swamp the proofs about `carry_out`.
spec fn is_pending(db: State, reader: Reader, number: Int) -> Bool {
  opaque
  key = (reader.owner, number)
  db.endings.row(key) is none
    and (match opened(db.proposals.row(key), reader) {
      none => false
      some(:appoint(_, _)) => true
      some(:remove(id, creditor, _)) => db.seats.row((reader.owner, id))?.creditor == creditor
      some(:close(id, _)) => opened(db.debts.row((reader.owner, id)), reader) is some(debt)
        and debt.outcome is :open
        and number > debt.earlier_proposals
    })
}

// Where every seat on a case's committee stands on a proposal right now.
pub fn votes_on(db: State, accounts: Members, reader: Reader, number: Int) -> List<Vote> {
  spec seats = db.seats.all().under(reader.owner).to_list()
  claim result.size == db.seats.count_under(reader.owner)
  claim every i in 0..result.size {
    ((_, seat_id), seat) = seats[i]
    result[i].creditor == seat.creditor
      and result[i].tenure == tenure_of(accounts, seat)
      and result[i].answer == opened(db.answers.row((reader.owner, number, seat_id)), reader)
  }

  db.seats.all().under(reader.owner).to_list().map(((key, seat)) => Vote {
    seat_id: key.1,
    creditor: seat.creditor,
    tenure: tenure_of(accounts, seat),
    answer: opened(db.answers.get((key.0, number, key.1)), reader),
  })
}

pub fn has_agreed(db: State, accounts: Members, reader: Reader, number: Int) -> Bool {
  claim result == has_majority_for(db, accounts, reader, number)

  agreement.is_agreed(votes_on(db, accounts, reader, number))
}

spec fn has_majority_for(db: State, accounts: Members, reader: Reader, number: Int) -> Bool {
  opaque
  agreement.is_agreed(votes_on(db, accounts, reader, number))
}
