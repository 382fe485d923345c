// Changes that the accountant can only make once the committee has agreed. committee.stet and
// debts.stet say when a change has to be proposed.
import calls { Seen }
import server/backend { Request, Tx, User }
import ../share/agreement { Answer, Vote }
import ../share/support
import ./access { Viewer }
import ./committee
import ./debts
import ./history
import ./rows { Owing, Proposal, Seat }
import ./state { State }

pub fn propose(edit db: State, edit tx: Tx, viewer: Viewer, proposal: Proposal) {
  number = db.proposals.count_under(viewer.case_id) + 1
  db.proposals.insert((viewer.case_id, number), viewer.own(proposal))
  history.record(edit db, edit tx, viewer.case_id, :proposed(number, proposal), proposal.debt_id())
}

// `owing` is for a proposal to close a debt, and `yours` is none for the accountant.
pub data OpenProposal {
  key number: Int,
  proposal: Proposal,
  owing: Owing?,
  votes: List<Vote>,
  yours: Vote?,
}

// Gives the oldest first, and with `debt_id`, only those to close that debt.
export query list(
  user: User,
  request: Request,
  case_id: Text,
  debt_id: Text?,
) -> List<OpenProposal> {
  state.read_with_accounts(request, (db, accounts) => {
    viewer = access.viewer_for(db, user, case_id)
    wanted = access.open_proposals(db, viewer)
      .filter(((_, proposal)) => debt_id is none or proposal.debt_id() == debt_id)
    wanted.map(((number, proposal)) => {
      votes = access.votes_on(db, accounts, viewer, number)
      owing = proposal.debt_id().map(id => access.debt(db, viewer, id).particulars.owing())
      OpenProposal {
        number,
        proposal,
        owing,
        yours: votes.first_where(it => it.seat_id == viewer.seat_id),
        votes,
      }
    })
  })
}

pub fn count_unanswered(db: State, viewer: Viewer) -> Int {
  seat_id = viewer.seat_id else return 0
  access.open_proposals(db, viewer)
    .count(((number, _)) => access.answer(db, viewer, number, seat_id) is none)
}

// This always acts for the caller's own seat. `seen` is that seat's answer as it was shown, so that
// an answer that arrives late can't undo a newer one.
export mutation answer(
  user: User,
  edit db: State,
  edit tx: Tx,
  case_id: Text,
  number: Int,
  seen: Seen<Answer?>,
  given: Answer,
) {
  viewer = access.viewer_for(db, user, case_id)
  (seat_id, seat) = access.own_seat(db, viewer)
  proposal = access.open_proposal(db, viewer, number)
  saved = access.answer(db, viewer, number, seat_id)
  if saved == given { return }
  seen.check_unchanged(
    saved,
    "You have just answered this elsewhere. Check it, and then answer again.",
  )
  db.answers.put((case_id, number, seat_id), viewer.own(given))
  history.record(
    edit db,
    edit tx,
    case_id,
    :answered(number, seat.creditor, given),
    proposal.debt_id(),
  )
}

export mutation withdraw(user: User, edit db: State, edit tx: Tx, case_id: Text, number: Int) {
  viewer = access.accountant_for(db, user, case_id)
  proposal = access.open_proposal(db, viewer, number)
  db.endings.insert((case_id, number), :withdrawn)
  history.record(edit db, edit tx, case_id, :withdrew_proposal(number), proposal.debt_id())
}

// A proposal is never edited, and the count is made afresh, so an old screen can do no harm.
export mutation carry_out(user: User, edit db: State, edit tx: Tx, case_id: Text, number: Int) {
  // A seat only goes by way of the function that tells its creditor.
  claim every key: (Text, Text) {
    if succeeds and (old db).seats.row(key) is not none and db.seats.row(key) is none {
      committee.remove_seat returned _
    }
  }

  viewer = access.accountant_for(db, user, case_id)
  proposal = access.open_proposal(db, viewer, number)
  if not access.has_agreed(db, tx.members, viewer, number) {
    fail calls.invalid(shortfall(access.votes_on(db, tx.members, viewer, number)))
  }

  db.endings.insert((case_id, number), :carried_out)
  match proposal {
    :appoint(creditor, email) =>
      committee.add_seat(edit db, edit tx, viewer, Seat { creditor, email })
    :remove(seat_id, _, reason) => committee.remove_seat(edit db, edit tx, viewer, seat_id, reason)
    :close(debt_id, reason) => debts.mark_closed(edit db, edit tx, viewer, debt_id, reason)
  }
}

fn shortfall(votes: [Vote]) -> Text {
  (agreeing, seated) = (agreement.count_agreeing(votes), agreement.count_seated(votes))
  "This proposal doesn't have a majority. It has {agreeing} of {seated}, and needs {support.majority_of(seated)}."
}
