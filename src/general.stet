// The general instructions that a member gives for a whole case.
import calls { Edit }
import server/backend { Now, Request, Tx, User }
import ../share/coverage { Lines }
import ../share/money { Amount }
import ../share/support { Tenure }
import ./access
import ./history
import ./holders
import ./rows { GeneralInstructions }
import ./state { State }

// This takes no seat, since it always acts for the caller's own. To withdraw their lines, a member
// gives none.
export mutation give(
  user: User,
  edit db: State,
  edit tx: Tx,
  case_id: Text,
  change: Edit<Lines>,
) -> Lines {
  viewer = access.viewer_for(db, user, case_id)
  (seat_id, seat) = access.own_seat(db, viewer)
  saved = access.lines_of(db, viewer, seat_id)
  lines = change.over(saved)
  if lines == saved { return lines }
  db.lines.put(viewer.key(seat_id), viewer.own(GeneralInstructions { lines }))
  history.record(edit db, edit tx, case_id, :gave_lines(seat.creditor, lines))
  lines
}

pub data MemberLines {
  key seat_id: Text,
  creditor: Text,
  tenure: Tenure,
  is_you: Bool,
  lines: Lines,
}

export query list(user: User, request: Request, case_id: Text) -> List<MemberLines> {
  state.read_with_accounts(request, (db, accounts) => {
    viewer = access.viewer_for(db, user, case_id)
    access.seats(db, viewer).map(((seat_id, seat)) => MemberLines {
      seat_id,
      creditor: seat.creditor,
      tenure: holders.tenure_of(accounts, seat),
      is_you: viewer.seat_id == seat_id,
      lines: access.lines_of(db, viewer, seat_id),
    })
  })
}

// An open debt on which a member has no instructions of their own, so that a line could cover it.
pub data Candidate { owed: Amount, has_waited: Bool }

// From these, the form can say what the caller's lines would cover as they're typed.
export query candidates(user: User, db: State, now: Now, case_id: Text) -> List<Candidate> {
  viewer = access.viewer_for(db, user, case_id)
  (seat_id, _) = access.own_seat(db, viewer)
  today = viewer.case.today(now)
  access.debt_ids(db, viewer).filter_map(id => {
    debt = access.debt(db, viewer, id)
    own = rows.in_force(access.standing(db, viewer, id, seat_id))
    if debt.outcome is not :open or own is not none { return none }
    Candidate { owed: debt.particulars.amount, has_waited: debt.has_waited(today) }
  })
}
