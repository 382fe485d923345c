// A member's standing instructions on a debt.
import calls { Edit, Seen }
import time
import server/backend { Tx, User }
import ../share/support { Term }
import ./access
import ./history
import ./rows { Instructions, Owing, Standing }
import ./state { State }

// This takes no seat, since it always acts for the caller's own. To withdraw their instructions, a
// member gives some that have no terms. `debt_seen` keeps a sum that was meant for one debtor or
// amount from being saved against another. It leaves out the background, or the accountant could
// keep editing that to stop a member from withdrawing.
export mutation give(
  user: User,
  edit db: State,
  edit tx: Tx,
  case_id: Text,
  debt_id: Text,
  debt_seen: Seen<Owing>,
  change: Edit<Instructions>,
) -> Instructions {
  viewer = access.viewer_for(db, user, case_id)
  (seat_id, seat) = access.own_seat(db, viewer)
  debt_seen.check_unchanged(
    access.open_debt(db, viewer, debt_id).particulars.owing(),
    "The accountant has just edited this debt. Check it, and then save again.",
  )

  saved = access.standing(db, viewer, debt_id, seat_id)?.instructions else Instructions {}
  instructions = change.over(saved)
  if instructions == saved { return instructions }
  check_deadlines(instructions.terms, saved.terms, viewer.case.today(tx.now))
  db.instructions.put((case_id, debt_id, seat_id), viewer.own(Standing {
    instructions,
    since: tx.now,
  }))

  history.record(
    edit db,
    edit tx,
    case_id,
    :gave_instructions(seat.creditor, instructions),
    debt_id: debt_id,
  )
  instructions
}

// A term that has expired since it was saved may stay, so that it doesn't hold up other edits.
fn check_deadlines(terms: [Term], saved: [Term], today: time.Date) {
  claim succeeds == terms.all(term => term.deadline >= today or saved.has(term))

  for i, term in terms {
    if term.deadline < today and not saved.has(term) {
      fail calls.invalid("That date has passed.", field: "terms[{i}].deadline")
    }
  }
}
