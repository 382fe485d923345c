// A member's standing instructions on a debt.
import calls { Edit, Seen }
import time
import server/backend { Tx, User }
import ../share/support { Term }
import ./access
import ./history
import ./rows { Event, Instructions, Owing, Standing }
import ./state { State }

// This takes no seat, since it always acts for the caller's own. To withdraw their sums, or to
// exclude the debt from their lines, a member gives instructions that have no terms. To go back to
// their lines, they give none.
//
// `debt_seen` keeps a sum that was meant for one debtor or amount from being saved against another.
// It leaves out the background, or the accountant could keep editing that to stop a member from
// withdrawing.
export mutation give(
  user: User,
  edit db: State,
  edit tx: Tx,
  case_id: Text,
  debt_id: Text,
  debt_seen: Seen<Owing>,
  change: Edit<Instructions?>,
) -> Instructions? {
  viewer = access.viewer_for(db, user, case_id)
  (seat_id, seat) = access.own_seat(db, viewer)
  debt_seen.check_unchanged(
    access.open_debt(db, viewer, debt_id).particulars.owing(),
    "The accountant has just edited this debt. Check it, and then save again.",
  )

  saved = rows.in_force(access.standing(db, viewer, debt_id, seat_id))
  given = change.over(saved)
  if given == saved { return given }
  instructions = given else Instructions {}
  check_deadlines(instructions.terms, saved?.terms else [], viewer.case.today(tx.now))
  standing = Standing { instructions, since: tx.now, is_dropped: given is none }
  db.instructions.put((case_id, debt_id, seat_id), viewer.own(standing))
  history.record(
    edit db,
    edit tx,
    case_id,
    event_for(seat.creditor, saved, given),
    debt_id: debt_id,
  )
  given
}

fn event_for(creditor: Str, saved: Instructions?, given: Instructions?) -> Event {
  instructions = given else return :returned_to_lines(creditor)
  if saved is none and instructions == Instructions {} { return :excluded_debt(creditor) }
  :gave_instructions(creditor, instructions)
}

// A term that has expired since it was saved may stay, so that it doesn't hold up other edits.
fn check_deadlines(terms: [Term], saved: [Term], today: time.Date) {
  claim succeeds == terms.all(term => term.deadline >= today or saved.has(term))

  for i, term in terms {
    if term.deadline < today and not saved.has(term) {
      fail calls.invalid("That date has passed.", field: "terms[{i}].deadline")
    }
  }
}
