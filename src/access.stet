// Who may see and do what. Queries and mutations get their rows from here, and don't test the user
// themselves.
import calls
import time
import server/backend { User }
import server/members { Members }
import server/private_rows { Private, Reader }
import ../share/agreement { Answer, Vote }
import ../share/coverage { Lines, Sums }
import ../share/support { Position }
import ./positions
import ./rows { Case, Debt, Offer, Proposal, Seat, Standing }
import ./state { State }
import ./votes

// Someone who is on a case. Only `viewer_for` makes one, so a query can't skip the check.
pub check Viewer {
  pub readonly case_id: Text,
  pub readonly case: Case,
  pub readonly is_accountant: Bool,
  pub readonly seat_id: Text?,
  reader: Reader,
} where reader.owner == case_id

// A stranger gets the same answer whether or not the case exists.
pub fn viewer_for(db: State, user: User, case_id: Str) -> Viewer {
  claim succeeds == is_on_case(db, user.id, case_id)
  claim if succeeds {
    result.reader.owner == case_id
      and (db.cases.row(case_id)?.accountant_id == user.id
        or (result.seat_id is some(id) and db.seats.row((case_id, id))?.holder_id == user.id))
  }

  // Nobody is taken for the accountant, or for the holder of someone else's seat.
  claim if succeeds {
    identical(db.cases.row(case_id), some(result.case))
      and result.is_accountant == (db.cases.row(case_id)?.accountant_id == user.id)
      and (if result.seat_id is some(id) { db.seats.row((case_id, id))?.holder_id == user.id })
  }

  case = db.cases.get(case_id) else fail no_such_case()
  is_accountant = case.accountant_id == user.id
  seat_id = seat_held(db, user, case_id)
  if not is_accountant and seat_id is none { fail no_such_case() }
  Viewer { case_id, case, is_accountant, seat_id, reader: private_rows.read_as(case_id) }
}

pub fn no_such_case() -> calls.CallError {
  calls.not_found("There's no such case, or you aren't on it.")
}

pub spec fn is_on_case(db: State, user_id: Str, case_id: Str) -> Bool {
  db.cases.row(case_id) is some(case)
    and (case.accountant_id == user_id
      or (any id: Text { db.seats.row((case_id, id))?.holder_id == user_id }))
}

pub fn seat_held(db: State, user: User, case_id: Str) -> Text? {
  claim if result is some(id) {
    db.seats.row((case_id, id))?.holder_id == user.id
  } else {
    every id: Text { db.seats.row((case_id, id))?.holder_id != user.id }
  }

  db.seats.all()
    .under(case_id)
    .keys()
    .map(key => key.1)
    .first_where(id => { db.seats.get((case_id, id))?.holder_id == user.id })
}

pub fn accountant_for(db: State, user: User, case_id: Str) -> Viewer {
  viewer = viewer_for(db, user, case_id)
  if not viewer.is_accountant {
    fail calls.forbidden("Only the case's accountant can do that.")
  }

  viewer
}

pub fn Viewer.key(self, id: Str) -> (Text, Text) { (@case_id, id) }

// Returns none if the row is another case's.
pub fn Viewer.read<T: Copy + Owned>(self, stored: Private<T>) -> T? { stored.read(@reader) }

// Wraps a row for saving, so that it belongs to the viewer's case.
pub fn Viewer.own<T>(self, take row: T) -> Private<T> { Private(@case_id, row) }

// Every case that a user is on, with the newest first.
pub fn viewers_for(db: State, user: User) -> List<Viewer> {
  run = db.cases.all_with_key(it => it.accountant, user.id).keys()
  overseen = db.seats.all_with_key(it => it.holder, user.id).keys().map(key => key.0)
  (run + overseen).sorted().reversed().map(case_id => viewer_for(db, user, case_id))
}

// ## Seats

// The seats by their ids, in the order that they were made.
pub fn seats(db: State, viewer: Viewer) -> List<(Text, Seat)> {
  db.seats.all().under(viewer.case_id).to_list().map(((key, seat)) => (key.1, seat))
}

pub fn seat_if_member(db: State, viewer: Viewer) -> Seat? {
  db.seats.get(viewer.key(try viewer.seat_id))
}

// The viewer's seat and its id, for something that only a member may do.
pub fn own_seat(db: State, viewer: Viewer) -> (Text, Seat) {
  if viewer.seat_id is some(id) and seat_if_member(db, viewer) is some(seat) { return (id, seat) }
  fail calls.forbidden("Only a member of the committee can do that.")
}

// The seats that are waiting for the owner of `address`, by case and id.
pub fn invitations(db: State, address: Str) -> List<((Text, Text), Seat)> {
  db.seats.all_with_key(it => it.invited, address).map(row => (row.key(), row.value()))
}

pub fn invitation(db: State, address: Str?, case_id: Str, seat_id: Str) -> Seat {
  if db.seats.get((case_id, seat_id)) is some(seat)
      and seat.holder_id is none
      and address == seat.email {
    return seat
  }

  fail calls.not_found("That invitation is no longer open.")
}

// Everyone on a case may read each member's general instructions.
pub fn lines_of(db: State, viewer: Viewer, seat_id: Str) -> Lines {
  state.opened(db.lines.get(viewer.key(seat_id)), viewer.reader)?.lines else []
}

// ## Debts

pub fn debt_ids(db: State, viewer: Viewer) -> List<Text> {
  db.debts.all().under(viewer.case_id).keys().map(key => key.1)
}

pub fn debt(db: State, viewer: Viewer, id: Str) -> Debt {
  if db.debts.get(viewer.key(id)) is some(stored) and viewer.read(stored) is some(found) {
    return found
  }

  fail calls.not_found("There's no such debt.")
}

// Every mutation that's about a debt starts here.
pub fn open_debt(db: State, viewer: Viewer, id: Str) -> Debt {
  found = debt(db, viewer, id)
  match found.outcome {
    :open => found
    :settled(_) => fail calls.invalid("This debt has been settled, so nothing about it can change.")
    :closed(_) => fail calls.invalid("This debt has been closed, so nothing about it can change.")
  }
}

// Everyone on a case may read each member's instructions.
pub fn standing(db: State, viewer: Viewer, debt_id: Str, seat_id: Str) -> Standing? {
  viewer.read(try db.instructions.get((viewer.case_id, debt_id, seat_id)))
}

pub fn sums_of(db: State, viewer: Viewer, debt_id: Str, seat_id: Str, today: time.Date) -> Sums {
  positions.sums_of(db, viewer.reader, debt_id, seat_id, today)
}

pub fn is_covered(db: State, viewer: Viewer, debt_id: Str, today: time.Date) -> Bool {
  positions.is_covered(db, viewer.reader, debt_id, today)
}

pub spec fn is_under_a_line(db: State, viewer: Viewer, debt_id: Str, today: time.Date) -> Bool {
  positions.is_under_a_line(db, viewer.reader, debt_id, today)
}

pub fn committee_on(
  db: State,
  accounts: Members,
  viewer: Viewer,
  debt_id: Str,
  today: time.Date,
) -> List<Position> {
  positions.committee_on(db, accounts, viewer.reader, debt_id, today)
}

pub fn offer_numbers(db: State, viewer: Viewer, debt_id: Str) -> List<Int> {
  db.offers.all().under((viewer.case_id, debt_id)).keys().map(key => key.2)
}

pub fn offer(db: State, viewer: Viewer, debt_id: Str, number: Int) -> Offer {
  if db.offers.get((viewer.case_id, debt_id, number)) is some(stored)
      and viewer.read(stored) is some(found) {
    return found
  }

  fail calls.not_found("There's no such offer.")
}

pub fn is_withdrawn(db: State, viewer: Viewer, debt_id: Str, number: Int) -> Bool {
  db.withdrawals.has((viewer.case_id, debt_id, number))
}

// ## Proposals

// By their numbers, with the oldest first.
pub fn open_proposals(db: State, viewer: Viewer) -> List<(Int, Proposal)> {
  db.proposals.all()
    .under(viewer.case_id)
    .keys()
    .filter_map(((_, number)) => { (number, try votes.open_proposal(db, viewer.reader, number)) })
}

// Every mutation that's about a proposal starts here.
pub fn open_proposal(db: State, viewer: Viewer, number: Int) -> Proposal {
  if not db.proposals.has((viewer.case_id, number)) {
    fail calls.not_found("There's no such proposal.")
  }

  votes.open_proposal(db, viewer.reader, number) else fail calls.invalid("This proposal has ended.")
}

pub fn answer(db: State, viewer: Viewer, number: Int, seat_id: Str) -> Answer? {
  viewer.read(try db.answers.get((viewer.case_id, number, seat_id)))
}

// Everyone on a case may read each member's answer.
pub fn votes_on(db: State, accounts: Members, viewer: Viewer, number: Int) -> List<Vote> {
  votes.votes_on(db, accounts, viewer.reader, number)
}

pub fn has_agreed(db: State, accounts: Members, viewer: Viewer, number: Int) -> Bool {
  votes.has_agreed(db, accounts, viewer.reader, number)
}
