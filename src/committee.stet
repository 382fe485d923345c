// Who sits on a case's committee. The accountant appoints a creditor by an email address, and its
// owner then takes the seat. Once anyone has, an appointment or a removal is first a proposal.
import calls
import email { Email }
import unicode
import server/backend { Request, Tx, User }
import ../share/support { Tenure }
import ./access { Viewer }
import ./account
import ./edit_claims { edits_only_seats, is_same_call }
import ./history
import ./holders
import ./notices
import ./proposals
import ./rows { Event, Name, Reason, Seat, max_seats }
import ./state { database, State }

// `holder` is the name of whoever has taken the seat. Everyone on the case is given `email`,
// since anyone can choose any name, and members need to know who really votes beside them.
pub data Member {
  key id: Text,
  creditor: Text,
  holder: Text?,
  email: Text,
  tenure: Tenure,
  is_you: Bool,
}

export query members(user: User, request: Request, case_id: Text) -> List<Member> {
  state.read_with_accounts(request, (db, accounts) => {
    viewer = access.viewer_for(db, user, case_id)
    access.seats(db, viewer).map(((id, seat)) => Member {
      id,
      creditor: seat.creditor,
      holder: seat.holder_id.map(holder_id => account.name_of(db, holder_id)),
      email: seat.email,
      tenure: holders.tenure_of(accounts, seat),
      is_you: viewer.seat_id == id,
    })
  })
}

export mutation appoint(
  user: User,
  edit db: State,
  edit tx: Tx,
  case_id: Text,
  creditor: Name,
  address: Email,
) {
  viewer = access.accountant_for(db, user, case_id)
  seat = Seat { creditor, email: "{address}" }
  if db.has_seated_member(case_id) {
    check_may_appoint(db, tx, viewer, seat)
    proposals.propose(edit db, edit tx, viewer, :appoint(creditor, seat.email))
  } else {
    add_seat(edit db, edit tx, viewer, seat)
  }
}

pub fn add_seat(edit db: State, edit tx: Tx, viewer: Viewer, seat: Seat) {
  // These keep the proofs about `carry_out` small.
  claim edits_only_seats(old db, db) and is_same_call(old tx, tx)
  claim if succeeds {
    event = Event.appointed(seat.creditor, seat.email)
    may_appoint(old db, tx, viewer.case_id, seat)
      and has_one_more_seat(old db, db, viewer.case_id, seat)
      and history.has_one_more(old db, db, tx, viewer.case_id, event, none)
  }

  check_may_appoint(db, tx, viewer, seat)
  db.seats.insert(viewer.key(tx.new_id()), seat)
  history.record(edit db, edit tx, viewer.case_id, :appointed(seat.creditor, seat.email))
  notices.invite(edit db, edit tx, viewer.case_id, viewer.case.company, seat)
}

fn check_may_appoint(db: State, tx: Tx, viewer: Viewer, seat: Seat) {
  if not rows.is_one_line(seat.creditor) {
    fail calls.invalid("Enter the name on one line, with no control characters.", field: "creditor")
  }

  if holders.address_of(tx.members, tx.user_id) == seat.email {
    fail calls.invalid("You can't sit on the committee that oversees you.", field: "address")
  }

  check_room_for(db, viewer, seat)
  notices.check_may_invite(db, tx)
}

fn check_room_for(db: State, viewer: Viewer, seat: Seat) {
  claim if succeeds { has_room_for(db, viewer.case_id, seat) }

  seats = access.seats(db, viewer)
  if seats.size >= max_seats {
    fail calls.invalid("A committee has at most {max_seats} seats.")
  }

  for (_, other) in seats {
    if other.email == seat.email {
      fail calls.invalid("That person already has a seat, for {other.creditor}.", field: "address")
    }

    if unicode.name_key(other.creditor) == unicode.name_key(seat.creditor) {
      fail calls.invalid("That creditor already has a seat.", field: "creditor")
    }
  }
}

spec fn may_appoint(db: State, tx: Tx, case_id: Str, seat: Seat) -> Bool {
  rows.is_one_line(seat.creditor)
    and holders.address_of(tx.members, tx.user_id) != seat.email
    and has_room_for(db, case_id, seat)
}

spec fn has_room_for(db: State, case_id: Str, seat: Seat) -> Bool {
  db.seats.count_in(:under(case_id)) < max_seats
    and (every id: Text {
      if db.seats.row((case_id, id)) is some(other) {
        other.email != seat.email and other.creditor != seat.creditor
      }
    })
}

spec fn has_one_more_seat(before: State, after: State, case_id: Str, seat: Seat) -> Bool {
  any id: Text {
    before.seats.row((case_id, id)) is none
      and after.seats.differs_only_at(before.seats, (case_id, id))
      and identical(after.seats.row((case_id, id)), some(seat))
  }
}

export mutation remove(
  user: User,
  edit db: State,
  edit tx: Tx,
  case_id: Text,
  seat_id: Text,
  reason: Reason,
) {
  // A seat only goes by way of the function that tells its creditor.
  claim if succeeds and db.seats.row((case_id, seat_id)) is none { remove_seat returned _ }

  viewer = access.accountant_for(db, user, case_id)
  if db.has_seated_member(case_id) {
    creditor = seat_to_remove(db, viewer, seat_id).creditor
    proposals.propose(edit db, edit tx, viewer, :remove(seat_id, creditor, reason))
  } else {
    remove_seat(edit db, edit tx, viewer, seat_id, reason)
  }
}

pub fn remove_seat(edit db: State, edit tx: Tx, viewer: Viewer, seat_id: Str, reason: Reason) {
  // A removal can change what has a majority, so no creditor loses a seat without being told.
  claim if succeeds { notices.tell_removed returned _ }
  claim before notices.tell_removed(_, _, _, told) {
    (old db).seats.row((viewer.case_id, seat_id))?.email == told.email
  }

  // These keep the proofs about `carry_out` small.
  spec key = (viewer.case_id, seat_id)
  claim edits_only_seats(old db, db) and is_same_call(old tx, tx)
  claim if succeeds {
    db.seats.differs_only_at(old db.seats, key)
      and db.seats.row(key) is none
      and (old db).seats.row(key) is some(was)
      and history.has_one_more(old db, db, tx, viewer.case_id, :removed(was.creditor, reason), none)
  }

  seat = seat_to_remove(db, viewer, seat_id)
  db.seats.remove(viewer.key(seat_id))
  history.record(edit db, edit tx, viewer.case_id, :removed(seat.creditor, reason))
  notices.tell_removed(edit tx, viewer.case_id, viewer.case.company, seat)
}

fn seat_to_remove(db: State, viewer: Viewer, seat_id: Str) -> Seat {
  db.seats.get(viewer.key(seat_id))
    else fail calls.not_found("They have already left the committee.")
}

// This names the seat, so that a resignation that arrives late can't end a later appointment.
export mutation resign(user: User, edit db: State, edit tx: Tx, case_id: Text, seat_id: Text) {
  viewer = access.viewer_for(db, user, case_id)
  (own_id, seat) = access.own_seat(db, viewer)
  if seat_id != own_id { fail calls.forbidden("That isn't your seat.") }
  db.seats.remove(viewer.key(seat_id))
  history.record(edit db, edit tx, case_id, :resigned(seat.creditor))
}

// ## Invitations

// This is all that someone sees of a case before they take their seat.
pub data Invitation {
  case_id: Text,
  key seat_id: Text,
  company: Text,
  creditor: Text,
  accountant: Text,
  accountant_email: Text,
}

export query invitations(user: User) -> List<Invitation> {
  address = holders.address_of(database.members(), user.id) else return []
  db = database.state()
  access.invitations(db, address).map((((case_id, seat_id), seat)) => {
    case = db.cases.get(case_id) else panic("a case is never removed")
    accountant = account.name_of(db, case.accountant_id)
    accountant_email = holders.address_of(database.members(), case.accountant_id) else ""
    Invitation {
      case_id,
      seat_id,
      company: case.company,
      creditor: seat.creditor,
      accountant,
      accountant_email,
    }
  })
}

export mutation take_seat(user: User, edit db: State, edit tx: Tx, case_id: Text, seat_id: Text) {
  seat = access.invitation(db, holders.address_of(tx.members, user.id), case_id, seat_id)
  if db.is_accountant(user.id, case_id) {
    fail calls.forbidden("You can't sit on the committee that oversees you.")
  }

  if access.seat_held(db, user, case_id) is not none {
    fail calls.forbidden("You already have a seat on this committee.")
  }

  db.seats.put((case_id, seat_id), Seat { ..seat, holder_id: user.id })
  history.record(edit db, edit tx, case_id, :took_seat(seat.creditor))
}

export mutation decline(user: User, edit db: State, edit tx: Tx, case_id: Text, seat_id: Text) {
  seat = access.invitation(db, holders.address_of(tx.members, user.id), case_id, seat_id)
  db.seats.remove((case_id, seat_id))
  history.record(edit db, edit tx, case_id, :declined(seat.creditor))
}
