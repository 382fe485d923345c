// A debt's file, which is all that the people on its case can see about it.
import time
import server/backend { Now, User }
import ./access { Viewer }
import ./rows { Debt, Instructions, Outcome, Particulars, Seat }
import ./state { State }

// `since` is none until the member has given instructions on this debt.
pub data MemberStance {
  key seat_id: Text,
  creditor: Text,
  is_seated: Bool,
  is_you: Bool,
  instructions: Instructions,
  since: Moment?,
}

// `is_fixed` says that the debtor and the amount can no longer be corrected.
pub data DebtFile {
  key id: Text,
  particulars: Particulars,
  is_fixed: Bool,
  outcome: Outcome,
  members: List<MemberStance>,
  today: time.Date,
}

pub fn file_for(db: State, viewer: Viewer, id: Str, today: time.Date) -> DebtFile {
  Debt { particulars, outcome } = access.debt(db, viewer, id)
  members =
    access.seats(db, viewer).map(((seat_id, seat)) => stance_of(db, viewer, id, seat_id, seat))
  DebtFile {
    id,
    particulars,
    is_fixed: db.has_instructions(viewer.case_id, id),
    outcome,
    members,
    today,
  }
}

fn stance_of(db: State, viewer: Viewer, debt_id: Str, seat_id: Str, seat: Seat) -> MemberStance {
  standing = access.standing(db, viewer, debt_id, seat_id)
  MemberStance {
    seat_id,
    creditor: seat.creditor,
    is_seated: seat.holder_id is not none,
    is_you: viewer.seat_id == seat_id,
    instructions: standing?.instructions else Instructions {},
    since: standing?.since,
  }
}

export query one(user: User, db: State, now: Now, case_id: Text, id: Text) -> DebtFile {
  viewer = access.viewer_for(db, user, case_id)
  file_for(db, viewer, id, viewer.case.today(now))
}
