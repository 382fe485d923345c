// A debt's file, which is all that the people on its case can see about it.
import time
import server/backend { Now, User }
import ./access { Viewer }
import ./rows { Debt, Outcome, Particulars }
import ./state { State }

pub data DebtFile { key id: Text, particulars: Particulars, outcome: Outcome, today: time.Date }

pub fn file_for(db: State, viewer: Viewer, id: Str, today: time.Date) -> DebtFile {
  Debt { particulars, outcome } = access.debt(db, viewer, id)
  DebtFile { id, particulars, outcome, today }
}

export query one(user: User, db: State, now: Now, case_id: Text, id: Text) -> DebtFile {
  viewer = access.viewer_for(db, user, case_id)
  file_for(db, viewer, id, viewer.case.today(now))
}
