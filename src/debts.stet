// Entering, correcting and closing the debts that are owed to a case's company.
import calls { Edit, Seen }
import time
import server/backend { Tx, User }
import ./access { Viewer }
import ./history
import ./notices
import ./proposals
import ./rows { Debt, Particulars, Reason }
import ./state { State }

// Returns the new debt's id.
export mutation enter(
  user: User,
  edit db: State,
  edit tx: Tx,
  case_id: Text,
  particulars: Particulars,
) -> Text {
  add(edit db, edit tx, access.accountant_for(db, user, case_id), particulars)
}

pub fn add(edit db: State, edit tx: Tx, viewer: Viewer, particulars: Particulars) -> Text {
  id = tx.new_id()
  debt = Debt { particulars, stated_on: viewer.case.today(tx.now) }
  db.debts.insert(viewer.key(id), viewer.own(debt))
  history.record(edit db, edit tx, viewer.case_id, :entered_debt(particulars), debt_id: id)
  id
}

export mutation correct(
  user: User,
  edit db: State,
  edit tx: Tx,
  case_id: Text,
  id: Text,
  change: Edit<Particulars>,
) -> Particulars {
  viewer = access.accountant_for(db, user, case_id)
  particulars = change.over(access.open_debt(db, viewer, id).particulars)
  amend(edit db, edit tx, viewer, id, particulars)
  particulars
}

pub fn amend(edit db: State, edit tx: Tx, viewer: Viewer, id: Str, particulars: Particulars) {
  case_id = viewer.case_id
  debt = access.open_debt(db, viewer, id)
  if particulars == debt.particulars { return }
  is_restated = particulars.owing() != debt.particulars.owing()
  var corrected = Debt { ..debt, particulars }
  if is_restated {
    today = viewer.case.today(tx.now)
    check_may_restate(db, viewer, id, today)
    corrected.stated_on = today
    corrected.earlier_proposals = db.proposals.count_under(case_id)
  }

  db.debts.put(viewer.key(id), viewer.own(corrected))
  history.record(edit db, edit tx, case_id, :corrected_debt(particulars), debt_id: id)

  // To the members, another debtor or amount is as good as a new debt.
  if is_restated {
    notices.announce(edit db, edit tx, case_id, :entered_debt(particulars))
  }
}

fn check_may_restate(db: State, viewer: Viewer, id: Str, today: time.Date) {
  if db.has_instructions(viewer.case_id, id) {
    fail calls.invalid(
      "The committee has given instructions on this debtor and amount, so they can't change. Close the debt, and enter it again."
    )
  }

  if access.is_covered(db, viewer, id, today) {
    fail calls.invalid(
      "A member's general instructions cover this debt, so its debtor and amount can't change. Close the debt, and enter it again."
    )
  }
}

// This ends the work on a debt without settling it. If it has had instructions, or a line covers
// it, that's first a proposal.
export mutation close(
  user: User,
  edit db: State,
  edit tx: Tx,
  case_id: Text,
  id: Text,
  seen: Seen<Particulars>,
  reason: Reason,
) {
  viewer = access.accountant_for(db, user, case_id)
  seen.check_unchanged(access.open_debt(db, viewer, id).particulars)
  has_a_say =
    db.has_instructions(case_id, id) or access.is_covered(db, viewer, id, viewer.case.today(tx.now))
  if db.has_seated_member(case_id) and has_a_say {
    proposals.propose(edit db, edit tx, viewer, :close(id, reason))
  } else {
    mark_closed(edit db, edit tx, viewer, id, reason)
  }
}

pub fn mark_closed(edit db: State, edit tx: Tx, viewer: Viewer, id: Str, reason: Reason) {
  // These keep the proofs about `carry_out` small.
  spec key = (viewer.case_id, id)
  claim identical(db, State {
    ..old db,
    debts: db.debts,
    history: db.history,
    allowances: db.allowances,
  })

  claim tx.user_id == old tx.user_id
    and tx.now == old tx.now
    and identical(tx.members, old tx.members)
  claim if succeeds {
    db.debts.differs_only_at(old db.debts, key)
      and history.has_one_more(old db, db, tx, viewer.case_id, :closed_debt(reason), id)
      and (old db).debts.row(key) is some(stored)
      and viewer.read(stored) is some(was)
      and was.outcome is :open
      and identical(db.debts.row(key), some(viewer.own(Debt { ..was, outcome: :closed(reason) })))
  }

  debt = access.open_debt(db, viewer, id)
  db.debts.put(viewer.key(id), viewer.own(Debt { ..debt, outcome: :closed(reason) }))
  history.record(edit db, edit tx, viewer.case_id, :closed_debt(reason), debt_id: id)
}
