// Entering, correcting and closing the debts that are owed to a case's company.
import calls { Edit, Seen }
import time
import server/backend { Tx, User }
import ./access { Viewer }
import ./edit_claims { edits_only_debts, is_same_call }
import ./fixing { why_fixed }
import ./history
import ./notices
import ./proposals
import ./rows { Debt, Particulars, Reason }
import ./state { State }

// Returns the new debt's id.
export mutation enter(
  user: User,
  edit db: State,
  edit tx: Tx,
  case_id: Text,
  particulars: Particulars,
) -> Text {
  viewer = access.accountant_for(db, user, case_id)
  add(edit db, edit tx, viewer, particulars, viewer.case.today(tx.now))
}

pub fn add(
  edit db: State,
  edit tx: Tx,
  viewer: Viewer,
  particulars: Particulars,
  today: time.Date,
) -> Text {
  // These and the claims of `restate` are all that a paste's proofs need.
  claim edits_only_debts(old db, db) and is_same_call(old tx, tx)
  claim if succeeds {
    debt = Debt { particulars, stated_on: today }
    (old db).debts.row((viewer.case_id, result)) is none
      and db.debts.differs_only_at(old db.debts, (viewer.case_id, result))
      and identical(db.debts.row((viewer.case_id, result)), some(viewer.own(debt)))
      and history.has_one_more(old db, db, tx, viewer.case_id, :entered_debt(particulars), result)
  }

  id = tx.new_id()
  debt = Debt { particulars, stated_on: today }
  db.debts.insert(viewer.key(id), viewer.own(debt))
  history.record(edit db, edit tx, viewer.case_id, :entered_debt(particulars), debt_id: id)
  id
}

export mutation correct(
  user: User,
  edit db: State,
  edit tx: Tx,
  case_id: Text,
  id: Text,
  change: Edit<Particulars>,
) -> Particulars {
  viewer = access.accountant_for(db, user, case_id)
  debt = access.open_debt(db, viewer, id)
  particulars = change.over(debt.particulars)
  if particulars.owing() != debt.particulars.owing() {
    restate(edit db, edit tx, viewer, id, particulars, viewer.case.today(tx.now))
  } else if particulars != debt.particulars {
    db.debts.put(viewer.key(id), viewer.own(Debt { ..debt, particulars }))
    history.record(edit db, edit tx, case_id, :corrected_debt(particulars), debt_id: id)
  }

  particulars
}

// Gives a debt another debtor or amount, which starts its wait again.
pub fn restate(
  edit db: State,
  edit tx: Tx,
  viewer: Viewer,
  id: Str,
  particulars: Particulars,
  today: time.Date,
) {
  spec key = (viewer.case_id, id)
  claim edits_only_debts(old db, db) and is_same_call(old tx, tx)
  claim if succeeds {
    (old db).debts.row(key) is some(stored)
      and viewer.read(stored)?.outcome is some(:open)
      and not (old db).has_instructions(viewer.case_id, id)
      and not access.is_covered(old db, viewer, id, today)
      and (viewer.read(stored)?.particulars.debtor == particulars.debtor
        or not (old db).has_standing_offer(viewer.case_id, id))
  }

  claim if succeeds {
    db.debts.differs_only_at(old db.debts, key)
      and history.has_one_more(old db, db, tx, viewer.case_id, :corrected_debt(particulars), id)
      and db.debts.row(key) is some(stored)
      and viewer.read(stored) is some(debt)
      and debt.particulars == particulars
      and debt.outcome is :open
      and debt.stated_on == today
  }

  debt = access.open_debt(db, viewer, id)
  check_may_restate(db, viewer, id, today, particulars.debtor != debt.particulars.debtor)
  earlier_proposals = db.proposals.count_under(viewer.case_id)
  restated = Debt { ..debt, particulars, stated_on: today, earlier_proposals }
  db.debts.put(viewer.key(id), viewer.own(restated))
  history.record(edit db, edit tx, viewer.case_id, :corrected_debt(particulars), debt_id: id)

  // To the members, another debtor or amount is as good as a new debt.
  notices.announce(edit db, edit tx, viewer.case_id, :entered_debt(particulars))
}

fn check_may_restate(db: State, viewer: Viewer, id: Str, today: time.Date, is_new_debtor: Bool) {
  match why_fixed(db, viewer, id, today) {
    some(:instructed) => fail calls.invalid(
      "The committee has given instructions on this debtor and amount, so they can't change. Close the debt, and enter it again."
    )
    some(:covered) => fail calls.invalid(
      "A member's general instructions cover this debt, so its debtor and amount can't change. Close the debt, and enter it again."
    )
    none => {}
  }

  if is_new_debtor and db.has_standing_offer(viewer.case_id, id) {
    fail calls.invalid(
      "Withdraw this debt's offers first, since they were made in its debtor's name.",
      field: "debtor",
    )
  }
}

// This ends the work on a debt without settling it. If it's fixed, that's first a proposal.
export mutation close(
  user: User,
  edit db: State,
  edit tx: Tx,
  case_id: Text,
  id: Text,
  seen: Seen<Particulars>,
  reason: Reason,
) {
  viewer = access.accountant_for(db, user, case_id)
  seen.check_unchanged(access.open_debt(db, viewer, id).particulars)
  is_fixed = why_fixed(db, viewer, id, viewer.case.today(tx.now)) is not none
  if db.has_seated_member(case_id) and is_fixed {
    proposals.propose(edit db, edit tx, viewer, :close(id, reason))
  } else {
    mark_closed(edit db, edit tx, viewer, id, reason)
  }
}

pub fn mark_closed(edit db: State, edit tx: Tx, viewer: Viewer, id: Str, reason: Reason) {
  // These keep the proofs about `carry_out` small.
  spec key = (viewer.case_id, id)
  claim edits_only_debts(old db, db) and is_same_call(old tx, tx)
  claim if succeeds {
    db.debts.differs_only_at(old db.debts, key)
      and history.has_one_more(old db, db, tx, viewer.case_id, :closed_debt(reason), id)
      and (old db).debts.row(key) is some(stored)
      and viewer.read(stored) is some(was)
      and was.outcome is :open
      and identical(db.debts.row(key), some(viewer.own(Debt { ..was, outcome: :closed(reason) })))
  }

  debt = access.open_debt(db, viewer, id)
  db.debts.put(viewer.key(id), viewer.own(Debt { ..debt, outcome: :closed(reason) }))
  history.record(edit db, edit tx, viewer.case_id, :closed_debt(reason), debt_id: id)
}
