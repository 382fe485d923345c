// Entering and correcting many debts at once, from a list that the accountant has pasted.
// paste_plans.stet decides what each row does, and this saves it.
import calls { Seen }
import time
import server/backend { Now, Tx, User }
import ../share/pasting { Rows }
import ./access { Viewer }
import ./allowances
import ./debts
import ./edit_claims { edits_only_debts, is_same_call }
import ./paste_claims
import ./paste_lemmas
import ./paste_plans { Plan, plan_for }
import ./rows { Owing, Particulars }
import ./state { State }

export query preview(user: User, db: State, now: Now, case_id: Text, pasted: Rows) -> Plan {
  viewer = access.accountant_for(db, user, case_id)
  plan_for(db, viewer, pasted, viewer.case.today(now))
}

// `seen` is the plan that the page showed. It's made afresh from the same rows, and has to match.
export mutation save(user: User, edit db: State, edit tx: Tx, case_id: Text, seen: Seen<Plan>) {
  // Only the accountant gets as far as saving, and only with the plan that they were shown.
  claim before apply(saved, _, viewer, plan, _) {
    saved.is_accountant(user.id, case_id) and viewer.case_id == case_id and plan == seen.value
  }

  claim if succeeds { apply.calls.size == 1 }

  viewer = access.accountant_for(db, user, case_id)
  today = viewer.case.today(tx.now)
  plan = plan_for(db, viewer, seen.value.map(step => step.row), today)
  seen.check_unchanged(
    plan,
    "Some of these debts have just changed, so nothing was saved. Check the list, and then save again.",
  )

  changes = plan.count(step => step.effect is :new(_) | :changed(_, _, _))
  allowances.check_room_for_changes(db, tx.user_id, changes, tx.now)
  apply(edit db, edit tx, viewer, plan, today)
}

// Makes each of the plan's changes as one that's made by hand is.
pub fn apply(edit db: State, edit tx: Tx, viewer: Viewer, plan: Plan, today: time.Date) {
  proved require paste_claims.fits(db, viewer, plan, today)
  claim edits_only_debts(old db, db) and is_same_call(old tx, tx)
  claim if succeeds {
    paste_claims.does_just(old db, db, viewer, today, plan, plan.size)
  }

  claim if succeeds { paste_claims.touches_each_debtor_once(old db, db, viewer) }
  claim if succeeds { paste_claims.tells_of_each_change(old db, db, viewer, tx) }
  claim if succeeds { paste_claims.tells_each_once(old db, db, viewer, tx) }

  for done, step in plan {
    invariant edits_only_debts(old db, db) and is_same_call(old tx, tx)
    invariant paste_claims.does_just(old db, db, viewer, today, plan, done)
    invariant paste_claims.touches_each_debtor_once(old db, db, viewer)
    invariant paste_claims.tells_of_each_change(old db, db, viewer, tx)

    spec so_far = db
    match step.effect {
      :new(Owing { debtor, amount }) => {
        id = debts.add(edit db, edit tx, viewer, Particulars { debtor, amount }, today)
        proof paste_lemmas.does_one_more(old db, so_far, db, viewer, today, plan, done, id)
        proof paste_lemmas.touches_one_more(old db, so_far, db, viewer, today, plan, done, id)
        proof paste_lemmas.tells_of_one_more(old db, so_far, db, viewer, tx, id)
      }
      :changed(id, _, amount) => {
        proof paste_lemmas.is_changed_only_once(old db, db, viewer, today, plan, done, id)
        particulars = Particulars { ..access.debt(db, viewer, id).particulars, amount }
        debts.restate(edit db, edit tx, viewer, id, particulars, today)
        proof paste_lemmas.does_one_more(old db, so_far, db, viewer, today, plan, done, id)
        proof paste_lemmas.touches_one_more(old db, so_far, db, viewer, today, plan, done, id)
        proof paste_lemmas.tells_of_one_more(old db, so_far, db, viewer, tx, id)
      }
      :same | :left_out(_) => {}
    }
  }

  proof paste_lemmas.each_is_told_once(old db, db, viewer, tx)
}
