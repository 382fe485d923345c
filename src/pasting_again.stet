// Proves that a list that has just been saved would change nothing more. Nothing calls this code.
import time
import server/backend { Tx }
import ../share/money { Amount }
import ../share/pasting { Rows }
import ./access { Viewer }
import ./debtor_names { key_of }
import ./edit_claims { edits_only_debts }
import ./paste_claims {
  calls_for_change, debt_at, does_just, fits, follows_rows, is_pasted_once, is_touched, may_become,
  name_at,
}
import ./paste_lemmas { names_match }
import ./paste_plans { Plan, plan_for }
import ./pastes
import ./state { State }

pub fn pasting_again_changes_nothing(
  edit db: State,
  edit tx: Tx,
  viewer: Viewer,
  pasted: Rows,
  today: time.Date,
) -> Plan {
  claim if succeeds {
    every step in result { step.effect is :same | :left_out(_) }
  }

  plan = plan_for(db, viewer, pasted, today)
  pastes.apply(edit db, edit tx, viewer, plan, today)
  prove every i in 0..pasted.size {
    not (is_pasted_once(pasted, i) and calls_for_change(db, viewer, pasted[i], today))
  } by {
    leaves_nothing_to_do(old db, db, viewer, today, pasted, plan, i)
  }

  plan_for(db, viewer, pasted, today)
}

proof fn leaves_nothing_to_do(
  before: State,
  after: State,
  viewer: Viewer,
  today: time.Date,
  pasted: Rows,
  plan: Plan,
  i: Int,
) {
  require 0 <= i < pasted.size
  require follows_rows(before, viewer, pasted, plan, today), fits(before, viewer, plan, today)
  require does_just(before, after, viewer, today, plan, plan.size)
  require edits_only_debts(before, after)

  claim not (is_pasted_once(pasted, i) and calls_for_change(after, viewer, pasted[i], today))

  name = key_of(pasted[i].debtor)
  if name is none or not is_pasted_once(pasted, i) { return }
  names_match(before, after, viewer, today, plan)
  if plan[i].effect is :new(_) | :changed(_, _, _) {
    // Its debtor now has a debt of that amount.
    prove any id: Text {
      name_at(after, viewer, id) == name
        and debt_at(after, viewer, id) is some(debt)
        and pasted[i].reading == :amount(debt.particulars.amount)
    }
  } else {
    // No other row has touched its debtor's debts.
    prove every id: Text {
      if is_touched(before, after, (viewer.case_id, id)) {
        name_at(after, viewer, id) != name and name_at(before, viewer, id) != name
      }
    }

    prove every id: Text {
      (name_at(after, viewer, id) == name) == (name_at(before, viewer, id) == name)
    }

    prove every id: Text, amount: Amount {
      if name_at(after, viewer, id) == name and may_become(after, viewer, id, amount, today) {
        may_become(before, viewer, id, amount, today)
      }
    } by {
      cover_is_kept(before, after, viewer, today, id)
    }
  }
}

proof fn cover_is_kept(before: State, after: State, viewer: Viewer, today: time.Date, id: Str) {
  require edits_only_debts(before, after)
  require not is_touched(before, after, (viewer.case_id, id))

  claim access.is_under_a_line(after, viewer, id, today)
    == access.is_under_a_line(before, viewer, id, today)
}
