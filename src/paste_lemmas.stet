// The steps by which the claims about a paste are proved. Nothing here is built.
import time
import server/backend { Tx }
import server/private_rows { Private }
import ./access { Viewer }
import ./debtor_names { key_of }
import ./history
import ./history_rules { Signature }
import ./paste_claims {
  debt_at, did, does_just, event_for, fits, is_due, is_touched, name_at, tells_each_once,
  tells_of_each_change, touches_each_debtor_once,
}
import ./paste_plans { Plan }
import ./rows { Entry, Event }
import ./state { State }

// ## Saving one step after another

// No two rows that are saved have the same debtor, so an earlier one can't have changed this debt.
pub proof fn is_changed_only_once(
  before: State,
  so_far: State,
  viewer: Viewer,
  today: time.Date,
  plan: Plan,
  done: Size,
  id: Str,
) {
  require done < plan.size, plan[done].effect is :changed(debt_id, _, _) and debt_id == id
  require fits(before, viewer, plan, today)
  require does_just(before, so_far, viewer, today, plan, done)

  claim not is_touched(before, so_far, (viewer.case_id, id))

  prove name_at(before, viewer, id) == key_of(plan[done].row.debtor)
  prove every i in 0..done { not did(before, so_far, viewer, today, plan[i].effect, id) }
}

pub proof fn does_one_more(
  before: State,
  so_far: State,
  after: State,
  viewer: Viewer,
  today: time.Date,
  plan: Plan,
  done: Size,
  id: Str,
) {
  require done < plan.size, does_just(before, so_far, viewer, today, plan, done)
  require not is_touched(before, so_far, (viewer.case_id, id))
  require after.debts.differs_only_at(so_far.debts, (viewer.case_id, id))
  require did(before, after, viewer, today, plan[done].effect, id)

  claim does_just(before, after, viewer, today, plan, done + 1)

  prove every i in 0..done, other: Text {
    if did(before, so_far, viewer, today, plan[i].effect, other) {
      did(before, after, viewer, today, plan[i].effect, other)
    }
  }
}

pub proof fn tells_of_one_more(
  before: State,
  so_far: State,
  after: State,
  viewer: Viewer,
  tx: Tx,
  id: Str,
) {
  spec key = (viewer.case_id, id)

  require tells_of_each_change(before, so_far, viewer, tx)
  require not is_touched(before, so_far, key), is_touched(before, after, key)
  require after.debts.differs_only_at(so_far.debts, key)
  require debt_at(after, viewer, id) is some(debt)
    and history.has_one_more(
      so_far,
      after,
      tx,
      viewer.case_id,
      event_for(before, viewer, id, debt),
      id,
    )

  claim tells_of_each_change(before, after, viewer, tx)

  debt = debt_at(after, viewer, id) else return
  event = event_for(before, viewer, id, debt)
  added = Private(viewer.case_id, Entry { at: tx.now, author_id: tx.user_id, event, debt_id: id })
  prove not is_due(before, so_far, viewer, tx, added)
  prove every row: Private<Entry> {
    is_due(before, after, viewer, tx, row)
      == (row == added or is_due(before, so_far, viewer, tx, row))
  }
}

pub proof fn each_is_told_once(before: State, after: State, viewer: Viewer, tx: Tx) {
  require tells_of_each_change(before, after, viewer, tx)

  claim tells_each_once(before, after, viewer, tx)

  prove every author: Signature, id: Text, event: Event {
    if is_due(before, after, viewer, tx, Private(viewer.case_id, Entry {
      at: author.at,
      author_id: author.user_id,
      event,
      debt_id: id,
    })) {
      history_rules.is_told_once(before, after, author, viewer.case_id, id, event)
    }
  } by {
    expected = Private(viewer.case_id, Entry {
      at: author.at,
      author_id: author.user_id,
      event,
      debt_id: id,
    })

    prove after.history.sum_change(before.history, row => if row == expected { 1 } else { 0 }) == 1
  }
}

// Each debt that a step touches is that step's debtor's.
pub proof fn names_match(
  before: State,
  after: State,
  viewer: Viewer,
  today: time.Date,
  plan: Plan,
) {
  require fits(before, viewer, plan, today)

  claim every i in 0..plan.size, id: Text {
    if did(before, after, viewer, today, plan[i].effect, id) {
      name_at(after, viewer, id) == key_of(plan[i].row.debtor)
        and name_at(after, viewer, id) is not none
        and debt_at(after, viewer, id) is some(debt)
        and plan[i].row.reading == :amount(debt.particulars.amount)
        and (name_at(before, viewer, id) is none
          or name_at(before, viewer, id) == name_at(after, viewer, id))
        and (every j in 0..plan.size {
          j == i or key_of(plan[j].row.debtor) != key_of(plan[i].row.debtor)
        })
    }
  }
}

pub proof fn touches_one_more(
  before: State,
  so_far: State,
  after: State,
  viewer: Viewer,
  today: time.Date,
  plan: Plan,
  done: Size,
  id: Str,
) {
  require done < plan.size, fits(before, viewer, plan, today)
  require does_just(before, so_far, viewer, today, plan, done)
  require touches_each_debtor_once(before, so_far, viewer)
  require after.debts.differs_only_at(so_far.debts, (viewer.case_id, id))
  require did(before, after, viewer, today, plan[done].effect, id)

  claim touches_each_debtor_once(before, after, viewer)

  names_match(before, so_far, viewer, today, plan)
  names_match(before, after, viewer, today, plan)
  prove every other: Text {
    if is_touched(before, so_far, (viewer.case_id, other)) {
      name_at(so_far, viewer, other) != name_at(after, viewer, id)
    }
  }
}

// ## A debtor who is pasted twice

pub proof fn counts_once(names: [Text?], i: Int) {
  require 0 <= i < names.size

  claim (names.count(other => other == names[i]) <= 1)
    == (every j, other in names { j == i or other != names[i] })

  if (every j, other in names { j == i or other != names[i] }) {
    count_differs_at(names, i, other => other == names[i], _ => false)
  }
}
